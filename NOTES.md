# Notes

## Open questions about the spec
None.

## Rules that must always hold
These hold whatever I upgrade, save, go back to, join or remove. A part that's maybe taken counts as missing.
1. I can take a whole exactly when all its parts are present and none is lent, so refilling every missing part makes it usable again.
2. An exclusive loan never overlaps another loan, and nothing is ever both lent and missing.
3. What happens to one part never blocks or changes its siblings.
4. A call that fails changes nothing. A refusal points to an earlier operation that's still in the way, on that part, an ancestor or a descendant.
5. A value is shown in parts only where they differ, and as one again when they agree.
6. What I'm shown of a part matches what I can do with it: it's present, and has no holds, exactly when I can take it.
7. No two of a map's operations have the same number, and an upgrade never changes which loans are out. So I can return each loan by the number that I was given, and that never ends someone else's.
8. After a join, I can take or lend a part exactly when I could on both branches.
9. After going back, every question has the answer that it had at that point, whatever has happened since.
10. The README's loop ends, even if every round adds a loan.
11. What a point costs depends on what's in the map now, and never on what it once had.
12. I can release a program that imports the package, whichever calls it makes and whatever its tags are.

## Other rules
- If several operations are in the way, a refusal names an exclusive loan before a shared one, and a loan before a take. Within one kind it prefers the outermost ancestor, and the oldest loan of a path. Among descendants it may name any.
- In that order, a take that's been partly refilled counts as an ancestor only of a part that it holds all of. So if I take car, refill its engine and take the engine again, a take of car may blame either take.
- Where a refusal may name any of several causes, or a failed join any of several pairs, the same calls always give the same answer.
- A whole that's only partly missing may be refilled in one call. A loan blocks a refill of the whole around it, even if only another part is missing, or none is.
- Parts that were taken or lent one by one keep their own causes when they're listed as one entry, and each loan is still returned by its own path.
- Messages join a path's names with dots, and quote a name that's empty or has a dot or a quote in it. They print line breaks and control characters as they are, so a caller whose names come from strangers has to check them.
