# Notes

## Open questions about the spec
None.

## Rules that must always hold
These hold whatever I upgrade, save, go back to, join or remove. A part that's maybe taken counts as missing.
1. I can take a whole only when all its parts are present and none is lent.
2. An exclusive loan never overlaps another loan, and nothing is ever both lent and missing.
3. What happens to one part never blocks or changes its siblings.
4. Once I've refilled every missing part, I can use the whole again.
5. A refusal changes nothing, and points to an earlier operation that's still in the way, on that part, an ancestor or a descendant.
6. A value is shown in parts only where they differ, and as one again when they agree.
7. What I'm shown of a part matches what I can do with it: it's present, and has no holds, exactly when I can take it.
8. No two of a map's operations have the same number, so a return by number never ends someone else's loan.
9. After a join, I can take or lend a part exactly when I could on both branches.
10. After going back, every question has the answer that it had at that point, whatever has happened since.
11. An upgrade never changes which loans are out, and I can still return each by the number that I was given.
12. An upgrade that fails changes nothing.
13. I can release a program that imports the package, whichever calls it makes and whatever its tags are.
14. The README's loop ends, even if every round adds a loan.
15. What a point costs depends on what's in the map now, and never on what it once had.

## Other rules
- A refused return by number names that loan. Otherwise, if several operations are in the way, a refusal names an exclusive loan before a shared one, and a loan before a take. Within one kind it prefers the outermost ancestor, and the oldest loan of a path. Among descendants it may name any, but the same calls always give the same answer.
- An upgrade that other loans are in the way of names one of them, in that same order, and never the loan that was to be upgraded.
- A take that's been partly refilled counts as an ancestor only of a part that it holds all of. So if I take car, refill its engine and take the engine again, a take of car may blame either take. The same goes for a take that lost parts in a join, or whose parts differ in status.
- If several pairs of operations stop a join, it may give any, but the same calls always give the same pair.
- Only declarations, takes and loans that succeed are numbered, since nothing else can cause a refusal. Points count from 1, apart from operations. No number of either kind is used again, even after going back.
- Parts that were taken or lent one by one are listed as one entry once they all have the same status. Each keeps its own cause, and each loan is still returned by its own path.
- A whole that's only partly missing may be refilled in one call. A loan blocks a refill of the whole around it, even if only another part is missing, or none is.
- Entries come in the order in which values and parts were declared. A name that's removed and declared again is a new value, and comes last.
- Two parts of one shape can't have the same name.
- Messages join a path's names with dots, and quote a name that's empty or has a dot or a quote in it. They print line breaks and control characters as they are, so a caller whose names come from strangers has to check them.
