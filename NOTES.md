# Notes

## Open questions about the spec
- **Do parts that were taken or lent one by one "agree"?** We say yes: once every part of a whole has the same status, the whole is listed as one entry. The map still remembers each operation, so that a refusal points to the right one and each loan is returned by its own path.
- **May a part be refilled when nothing in it is missing?** We say no, since that's a second check-in, or an overwrite that would lose a resource. A whole that's only partly missing may be refilled in one call.
- **What does a refusal point to when no earlier operation is in the way?** That's so for an unknown path, a refill with nothing missing, and a return with nothing lent. We report these as a `Mistake`, apart from a `Refusal`, which always has a cause.
- **Which loan does a return by path end, if that path has several shared ones?** The newest, unless the caller gives a loan's number.
- **Is a take that's been partly refilled still an "ancestor" when a refusal picks its cause?** Only for a part that it holds all of. So if I take car, refill its engine and take the engine again, a take of car may blame either take. Always blaming the outer one would need a search of the parts, or an index of them.
- **Should a loan block a refill of the whole around it?** We say yes, since a refill overwrites the whole. That's so even if only another part is missing, or none is. Otherwise it could fill just what's missing, and leave the loan alone.
- **Do the three larger costs in README.md matter?** SPEC.md gives no sizes, so we say no. Avoiding them would need a take that lists what's been refilled, a tree of each path's loans, and an `==` of our own for shapes.
- **Should messages escape a name's line breaks and control characters?** We print them as they are, so a caller whose names come from strangers has to check them.

## Rules that must always hold
1. I can take a whole only when all its parts are present and none is lent.
2. An exclusive loan never overlaps another loan, and nothing is ever both lent and missing.
3. What happens to one part never blocks or changes its siblings.
4. Once I've refilled every missing part, I can use the whole again.
5. A refusal changes nothing, and points to an earlier operation that's still in the way, on that part, an ancestor or a descendant.
6. A value is shown in parts only where they differ, and as one again when they agree.
7. What I'm shown of a part matches what I can do with it: it's present, and has no holds, exactly when I can take it.
8. No two of a map's operations have the same number, so a return by number never ends someone else's loan.

## Other rules
- A refused return by number names that loan. Otherwise, if several operations are in the way, a refusal names an exclusive loan before a shared one, and a loan before a take. Within one kind it prefers the outermost ancestor, and the oldest loan of a path. A take that's been partly refilled ranks by the parts that it still holds. Among descendants it may name any, but the same calls always give the same answer.
- Only declarations, takes and loans that succeed are numbered, since nothing else can cause a refusal.
- A part whose parts are all lent is listed as lent, but each of those loans is still returned by its own path.
- Entries come in the order in which values and parts were declared.
- Two parts of one shape can't have the same name.
- Messages join a path's names with dots, and quote a name that's empty or has a dot or a quote in it.
