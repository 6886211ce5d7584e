# movable_parts

This package tracks which parts of a structured value are present, taken or lent out, and explains why a part can't be used. It suits a checker for moves and borrows, or an editor that checks out the parts of an assembly.

## Getting started
Add it to your program with `stet add DIR local/movable_parts`, where DIR is this folder. Then declare a value, and take, refill, lend and return its parts by path. A path is the value's name, and then one name for each level of its parts.

```stet
import local/movable_parts { PartMap, Refusal, Shape }

fn main() {
  engine = Shape.of(["piston", "valve"])
  car = Shape.nested([("engine", engine), ("radio", Shape.solid())])

  // Each declaration, take and loan has a tag of any type, which comes back in a refusal.
  var parts = PartMap<Text>.new()
  parts.declare("car", car, "by the factory")
  parts.take(["car", "engine", "valve"], "by Ann")
  parts.lend(["car", "radio"], :exclusive, "to Bo")  // A sibling isn't blocked.
  parts.return_loan(["car", "radio"])

  parts.take(["car"], "by Cy") catch Refusal(refusal) {
    Console.print("{refusal}")  // can't take car: car.engine.valve was taken (by Ann)
  }

  parts.refill(["car", "engine", "valve"])
  Console.print("{parts.status(["car"])}")  // present
}
```

To follow a program's branches and loops, a checker saves the map as a *point*, goes back to it, and joins two branches into one.

```stet
import local/movable_parts { PartMap, Shape }

fn main() {
  var parts = PartMap<Text>.new()
  parts.declare("car", Shape.of(["engine", "radio"]), "line 1")

  // This if takes the engine, and its else lends the radio.
  start = parts.save()
  parts.take(["car", "engine"], "line 3")
  first_branch = parts.save()
  parts.go_back(start)
  parts.lend(["car", "radio"], :shared, "line 5")
  parts.join(first_branch)
  parts.discard(start)
  parts.discard(first_branch)
  Console.print("{parts.status(["car", "engine"])}")  // maybe_taken

  // This loop's body lends the radio. It's checked until a join finds nothing new.
  var has_changed = true
  while has_changed {
    round = parts.save()
    parts.lend(["car", "radio"], :shared, "line 8")
    has_changed = parts.join(round)
    parts.discard(round)
  }

  Console.print("{parts.status(["car", "radio"])}")  // lent(shared)
}
```

That loop has a limit of two loans on one path, which [Points and joins](#points-and-joins) explains. demo/main.stet is a longer example, which checks a tiny language with branches, loops and local variables.

## What's proved
Each call is proved to succeed or fail, change the map and answer as the reference below says, apart from what's listed as only tested. The order in which a refusal picks its cause, which NOTES.md gives, is proved too. So are these guarantees:
- An exclusive loan never overlaps another loan, and nothing is both lent and missing.
- What's done to one part never changes the status of a part beside it, or whether that can be taken or lent.
- A whole that no loan overlaps can be taken once all that's missing from it has been refilled, in any order and any grouping.
- A part is `:present`, and has no holds, exactly when it can be taken. Unless it's `:mixed`, its status also tells whether it can be shared.
- After a join, a part can be taken or lent exactly when it could on both branches.
- Apart from shapes, declarations and points, the map keeps nothing for a part that has no take or loan in it.

The proofs have these limits:
- They set no limit on time or memory, and they don't rule out a panic. It's checked at run time that the counts of operations and points fit in an Int, and that the stack is deep enough. `status` and `join` also check that the holds they meet are on declared parts, which only a bug in the package could break.
- They're for the types of tag that this project uses, which are Int and Text for every call, and the demo's record for some. The laws about several calls (laws.stet), such as those on siblings, refilling a whole, repeating a refused return and the answers after going back, are for Text alone.
- Those about refilling a whole, statuses and a join's answer suppose that no shape is more than 2^48 levels deep. No memory could hold one that is.

Your own release only repeats these proofs if a claim of yours rests on them.

## What's only tested
- The wording of messages is tested, and so is the rule that different paths print differently.
- Tests check that a join only leaves a take split if it has lost parts or its parts differ, and that `entries` gives the very same list after going back.
- Tests check that the loop above ends, and that unless it starts with two or more loans on one path, it only passes a body if no take or loan would be in the way of a real round. They try every body of up to five calls on a whole and one of its parts (tests/loops.tests). Nothing proves that a checker finds every error, and the demo's is only tested.
- Scripts release programs that add the package, with each call, many kinds of tag and both examples above (test/release.sh), or with a claim of their own (slow/release_with_claims.sh, which is run by hand).
- Tests cover what points cost in memory (tests/memory.tests), very wide, deep and numerous values (test/large.stet), and how the calls' times grow (test/growth.stet).

Besides the proofs, tests/model.tests compares the map with a plain model, on generated shapes and steps, on every run of four steps on a small value, and on every join of two branches of two steps.

## Reference
A name may be any text. A shape keeps its parts in the order given, and making one fails with `RepeatedName` if two have the same name. Two paths *overlap* if they're the same, or one is an ancestor of the other.

Declarations, takes and loans that succeed are numbered from 1. Points have their own count from 1. No number is used again, even after going back.

### Calls
| Call | What it does | It's refused by |
|-|-|-|
| `declare(name, shape, tag)` | Adds a value after the others, with every part present. | An earlier declaration of that name |
| `take(path, tag)` | Makes a part missing, with all that's in it. | Anything in it that's missing, or an overlapping loan |
| `refill(path)` | Makes all of a part present. If it was taken in a larger whole, the rest stays missing. | An overlapping loan |
| `lend(path, :exclusive, tag)` | Lends a part, and returns the loan's number. | The same as `take` |
| `lend(path, :shared, tag)` | Does the same, but lets others share the part. | Anything in it that's missing, or an overlapping exclusive loan |
| `return_loan(path)`, `return_loan(path, number)` | Ends the newest loan on exactly that path, or the one with that number, and returns it. | A loan of an ancestor or a descendant, if the path has none of its own. With a number, only by that loan |
| `upgrade(path)`, `upgrade(path, number)` | Makes the loan that `return_loan` would end exclusive, if it isn't already. It keeps its number, its tag and its place among the holds, and can't be made shared again. | The same as `return_loan`, or any other loan that overlaps it |
| `remove(name)` | Ends a value, whether its parts are present or missing, and frees its name. | A loan in it |

### Questions
| Question | Answer |
|-|-|
| `why_not_take(path)`, `why_not_lend(path, mode)` | The refusal that the call would get, or none. |
| `status(path)` | `:present`, `:taken`, `:maybe_taken` or `:lent(mode)` if all of its smallest parts agree, and otherwise `:mixed`. |
| `entries(path)`, `entries()` | Paths and their statuses, for one part or every value, in the order of declaration. A whole is one entry if its parts agree, and is expanded if they differ. |
| `holds(path)`, `holds()` | Every take and loan that still holds some of it, each once, oldest first. |
| `has(path)` | Whether the path is declared. |

### Failures
A call that fails changes nothing, and every failure prints as a sentence.

A `Refusal` means that an earlier operation on an overlapping path is still in the way. Its `cause` has that operation's `number`, `action`, `path` and `tag`, so a refused return succeeds on its cause's path. Its `held` is a part that the cause still holds, which is the cause's own path unless a refill or a join has split a take. For a take, `held` is all maybe taken if `is_maybe_taken` is true, and otherwise all taken.

A `Mistake` means that no operation is to blame. It's `unknown_path` or `unknown_point` if you name one that isn't there, and `nothing_missing` if a refill has nothing to do. A return gives `nothing_lent` if no loan overlaps the part, and otherwise `unknown_loan`. In their place, an upgrade gives `nothing_to_upgrade` and `unknown_loan_to_upgrade`.

### Points and joins
| Call | What it does |
|-|-|
| `save()` | Remembers the map's values, takes and loans as a point, which never changes, and returns its number. |
| `go_back(point)` | Makes the values, takes and loans what they were there, so each question has the answer that it had. Every point stays usable. |
| `join(point)` | Makes the map stand for having come by either its present state or that point, and says whether that's a change. |
| `discard(point)` | Frees a point. |

After a join:
- A smallest part that's taken on both branches is taken. If it's missing on just one, or maybe taken on either, it's *maybe taken*. That counts as missing, and a refusal that blames it ends with ", on some branches".
- A smallest part that's missing on both is held by the older take. A take that so loses parts, or whose parts differ in status, is treated like one that's partly refilled.
- A loan that's out on either branch is out, once, with its own number, mode and age. If it's been upgraded on either branch, it's exclusive. So returns and upgrades don't follow what both branches allow. A loan that one branch returned can still be upgraded or returned, and a loan from one branch can block the upgrade of one from the other.

**A join answers true** exactly when either of these holds:
1. A smallest part's status now differs from its status at the point.
2. There's a path on which the point has fewer than two loans, and the map had more than the point just before the join. Only loans on exactly that path count.

That **limit of two loans** makes a checker's loop end even if every round adds a loan. But a loop that starts with two or more loans on one path can stop early, and miss a refusal that only a later round would get.

A join fails with a `JoinFailure` in two cases:
1. If a branch lacks one of the other's values, it gives `one_branch_only(declaration)` with the oldest such declaration. So remove a branch's local variables first. A name that's been declared again is a different value.
2. Otherwise, it gives `clash(older, newer)` if a loan on one branch overlaps a missing part or a different loan on the other, unless both loans are shared.

## Costs
**Memory.** A map stores only its declarations and what's taken or lent now, and a copy of those for each point. Points with no declaration or removal between them share one copy of the declarations, which the map itself keeps until its values next change. A point doesn't pay for values, takes or loans that are gone, though a hash table in it may have room for about twice those that are left. Shapes are shared, so one with 2^100 parts costs no more than its description.

**Time.** A take, a refill, a loan, a return, an upgrade or a `why_not` question follows one path, and takes about a microsecond in a value with 200,000 parts. So does `status`, if one kind of hold (takes, shared loans or exclusive loans) is in some of the whole's own parts but not in all. Otherwise it visits what's expanded until it finds a difference. `entries` and `holds` visit what's expanded. These cost more:
- The first refill inside a taken whole also visits the siblings along its path, which takes about 15 ms if there are 200,000.
- A return by number moves the newer loans of that same path along a list, so returning 200,000 loans of one part, oldest first, takes about 4 s. If the path has no loans, a return or an upgrade by number visits what `holds` would.
- Comparing shapes with `==` visits every part, however much they share, and ignores the order of parts.

`save`, `go_back`, `discard`, `join` and `remove` take time in step with what's expanded and at most the number of values, and never with a shape's full size. `go_back` doesn't copy the declarations, so the first declaration or removal after it does. A join also follows the path of each hold. If it splits a take, it visits the siblings along the way, as a refill does.

**Depth.** The calls recurse once for each level of a shape. In a native program 100,000 levels work, and 200,000 run out of stack, which is a panic. A join can run out at 150,000. A browser's stack is far smaller.
