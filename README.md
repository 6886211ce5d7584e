# movable_parts

A map over nested paths that tracks which parts of a structured value are present, taken or lent out, and explains why a part can't be used. It suits a checker for moves and borrows, or an editor that checks out the parts of an assembly.

Add it to a program with `stet add DIR local/movable_parts`, where DIR is this folder. The package's claims are proved here, so your release only proves them again if a claim of your own rests on them.

```stet
import local/movable_parts { PartMap, Refusal, Shape }

fn main() {
  engine = Shape.of(["piston", "valve"])
  car = Shape.nested([("engine", engine), ("radio", Shape.solid())])

  // Each declaration, take and loan has a tag of any type, which comes back in a refusal.
  var parts = PartMap<Text>.new()
  parts.declare("car", car, "by the factory")
  parts.take(["car", "engine", "valve"], "by Ann")
  parts.lend(["car", "radio"], :exclusive, "to Bo")  // A sibling isn't blocked.
  parts.return_loan(["car", "radio"])

  parts.take(["car"], "by Cy") catch Refusal(refusal) {
    Console.print("{refusal}")  // can't take car: car.engine.valve was taken (by Ann)
  }

  parts.refill(["car", "engine", "valve"])
  Console.print("{parts.status(["car"])}")  // present
}
```

demo/main.stet is a longer example: a checker for a tiny language with branches, loops and local variables, whose tags are line numbers.

## Calls
A path is a list of names: that of a value, and then one for each level of its parts. A name may be any text. Two paths *overlap* if they're the same, or one is an ancestor of the other.

| Call | What it does | It's refused by |
|-|-|-|
| `declare(name, shape, tag)` | Adds a value, with every part present. | An earlier declaration of that name |
| `take(path, tag)` | Makes a part missing, with all that's in it. | Anything in it that's missing, or an overlapping loan |
| `refill(path)` | Makes all of a part present. If it was taken in a larger whole, the rest stays missing. | An overlapping loan |
| `lend(path, :exclusive, tag)` | Lends a part, and returns the loan's number. | The same as `take` |
| `lend(path, :shared, tag)` | Lends a part that others may share, and returns the loan's number. | Anything in it that's missing, or an overlapping exclusive loan |
| `return_loan(path)`, `return_loan(path, number)` | Ends the newest loan on exactly that path, or the one with that number, and returns it. | A loan of an ancestor or a descendant, if the path has none of its own. With a number, only by that loan |
| `upgrade(path)`, `upgrade(path, number)` | Makes the loan that `return_loan` would end exclusive, if it isn't already. It keeps its number, its tag and its place among the holds, and can't be made shared again. | The same as `return_loan`, or any other loan that overlaps it |
| `remove(name)` | Ends a value, whether its parts are present or missing. The name can then be declared afresh, and is listed last. | A loan in it |

A call that fails changes nothing. It fails with one of these, and both print as a sentence:
- A `Refusal`, if an earlier operation is in the way. Its `cause` has that operation's `number`, `action`, `path` and `tag`, and `held` is a part that the cause still holds. If the cause is a take, `held` is all maybe taken if `is_maybe_taken` is true, and otherwise all taken.
- A `Mistake`, if nothing is to blame: `unknown_path`, `nothing_missing` from a refill, `nothing_lent` or `unknown_loan` from a return, or in their place `nothing_to_upgrade` or `unknown_loan_to_upgrade` from an upgrade.

| Question | Answer |
|-|-|
| `why_not_take(path)`, `why_not_lend(path, mode)` | The refusal that the call would get, or none. A whole is intact if `why_not_take` returns none. |
| `status(path)` | `:present`, `:taken`, `:maybe_taken` or `:lent(mode)` if all of its parts agree, and otherwise `:mixed`. |
| `entries(path)`, `entries()` | Paths and their statuses, for one part or every value. A whole is one entry if its parts agree, and is expanded if they differ. |
| `holds(path)`, `holds()` | Every take and loan that still holds some of it, oldest first. |
| `has(path)` | Whether the path was declared. |

## Branches and loops
| Call | What it does |
|-|-|
| `save()` | Remembers the map's values, takes and loans as a point, and returns its number. Points count from 1, and no number is reused. |
| `go_back(point)` | Makes the values, takes and loans what they were there. Every point stays usable, and operation numbers go on counting. |
| `join(point)` | Makes the map stand for having come by either its present state or that point. Returns whether any smallest part's status now differs from its status at the point, or there's a path on which the point has fewer than two loans and the map, just before the join, had more than the point. Only loans on exactly that path count. |
| `discard(point)` | Frees a point. Naming a discarded or unknown point is the mistake `unknown_point`. |

```stet
// An if with an else.
start = parts.save()
check_first_branch(edit parts)
first_branch = parts.save()
parts.go_back(start)
check_second_branch(edit parts)
parts.join(first_branch)
parts.discard(start)
parts.discard(first_branch)

// A loop.
var has_changed = true
while has_changed {
  round = parts.save()
  check_body(edit parts)
  has_changed = parts.join(round)
  parts.discard(round)
}
```

That loop ends even if every round adds a loan, because a join only counts a path's loans up to two. So a loop that starts with two or more loans on one path can stop early, and miss a refusal that only a later round would get.

After a join:
- A smallest part that's taken on both branches is taken. If it's missing on just one, or maybe taken on either, it's *maybe taken*. That counts as missing, and a refusal that blames it ends with ", on some branches".
- A smallest part that's missing on both is held by the older take. A take that so loses parts, or whose parts differ in status, is treated like one that's partly refilled.
- A loan that's out on either branch is out, once, with its own number, mode and age. If it's been upgraded on either branch, it's exclusive.

A join that fails changes nothing. Its `JoinFailure` prints as a sentence, and is one of these:
- `one_branch_only(declaration)`, with the oldest declaration that one branch lacks. So remove a branch's local variables first. A name that's been declared again is a different value.
- Otherwise `clash(older, newer)`, if a loan on one branch overlaps a missing part or a different loan on the other, unless both loans are shared.

## Costs
A map stores only its declarations and what's taken or lent now, and a copy of those for each point. Points with no declaration or removal between them share one copy of the declarations, which the map itself keeps until its values next change. A point doesn't pay for values, takes or loans that are gone, though a hash table in it may have room for about twice those that are left. Shapes are shared, so one with 2^100 parts costs no more than its description. A take, a refill, a loan, a return, an upgrade or a `why_not` question follows one path, and takes about a microsecond in a value with 200,000 parts. So does `status`, if one kind of hold (takes, shared loans or exclusive loans) is in some of the whole's own parts but not in all. Otherwise it visits what's expanded until it finds a difference. `entries` and `holds` visit what's expanded. These cost more:
- The first refill inside a taken whole also visits the siblings along its path, which takes about 15 ms if there are 200,000.
- A return by number moves the newer loans of that same path along a list, so returning 200,000 loans of one part, oldest first, takes about 4 s. If the path has no loans, a return or an upgrade by number visits what `holds` would.
- Comparing shapes with `==` visits every part, however much they share, and ignores the order of parts.

`save`, `go_back`, `discard`, `join` and `remove` take time in step with what's expanded and at most the number of values, and never with a shape's full size. `go_back` doesn't copy the declarations, so the first declaration or removal after it does. A join also follows the path of each hold. If it splits a take, it visits the siblings along the way, as a refill does.

The calls recurse once for each level of a shape. In a native program 100,000 levels work, and 200,000 run out of stack, which is a panic. A join can run out at 150,000. A browser's stack is far smaller.

## What's proved
Taking, refilling and lending:
- `take` succeeds exactly when the path is declared, nothing in it is missing, and no loan overlaps it. `declare`, `lend`, `refill`, `return_loan`, `upgrade`, `remove`, `go_back`, `discard` and `join` likewise succeed exactly when the rules above say so.
- An exclusive loan never overlaps another loan, and nothing is both lent and missing.
- Taking, refilling, lending, upgrading or returning a part never changes the status of a part beside it, or whether that can be taken or lent. Nor does removing another value.
- A whole that no loan overlaps can be taken once all that's missing from it has been refilled, in any order and any grouping.
- No two of a map's operations have the same number. A return by number ends the loan that was given that number, and no other.
- An upgrade makes its loan exclusive, with the same number, path and tag, and leaves every other loan and take as it was. It changes nothing if the loan was exclusive already. Whether or not it succeeds, the same loans are out, and each can still be returned by its number.
- A removal ends just that value, and keeps the others in order.
- Only a declaration, a take or a loan that succeeds uses up an operation number.

Failures:
- A call that fails changes nothing. The `why_not` questions give the very refusal that `take` or `lend` would.
- A refusal blames an earlier operation, on an overlapping path, that's still in the way. That cause is shown as it was made, except that a shared loan may have become exclusive.
- A refusal's `held` is the cause's own path, unless the cause is a take that has been split into parts. A take's `held` is all taken or all maybe taken, as `is_maybe_taken` says.
- If several operations are in the way, a refusal blames an exclusive loan before a shared one, and a loan before a take. Among loans of one mode it prefers the outermost ancestor's, and a path's oldest. Among takes it prefers one that holds the whole part unsplit.
- A return or an upgrade on the wrong path is refused only if that path overlaps the loan and has no loan of its own. If it gave a number, it blames the loan with that number. A refused return succeeds on the path of its cause.
- An upgrade on the right path never blames its own loan.
- A `Mistake` is of the right kind. A return's is `nothing_lent` if no loan overlaps the declared part, and otherwise `unknown_loan`, even if that loan is out on another path. An upgrade chooses between its own two in the same way.

Questions:
- `status` is the status that all of a whole's smallest parts share, and is `:mixed` exactly when they differ. It's `:present` exactly when `take` would succeed. A shared loan would succeed if it's `:present` or `:lent(:shared)`, and be refused if it's `:taken`, `:maybe_taken` or `:lent(:exclusive)`.
- `entries` has each smallest part in exactly one entry, with the right status, in the order of declaration. A whole is shown in parts exactly when they differ.
- `holds` has exactly the takes and loans that still hold some of a part, each once, oldest first. It's empty exactly when `take` would succeed.

Branches:
- After a join, a part can be taken or lent exactly when it could on both branches.
- After a join, a smallest part is missing exactly when it was on either branch, and has the status and the take given under "Branches and loops". The loans are those of either branch, each once. One that's exclusive on either is exclusive.
- A join answers true exactly when a smallest part's status differs from the point's, or the map had more loans than the point on a path where the point has fewer than two. One that fails gives the oldest declaration that a branch lacks, or if there's none, two operations that do clash, older first.
- Going back restores the very values, takes and loans that were saved, whatever calls came between, unless that point was discarded. So `has`, `status`, `holds` and the `why_not` questions give the answers that they gave then.
- A point never changes until it's discarded, and no two of a map's points have the same number.

Shapes and storage:
- A shape has the parts that it was given, in order. Making one fails exactly when a name is repeated, and reports a repeated name.
- Apart from shapes, declarations and points, the map keeps nothing for a part that has no take or loan in it.

Where the proofs stop:
- They don't say that a checker finds every error. The loop shown above can stop too soon if it starts with two or more loans on one path.
- "Exactly when it could on both branches" isn't true of returns and upgrades. After a join, a loan that one branch returned can still be upgraded or returned, and a loan from one branch can block the upgrade of a loan from the other.
- They're about calls that return or fail, so they don't rule out a panic (see below), and they set no limit on time or memory.
- They're only for the types of tag that this project uses: Int and Text for every call, and the demo's record for some. The rules about several calls (laws.stet), such as those on siblings, refilling a whole, repeating a refused return and the answers after going back, are for Text alone.
- Those about refilling a whole, the statuses that `status` and `entries` give, and a join's answer suppose that no shape is more than 2^48 levels deep. No memory could hold one that is.

## What's checked at run time
- That the counts of operations and of points fit in an Int, and that the stack is deep enough (see Costs).
- That `status` never meets a hold below a part that has no parts. Nor does a join meet one on an undeclared part. Only a bug in the package could cause those panics.

## What's only tested
- The wording of messages, and that different paths print differently.
- That a join only leaves a take split if it has lost parts or its parts differ in status.
- That `entries` gives the very same list after going back.
- That the loop shown above ends, and that unless it starts with two or more loans on one path, it only passes a body if no real round would be refused by a take or a loan that's in its way. That's tried on every body of up to five calls on a whole and one of its parts (tests/loops.tests).
- The demo's checker.
- That a program which adds the package can be released, with each call and many kinds of tag (test/release.sh), and so can one with a claim of its own (slow/release_with_claims.sh, which is run by hand).
- What points cost in memory (tests/memory.tests).
- Very wide, very deep and very many values (test/large.stet).
- That calls stay quick on a very deep value, that finding a loan does among very many, that `status` does on a wide whole that's partly held, and that a join doesn't visit parts that aren't expanded (test/growth.stet).

Besides the proofs, the map's calls are compared with a plain model, on generated shapes and steps, on every run of four steps on a small value, and on every join of two branches of two steps, including those that upgrade an earlier loan (tests/model.tests).
