# Reviews

## 2027-01-08, a second look, at shipping and memory (bd46ae5)
**Two bugs found.** Neither is a wrong result from a call.

### Bugs, worst first
1. **A program that imports the package can't be released, even if it's README.md's example.**
   - Input: run `stet new app tool`, and empty its src/ and test/. In it, run `stet add DIR local/movable_parts`, put README.md's first example in src/main.stet, and run `stet release`.
   - Right answer: a release. SPEC.md asks for "a package that other programs import", these are README.md's own steps, and `stet build` isn't for shipping.
   - What happened: "FAILED: 5 errors. Nothing was built." Each is `unproved`, and says "This is in package `local/movable_parts`. Its author needs to fix it." They're at core/marks.stet:205, 206 and 275, and movable_parts.stet:509 and 519.
   - It depends on the calls. With Int tags, I declared one value and made one more call. With `refill` or `remove`, the release fails at core/marks.stet:275 and movable_parts.stet:509. With `parts.join(parts.save())` it fails in another way: "the claim at deps/local.movable_parts/proofs/points.stet:59 isn't proved". So does a copy of the demo that imports the added package. With just `take`, `lend`, `return_loan`, `upgrade`, `save`, `why_not_take` or `entries`, it passes.
   - `stet run`, `stet build`, `stet prove` and `stet prove deps` all pass for the example. So do `stet release` and `stet release demo/main.stet` in the package's own folder. Adding `must only panic explicitly` to the example doesn't help. It also fails with the package as it was at 9aa5e3f and b65e69b.
2. **Points go on paying for values, takes and loans that are gone, which can take gigabytes.**
   - Input: declare wall with 200,000 parts, p0 to p199999. Take wall, and refill each part but p0. Then `save()` 1,000 times, as an editor might for undo.
   - Right answer: about 30 MB, which is what it takes if I just take wall.p0 and save as often. Either way there's one hold, on one part. README.md says that a map "stores only its declarations and what's taken or lent now, and a copy of those for each point".
   - What happened: the program peaked at 2,042 MB, or 2 MB for each point. It's the same if the parts were taken or lent one by one: with 20,000 parts, of which one is still held, 5,000 points took 1,263 MB or so, against 13 MB.
   - Removed values do it too. Declare car, declare and remove 20,000 other values, and save 20,000 times. That took 5,027 MB, against 14 MB with car alone. A million ifs on car then took 13 s, against 1.1 s, though README.md says that their time is in step with the number of values.

### What I tried
All but the last line used separate programs that add the package. Memory is the peak resident size of a `stet build` program.
- Releasing those programs, and points after a map has grown and shrunk, as above.
- The exact sentence of each failure, in 300,000 random calls against a new model. That includes which take is blamed as split, which README.md calls only tested. There was no mismatch.
- "Keep their answers and their speed": 300,000 calls print the same as before branches (9aa5e3f), and another 300,000 as before upgrades (b65e69b). Most times are within 7%. A loop that splits and lists a take is 5 to 13% slower than before branches.
- Three million rounds of declaring, taking, lending, joining, removing and discarding, which stay at 13 MB. A tag of 1 MB on a take that's split 200,000 ways, and names of 400 bytes.
- 100 tasks that lend, upgrade and return in one map, copies of a map, and tags that can't be printed. Calls 100,000 levels deep in a task, in `tasks.isolated`, in `cores.compute` and in a development build.
- The package's tests as JavaScript and as Wasm, which pass.

### For the owner to decide
These costs are documented, but add up:
- A point copies every declaration. With 3,000 values, a point before each of 3,000 takes used 3.5 GB. With 5,000 values, 5,000 ifs took 10 s.
- With each of a value's 30,000 parts lent, trying to return each loan by its number on the whole's path took 42 s.
- `status` is slow with even one hold. Lending each of 100,000 parts, asking for the whole's status and returning the part took 24 s.

## 2027-01-08, after upgrades (f623969)
**No bug found.** The cases below do what was asked for or what's documented, but could hurt a user.

### What I tried
I used a separate program that adds the package, as README.md says to.
- 400,000 random calls of every kind, in 4,000 runs, against a new model that keeps each smallest part by itself. They had shapes with only parts and repeated names, names that were removed and declared again, wrong paths, discarded points and extreme loan numbers. Every result, cause, entry and hold was one that the model allows. That includes 12,000 upgrades and 22,000 joins that succeeded.
- README.md's example. Names that are empty or have dots, quotes, backslashes, emoji or line breaks. Tags that are NaN, none, a tuple or another map.
- Upgrades, joins and refills 100,000 levels deep, 200,000 loans of one part, 200,000 points, and saves after 200,000 parts were taken and refilled. The slowest took 3 s.
- The gaps that README.md and NOTES.md name.

### For the owner to decide, worst first
1. **The loop in README.md can stop a round too soon, and pass a bad program without warning.** Lend car.radio, shared. Then loop over: return it, take it, refill it, lend it, and lend it again, both shared. A real second round is refused: "can't take car.radio: car.radio was lent". But the first join answers false, since the radio is lent as it was before, so that round is never checked. The demo's checker, given this program, reports no error. Upgrades meet it too: loop over upgrade, return, lend and lend. The ticket on branches asked for just this answer and this loop. Should a join's answer count loans too? README.md now warns of it.
2. **After a join, an upgrade doesn't follow what both branches allow,** as takes and loans do.
   - Lend car.radio (2), and return it on one branch. After the join, upgrading loan 2 and returning it both succeed. So a checker misses the use of a loan that may have ended.
   - Lend car.radio, shared, once on each branch (2 and 3). Either branch could upgrade it, but after the join that's refused because of loan 2.
3. **Two costs add up to minutes on very large maps.** Removing 200,000 values one by one, newest first, took 129 s, though declaring them took 41 ms. Taking each of a value's 100,000 parts in order, and asking for the whole's `status` after each, took 138 s. With 10,000, each takes under a second.
4. **The two open questions in NOTES.md** behave as they're answered there. An upgrade is refused while another loan overlaps it. A join fails if one branch upgraded a loan and the other lent that part again. Both seem right, since SPEC.md lets no exclusive loan overlap another.

The owner has already accepted these, which are still so: a join 150,000 levels deep panics, a line break in a name is printed as it is, and `==` on shapes visits every part (0.8 s for 2^26).
