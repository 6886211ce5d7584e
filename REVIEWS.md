# Reviews

## 2027-01-08, after upgrades (f623969)
**No bug found.** The cases below do what was asked for or what's documented, but could hurt a user.

### What I tried
I used a separate program that adds the package, as README.md says to.
- 400,000 random calls of every kind, in 4,000 runs, against a new model that keeps each smallest part by itself. They had shapes with only parts and repeated names, names that were removed and declared again, wrong paths, discarded points and extreme loan numbers. Every result, cause, entry and hold was one that the model allows. That includes 12,000 upgrades and 22,000 joins that succeeded.
- README.md's example. Names that are empty or have dots, quotes, backslashes, emoji or line breaks. Tags that are NaN, none, a tuple or another map.
- Upgrades, joins and refills 100,000 levels deep, 200,000 loans of one part, 200,000 points, and saves after 200,000 parts were taken and refilled. The slowest took 3 s.
- The gaps that README.md and NOTES.md name.

### For the owner to decide, worst first
1. **The loop in README.md can stop a round too soon, and pass a bad program without warning.** Lend car.radio, shared. Then loop over: return it, take it, refill it, lend it, and lend it again, both shared. A real second round is refused: "can't take car.radio: car.radio was lent". But the first join answers false, since the radio is lent as it was before, so that round is never checked. The demo's checker, given this program, reports no error. Upgrades meet it too: loop over upgrade, return, lend and lend. The ticket on branches asked for just this answer and this loop. Should a join's answer count loans too? README.md now warns of it.
2. **After a join, an upgrade doesn't follow what both branches allow,** as takes and loans do.
   - Lend car.radio (2), and return it on one branch. After the join, upgrading loan 2 and returning it both succeed. So a checker misses the use of a loan that may have ended.
   - Lend car.radio, shared, once on each branch (2 and 3). Either branch could upgrade it, but after the join that's refused because of loan 2.
3. **Two costs add up to minutes on very large maps.** Removing 200,000 values one by one, newest first, took 129 s, though declaring them took 41 ms. Taking each of a value's 100,000 parts in order, and asking for the whole's `status` after each, took 138 s. With 10,000, each takes under a second.
4. **The two open questions in NOTES.md** behave as they're answered there. An upgrade is refused while another loan overlaps it. A join fails if one branch upgraded a loan and the other lent that part again. Both seem right, since SPEC.md lets no exclusive loan overlap another.

The owner has already accepted these, which are still so: a join 150,000 levels deep panics, a line break in a name is printed as it is, and `==` on shapes visits every part (0.8 s for 2^26).
