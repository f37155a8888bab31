# Reviews

## 2027-01-07, of 51a8b5e

I called the built crate from a Rust program that isn't committed. No charge broke the rules as
they're written. There are three bugs: two of speed, and one in the count of repeated cells.

**Tried, and right:** the ticket's cases; 3,000 random jobs, with their patches, strips and ends
checked by brute force, and 800 of them against times that I spread myself; circles of known area;
a track given twice, and each fix given twice; empty jobs and rings; repeated holes, and 15,625
holes; a boundary of 200,000 corners; the limits on coordinates, cells, prices and times; and eight
threads at once. The statement and the map were made without a panic for each random job.

Below, positions are metres east and north, and fixes are counted from 0. Unless it says otherwise,
fixes are lowered, the width is 6 m, the price is 45.00, and the rest are the defaults. *The large
job* is `hundred_hectares(0.0)` in hosts/rust/tests/large.rs, which took 1.5 s.

### Bugs

1. **Unvisited fields to the east of the work make a bill up to thirty times slower.**
   - Input: the large job, and 1,000 more hectares that the machine never comes near. They're strips
     side by side, each 1 km from south to north, starting at `sample::at(1100.0, 0.0)`.
   - Right: two or three seconds. README.md says "Fields that the machine never visited add little
     time", and that's so if the same fields start 1,100 m further north.
   - Seen:

     | Unvisited fields | Due east of the work | 1,100 m further north |
     |-|-|-|
     | 100, each 100 m wide | 5.7 s | 1.9 s |
     | 500, each 20 m wide | 27 s | 2.3 s |
     | 1,000, each 10 m wide | 48 s | 3.0 s |

2. **A log with many fixes at the map's origin takes minutes.**
   - Input: the large job, with every 20th fix at (0, 0), as from a receiver that logs zeros
     whenever it has no position.
   - Right: seconds. With those fixes 20 m too far north instead, it has as many gaps and takes 3 s.
   - Seen: 125 s. With every 100th fix at the origin, 18 s against 2.2 s.

3. **Overlaps beside a turn are left out when the fixes are far apart.** No charge is affected.
   - Input: a field from (-50, -50) to (150, 50), and six fixes 5 s apart, at (0, 0), (15, 0),
     (30, 0), (30, 4), (15, 4) and (0, 4). The two passes overlap by 2 m for 30 m.
   - Right: at least 5,400 repeated cells. NOTES.md says that a cell is repeated if it's covered
     again "after the machine has driven on further than its own width". West of 27 east, the
     machine drives 10 m or more before it comes back, and that overlap is 27 m by 2 m. The same
     path gives 5,400 with a fix each 3 m, and 5,700 with one each half metre.
   - Seen: 3,000, which is 30 m² of overlaps. The slow model has the same rule as the code, so the
     tests don't see it.

### For the owner to decide

Each of these follows the ticket, README.md or NOTES.md, and could still hurt a member. Ann's field
is (0, 0) to (100, 6), and she drills it at 3 north. In the first five, the job asks for spreading.

1. **A wild fix just before a lost signal is billed to a neighbour.** Take the ticket's case 1, add
   19 s to the stamps from fix 100 on, and put fix 97 at 33 north, in Ben's field, which is (0, 6)
   to (100, 60). The legs there and back are each given 4 s, so they aren't jumps. Ben owes 0.78 for
   174 m² that the drill never touched, and only the silence is reported. With the true times, or
   with no pause, he owes nothing. This bears on the second open question in NOTES.md. With no wild
   fix and a minute's pause, Ann has five silences, and 15 m² unknown.
2. **Stamps more than 5 s apart aren't billed as the ticket says** (the first open question). With
   51 fixes, 2 m and a second apart, and stamped in whole tens of seconds, the ticket gives no gap
   and 2.70. The bill has five silences and 2.43.
3. **Coarse stamps can hide a lost signal.** Raise `max_interval` to 10 s for that log, as README.md
   advises, and drop fixes 21 to 28. The 18 m with no signal are billed, and no gap is reported. The
   same happens with stamps in whole fives and the default limit. True times give a gap and 2.21.
4. **The last stamp gets one second, however coarse the others are.** With `max_interval` at 10 s,
   and just the first 50 of those fixes, the last ten make nine jumps, and 108 m² are unknown.
5. **Two fixes that mark a lowering make a jump** at 18 km/h with a fix each second. Ann has 30 m²
   unknown, and none if the job doesn't ask.
6. **A machine that's parked and raised adds road travel.** Eight hours in the yard, with a fix each
   second, come to 1 km with 15 cm of random error, and 23 km with 50 cm. Travel isn't charged.
7. **Stamps are cut to whole microseconds.** A gap's fix isn't equal to the logged one if that had
   nanoseconds, as `SystemTime::now()` gives. Its index still finds it. Stamps that differ by less
   than a microsecond can count as shared.
8. **A long slanting miss is left off the return list.** At 45°, one that's 1.25 m wide and 424 m
   long is 540 m² of scraps, with a cost to finish of 0.00.
9. **A mistyped corner changes a charge without a refusal.** With Mill Meadow's north-east corner
   100 m too far west in the sample morning, Ann owes 10.42 and not 18.36. The only signs are the
   field's area, and 304 m of travel lowered outside the fields.

The limits that the owner has already accepted are as README.md gives them: 0.61 for a neighbour
between two jumps, 3 m² for a last fix that drifts, and 30 m² for a drill that's parked and lowered.
