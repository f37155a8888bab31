# Reviews

## 2027-01-07, of 51a8b5e

I called the built crate from a Rust program that isn't committed. No charge broke the rules as
they're written. There are three bugs: two of speed, and one in the count of repeated cells.

**Tried, and right:** the ticket's cases; 3,000 random jobs, with their patches, strips and ends
checked by brute force, and 800 of them against times that I spread myself; circles of known area;
a track given twice, and each fix given twice; empty jobs and rings; repeated holes, and 15,625
holes; a boundary of 200,000 corners; the limits on coordinates, cells, prices and times; and eight
threads at once. The statement and the map were made without a panic for each random job.

Below, positions are metres east and north, and fixes are counted from 0. Unless it says otherwise,
fixes are lowered, the width is 6 m, the price is 45.00, and the rest are the defaults. *The large
job* is `hundred_hectares(0.0)` in hosts/rust/tests/large.rs, which took 1.5 s.

### Bugs

1. **Unvisited fields to the east of the work make a bill up to thirty times slower.**
   - Input: the large job, and 1,000 more hectares that the machine never comes near. They're strips
     side by side, each 1 km from south to north, starting at `sample::at(1100.0, 0.0)`.
   - Right: two or three seconds. README.md says "Fields that the machine never visited add little
     time", and that's so if the same fields start 1,100 m further north.
   - Seen:

     | Unvisited fields | Due east of the work | 1,100 m further north |
     |-|-|-|
     | 100, each 100 m wide | 5.7 s | 1.9 s |
     | 500, each 20 m wide | 27 s | 2.3 s |
     | 1,000, each 10 m wide | 48 s | 3.0 s |

2. **A log with many fixes at the map's origin takes minutes.**
   - Input: the large job, with every 20th fix at (0, 0), as from a receiver that logs zeros
     whenever it has no position.
   - Right: seconds. With those fixes 20 m too far north instead, it has as many gaps and takes 3 s.
   - Seen: 125 s. With every 100th fix at the origin, 18 s against 2.2 s.

3. **Overlaps beside a turn are left out when the fixes are far apart.** No charge is affected.
   - Input: a field from (-50, -50) to (150, 50), and six fixes 5 s apart, at (0, 0), (15, 0),
     (30, 0), (30, 4), (15, 4) and (0, 4). The two passes overlap by 2 m for 30 m.
   - Right: at least 5,400 repeated cells. NOTES.md says that a cell is repeated if it's covered
     again "after the machine has driven on further than its own width". West of 27 east, the
     machine drives 10 m or more before it comes back, and that overlap is 27 m by 2 m. The same
     path gives 5,400 with a fix each 3 m, and 5,700 with one each half metre.
   - Seen: 3,000, which is 30 m² of overlaps. The slow model has the same rule as the code, so the
     tests don't see it.

### For the owner to decide

Each of these follows the ticket, README.md or NOTES.md, and could still hurt a member. Ann's field
is (0, 0) to (100, 6), and she drills it at 3 north. In the first five, the job asks for spreading.

1. **A wild fix just before a lost signal is billed to a neighbour.** Take the ticket's case 1, add
   19 s to the stamps from fix 100 on, and put fix 97 at 33 north, in Ben's field, which is (0, 6)
   to (100, 60). The legs there and back are each given 4 s, so they aren't jumps. Ben owes 0.78 for
   174 m² that the drill never touched, and only the silence is reported. With the true times, or
   with no pause, he owes nothing. This bears on the second open question in NOTES.md. With no wild
   fix and a minute's pause, Ann has five silences, and 15 m² unknown.
2. **Stamps more than 5 s apart aren't billed as the ticket says** (the first open question). With
   51 fixes, 2 m and a second apart, and stamped in whole tens of seconds, the ticket gives no gap
   and 2.70. The bill has five silences and 2.43.
3. **Coarse stamps can hide a lost signal.** Raise `max_interval` to 10 s for that log, as README.md
   advises, and drop fixes 21 to 28. The 18 m with no signal are billed, and no gap is reported. The
   same happens with stamps in whole fives and the default limit. True times give a gap and 2.21.
4. **The last stamp gets one second, however coarse the others are.** With `max_interval` at 10 s,
   and just the first 50 of those fixes, the last ten make nine jumps, and 108 m² are unknown.
5. **Two fixes that mark a lowering make a jump** at 18 km/h with a fix each second. Ann has 30 m²
   unknown, and none if the job doesn't ask.
6. **A machine that's parked and raised adds road travel.** Eight hours in the yard, with a fix each
   second, come to 1 km with 15 cm of random error, and 23 km with 50 cm. Travel isn't charged.
7. **Stamps are cut to whole microseconds.** A gap's fix isn't equal to the logged one if that had
   nanoseconds, as `SystemTime::now()` gives. Its index still finds it. Stamps that differ by less
   than a microsecond can count as shared.
8. **A long slanting miss is left off the return list.** At 45°, one that's 1.25 m wide and 424 m
   long is 540 m² of scraps, with a cost to finish of 0.00.
9. **A mistyped corner changes a charge without a refusal.** With Mill Meadow's north-east corner
   100 m too far west in the sample morning, Ann owes 10.42 and not 18.36. The only signs are the
   field's area, and 304 m of travel lowered outside the fields.

The limits that the owner has already accepted are as README.md gives them: 0.61 for a neighbour
between two jumps, 3 m² for a last fix that drifts, and 30 m² for a drill that's parked and lowered.

## 2027-01-07, of ba38e19

I looked where the review above didn't, from a Rust program that isn't committed, and **found no new
bug**. The code hasn't changed since that review, so its three bugs are still open.

**Tried, and right:**
- 2,988 random jobs against my own reading of NOTES.md: totals, shared cells and pairs, gaps and the
  three travel distances exactly, and worked and unknown cells to within 1 mm of a shape's edge.
  They had cells of 10 cm to 1 m, odd widths, holes, and places near the map's limit. Twelve more
  were refused, and I didn't check those.
- Prices as text, such as `45.005` and `45,00`, which are refused. Empty and 3 MB names, and one with
  a NUL. A `max_interval` of zero or less makes every leg a silence, and `Duration::MAX` is refused.
- Five stops at the memory limit, each followed by a right bill, then 3,000 calls, and 1,500 threads
  in turn with 64 KiB stacks. Memory didn't grow.
- The large job with 40,000 holes, as 10,000 fields, with up to 50 cm of error, or with 2 cm cells
  took under 11 s. So did eight hours parked and lowered at 36 m wide, and 5,000 unvisited fields.
  One lap round a field takes time by the field's area: 2 s for 900 ha, and 29 s for 10,000 ha.

### For the owner to decide

Each of these breaks no written rule, and could still hurt a member. The units and defaults are as
above. Unless it says otherwise, Ann's field is (0, 0) to (100, 6), she drills all of it at 3 north,
which is worth 2.70, and the job asks for a return list.

1. **README.md's advice on `min_move` can wipe out most of a charge.** Noise in a fast log makes
   jumps, and work between two of them counts for nothing if it's shorter than `min_move`. Take 501
   fixes, 20 cm and 0.1 s apart, with fixes 5, 15, 25 and so on 70 cm too far east. There are 50
   jumps, and Ann owes 2.16. With `min_move` at 3 m she owes 0.00, and is sent back to all 600 m².
   Only 270 m² are unknown, so it doesn't say "look first". A 1 km pass at 3 m/s, with ten fixes a
   second and 30 cm of random error, is worth 27.00. It's billed 18.64 by default, and 3.86 with
   the advised ten times the error.
2. **Ground that was drilled during a lost signal can be listed as surely missed.** Make the field
   12 m wide. Ann drills east at 3 north and back at 9, with a fix each second and each 2 m, and has
   no signal for the minute that she's east of 50. Only the straight line across the gap is unknown,
   which is 18 m². The 600 m² that she drilled are a strip with no "look first", so she may sow them
   twice. The other way round, two raised fixes 12 hours apart, at (-10, 5) and (110, 5), put "look
   first" on an unvisited field that's 10 m wide.
3. **A leg that's lowered at just one end is missed, not unknown, and isn't reported.** With a fix
   each 5 s and 15 m from -1 east, lowered only inside the field, Ann owes 2.03, and has strips of 84
   and 66 m² with nothing unknown. With a fix each second and 2 m, and a switch that reads raised at
   fixes 5, 15, 25, 35 and 45, she owes 2.16 and has five strips. Neither bill has a gap.
4. **The map of a large or scattered job may be no use.** The large job's is 22 MB. It's well-formed
   XML, but librsvg 2.54 won't load it, nor that of its first 700,000 fixes, nor one with 100
   fields of 6 ha, nearly all unvisited (44 MB). Add a hectare 3 km east of the sample morning, and
   the numbers cover Ben's field. Put it 7 km north, and the map is 35,650 pixels high, which cairo
   won't draw.
5. **Without a return list, the statement can place a patch far from any of its cells.** It gives the
   corner of the patch's box. Leave 6 m along the north and east sides of (0, 0) to (300, 300), and
   it prints 3,564 m² "from" (0, 0), which is drilled, and 294 m from the nearest missed cell.
6. **A boundary that's walked twice loses nearly all of its field, with no refusal.** In the sample
   morning, repeat Mill Meadow's corners 20 cm to the north-east. Ann owes 0.12, and not 18.36. With
   its last two corners swapped instead, she owes 9.29.
7. **A coarse grid that's accepted can change a charge by a third.** With 4 m cells and a field
   that's 20 m wide, the pass costs 3.60 at 4 north, and 1.80 at 6 north.
8. **Noise is reported as overlaps.** One straight pass of 1 km at 1 m/s, with five fixes a second
   and 15 cm of random error, has no gap, and 12% of its cells are repeated. At 24 m wide, it's 39%.
   Overlaps aren't charged, and at 6 m a `min_move` of 1.5 m leaves none.
9. **A name can add lines to the statement.** A field whose name holds "Ann owes 0.00" between two
   line breaks prints that as a line of its own, above the true one.
