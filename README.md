# fieldbill

Farmers who share a machine, such as a seed drill, pay for it by the area that they cover. This
library turns the machine's track into a bill for the ground that it worked in each member's fields,
with figures that they can check. It's written in Stet, for a program in Rust to call.

You give it the fields' boundaries, the machine's width, a price per hectare, and a track. The track
is a list of *fixes*, each of which has a time and a position, and says whether the machine was
lowered. The library sweeps the width across a grid of 10 cm cells, and charges once for each cell
that was worked. Overlaps and travel are free, and so is any gap in the track. It also says what was
missed, and can list the strips that are worth going back for.

A bill is only as good as its track and its boundaries, so read [the warnings](#warnings) before you
charge anyone.

## Try it

You need `stet` and Rust's `cargo`. Run these in the project's top folder:

```sh
stet build --lib rust fieldbill.stet -o dist/rust
cargo run --manifest-path hosts/rust/Cargo.toml -- dist/map.svg
```

The first builds the library as a crate. To ship that, write `release` in place of `build`. The
second runs the small caller in hosts/rust, which is there for you to copy. It bills a sample
morning's drilling, draws a map in dist/map.svg, and prints this statement:

```text
Mill Meadow (Ann), 4200.00 m²
  worked 4080.00 m² at 45.00 a hectare: 18.36
  overlaps 120.00 m², not charged again
  missed 120.00 m², of which 0.00 m² unknown
    strip 1: 120.00 m², 119.903 m from 500000.000 E, 5800012.000 N to 500119.900 E, 5800012.900 N
    0.00 m² of scraps
  cost to finish 0.54, not charged
Long Acre (Ben), 1620.00 m²
  worked 1260.00 m² at 45.00 a hectare: 5.67
  overlaps 0.00 m², not charged again
  missed 360.00 m², of which 180.00 m² unknown
    strip 1: 180.00 m², 30.477 m from 500140.000 E, 5800015.000 N to 500145.900 E, 5800044.900 N, look first
    strip 2: 175.45 m², 50.733 m from 500169.800 E, 5800000.000 N to 500164.000 E, 5800050.400 N
    4.55 m² of scraps
  cost to finish 1.60, not charged
Travel: 154 m on the road, 122 m raised in fields, 0 m lowered outside them
Gap of 13s after fix 344 (Silence), not charged
Ann owes 18.36
Ben owes 5.67
Cost to finish for Ann: 0.54 (a quote, not owed)
Cost to finish for Ben: 1.60 (a quote, not owed)
```

On the map, worked ground is green, missed ground is red, and the numbered strips are gold. The
track is grey, and its gaps are blue.

## Call it

Add `stet_fieldbill = { path = "dist/rust" }` to your dependencies, with the path from your own
Cargo.toml. Positions are whole millimetres east and north on a flat map grid, such as UTM, so
project latitudes and longitudes first.

```rust
use std::time::{Duration, SystemTime};
use stet_fieldbill::{bill, Field, Fix, Job, Point};

fn main() -> Result<(), Box<dyn std::error::Error>> {
    let at = |east: i64, north: i64| Point { x: east * 1000, y: north * 1000 };
    let boundary = vec![at(0, 0), at(100, 0), at(100, 10), at(0, 10)];
    let field = Field::with_defaults("Mill Meadow".into(), "Ann".into(), boundary);

    // One pass, at two metres a second, with a drill that's six metres wide.
    let track = (0..=50).map(|second| Fix {
        time: SystemTime::UNIX_EPOCH + Duration::from_secs(second as u64),
        position: at(2 * second, 3),
        is_lowered: true,
    });
    let job = Job::with_defaults(vec![field], 6000, track.collect(), "45.00".parse()?);

    let meadow = &bill(&job)?.fields[0];
    assert_eq!((meadow.cells.worked, meadow.cells.missed), (60_000, 40_000));
    assert_eq!(meadow.charge.to_string(), "2.70"); // 0.06 hectares at 45.00
    Ok(())
}
```

| Setting | Default | What it does |
|-|-|-|
| `cell_size` | 100 mm | The side of a cell |
| `rules.max_interval` | 5 s | A longer wait between two fixes is a gap |
| `rules.max_work_speed` | 30 km/h | A faster leg, lowered at both ends, is a gap |
| `rules.max_travel_speed` | 100 km/h | Any other leg that's faster is a gap |
| `rules.min_move` | 500 mm | A fix that's nearer than this to the last one used is passed over |
| `return_list` | `None` | Asks for a return list, as described below |
| `spread_shared_stamps` | `false` | Spreads out fixes that share a time stamp, as described below |

## What a bill says

The way from one fix to the next is a *leg*. A leg is a *gap* if it takes too long, which is a
*silence*, or if it's too fast, which is a *jump*. Any other leg is *work* if the machine was
lowered at both ends, and *travel* if it wasn't.

Each field gets its charge, and its cells are counted like this:

- A cell is *worked* if work covered it, and *missed* if none did. Missed cells that are joined by
  their sides are listed as a *patch*.
- A missed cell is *unknown* if a straight drive across a gap would have covered it.
- A worked cell is *repeated* if it's covered again after a lift, a gap or backing up, or after the
  machine has driven further than its own width since it passed over that cell's centre. That holds
  however far apart the fixes are. A margin of 2 mm leaves out the cells that are covered again only
  just beyond the width, so that rounding can't make the inside of a bend a repeat. The statement
  calls repeated cells overlaps.
- A cell that two fields would each have is *shared*, and nobody pays for it, whoever's fields they
  are. It's in neither field's total, in none of their other counts and in no patch. For travel and
  on the map, it's like a hole. Each field's `shared_cells` says how many it gave up.

The bill also gives what each member owes, each gap, and the distances that were driven raised on
the road, raised in the fields, and lowered outside them. Its `shared_ground` lists each pair of
fields that share cells, with how many they share, and the south-west corner of the southernmost
(and of those, the westernmost).

A job is refused if a field would give up more than a twentieth of its cells, counting all its
neighbours together. It's also refused if a field has no cell even alone, the track's time runs
backwards, the cells are wider than the machine, or a figure doesn't fit in 64 bits. NOTES.md has
the finer rules.

A hundred hectares with 1.3 million fixes take about 3 seconds and 400 MB. Fields that the machine
never visited add little time, wherever they lie.

## Logs whose fixes share their stamps

Set `spread_shared_stamps` if your logger takes fixes more often than its stamps change, as when it
takes five a second and stamps them in whole seconds. Otherwise each move between two fixes with one
stamp is a jump, so the bill lists thousands of gaps and leaves out most of the work.

If n fixes in a row are stamped t, and the next is stamped u, then the kth of them, counting from 0,
is taken at t + k × (u − t) / n, rounded down to a microsecond. Those with the last stamp, or with
the stamp just before a silence, are spread over one *step*. That's the shortest time between two
different stamps in the log, or one second if it has only one stamp. Work and travel are then judged
by those times, with the job's limits as they are. A gap still gives its fixes as they were logged,
so the statement may show one of `0ns`.

## The return list

A real track leaves thousands of tiny missed patches. To find the ground that's worth going back
for, set the job's `return_list` to `Some(ReturnRules::with_defaults())`.

| Setting | Default | What it may be |
|-|-|-|
| `least_width` | 1,000 mm | 1 mm to 1 km |
| `least_area` | 10 m² | Whole square metres, 0 or more |

A *block* is a square of cells that are all missed in one field, with a side of `least_width`
rounded up to whole cells. The cells that lie in some block are grouped by their sides, and a group
of `least_area` or more is a *strip*. All other missed cells are *scraps*. Each field's
`return_list` has three parts:

- `strips` lists them, largest first. Ties go by first cell, which is the southern, or in one row
  the western. A strip's `ground` is a `Patch` of its own cells, and `patch` is the index of the
  missed patch that holds it. Its `ends` are the south-west corners of its two cells that are
  furthest apart, and its `length` is their distance in millimetres. Of pairs that tie, the first is
  taken.
- `scraps` counts the other missed cells.
- `cost_to_finish` is what the charge would be with the strips worked too, less the charge now. Each
  member gets the sum of theirs. It's a quote, and nobody owes it.

The caller's statement then prints strips in place of patches, and says "look first" of each that
has any unknown cell, since it may have been drilled.

On a hundred drilled hectares, asking adds a few percent to the time, with a least width of 1 m or
of 24 m, and about a fifth if every pass leaves a strip. A thousand unvisited hectares add about a
tenth of a second more.

## Warnings

### Poor fixes

**Standing still is only free while the fixes wander by less than `min_move`.** Any further, and the
machine seems to move and turn, so a circle about as wide as itself may be billed. A 6 m drill,
parked and lowered for 20 minutes with a fix each second, is billed for 30 m² or so if its fixes
have 15 cm of random error (one standard deviation each way). So set `min_move` to about ten times
your receiver's error, or lift the machine when it stops.

**But a larger `min_move` can wipe out the charge for a fast log with many jumps,** since work
between two jumps counts for nothing if it's shorter than that. A 100 m pass with ten fixes a
second, of which every tenth is 70 cm out, costs 2.16 by default and 0.00 with a `min_move` of 3 m.
A larger one also cuts real bends, which is why the default is small.

**Noise also shows as overlaps,** even on a straight pass, and as travel while the machine is parked
and raised. Neither is charged for.

**A fix that's off to one side turns the machine,** since its heading comes from the fixes alone.
At the end of a pass, that swings one tip over ground that it never covered, even if the error is
less than `min_move`. If a 6 m drill stops at a boundary and its last fix drifts 40 cm sideways, the
neighbour may be billed for 3 m². A wider machine swings further, and a larger `min_move` less.

**Work between two jumps is trusted,** since the track can't tell which side was wrong. Say that a
6 m drill makes one pass of 150 m in Ann's field, with a fix each second and each 2.5 m, and ten
fixes in a row are 100 m too far north, in Ben's. The jumps there and back are gaps, but the legs
between them are billed. At 45.00 a hectare, Ann owes 3.31 for 735 m², and Ben owes 0.61 for 135 m²
that the drill never touched. So look into any work that lies between two gaps.

**A leg that's lowered at just one end is missed, not unknown, and isn't reported.** So a switch
that flickers leaves misses with no gap and no "look first". To mark the exact place where the
machine was lowered or lifted, send two fixes with the same time and position.

### Boundaries and cells

**A boundary that's walked twice, or has corners swapped or mistyped, isn't refused.** It's billed
for whatever it then encloses, which may be almost nothing, so check each field's total area.

**Coarse cells can change a charge greatly.** With 4 m cells, one pass of a 6 m drill costs 3.60 in
one place, and 1.80 two metres further north.

### Spread stamps

**Two stamps that are more than `max_interval` apart are still a silence,** since a lost signal
looks just like a coarse stamp. If your logger's stamps go up in steps of more than five seconds,
raise `max_interval` to that step too.

**The step is a guess, and can't tell how often the stamps really change.** If the shortest time is
itself a lost signal, as in a log with just two stamps, the fixes before it are spread over all of
it. Their legs may then be silences, or a wild fix may pass for work. The other way round, two
stamps that are unusually close shorten the step for the whole log, so the legs before each silence
and at the end may be jumps.

**The fixes before a pause that's too short to be a silence are spread over all of it.** So a wild
fix among them may be further out than usual, and still pass for work. With five fixes to a stamp,
the leg across the pause only gets a fifth of the time, so it may be a jump.

**Every fix counts, even one that only marks a lift or a lowering.** Two such fixes with one stamp
halve the next leg's time, which can make it a jump. So don't ask for a log whose times are exact.

### Strips

**Only the straight line across a gap is unknown.** The machine may have gone anywhere in that time,
so other strips may have been drilled during it too, though they don't say "look first".

**Blocks are square to the grid,** so a slanting miss must be up to about 1.4 times as wide to hold
one. At 45°, a miss that's 1.25 m wide is all scraps by default, however long it is.

**The line between a bent strip's ends may leave it,** so look at the map before you drive it.

### The caller's statement and map

**Without a return list, the statement places a patch by its box's corner,** which may be far from
any of its cells.

**The statement prints names as they're given,** line breaks and all, so a name can add a line to
it.

**The map of a large or scattered job may be too large to open.**

### Time and memory

**The library doesn't limit a job's size,** so limit its memory as hosts/rust/src/lib.rs does.

**Wild fixes can be slow in two cases.** Otherwise they take about as long however far off they are,
so a receiver may log (0, 0) when it has no position. These times are for the hundred hectares, with
every 20th fix wild:

- Their gaps may cross a great many fields, each with its own unknown cells to count. That took 42
  seconds with each wild fix 5,000 km off in a random direction, and 1,000 more fields scattered
  over 20 km.
- They may lie in line with slanting passes, to within a tenth of a degree, when each pass leaves a
  miss beside it. That takes about half a minute.

## What's proved

These hold for every bill that's returned. Most are claims on `bill`, in fieldbill.stet, where
they have these names. They're about the track that you pass in, with its stamps cut to whole
microseconds, and not about where the machine really went. A *move* is a straight line that stands
for one leg, or for several short ones.

- **My own field.** A field's cells are just those whose centres are inside its boundary and in none
  of its holes, and that no other field in the job would have.
- **Billed once.** No cell belongs to two fields. A field's worked count is the number of its cells
  that were worked, however often each was crossed.
- **Shared ground.** A field's shared count is the number of cells inside it that another field
  would have too. It gives up just those, and they're at most a twentieth of it. Each pair of fields
  that share a cell is listed, with a place that they share, and no other pair is.
- **Only where it went.** A cell is only worked if its centre is near a leg of work. Near means
  within half the machine's width, plus `min_move`, plus 1 mm, which is about 3.5 m for a 6 m drill.
  That's in any direction, so it's only tested that a pass stops dead at a gap or a lift, and that
  a short gap in the middle of a pass isn't billed.
- **Nothing left out.** A move of work counts every cell whose centre it passes over, apart from a
  margin of 2 mm at the machine's tips and 1 mm at the move's ends. It's at least `min_move` long,
  and its ends are within `min_move` of those of one of its legs. Every leg of work is in a move,
  with two exceptions:
  - a whole stretch of work that never gets `min_move` from where it began
  - a stretch's last few legs, if they stay within `min_move` of its last move's end and finish no
    further ahead, as when the machine rolls back
- **Adds up.** Worked and missed cells add up to the field's count.
- **Findable.** Each missed cell is in exactly one of its field's patches, and no other cell is. A
  patch's count is that of its cells, and its box holds them.
- **Gaps.** A leg is a gap just when it takes too long, or goes further than its speed limit allows.
  Every gap is reported, with its reason and its two logged fixes, and nothing else is. A field's
  cells that a straight drive across it would cover, with the margins above, are unknown unless they
  were worked. A track of nothing but silences, legs that are too fast and raised driving is free.
- **Shared stamps.** If the job asks, legs are timed as "Logs whose fixes share their stamps" says,
  and otherwise by their stamps. Either way, two neighbouring stamps that are more than
  `max_interval` apart are reported as a silence, and the fixes before it get no more time than the
  log's step. But spread times are a guess, so coarse stamps can still hide a lost signal, and a
  wild fix just before a shorter pause can be billed as work. If no two fixes share a stamp, asking
  changes no gap, and no field's cells, patches or charge.
- **A machine that never moves** costs nothing, if all the fixes in the whole track are less than
  `min_move` from each other. This says nothing about a stop partway through a job.
- **Checkable.** A charge is worked cells × a cell's area × the price, to the nearest cent, under
  the names of the field and its member. Each member who has a field is listed exactly once, with
  the sum of their charges, and nobody else is.
- **Strips are my own missed ground.** Each field has a return list just if the job asks. Each cell
  of a strip is a missed cell of that field, is in the patch that the strip names, and is in no
  other strip. A strip's count is that of its cells, and its box holds them. Strips and scraps add
  up to the missed cells.
- **Worth going back for.** Each cell of a strip lies in a block, and each strip has the least area
  or more. A cell that lies in a block is in a strip, unless its whole group is too small. Two such
  cells that share a side are never in different strips. It's only tested that a strip is all one
  piece.
- **The cost to finish** and the charge add up to the price of the worked cells and the strips, to
  the nearest cent. A member's cost to finish is the sum of their fields'.
- **Asking is free.** If a job is billed both with and without a return list, each field has the
  same cells, patches and charge.
- **Refusals.** A job that's refused for its grid, its track's order or its fields really has that
  fault. A refusal for an overlap names two fields and a place that they share, and one of them is
  the first that would give up more than a twentieth. But it's only tested that a sound job always
  gets a bill: no claim on `bill` says when it may refuse a figure as too large.

## What's only tested

Random jobs compare each whole bill, and each refusal of the fields, with a slow model that asks
each cell about each shape. That and the examples are all that check:

- whether the cells at the edge of the work are billed: those in the margins, beyond a pass's square
  end, beside a fix that was passed over, and on the outside of a bend
- which cells are repeated, and that no cell away from a gap is called unknown
- which missed cells share a patch, and that a strip is all one piece
- a patch's or a strip's count of unknown cells, and that its box is the smallest
- a strip's ends, and that its length is theirs
- the travel distances
- how many cells a pair of fields share, that its place is the first of them, and which neighbour a
  refusal names
- the order of the patches, the strips, the members, the pairs and the gaps, and that no pair or gap
  is listed twice

Random jobs are also billed with their fields in another order, which has to change no field's bill,
nor whether the job is refused. Those with no shared stamp have to get the same whole bill when they
ask for spreading. In those with shared stamps, a longer silence has to change no field's bill.

Random paths have to get the same cells with a fix at each corner as with one each half metre, and
random bends have to get no repeats.

Examples alone check the default settings, the refusals' messages, the refusal of a member's total
or a cost to finish that doesn't fit, the cost of poor fixes, and the Rust caller's statement. Its
"look first" is also tested on random drives, and its map on random fields.

Speed is only tested, on large jobs with wild fixes and with unvisited fields.

Numbers' ranges are checked on each call. It isn't proved that a call ends or never panics, and a
panic reaches Rust as an error. Nothing can tell a wrong fix from a true one if its speed is
plausible.

## Working on it

`bill` is in fieldbill.stet, and reads from top to bottom as the steps of a job. Each module in src/
says at its top what it's for, and has its tests beside it. The tests of whole bills are in
fieldbill.tests and tests/, and the slow model is tests/model.tests. A change has to pass these, the
second of which also runs the Rust caller's tests and the example in "Call it":

```sh
stet prove --thorough
stet test --thorough --scripts
```
