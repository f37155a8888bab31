# Notes

## Open questions about the spec
None.

## Rules that must always hold
1. Nobody pays twice for the same ground: a cell is billed at most once per job, however often it
   was crossed. Nobody pays for ground that another field in the job also claims.
2. My worked and missed cells add up to my field's total. That total and my shared cells add up to
   what my field has when it's alone in a job.
3. A gap in the track is reported as unknown, and is never billed as work. Spreading shared stamps
   never hides a silence in my log.
4. I only pay for ground in my own field that the machine covered while it was lowered.
5. I can check my charge: it is my worked cells, times a cell's area, times the price, rounded once.
6. Every missed cell is in exactly one of my missed patches, so that I can go and find it.
7. The order in which the fields are listed changes nobody's cells or charge, nor whether the job is
   refused.
8. Every cell of a strip is a missed cell of my own field, and is in no other strip. My strips and
   scraps add up to my missed cells.
9. No missed ground that's wide enough and large enough is left off my return list, and nothing
   narrower or smaller is on it.
10. Asking for a return list changes nobody's cells, patches or charge.
11. If no two of my fixes share a stamp, asking to spread shared stamps changes nothing in my bill.
12. A silence never gives the fixes before it more time than my log's step.
13. No strip with an unknown cell is listed without "look first".

## Other rules
The owner has decided these:
- A cell that two fields would each have is billed to nobody, and a job is only refused for that if
  a field would give up more than a twentieth of its cells.
- Work between two jumps is trusted, since the track can't tell which side was wrong.
- A poor fix may turn the machine or bill a neighbour, and a parked, lowered machine may be billed.
- `min_move` is 500 mm by default, since a larger one cuts real bends.
- There is no largest field size.
- The distance that a speed limit allows for a leg is rounded down to a whole millimetre.
- Unknown cells are missed cells, so that worked and missed cells add up to the field.
- A gap is two neighbouring fixes that are too far apart in time, or too far apart on the ground for
  the time between them.
- Shared stamps are only spread if the job asks. Every fix counts in the spreading, even if it's
  raised or repeats a position, and the bill gives each fix as it was logged.
- The machine's tips are rounded to whole millimetres, so an odd width may be swept 1 mm too wide.
- A neighbour whose field is in the job pays for the cells that the drill overhangs. To avoid that,
  pass only the fields that were booked.
- Coordinates are whole millimetres on a flat map grid, and the caller does the projection.
- Only new ground is charged for, at one price per hectare. Repeated passes and travel are free.
- A refusal for an overlap names the first field that would give up too much, and the field that it
  shares most cells with, or the earliest of those that tie. The earlier of the two is named first,
  and the place is that of their southernmost shared cell, and of those the westernmost.

The rest were left to the program:
- A cell is in a field, or under the machine, if its centre is. A centre that's exactly on an
  outline goes to the ground on its east, or on its north if the outline runs due east.
- The grid starts at the map's origin, so a field has the same cells in every job of that cell size,
  apart from those that it shares.
- A boundary that crosses itself holds what it goes round an odd number of times. A hole only ever
  takes cells away.
- A field with no cells even alone is refused before any overlap is.
- A leg is work only if the machine was lowered at both of its ends. To mark the exact place where
  it was lowered or lifted, send two fixes with the same time and position.
- Two fixes with the same time and different positions are a gap, unless spreading gives them
  enough time.
- A pause in the log is a gap even if the machine didn't move. The time before the first fix and
  after the last isn't one.
- The machine is a straight bar, centred on the fixes and square to its way. If the aerial is
  somewhere else, the caller has to correct the positions.
- A pass has square ends, and the outside of a bend is filled with a triangle. A turn of more than a
  right angle at one fix is taken as backing up, and fills nothing.
- Work or travel that never gets `min_move` from where it began counts for nothing.
- A stretch of work or travel ends at its last fix. But if that's within `min_move` of the last fix
  used, and no further ahead, as when the machine rolls back, it ends at the last fix used.
- A cell is repeated if it's covered again after a lift, a gap or backing up, or after the machine
  has driven on further than its own width between its two passings over the cell's centre. There's
  a margin of 2 mm for rounding, so that the inside of a bend isn't a repeat.
- A cell along a gap is worked, and not unknown, if another pass covered it.
- Cells that only meet at a corner are in different patches. Even a patch of one cell is listed.
- Travel is on the road if it's outside all of the job's fields, so that includes yards, holes and
  shared cells. Each straight piece of it counts wholly where its middle is.
- Money has two decimal places. Each field's charge is rounded by itself, with half a cent going up.
- A job that asks for a return list is refused if a field's worked area or charge wouldn't fit with
  its strips worked too, or a member's cost to finish doesn't. It can still be billed without one.
- On the map, a strip's number is centred on its own cells, even if it's bent.
- Members are told apart by the exact spelling of their names.
- So that the arithmetic is exact, a coordinate is within 100,000 km of the origin, a width or a
  cell is at most 1 km, and a speed limit is at most 1,000 km/h.
