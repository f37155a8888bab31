# Notes

## Open questions about the spec
None.

## Rules that must always hold
1. I only pay for ground in my own field that the machine covered while it was lowered. A cell is
   billed at most once per job, however often it was crossed, and to nobody if another field in the
   job also claims it.
2. I can check my charge: it is my worked cells, times a cell's area, times the job's one price,
   rounded once.
3. My worked and missed cells add up to my field's total. That total and my shared cells add up to
   what my field has when it's alone in a job.
4. A gap in the track is reported as unknown, and is never billed as work. Spreading shared stamps
   never hides a silence, nor gives the fixes before one more time than my log's step.
5. Every missed cell is in exactly one of my missed patches, so that I can go and find it.
6. My return list has all of my missed ground that's wide enough and large enough, and nothing else.
   No cell is in two strips, and my strips and scraps add up to my missed cells.
7. No strip with an unknown cell is listed without "look first".
8. The order in which the fields are listed changes nobody's cells or charge, nor whether the job is
   refused.
9. Asking for a return list changes nobody's cells, patches or charge. Asking to spread shared
   stamps changes nothing in the bill if no two fixes share one.

## Other rules
These are the ones that neither SPEC.md nor README.md gives. The owner decided those marked (owner),
and left the rest to the program.

### Fields and cells
- A cell is in a field, or under the machine, if its centre is. A centre that's exactly on an
  outline goes to the ground on its east, or on its north if the outline runs due east.
- The grid starts at the map's origin, so a field has the same cells in every job of that cell size,
  apart from those that it shares.
- A boundary that crosses itself holds what it goes round an odd number of times. A hole only ever
  takes cells away.
- Even a patch of one cell is listed.

### The track
- The distance that a speed limit allows for a leg is rounded down to a whole millimetre (owner). So
  two fixes with the same time and different positions are a gap, unless spreading gives them
  enough time.
- A pause in the log is a gap even if the machine didn't move. The time before the first fix and
  after the last isn't one.
- A stretch of travel is joined into moves as one of work is, with the same two exceptions that
  README.md gives under "Nothing left out".
- Travel is on the road if it's outside all of the job's fields, so that includes yards and holes.
  Each straight piece of it counts wholly where its middle is.

### The machine
- The machine is a straight bar, centred on the fixes and square to its way. If the aerial is
  somewhere else, the caller has to correct the positions.
- Its tips are rounded to whole millimetres, so an odd width may be swept 1 mm too wide (owner).
- A pass has square ends, and the outside of a bend is filled with a triangle. A turn of more than a
  right angle at one fix is taken as backing up, and fills nothing.

### Charges
- A neighbour whose field is in the job pays for the cells that the drill overhangs (owner). To
  avoid that, pass only the fields that were booked.
- Money has two decimal places. Each field's charge is rounded by itself, with half a cent going up.
- Members are told apart by the exact spelling of their names.

### Refusals
- A field with no cells even alone is refused before any overlap is.
- A refusal for an overlap names the first field that would give up too much, and the field that it
  shares most cells with, or the earliest of those that tie. The earlier of the two is named first,
  and the place is that of their southernmost shared cell, and of those the westernmost (owner).
- A job that asks for a return list is refused if a field's worked area or charge wouldn't fit with
  its strips worked too, or a member's cost to finish doesn't. It can still be billed without one.
- So that the arithmetic is exact, a coordinate is within 100,000 km of the origin, a width or a
  cell is at most 1 km, and a speed limit is at most 1,000 km/h.

### The caller's map
- A strip's number is centred on its own cells, even if it's bent.
