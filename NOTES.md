# Notes

## Open questions about the spec
- **Are unknown cells missed?** Worked and missed cells have to add up to the field, so they are.
  The bill also says how many of the missed cells lie along a gap in the track.
- **What is a gap?** Two neighbouring fixes that are too far apart in time, or too far apart on the
  ground for the time between them. The caller can set the limits.
- **Who pays where two boundaries overlap?** Any choice might charge the wrong member, so the job is
  refused, and the refusal names both fields and a place that they share.
- **Does a neighbour pay when the drill overhangs their boundary?** Yes, for just the cells that it
  covered, if their field is in the job. To avoid that, pass only the fields that were booked.
- **Which coordinates?** Whole millimetres on a flat map grid, such as UTM. The caller draws the
  maps, so it also does the projection.
- **Is anything but new ground charged for?** No. There is one price per hectare, and repeated
  passes and travel are reported but free.

## Rules that must always hold
1. Nobody pays twice for the same ground: a cell is billed at most once per job, however often it
   was crossed, and never to two fields.
2. My worked and missed cells add up to my field's cell count.
3. A gap in the track is reported as unknown, and is never billed as work.
4. I only pay for ground in my own field that the machine covered while it was lowered.
5. I can check my charge: it is my worked cells, times a cell's area, times the price, rounded once.
6. Every missed cell is in exactly one of my missed patches, so that I can go and find it.
