# Notes

## Open questions about the spec
- **Which delay counts for a lightpath that crosses several arcs?** The spec doesn't say. The
  end-to-end delay can be above every arc's own, or below them where arcs cancel each other. We
  take the safer reading: the end-to-end delay and each arc's own must all be within the budget.
- **Do two arcs that list the same span compete for channels?** The spec only forbids sharing a
  channel on an arc, so they don't, and the two directions of a fiber can use the same channel.
- **Is linear birefringence enough?** We take a span's axis to be the angle of its slow axis, and
  its strength to be a delay that's the same at every frequency. Twisted fiber, whose axis is
  elliptical, can't be described.

## Rules that must always hold
1. A lightpath is placed only on a channel whose computed delay is within its budget.
2. Two lightpaths never share a channel on any arc they both cross.
3. Every request is either placed on one channel in the grid or reported unplaced, never both.
4. Reversing an arc's direction never changes the delay figure for any channel.
5. A request is never turned away while a channel within its budget is free along its route, and
   the reason that's given is true.
6. The delay figure is how fast the composed rotation really turns with frequency.
