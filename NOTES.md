# Notes

## Open questions about the spec
- **Which delay counts for a lightpath that crosses several arcs?** The spec doesn't say. The
  end-to-end delay can be above every arc's own, or below them where arcs cancel each other. We
  take the safer reading: the end-to-end delay and each arc's own must all be within the budget.
- **Does the rule on reversing cover one arc in the middle of a route?** We take it to cover an
  arc's own figures, and those of a route that's travelled back as a whole. Reversing just one arc
  of several changes which spans meet, so that route's end-to-end delay can really change. Take an
  arc of 3 ps at 0° and 2.5 ps at 45°, and then one of 3 ps at 0°. At 194.2 THz the route has 3.906
  ps, or 6.5 ps with its first arc reversed, so a budget of 4 ps fits only one way. Holding budgets
  against the sum of the arcs' figures would ignore direction, but refuse lightpaths that do fit.
- **Should a placed lightpath be moved to make room for another?** The spec doesn't ask for the
  most lightpaths, so none is. With two equal channels, requests over arcs A, C, B+C and A+B, in
  that order, lose the last one, though all four could fit.
- **Is linear birefringence enough?** We take a span's axis to be the angle of its slow axis, and
  its strength to be a delay that's the same at every frequency. Twisted fiber, whose axis is
  elliptical, can't be described.

## Rules that must always hold
1. A lightpath is placed only on a channel whose computed delay is within its budget.
2. Two lightpaths never share a channel on any arc they both cross, and never use the same channel
   in the same span in the same direction. Nor does one pass a span twice in the same direction.
3. Every request is either placed on one channel in the grid or reported unplaced, never both.
4. Reversing an arc's direction never changes the delay figure for any channel. Nor does travelling
   a whole route the other way.
5. A request is never turned away while a channel within its budget is free along its route, and
   the reason that's given is true.
6. The delay figure is how fast the composed rotation really turns with frequency.
7. A request is never turned away because a lower rate holds a channel that it could use.
8. The printed report says what the plan does, so these rules can be checked from it.
9. A channel has no name beside it in an arc's table just when it's free there.

## Other rules
- Requests with equal rates are placed in the order that they're listed.
- Among free channels with equal delay, the lowest is chosen.
- A delay that equals the budget is within it.
- Rounding up ignores an excess of under 1e-9 ps, which is floating-point error.
- The report lists arcs as the input does, and requests in the order that they were decided.
- A name is printable text with a visible character, and no space of any kind at either end. A blank
  symbol, a private-use character or a mark with no width doesn't count as visible.
- No two names of a kind may look the same. So they can't differ only in invisible characters, in
  the kind of space, or in how an accented letter was typed. Case matters, and so does the alphabet:
  a Latin a isn't a Cyrillic one. A list has to spell a name exactly as it was declared.
- An arc needs a span, and a route needs an arc. Neither may list the same one twice.
- Nothing checks that a route's arcs join up.
- An unknown field is refused. The first mistake in the input ends the run, with no report.
