# Notes

README.md explains the words that these rules use.

## Rules that must always hold
1. **Budget.** A lightpath is placed only on a channel whose computed delay is within its budget,
   both from end to end and on each arc, at every frequency that's checked across its width.
2. **No sharing.** Two lightpaths never share a channel on any arc they both cross, and their slots
   never overlap in the same span in the same direction. Nor does one pass a span twice in the same
   direction.
3. **One outcome.** Every request is either placed on one channel in the grid or reported unplaced,
   never both. No placed slot sticks out of the grid.
4. **Fair refusal.** A request is never turned away while a channel within its budget is free for
   its slot along its route, or because a lower rate holds one that it could use. The reason that's
   given is true of the channels where its slot is inside the grid. Rule 5 has the only exceptions.
5. **Lit requests.** For a lit request, only its own channel counts, so it's never placed on
   another. Requests that aren't lit never change what becomes of it, and never get a slot that
   overlaps its own in the same span in the same direction, whatever their rates, and whether or not
   it's placed. So an unplaced lit request reserves its slot, though never against another lit one.
6. **True figures.** The delay figure is how fast the composed rotation really turns with frequency.
7. **Reversal.** Reversing an arc's direction never changes that arc's delay figure for any channel,
   and travelling a whole route the other way never changes the route's. Reversing just one arc of a
   longer route may change that route's figure.
8. **True report.** The printed report says what the plan does, so these rules can be checked from
   it. A channel has no name beside it in an arc's table just when it's free there for a slot of one
   spacing that isn't lit.
9. **One order of spans.** No two arcs list the same two spans side by side in opposite orders,
   whatever their directions. Such input is refused, so one path of two or more spans can't pass for
   two.

## Other rules
- A delay that equals the budget is within it.
- Past 1e9 ps, the excess that rounding up ignores is more than 0.001 ps. Such a delay is just
  rounded down to 0.001 ps.
- A width is rounded up to whole spacings exactly. 100 GHz takes four spacings of 33.333333333333,
  since three fall just short. Digits of a spacing past the 15th may not count.
- A signal's edge may be below 100 THz or above 1,000 THz. Those limits are on channels' centers.
- A `channel` goes by its value, as a rate does, so `2.0` and `"2"` are channel 2. A `channel` or a
  `width_ghz` of `null` is the same as none.
- The report lists arcs as the input does, and requests in the order that they were decided.
- A name is printable text with a visible character, and no space of any kind at either end. A blank
  symbol, a private-use character or a mark with no width doesn't count as visible.
- Names look the same if they differ only in invisible characters, in the kind of space, or in how
  an accented letter was typed. Case matters. A list has to spell a name exactly as it was declared.
- An arc needs a span, and a route needs an arc. Neither may list the same one twice.
- Spans are the same fiber only if they have the same name, whatever their strengths and axes.
- An unknown field is refused. The first mistake in the input ends the run, with no report.
