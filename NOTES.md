# Notes

## Open questions about the spec
None.

## Rules that must always hold
1. A lightpath is placed only on a channel whose computed delay is within its budget, both from end
   to end and on each arc, at every frequency that's checked across its width.
2. Two lightpaths never share a channel on any arc they both cross, and their slots never overlap in
   the same span in the same direction. Nor does one pass a span twice in the same direction.
3. Every request is either placed on one channel in the grid or reported unplaced, never both. No
   placed slot sticks out of the grid.
4. Reversing an arc's direction never changes that arc's delay figure for any channel, and
   travelling a whole route the other way never changes the route's. Reversing just one arc of a
   longer route may change that route's figure.
5. A request is never turned away while a channel within its budget is free for its slot along its
   route, and the reason that's given is true of the channels where its slot is inside the grid. For
   a lit request, which is one that gives a `channel`, only that channel counts. For any other, a
   reserved slot (rule 11) isn't free.
6. The delay figure is how fast the composed rotation really turns with frequency.
7. A request is never turned away because a lower rate holds a channel that it could use. The one
   exception is that a lit request, placed or not, keeps its slot from a higher rate that isn't lit.
8. The printed report says what the plan does, so these rules can be checked from it.
9. A channel has no name beside it in an arc's table just when it's free there for a slot of one
   spacing that isn't lit.
10. A lit request is never placed on another channel, and requests that aren't lit never change what
    becomes of it.
11. A request that isn't lit never gets a slot that overlaps a lit request's, placed or not, in the
    same span in the same direction. So an unplaced lit request reserves its slot. A reservation
    never affects another lit request.
12. No two arcs list the same two spans side by side in opposite orders, whatever their directions.
    Such input is refused, so one path of two or more spans can't pass for two.

## Other rules
- A placed lightpath is never moved to make room for another.
- Birefringence is linear. A span's axis is the angle of its slow axis, and its strength is a delay
  that's the same at every frequency. Twisted fiber can't be described.
- Lit requests are decided before all the others. In each of the two groups, higher rates go first,
  and equal rates in the order that they're listed.
- A lit request's reason is the first that applies: too wide for its channel, its channel is taken,
  or over budget there.
- A `channel` goes by its value, as a rate does, so `2.0` and `"2"` are channel 2.
- Among free channels with equal delay, the lowest is chosen.
- A delay that equals the budget is within it.
- Past 1e9 ps, the excess that rounding up ignores is more than 0.001 ps. Such a delay is just
  rounded down to 0.001 ps.
- A width has no allowance in rounding. 100 GHz takes four spacings of 33.333333333333, since three
  fall just short. Digits of a spacing past the 15th may not count.
- A `width_ghz` or a `channel` of `null` is the same as none.
- A signal's edge may be below 100 THz or above 1,000 THz. Those limits are on channels' centers.
- The report lists arcs as the input does, and requests in the order that they were decided.
- A name is printable text with a visible character, and no space of any kind at either end. A blank
  symbol, a private-use character or a mark with no width doesn't count as visible.
- No two names of a kind may look the same. So they can't differ only in invisible characters, in
  the kind of space, or in how an accented letter was typed. Case matters, and so does the alphabet:
  a Latin a isn't a Cyrillic one. A list has to spell a name exactly as it was declared.
- An arc needs a span, and a route needs an arc. Neither may list the same one twice.
- Spans are the same fiber only if they have the same name, whatever their strengths and axes.
- `first_thz` can't be above 1,000, even by too little to print.
- An unknown field is refused. The first mistake in the input ends the run, with no report.
