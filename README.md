# drift

This program is for the planner of a metro fiber network. It decides which wavelength channel each
requested connection should use, and gives the reason for any that it can't place.

Fiber carries the two polarizations of light at slightly different speeds, which smears a fast
signal. The gap between them is the *differential group delay* (DGD), which this page just calls the
delay. It differs from one channel to the next, so a channel that's fine on one path can fail on
another. The program works out each channel's delay, and only uses a channel where that's within
what the signal can stand.

## Running it

Build the program, and give it a file that describes the network. Give it `-` to read standard input
instead.

    stet build
    tmp/main examples/metro.json

That file has a grid of four channels, four spans of fiber, three arcs over those spans, and five
requests:

    {
      "grid": {"first_thz": 193.1, "spacing_ghz": 100, "channels": 4},
      "spans": [
        {"name": "dock", "strength_ps": 1.82, "axis_degrees": 0},
        {"name": "river", "strength_ps": 2.37, "axis_degrees": 40},
        {"name": "mill", "strength_ps": 1.54, "axis_degrees": 105},
        {"name": "hill", "strength_ps": 0.91, "axis_degrees": 20}
      ],
      "arcs": [
        {"name": "east", "spans": ["dock", "river", "mill"], "direction": "forward"},
        {"name": "west", "spans": ["dock", "river", "mill"], "direction": "backward"},
        {"name": "spur", "spans": ["hill"], "direction": "forward"}
      ],
      "requests": [
        {"name": "campus", "route": ["east", "spur"], "rate_gbps": 10, "budget_ps": 10},
        {"name": "bank", "route": ["east"], "rate_gbps": 400, "budget_ps": 2.1},
        {"name": "bank-return", "route": ["west"], "rate_gbps": 400, "budget_ps": 2.1},
        {"name": "studio", "route": ["east"], "rate_gbps": 100, "budget_ps": 2.1},
        {"name": "lab", "route": ["west"], "rate_gbps": 800, "budget_ps": 1}
      ]
    }

The program prints a table of channels for each arc, and then what became of each request:

    Arc east (3 spans, forward)
    channel        THz       nm  DGD ps  lightpath
          1  193.10000  1552.52   3.168
          2  193.20000  1551.72   2.081  bank
          3  193.30000  1550.92   2.102
          4  193.40000  1550.12   3.184  campus

    Arc west (3 spans, backward)
    channel        THz       nm  DGD ps  lightpath
          1  193.10000  1552.52   3.168
          2  193.20000  1551.72   2.081  bank-return
          3  193.30000  1550.92   2.102
          4  193.40000  1550.12   3.184

    Arc spur (1 span, forward)
    channel        THz       nm  DGD ps  lightpath
          1  193.10000  1552.52   0.910
          2  193.20000  1551.72   0.910
          3  193.30000  1550.92   0.910
          4  193.40000  1550.12   0.910  campus

    Placed: 3 of 5
    request      Gb/s  budget ps  channel  DGD ps
    bank          400      2.100        2   2.081
    bank-return   400      2.100        2   2.081
    campus         10     10.000        4   3.254

    Unplaced: 2 of 5
    request  Gb/s  budget ps  reason
    lab       800      1.000  over budget on every channel; the best is channel 2 at 2.081 ps
    studio    100      2.100  the only channel within budget is taken

Only channel 2 of `east` is within 2.1 ps, and `bank` gets it because its rate is higher than
`studio`'s. No channel of `west` is clean enough for `lab`.

The exit code is 0 once the report is printed, even if some requests are unplaced. It's 2 for input
that can't be used, 3 if the output couldn't be written, and 141 if its reader went away.

## The words that it uses

- The *grid* is the row of channels, which are numbered from 1 and lie one *spacing* apart.
- A *span* is one length of fiber. Its *strength* is the delay that it has by itself.
- An *arc* is a list of spans, with the direction that light passes each of them.
- Two arcs *overlap* when they list the same span and have the same direction, so that their light
  shares a fiber. Arcs with opposite directions never overlap.
- A *request* asks for one channel along a *route*, which is a list of arcs. Its *budget* is the
  most delay that it can stand. Once it's placed on a channel, it's a *lightpath*.
- A request's *slot* is the part of the grid that it takes, centered on its channel. That's the
  width of its signal, rounded up to a whole number of spacings, or one spacing if it gives no
  width. Two slots overlap when they have some of the grid in common, and not if they only touch.
- A request is *lit* if it gives the channel that it's already on. If it can't be placed there, it
  still *reserves* its slot (see "Keeping a plan").
- A *figure* is a delay as the report prints it, rounded up to 0.001 ps.

## The input

The network is one JSON object. Every field is required, except that `requests`, `width_ghz` and
`channel` may be left out.

| In | Field | Meaning |
|-|-|-|
| `grid` | `first_thz` | The frequency of channel 1, from 100 to 1,000 |
| | `spacing_ghz` | The step up to the next channel, from 1 to 100,000 |
| | `channels` | How many there are, from 1 to 10,000. The last can't be above 1,000 THz, as it's printed to five decimals |
| each of `spans` | `name` | Its name |
| | `strength_ps` | The span's own delay between its slow and fast axes, from 0 to 1,000. That's Δn × length / c |
| | `axis_degrees` | The angle of its slow axis, from -360 to 360 |
| each of `arcs` | `name` | Its name |
| | `spans` | The names of its spans, in order |
| | `direction` | `forward` if light meets them in that order, or else `backward` |
| each of `requests` | `name` | Its name |
| | `route` | The names of the arcs that it crosses, in order |
| | `rate_gbps` | Its rate, above 0, with up to three decimals |
| | `budget_ps` | The most DGD that it can stand, with up to three decimals |
| | `width_ghz` | How wide its signal is, above 0 and at most 1,000, with up to three decimals |
| | `channel` | The channel that it's already lit on, a whole number from 1 to the grid's `channels` |

Spans have no endpoints, so the program can't tell from a list's order which way the light goes.
**List a stretch's spans in the same order in every arc, and use `direction` for the way back.** The
input is refused if two arcs list the same two spans side by side in opposite orders, whatever their
directions, and even if no request uses them. Spans that aren't side by side may come in either
order, as on a ring.

A route with two arcs that overlap would collide with itself, and is refused. A route out and back
over the same spans, forward and then backward, is allowed.

## Reading the report

The column `lightpath` names a lightpath only on the channel that it's placed on. But a lightpath
also takes that channel on the arcs that overlap its route, and a wide slot takes the channels
beside its own. The column `blocked by` shows both. In
[examples/overlap.json](examples/overlap.json), the arcs `east` and `local` overlap in the span
`dock`, so `tmp/main examples/overlap.json` prints this:

    Arc east (3 spans, forward)
    channel        THz       nm  DGD ps  lightpath  blocked by
          1  193.10000  1552.52   3.168             studio
          2  193.20000  1551.72   2.081  bank

    Arc local (1 span, forward)
    channel        THz       nm  DGD ps  lightpath  blocked by
          1  193.10000  1552.52   1.820  studio
          2  193.20000  1551.72   1.820             bank

    Placed: 2 of 2
    request  Gb/s  budget ps  channel  DGD ps
    bank      400      2.100        2   2.081
    studio    100      5.000        1   1.820

    Unplaced: 0 of 2

On a row with no lightpath, `blocked by` names the first request, in the order decided, whose placed
or reserved slot covers any part of that channel's own spacing, on this arc or an overlapping one.
So a channel with no name beside it is free for a slot of one spacing. An arc's table has the column
if the arc overlaps another. Every arc's has it if any request has a slot of more than one spacing,
or if any lit request is unplaced.

If any request has a width, the tables under Placed and Unplaced have a column `width GHz` after
`Gb/s`, with `-` for a request that has none.

## Keeping a plan

Each run starts afresh, so one more request can move or drop others. **To keep a plan, copy each
channel under Placed into its request:**

    {"name": "bank", "route": ["east"], "rate_gbps": 400, "budget_ps": 2.1, "channel": 2}

A request that gives a `channel` is lit. It's placed on that channel or on none, even if another
is free. Lit requests are decided before all the others, so they come first under Placed and
Unplaced, and a lit lightpath keeps its channel even from a higher rate that isn't lit.

Records can be wrong. A lit request is unplaced for the first of these reasons that applies:

| Reason | Meaning |
|-|-|
| `too wide for channel 1` | Its slot would stick out of the grid there |
| `channel 3 is taken` | Its slot would overlap that of an earlier lit request that's placed |
| `over budget on channel 1 at 3.168 ps` | Its delay there is more than its budget |

Its light may be there all the same, so **an unplaced lit request reserves its slot** on its own
channel, as far as that's inside the grid. That holds on each arc of its route, and on arcs that
overlap those. For a request that isn't lit, a reserved slot is taken just as a placed one is,
whatever the rates. A reservation never affects another lit request. The request that has one is
listed only under Unplaced, and named in the arcs' tables only under `blocked by`.

## How it decides

- At frequency f, a span turns the polarization about its axis by 2π × f × strength. The program
  composes those rotations in the order that the light meets them, and finds the delay from how fast
  the result changes with frequency. It takes three spans for that to differ between channels.
- A channel's delay is taken at its center, and rounded up to 0.001 ps. Rounding up ignores an
  excess of under 1e-9 ps, or of under 1e-12 of the delay if that's more, since that's
  floating-point error.
- A lightpath keeps one channel along its whole route. The delay that counts is the largest of its
  end-to-end delay and each of its arcs' own.
- With a width, it's the largest of those at the center and at every whole GHz from it on both
  sides, out to half the width, rounded up. So 75 GHz is checked from 38 GHz below the center to 38
  above. An arc's table still gives the delay at each center.
- A channel is free for a request if its slot there would overlap no other, on an arc of the route
  or on an arc that overlaps one of those. Otherwise it's taken. Reserved slots count, unless the
  request is lit. Slots may touch: on a 50 GHz grid, two 75 GHz signals can use channels 2 and 4.
  Overlap of arcs isn't passed on: if A and C both overlap B, but not each other, they can use the
  same channel.
- The grid ends half a spacing below its first channel, and half a spacing above its last. A channel
  where the slot would stick out isn't considered, even in a reason's count or best channel. If that
  leaves none, the reason is `too wide for the grid`.
- Lit requests are placed first, and then the others. In each group, higher rates go first, and
  equal rates in the order listed. A request that isn't lit gets the free channel with the most
  delay that its budget allows, which saves the cleaner ones for tighter budgets. The lowest channel
  wins a tie.

## Limits

A figure is only as good as the model and the input:
- **The choice of a channel holds only if strengths are known to better than 0.001 ps.** In
  examples/metro.json, changing `river` from 2.37 to 2.368 ps makes channel 2 of `east` the worst of
  the four, where it was the best.
- The fiber's birefringence is taken to be linear, and a span's strength to be the same at every
  frequency. Twisted fiber can't be described.
- A request with no width is checked only at its channel's center, and takes one spacing however
  fine the grid is.
- A width is checked at each whole GHz, so a peak between two of those frequencies isn't seen.
- Along many thousands of spans, floating-point error can be more than rounding ignores. An exact
  sum may then be printed 0.001 ps too high.

Two mistakes in the input can't be caught:
- The program can't check the direction of arcs that share just one span, or only spans that aren't
  side by side in both. If one's `direction` is wrong, two lightpaths can be given the same channel
  in that span.
- Nor can it check that a route's arcs join up. So **a way back must list its arcs in reverse,** or
  its delay can be wrong. The way back from `east`, `spur` is the opposite of `spur`, and then
  `west`.

A plan may not fit as many requests as it could, since a placed lightpath is never moved to make
room for another:
- Where routes have several arcs, or slots have several spacings, another arrangement may fit more.
- **Overlapping arcs too can keep out a request that another arrangement would fit,** even with
  routes of one arc and slots of one spacing. In examples/overlap.json, set `first_thz` to 193.2 and
  `studio`'s rate to 800. Both channels are alike to `studio`, but it takes the only one that `bank`
  can use.

Widths take time, unless the request is lit. slow/widths.sh runs both of these rings:
- A request that isn't lit is measured on every channel, and each GHz of its width takes about as
  long as a whole request with none. A ring of 40 nodes and 96 channels, with 3,000 such requests of
  up to 20 arcs and 75 GHz, took about 15 seconds. On a grid of many more channels, it takes
  minutes.
- A lit request is measured on its own channel alone, so a kept plan is quick on any grid. A ring of
  100 nodes and 1,536 channels, with 2,400 lit lightpaths of 150 GHz, took under 2 seconds. One more
  request of 150 GHz that isn't lit added up to 0.2 seconds for each arc of its route.

## What's proved, and what's only tested

`stet prove --thorough` checks the proofs, and `stet test --thorough --scripts` runs the tests. A
proof covers every input, for any run that finishes. [NOTES.md](NOTES.md) has the rules that must
always hold.

These are proved of the plan:
- A lightpath is placed only on a channel whose computed delay is within its budget, both from end
  to end and on each arc. That holds at the channel's center and, if it has a width, at each whole
  GHz from there out to half the width.
- Two lightpaths' slots never overlap on an arc that both cross, or in the same span in the same
  direction. That goes by the arcs' `direction`.
- A request that isn't lit never gets a slot that overlaps a lit request's, placed or not, in the
  same span in the same direction.
- No lightpath's slot sticks out of the grid.
- A slot is the fewest spacings that hold its signal, give or take 1 Hz. That an exact multiple
  isn't rounded up is only tested.
- Every request has exactly one outcome: one channel of the grid, or unplaced.
- Lit requests are decided before the others. In each group, higher rates are decided first, and
  equal rates in the order listed.
- A lit request is never placed on another channel. It gets the one that it gives, unless one of the
  three reasons under "Keeping a plan" applies. Then it's given the first reason that does.
- Adding, changing or removing requests that aren't lit never changes a lit one's outcome or delay.
- A request that isn't lit gets the free channel with the most delay that its budget allows, and the
  lowest of those that tie.
- Such a request is unplaced only if every channel is ruled out: its slot would stick out of the
  grid, it would be over its budget, or the channel is taken by a lit request, placed or not, or by
  a lightpath of the same or a higher rate.
- It's called too wide just when its slot sticks out on every channel. Otherwise it's called over
  budget just when it's over on every channel where its slot fits.

These are proved of the figures:
- Reversing an arc, by its direction or by listing its spans the other way, changes none of that
  arc's delay figures. A route's figures are the same when the whole of it is travelled back at the
  same width. But reversing just one arc of a longer route can change that route's end-to-end delay.
- A delay is taken at the grid's first frequency plus one spacing for each later channel, plus its
  distance from the center, to within 10 kHz. It's computed from the route's arcs in order, and each
  arc's spans in its own direction. Composing their rotations is only tested.
- No channel's center is as high as 1000.00001 THz.
- A figure is the computed delay rounded up, by no more than 0.001 ps, apart from floating-point
  error. Rounding ignores no more of an excess than "How it decides" says, and at least 99% of that.
  It can't panic for any delay from 0 to a whole second.

These are proved of the report, as far as the text of each cell:
- An arc's table has each channel's number, frequency and delay, and names a lightpath just where
  the plan put one. Otherwise it names the first request whose placed or reserved slot covers part
  of the channel's spacing, there or on an overlapping arc, in the next cell. So a channel has no
  name just when it's free for a slot of one spacing that isn't lit.
- Each request has one row, under Placed or under Unplaced. The row has its budget, and its channel
  and delay, or else a reason whose count, channel and delay are right.
- A placed request's name is on its channel in the table of every arc that it crosses, and each of
  those printed delays is within its budget. An arc's table names an unplaced request only if it's
  lit, and only in the cell for `blocked by`.

These are proved of the input:
- The report is made from the network that was read. Once the JSON is decoded, that network has the
  spans, arcs and requests that the names stand for.
- No two spans have names that are the same or look the same, nor do two arcs or two requests.
  Working out how a name looks is only tested, and a Latin a and a Cyrillic one count as different.
- A request in that network is lit just when it gives a channel, and on that one, which is in the
  grid.
- No two arcs in that network list the same two spans side by side in opposite orders, and the check
  for that refuses no others. So two arcs that have the same two spans side by side overlap just
  when their light meets those in the same order.
- No route in that network passes a span twice in the same direction, and the check for that refuses
  no other route.

These aren't proved, but are checked on every run:
- Names, the ranges of numbers and the grid's last channel are checked as they're read.
- Each computed delay has to be a number from 0 to a second, before it's rounded. The prover can't
  follow sines and cosines, so the program panics if one isn't. No test has made that happen. The
  program's own indexes and conversions are proved to stay in range, but its libraries' aren't
  covered by that.
- A span has to be in the program's own list of who passes it, when it's looked up there. The
  program panics if it isn't, and no test has made that happen either.

These are only tested:
- The computed delay is physically right. It's compared with cases worked by hand, and with the
  textbook rule for concatenating spans, over the input's whole range of strengths and frequencies.
  Chains of as many as 300 of the strongest spans agreed to 0.0001 ps. A budget is held against the
  computed delay, so the true one can be over it by that much.
- The allowance in rounding is enough for as many as 300 aligned spans to have their exact sum.
- Copying each channel under Placed into its request keeps the plan, even when requests that aren't
  lit are added.
- A plan takes about as long as "Limits" says.
- The JSON is decoded rightly, valid input is accepted, and every name can be seen.
- The cells are laid out under their headings, and the right tables have the headings `blocked by`
  and `width GHz`.
- The wavelength column and the exit codes are right, and so is the way that rates, widths and
  frequencies are written.
