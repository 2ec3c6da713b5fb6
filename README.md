# drift

Decides which wavelength channels of a fiber network can carry which lightpaths. It composes each
span's birefringence rotation along an arc, finds each channel's differential group delay (DGD)
from how fast that rotation changes with frequency, and places each lightpath on a channel that's
within its delay budget.

    stet build
    tmp/main examples/metro.json    # or - to read standard input

That prints a table of channels for each arc, and then what became of each request:

    Arc east (3 spans, forward)
    channel        THz       nm  DGD ps  lightpath
          1  193.10000  1552.52   3.168
          2  193.20000  1551.72   2.081  bank
          3  193.30000  1550.92   2.102
          4  193.40000  1550.12   3.184  campus

    …

    Placed: 3 of 5
    request      Gb/s  budget ps  channel  DGD ps
    bank          400      2.100        2   2.081
    bank-return   400      2.100        2   2.081
    campus         10     10.000        4   3.254

    Unplaced: 2 of 5
    request  Gb/s  budget ps  reason
    lab       800      1.000  over budget on every channel; the best is channel 2 at 2.081 ps
    studio    100      2.100  the only channel within budget is taken

The exit code is 0 once the report is printed, even if some requests are unplaced. It's 2 for input
that can't be used, and 3 if the output couldn't be written.

## The input

The network is one JSON object, like [examples/metro.json](examples/metro.json). Every field is
required, except that `requests` may be left out.

| In | Field | Meaning |
|-|-|-|
| `grid` | `first_thz` | The frequency of channel 1, from 100 to 1,000 |
| | `spacing_ghz` | The step up to the next channel, from 1 to 100,000 |
| | `channels` | How many there are, from 1 to 10,000 |
| each of `spans` | `name` | |
| | `strength_ps` | The span's own delay between its slow and fast axes, from 0 to 1,000. That's Δn × length / c |
| | `axis_degrees` | The angle of its slow axis, from -360 to 360 |
| each of `arcs` | `name` | |
| | `spans` | The names of its spans, in order |
| | `direction` | `forward` if light meets them in that order, or else `backward` |
| each of `requests` | `name` | |
| | `route` | The names of the arcs that it crosses, in order |
| | `rate_gbps` | Its rate, above 0, with up to three decimals |
| | `budget_ps` | The most DGD that it can stand, with up to three decimals |

Each arc has a set of channels to itself, even if another arc lists the same spans. So where
lightpaths share a stretch of fiber in one direction, make that stretch one arc, and put it in each
of their routes.

## How it decides

- At frequency f, a span turns the polarization about its axis by 2π × f × strength. A channel's
  DGD is taken at its center, and rounded up to 0.001 ps. It takes three spans for it to differ
  between channels, and then it's sensitive to a femtosecond's change in a strength.
- A lightpath keeps one channel along its whole route. The delay that counts is the largest of its
  end-to-end delay and each of its arcs' own.
- Higher rates are placed first. Each request gets the free channel with the most delay that its
  budget allows, which saves the cleaner ones for tighter budgets. A placed lightpath is never
  moved, so where routes have several arcs, another arrangement may fit more of them.

## What's proved, and what's tested

Proved, for any plan that the program finishes:
- A lightpath is placed only on a channel whose computed delay is within its budget, both from end
  to end and on each arc.
- Two lightpaths never share a channel on an arc that they both cross.
- Every request has exactly one outcome: one channel of the grid, or unplaced.
- Reversing an arc, by its direction or by listing its spans the other way, changes none of that
  arc's delay figures.
- A request is unplaced only if each channel is over its budget, or is held on part of its route by
  a lightpath that was placed earlier. It's called over budget just when every channel is.

Only tested:
- That the computed delay is physically right. It's compared with cases worked by hand, and with the
  textbook rule for concatenating spans. Finding a channel's frequency and a route's order of spans
  is only tested too.
- That higher rates go first, and which of the free channels is picked.
- Reading the JSON, and that the printed report says what the plan does.

Names and the ranges of numbers are checked as they're read.
