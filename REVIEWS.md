# Reviews

## 2027-01-07, second review, at 869a6a6

No new bug was found. The code hasn't changed since the review below, so its bug and its four gaps
are still open.

### More gaps for the owner to decide

README.md or NOTES.md names each of these, and each could hurt a user. They use examples/metro.json
with other requests, at 100 Gb/s and a budget of 10 ps unless one is given.

5. **A change of 0.1% in one strength undoes a plan.** Keep `bank` on channel 2 of `east`, at 2.081 ps
   against its budget of 2.1. Change `river` from 2.37 to 2.368 ps. Channel 2 is now the worst of the
   four, at 3.421 ps, and channel 4 has gone from the worst to the best. So `bank` is unplaced, and
   gap 1 applies. That's right for the model, and README.md mentions it. But the choice of channel
   only holds if strengths are known to better than 0.001 ps, and the report doesn't say so.
6. **A way back with its arcs in the outward order can be placed over budget.** Add `spur-back`, which
   is `hill` backward. The way back from `east`, `spur` is `spur-back`, `west`. With a budget of
   2.5 ps it's rightly unplaced, since its best is 2.625 ps. Written as `west`, `spur-back`, it's
   placed on channel 2 at 2.217 ps, with no warning. The slip is easy to make: an arc's spans must
   keep their order on the way back, but a route's arcs must be reversed.
7. **A request with no width takes one spacing, however fine the grid.** With `spacing_ghz` 6.25, light
   a 400 Gb/s request on channel 2 of `east`, and leave out its width. Another of 400 Gb/s is placed
   on channel 1, just 6.25 GHz away, with no warning.
8. **Requests are turned away though all would fit.** On 385 channels 12.5 GHz apart, ask for 64
   signals of 75 GHz on `east`. Only 56 are placed, but all 64 are when they're lit on channels 4, 10,
   16 and so on. It also happens with routes of one arc and slots of one spacing, which README.md
   doesn't mention, if arcs overlap. Set `first_thz` to 193.2, and add `local`, forward over `dock`.
   List `a` on `local`, and then `b` on `east` with a budget of 2.1 ps. `a` takes the only channel
   that `b` can use, though all four are alike to `a`. Listed the other way, both are placed.
9. **Widths take minutes on a flexible grid, even with nothing lit.** Take a ring of 40 nodes, with
   three spans to a hop and 768 channels 6.25 GHz apart. Ask for 1,600 lightpaths, one for each run of
   1 to 20 hops each way. With an arc for each hop, that took 0.7 s without widths, 46 s at 75 GHz and
   94 s at 150 GHz. With an arc for each lightpath, 75 GHz took 4 minutes. That fits README.md's rule
   for the cost of a width, so it isn't counted as a bug. But a cure for lit requests alone won't help.

### What was tried

- 1,500 random routes, with backward arcs, trips out and back, and widths at the edges of a whole GHz,
  against Jones matrices and a finite difference. Every figure was that delay, rounded up.
- Spans of no strength, tiny ones down to 5e-324 ps, and crossed spans with a known answer, on 10,000
  channels. Nothing panicked, and no figure was too low. Six spans of about 1,000 ps that cancel to
  exactly 1 ps gave 1.001 on some channels, which errs on the safe side.
- 6,000 spellings of a budget, with exponents, long runs of zeros and values that overflow. Each was
  read exactly or rightly refused. The largest rate and budget, wrong JSON types, and empty lists.
- Names that imitate the report's headings and rows, line separators, direction marks, and names of
  70,000 letters or 200,000 accents. Right-to-left names weren't seen on a terminal that reorders them.
- Wrong arguments, a link, a loop of links, a file name that isn't UTF-8, a closed standard input, and
  a pipe that stalls for 12 s.
- An arc of 200,000 spans, a route of 20,000 arcs, and 8,000 arcs that share a span, each in under 3 s.
  3,600 overlapping arcs on 768 channels took 17 s and 1 GB.

## 2027-01-07, at 7e45691

One bug, of speed. No wrong answer, panic or lost request was found.

### Bug: a plan that's all lit takes minutes on a flexible grid

**Input:** what this prints. It's a ring of 100 nodes, both ways, on the C and L bands in steps of
6.25 GHz. It has 2,400 lit lightpaths of 150 GHz, each over four arcs, which fill 75% of the band.

    import json
    N, ways = 100, ["forward", "backward"]
    spans = [dict(name=f"s{i}", strength_ps=i * 379 % 1000 / 1000, axis_degrees=i * i % 179)
             for i in range(3 * N)]
    arcs = [dict(name=f"{way}{i}", spans=[f"s{3 * i + j}" for j in range(3)], direction=way)
            for way in ways for i in range(N)]
    requests = [dict(name=f"{way}{i}-{k}", rate_gbps=800, budget_ps=10, width_ghz=150,
                     route=[f"{way}{i + j}" for j in range(4)][::step], channel=13 + 24 * k)
                for way, step in zip(ways, [1, -1]) for i in range(0, N, 4) for k in range(48)]
    grid = dict(first_thz=186, spacing_ghz=6.25, channels=1536)
    print(json.dumps(dict(grid=grid, spans=spans, arcs=arcs, requests=requests)))

**Right answer:** all 2,400 placed, in a few seconds. The ticket says that most of a real plan is
lit, and that no other channel is considered for a lit request. The same lightpaths at the same
frequencies take 4 s, and get the same delays, on a grid of just the 48 channels that they use
(`first_thz` 186.075, `spacing_ghz` 150, `channel` k + 1). The fine grid's tables alone take 0.3 s.

**What it did:** gave the right report after 3 min 52 s. With 60 nodes it took 96 s, against 2.5 s.
A planner waits that long each time they add one request to a kept plan.

### Gaps for the owner to decide

README.md or NOTES.md names each of these, and each could hurt a user. The first three use
examples/metro.json with other requests, at 100 Gb/s and a budget of 10 ps unless one is given.

1. **The channel of a lit request that's unplaced is given to new traffic.** `live` is lit on
   channel 4 of `east`, with a budget of 3 ps. It's unplaced at 3.184 ps, and `new`, on `east` and
   not lit, gets channel 4, though 1, 2 and 3 are free. Lighting `new` would hit `live`, and nothing
   on `new`'s row or in the exit code warns of it. NOTES.md asks about this for budgets, but the
   other two reasons do the same: `live` at 101 GHz (`too wide for channel 4`), and `live` on `east`
   and `spur` when another lit request has channel 4 on `spur` (`channel 4 is taken`).
2. **One path that's written two ways can be booked twice.** Add an arc with the spans `mill`,
   `river`, `dock` and the direction `backward`. Its light meets the same spans in the same order as
   `east`'s. A request on each is placed on channel 4, with no warning. README.md says not to list
   spans that way, but the input isn't refused.
3. **A request with no width is checked only at the center.** On `east` with a budget of 2.1 ps, it's
   placed at 2.081 ps. Give it a width of 75 GHz, and the best channel has 2.516 ps.
4. **A peak between two whole GHz is missed.** Take an arc with spans of 28.7, 29.55 and 18.75 ps, at
   76°, 14° and 79°, and one channel at 193.1 THz. A 10 GHz signal is placed with a budget of
   38.154 ps, though its delay reaches 38.185 ps. With three spans of up to 10 ps each, the most
   that was missed in 150 tries was 0.001 ps, so this takes very poor fiber.

### What was tried

- 4,000 random networks with overlaps, widths, lit requests, ties and budgets equal to a delay,
  against a separate model with exact phases. Every cell agreed. Each plan was then kept by copying
  its channels, and none moved when a request of a higher rate was added.
- The edges and odd spellings of the numbers, `channel` above all. Repeated fields, a byte order
  mark, UTF-16, input that's cut short, doubled or deeply nested, and names in several scripts.
- A missing file, a folder, a full or closed output, and the report piped back in.
- Up to 300 aligned spans, whose figures were their exact sums. Near 1,000 THz, 300 of the strongest
  spans were under the true delay by at most 0.00007 ps, and 3,000 of them by 0.0009 ps.
- 200,000 requests, 10,000 channels, and 3,540 arcs that overlap, each in under 6 s without widths.
