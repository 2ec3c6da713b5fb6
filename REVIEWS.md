# Reviews

## 2027-01-07, at 7e45691

One bug, of speed. No wrong answer, panic or lost request was found.

### Bug: a plan that's all lit takes minutes on a flexible grid

**Input:** what this prints. It's a ring of 100 nodes, both ways, on the C and L bands in steps of
6.25 GHz. It has 2,400 lit lightpaths of 150 GHz, each over four arcs, which fill 75% of the band.

    import json
    N, ways = 100, ["forward", "backward"]
    spans = [dict(name=f"s{i}", strength_ps=i * 379 % 1000 / 1000, axis_degrees=i * i % 179)
             for i in range(3 * N)]
    arcs = [dict(name=f"{way}{i}", spans=[f"s{3 * i + j}" for j in range(3)], direction=way)
            for way in ways for i in range(N)]
    requests = [dict(name=f"{way}{i}-{k}", rate_gbps=800, budget_ps=10, width_ghz=150,
                     route=[f"{way}{i + j}" for j in range(4)][::step], channel=13 + 24 * k)
                for way, step in zip(ways, [1, -1]) for i in range(0, N, 4) for k in range(48)]
    grid = dict(first_thz=186, spacing_ghz=6.25, channels=1536)
    print(json.dumps(dict(grid=grid, spans=spans, arcs=arcs, requests=requests)))

**Right answer:** all 2,400 placed, in a few seconds. The ticket says that most of a real plan is
lit, and that no other channel is considered for a lit request. The same lightpaths at the same
frequencies take 4 s, and get the same delays, on a grid of just the 48 channels that they use
(`first_thz` 186.075, `spacing_ghz` 150, `channel` k + 1). The fine grid's tables alone take 0.3 s.

**What it did:** gave the right report after 3 min 52 s. With 60 nodes it took 96 s, against 2.5 s.
A planner waits that long each time they add one request to a kept plan.

### Gaps for the owner to decide

README.md or NOTES.md names each of these, and each could hurt a user. The first three use
examples/metro.json with other requests, at 100 Gb/s and a budget of 10 ps unless one is given.

1. **The channel of a lit request that's unplaced is given to new traffic.** `live` is lit on
   channel 4 of `east`, with a budget of 3 ps. It's unplaced at 3.184 ps, and `new`, on `east` and
   not lit, gets channel 4, though 1, 2 and 3 are free. Lighting `new` would hit `live`, and nothing
   on `new`'s row or in the exit code warns of it. NOTES.md asks about this for budgets, but the
   other two reasons do the same: `live` at 101 GHz (`too wide for channel 4`), and `live` on `east`
   and `spur` when another lit request has channel 4 on `spur` (`channel 4 is taken`).
2. **One path that's written two ways can be booked twice.** Add an arc with the spans `mill`,
   `river`, `dock` and the direction `backward`. Its light meets the same spans in the same order as
   `east`'s. A request on each is placed on channel 4, with no warning. README.md says not to list
   spans that way, but the input isn't refused.
3. **A request with no width is checked only at the center.** On `east` with a budget of 2.1 ps, it's
   placed at 2.081 ps. Give it a width of 75 GHz, and the best channel has 2.516 ps.
4. **A peak between two whole GHz is missed.** Take an arc with spans of 28.7, 29.55 and 18.75 ps, at
   76°, 14° and 79°, and one channel at 193.1 THz. A 10 GHz signal is placed with a budget of
   38.154 ps, though its delay reaches 38.185 ps. With three spans of up to 10 ps each, the most
   that was missed in 150 tries was 0.001 ps, so this takes very poor fiber.

### What was tried

- 4,000 random networks with overlaps, widths, lit requests, ties and budgets equal to a delay,
  against a separate model with exact phases. Every cell agreed. Each plan was then kept by copying
  its channels, and none moved when a request of a higher rate was added.
- The edges and odd spellings of the numbers, `channel` above all. Repeated fields, a byte order
  mark, UTF-16, input that's cut short, doubled or deeply nested, and names in several scripts.
- A missing file, a folder, a full or closed output, and the report piped back in.
- Up to 300 aligned spans, whose figures were their exact sums. Near 1,000 THz, 300 of the strongest
  spans were under the true delay by at most 0.00007 ps, and 3,000 of them by 0.0009 ps.
- 200,000 requests, 10,000 channels, and 3,540 arcs that overlap, each in under 6 s without widths.
