import tasks

const sample: Str = embed "../test/small.json"

// Returns the complaint about the sample, once `before` has been replaced with `after`.
fn complaint(before: Str, after: Str) -> Text {
  _ = read(sample.replace(before, after)) catch e { return e.message }
  "accepted"
}

test "names are resolved in the order that they're listed" {
  s1 = Span { strength_ps: 3.0, axis_degrees: 0.0 }
  s2 = Span { strength_ps: 2.5, axis_degrees: 45.0 }
  expect read(sample) == Network {
    grid: Grid { first_thz: 194.0, spacing_ghz: 200.0, channels: 3 },
    arcs: [
      Arc { name: "east", spans: [s2, s1], span_names: ["s2", "s1"], direction: :forward },
      Arc { name: "west", spans: [s1], span_names: ["s1"], direction: :backward },
    ],
    requests: [
      Request { name: "r1", route: [1, 0], rate_gbps: 100, budget_ps: 7.25 },
      Request { name: "r2", route: [0], rate_gbps: 2.5, budget_ps: 0 },
    ],
  }
}

test "a name has to stand for just one thing" {
  expect complaint(`"name": "s2"`, `"name": "s1"`) == `two spans are named "s1"`
  expect complaint(`"name": "west"`, `"name": "east"`) == `two arcs are named "east"`
  expect complaint(`"r2"`, `"r1"`) == `two requests are named "r1"`
  expect complaint(`["s1"]`, `["s3"]`) == `arc "west" lists the unknown span "s3"`
  expect complaint(`["east"]`, `["up"]`) == `request "r2" lists the unknown arc "up"`
}

test "a list of names can't be empty or repeat one" {
  expect complaint(`["s1"]`, `["s1", "s2", "s1"]`) == `arc "west" lists span "s1" twice`
  expect complaint(`["east"]`, `["east", "east"]`) == `request "r2" lists arc "east" twice`
  expect complaint(`["s1"]`, "[]") == `"arcs[1].spans": can't be empty`
  expect complaint(`["east"]`, "[]") == `"requests[1].route": can't be empty`
}

test "a name has to be fit to print" {
  expect complaint(`"r2"`, each(`""`, `" r2"`, `"r\n2"`, `"\u001b[2J"`))
    == `"requests[1].name": must be printable text with no space at either end`
  expect complaint(`"r2"`, `"Zürich 2"`) == "accepted"
}

test "a name can't be invisible, which would make its channel look free" {
  expect complaint(`"r2"`, each(`"\u00a0"`, `"\u3000"`, `"\u200b"`, `"\u3164"`, `"\u200b \ufeff"`))
    == `"requests[1].name": must be printable text with no space at either end`
}

test "a name can't be a symbol that's drawn blank, or a mark that takes no room" {
  expect complaint(`"r2"`, each(`"\u2800"`, `"\ud834\udd59"`, `"\ufff9"`, `"\u0301"`))
    == `"requests[1].name": must be printable text with no space at either end`
}

test "a name can't end in any kind of space, which would make it look like another" {
  expect complaint(`"r2"`, each(`"r1\u00a0"`, `"\u2003r1"`))
    == `"requests[1].name": must be printable text with no space at either end`
  expect complaint(`"r2"`, each(`"r\u00a02"`, `"東京"`, `"\u2764\ufe0f"`)) == "accepted"
}

// Returns the complaint about the sample, once its two requests have these names, in JSON.
fn complaint_about_pair(first: Str, second: Str) -> Text {
  _ = read(sample.replace(`"r1"`, first).replace(`"r2"`, second)) catch e { return e.message }
  "accepted"
}

fn alike(look: Str) -> Text {
  "the names of requests[0] and requests[1] both look like \"{look}\""
}

test "two requests can't print alike, which would show one as both placed and unplaced" {
  expect complaint_about_pair(`"bank"`, each(`"bank\u200b"`, `"\ufeffbank"`, `"ba\u00adnk"`))
    == alike("bank")
  expect complaint_about_pair(`"Z\u00fcrich"`, `"Zu\u0308rich"`) == alike("Zürich")
  expect complaint_about_pair(`"bank 2"`, `"bank\u00a02"`) == alike("bank 2")
}

test "two spans or two arcs can't print alike" {
  expect complaint(`"s2"`, `"s\u200b1"`) == `the names of spans[0] and spans[1] both look like "s1"`
  expect complaint(`"west"`, `"east\u2060"`)
    == `the names of arcs[0] and arcs[1] both look like "east"`
}

test "a name that's repeated is reported before an earlier pair that only look alike" {
  expect Index("arc", ["a", "a\u{200b}", "b", "b"]) fails Invalid {
    message: `two arcs are named "b"`,
  }
}

test "names that can be told apart are accepted" {
  expect complaint_about_pair(`"Zurich"`, each(`"zurich"`, `"Z\u00fcrich"`, `"Zu rich"`))
    == "accepted"
}

test "a value out of range is refused" {
  expect complaint(`ps": 3`, each(`ps": -1`, `ps": 1001`, `ps": "NaN"`))
    == `"spans[0].strength_ps": must be 0 to 1000`
  expect complaint(`ps": 3`, `ps": 1e999`) == `"spans[0].strength_ps": is out of range`
  expect complaint("45", "361") == `"spans[1].axis_degrees": must be -360 to 360`
  expect complaint("194", "1550") == `"grid.first_thz": must be 100 to 1000`
  expect complaint("200", "0") == `"grid.spacing_ghz": must be 1 to 100000`
  expect complaint(`ls": 3`, `ls": 0`) == `"grid.channels": must be 1 to 10000`
  expect complaint("100", "0") == `"requests[0].rate_gbps": must be more than 0`
  expect complaint("7.25", "-1") == `"requests[0].budget_ps": must be at least 0`
  expect complaint("7.25", "7.2501")
    == `"requests[0].budget_ps": must have at most 3 digits after the point`
  expect complaint("backward", "up") == `"arcs[1].direction": must be forward or backward`
}

test "a width is above 0 and at most 1000, with up to three decimals" {
  expect complaint("7.25", `7.25, "width_ghz": ` + each("0.001", "37.5", "1000", "null"))
    == "accepted"
  expect complaint("7.25", `7.25, "width_ghz": ` + each("0", "-75", "1000.001"))
    == `"requests[0].width_ghz": must be above 0 and at most 1000`
  expect complaint("7.25", `7.25, "width_ghz": 37.5001`)
    == `"requests[0].width_ghz": must have at most 3 digits after the point`
  expect complaint("7.25", `7.25, "width_ghz": ` + each("1e30", "1e-30", `"wide"`))
    .starts_with(`"requests[0].width_ghz": `)
}

// Returns the channel that the sample's first request is lit on, once it gives this JSON for it.
fn channel_read_from(value: Str) -> Channel? {
  read(sample.replace("7.25", `7.25, "channel": ` + value)).requests[0].channel
}

test "a channel is numbered from 1, and null is the same as none" {
  expect channel_read_from("1") == 0
  expect channel_read_from(each("3", "3.0", "3e0", `"3"`)) == 2
  expect channel_read_from("null") is none
}

test "a channel that isn't a whole number in the grid is refused" {
  number = each(-1, 0, 4, 10_001, 1 << 60)
  expect complaint("7.25", `7.25, "channel": ` + "{number}")
    == "request \"r1\" gives \"channel\" {number}, which must be 1 to 3"
  expect complaint("7.25", `7.25, "channel": ` + each("2.5", "2.0000000000000000001"))
    == `"requests[0].channel": must be a whole number`
  expect complaint("7.25", `7.25, "channel": ` + each("1e30", "1e-30"))
    == `"requests[0].channel": is out of range`
  expect complaint("7.25", `7.25, "channel": ` + each(`"two"`, `"2.5"`, "true", "[2]"))
    .starts_with(`"requests[0].channel": `)
}

test "a grid is accepted if its last channel prints as 1000.00000, and no higher" {
  grid = `"first_thz": 194, "spacing_ghz": 200, "channels": 3`
  expect complaint(grid, `"first_thz": 1000, "spacing_ghz": 100000, "channels": 1`) == "accepted"
  expect complaint(grid, `"first_thz": 999.000004, "spacing_ghz": 500, "channels": 3`) == "accepted"
  expect complaint(grid, `"first_thz": 999.000006, "spacing_ghz": 500, "channels": 3`)
    == `"grid": its last channel must be at most 1000 THz`
}

// Few spans, so that arcs often share them.
type SpanName = a | b | c | d

data DrawnArcEntry { first: SpanName, more: List<SpanName>, direction: Direction }

fn DrawnArcEntry.names(self) -> List<Text> {
  var names = List<Text>()
  for span in [@first] + @more { names.push_unique(span.name) }
  names
}

fn document_of(arcs: [DrawnArcEntry]) -> Document {
  Document {
    grid: Grid { first_thz: 194.0, spacing_ghz: 200.0, channels: 1 },
    spans: SpanName.all.map(span => SpanEntry {
      name: span.name,
      strength_ps: 1.0,
      axis_degrees: 0.0,
    }),
    arcs: List.filled_by(arcs.size, at => ArcEntry {
      name: "arc{at}",
      spans: arcs[at].names().map(name => Name(name)),
      direction: arcs[at].direction,
    }),
  }
}

test "arcs are refused just when two list a pair of neighbors both ways, and the message says which" (
  arcs: [DrawnArcEntry; 3],
) {
  // Each span's name is one letter, so neighbors make a word of two.
  words = arcs.map(arc => arc.names().join(""))
  var complaints = List<Text>()
  for one, word in words {
    for other, other_word in words {
      for at in 1..word.size {
        (before, after) = (word[at - 1..at], word[at..at + 1])
        if not other_word.contains(after + before) { continue }
        complaints.push(
          "arc \"arc{one}\" lists span \"{before}\" just before \"{after}\","
            + " but arc \"arc{other}\" lists it just after"
        )
      }
    }
  }

  _ = resolve(document_of(arcs)) catch e {
    expect complaints.has(e.message)
    return
  }

  expect complaints.is_empty()
}

test "a misspelled field is refused, so that its requests aren't lost" {
  expect complaint("requests", "lightpaths") == "line 11: the name at column 3 isn't allowed here"
}

test "damaged input is read or refused, without a panic or a hang" (position: u16, byte: u8?) {
  var damaged = copy sample.bytes
  index = Int(position) % damaged.size
  if byte is some(new_byte) { damaged[index] = new_byte } else { damaged.truncate(index) }
  _ = tasks.isolated(limits: tasks.Limits { cpu: :total(1s), memory: 1 << 28 }, () => {
    _ = read(damaged) catch _ { return }
  })
}
