test "a network file lists substations, devices and customers" {
  text = "\u{feff}# A comment\r\nsubstation north\r\n\r\nfuse F#1 north ash\r\n"
    + "switch\tT1 ash elm open  # a tie\ncustomers ash ann bo"
  expect parse_plan(text) == Plan {
    substations: ["north"],
    devices: [
      PlannedDevice { kind: :fuse, name: "F#1", ends: ("north", "ash") },
      PlannedDevice { kind: :switch, name: "T1", ends: ("ash", "elm"), is_normally_open: true },
    ],
    customers: ["ann", "bo"].map(name => PlannedCustomer { name, section: "ash" }),
  }
}

test "a mistake in a network file is refused, with its line" {
  expect parse_plan("\npole P1 a b") fails BadLine { line: 2, mistake: :keyword }
  expect parse_plan("substation") fails BadLine { line: 1, mistake: :substation }
  expect parse_plan("customers ash") fails BadLine { line: 1, mistake: :customers }
  expect parse_plan(each("fuse F1 a", "fuse F1 a b shut")) fails BadLine {
    line: 1,
    mistake: :device,
  }
}

test "an event file has a time and an event on each line" {
  text = """
    1970-01-01T00:01:00Z call ann
    # The next time is in another zone.
    1970-01-01T01:02:00+01:00 open F1
    1970-01-01T00:00:30Z repair ann
    1970-01-01T00:03:00Z close F1
    1970-01-01T00:04:00Z failed F2
    1970-01-01T00:05:00Z sound B1
    1970-01-01T00:06:00Z neighbors bo
    """
  expect parse_events(text).map(each => (each.line, each.at.seconds(), each.event)) == [
    (1, 60, :call("ann")),
    (3, 120, :open("F1")),
    (4, 30, :repair("ann")),
    (5, 180, :close("F1")),
    (6, 240, :failed("F2")),
    (7, 300, :sound("B1")),
    (8, 360, :neighbors("bo")),
  ]
}

test "a mistake in an event file is refused, with its line" {
  expect parse_events("08:00 call ann") fails BadLine { line: 1, mistake: :time }
  expect parse_events(
    "2027-01-06T08:00:00Z {each("", "call", "shout ann", "call ann bo", "neighbors", "neighbors ann bo")}"
  ) fails BadLine { line: 1, mistake: :event }
}

test "a comment ends with its line, even if that's a lone carriage return" {
  events = parse_events("# Storm\r1970-01-01T00:01:00Z open F1\r")
  expect events.map(each => (each.line, each.event)) == [(2, :open("F1"))]
}

fn with_any_endings(lines: [Str]) -> Text {
  lines.map(line => line + each("\n", "\r\n", "\r")).join("")
}

test "how each line ends doesn't change a network" {
  lines = ["substation north  # by the river", "customers north ann", "customers north bo"]
  expect parse_plan(with_any_endings(lines)) == parse_plan(lines.join("\n"))
}

test "how each line ends doesn't change the events, or their lines" {
  lines = ["# Storm", "1970-01-01T00:01:00Z open F1  # blown", " ", "1970-01-01T00:02:00Z close F1"]
  expect parse_events(with_any_endings(lines)) == parse_events(lines.join("\n"))
}

test "only a customers line needs its # to stand alone" {
  expect parse_plan("#customers ash #12\nsubstation customers #old\ncustomers ash ann # see #7")
    == parse_plan("substation customers\ncustomers ash ann")
  expect parse_plan("customers #12 ann") fails BadLine { line: 1, mistake: :comment("#12") }
  expect parse_events("1970-01-01T00:01:00Z call ann #12")[0].event == :call("ann")
}

test "every name on a customers line is kept, or else the line is refused" {
  words = List.filled_by(each(1..=4), _ => each("ann", "flat#12", "#", "#12", "##"))
  listed = words[..words.find("#") else words.size]
  plan = parse_plan("substation ash\ncustomers ash {words.join(" ")}") catch e {
    odd = listed.first_where(word => word.starts_with("#"))
    expect e.line == 2 and if odd is some(word) { "{e}".ends_with(word) } else { listed.is_empty() }
    return
  }

  expect plan.customers.map(customer => customer.name[..]) == listed
  expect not listed.any(word => word.starts_with("#"))
}

test "any text is either read or refused" (text: Text) {
  lines = text.replace("\r\n", "\n").replace("\r", "\n").lines().size
  _ = parse_plan(text) catch e { expect e.line <= lines }
  _ = parse_events(text) catch e { expect e.line <= lines }
}
