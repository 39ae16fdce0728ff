// These tests run the real main on a simulated machine.
import server/scenarios { CommandResult, run_command, write_file }
import ./helpers { by_noon, expect_customers, expect_lines, expect_positions }
import ./networks { calls_behind_s1 }

pub fn with_tool(scene: fn()) {
  files = [
    ("net", networks.one_fuse),
    ("calls", "2027-01-06T08:00:00Z call ann\n2027-01-06T08:10:30Z call bo\n"),
    ("empty", ""),
  ]
  scenarios.run(main, autostart: false, files: files.map(x => (x.0, x.1.bytes)), scene)
}

fn first_line(arguments: Str) -> Text { run_command(arguments).stdout.cut('\n').0 }

fn refusal(exit_code: u8, message: Str) -> CommandResult {
  CommandResult { exit_code, stderr: "outages: {message}\n" }
}

test "a replay prints the incidents, the customers and the devices" with scenarios {
  expected = """
    As of 2027-01-06T08:10:30Z: 3 out, 31 min 30 s interrupted in all

    Incident 1: F1 suspected, 3 out, 31 min 30 s
      2027-01-06T08:00:00Z began as service to ann
      2027-01-06T08:00:00Z ann called
      2027-01-06T08:10:30Z 2 merged in
      2027-01-06T08:10:30Z F1 blamed for ann, bo

    Incident 2: service to bo, merged into 1, 0 min
      2027-01-06T08:10:30Z began as service to bo
      2027-01-06T08:10:30Z bo called
      2027-01-06T08:10:30Z merged into 1

    Customers
      ann: 10 min 30 s (10 min 30 s in 1), still out in 1
      bo: 10 min 30 s (10 min 30 s in 1), still out in 1
      cy: 10 min 30 s (10 min 30 s in 1), still out in 1

    Not in their normal position
      F1 suspected

    """
  with_tool(() => {
    expect run_command("net calls") == CommandResult { stdout: expected }
  })
}

test "every kind of change is printed in its own words" with scenarios {
  events = """
    2027-01-06T08:00:00Z call ann
    2027-01-06T08:01:00Z call bo
    2027-01-06T08:02:00Z call ann
    2027-01-06T08:10:00Z open F1
    2027-01-06T08:20:00Z open S1
    2027-01-06T08:25:00Z close S1
    2027-01-06T08:30:00Z close T1
    2027-01-06T08:40:00Z close F1
    2027-01-06T08:41:00Z open S1
    2027-01-06T08:50:00Z open T1
    """
  expected = """
    As of 2027-01-06T08:50:00Z: 1 out, 60 min interrupted in all

    Incident 1: F1 open, restored, 55 min
      2027-01-06T08:00:00Z began as service to ann
      2027-01-06T08:00:00Z ann called
      2027-01-06T08:01:00Z 2 merged in
      2027-01-06T08:01:00Z F1 blamed for ann, bo
      2027-01-06T08:02:00Z ann called
      2027-01-06T08:10:00Z F1 confirmed open
      2027-01-06T08:20:00Z 5 split off at S1
      2027-01-06T08:25:00Z 5 merged in
      2027-01-06T08:30:00Z restored

    Incident 2: service to bo, merged into 1, 0 min
      2027-01-06T08:01:00Z began as service to bo
      2027-01-06T08:01:00Z bo called
      2027-01-06T08:01:00Z merged into 1

    Incident 5: S1 open, merged into 1, 5 min
      2027-01-06T08:20:00Z split from 1 at S1
      2027-01-06T08:25:00Z merged into 1

    Incident 10: T1 open, 1 out, 0 min
      2027-01-06T08:50:00Z began as T1 open

    Customers
      ann: 30 min (30 min in 1)
      bo: 30 min (25 min in 1, 5 min in 5), still out in 10

    Not in their normal position
      S1 open

    Reports to check
      line 8 made a loop

    """
  with_tool(() => {
    write_file("ring", networks.short_ring)
    write_file("storm", events)
    expect run_command("ring storm") == CommandResult { stdout: expected }
  })
}

test "a loop and a report that changes nothing are pointed out" with scenarios {
  with_tool(() => {
    write_file("loop", "# Twice\n2027-01-06T08:00:00Z close T1\n2027-01-06T08:01:00Z close T1\n")
    expect run_command("net loop").stdout
      .ends_with("Reports to check\n  line 2 made a loop\n  line 3 found T1 already closed\n")
    expect by_noon("08:00 open T1, 08:01 repair ann")
      .ends_with("Reports to check\n  line 1 changed nothing\n  line 2 changed nothing\n")
  })
}

test "a tie that the network file leaves closed is pointed out" with scenarios {
  expected = """
    As of 2027-01-06T08:00:00Z: 0 out, 0 min interrupted in all

    Not in their normal position
      B1 open

    Devices to check
      B1, T1, B2 make a loop in their normal positions

    """
  with_tool(() => {
    write_file("ring", networks.closed_tie)
    write_file("trip", "2027-01-06T08:00:00Z open B1\n")
    expect run_command("ring trip") == CommandResult { stdout: expected }

    write_file("pair", "substation north\nsubstation south\nbreaker B1 north south\n")
    expect run_command("pair trip").stdout.ends_with("\n  B1 makes a loop in its normal position\n")
  })
}

test "the options set the time and the evidence" with scenarios {
  with_tool(() => {
    expect first_line("net calls --as-of 2027-01-06T09:00:00Z")
      == "As of 2027-01-06T09:00:00Z: 3 out, 180 min interrupted in all"
    expect first_line("net calls --as-of 2027-01-06T08:05:00Z")
      == "As of 2027-01-06T08:05:00Z: 1 out, 5 min interrupted in all"
    expect first_line("net calls {each("--window 10m", "--customers-per-caller 2")}")
      == "As of 2027-01-06T08:10:30Z: 2 out, 10 min 30 s interrupted in all"
    expect first_line("net empty") == "There are no events."
    expect run_command("net calls --customers-per-caller 0").exit_code == 2
  })
}

test "a mistake in a file stops the replay" with scenarios {
  with_tool(() => {
    write_file("bad", "fuse F1 a b\n")
    write_file("stranger", "\n2027-01-06T08:00:00Z call zed\n")
    write_file("no_fuse", "2027-01-06T08:00:00Z open F9\n")
    expect run_command("bad calls")
      == refusal(1, "bad: no substation supplies section a through closed devices")
    expect run_command("calls calls")
      == refusal(1, "calls: line 1: expected substation, breaker, switch, fuse or customers")
    expect run_command("net bad")
      == refusal(1, "bad: line 1: expected a time such as 2027-01-06T08:30:00Z")
    expect run_command("net stranger")
      == refusal(1, "stranger: line 2: there's no customer named zed")
    expect run_command("net no_fuse") == refusal(1, "no_fuse: line 1: there's no device named F9")
    expect run_command("net missing") == refusal(2, "\"missing\": no such file or folder")
  })
}

test "a fuse that was found closed isn't blamed for an earlier call" with scenarios {
  expected = """
    As of 12:00:00Z: 2 out, 430 min interrupted in all

    Incident 1: service to ann, 1 out, 240 min
      08:00:00Z began as service to ann
      08:00:00Z ann called

    Incident 3: service to abe, 1 out, 190 min
      08:50:00Z began as service to abe
      08:50:00Z abe called

    Customers
      ann: 240 min (240 min in 1), still out in 1
      abe: 190 min (190 min in 3), still out in 3

    Reports to check
      line 2 found F1 already closed

    """
  with_tool(() => {
    expect by_noon("08:00 call ann, 08:10 close F1, 08:50 call abe") == expected

    late = by_noon("08:00 call ann, 08:50 call abe, 08:10 close F1")
    expect_customers(late, [
      "ann: 240 min (240 min in 1), still out in 1",
      "abe: 190 min (190 min in 2), still out in 2",
    ])
    expect not late.contains("suspected")

    early = by_noon("08:00 call ann, 07:50 close F1, 08:50 call abe")
    expect_customers(early, ["ann, abe: 240 min (240 min in 1), still out in 1"])
    expect early.contains("Incident 1: F1 suspected, 2 out")
  })
}

test "a call from before a fuse was found closed still counts against the breaker" with scenarios {
  with_tool(() => {
    output =
      by_noon("08:00 call ann, 08:10 close F1, 08:50 call abe, 08:55 call bea, 08:56 call cat")
    expect output.starts_with("As of 12:00:00Z: 6 out, 1440 min interrupted in all\n")
    expect output.contains("B1 blamed for ann, abe, bea, cat\n")
    expect_customers(output, [
      "ann: 240 min (240 min in 1), still out in 1",
      "abe: 240 min (234 min in 1, 6 min in 3), still out in 1",
      "bea: 240 min (239 min in 1, 1 min in 4), still out in 1",
      "bob, cat, cyd: 240 min (240 min in 1), still out in 1",
    ])
  })
}

test "devices that were found sound are listed in time order" with scenarios {
  with_tool(() => {
    expect by_noon("09:00 sound F2, 08:00 sound B1, 13:00 sound F3, 09:00 sound B1")
      .ends_with("\nFound sound\n  08:00:00Z B1\n  09:00:00Z F2\n  09:00:00Z B1\n")
  })
}

test "a finding that names no device is refused" with scenarios {
  (finding, name) = each(("failed", "ann"), ("sound", "F9"))
  with_tool(() => {
    write_file("found", "2027-01-06T08:00:00Z {finding} {name}\n")
    expect run_command("net found") == refusal(1, "found: line 1: there's no device named {name}")
  })
}

test "a call about the neighbors that names no customer is refused" with scenarios {
  with_tool(() => {
    write_file("fuse", "2027-01-06T08:00:00Z neighbors F1\n")
    expect run_command("net fuse") == refusal(1, "fuse: line 1: there's no customer named F1")
  })
}

test "a transfer between the calls of one smaller outage doesn't condemn the feeder"
    with scenarios {
  with_tool(() => {
    between =
      by_noon("{calls_behind_s1}, 08:10 open S2, 08:11 close T1, 08:15 call bob", networks.ring)
    expect not between.contains("B1 blamed")
    expect_positions(between, ["S2 open", "T1 closed", "F2 suspected", "F3 suspected"])
    expect_customers(between, [
      "bea, bob: 236 min (236 min in 3), still out in 3",
      "cat, cyd: 240 min (240 min in 1), still out in 1",
    ])

    before =
      by_noon("07:50 close T1, 07:51 open S2, {calls_behind_s1}, 08:15 call bob", networks.ring)
    expect before.contains("B1 blamed for cat, cyd, bea, bob\n")
    expect_customers(before, [
      "ann, abe: 240 min (240 min in 3), still out in 3",
      "bea: 240 min (229 min in 3, 11 min in 5), still out in 3",
      "bob, cat, cyd: 240 min (240 min in 3), still out in 3",
    ])
  })
}

test "a closed tie and one stray caller don't condemn the feeder" with scenarios {
  reports = "{calls_behind_s1}, 08:10 close T1, 08:15 {each("call", "neighbors")} ann"
  with_tool(() => {
    one_stray = by_noon(reports, networks.ring)
    expect_positions(one_stray, ["T1 closed", "F3 suspected"])
    expect_customers(one_stray, [
      "ann: 225 min (225 min in 5), still out in 5",
      "bea: 236 min (236 min in 3), still out in 3",
      "cat, cyd: 240 min (240 min in 1), still out in 1",
    ])

    two_strays = by_noon("{reports}, 08:20 call abe", networks.ring)
    expect_positions(two_strays, ["B1 suspected", "T1 closed"])
    expect_customers(two_strays, [
      "ann: 240 min (235 min in 1, 5 min in 5), still out in 1",
      "abe: 240 min (240 min in 1), still out in 1",
      "bea: 240 min (224 min in 1, 16 min in 3), still out in 1",
      "bob, cat, cyd: 240 min (240 min in 1), still out in 1",
    ])
  })
}

// Opening F2 takes cat out of the incident that she began.
const after_a_split =
  "08:40 call bea, 08:45 open F2, 08:50 call amy, 08:51 call ann, 09:00 close B1"

test "a blame doesn't count from a call that another feeder supplied" with scenarios {
  reports = "08:00 call cat, 08:30 close S1, 08:31 open T1, {after_a_split}"
  with_tool(() => {
    unblamed = by_noon(reports, networks.two_supplies)
    expect not unblamed.contains("B1 blamed") and unblamed.starts_with("As of 12:00:00Z: 4 out")
    expect_lines(unblamed, ["F1 suspected", "line 8 found B1 already closed"])
    expect_customers(unblamed, [
      "amy: 190 min (190 min in 6), still out in 6",
      "ann: 189 min (189 min in 7), still out in 7",
      "bea: 240 min (240 min in 1), still out in 1",
      "cat: 240 min (45 min in 1, 195 min in 5), still out in 5",
    ])

    blamed = by_noon("{reports}, 08:52 call abe", networks.two_supplies)
    expect blamed.starts_with("As of 12:00:00Z: 2 out")
    expect_lines(blamed, ["08:52:00Z B1 blamed for amy, ann, abe", "F1 suspected"])
    expect_customers(blamed, [
      "amy: 10 min (10 min in 6)",
      "ann: 10 min (9 min in 6, 1 min in 7)",
      "abe, al: 10 min (10 min in 6)",
      "bea: 240 min (240 min in 1), still out in 1",
      "cat: 240 min (45 min in 1, 195 min in 5), still out in 5",
    ])
  })
}

test "a blame counts from a call that its device supplied, even after a split" with scenarios {
  reports = "08:00 call cat, 07:50 close S1, 07:51 open T1, {after_a_split}"
  with_tool(() => {
    output = by_noon(reports, networks.two_supplies)
    expect output.starts_with("As of 12:00:00Z: 1 out")
    expect_lines(output, ["08:51:00Z B1 blamed for bea, amy, ann"])
    expect_customers(output, [
      "amy: 60 min (59 min in 1, 1 min in 6)",
      "ann, abe, al, bea: 60 min (60 min in 1)",
      "cat: 240 min (45 min in 1, 195 min in 5), still out in 5",
    ])
  })
}

test "a suspect that was fed around is presumed open, until a crew reports on it" with scenarios {
  reports = "{calls_behind_s1}, 08:06 call bob, 08:30 close T1, 09:00 close B1, 09:05 open T1"
  with_tool(() => {
    presumed = by_noon(reports)
    expect presumed.starts_with("As of 12:00:00Z: 4 out")
    expect_positions(presumed, ["S1 presumed open"])
    expect_customers(presumed, [
      "bea: 205 min (28 min in 1, 2 min in 3, 175 min in 7), still out in 7",
      "bob, cat, cyd: 205 min (30 min in 1, 175 min in 7), still out in 7",
    ])

    // Only the position changes, and not an incident, an outcome or a minute.
    for report in ["open", "failed"] {
      expect by_noon("{reports}, 09:10 {report} S1")
        == presumed.replace("S1 presumed open", "S1 open") + "  line 8 changed nothing\n"
    }

    closed = by_noon("{reports}, 09:10 close S1")
    expect closed.starts_with("As of 12:00:00Z: 0 out")
    expect_positions(closed, [])
    expect_customers(closed, [
      "bea: 35 min (28 min in 1, 2 min in 3, 5 min in 7)",
      "bob, cat, cyd: 35 min (30 min in 1, 5 min in 7)",
    ])
  })
}

test "a device is listed as presumed open even if it's normally open" with scenarios {
  reports = "07:00 close T1, 07:01 open S1, {calls_behind_s1}, 08:06 call bob, 08:30 close S1"
  with_tool(() => {
    output = by_noon(reports)
    expect output.starts_with("As of 12:00:00Z: 0 out") and output.contains("T1 blamed")
    expect_positions(output, ["T1 presumed open"])
    expect_customers(output, [
      "bea: 30 min (28 min in 3, 2 min in 5)",
      "bob, cat, cyd: 30 min (30 min in 3)",
    ])
    expect_positions(by_noon("{reports}, 09:00 open T1"), [])
  })
}

test "a customer's name that begins with # isn't taken for a comment" with scenarios {
  with_tool(() => {
    write_file("flats", "substation north\nfuse F1 north ash\ncustomers ash ann #12 abe\n")
    write_file("trip", "2027-01-06T08:00:00Z open F1\n")
    expect run_command("flats trip") == refusal(
      1,
      "flats: line 3: expected a name, or a # on its own to begin a comment, but found #12",
    )

    network = "substation north\nfuse F1 north ash #old\ncustomers ash ann flat#12 abe # see #7\n"
    expect_customers(by_noon("08:00 open F1", network), [
      "ann, flat#12, abe: 240 min (240 min in 1), still out in 1",
    ])
  })
}

test "of two suspects that a tie joins, the older goes on, whichever end is first" with scenarios {
  reports = "08:00 call ann, 08:01 call abe, 08:10 call eve, 08:11 call eli, 08:20 close T1"
  with_tool(() => {
    output = by_noon(reports, networks.tied_fuses)
    expect output == by_noon(reports, networks.tied_fuses.replace("elm ash", "ash elm"))
    expect_positions(output, ["F1 suspected", "F2 presumed open", "T1 closed"])
    expect_lines(output, [
      "Incident 1: F1 suspected, 4 out, 920 min",
      "Incident 3: F2 suspected, merged into 1, 20 min",
    ])
  })
}

test "of two open devices that a tie joins, the older goes on, or else the first reported"
    with scenarios {
  network = networks.example_town.utf8_lossy().replace("T1 c d", each("T1 c d", "T1 d c"))
  with_tool(() => {
    expect_lines(by_noon("08:00 open B2, 08:10 open S2, 08:20 close T1", network), [
      "Incident 1: B2 open, 4 out, 920 min",
      "Incident 2: S2 open, merged into 1, 20 min",
    ])
    expect_lines(by_noon("08:10 open S2, 08:00 open B2, 08:20 close T1", network), [
      "Incident 2: B2 open, 4 out, 920 min",
      "Incident 1: S2 open, merged into 2, 20 min",
    ])

    for (first, next) in [("B2", "S2"), ("S2", "B2")] {
      reports = "08:00 open {first}, 08:00 open {next}, 08:20 close T1"
      expect_lines(by_noon(reports, network), ["Incident 1: {first} open, 4 out, 920 min"])
    }
  })
}
