// These tests run the real main on a simulated machine. Those here are of what it prints, its
// options and its refusals, and the files beside this one each have the tests of one kind of rule.
import server/scenarios { CommandResult, run_command, write_file }
import ./helpers { by_noon, expect_customers }
import ./networks

// Installs the command on a machine that has these three files, and runs the scene there.
pub fn with_tool(scene: fn()) {
  files = [
    ("net", networks.one_fuse),
    ("calls", "2027-01-06T08:00:00Z call ann\n2027-01-06T08:10:30Z call bo\n"),
    ("empty", ""),
  ]
  scenarios.run(main, autostart: false, files: files.map(x => (x.0, x.1.bytes)), scene)
}

fn first_line(arguments: Str) -> Text { run_command(arguments).stdout.cut('\n').0 }

fn refusal(exit_code: u8, message: Str) -> CommandResult {
  CommandResult { exit_code, stderr: "outages: {message}\n" }
}

test "a replay prints the incidents, the customers and the devices" with scenarios {
  expected = """
    As of 2027-01-06T08:10:30Z: 3 out, 31 min 30 s interrupted in all

    Incident 1: F1 suspected, 3 out, 31 min 30 s
      2027-01-06T08:00:00Z began as service to ann
      2027-01-06T08:00:00Z ann called
      2027-01-06T08:10:30Z 2 merged in
      2027-01-06T08:10:30Z F1 blamed for ann, bo

    Incident 2: service to bo, merged into 1, 0 min
      2027-01-06T08:10:30Z began as service to bo
      2027-01-06T08:10:30Z bo called
      2027-01-06T08:10:30Z merged into 1

    Customers
      ann: 10 min 30 s (10 min 30 s in 1), still out in 1
      bo: 10 min 30 s (10 min 30 s in 1), still out in 1
      cy: 10 min 30 s (10 min 30 s in 1), still out in 1

    Not in their normal position
      F1 suspected

    """
  with_tool(() => {
    expect run_command("net calls") == CommandResult { stdout: expected }
  })
}

test "every kind of change is printed in its own words" with scenarios {
  events = """
    2027-01-06T08:00:00Z call ann
    2027-01-06T08:01:00Z call bo
    2027-01-06T08:02:00Z call ann
    2027-01-06T08:10:00Z open F1
    2027-01-06T08:20:00Z open S1
    2027-01-06T08:25:00Z close S1
    2027-01-06T08:30:00Z close T1
    2027-01-06T08:40:00Z close F1
    2027-01-06T08:41:00Z open S1
    2027-01-06T08:50:00Z open T1
    """
  expected = """
    As of 2027-01-06T08:50:00Z: 1 out, 60 min interrupted in all

    Incident 1: F1 open, restored, 55 min
      2027-01-06T08:00:00Z began as service to ann
      2027-01-06T08:00:00Z ann called
      2027-01-06T08:01:00Z 2 merged in
      2027-01-06T08:01:00Z F1 blamed for ann, bo
      2027-01-06T08:02:00Z ann called
      2027-01-06T08:10:00Z F1 confirmed open
      2027-01-06T08:20:00Z 5 split off at S1
      2027-01-06T08:25:00Z 5 merged in
      2027-01-06T08:30:00Z restored

    Incident 2: service to bo, merged into 1, 0 min
      2027-01-06T08:01:00Z began as service to bo
      2027-01-06T08:01:00Z bo called
      2027-01-06T08:01:00Z merged into 1

    Incident 5: S1 open, merged into 1, 5 min
      2027-01-06T08:20:00Z split from 1 at S1
      2027-01-06T08:25:00Z merged into 1

    Incident 10: T1 open, 1 out, 0 min
      2027-01-06T08:50:00Z began as T1 open

    Customers
      ann: 30 min (30 min in 1)
      bo: 30 min (25 min in 1, 5 min in 5), still out in 10

    Not in their normal position
      S1 open

    Reports to check
      line 8 made a loop

    """
  with_tool(() => {
    write_file("ring", networks.short_ring)
    write_file("storm", events)
    expect run_command("ring storm") == CommandResult { stdout: expected }
  })
}

test "a loop and a report that changes nothing are pointed out" with scenarios {
  with_tool(() => {
    write_file("loop", "# Twice\n2027-01-06T08:00:00Z close T1\n2027-01-06T08:01:00Z close T1\n")
    expect run_command("net loop").stdout
      .ends_with("Reports to check\n  line 2 made a loop\n  line 3 found T1 already closed\n")
    expect by_noon("08:00 open T1, 08:01 repair ann")
      .ends_with("Reports to check\n  line 1 changed nothing\n  line 2 changed nothing\n")
  })
}

test "devices that were found sound are listed in time order" with scenarios {
  with_tool(() => {
    expect by_noon("09:00 sound F2, 08:00 sound B1, 13:00 sound F3, 09:00 sound B1")
      .ends_with("\nFound sound\n  08:00:00Z B1\n  09:00:00Z F2\n  09:00:00Z B1\n")
  })
}

test "a tie that the network file leaves closed is pointed out" with scenarios {
  expected = """
    As of 2027-01-06T08:00:00Z: 0 out, 0 min interrupted in all

    Not in their normal position
      B1 open

    Devices to check
      B1, T1, B2 make a loop in their normal positions

    """
  with_tool(() => {
    write_file("ring", networks.closed_tie)
    write_file("trip", "2027-01-06T08:00:00Z open B1\n")
    expect run_command("ring trip") == CommandResult { stdout: expected }

    write_file("pair", "substation north\nsubstation south\nbreaker B1 north south\n")
    expect run_command("pair trip").stdout.ends_with("\n  B1 makes a loop in its normal position\n")
  })
}

test "the options set the time and the evidence" with scenarios {
  with_tool(() => {
    expect first_line("net calls --as-of 2027-01-06T09:00:00Z")
      == "As of 2027-01-06T09:00:00Z: 3 out, 180 min interrupted in all"
    expect first_line("net calls --as-of 2027-01-06T08:05:00Z")
      == "As of 2027-01-06T08:05:00Z: 1 out, 5 min interrupted in all"
    expect first_line("net calls {each("--window 10m", "--customers-per-caller 2")}")
      == "As of 2027-01-06T08:10:30Z: 2 out, 10 min 30 s interrupted in all"
    expect first_line("net empty") == "There are no events."
    expect run_command("net calls --customers-per-caller 0").exit_code == 2
  })
}

test "a mistake in a file stops the replay" with scenarios {
  with_tool(() => {
    write_file("bad", "fuse F1 a b\n")
    write_file("stranger", "\n2027-01-06T08:00:00Z call zed\n")
    write_file("no_fuse", "2027-01-06T08:00:00Z open F9\n")
    expect run_command("bad calls")
      == refusal(1, "bad: no substation supplies section a through closed devices")
    expect run_command("calls calls")
      == refusal(1, "calls: line 1: expected substation, breaker, switch, fuse or customers")
    expect run_command("net bad")
      == refusal(1, "bad: line 1: expected a time such as 2027-01-06T08:30:00Z")
    expect run_command("net stranger")
      == refusal(1, "stranger: line 2: there's no customer named zed")
    expect run_command("net no_fuse") == refusal(1, "no_fuse: line 1: there's no device named F9")
    expect run_command("net missing") == refusal(2, "\"missing\": no such file or folder")
  })
}

test "a finding that names no device is refused" with scenarios {
  (finding, name) = each(("failed", "ann"), ("sound", "F9"))
  with_tool(() => {
    write_file("found", "2027-01-06T08:00:00Z {finding} {name}\n")
    expect run_command("net found") == refusal(1, "found: line 1: there's no device named {name}")
  })
}

test "a call about the neighbors that names no customer is refused" with scenarios {
  with_tool(() => {
    write_file("fuse", "2027-01-06T08:00:00Z neighbors F1\n")
    expect run_command("net fuse") == refusal(1, "fuse: line 1: there's no customer named F1")
  })
}

test "a customer's name that begins with # isn't taken for a comment" with scenarios {
  with_tool(() => {
    write_file("flats", "substation north\nfuse F1 north ash\ncustomers ash ann #12 abe\n")
    write_file("trip", "2027-01-06T08:00:00Z open F1\n")
    expect run_command("flats trip") == refusal(
      1,
      "flats: line 3: expected a name, or a # on its own to begin a comment, but found #12",
    )

    network = "substation north\nfuse F1 north ash #old\ncustomers ash ann flat#12 abe # see #7\n"
    expect_customers(by_noon("08:00 open F1", network), [
      "ann, flat#12, abe: 240 min (240 min in 1), still out in 1",
    ])
  })
}
