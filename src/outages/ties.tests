// Closing a tie that feeds around a suspect, or that joins two dark areas.
import server/scenarios
import ./helpers { by_noon, expect_customers, expect_lines, expect_positions }
import ./main { with_tool }
import ./networks { calls_behind_s1 }

test "a suspect that was fed around is presumed open, until a crew reports on it" with scenarios {
  reports = "{calls_behind_s1}, 08:06 call bob, 08:30 close T1, 09:00 close B1, 09:05 open T1"
  with_tool(() => {
    presumed = by_noon(reports)
    expect presumed.starts_with("As of 12:00:00Z: 4 out")
    expect_positions(presumed, ["S1 presumed open"])
    expect_customers(presumed, [
      "bea: 205 min (28 min in 1, 2 min in 3, 175 min in 7), still out in 7",
      "bob, cat, cyd: 205 min (30 min in 1, 175 min in 7), still out in 7",
    ])

    // Only the position changes, and not an incident, an outcome or a minute.
    for report in ["open", "failed"] {
      expect by_noon("{reports}, 09:10 {report} S1")
        == presumed.replace("S1 presumed open", "S1 open") + "  line 8 changed nothing\n"
    }

    closed = by_noon("{reports}, 09:10 close S1")
    expect closed.starts_with("As of 12:00:00Z: 0 out")
    expect_positions(closed, [])
    expect_customers(closed, [
      "bea: 35 min (28 min in 1, 2 min in 3, 5 min in 7)",
      "bob, cat, cyd: 35 min (30 min in 1, 5 min in 7)",
    ])
  })
}

test "a device is listed as presumed open even if it's normally open" with scenarios {
  reports = "07:00 close T1, 07:01 open S1, {calls_behind_s1}, 08:06 call bob, 08:30 close S1"
  with_tool(() => {
    output = by_noon(reports)
    expect output.starts_with("As of 12:00:00Z: 0 out") and output.contains("T1 blamed")
    expect_positions(output, ["T1 presumed open"])
    expect_customers(output, [
      "bea: 30 min (28 min in 3, 2 min in 5)",
      "bob, cat, cyd: 30 min (30 min in 3)",
    ])
    expect_positions(by_noon("{reports}, 09:00 open T1"), [])
  })
}

test "of two suspects that a tie joins, the older goes on, whichever end is first" with scenarios {
  reports = "08:00 call ann, 08:01 call abe, 08:10 call eve, 08:11 call eli, 08:20 close T1"
  with_tool(() => {
    output = by_noon(reports, networks.tied_fuses)
    expect output == by_noon(reports, networks.tied_fuses.replace("elm ash", "ash elm"))
    expect_positions(output, ["F1 suspected", "F2 presumed open", "T1 closed"])
    expect_lines(output, [
      "Incident 1: F1 suspected, 4 out, 920 min",
      "Incident 3: F2 suspected, merged into 1, 20 min",
    ])
  })
}

test "of two open devices that a tie joins, the older goes on, or else the first reported"
    with scenarios {
  network = networks.example_town.utf8_lossy().replace("T1 c d", each("T1 c d", "T1 d c"))
  with_tool(() => {
    expect_lines(by_noon("08:00 open B2, 08:10 open S2, 08:20 close T1", network), [
      "Incident 1: B2 open, 4 out, 920 min",
      "Incident 2: S2 open, merged into 1, 20 min",
    ])
    expect_lines(by_noon("08:10 open S2, 08:00 open B2, 08:20 close T1", network), [
      "Incident 2: B2 open, 4 out, 920 min",
      "Incident 1: S2 open, merged into 2, 20 min",
    ])

    for (first, next) in [("B2", "S2"), ("S2", "B2")] {
      reports = "08:00 open {first}, 08:00 open {next}, 08:20 close T1"
      expect_lines(by_noon(reports, network), ["Incident 1: {first} open, 4 out, 920 min"])
    }
  })
}

test "when a tie joins two dark areas, one that was split off began at the split" with scenarios {
  with_tool(() => {
    expect_lines(by_noon("08:00 open B1, 08:05 open B2, 08:10 open S2, 08:20 close T1"), [
      "Incident 1: B1 open, 4 out, 980 min",
      "Incident 2: B2 open, 4 out, 910 min",
      "Incident 3: S2 open, merged into 2, 20 min",
    ])
  })
}
