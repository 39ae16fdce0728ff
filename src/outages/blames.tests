// Which calls count against a device, and when they get it blamed.
import server/scenarios
import ./helpers { by_noon, expect_customers, expect_lines, expect_positions }
import ./main { with_tool }
import ./networks { calls_behind_s1 }

test "a fuse that was found closed isn't blamed for an earlier call" with scenarios {
  expected = """
    As of 12:00:00Z: 2 out, 430 min interrupted in all

    Incident 1: service to ann, 1 out, 240 min
      08:00:00Z began as service to ann
      08:00:00Z ann called

    Incident 3: service to abe, 1 out, 190 min
      08:50:00Z began as service to abe
      08:50:00Z abe called

    Customers
      ann: 240 min (240 min in 1), still out in 1
      abe: 190 min (190 min in 3), still out in 3

    Reports to check
      line 2 found F1 already closed

    """
  with_tool(() => {
    expect by_noon("08:00 call ann, 08:10 close F1, 08:50 call abe") == expected

    late = by_noon("08:00 call ann, 08:50 call abe, 08:10 close F1")
    expect_customers(late, [
      "ann: 240 min (240 min in 1), still out in 1",
      "abe: 190 min (190 min in 2), still out in 2",
    ])
    expect not late.contains("suspected")

    early = by_noon("08:00 call ann, 07:50 close F1, 08:50 call abe")
    expect_customers(early, ["ann, abe: 240 min (240 min in 1), still out in 1"])
    expect early.contains("Incident 1: F1 suspected, 2 out")
  })
}

test "a call from before a fuse was found closed still counts against the breaker" with scenarios {
  with_tool(() => {
    output =
      by_noon("08:00 call ann, 08:10 close F1, 08:50 call abe, 08:55 call bea, 08:56 call cat")
    expect output.starts_with("As of 12:00:00Z: 6 out, 1440 min interrupted in all\n")
    expect output.contains("B1 blamed for ann, abe, bea, cat\n")
    expect_customers(output, [
      "ann: 240 min (240 min in 1), still out in 1",
      "abe: 240 min (234 min in 1, 6 min in 3), still out in 1",
      "bea: 240 min (239 min in 1, 1 min in 4), still out in 1",
      "bob, cat, cyd: 240 min (240 min in 1), still out in 1",
    ])
  })
}

test "a transfer between the calls of one smaller outage doesn't condemn the feeder"
    with scenarios {
  with_tool(() => {
    between =
      by_noon("{calls_behind_s1}, 08:10 open S2, 08:11 close T1, 08:15 call bob", networks.ring)
    expect not between.contains("B1 blamed")
    expect_positions(between, ["S2 open", "T1 closed", "F2 suspected", "F3 suspected"])
    expect_customers(between, [
      "bea, bob: 236 min (236 min in 3), still out in 3",
      "cat, cyd: 240 min (240 min in 1), still out in 1",
    ])

    before =
      by_noon("07:50 close T1, 07:51 open S2, {calls_behind_s1}, 08:15 call bob", networks.ring)
    expect before.contains("B1 blamed for cat, cyd, bea, bob\n")
    expect_customers(before, [
      "ann, abe: 240 min (240 min in 3), still out in 3",
      "bea: 240 min (229 min in 3, 11 min in 5), still out in 3",
      "bob, cat, cyd: 240 min (240 min in 3), still out in 3",
    ])
  })
}

test "a closed tie and one stray caller don't condemn the feeder" with scenarios {
  reports = "{calls_behind_s1}, 08:10 close T1, 08:15 {each("call", "neighbors")} ann"
  with_tool(() => {
    one_stray = by_noon(reports, networks.ring)
    expect_positions(one_stray, ["T1 closed", "F3 suspected"])
    expect_customers(one_stray, [
      "ann: 225 min (225 min in 5), still out in 5",
      "bea: 236 min (236 min in 3), still out in 3",
      "cat, cyd: 240 min (240 min in 1), still out in 1",
    ])

    two_strays = by_noon("{reports}, 08:20 call abe", networks.ring)
    expect_positions(two_strays, ["B1 suspected", "T1 closed"])
    expect_customers(two_strays, [
      "ann: 240 min (235 min in 1, 5 min in 5), still out in 1",
      "abe: 240 min (240 min in 1), still out in 1",
      "bea: 240 min (224 min in 1, 16 min in 3), still out in 1",
      "bob, cat, cyd: 240 min (240 min in 1), still out in 1",
    ])
  })
}

// Opening F2 takes cat out of the incident that she began.
const after_a_split =
  "08:40 call bea, 08:45 open F2, 08:50 call amy, 08:51 call ann, 09:00 close B1"

test "a blame doesn't count from a call that another feeder supplied" with scenarios {
  reports = "08:00 call cat, 08:30 close S1, 08:31 open T1, {after_a_split}"
  with_tool(() => {
    unblamed = by_noon(reports, networks.two_supplies)
    expect not unblamed.contains("B1 blamed") and unblamed.starts_with("As of 12:00:00Z: 4 out")
    expect_lines(unblamed, ["F1 suspected", "line 8 found B1 already closed"])
    expect_customers(unblamed, [
      "amy: 190 min (190 min in 6), still out in 6",
      "ann: 189 min (189 min in 7), still out in 7",
      "bea: 240 min (240 min in 1), still out in 1",
      "cat: 240 min (45 min in 1, 195 min in 5), still out in 5",
    ])

    blamed = by_noon("{reports}, 08:52 call abe", networks.two_supplies)
    expect blamed.starts_with("As of 12:00:00Z: 2 out")
    expect_lines(blamed, ["08:52:00Z B1 blamed for amy, ann, abe", "F1 suspected"])
    expect_customers(blamed, [
      "amy: 10 min (10 min in 6)",
      "ann: 10 min (9 min in 6, 1 min in 7)",
      "abe, al: 10 min (10 min in 6)",
      "bea: 240 min (240 min in 1), still out in 1",
      "cat: 240 min (45 min in 1, 195 min in 5), still out in 5",
    ])
  })
}

test "a blame counts from a call that its device supplied, even after a split" with scenarios {
  reports = "08:00 call cat, 07:50 close S1, 07:51 open T1, {after_a_split}"
  with_tool(() => {
    output = by_noon(reports, networks.two_supplies)
    expect output.starts_with("As of 12:00:00Z: 1 out")
    expect_lines(output, ["08:51:00Z B1 blamed for bea, amy, ann"])
    expect_customers(output, [
      "amy: 60 min (59 min in 1, 1 min in 6)",
      "ann, abe, al, bea: 60 min (60 min in 1)",
      "cat: 240 min (45 min in 1, 195 min in 5), still out in 5",
    ])
  })
}

// B1 supplied bea at 08:00, so it would be blamed if she were taken for the first caller.
test "a guess's first caller is the one who began it, and not one who's left in it" with scenarios {
  reports = "08:00 call cat, 08:30 close S1, 08:31 open T1, 08:32 close T2, 08:33 open S2, "
    + "08:40 call bea, 08:45 open F2, 08:50 call amy, 08:51 call ann"
  with_tool(() => {
    output = by_noon(reports, networks.crossed_supplies)
    expect not output.contains("B1 blamed")
    expect_lines(output, ["08:40:00Z F1 blamed for cat, bea", "F1 suspected"])
    expect_customers(output, [
      "amy: 190 min (190 min in 8), still out in 8",
      "ann: 189 min (189 min in 9), still out in 9",
      "bea: 207 min (207 min in 1), still out in 1",
      "cat: 240 min (45 min in 1, 195 min in 7), still out in 7",
    ])
  })
}

test "a fuse is blamed for callers of whom one is behind a loop" with scenarios {
  with_tool(() => {
    output = by_noon("07:00 close S2, 08:00 call bea, 08:02 call cat", networks.parallel_switches)
    expect_lines(output, ["08:02:00Z F1 blamed for bea, cat", "line 1 made a loop"])
    expect_customers(output, ["bea, cat: 240 min (240 min in 2), still out in 2"])
  })
}

test "one caller after each switch gets no blame, but a failure explains them all" with scenarios {
  calls = "08:00 call ann, 08:01 call bea, 08:02 call cat, 08:03 call dan"
  with_tool(() => {
    alone = by_noon(calls, networks.sparse_line)
    expect not alone.contains("blamed") and alone.count(": service to ") == 4
    expect_customers(alone, [
      "ann: 240 min (240 min in 1), still out in 1",
      "bea: 239 min (239 min in 2), still out in 2",
      "cat: 238 min (238 min in 3), still out in 3",
      "dan: 237 min (237 min in 4), still out in 4",
    ])
    expect_customers(by_noon("{calls}, 08:30 failed B1, 09:00 close B1", networks.sparse_line), [
      "ann: 60 min (60 min in 1)",
      "bea: 60 min (31 min in 1, 29 min in 2)",
      "cat: 60 min (32 min in 1, 28 min in 3)",
      "dan: 60 min (33 min in 1, 27 min in 4)",
    ])
  })
}
