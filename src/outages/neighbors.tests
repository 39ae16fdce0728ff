// Calls from customers who say that their neighbors are out too.
import server/scenarios
import ./helpers { by_noon, expect_customers, expect_lines, strictly }
import ./main { with_tool }

test "a call about the neighbors has its own line in the history" with scenarios {
  expected = """
    As of 12:00:00Z: 0 out, 420 min interrupted in all

    Incident 1: F1 open, restored, 420 min
      08:00:00Z began as service to ann
      08:00:00Z ann called, neighbors out too
      11:00:00Z F1 found failed
      11:30:00Z restored

    Customers
      ann: 210 min (210 min in 1)
      abe: 210 min (210 min in 1)

    """
  with_tool(() => {
    expect by_noon("08:00 neighbors ann, 11:00 failed F1, 11:30 close F1") == expected
  })
}

test "callers who tell of their neighbors count double, even if they're late" with scenarios {
  with_tool(() => {
    on_time = strictly("08:00 neighbors ann, 08:10 neighbors abe, 09:00 close F1")
    expect_lines(on_time, [
      "As of 12:00:00Z: 0 out, 120 min interrupted in all",
      "Incident 1: F1 suspected, restored, 120 min",
      "08:10:00Z F1 blamed for ann, abe",
    ])
    expect_customers(on_time, ["ann, abe: 60 min (60 min in 1)"])

    late = strictly("08:10 neighbors abe, 09:00 close F1, 08:00 neighbors ann")
    expect_lines(late, ["As of 12:00:00Z: 0 out, 120 min interrupted in all"])
    expect_customers(late, ["ann, abe: 60 min (60 min in 3)"])
  })
}

test "a call about the neighbors counts double in the branch that's set aside" with scenarios {
  with_tool(() => {
    output = strictly("08:00 neighbors ann, 08:10 call abe, 09:00 close F1")
    expect not output.contains("blamed")
    expect_customers(output, [
      "ann: 240 min (240 min in 1), still out in 1",
      "abe: 230 min (230 min in 2), still out in 2",
    ])
  })
}

test "a call about the neighbors counts double after merging into a suspect's incident"
    with scenarios {
  cedar = "08:00 neighbors cat, 08:02 neighbors cyd"
  rest = "08:06 neighbors abe, 09:00 close B1"
  with_tool(() => {
    feeder = strictly("{cedar}, 08:04 neighbors ann, {rest}")
    expect_lines(feeder, [
      "As of 12:00:00Z: 0 out, 360 min interrupted in all",
      "08:02:00Z F3 blamed for cat, cyd",
      "08:06:00Z B1 blamed for cat, cyd, ann, abe",
    ])
    expect_customers(feeder, [
      "ann: 60 min (58 min in 1, 2 min in 3)",
      "abe, bea, bob, cat, cyd: 60 min (60 min in 1)",
    ])

    lateral = strictly("{cedar}, 08:04 call ann, {rest}")
    expect lateral.count("blamed") == 1
    expect_lines(lateral, [
      "As of 12:00:00Z: 4 out, 950 min interrupted in all",
      "08:02:00Z F3 blamed for cat, cyd",
    ])
    expect_customers(lateral, [
      "ann: 236 min (236 min in 3), still out in 3",
      "abe: 234 min (234 min in 4), still out in 4",
      "cat, cyd: 240 min (240 min in 1), still out in 1",
    ])
  })
}

test "a repeated call doesn't change what its caller counts for" with scenarios {
  with_tool(() => {
    single = strictly("08:00 call ann, 08:05 neighbors ann, 08:10 neighbors abe")
    expect not single.contains("blamed")
    expect single.contains("  08:00:00Z ann called\n  08:05:00Z ann called, neighbors out too\n")
    expect_customers(single, [
      "ann: 240 min (240 min in 1), still out in 1",
      "abe: 230 min (230 min in 3), still out in 3",
    ])

    double = strictly("08:00 neighbors ann, 08:05 call ann, 08:10 neighbors abe")
    expect_lines(double, ["Incident 1: F1 suspected, 2 out, 480 min"])
    expect_customers(double, ["ann, abe: 240 min (240 min in 1), still out in 1"])
  })
}

test "what a caller counts for starts afresh after a repair or a restoration" with scenarios {
  with_tool(() => {
    output = strictly("08:00 neighbors ann, 08:05 repair ann, 08:06 call ann, 08:10 neighbors abe")
    expect not output.contains("blamed")
    expect_customers(output, [
      "ann: 239 min (5 min in 1, 234 min in 3), still out in 3",
      "abe: 230 min (230 min in 4), still out in 4",
    ])

    for (first, next) in [("neighbors", "call"), ("call", "neighbors")] {
      restored = "07:50 open F1, 08:00 {first} ann, 08:05 close F1"
      expect strictly("{restored}, 08:06 {next} ann, 08:10 neighbors abe").contains("F1 blamed")
        == (next == "neighbors")
    }
  })
}

test "one stray call about the neighbors doesn't condemn the feeder" with scenarios {
  with_tool(() => {
    cedar = "08:00 call cat, 08:02 call cyd"
    stray = by_noon("{cedar}, 08:04 neighbors ann")
    expect stray.ends_with("Not in their normal position\n  F3 suspected\n")
    expect_customers(stray, [
      "ann: 236 min (236 min in 3), still out in 3",
      "cat, cyd: 240 min (240 min in 1), still out in 1",
    ])
    expect by_noon("{cedar}, 08:04 neighbors ann, 08:06 call abe").contains("B1 blamed")

    expect not by_noon("08:00 neighbors cat, 08:04 neighbors ann").contains("blamed")
    expect not by_noon("08:00 neighbors ann, 08:04 neighbors ann").contains("blamed")
  })
}
