// What a crew's report that a device has failed explains.
import server/scenarios
import ./helpers { by_noon, expect_customers, expect_lines }
import ./main { with_tool }
import ./networks

test "a fuse that's found blown explains a lone call" with scenarios {
  expected = """
    As of 12:00:00Z: 0 out, 420 min interrupted in all

    Incident 1: F1 open, restored, 420 min
      08:00:00Z began as service to ann
      08:00:00Z ann called
      11:00:00Z F1 found failed
      11:30:00Z restored

    Customers
      ann: 210 min (210 min in 1)
      abe: 210 min (210 min in 1)

    """
  with_tool(() => {
    expect by_noon("08:00 call ann, 11:00 failed F1, 11:30 close F1") == expected
    expect by_noon("08:00 call ann, 11:30 close F1, 11:00 failed F1") == expected
    expect_customers(by_noon("08:00 call ann, 11:00 open F1, 11:30 close F1"), [
      "ann: 240 min (240 min in 1), still out in 1",
      "abe: 30 min (30 min in 2)",
    ])
  })
}

test "a breaker that's found tripped takes over a suspect and a lone caller" with scenarios {
  expected = """
    As of 12:00:00Z: 0 out, 360 min interrupted in all

    Incident 1: B1 open, restored, 340 min
      08:00:00Z began as service to cat
      08:00:00Z cat called
      08:04:00Z 2 merged in
      08:04:00Z F3 blamed for cat, cyd
      08:30:00Z 3 merged in
      08:30:00Z B1 found failed
      09:00:00Z restored

    Incident 2: service to cyd, merged into 1, 0 min
      08:04:00Z began as service to cyd
      08:04:00Z cyd called
      08:04:00Z merged into 1

    Incident 3: service to ann, merged into 1, 20 min
      08:10:00Z began as service to ann
      08:10:00Z ann called
      08:30:00Z merged into 1

    Customers
      ann: 60 min (40 min in 1, 20 min in 3)
      abe: 60 min (60 min in 1)
      bea: 60 min (60 min in 1)
      bob: 60 min (60 min in 1)
      cat: 60 min (60 min in 1)
      cyd: 60 min (60 min in 1)

    """
  with_tool(() => {
    expect by_noon(
      "08:00 call cat, 08:04 call cyd, 08:10 call ann, 08:30 failed B1, 09:00 close B1"
    ) == expected
  })
}

test "a failure in a dark area splits its guess off" with scenarios {
  expected = """
    As of 12:00:00Z: 0 out, 240 min interrupted in all

    Incident 1: F1 open, restored, 100 min
      08:00:00Z began as service to ann
      08:00:00Z ann called
      08:30:00Z F1 found failed
      09:00:00Z restored

    Incident 2: B1 open, restored, 140 min
      08:10:00Z began as B1 open
      08:30:00Z 1 split off at F1
      08:40:00Z restored

    Customers
      ann: 60 min (60 min in 1)
      abe: 60 min (40 min in 1, 20 min in 2)
      bea: 30 min (30 min in 2)
      bob: 30 min (30 min in 2)
      cat: 30 min (30 min in 2)
      cyd: 30 min (30 min in 2)

    """
  with_tool(() => {
    expect by_noon("08:00 call ann, 08:10 open B1, 08:30 failed F1, 08:40 close B1, 09:00 close F1")
      == expected
  })
}

test "a failure explains the guesses within a window of the newest" with scenarios {
  with_tool(() => {
    rest = "09:30 call cat, 10:00 failed B1, 10:30 close B1"
    both = by_noon("08:30 call ann, {rest}")
    expect both.starts_with("As of 12:00:00Z: 0 out, 720 min")
    expect_customers(both, [
      "ann, abe, bea, bob: 120 min (120 min in 1)",
      "cat: 120 min (90 min in 1, 30 min in 2)",
      "cyd: 120 min (120 min in 1)",
    ])
    expect_customers(by_noon("08:29:59 call ann, {rest}"), [
      "ann: 210 min 1 s (210 min 1 s in 1), still out in 1",
      "abe, bea, bob, cat, cyd: 60 min (60 min in 2)",
    ])
  })
}

test "a failure doesn't explain a caller whom the device didn't supply" with scenarios {
  with_tool(() => {
    transfer = "08:00 call cat, 08:05 call dan, 08:10 close T1, 08:15 open S2"
    output = by_noon("{transfer}, 08:30 failed B2, 09:00 close B2")
    expect_lines(output, ["Incident 2: B2 open, restored, 150 min"])
    expect_customers(output, [
      "cat: 240 min (240 min in 1), still out in 1",
      "cyd: 45 min (45 min in 2)",
      "dan: 55 min (55 min in 2)",
      "dot: 50 min (50 min in 2)",
    ])
  })
}

test "a failure must have supplied a guess's first caller, even after a split" with scenarios {
  // B1 is in a loop when cat calls, and opening F2 leaves only bea in the guess that she began.
  reports = "07:50 close T1, 08:00 call cat, 08:02 open T1, 08:04 call bea, 08:10 open F2, "
    + "08:20 failed B1, 08:30 close B1"
  with_tool(() => {
    output = by_noon(reports, networks.bypassed_breaker)
    expect_lines(output, [
      "Incident 2: F1 suspected, 1 out, 250 min",
      "Incident 6: B1 open, restored, 0 min",
    ])
    expect_customers(output, [
      "bea: 240 min (240 min in 2), still out in 2",
      "cat: 240 min (10 min in 2, 230 min in 5), still out in 5",
    ])
  })
}

test "a failure is just an open if its device is open, suspected or in a loop" with scenarios {
  before = each(
    "08:00 call cat, 08:10 open S1",
    "06:00 call bea, 08:00 call cat, 08:02 call cyd, 08:03 repair bea, 08:04 call bea, 08:06 call bob",
    "08:00 call cat, 08:10 close T1",
  )
  with_tool(() => {
    expect by_noon("{before}, 08:30 failed S1") == by_noon("{before}, 08:30 open S1")
  })
}

test "a failure explains a caller who was moved only if its time is earlier" with scenarios {
  transfer = "08:00 call cat, 08:20 open S2, 08:25 close T1"
  with_tool(() => {
    expect_customers(by_noon("{transfer}, 08:30 failed B1, 09:00 close B1"), [
      "ann, abe, bea, bob: 30 min (30 min in 4)",
      "cat: 240 min (240 min in 1), still out in 1",
      "cyd: 5 min (5 min in 2)",
    ])
    expect_customers(by_noon("{transfer}, 08:19 failed B1, 09:00 close B1"), [
      "ann, abe, bea, bob: 60 min (60 min in 1)",
      "cat, cyd: 25 min (20 min in 1, 5 min in 2)",
    ])
  })
}

test "a newer call can make a failure pass over an older one" with scenarios {
  reports = "08:00 call ann, 10:00 failed B1, 10:10 close B1"
  with_tool(() => {
    expect_customers(by_noon(reports), ["ann, abe, bea, bob, cat, cyd: 130 min (130 min in 1)"])
    expect_customers(by_noon("{reports}, 09:30 call bea"), [
      "ann: 240 min (240 min in 1), still out in 1",
      "abe, bea, bob, cat, cyd: 40 min (40 min in 4)",
    ])
  })
}
