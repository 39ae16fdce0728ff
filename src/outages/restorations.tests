// Calls that have the very time at which their caller got power back.
import server/scenarios
import ./helpers { by_noon, expect_customers }
import ./main { with_tool }

test "a call at the time of a restoration belongs to the outage that ended" with scenarios {
  expected = """
    As of 12:00:00Z: 0 out, 120 min interrupted in all

    Incident 1: F1 open, restored, 120 min
      08:00:00Z began as F1 open
      09:00:00Z restored
      09:00:00Z ann called

    Customers
      ann: 60 min (60 min in 1)
      abe: 60 min (60 min in 1)

    """
  with_tool(() => {
    expect by_noon("08:00 open F1, 09:00 close F1, 09:00 call ann") == expected
    expect_customers(by_noon("08:00 open F1, 09:00 close F1, 09:00:01 call ann"), [
      "ann: 239 min 59 s (60 min in 1, 179 min 59 s in 3), still out in 3",
      "abe: 60 min (60 min in 1)",
    ])
  })
}

test "a call at the time of a restoration through a tie isn't evidence" with scenarios {
  expected = """
    As of 12:00:00Z: 1 out, 250 min interrupted in all

    Incident 1: S2 open, restored, 40 min
      08:00:00Z began as S2 open
      08:20:00Z restored
      08:20:00Z cat called

    Incident 4: service to cyd, 1 out, 210 min
      08:30:00Z began as service to cyd
      08:30:00Z cyd called

    Customers
      cat: 20 min (20 min in 1)
      cyd: 230 min (20 min in 1, 210 min in 4), still out in 4

    Not in their normal position
      S2 open
      T1 closed

    """
  with_tool(() => {
    expect by_noon("08:00 open S2, 08:20 close T1, 08:20 call cat, 08:30 call cyd") == expected
  })
}

test "a call at the time of a repair belongs to the incident that was repaired" with scenarios {
  expected = """
    As of 12:00:00Z: 0 out, 60 min interrupted in all

    Incident 1: service to ann, restored, 60 min
      08:00:00Z began as service to ann
      08:00:00Z ann called
      09:00:00Z restored
      09:00:00Z ann called

    Customers
      ann: 60 min (60 min in 1)

    """
  with_tool(() => {
    expect by_noon("08:00 call ann, 09:00 repair ann, 09:00 call ann") == expected
  })
}

test "a call about the neighbors at the time of a restoration puts nobody out" with scenarios {
  expected = """
    As of 12:00:00Z: 0 out, 60 min interrupted in all

    Incident 1: F1 open, restored, 60 min
      08:00:00Z began as F1 open
      08:30:00Z restored
      08:30:00Z ann called, neighbors out too

    Customers
      ann: 30 min (30 min in 1)
      abe: 30 min (30 min in 1)

    """
  with_tool(() => {
    expect by_noon("08:00 open F1, 08:30 close F1, 08:30 neighbors ann") == expected
  })
}

test "an outage that lasted no time takes the calls of just those who were in it" with scenarios {
  expected = """
    As of 12:00:00Z: 1 out, 180 min interrupted in all

    Incident 1: F1 open, restored, 0 min
      09:00:00Z began as F1 open
      09:00:00Z restored
      09:00:00Z ann called
      09:00:00Z abe called

    Incident 5: service to bea, 1 out, 180 min
      09:00:00Z began as service to bea
      09:00:00Z bea called

    Customers
      bea: 180 min (180 min in 5), still out in 5

    """
  with_tool(() => {
    expect by_noon("09:00 open F1, 09:00 close F1, 09:00 call ann, 09:00 call abe, 09:00 call bea")
      == expected
  })
}

test "a call from someone who was restored and is out again is an ordinary one" with scenarios {
  expected = """
    As of 12:00:00Z: 0 out, 480 min interrupted in all

    Incident 1: B1 open, restored, 360 min
      08:00:00Z began as B1 open
      09:00:00Z restored

    Incident 3: F1 open, restored, 120 min
      09:00:00Z began as F1 open
      09:00:00Z ann called
      10:00:00Z restored

    Customers
      ann: 120 min (60 min in 1, 60 min in 3)
      abe: 120 min (60 min in 1, 60 min in 3)
      bea: 60 min (60 min in 1)
      bob: 60 min (60 min in 1)
      cat: 60 min (60 min in 1)
      cyd: 60 min (60 min in 1)

    """
  with_tool(() => {
    expect by_noon("08:00 open B1, 09:00 close B1, 09:00 open F1, 09:00 call ann, 10:00 close F1")
      == expected
  })
}
