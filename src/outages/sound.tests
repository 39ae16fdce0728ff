// What a crew's report that a device is sound undoes.
import server/scenarios
import ./helpers { by_noon, expect_customers, expect_lines, expect_positions, printed_at }
import ./main { with_tool }
import ./networks

test "a breaker that's found sound loses its blame, and lit houses their minutes" with scenarios {
  reports = "08:00 call cat, 08:02 call cyd, 08:04 call ann, 08:06 call abe, 08:30 failed F1, "
    + "08:40 failed F3, 09:00 close F1, 09:30 close F3, 10:00 sound B1"
  ending = """
    Customers
      ann: 56 min (56 min in 3)
      abe: 56 min (56 min in 3)
      cat: 90 min (90 min in 1)
      cyd: 90 min (90 min in 1)

    Found sound
      10:00:00Z B1

    """
  with_tool(() => {
    output = by_noon(reports)
    expect output.ends_with(ending) and not output.contains("B1 blamed")
    expect_lines(output, [
      "Incident 1: F3 open, restored, 180 min",
      "Incident 3: F1 open, restored, 112 min",
    ])
    expect_lines(printed_at("09:59", reports), [
      "As of 09:59:00Z: 6 out, 714 min interrupted in all",
      "B1 suspected",
    ])
  })
}

test "a fuse that's found sound leaves lone callers" with scenarios {
  with_tool(() => {
    output = by_noon("08:00 call ann, 08:10 call abe, 08:30 sound F1, 09:00 repair ann")
    expect not output.contains("suspected")
    expect_customers(output, [
      "ann: 60 min (60 min in 1)",
      "abe: 230 min (230 min in 2), still out in 2",
    ])
  })
}

test "a suspect that was only fed around can be found sound" with scenarios {
  ending = """
    Customers
      bea: 236 min (236 min in 3), still out in 3
      bob: 236 min (236 min in 3), still out in 3
      cat: 240 min (240 min in 1), still out in 1
      cyd: 240 min (240 min in 1), still out in 1

    Not in their normal position
      T1 closed
      F2 suspected
      F3 suspected

    Reports to check
      line 5 made a loop

    Found sound
      09:00:00Z S1

    """
  with_tool(() => {
    calls = "08:00 call cat, 08:02 call cyd, 08:04 call bea, 08:06 call bob"
    expect by_noon("{calls}, 08:30 close T1, 09:00 sound S1").ends_with(ending)
  })
}

test "a sound report doesn't reach back past a close" with scenarios {
  with_tool(() => {
    output = by_noon("08:00 call ann, 08:10 call abe, 08:20 close F1, 08:30 sound F1")
    expect_lines(output, ["Incident 1: F1 suspected, restored, 40 min"])
    expect_customers(output, ["ann, abe: 20 min (20 min in 1)"])
  })
}

test "a device that was found sound answers only for later calls" with scenarios {
  with_tool(() => {
    cleared = "08:00 call ann, 08:10 sound F1"
    expect not by_noon("{cleared}, 08:20 call abe").contains("suspected")
    expect not by_noon("{cleared}, 08:20 failed F1").contains("found failed")
    expect by_noon("08:10 sound F1, 08:10 call ann, 08:10 call abe").contains("F1 blamed")
  })
}

test "finding an open device failed or sound changes nothing" with scenarios {
  ending = """
    Customers
      ann: 60 min (60 min in 1)
      abe: 60 min (60 min in 1)

    Reports to check
      line 2 changed nothing
      line 3 changed nothing
      line 4 changed nothing

    """
  with_tool(() => {
    expect by_noon("08:00 open F1, 08:10 failed F1, 08:20 sound F1, 08:30 sound T1, 09:00 close F1")
      .ends_with(ending)
  })
}

test "a tie from behind a fuse that's later found sound feeds around a suspect" with scenarios {
  reports = "08:00 call ann, 08:01 call abe, 08:10 call eve, 08:11 call eli, 08:20 close T1, "
    + "09:00 sound F2"
  with_tool(() => {
    output = by_noon(reports, networks.tied_fuses)
    expect not output.contains("F2 blamed") and output.ends_with("\nFound sound\n  09:00:00Z F2\n")
    expect_positions(output, ["F1 presumed open", "T1 closed"])
    expect_lines(output, [
      "Incident 3: service to eve, 1 out, 230 min",
      "Incident 4: service to eli, 1 out, 229 min",
    ])
    expect_customers(output, [
      "ann, abe: 20 min (20 min in 1)",
      "eve: 230 min (230 min in 3), still out in 3",
      "eli: 229 min (229 min in 4), still out in 4",
    ])
  })
}
