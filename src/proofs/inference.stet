part of inference

spec fn are_witnesses(
  grid: Grid,
  in_loops: Set<DeviceId>,
  guesses: [Guess],
  witnesses: [Witness],
) -> Bool {
  can_be_counted(grid, witnesses) and every witness in witnesses {
    guesses.has(witness.guess) and is_path_to(grid, in_loops, witness.guess.suspect, witness.path)
  }
}

// Adding up the witnesses' callers counts each person once.
spec fn can_be_counted(grid: Grid, witnesses: [Witness]) -> Bool {
  witnesses.all_distinct(witness => witness.guess.suspect) and every witness in witnesses {
    has_its_own_callers(grid, witness.guess) and witness.callers.people == witness.guess.calls.size
  }
}

spec fn is_path_to(
  grid: Grid,
  in_loops: Set<DeviceId>,
  suspect: Suspect,
  path: [DeviceId],
) -> Bool {
  every device in path {
    grid.feeds.path(place_of(grid, suspect)).has(device) and not in_loops.has(device)
  }
}

// Whoever is listed depended on the device at those times.
spec fn are_dependents(grid: Grid, device: DeviceId, supplied: SectionTimes) -> Bool {
  every section: SectionId, time: Stamp {
    if is_listed(supplied, section, time) { grid.log.depended_on(section, device, time) }
  }
}

spec fn is_explained(
  grid: Grid,
  feeder: [SectionId],
  in_loops: Set<DeviceId>,
  device: DeviceId,
  suspect: Suspect,
) -> Bool {
  top = grid.fed_by(device)
  grid.is_feed_of(device, top)
    and feeder.has(top)
    and not grid.is_dark(top)
    and not in_loops.has(device)
    and lies_behind(grid, top, suspect)
}

proof fn verdict_can_be_acted_on(
  grid: Grid,
  feeder: [SectionId],
  in_loops: Set<DeviceId>,
  witnesses: [Witness],
  verdict: Verdict,
) {
  require grid.is_feeder(feeder), is_closed(grid.positions.items, verdict.device)
  require grid.feeds.is_behind(grid.fed_by(verdict.device), feeder[0])
  require every top in feeder {
    grid.feeds.feed(top) is some(feed) and (in_loops.has(feed.device) or grid.has_one_way_in(top))
  }

  require every witness in witnesses {
    hangs_on(grid, feeder, witness.guess.suspect)
      and is_path_to(grid, in_loops, witness.guess.suspect, witness.path)
      and witness.path.has(verdict.device)
  }

  require verdict.guesses.size > 0
  require every guess in verdict.guesses {
    can_explain(grid, verdict.device, guess) and any witness in witnesses { witness.guess == guess }
  }

  claim can_be_acted_on(grid, verdict)

  prove every witness in witnesses {
    is_explained(grid, feeder, in_loops, verdict.device, witness.guess.suspect)
  } by {
    a_device_on_the_path_explains(
      grid, feeder, in_loops, verdict.device, witness.guess.suspect, witness.path,
    )
  }

  prove is_explained(grid, feeder, in_loops, verdict.device, verdict.guesses[0].suspect)
}

proof fn a_device_on_the_path_explains(
  grid: Grid,
  feeder: [SectionId],
  in_loops: Set<DeviceId>,
  device: DeviceId,
  suspect: Suspect,
  path: [DeviceId],
) {
  require grid.is_feeder(feeder),
    hangs_on(grid, feeder, suspect),
    is_closed(grid.positions.items, device)
  require is_path_to(grid, in_loops, suspect, path), path.has(device)
  require grid.feeds.is_behind(grid.fed_by(device), feeder[0])

  claim is_explained(grid, feeder, in_loops, device, suspect)

  place = place_of(grid, suspect)
  path_is_of_feeds(grid, place)
  upstream_is_in_the_feeder(grid, feeder, place, grid.fed_by(device))
  if grid.feeds.feed(place) is some(feed) {
    upstream_is_in_the_feeder(grid, feeder, feed.from, grid.fed_by(device))
  }
}

proof fn calls_are_by_different_people(grid: Grid, guesses: [Guess]) {
  require are_apart(grid, guesses)
  decreases guesses.size

  claim calls_of(guesses).size == guesses.sum(guess => guess.calls.size)
  claim every call in calls_of(guesses) {
    any guess in guesses { guess.calls.has(call) }
  }

  claim calls_of(guesses).all_distinct(call => call.customer)

  if guesses.last() is some(last) {
    earlier = guesses[..guesses.size - 1]
    calls_are_by_different_people(grid, earlier)
    prove calls_of(guesses) == calls_of(earlier) + last.calls
  }
}
