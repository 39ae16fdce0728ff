part of inference

spec fn is_path_to(
  grid: Grid,
  in_loops: Set<DeviceId>,
  suspect: Suspect,
  path: [DeviceId],
) -> Bool {
  every device in path {
    grid.feeds.path(place_of(grid, suspect)).has(device) and not in_loops.has(device)
  }
}

// Whoever is listed depended on the device at those times.
spec fn are_dependents(grid: Grid, device: DeviceId, supplied: SectionTimes) -> Bool {
  every section: SectionId, time: Stamp {
    if is_listed(supplied, section, time) { grid.log.depended_on(section, device, time) }
  }
}

spec fn is_explained(
  grid: Grid,
  feeder: [SectionId],
  in_loops: Set<DeviceId>,
  device: DeviceId,
  suspect: Suspect,
) -> Bool {
  top = grid.fed_by(device)
  grid.is_feed_of(device, top)
    and feeder.has(top)
    and not grid.is_dark(top)
    and not in_loops.has(device)
    and lies_behind(grid, top, suspect)
}

proof fn a_device_on_the_path_explains(
  grid: Grid,
  feeder: [SectionId],
  in_loops: Set<DeviceId>,
  device: DeviceId,
  suspect: Suspect,
  path: [DeviceId],
) {
  require grid.is_feeder(feeder),
    hangs_on(grid, feeder, suspect),
    is_closed(grid.positions.items, device)
  require is_path_to(grid, in_loops, suspect, path), path.has(device)
  require grid.feeds.is_behind(grid.fed_by(device), feeder[0])

  claim is_explained(grid, feeder, in_loops, device, suspect)

  place = place_of(grid, suspect)
  path_is_of_feeds(grid, place)
  upstream_is_in_the_feeder(grid, feeder, place, grid.fed_by(device))
  if grid.feeds.feed(place) is some(feed) {
    upstream_is_in_the_feeder(grid, feeder, feed.from, grid.fed_by(device))
  }
}

proof fn calls_are_by_different_people(grid: Grid, guesses: [Guess]) {
  require are_apart(grid, guesses)
  decreases guesses.size

  claim calls_of(guesses).size == guesses.sum(guess => guess.calls.size)
  claim every call in calls_of(guesses) {
    any guess in guesses { guess.calls.has(call) }
  }

  claim calls_of(guesses).all_distinct(call => call.customer)

  if guesses.last() is some(last) {
    earlier = guesses[..guesses.size - 1]
    calls_are_by_different_people(grid, earlier)
    prove calls_of(guesses) == calls_of(earlier) + last.calls
  }
}
