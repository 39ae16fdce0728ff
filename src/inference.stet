// Finds the device that best explains a feeder's recent calls.
import ./evidence { Policy, is_enough }
import ./grid { Area, Grid }
import ./ledger { IncidentId }
import ./network { CustomerId, DeviceId, SectionId }
import ./stamp { Stamp }
import ./supply { Period }

// What a guess blames.
pub type Suspect = service(CustomerId) | device(DeviceId)

pub data Call { customer: CustomerId, stamp: Stamp }

// An incident that rests on calls alone, and so could be part of a larger one.
pub data Guess { incident: IncidentId, since: Stamp, suspect: Suspect, calls: List<Call> }

pub data Verdict {
  device: DeviceId,
  guesses: List<Guess>,  // Those that it explains, oldest first.
}

// A guess, with the devices whose failure alone would explain it, from the substation down.
data Witness { guess: read Guess, path: List<DeviceId> }

// Returns the farthest device upstream of `section` that there's enough evidence against. `feeder`
// is the area with power that the section is in, and `guesses` are the recent ones that hang on it.
pub fn infer(
  grid: Grid,
  policy: Policy,
  feeder: Area,
  section: SectionId,
  guesses: [Guess],
  now: Stamp,
) -> Verdict? {
  looped = grid.looped_devices(feeder)
  var witnesses = guesses.map(guess => {
    Witness { guess, path: sole_feeds(grid, looped, section_of(grid, guess.suspect)) }
  })

  customers = customers_behind(grid, feeder)
  for depth, device in sole_feeds(grid, looped, section) {
    if grid.positions[device] is not :closed { break }  // The caller's own guess blames this one.
    witnesses.retain(witness => witness.path.get(depth) == device)

    // Leaving witnesses out never helps a case, so most are dropped without looking at the past.
    kind = grid.network.devices[device].kind
    if not is_enough(policy, kind, customers[device], callers_by_branch(witnesses, depth)) {
      continue
    }

    admitted = admit(grid, device, witnesses, now)
    if is_enough(policy, kind, customers[device], callers_by_branch(admitted, depth)) {
      return Verdict { device, guesses: admitted.map(witness => witness.guess) }
    }
  }

  none
}

// Returns the witnesses whose callers all depended on the device when they called, oldest first.
fn admit(grid: Grid, device: DeviceId, witnesses: [Witness], now: Stamp) -> List<Witness> {
  // A crew that has switched the device since a guess began has already dealt with it.
  var admitted =
    witnesses.filter(witness => not grid.log.has_moved_since(device, witness.guess.since))
  if admitted.is_empty() { return [] }

  admitted.sort_by(witness => witness.guess.since)
  periods = grid.log.periods(device, admitted[0].guess.since, now.just_after())
  admitted.retain(witness => witness.guess.calls.all(call => was_supplied(grid, periods, call)))
  admitted
}

// Counts the customers of a feeder's area who are behind each of its feeds.
fn customers_behind(grid: Grid, feeder: Area) -> Map<DeviceId, Size> {
  var counts = Map<DeviceId, Size>()
  for section in reverse feeder {
    feed = grid.feeds.of(section) else panic("a feeder has no substation in it")
    counts.get_or_insert(feed.device, 0) += grid.network.sections[section].customers.size
    if grid.feeds.of(feed.from) is some(above) {
      behind = counts[feed.device]
      counts.get_or_insert(above.device, 0) += behind
    }
  }

  counts
}

// Counts the callers behind each of the devices just past `depth`, and at each service before them.
fn callers_by_branch(witnesses: [Witness], depth: Size) -> List<Size> {
  var branches = Map<Suspect, Size>()
  for witness in witnesses {
    branch: Suspect = match witness.path.get(depth + 1) {
      some(next) => :device(next)
      none => witness.guess.suspect
    }

    branches.get_or_insert(branch, 0) += witness.guess.calls.size
  }

  branches.values()
}

fn was_supplied(grid: Grid, periods: [Period], call: Call) -> Bool {
  section = grid.network.customers[call.customer].section
  periods.any(period => period.from <= call.stamp < period.until and period.sections.has(section))
}

// A device in a loop is left out, since power would go around it if it failed.
fn sole_feeds(grid: Grid, looped: Set<DeviceId>, section: SectionId) -> List<DeviceId> {
  grid.feeds.upstream_of(section).filter(device => not looped.has(device)).reversed()
}

fn section_of(grid: Grid, suspect: Suspect) -> SectionId {
  match suspect {
    :service(customer) => grid.network.customers[customer].section
    :device(device) => grid.section_fed_by(device) else panic("a suspected device is a feed")
  }
}
