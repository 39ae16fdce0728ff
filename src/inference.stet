// Finds the device that best explains a feeder's recent calls.
part proofs/inference

import ./alibis { Alibis }
import ./chains { Chains }
import ./evidence { CallKind, Evidence, Policy, Tally, is_enough }
import ./grid { Area, Grid, is_closed, path_is_of_feeds, upstream_is_in_the_feeder }
import ./ledger { IncidentId }
import ../network { CustomerId, DeviceId, Kind, SectionId }
import ./stamp { Stamp }
import ./supply { SectionTimes, is_listed }
import ./times { Period }

// What a guess blames.
pub type Suspect = service(CustomerId) | device(DeviceId)

pub data Call { customer: CustomerId, stamp: Stamp, kind: CallKind }

// An incident that rests on calls alone, and so could be part of a larger one.
pub data Guess {
  incident: IncidentId,
  since: Stamp,
  first_caller: CustomerId,  // Their call began it. A split may have taken it out of `calls`.
  suspect: Suspect,
  calls: List<Call>,
}

pub data Verdict {
  device: DeviceId,
  guesses: List<Guess>,  // Those that it explains, oldest first.
}

// A guess, with the sole supplies of what it blames, and its callers added up.
data Witness { guess: read Guess, path: List<DeviceId>, callers: Tally }

// A device that might be blamed. `depth` is its place in the paths that go through it.
data Candidate { device: DeviceId, kind: Kind, depth: Size, customers: Size }

// Returns the farthest device upstream of `section` that there's enough evidence against. `feeder`
// is the area with power behind the farthest that has no alibi, and `guesses` are the recent ones
// that hang on it.
pub fn infer(
  grid: Grid,
  policy: Policy,
  alibis: Alibis,
  chains: Chains,
  feeder: Area,
  section: SectionId,
  guesses: [Guess],
  now: Stamp,
) -> Verdict? {
  proved require grid.is_settled() and grid.is_feeder(feeder)
  proved require every device in grid.feeds.path(section) {
    alibis.has(device, now) or grid.feeds.is_behind(grid.fed_by(device), feeder[0])
  }

  proved require are_apart(grid, guesses)
    and every guess in guesses { hangs_on(grid, feeder, guess.suspect) }

  claim if result is some(verdict) {
    is_justified(grid, verdict)
      and can_be_acted_on(grid, verdict)
      and not alibis.has(verdict.device, now)
  }

  claim if result is some(verdict) {
    every guess in verdict.guesses { guesses.has(guess) }
  }

  in_loops = grid.walk_loops(feeder)
  var witnesses = guesses.map(guess => {
    Witness {
      guess,
      path: grid.sole_supplies_given(in_loops, section_of(grid, guess.suspect)),
      callers: tally_of(guess.calls),
    }
  })

  customers = customers_behind(grid, feeder)
  for depth, device in grid.sole_supplies_given(in_loops, section) {
    invariant are_witnesses(grid, in_loops, guesses, witnesses)

    if grid.positions[device] is not :closed { break }  // The caller's own guess blames this one.
    witnesses.retain(witness => witness.path.get(depth) == device)
    if alibis.covers(device, now) or share_a_branch(witnesses, depth) { continue }

    kind = grid.network.devices[device].kind
    candidate = Candidate { device, kind, depth, customers: customers[device] }
    verdict = weigh(grid, policy, chains, candidate, witnesses) else continue
    proof verdict_can_be_acted_on(grid, feeder, in_loops, witnesses, verdict)
    return verdict
  }

  none
}

// Blames a device if the witnesses that it admits are enough, both as the network is switched now
// and as it was at each call. Switching can part callers whom one smaller outage explained, or put
// that outage's device in a loop.
fn weigh(
  grid: Grid,
  policy: Policy,
  chains: Chains,
  candidate: Candidate,
  witnesses: [Witness],
) -> Verdict? {
  proved require is_closed(grid.positions.items, candidate.device)
    and candidate.kind == grid.network.devices[candidate.device].kind
  proved require can_be_counted(grid, witnesses)

  claim if result is some(verdict) {
    verdict.device == candidate.device
      and is_justified(grid, verdict)
      and every guess in verdict.guesses {
        can_explain(grid, verdict.device, guess)
          and any witness in witnesses { witness.guess == guess }
      }
  }

  Candidate { device, kind, depth, customers } = candidate

  // Leaving witnesses out never helps a case, so most are dropped without looking at the past.
  if not is_enough(policy, kind, customers, as_switched_now(witnesses, depth)) { return none }

  admitted = admit(grid, device, witnesses)
  is_blamed = is_enough(policy, kind, customers, as_switched_now(admitted, depth))
    and is_enough(policy, kind, customers, as_switched_then(chains, device, admitted))
  if not is_blamed { return none }

  guesses = oldest_first(admitted)
  prove admitted.sum(witness => witness.callers.people) == guesses.sum(guess => guess.calls.size)
  proof calls_are_by_different_people(grid, guesses)
  Verdict { device, guesses }
}

fn admit(grid: Grid, device: DeviceId, witnesses: [Witness]) -> List<Witness> {
  proved require is_closed(grid.positions.items, device)

  claim every witness in result {
    witnesses.has(witness) and can_explain(grid, device, witness.guess)
  }

  claim if witnesses.all_distinct(witness => witness.guess.suspect) {
    result.all_distinct(witness => witness.guess.suspect)
  }

  supplied = supplied_during(grid, device, witnesses.map(witness => period_of(witness.guess)))
  var admitted = List<Witness>()
  for at, witness in witnesses {
    invariant every each in admitted {
      witnesses[..at].has(each) and can_explain(grid, device, each.guess)
    }

    if is_admissible(grid, device, supplied, witness.guess) { admitted.push(witness) }
  }

  admitted
}

fn oldest_first(witnesses: [Witness]) -> List<Guess> {
  claim every guess in result {
    any witness in witnesses { witness.guess == guess }
  }

  claim result.sum(guess => guess.calls.size) == witnesses.sum(witness => witness.guess.calls.size)
  claim if witnesses.all_distinct(witness => witness.guess.suspect) {
    result.all_distinct(guess => guess.suspect)
  }

  var guesses: List<Guess> = witnesses.map(witness => witness.guess)
  guesses.sort_by(guess => guess.since)
  guesses
}

// Returns the guesses that a crew explains by finding a device failed, oldest first. `guesses` are
// those that hang on the area behind it.
pub fn explain(grid: Grid, policy: Policy, device: DeviceId, guesses: [Guess]) -> List<Guess> {
  proved require is_closed(grid.positions.items, device)

  claim every guess in result { guesses.has(guess) and can_explain(grid, device, guess) }

  supplied = supplied_during(grid, device, guesses.map(period_of))
  var admitted = List<Guess>()
  for guess in guesses {
    invariant every each in admitted { guesses.has(each) and can_explain(grid, device, each) }

    if is_admissible(grid, device, supplied, guess) { admitted.push(guess) }
  }

  admitted.sort_by(guess => guess.since)
  newest = admitted.last()?.since else return []
  admitted.retain(guess => newest.at - guess.since.at <= policy.window)
  admitted
}

// A guess counts against a device only if its callers all depended on the device when they called.
// That goes for a first caller who has been split off too, since minutes would start at their call.
fn is_admissible(grid: Grid, device: DeviceId, supplied: SectionTimes, guess: Guess) -> Bool {
  proved require is_closed(grid.positions.items, device) and are_dependents(grid, device, supplied)

  claim if result { can_explain(grid, device, guess) }

  not was_attended_since(grid, device, guess.since)
    and was_supplied(grid, supplied, guess.first_caller, guess.since)
    and guess.calls.all(call => was_supplied(grid, supplied, call.customer, call.stamp))
}

// A crew that has switched the device since a guess began, or seen it working, has dealt with it.
fn was_attended_since(grid: Grid, device: DeviceId, since: Stamp) -> Bool {
  grid.log.has_moved_since(device, since) or grid.was_seen_working_since(device, since)
}

// Returns who depended on a device during some guesses' periods, for `is_admissible` to go by.
fn supplied_during(grid: Grid, device: DeviceId, periods: [Period]) -> SectionTimes {
  proved require is_closed(grid.positions.items, device)

  claim are_dependents(grid, device, result)

  unattended = periods.filter(period => not was_attended_since(grid, device, period.from))
  first = unattended.min_by(period => period.from) else return SectionTimes()
  last = unattended.max_by(period => period.until) else first
  grid.log.dependents(device, first.from, last.until, grid.feeds)
}

// Returns the time from a guess's start to its latest call.
fn period_of(guess: Guess) -> Period {
  latest = guess.calls.max_by(call => call.stamp)?.stamp else guess.since
  Period { from: guess.since, until: latest.just_after() }
}

// Counts the customers of a feeder's area who are behind each of its feeds.
fn customers_behind(grid: Grid, feeder: Area) -> Map<DeviceId, Size> {
  var counts = Map<DeviceId, Size>()
  for section in reverse feeder {
    feed = grid.feeds.of(section) else panic("a feeder has no substation in it")
    counts.get_or_insert(feed.device, 0) += grid.network.sections[section].customers.size
    if grid.feeds.of(feed.from) is some(above) {
      behind = counts[feed.device]
      counts.get_or_insert(above.device, 0) += behind
    }
  }

  counts
}

// One device just past `depth` would explain them all. That's usual along a trunk, and is much
// quicker to see than to count.
fn share_a_branch(witnesses: [Witness], depth: Size) -> Bool {
  next = witnesses.first()?.path.get(depth + 1) else return false
  witnesses.all(witness => witness.path.get(depth + 1) == next)
}

fn tally_of(calls: [Call]) -> Tally {
  Tally { people: calls.size, weight: calls.sum(call => call.kind.weight) }
}

// The smaller outages are those of the devices just past `depth`, and of each service before them.
fn as_switched_now(witnesses: [Witness], depth: Size) -> Evidence {
  claim result.all.people == witnesses.sum(witness => witness.callers.people)
  claim result.smaller_outages.sum(outage => outage.people) == result.all.people

  var branches = Map<Suspect, Tally>()
  for at, witness in witnesses {
    invariant branches.values().sum(tally => tally.people)
      == witnesses[..at].sum(each => each.callers.people)

    branch: Suspect = match witness.path.get(depth + 1) {
      some(next) => :device(next)
      none => witness.guess.suspect
    }

    branches.get_or_insert(branch, Tally {}).add(witness.callers)
  }

  Evidence.of_branches(branches.values())
}

// The smaller outages are those of the devices that lay between the callers and this one when they
// called.
fn as_switched_then(chains: Chains, device: DeviceId, witnesses: [Witness]) -> Evidence {
  var all = Tally {}, callers = List<(CustomerId, Tally)>()
  for witness in witnesses {
    all.add(witness.callers)
    for call in witness.guess.calls { callers.push((call.customer, tally_of([call]))) }
  }

  Evidence { all, smaller_outages: chains.callers_behind(device, callers).values() }
}

fn was_supplied(grid: Grid, supplied: SectionTimes, caller: CustomerId, time: Stamp) -> Bool {
  claim grid.network.has_customer(caller)
    and result == is_listed(supplied, grid.network.customers[caller].section, time)

  section = grid.network.customers[caller].section
  supplied.get(section) is some(times) and times.has(time)
}

pub fn section_of(grid: Grid, suspect: Suspect) -> SectionId {
  claim result == place_of(grid, suspect)

  match suspect {
    :service(customer) => grid.network.customers[customer].section
    :device(device) => grid.section_fed_by(device) else panic("a suspected device is a feed")
  }
}

// The device is blamed for at least two different people, each of whom depended on it as the
// network was switched when they called, and called after a crew last reported it closed. A switch
// or a breaker takes three, whatever they say of their neighbors. It also supplied the call that
// began each guess.
pub spec fn is_justified(grid: Grid, verdict: Verdict) -> Bool {
  calls = calls_of(verdict.guesses)
  grid.network.has_device(verdict.device)
    and calls.size >= (if grid.network.devices[verdict.device].kind is :fuse { 2 } else { 3 })
    and calls.all_distinct(call => call.customer)
    and (every guess in verdict.guesses { began_behind(grid, verdict.device, guess) })
    and every call in calls {
      was_behind(grid, verdict.device, call)
        and is_after_last_seen_working(grid, verdict.device, call.stamp)
    }
}

// The guess began after the device was last switched, or reported closed or sound, and each of its
// callers depended on the device when they called, as did the one who began it.
pub spec fn can_explain(grid: Grid, device: DeviceId, guess: Guess) -> Bool {
  stayed_closed(grid, device, guess.since)
    and is_after_last_seen_working(grid, device, guess.since)
    and began_behind(grid, device, guess)
    and every call in guess.calls { was_behind(grid, device, call) }
}

spec fn is_after_last_seen_working(grid: Grid, device: DeviceId, time: Stamp) -> Bool {
  grid.network.has_device(device) and match grid.last_seen_working[device] {
    some(closed) => closed < time
    none => true
  }
}

pub spec fn calls_of(guesses: [Guess]) -> [Call] { guesses.flat_map(guess => guess.calls) }

pub spec fn was_behind(grid: Grid, device: DeviceId, call: Call) -> Bool {
  grid.network.has_customer(call.customer)
    and grid.log.depended_on(grid.network.customers[call.customer].section, device, call.stamp)
}

pub spec fn began_behind(grid: Grid, device: DeviceId, guess: Guess) -> Bool {
  grid.network.has_customer(guess.first_caller)
    and grid.log.depended_on(place_of(grid, :service(guess.first_caller)), device, guess.since)
}

// Nobody has two calls among these guesses.
pub spec fn are_apart(grid: Grid, guesses: [Guess]) -> Bool {
  guesses.all_distinct(guess => guess.suspect)
    and every guess in guesses { has_its_own_callers(grid, guess) }
}

pub spec fn has_its_own_callers(grid: Grid, guess: Guess) -> Bool {
  guess.calls.all_distinct(call => call.customer) and every call in guess.calls {
    is_suspect_for(grid, call.customer, guess.suspect) and guess.since <= call.stamp
  }
}

// A customer has at most one of these: the device that heads their dark area, or else their
// service.
pub spec fn is_suspect_for(grid: Grid, customer: CustomerId, suspect: Suspect) -> Bool {
  grid.network.has_customer(customer)
    and match grid.head(grid.network.customers[customer].section) {
      some(head) => suspect is :device(device) and grid.is_feed_of(device, head)
      none => suspect is :service(own) and own == customer
    }
}

// The device's failure alone would cut off all that the guesses blame, and nobody has switched it
// since they began.
pub spec fn can_be_acted_on(grid: Grid, verdict: Verdict) -> Bool {
  top = grid.fed_by(verdict.device)
  grid.is_feed_of(verdict.device, top)
    and not grid.is_dark(top)
    and grid.has_one_way_in(top)
    and every guess in verdict.guesses {
      lies_behind(grid, top, guess.suspect) and stayed_closed(grid, verdict.device, guess.since)
    }
}

pub spec fn stayed_closed(grid: Grid, device: DeviceId, since: Stamp) -> Bool {
  every time: Stamp {
    if since <= time { grid.log.was_closed(device, time) }
  }
}

pub spec fn lies_behind(grid: Grid, top: SectionId, suspect: Suspect) -> Bool {
  match suspect {
    :service(customer) =>
      grid.network.has_customer(customer) and grid.is_in_area(place_of(grid, suspect), top)
    :device(device) => grid.is_feed_of(device, grid.fed_by(device))
      and grid.feeds.is_behind(grid.fed_by(device), top)
      and grid.fed_by(device) != top
  }
}

// The suspect is in the feeder, or is the first thing that's dark beyond its edge.
pub spec fn hangs_on(grid: Grid, feeder: [SectionId], suspect: Suspect) -> Bool {
  match suspect {
    :service(customer) =>
      grid.network.has_customer(customer) and feeder.has(place_of(grid, suspect))
    :device(device) => grid.feeds.feed(grid.fed_by(device)) is some(feed)
      and feed.device == device
      and not is_closed(grid.positions.items, device)
      and feeder.has(feed.from)
  }
}

pub spec fn place_of(grid: Grid, suspect: Suspect) -> SectionId {
  match suspect {
    :service(customer) => if grid.network.has_customer(customer) {
      grid.network.customers[customer].section
    } else {
      SectionId(0)
    }
    :device(device) => grid.fed_by(device)
  }
}
