// Runs random storms on random networks, and checks the library after every report.
import random
import ./board
import ./evidence { Policy }
import ../formats { EventLine }
import ./grid { Position }
import ./incident { Call, Cause, Change, Entry, Incident }
import ./ledger { IncidentId, Span }
import ./model { Model, count_loops, powered, reach, supplied_through }
import ../network { Kind, Network, Plan, PlannedCustomer, PlannedDevice }
import ../outages { Event, Interrupted, Summary, Tracker }
import ./outages/render { render }
import ./town

data Storm { plan: Plan, policy: Policy, events: List<(Moment, Event)>, end: Moment }

// A storm's clock moves by one of these, so that some calls are exactly a window apart.
const ticks = [1m, 7s, 1s, 300ms, 1us]

// One is just before 1970, where rounding down isn't rounding toward zero.
const starts = [0, -3, 1_799_222_400, 200_000_000_000].map(n => Moment.from_seconds(n))

// Makes one or two trees, with a few ties that may be normally closed.
pub fn random_plan(edit rng: random.Rng) -> Plan {
  var plan = Plan { substations: if rng.below(3) == 0 { ["s0"] } else { ["s0", "s1"] } }
  sections = 4 + rng.below(8)
  var links = List<(Int, Int, Bool)>()
  for n in plan.substations.size..sections { links.push((n, n - 1 - rng.below(min(n, 3)), false)) }
  for _ in 0..rng.below(4) {
    links.push((rng.below(sections), rng.below(sections), rng.below(6) > 0))
  }

  for at, (from, to, is_normally_open) in links {
    if from == to { continue }
    ends = if rng.below(2) == 0 { ("s{from}", "s{to}") } else { ("s{to}", "s{from}") }
    kind = Kind.all[rng.below(3)]
    plan.devices.push(PlannedDevice { kind, name: "D{at}", ends, is_normally_open })
  }

  for n in 0..2 * sections {
    plan.customers.push(PlannedCustomer { name: "c{n}", section: "s{rng.below(sections)}" })
  }

  plan
}

fn random_storm(seed: u64, has_findings: Bool) -> Storm {
  var rng = random.new(seed)
  plan = random_plan(edit rng)
  tick = ticks[rng.below(ticks.size)]
  is_uneven = rng.below(2) == 0
  policy = Policy { window: tick * (5 + rng.below(30)), customers_per_caller: 3 + rng.below(20) }
  var events = List<(Moment, Event)>(), now = starts[rng.below(starts.size)]
  calmness = rng.below(12)
  for _ in 0..40 {
    now += tick * rng.below(3)
    if is_uneven and rng.below(3) == 0 { now += tick * rng.below(1000) / 1000 }
    device = plan.devices[rng.below(plan.devices.size)].name
    customer = plan.customers[rng.below(plan.customers.size)].name
    event: Event = match rng.below(8 + calmness) {
      0 => :open(device)
      1..=4 => :close(device)
      5 => :repair(customer)
      else => :call(customer)
    }

    if has_findings and rng.below(4) == 0 {
      events.push((now, if rng.below(5) < 3 { :failed(device) } else { :sound(device) }))
    } else {
      events.push((now, event))
    }
  }

  Storm { plan, policy, events, end: now + tick * rng.below(20) }
}

// Crews keep moving sections from one supply to another while the calls come in.
fn storm_of_transfers(seed: u64) -> Storm {
  var rng = random.new(seed)
  var plan = random_plan(edit rng)
  for n in 0..2 {
    (one, other) = (rng.choice(plan.devices), rng.choice(plan.devices))
    ends = (one?.ends.0 else continue, other?.ends.1 else continue)
    if ends.0 == ends.1 { continue }
    plan.devices.push(PlannedDevice { kind: :switch, name: "T{n}", ends, is_normally_open: true })
  }

  var open = plan.devices.filter(each => each.is_normally_open).map(each => each.name)
  var events = List<(Moment, Event)>(), now = Moment.epoch()
  ties = open.size
  for _ in 0..30 {
    now += 1m * rng.below(2)
    if rng.below(5) < 3 {
      events.push((now, :call(plan.customers[rng.below(plan.customers.size)].name)))
    } else if not open.is_empty() and open.size + rng.below(3) > ties + 1 - rng.below(2) {
      events.push((now, :close(open.remove(rng.below(open.size)))))
    } else {
      device = plan.devices[rng.below(plan.devices.size)].name
      open.push_unique(device)
      events.push((now, :open(device)))
    }
  }

  Storm { plan, policy: Policy {}, events, end: now + 1m }
}

// Someone near the end of a line calls while a tie is closed, and may later be split off from the
// incident that they began.
fn storm_with_a_split(seed: u64) -> Storm {
  var rng = random.new(seed)
  var plan = Plan { substations: ["s0", "south"] }
  for n in 1..=5 {
    plan.devices.push(town.device(Kind.all[rng.below(3)], "D{n}", "s{n - 1}", "s{n}"))
    for c in 0..3 {
      plan.customers.push(PlannedCustomer { name: "c{n}.{c}", section: "s{n}" })
    }
  }

  tie = town.device(:switch, "T", "south", "s{1 + rng.below(4)}")
  plan.devices.push(PlannedDevice { ..tie, is_normally_open: true })

  var events: List<Event> = [:close("T"), :call("c{4 + rng.below(2)}.0"), :open("T")]
  for n in 0..10 {
    events.push(:call("c{1 + rng.below(5 - n / 3)}.{rng.below(3)}"))
  }

  events.insert(4 + rng.below(5), :open("D{4 + rng.below(2)}"))

  timed = List.filled_by(events.size, step => (Moment.epoch() + 1m * step, events[step]))
  Storm { plan, policy: Policy {}, events: timed, end: Moment.epoch() + 1h }
}

// Has half of the callers tell of their neighbors, and asks for so many callers that it matters.
fn with_neighbors(storm: Storm, seed: u64) -> Storm {
  var rng = random.new(~seed)
  policy = Policy { ..storm.policy, customers_per_caller: 1 + rng.below(5) }
  events = storm.events.map(((at, event)) => {
    (at, if event is :call(name) and rng.below(2) == 0 { Event.neighbors(name) } else { event })
  })

  Storm { ..storm, policy, events }
}

fn any_storm(seed: u64, has_findings: Bool) -> Storm {
  storm = random_storm(seed, has_findings)
  if each(false, true) { with_neighbors(storm, seed) } else { storm }
}

fn caller_of(event: Event) -> Text? {
  if event is :call(name) | :neighbors(name) { name } else { none }
}

fn active_causes(summary: Summary) -> List<Cause> {
  summary.incidents.values().filter(each => each.status is :active).map(each => each.cause)
}

fn suspects(summary: Summary) -> Set<Text> {
  Set.of(active_causes(summary)
    .filter_map(cause => if cause is :suspected(name) { name } else { none }))
}

fn whole_seconds(at: Moment) -> Int { at.micros().floor_div(1_000_000) }

// Compares when each customer was out, and which incident each moment of that is under.
fn check_minutes(model: Model, summary: Summary) {
  var shares = Map<IncidentId, Int>()
  for customer in model.plan.customers {
    expected = model.spans(customer.name, summary.as_of)
    expect (summary.customers.get(customer.name)?.spans else []) == expected

    var total = 0
    for span in expected {
      seconds = whole_seconds(span.to) - whole_seconds(span.from)
      shares.get_or_insert(span.incident, 0) += seconds
      total += seconds
    }

    expect (summary.customers.get(customer.name)?.seconds() else 0) == total
  }

  expect summary.incident_seconds == shares
  expect summary.seconds() == shares.values().sum()
}

// Everyone who is out is in an active incident, whose device is what keeps power from them.
fn check_incidents(model: Model, summary: Summary) {
  plan = model.plan
  for customer in plan.customers {
    id = summary.customers.get(customer.name)?.incident
    expect id == model.steps[model.steps.size - 1].out.get(customer.name)
    incident = summary.incidents[id else continue]
    expect summary.customers[customer.name].has_called == model.calls.has(customer.name)
    expect incident.status == :active
    match incident.cause {
      :service(name) => expect name == customer.name and model.lone_callers.has(name)
      :suspected(name) | :opened(name) => {
        (first, second) = model.ends_of(name)
        area = reach(plan, [customer.section], model.breaks())
        expect area.has(first) != area.has(second)
        if powered(plan, model.open).has(customer.section) {
          expect supplied_through(plan, model.open, name).has(customer.section)
        }
      }
    }
  }

  // Closing the incidents' devices would give everyone power, and none of them could be left out.
  blamed = Set<Text>.of(active_causes(summary).filter_map(cause => match cause {
    :service(_) => none
    :suspected(name) | :opened(name) => name
  }))

  breaks = model.breaks().difference(blamed)
  expect powered(plan, breaks) == powered(plan, Set())
  for name in blamed { expect not supplied_through(plan, breaks, name).is_empty() }
}

// Looks only at what the history says of each blame, and not at the model's reasons for it.
fn check_blame(storm: Storm, model: Model, summary: Summary) {
  for id, incident in summary.incidents {
    for entry in incident.history {
      :blamed(device, calls) = entry.change else continue

      // The minutes start at the call that began the incident, whether or not it's named.
      began = model.steps[Int(id) - 1]
      expect caller_of(began.event) is some(first)
        and supplied_through(storm.plan, began.open, device).has(model.section_of(first))
      for _, customer in summary.customers {
        expect customer.spans.all(span => span.incident != id or span.from >= began.at)
      }

      expect Set.of(calls.map(call => call.customer)).size >= 2
      for call in calls {
        expect steps_of(storm, call).any(step => {
          supplied_through(storm.plan, model.steps[step].open, device)
            .has(model.section_of(call.customer))
        })
      }

      // No smaller outage explains them all, or for a switch or a breaker, all but one.
      is_fuse = storm.plan.devices.any(each => each.name == device and each.kind is :fuse)
      for smaller in storm.plan.devices {
        if smaller.name == device { continue }
        unexplained = calls.count(call => steps_of(storm, call).any(step => {
          area = supplied_through(storm.plan, model.steps[step].open, smaller.name)
          not area.has(model.section_of(call.customer))
            or not supplied_through(storm.plan, model.steps[step].open, device).has_all(area)
        }))

        expect unexplained >= if is_fuse { 1 } else { 2 }
      }
    }
  }
}

// There are several if the customer called more than once in that moment.
fn steps_of(storm: Storm, call: Call) -> List<Int> {
  List.filled_by(storm.events.size, step => step).filter(step => {
    (at, event) = storm.events[step]
    at == call.at and caller_of(event) == call.customer
  })
}

// Reads the histories as a dispatcher would, without the model. Every call is in one of them, and
// both sides of a split or a merge tell of it.
fn check_histories(storm: Storm, summary: Summary) {
  var calls = List<(Moment, Event)>()
  for id, incident in summary.incidents {
    expect incident.history[0].at == incident.since
    expect incident.history.map(entry => entry.at).is_sorted()
    for entry in incident.history {
      if entry.change is :called(name) { calls.push((entry.at, :call(name))) }
      if entry.change is :called_with_neighbors(name) { calls.push((entry.at, :neighbors(name))) }
      (other, change) = other_side(id, entry.change) else continue
      history = summary.incidents[other].history

      // A part that an earlier call began is split off by the failure that explains it.
      if change is :split_from(_, device) and history[0].change is :began(:service(_)) {
        expect history.has(Entry { ..entry, change: :found_failed(device) })
      } else {
        expect history.has(Entry { ..entry, change })
      }
    }
  }

  reported = storm.events.filter(((_, event)) => caller_of(event) is not none)
  expect calls.map(call => "{call}").sorted() == reported.map(call => "{call}").sorted()
}

fn other_side(id: IncidentId, change: Change) -> (IncidentId, Change)? {
  match change {
    :split_from(parent, device) => (parent, :split_off(id, device))
    :split_off(part, device) => (part, :split_from(id, device))
    :merged_into(survivor) => (survivor, :absorbed(id))
    :absorbed(other) => (other, :merged_into(id))
    :began(_)
      | :called(_)
      | :called_with_neighbors(_)
      | :blamed(_, _)
      | :confirmed(_)
      | :found_failed(_)
      | :restored => none
  }
}

fn check_off_normal(model: Model, summary: Summary) {
  var expected = Map<Text, Position>()
  for device in model.plan.devices {
    is_open = model.open.has(device.name)
    if is_open != device.is_normally_open {
      expected[device.name] = if is_open { :open } else { :closed }
    }

    if is_open and not model.is_left_open(device.name) { expected[device.name] = :presumed_open }
    if model.suspects.has(device.name) { expected[device.name] = :suspected }
  }

  expect summary.off_normal == expected

  // Whatever the model makes of it, a device is shown as open just if a crew last said that it is.
  for device in model.plan.devices {
    is_shown_open = match summary.off_normal.get(device.name) {
      some(position) => position is :open
      none => device.is_normally_open
    }

    expect is_shown_open == model.is_left_open(device.name)
  }
}

fn check_nothing_is_lost(before: Summary, after: Summary) {
  for id, earlier in before.incidents {
    later = after.incidents[id]
    expect later.history.first_items(earlier.history.size) == earlier.history
    if earlier.status is not :active {
      expect later == Incident { ..earlier, history: later.history }
      for added in later.history[earlier.history.size..] {
        expect added.change is :called(_) | :called_with_neighbors(_)
          and earlier.history.has(Entry { ..added, change: :restored })
      }
    }

    expect (after.incident_seconds.get(id) else 0) >= (before.incident_seconds.get(id) else 0)
  }
}

fn check_storm(storm: Storm) -> Summary {
  Storm { plan, policy, events, end } = storm
  var tracker = Tracker(Network(plan), policy), before = tracker.summary(end)
  var model = Model(plan, policy)
  for (at, event) in events {
    number = tracker.report(at, event)
    after = tracker.summary(at)
    if event is :close(tie) {
      fed_around =
        suspects(before).difference(suspects(after)).keys().first_where(name => name != tie)
      if fed_around is some(name) {
        // It would otherwise be in a loop, or else it had no supply to pass on.
        expect supplied_through(plan, model.open.difference(Set.of([tie])), name).is_empty()
          or supplied_through(plan, model.open, name).is_empty()
      }
    }

    expect after.outcomes[number] == model.apply(at, event)
    expect suspects(after) == Set.of(model.suspects.keys())
    expect after.incidents == model.incidents
    check_off_normal(model, after)
    check_incidents(model, after)
    check_minutes(model, after)
    if after.outcomes[number] is not :cleared { check_nothing_is_lost(before, after) }
    before = after
  }

  summary = tracker.summary(end)
  check_minutes(model, summary)
  check_blame(storm, model, summary)
  check_histories(storm, summary)
  summary
}

// Checks the same 300 storms on every run, and returns all that happened in them, so that a test
// can tell that they reached the rules that it's about.
fn check_fixed_storms(storm_for: fn(u64) -> Storm) -> (List<Change>, List<board.Outcome>) {
  var changes = List<Change>(), outcomes = List<board.Outcome>()
  for seed in 0..300 {
    summary = check_storm(storm_for(u64(seed)))
    for _, each in summary.incidents { changes.append(each.history.map(entry => entry.change)) }
    outcomes.append(summary.outcomes.values())
  }

  (changes, outcomes)
}

test "a storm agrees with the model" (seed: u64) {
  _ = check_storm(any_storm(seed, each(false, true)))
}

test "fixed storms agree with the model, and between them blame, split and merge" {
  set_time_limit(120s)
  (changes, outcomes) = check_fixed_storms(seed => random_storm(seed, has_findings: false))
  expect changes.count(change => change is :blamed(_, _)) > 300
  expect changes.count(change => change is :split_off(_, _)) > 100
  expect changes.count(change => change is :absorbed(_)) > 300
  expect changes.count(change => change is :confirmed(_)) > 20
  expect outcomes.count(outcome => outcome is :opened_loop) > 100
}

test "fixed storms with findings agree with the model" {
  set_time_limit(120s)
  (changes, outcomes) = check_fixed_storms(seed => random_storm(seed, has_findings: true))
  expect changes.count(change => change is :found_failed(_)) > 200
  expect changes.count(change => change is :blamed(_, _)) > 100
  expect outcomes.count(outcome => outcome is :cleared) > 500
}

test "fixed storms agree with the model when calls about the neighbors change the minutes" {
  set_time_limit(120s)
  var changed = 0
  for seed in 0..300 {
    storm = with_neighbors(random_storm(u64(seed), has_findings: seed % 2 == 0), u64(seed))
    summary = check_storm(storm)
    if summary.customers != summary_of(with_plain_calls(storm)).customers { changed += 1 }
  }

  expect changed > 30
}

test "a storm of transfers agrees with the model" (seed: u64) {
  storm = storm_of_transfers(seed)
  _ = check_storm(if each(false, true) { with_neighbors(storm, seed) } else { storm })
}

test "fixed storms of transfers agree with the model" {
  set_time_limit(120s)
  (changes, outcomes) = check_fixed_storms(storm_of_transfers)
  expect changes.count(change => change is :blamed(_, _)) > 300
  expect outcomes.count(outcome => outcome is :opened_loop) > 300
}

test "fixed storms that split a first caller off agree with the model" {
  set_time_limit(120s)
  _ = check_fixed_storms(storm_with_a_split)
}

fn with_plain_calls(storm: Storm) -> Storm {
  events = storm.events.map(((at, event)) => {
    (at, if event is :neighbors(name) { Event.call(name) } else { event })
  })

  Storm { ..storm, events }
}

fn summary_of(storm: Storm) -> Summary {
  var tracker = Tracker(Network(storm.plan), storm.policy)
  for (at, event) in storm.events { _ = tracker.report(at, event) }
  tracker.summary(storm.end)
}

test "one stray caller never gets a switch or a breaker blamed" (seed: u64) {
  Storm { plan, policy, events, .. } = any_storm(seed, each(false, true))
  var tracker = Tracker(Network(plan), policy)
  section_of = Map.of(plan.customers, customer => (customer.name, customer.section))
  for (at, event) in events {
    before = tracker.summary(at)
    _ = tracker.report(at, event)
    if caller_of(event) is none { continue }
    open = open_devices(plan, before)
    for id, incident in tracker.summary(at).incidents {
      for entry in incident.history[(before.incidents.get(id)?.history.size else 0)..] {
        :blamed(blamed, calls) = entry.change else continue
        if plan.devices.any(device => device.name == blamed and device.kind is :fuse) { continue }

        // One customer's service is a smaller outage too.
        expect calls.size >= 3
        area = supplied_through(plan, open, blamed)
        for device in plan.devices {
          smaller = supplied_through(plan, open, device.name)
          if smaller.size == area.size or not area.has_all(smaller) { continue }
          expect calls.count(call => not smaller.has(section_of[call.customer])) >= 2
        }
      }
    }
  }
}

test "a device found sound is never blamed in the time that the finding covers" (seed: u64) {
  Storm { plan, policy, events, end } = any_storm(seed, each(false, true))
  var tracker = Tracker(Network(plan), policy)
  for (at, event) in events { _ = tracker.report(at, event) }

  // Each finding arrives after the whole storm.
  for device in plan.devices.map(each => each.name) {
    switching: List<Event> = [:open(device), :failed(device), :close(device)]
    for until in [events[events.size / 2].0, end] {
      var told = copy tracker
      _ = told.report(until, :sound(device))
      last = events.last_where(((at, event)) => at <= until and switching.has(event))
      for _, incident in told.summary(end).incidents {
        for entry in incident.history {
          if entry.change is :blamed(blamed, _) and blamed == device {
            expect entry.at > until or (last is some((switched, _)) and entry.at <= switched)
          }
        }
      }
    }
  }
}

test "a failure only explains the calls of those whom its device supplied" (seed: u64) {
  Storm { plan, policy, events, .. } = any_storm(seed, has_findings: true)
  var tracker = Tracker(Network(plan), policy)
  var called_at = Map<Text, Int>(), open_at = List<Set<Text>>()
  for step, (at, event) in events {
    before = tracker.summary(at)
    open_at.push(open_devices(plan, before))
    if caller_of(event) is some(name) and before.customers.get(name)?.has_called != true {
      called_at[name] = step
    }

    _ = tracker.report(at, event)
    :failed(device) = event else continue
    after = tracker.summary(at)
    for customer in plan.customers {
      was = before.customers.get(customer.name) else continue
      id = was.incident else continue
      guess = before.incidents[id].cause
      is_explained = guess != :suspected(device) and not active_causes(after).has(guess)

      // A call from before the incident began was about some other outage.
      if is_explained and was.has_called and called_at[customer.name] + 1 >= Int(id) {
        open = open_at[called_at[customer.name]]
        expect supplied_through(plan, open, device).has(customer.section)
      }
    }
  }
}

fn open_devices(plan: Plan, summary: Summary) -> Set<Text> {
  open = plan.devices.filter(device => match summary.off_normal.get(device.name) {
    some(position) => position is :open | :presumed_open
    none => device.is_normally_open
  })

  Set.of(open.map(device => device.name))
}

test "the dispatcher is told of every loop, however it came about" (seed: u64) {
  Storm { plan, policy, events, .. } = any_storm(seed, each(false, true))
  var tracker = Tracker(Network(plan), policy), lines = List<EventLine>()
  for (at, event) in events {
    lines.push(EventLine { line: tracker.report(at, event), at, event })
    summary = tracker.summary(at)
    told = render(summary, lines).count("a loop")
    opened = summary.outcomes.count((_, outcome) => outcome is :opened_loop)
    expect told - opened == count_loops(plan, open_devices(plan, summary))
  }
}

test "a call at the time of its caller's restoration only adds to a history" (seed: u64) {
  Storm { plan, policy, events, end } = any_storm(seed, each(false, true))
  var tracker = Tracker(Network(plan), policy), last_in = Map<Text, (Moment, IncidentId)>()
  for (at, event) in events {
    for name, customer in tracker.summary(at).customers {
      if customer.incident is some(id) { last_in[name] = (at, id) }
    }

    number = tracker.report(at, event)
    without_call = tracker.summary(end)

    // Those whose outage is undone weren't restored, since they were never out.
    if without_call.outcomes[number] is :cleared { last_in = Map() }
    for name, (until, id) in last_in {
      if until != at or without_call.customers.get(name)?.incident is not none { continue }
      calls: List<(Event, Change)> = [
        (:call(name), :called(name)),
        (:neighbors(name), :called_with_neighbors(name)),
      ]
      for (call, change) in calls {
        var with_call = copy tracker, expected = copy without_call
        expected.outcomes[with_call.report(at, call)] = :incident(id)
        expected.incidents[id].history.push(Entry { at, change })
        expect with_call.summary(end) == expected
      }
    }
  }
}

test "a device is only blamed for calls since a crew last reported it closed or sound" (seed: u64) {
  Storm { plan, policy, events, .. } = any_storm(seed, each(false, true))
  var tracker = Tracker(Network(plan), policy)
  for step, (at, event) in events {
    before = tracker.summary(at)
    number = tracker.report(at, event)
    after = tracker.summary(at)
    if after.outcomes[number] is :cleared { continue }  // It rewrites the past, and adds nothing.
    for id, incident in after.incidents {
      for entry in incident.history[(before.incidents.get(id)?.history.size else 0)..] {
        :blamed(device, calls) = entry.change else continue
        clearing: List<Event> = [:close(device), :sound(device)]
        last_close = events[..step].find_last_where(((_, each)) => clearing.has(each)) else 0
        for call in calls {
          expect events[last_close..=step].any(
            ((time, each)) => time == call.at and caller_of(each) == call.customer
          )
        }

        expect Int(id) > last_close  // The minutes are backdated to the report that began it.
      }
    }
  }
}

test "the order that reports arrive in doesn't matter" (seed: u64, shuffle: u64) {
  storm = any_storm(seed, each(false, true))
  var on_time = Tracker(Network(storm.plan), storm.policy), late = copy on_time

  // The reports of one moment stay in order, since that's all there is to order them by.
  var rng = random.new(shuffle)
  delays = Map.of(storm.events, ((at, _)) => (at, rng.below(1000)))
  arrivals =
    List.filled_by(storm.events.size, step => step).sorted_by(step => delays[storm.events[step].0])
  var on_time_numbers = Map<Int, Int>()
  for step in arrivals {
    (at, event) = storm.events[step]
    on_time_numbers[late.report(at, event)] = step + 1
  }

  // `late` has heard the whole storm, so this also checks that it leaves out what's still to come.
  for step, (at, event) in storm.events {
    _ = on_time.report(at, event)
    next = storm.events.get(step + 1)?.0 else (storm.end + 1s)
    if next == at { continue }
    for as_of in [at, next - 1us] {
      actual = renumbered(late.summary(as_of), on_time_numbers)
      expected = on_time.summary(as_of)
      expect actual == expected and actual.incidents.keys() == expected.incidents.keys()
    }
  }
}

test "the order of a device's ends doesn't matter" (seed: u64, flips: u64) {
  storm = if each(false, true) {
    storm_of_transfers(seed)
  } else {
    any_storm(seed, has_findings: true)
  }

  var rng = random.new(flips), flipped = copy storm
  for edit device in flipped.plan.devices {
    if rng.below(4) > 0 { device.ends = (device.ends.1, device.ends.0) }
  }

  // A loop is told of from one end or the other.
  expected = summary_of(storm)
  actual = summary_of(flipped)
  expect Summary { ..actual, normal_loops: expected.normal_loops } == expected
  expect actual.normal_loops.map(names => names.sorted())
    == expected.normal_loops.map(names => names.sorted())
}

// Returns the summary as it would be if the reports had other numbers.
fn renumbered(summary: Summary, numbers: Map<Int, Int>) -> Summary {
  ids = Map.of_pairs(numbers.map((from, to) => (IncidentId(from), IncidentId(to))))
  var renamed = Summary { ..summary, incidents: Map(), incident_seconds: Map(), outcomes: Map() }
  for id, seconds in summary.incident_seconds { renamed.incident_seconds[ids[id]] = seconds }
  for number, outcome in summary.outcomes {
    renamed.outcomes[numbers[number]] = if outcome is :incident(id) {
      :incident(ids[id])
    } else {
      outcome
    }
  }

  for id, incident in summary.incidents {
    renamed.incidents[ids[id]] = Incident {
      ..incident,
      status: if incident.status is :merged(into) { :merged(ids[into]) } else { incident.status },
      history: incident.history.map(entry => Entry {
        ..entry,
        change: renumbered_change(entry.change, ids),
      }),
    }
  }

  for name, customer in summary.customers {
    renamed.customers[name] = Interrupted {
      ..customer,
      spans: customer.spans.map(span => Span { ..span, incident: ids[span.incident] }),
      incident: customer.incident.map(id => ids[id]),
    }
  }

  renamed
}

fn renumbered_change(change: Change, ids: Map<IncidentId, IncidentId>) -> Change {
  match change {
    :split_from(parent, device) => :split_from(ids[parent], device)
    :split_off(part, device) => :split_off(ids[part], device)
    :merged_into(survivor) => :merged_into(ids[survivor])
    :absorbed(other) => :absorbed(ids[other])
    :began(_)
      | :called(_)
      | :called_with_neighbors(_)
      | :blamed(_, _)
      | :confirmed(_)
      | :found_failed(_)
      | :restored => change
  }
}
