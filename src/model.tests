// A slow model of the rules, which asks of every section whether it's joined to a substation. It
// knows nothing of feeds, areas or accounts. storms.tests compares the library with it.
import ./board { Outcome }
import ./evidence { Policy }
import ./incident { Call, Cause, Change, Entry, Incident }
import ./ledger { IncidentId, Span }
import ../network { Plan }
import ../outages { Event }

// A step is a position in the list of events, which are given in the order that they happened.
pub data Model {
  plan: Plan,
  policy: Policy,
  open: Set<Text>,
  suspects: Map<Text, Int> = Map(),  // Each with the step of its first call.
  lone_callers: Set<Text> = Set(),
  outages: List<Outage> = [],
  incidents: Map<IncidentId, Incident> = Map(),
  calls: Map<Text, Int> = Map(),
  last_attended: Map<Text, Int> = Map(),  // When each device was last switched, or found closed.
  // Those who have been out at any point in the current moment, each with their latest incident.
  out_this_moment: Map<Text, IncidentId> = Map(),
  steps: List<Step> = [],
  // Each device that was found sound, with each step that the finding covers.
  covered: Set<(Text, Int)> = Set(),
}

// How things stood after an event. `out` has the incident that each customer is counted under.
pub data Step { at: Moment, event: Event, open: Set<Text>, out: Map<Text, IncidentId> }

// A dark area, which is all that's joined to the end of its device that's `inside`.
pub data Outage { incident: IncidentId, device: Text, inside: Text, outside: Text }

data Guess { since: Int, device: Text?, section: Text, callers: List<Text> }

// Returns the sections that can be reached without crossing any of these devices.
pub fn reach(plan: Plan, starts: [Text], breaks: Set<Text>) -> Set<Text> {
  var found = Set.of(starts), size = 0
  while found.size > size {
    size = found.size
    for device in plan.devices {
      (first, second) = device.ends
      if not breaks.has(device.name) and (found.has(first) or found.has(second)) {
        found.extend([first, second])
      }
    }
  }

  found
}

pub fn powered(plan: Plan, breaks: Set<Text>) -> Set<Text> { reach(plan, plan.substations, breaks) }

// Returns the sections that would lose power if the device failed.
pub fn supplied_through(plan: Plan, breaks: Set<Text>, device: Text) -> Set<Text> {
  powered(plan, breaks).difference(powered(plan, breaks.union(Set.of([device]))))
}

// Counts the closed devices that could be opened, one after another, without parting any section
// from another or from its supply.
pub fn count_loops(plan: Plan, open: Set<Text>) -> Int {
  var breaks = open
  for device in plan.devices {
    without = breaks.union(Set.of([device.name]))
    (first, second) = device.ends
    if reach(plan, [first], without).has(second)
        or powered(plan, without).has_all(Set.of([first, second])) {
      breaks = without
    }
  }

  breaks.size - open.size
}

pub fn Model.new(plan: Plan, policy: Policy) -> Model {
  open = Set.of(plan.devices.filter(each => each.is_normally_open).map(each => each.name))
  Model { plan, policy, open }
}

pub fn Model.breaks(self) -> Set<Text> { @open.union(Set.of(@suspects.keys())) }

pub fn Model.section_of(self, name: Text) -> Text {
  (@plan.customers.first_where(customer => customer.name == name) else panic("no {name}")).section
}

fn Model.customers_in(self, sections: Set<Text>) -> List<Text> {
  @plan.customers.filter(each => sections.has(each.section)).map(each => each.name)
}

fn Model.out(self) -> Set<Text> {
  everyone = Set.of(@plan.customers.map(customer => customer.name))
  everyone.difference(Set.of(@customers_in(powered(@plan, @breaks())))).union(@lone_callers)
}

// Events are reported in order, so an incident's number comes from the step that began it.
fn begun_at(step: Int) -> IncidentId { IncidentId(step + 1) }

pub fn Model.ends_of(self, name: Text) -> (Text, Text) {
  (@plan.devices.first_where(device => device.name == name) else panic("no {name}")).ends
}

fn Model.outage_at(self, section: Text) -> Outage? {
  area = reach(@plan, [section], @breaks())
  try @outages.first_where(outage => area.has(outage.inside))
}

fn Model.outage_of(self, device: Text) -> Outage {
  @outages.first_where(outage => outage.device == device) else panic("{device} has no outage")
}

// Returns the incident that's nearest to a customer who is out.
fn Model.incident_of(self, name: Text) -> IncidentId {
  if @lone_callers.has(name) { return begun_at(@calls[name]) }
  (@outage_at(@section_of(name)) else panic("{name} is in no outage")).incident
}

// When a device is found sound, the model starts again, and doesn't blame it this time.
pub fn Model.apply(edit self, at: Moment, event: Event) -> Outcome {
  if event is :sound(device) and not @is_left_open(device) {
    var corrected = Model { ..Model(@plan, @policy), covered: @covered }
    for step in (@last_switching(device) else 0)..@steps.size {
      corrected.covered.add((device, step))
    }

    for step in @steps { _ = corrected.take_step(step.at, step.event) }
    self = corrected
  }

  @take_step(at, event)
}

fn Model.last_switching(self, device: Text) -> Int? {
  switching: List<Event> = [:open(device), :failed(device), :close(device)]
  try @steps.find_last_where(step => switching.has(step.event))
}

// The device is open by a crew's report or in its normal position, and wasn't just fed around.
pub fn Model.is_left_open(self, device: Text) -> Bool {
  step = @last_switching(device) else return Model(@plan, @policy).open.has(device)
  @steps[step].event is not :close(_)
}

fn Model.take_step(edit self, at: Moment, event: Event) -> Outcome {
  if @steps.last() is some(last) {
    if last.at != at { @out_this_moment = Map() }
    for name, id in last.out { @out_this_moment[name] = id }
  }

  now = @steps.size
  @steps.push(Step { at, event, open: @open, out: Map() })
  outcome = match event {
    :call(name) => @call(name, :called(name))
    :neighbors(name) => @call(name, :called_with_neighbors(name))
    :repair(name) => @repair(name)
    :open(name) => @open_device(name)
    :close(name) => @close_device(name)
    :failed(name) => @apply_failed(name)
    :sound(name) => @apply_sound(name)
  }

  out = @out()
  @calls.retain((name, _) => out.has(name))
  @steps[now].open = @open
  @steps[now].out = Map.of(out.keys(), name => (name, @incident_of(name)))
  outcome
}

fn Model.now(self) -> Int { @steps.size - 1 }

fn Model.begin(edit self, cause: Cause, first: Change) -> IncidentId {
  id = begun_at(@now())
  @incidents[id] = Incident { cause, since: @steps[@now()].at }
  @note(id, first)
  id
}

fn Model.note(edit self, id: IncidentId, change: Change) {
  @incidents[id].history.push(Entry { at: @steps[@now()].at, change })
}

// Merges an incident into another, or with none, restores it.
fn Model.end(edit self, id: IncidentId, into: IncidentId?) {
  if into is some(survivor) {
    @incidents[id].status = :merged(survivor)
    @note(id, :merged_into(survivor))
    @note(survivor, :absorbed(id))
  } else {
    @incidents[id].status = :restored
    @note(id, :restored)
  }
}

fn Model.call(edit self, name: Text, line: Change) -> Outcome {
  if not @out().has(name) {
    at = @steps[@now()].at
    just_ended =
      @out_this_moment.get(name) else @spans(name, at).first_where(span => span.to == at)?.incident
    if just_ended is some(ended) {
      @note(ended, line)
      return :incident(ended)
    }

    @lone_callers.add(name)
    _ = @begin(:service(name), :began(:service(name)))
  }

  is_new = not @calls.has(name)
  if is_new { @calls[name] = @now() }
  id = @incident_of(name)
  @note(id, line)
  if is_new { @infer(name) }
  :incident(id)
}

fn Model.repair(edit self, name: Text) -> Outcome {
  if not @lone_callers.has(name) { return :no_change }
  id = @incident_of(name)
  @end(id, none)
  @lone_callers.retain(each => each != name)
  @calls.retain((each, _) => each != name)
  :incident(id)
}

fn Model.open_device(edit self, device: Text) -> Outcome {
  if @open.has(device) { return :no_change }
  was_suspected = @suspects.has(device)
  (first, second) = @ends_of(device)
  parent = @outage_at(first)?.incident
  @switch(device, is_open: true)
  if was_suspected {
    confirmed = @outage_of(device).incident
    @incidents[confirmed].cause = :opened(device)
    @note(confirmed, :confirmed(device))
    return :incident(confirmed)
  }

  // An end is cut off if it has no power, and is no longer in the outage that it was in.
  live = powered(@plan, @breaks())
  for (inside, outside) in [(first, second), (second, first)] {
    if live.has(inside) or @outage_at(inside) is not none { continue }
    cause = Cause.opened(device)
    id = @begin(
      cause,
      if parent is some(whole) { :split_from(whole, device) } else { :began(cause) },
    )
    if parent is some(whole) { @note(whole, :split_off(id, device)) }
    @outages.push(Outage { incident: id, device, inside, outside })
    return :incident(id)
  }

  :opened_loop
}

fn Model.apply_failed(edit self, device: Text) -> Outcome {
  if @breaks().has(device) { return @open_device(device) }
  (first, second) = @ends_of(device)
  parent = @outage_at(first)?.incident

  // A plain `open` shows what's behind the device, unless it's in a loop.
  var opened = copy self
  if opened.open_device(device) is :opened_loop { return @open_device(device) }
  outage = opened.outage_of(device)
  behind = reach(@plan, [outage.inside], opened.breaks())
  qualified = @guesses().filter(guess => behind.has(guess.section) and @may_explain(device, guess))
  newest = qualified.map(guess => @steps[guess.since].at).max() else return @open_device(device)
  explained = qualified.filter(guess => @steps[guess.since].at + @policy.window >= newest)
  id = begun_at(@combine(device, explained))
  @incidents[id].cause = :opened(device)
  @note(id, :found_failed(device))
  if parent is some(whole) { @note(whole, :split_off(id, device)) }
  @switch(device, is_open: true)
  @outages.push(Outage { ..outage, incident: id })
  :incident(id)
}

fn Model.first_caller(self, guess: Guess) -> Text {
  :call(name) | :neighbors(name) =
    @steps[guess.since].event else panic("a guess begins with a call")
  name
}

fn Model.apply_sound(edit self, device: Text) -> Outcome {
  if @is_left_open(device) { return :no_change }
  @last_attended[device] = @now()
  :cleared
}

fn Model.close_device(edit self, device: Text) -> Outcome {
  @last_attended[device] = @now()
  if not @breaks().has(device) { return :no_change }
  (first, second) = @ends_of(device)
  ended = @outage_ended_by(device, @outage_at(first), @outage_at(second))
  @switch(device, is_open: false)
  outage = ended else return :made_loop

  // A suspected device that's fed around is taken to be open.
  if @suspects.has(outage.device) { @switch(outage.device, is_open: true) }
  @outages.retain(each => each != outage)
  @end(outage.incident, @outage_at(first)?.incident)
  :incident(outage.incident)
}

// Chooses between the outages at the two ends of a device that's about to be closed.
fn Model.outage_ended_by(self, device: Text, at_first: Outage?, at_second: Outage?) -> Outage? {
  if at_first == at_second { return none }
  first = at_first else return at_second
  second = at_second else return first
  if first.device == device or @outages_above(first).has(second) { return first }
  if second.device == device or @outages_above(second).has(first) { return second }
  if @claim_to_blame(first) == @claim_to_blame(second) {
    return if Int(first.incident) < Int(second.incident) { second } else { first }
  }

  if @claim_to_blame(second) > @claim_to_blame(first) { first } else { second }
}

fn Model.outages_above(self, outage: Outage) -> List<Outage> {
  next = @outage_at(outage.outside) else return []
  @outages_above(next) + [next]
}

// A suspect beats an open device, and all the more if no open one is between it and a substation.
fn Model.claim_to_blame(self, outage: Outage) -> (Bool, Bool) {
  is_suspected = @suspects.has(outage.device)
  (is_suspected, is_suspected and @outages_above(outage).all(above => not @open.has(above.device)))
}

fn Model.switch(edit self, device: Text, is_open: Bool) {
  if is_open { @open.add(device) } else { @open.retain(each => each != device) }
  @suspects.retain((each, _) => each != device)
  @last_attended[device] = @now()
}

// A suspected device's guess has the section that's just upstream of it.
fn Model.guesses(self) -> List<Guess> {
  var guesses = @lone_callers.map(name => {
    Guess { since: @calls[name], device: none, section: @section_of(name), callers: [name] }
  })

  for device in @plan.devices {
    since = @suspects.get(device.name) else continue
    outage = @outage_of(device.name)
    callers = @customers_in(reach(@plan, [outage.inside], @breaks()))
      .filter(name => (@calls.get(name) else -1) >= since and not @lone_callers.has(name))
    guesses.push(Guess { since, device: device.name, section: outage.outside, callers })
  }

  guesses
}

// Returns the guesses that are in a section with power, or one device away from one.
fn Model.recent_guesses(self) -> List<Guess> {
  live = powered(@plan, @breaks())
  @guesses().filter(guess => {
    age = @steps[@now()].at - @steps[guess.since].at
    live.has(guess.section) and not guess.callers.is_empty() and age <= @policy.window
  })
}

fn Model.infer(edit self, caller: Text) {
  guesses = @recent_guesses()
  own = guesses.first_where(guess => guess.callers.has(caller)) else return
  areas = @plan.devices.map(device => (device, supplied_through(@plan, @breaks(), device.name)))
  for (device, area) in areas.sorted_by(((_, each)) => -each.size) {
    if not area.has(own.section) or @covered.has((device.name, @now())) { continue }
    evidence = guesses.filter(guess => area.has(guess.section) and @may_explain(device.name, guess))

    // The callers whom each smaller outage would explain.
    var explained = evidence.map(guess => guess.callers)
    for (_, smaller) in areas {
      if smaller.size == area.size or not area.has_all(smaller) { continue }
      within = evidence.filter(guess => smaller.has(guess.section))
      explained.push(within.flat_map(guess => guess.callers))
    }

    callers = evidence.flat_map(guess => guess.callers)
    for smaller in @plan.devices {
      explained.push(callers.filter(name => @lay_between(smaller.name, device.name, name)))
    }

    has_one_stray = explained.any(names => names.size + 1 == callers.size)
    if has_one_stray and device.kind is not :fuse { continue }

    others = @count_of(callers) - (explained.map(names => @count_of(names)).max() else 0)
    if others >= (if device.kind is :fuse { 1 } else { 2 })
        and others * @policy.customers_per_caller >= @customers_in(area).size {
      return @blame(device.name, evidence)
    }
  }
}

// When the customer called, one device was their sole supply, and the other was that one's.
fn Model.lay_between(self, smaller: Text, larger: Text, customer: Text) -> Bool {
  open = @steps[@calls[customer]].open
  (first, second) = @ends_of(smaller)
  @supplied(smaller, customer, @calls[customer])
    and supplied_through(@plan, open, larger).has_all(Set.of([first, second]))
}

// A caller counts as two if the call that's kept for them told of their neighbors.
fn Model.count_of(self, callers: [Text]) -> Int {
  callers.size + callers.count(name => @steps[@calls[name]].event is :neighbors(_))
}

fn Model.may_explain(self, device: Text, guess: Guess) -> Bool {
  guess.since > (@last_attended.get(device) else -1)
    and @supplied(device, @first_caller(guess), guess.since)
    and guess.callers.all(name => @supplied(device, name, @calls[name]))
}

fn Model.supplied(self, device: Text, customer: Text, step: Int) -> Bool {
  supplied_through(@plan, @steps[step].open, device).has(@section_of(customer))
}

// Merges guesses into the oldest, and counts the device's customers from the step that began it,
// which it returns.
fn Model.combine(edit self, device: Text, evidence: [Guess]) -> Int {
  for guess in evidence {
    @suspects.retain((name, _) => name != guess.device)
    @outages.retain(outage => outage.device != guess.device)
    @lone_callers.retain(name => not guess.callers.has(name))
  }

  since = evidence.map(guess => guess.since).min() else panic("there's evidence")
  id = begun_at(since)
  for guess in evidence.sorted_by(each => each.since)[1..] { @end(begun_at(guess.since), id) }

  // Time that's counted already stays where it is.
  for step in since..@now() {
    for name in @customers_in(supplied_through(@plan, @steps[step].open, device)) {
      if not @steps[step].out.has(name) { @steps[step].out[name] = id }
    }
  }

  since
}

fn Model.blame(edit self, device: Text, evidence: [Guess]) {
  since = @combine(device, evidence)
  id = begun_at(since)
  callers = evidence.flat_map(guess => guess.callers).sorted_by(name => @calls[name])
  calls = callers.map(name => Call { customer: name, at: @steps[@calls[name]].at })
  @incidents[id].cause = :suspected(device)
  @note(id, :blamed(device, calls))

  @suspects[device] = since
  (first, second) = @ends_of(device)
  (inside, outside) = if powered(@plan, @breaks()).has(first) {
    (second, first)
  } else {
    (first, second)
  }

  @outages.push(Outage { incident: id, device, inside, outside })
}

// Returns the times before `end` at which a customer had no power, each as long as it can be.
pub fn Model.spans(self, name: Text, end: Moment) -> List<Span> {
  var spans = List<Span>()
  for index, step in @steps {
    incident = step.out.get(name) else continue
    to = @steps.get(index + 1)?.at else end
    if step.at == to { continue }
    if spans.last() is some(last) and last.to == step.at and last.incident == incident {
      spans[spans.size - 1] = Span { ..last, to }
    } else {
      spans.push(Span { from: step.at, to, incident })
    }
  }

  spans
}
