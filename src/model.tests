// A slow model of the rules, which asks of every section whether it's joined to a substation. It
// knows nothing of feeds, areas or accounts. storms.tests compares the library with it.
import ./evidence { Policy }
import ./network { Plan }
import ./outages { Event }

// A step is a position in the list of events, which are given in the order that they happened.
pub data Model {
  plan: Plan,
  policy: Policy,
  open: Set<Text>,
  suspects: Map<Text, Int> = Map(),  // Each with the step of its first call.
  lone_callers: Set<Text> = Set(),
  calls: Map<Text, Int> = Map(),
  last_switched: Map<Text, Int> = Map(),
  steps: List<Step> = [],
}

// How things stood after an event.
pub data Step { at: Moment, open: Set<Text>, out: Set<Text> }

data Guess { since: Int, device: Text?, section: Text, callers: List<Text> }

// Returns the sections that can be reached without crossing any of these devices.
pub fn reach(plan: Plan, starts: [Text], breaks: Set<Text>) -> Set<Text> {
  var found = Set.of(starts), size = 0
  while found.size > size {
    size = found.size
    for device in plan.devices {
      (first, second) = device.ends
      if not breaks.has(device.name) and (found.has(first) or found.has(second)) {
        found.extend([first, second])
      }
    }
  }

  found
}

pub fn powered(plan: Plan, breaks: Set<Text>) -> Set<Text> { reach(plan, plan.substations, breaks) }

// Returns the sections that would lose power if the device failed.
pub fn supplied_through(plan: Plan, breaks: Set<Text>, device: Text) -> Set<Text> {
  powered(plan, breaks).difference(powered(plan, breaks.union(Set.of([device]))))
}

pub fn Model.breaks(self) -> Set<Text> { @open.union(Set.of(@suspects.keys())) }

pub fn Model.section_of(self, name: Text) -> Text {
  (@plan.customers.first_where(customer => customer.name == name) else panic("no {name}")).section
}

fn Model.customers_in(self, sections: Set<Text>) -> List<Text> {
  @plan.customers.filter(each => sections.has(each.section)).map(each => each.name)
}

fn Model.out(self) -> Set<Text> {
  everyone = Set.of(@plan.customers.map(customer => customer.name))
  everyone.difference(Set.of(@customers_in(powered(@plan, @breaks())))).union(@lone_callers)
}

// Where closing a tie feeds around suspected devices, the rules leave a choice of which one is
// taken to be open. So the library's choice is passed in, as `fed_around`.
pub fn Model.apply(edit self, at: Moment, event: Event, fed_around: Text?) {
  now = @steps.size
  var is_new_call = false
  match event {
    :call(name) => {
      if not @out().has(name) { @lone_callers.add(name) }
      is_new_call = not @calls.has(name)
      if is_new_call { @calls[name] = now }
    }
    :repair(name) => if @lone_callers.has(name) {
      @lone_callers.retain(each => each != name)
      @calls.retain((each, _) => each != name)
    }
    :open(name) => if not @open.has(name) { @switch(name, is_open: true) }
    :close(name) => if @breaks().has(name) { @switch(name, is_open: false) }
  }

  if fed_around is some(name) { @switch(name, is_open: true) }
  @steps.push(Step { at, open: @open, out: Set() })
  if is_new_call and event is :call(caller) { @infer(caller) }
  out = @out()
  @calls.retain((name, _) => out.has(name))
  @steps[now].out = out
}

fn Model.switch(edit self, device: Text, is_open: Bool) {
  if is_open { @open.add(device) } else { @open.retain(each => each != device) }
  @suspects.retain((each, _) => each != device)
  @last_switched[device] = @steps.size
}

// Returns the guesses that are in a section with power, or one device away from one.
fn Model.recent_guesses(self) -> List<Guess> {
  live = powered(@plan, @breaks())
  var guesses = @lone_callers.map(name => {
    Guess { since: @calls[name], device: none, section: @section_of(name), callers: [name] }
  })

  for device in @plan.devices {
    since = @suspects.get(device.name) else continue
    (first, second) = device.ends
    (section, beyond) = if live.has(first) { (first, second) } else { (second, first) }
    callers = @customers_in(reach(@plan, [beyond], @breaks()))
      .filter(name => (@calls.get(name) else -1) >= since and not @lone_callers.has(name))
    guesses.push(Guess { since, device: device.name, section, callers })
  }

  guesses.filter(guess => {
    age = @steps[@steps.size - 1].at - @steps[guess.since].at
    live.has(guess.section) and not guess.callers.is_empty() and age <= @policy.window
  })
}

fn Model.infer(edit self, caller: Text) {
  guesses = @recent_guesses()
  own = guesses.first_where(guess => guess.callers.has(caller)) else return
  areas = @plan.devices.map(device => (device, supplied_through(@plan, @breaks(), device.name)))
  for (device, area) in areas.sorted_by(((_, each)) => -each.size) {
    if not area.has(own.section) { continue }
    evidence = guesses.filter(guess => area.has(guess.section) and @may_explain(device.name, guess))

    // The callers whom the best smaller outage would leave unexplained.
    var explained = evidence.map(guess => guess.callers.size).max() else 0
    for (_, smaller) in areas {
      if smaller.size == area.size or not area.has_all(smaller) { continue }
      within = evidence.filter(guess => smaller.has(guess.section))
      explained = max(explained, within.sum(guess => guess.callers.size))
    }

    others = evidence.sum(guess => guess.callers.size) - explained
    if others >= (if device.kind is :fuse { 1 } else { 2 })
        and others * @policy.customers_per_caller >= @customers_in(area).size {
      return @blame(device.name, evidence)
    }
  }
}

fn Model.may_explain(self, device: Text, guess: Guess) -> Bool {
  guess.since > (@last_switched.get(device) else -1) and guess.callers.all(name => {
    step = @calls[name]
    supplied_through(@plan, @steps[step].open, device).has(@section_of(name))
  })
}

fn Model.blame(edit self, device: Text, evidence: [Guess]) {
  for guess in evidence {
    @suspects.retain((name, _) => name != guess.device)
    @lone_callers.retain(name => not guess.callers.has(name))
  }

  since = evidence.map(guess => guess.since).min() else panic("there's evidence")
  @suspects[device] = since
  for step in since..@steps.size {
    supplied = @customers_in(supplied_through(@plan, @steps[step].open, device))
    @steps[step].out.extend(supplied)
  }
}

// Returns the times before `end` at which a customer had no power, each as long as it can be.
pub fn Model.times_out(self, name: Text, end: Moment) -> List<(Moment, Moment)> {
  var times = List<(Moment, Moment)>()
  for index, step in @steps {
    until = @steps.get(index + 1)?.at else end
    if step.out.has(name) and step.at < until { add_time(edit times, step.at, until) }
  }

  times
}

pub fn add_time(edit times: List<(Moment, Moment)>, from: Moment, to: Moment) {
  if edit times.last() is some(last) and last.1 == from {
    last.1 = to
  } else {
    times.push((from, to))
  }
}
