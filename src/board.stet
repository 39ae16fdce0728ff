// The dispatcher's board: which incidents there are, and who is in each. It's given the reports in
// the order that things happened, so nothing here has to deal with a late one.
import ./evidence { Policy }
import ./grid { Area, Grid }
import ./incident { Cause, Change, Entry, Incident }
import ./inference { Call, Guess, Suspect, Verdict }
import ./ledger { Account, IncidentId, Span }
import ./network { CustomerId, DeviceId, Network, SectionId }
import ./stamp { Stamp }
import ./supply { Period }

pub type Action = call(CustomerId) | repair(CustomerId) | open(DeviceId) | close(DeviceId)

// What a report did.
pub type Outcome =
  | incident(IncidentId)  // It began, joined, changed or ended this incident.
  | made_loop
  | opened_loop
  | no_change

pub type Board {
  pub readonly grid: Grid,
  pub readonly incidents: Map<IncidentId, Incident> = Map(),
  pub readonly accounts: SideTable<CustomerId, Account>,
  // Each customer's first call since they last had power.
  pub readonly calls: SideTable<CustomerId, Stamp?>,
  area_incidents: SideTable<SectionId, IncidentId?>,
  // A customer who has one of these stays in it even while their area is dark too.
  service_incidents: SideTable<CustomerId, IncidentId?>,
  policy: Policy,
  now: Stamp,
}

pub fn Board.new(network: Network, policy: Policy, start: Moment) -> Board {
  Board {
    grid: Grid(network),
    accounts: SideTable.filled(network.customers, Account(start)),
    calls: SideTable.filled(network.customers, none),
    area_incidents: SideTable.filled(network.sections, none),
    service_incidents: SideTable.filled(network.customers, none),
    policy,
    now: Stamp { at: start, report: 0 },
  }
}

pub fn Board.apply(edit self, stamp: Stamp, action: Action) -> Outcome {
  require @now < stamp

  @now = stamp
  match action {
    :call(customer) => @call(customer)
    :repair(customer) => @repair(customer)
    :open(device) => @open(device)
    :close(device) => @close(device)
  }
}

// Counts the time of everyone who is still out.
pub fn Board.count_up_to(edit self, end: Moment) {
  for edit account in @accounts.items { account.hand_over(end, account.incident) }
}

fn Board.call(edit self, customer: CustomerId) -> Outcome {
  name = @grid.network.customers[customer].name
  id = @accounts[customer].incident else @begin_service(customer, name)
  @note(id, :called(name))
  if @calls[customer] is none {
    @calls[customer] = @now
    if @verdict_on(customer) is some(verdict) { @blame(verdict) }
  }

  :incident(id)
}

// Looks for a device that a new caller's call tips the evidence against.
fn Board.verdict_on(self, caller: CustomerId) -> Verdict? {
  section = @grid.network.customers[caller].section
  if not @is_recent_guess(try @accounts[caller].incident) { return none }

  // If something else cuts the caller off too, the call says nothing about what's beyond that.
  path = @grid.feeds.upstream_of(section)
  own_breaks = if @service_incidents[caller] is none { 1 } else { 0 }
  if path.count(device => @grid.positions[device] is not :closed) > own_breaks { return none }

  head = try path.last()
  if @grid.positions[head] is not :closed { return none }
  feeder = @grid.area_behind(head)
  inference.infer(@grid, @policy, feeder, section, @recent_guesses(feeder), @now)
}

fn Board.is_recent_guess(self, id: IncidentId) -> Bool {
  @incidents[id].cause is not :opened(_) and @now.at - @incidents[id].since <= @policy.window
}

// Returns the recent guesses that are in an area with power, or just behind its edge.
fn Board.recent_guesses(self, feeder: Area) -> List<Guess> {
  var guesses = List<Guess>()
  for section in feeder {
    for customer in @grid.network.sections[section].customers {
      if @service_incidents[customer] is some(id) and @is_recent_guess(id) {
        guesses.push(@guess(id, :service(customer), [customer]))
      }
    }

    for device in @grid.network.sections[section].devices {
      if @grid.positions[device] is not :suspected { continue }
      area = @grid.area_behind(device)
      id = @incident_of(area)
      if not @is_recent_guess(id) { continue }
      customers = area.flat_map(each => @grid.network.sections[each].customers)
      guesses.push(@guess(id, :device(device), customers))
    }
  }

  // A split can take all of a guess's callers away, and then it's evidence of nothing.
  guesses.retain(guess => not guess.calls.is_empty())
  guesses
}

fn Board.guess(self, id: IncidentId, suspect: Suspect, customers: [CustomerId]) -> Guess {
  since = Stamp { at: @incidents[id].since, report: Int(id) }

  // An earlier call was about some other outage, whose area has since been switched into this one.
  calls = customers.filter_map(customer => {
    stamp = try @calls[customer]
    if @accounts[customer].incident == id and stamp >= since {
      Call { customer, stamp }
    } else {
      none
    }
  })

  Guess { incident: id, since, suspect, calls }
}

// Moves the oldest guess upstream to the verdict's device, and merges the others into it.
fn Board.blame(edit self, verdict: Verdict) {
  id = verdict.guesses[0].incident
  for guess in verdict.guesses {
    match guess.suspect {
      :service(customer) => @service_incidents[customer] = none
      :device(device) => @grid.clear_suspicion(device)
    }

    if guess.incident != id { @merge(guess.incident, id) }
  }

  name = @grid.network.devices[verdict.device].name
  calls = verdict.guesses.flat_map(guess => guess.calls).sorted_by(call => call.stamp).map(call => {
    incident.Call { customer: @grid.network.customers[call.customer].name, at: call.stamp.at }
  })

  @incidents[id].cause = :suspected(name)
  @note(id, :blamed(name, calls))
  @grid.suspect(verdict.device)
  @assign(@grid.area_behind(verdict.device), id)
  for period in @grid.log.periods(verdict.device, verdict.guesses[0].since, @now) {
    @backdate(period, id)
  }
}

// A device that's blamed now had failed by the first call, so all it has supplied since were out.
fn Board.backdate(edit self, period: Period, incident: IncidentId) {
  if period.from.at == period.until.at { return }
  for section in period.sections {
    for customer in @grid.network.sections[section].customers {
      @update_account(customer)
      @accounts[customer].backdate(Span { from: period.from.at, to: period.until.at, incident })
    }
  }
}

fn Board.begin_service(edit self, customer: CustomerId, name: Str) -> IncidentId {
  id = @begin(:service(name))
  @note(id, :began(:service(name)))
  @service_incidents[customer] = id
  @update_account(customer)
  id
}

fn Board.repair(edit self, customer: CustomerId) -> Outcome {
  id = @service_incidents[customer].take() else return :no_change
  @calls[customer] = none  // The repair answers the call, even if the area is still dark.
  @restore(id)
  @update_account(customer)
  :incident(id)
}

fn Board.open(edit self, device: DeviceId) -> Outcome {
  position = @grid.positions[device]
  if position is :open { return :no_change }
  area = @grid.open(device, @now) else return :opened_loop

  name = @grid.network.devices[device].name
  if position is :suspected {
    confirmed = @incident_of(area)
    @incidents[confirmed].cause = :opened(name)
    @note(confirmed, :confirmed(name))
    return :incident(confirmed)
  }

  id = @begin(:opened(name))
  if @area_incidents[area[0]] is some(parent) {
    @note(parent, :split_off(id, name))
    @note(id, :split_from(parent, name))
  } else {
    @note(id, :began(:opened(name)))
  }

  @assign(area, id)
  :incident(id)
}

fn Board.close(edit self, device: DeviceId) -> Outcome {
  if @grid.positions[device] is :closed { return :no_change }
  :joined(area, upstream) = @grid.close(device, @now) else return :made_loop

  id = @incident_of(area)
  survivor = @area_incidents[upstream]
  if survivor is some(into) { @merge(id, into) } else { @restore(id) }
  @assign(area, survivor)
  :incident(id)
}

fn Board.incident_of(self, dark: Area) -> IncidentId {
  @area_incidents[dark[0]] else panic("an area that was cut off has an incident")
}

// No report begins more than one incident, so its number is free.
fn Board.begin(edit self, take cause: Cause) -> IncidentId {
  id = IncidentId(@now.report)
  @incidents[id] = Incident { cause, since: @now.at }
  id
}

fn Board.merge(edit self, id: IncidentId, into: IncidentId) {
  @incidents[id].status = :merged(into)
  @note(id, :merged_into(into))
  @note(into, :absorbed(id))
}

fn Board.restore(edit self, id: IncidentId) {
  @incidents[id].status = :restored
  @note(id, :restored)
}

fn Board.note(edit self, id: IncidentId, take change: Change) {
  @incidents[id].history.push(Entry { at: @now.at, change })
}

// Puts an area in an incident from now on, or with none, gives it power.
fn Board.assign(edit self, area: Area, id: IncidentId?) {
  for section in area {
    @area_incidents[section] = id
    for customer in @grid.network.sections[section].customers { @update_account(customer) }
  }
}

// Gives a customer's time from now on to the incident that's nearest to them.
fn Board.update_account(edit self, customer: CustomerId) {
  section = @grid.network.customers[customer].section
  id = @service_incidents[customer] else @area_incidents[section]
  @accounts[customer].hand_over(@now.at, id)
  if id is none { @calls[customer] = none }
}
