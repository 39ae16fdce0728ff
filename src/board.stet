// The dispatcher's board: which incidents there are, and who is in each. It's given the reports in
// the order that things happened, so nothing here has to deal with a late one.
part proofs/board

import ./alibis { Alibis }
import ./chains { Chains }
import ./evidence { CallKind, Policy }
import ./feeds { behind_is_transitive }
import ./grid { Area, Grid, all_behind_a_head_is_dark, dark_means_no_power, path_is_in_order }
import ./incident { Cause, Change, Entry, Incident }
import ./inference {
  Call, Guess, Suspect, Verdict, are_apart, can_be_acted_on, hangs_on, has_its_own_callers,
  is_justified, is_suspect_for, lies_behind, place_of,
}
import ./ledger { Account, IncidentId, Span, is_charged }
import ../network { CustomerId, DeviceId, Network, SectionId, has_no_repeats }
import ./stamp { Stamp }
import ./supply { SectionTimes, is_listed }
import ./times { Times, covers }

pub type Action =
  | call(CustomerId, CallKind)
  | repair(CustomerId)
  | open(DeviceId)
  | close(DeviceId)
  | failed(DeviceId)
  | sound(DeviceId)

pub data Report { stamp: Stamp, action: Action }

// What a report did.
pub type Outcome =
  | incident(IncidentId)  // It began, joined, changed or ended this incident.
  | made_loop
  | opened_loop
  | cleared  // Its device was found sound, and isn't blamed in the time that this covers.
  // No device moved, and no incident changed. A close still clears the device of earlier calls, and
  // an open or a failure settles one that was presumed open.
  | no_change

pub type Board {
  pub readonly grid: Grid,
  pub readonly incidents: Map<IncidentId, Incident> = Map(),
  pub readonly accounts: SideTable<CustomerId, Account>,
  // Each customer's first call since they last had power.
  pub readonly calls: SideTable<CustomerId, Call?>,
  chains: Chains,  // What supplied each of those calls.
  area_incidents: SideTable<SectionId, IncidentId?>,
  // A customer who has one of these stays in it even while their area is dark too.
  service_incidents: SideTable<CustomerId, IncidentId?>,
  // For each suspected device, the caller whose call began its incident.
  first_callers: Map<DeviceId, CustomerId> = Map(),
  policy: Policy,
  pub readonly alibis: Alibis,
  pub readonly now: Stamp,
}
  claim @area_incidents.items.size == @grid.network.sections.size
  claim @accounts.items.size == @grid.network.customers.size
  claim @calls.items.size == @grid.network.customers.size
  claim @service_incidents.items.size == @grid.network.customers.size
  // No account runs ahead of the reports, and whoever has an incident of their own has called.
  claim every account in @accounts.items { account.counted_to <= @now.at }
  claim every at, id in @service_incidents.items { id is none or @calls.items[at] is not none }
  claim every at, call in @calls.items {
    if call is some(kept) { Int(kept.customer) == at }
  }
  // From the latest report on, the log has each device as it is now.
  claim every device: DeviceId, time: Stamp {
    if @grid.network.has_device(device) and @now <= time {
      @grid.log.was_closed(device, time) == not @grid.positions[device].is_open()
    }
  }
  // A board starts out consistent, and every report leaves it so.
  claim every pub method {
    if (old self).is_consistent() { @is_consistent() }
  }

pub fn Board.new(network: Network, policy: Policy, take alibis: Alibis, start: Moment) -> Board {
  claim result.is_consistent() and identical(result.grid.network, network)

  Board {
    grid: Grid(network),
    accounts: SideTable.filled(network.customers, Account(start)),
    calls: SideTable.filled(network.customers, none),
    chains: Chains(network),
    area_incidents: SideTable.filled(network.sections, none),
    service_incidents: SideTable.filled(network.customers, none),
    policy,
    alibis,
    now: Stamp { at: start, report: 0 },
  }
}

pub fn Board.apply(edit self, stamp: Stamp, action: Action) -> Outcome {
  require @now < stamp
  proved require @is_consistent()

  // The report takes effect.
  claim match action {
    :call(customer, kind) => @has_taken_call(old self, customer, kind, result)
    :repair(customer) => not @has_own_incident(customer)
    :open(device) => @grid.has_switched(old @grid, device, :open)
    :close(device) => @grid.has_switched(old @grid, device, :closed)
    :failed(device) => @has_taken_failure(old self, device)
    :sound(device) => identical(@grid.positions, old @grid.positions)
      and (result is :cleared) == @grid.log.was_closed(device, stamp)
  }

  // A call from someone whose time without power has only just ended puts nobody out.
  claim if action is :call(caller, _) and (old self).was_out_until(caller, stamp.at) {
    adds_no_past(old self, self)
      and every customer: CustomerId { @is_out(customer) == (old self).is_out(customer) }
  }

  // Every close is remembered until the device's next, even if it was closed already. So is a
  // finding that clears it.
  claim every device: DeviceId {
    if @grid.network.has_device(device) {
      @grid.last_seen_working[device]
        == if action == :close(device) or (action == :sound(device) and result is :cleared) {
          stamp
        } else {
          old @grid.last_seen_working[device]
        }
    }
  }

  // Only a crew's report of a device makes it an open one.
  claim match action {
    :open(device) | :failed(device) => @grid.has_opened_only(old @grid, device)
    :call(_, _) | :repair(_) | :close(_) | :sound(_) => @grid.has_opened_only(old @grid, none)
  }

  // No device becomes a suspect while it has an alibi.
  claim @heeds_alibis(old self)

  // A report leaves the record of earlier switching as it was.
  claim @grid.log.has_moved_only_at(old @grid.log, stamp)

  // The time since the last report goes to the incident that each customer was in.
  claim every customer: CustomerId, moment: Moment, id: IncidentId {
    if old @now.at <= moment < stamp.at and (old self).is_in(customer, id) {
      @is_under(customer, moment, id)
    }
  }

  // No report takes past time from an incident, and only a call or a failure can add any.
  claim keeps_the_past(old self, self)
  claim action is :call(_, _) | :failed(_) or adds_no_past(old self, self)

  @now = stamp
  match action {
    :call(customer, kind) => @call(customer, kind)
    :repair(customer) => @repair(customer)
    :open(device) => @open(device)
    :close(device) => @close(device)
    :failed(device) => @apply_failed(device)
    :sound(device) => @apply_sound(device)
  }
}

// Counts the time of everyone who is still out.
pub fn Board.count_up_to(edit self, end: Moment) {
  require @now.at <= end

  claim every customer: CustomerId, moment: Moment, id: IncidentId {
    if @grid.network.has_customer(customer) {
      is_charged(@accounts[customer].spans, moment, id)
        == (moment < end and (old self).is_under(customer, moment, id))
    }
  }

  @now.at = end
  for edit account in @accounts.items { account.hand_over(end, account.incident) }
}

fn Board.call(edit self, customer: CustomerId, kind: CallKind) -> Outcome {
  proved require @is_consistent()

  claim @is_consistent() and keeps_the_past(old self, self)
  claim @has_taken_call(old self, customer, kind, result)
  claim @heeds_alibis(old self) and @grid.has_opened_only(old @grid, none)

  name = @grid.network.customers[customer].name
  if @accounts[customer].restored_from(@now.at) is some(ended) {
    @note(ended, called(name, kind))
    return :incident(ended)
  }

  is_new = @calls[customer] is none
  if is_new { @calls[customer] = Call { customer, stamp: @now, kind } }
  id = @accounts[customer].incident else @begin_service(customer, name)
  @note(id, called(name, kind))
  if is_new { @record_chain(customer, id) }
  if is_new and @verdict_on(customer) is some(verdict) { @blame(verdict) }
  :incident(id)
}

// Nothing supplies a caller who is behind an open device, so their call can never be evidence.
fn Board.record_chain(edit self, caller: CustomerId, incident: IncidentId) {
  if @incidents[incident].cause is :opened(_) { return }
  @chains.record(caller, @grid.sole_supplies(@grid.network.customers[caller].section))
}

fn called(name: Str, kind: CallKind) -> Change {
  match kind {
    :plain => :called(name)
    :neighbors => :called_with_neighbors(name)
  }
}

// Looks for a device that a new caller's call tips the evidence against.
fn Board.verdict_on(self, caller: CustomerId) -> Verdict? {
  proved require @grid.is_settled()

  claim if result is some(verdict) { @may_blame(verdict) }

  section = @grid.network.customers[caller].section
  if not @is_recent_guess(try @accounts[caller].incident) { return none }

  // If something else cuts the caller off too, the call says nothing about what's beyond that.
  path = @grid.feeds.upstream_of(section)
  own_breaks = if @service_incidents[caller] is none { 1 } else { 0 }
  if path.count(device => @grid.positions[device] is not :closed) > own_breaks { return none }

  // Devices that will be found sound can't be blamed, so the search begins behind them.
  at = try path.find_last_where(device => {
    @grid.positions[device] is not :closed or not @alibis.covers(device, @now)
  })

  if @grid.positions[path[at]] is not :closed { return none }
  feeder = @grid.area_behind(path[at])

  // All the devices above this one are closed, so all behind it has power.
  proof path_is_in_order(@grid, section, at)
  prove @grid.is_feeder(feeder)
  inference.infer(@grid, @policy, @alibis, @chains, feeder, section, @recent_guesses(feeder), @now)
}

fn Board.is_recent_guess(self, id: IncidentId) -> Bool {
  @incidents[id].cause is not :opened(_) and @now.at - @incidents[id].since <= @policy.window
}

// Returns the recent guesses that are in an area with power, or just behind its edge.
fn Board.recent_guesses(self, feeder: Area) -> List<Guess> {
  proved require @grid.is_feeder(feeder)

  claim @are_well_formed(result, feeder)

  var suspects = @suspects_on(feeder)
  suspects.retain(suspect => @is_recent_guess(@incident_for(suspect)))
  var guesses = suspects.map(suspect => @guess_of(suspect))

  // A split can take all of a guess's callers away, and then it's evidence of nothing.
  guesses.retain(guess => not guess.calls.is_empty())
  guesses
}

// Returns the lone callers in an area, and the suspected devices at its edge. It may be dark.
fn Board.suspects_on(self, area: Area) -> List<Suspect> {
  claim if @grid.is_feeder(area) { @hang_on_once(result, area) }

  var suspects = List<Suspect>()
  for done, section in area {
    // Each suspect is met once, at its edge, so nobody's call is in two guesses.
    invariant if @grid.is_feeder(area) {
      @hang_on_once(suspects, area)
        and every suspect in suspects { area[..done].has(@edge_of(suspect)) }
    }

    prove if @grid.is_feeder(area) { not area[..done].has(section) and not @grid.is_dark(section) }
    for at, customer in @grid.network.sections[section].customers {
      invariant if @grid.is_feeder(area) {
        @hang_on_once(suspects, area) and every suspect in suspects {
          area[..done].has(@edge_of(suspect))
            or (suspect is :service(seen)
              and @grid.network.sections[section].customers[..at].has(seen))
        }
      }

      if @service_incidents[customer] is not none { suspects.push(:service(customer)) }
    }

    for at, device in @grid.network.sections[section].devices {
      invariant if @grid.is_feeder(area) {
        @hang_on_once(suspects, area) and every suspect in suspects {
          area[..done].has(@edge_of(suspect))
            or (@edge_of(suspect) == section
              and (suspect is not :device(_)
                or (suspect is :device(seen)
                  and @grid.network.sections[section].devices[..at].has(seen))))
        }
      }

      if @grid.positions[device] is not :suspected { continue }
      top = @grid.section_fed_by(device) else panic("a suspected device is a feed")
      prove @grid.head(top) == top
      prove if @grid.is_feeder(area) {
        @edge_of(:device(device)) == section and hangs_on(@grid, area, :device(device))
      }

      suspects.push(:device(device))
    }
  }

  suspects
}

fn Board.incident_for(self, suspect: Suspect) -> IncidentId {
  id = match suspect {
    :service(caller) => @service_incidents[caller]
    :device(_) => @area_incidents[inference.section_of(@grid, suspect)]
  }

  id else panic("a suspect has an incident")
}

fn Board.guess_of(self, suspect: Suspect) -> Guess {
  claim result.suspect == suspect and @were_made(result.calls)
  claim if suspect is :service(caller) { result.calls.first()?.customer == caller }
  claim if @fits_the_grid(suspect) { has_its_own_callers(@grid, result) }

  id = @incident_for(suspect)
  match suspect {
    :service(caller) => {
      call = @calls[caller] else panic("a lone caller has called")
      Guess { incident: id, since: call.stamp, first_caller: caller, suspect, calls: [call] }
    }
    :device(device) => {
      since = @start_of(id)

      // An earlier call was about another outage, whose area has since been switched into this one.
      calls = @grid.network.customers_on(@grid.area_behind(device)).filter_map(customer => {
        call = try @calls[customer]
        if @accounts[customer].incident == id and call.stamp >= since { call } else { none }
      })

      Guess { incident: id, since, first_caller: @first_callers[device], suspect, calls }
    }
  }
}

// Moves the oldest guess upstream to the verdict's device, and merges the others into it.
fn Board.blame(edit self, verdict: Verdict) {
  proved require @is_consistent() and @may_blame(verdict)

  claim @is_consistent() and keeps_the_past(old self, self)
  claim keeps_the_calls(old self, self) and @grid.has_opened_only(old @grid, none)

  claim every device: DeviceId {
    if @grid.is_suspected(device) { device == verdict.device or (old @grid).is_suspected(device) }
  }

  // The minutes start from a call that the device supplied.
  claim inference.began_behind(old @grid, verdict.device, verdict.guesses[0])

  // Just those who have depended on the device since the first call are backdated, and for just as
  // long.
  claim every customer: CustomerId, moment: Moment {
    if @grid.network.has_customer(customer) and moment < @now.at {
      @is_out_at(customer, moment)
        == ((old self).is_out_at(customer, moment)
          or (old self).is_cut_off_by(verdict, customer, moment))
    }
  }

  spec before = self
  id = verdict.guesses[0].incident
  @grid.suspect(verdict.device)
  prove @grid.has_opened_only(before.grid, none)  // A suspect isn't a known open device.
  @first_callers[verdict.device] = verdict.guesses[0].first_caller
  @assign(@grid.area_behind(verdict.device), id)

  // The area has to be dark first, or ending a guess would restore its callers.
  prove @are_cut_off_at(before.grid.fed_by(verdict.device), verdict.guesses)
    and keeps_the_calls(before, self)
  @combine(verdict.guesses, id)
  prove keeps_the_calls(before, self)
    and has_same_past(before, self)
    and @grid.has_opened_only(before.grid, none)

  name = @grid.network.devices[verdict.device].name
  calls = verdict.guesses.flat_map(guess => guess.calls).sorted_by(call => call.stamp).map(call => {
    incident.Call { customer: @grid.network.customers[call.customer].name, at: call.stamp.at }
  })

  @incidents[id].cause = :suspected(name)
  @note(id, :blamed(name, calls))
  @backdate_all(
    @grid.log.dependents(verdict.device, verdict.guesses[0].since, @now, @grid.feeds),
    id,
  )
}

// A device that explains some calls had failed by the first, so all it has supplied since were out.
fn Board.backdate_all(edit self, supplied: SectionTimes, incident: IncidentId) {
  proved require @is_consistent()

  claim @is_consistent() and keeps_the_past(old self, self) and keeps_the_calls(old self, self)
  claim every customer: CustomerId, moment: Moment {
    @is_backdated(
      old self,
      customer,
      moment,
      is_listed(supplied, @section_of(customer), end_of(moment)),
    )
  }

  spec before = self
  for section, times in supplied {
    invariant @is_consistent() and keeps_the_past(before, self) and keeps_the_calls(before, self)
    invariant every each: CustomerId, moment: Moment {
      place = @section_of(each)
      is_added = is_listed(supplied, place, end_of(moment)) and not _rest.has(place)
      @is_backdated(before, each, moment, is_added)
    }

    spec earlier = self
    for at, customer in @grid.network.sections[section].customers {
      invariant @is_consistent() and keeps_the_past(before, self) and keeps_the_calls(before, self)
      invariant every each: CustomerId, moment: Moment {
        is_done = @grid.network.sections[section].customers[..at].has(each)
        @is_backdated(earlier, each, moment, is_done and times.holds(end_of(moment)))
      }

      @backdate(customer, times, incident)
    }
  }
}

fn Board.backdate(edit self, customer: CustomerId, times: Times, incident: IncidentId) {
  proved require @is_consistent()

  claim @is_consistent() and keeps_the_past(old self, self) and keeps_the_calls(old self, self)
  claim every each: CustomerId, moment: Moment {
    @is_backdated(old self, each, moment, each == customer and times.holds(end_of(moment)))
  }

  spec before = self
  @update_account(customer)
  for at, period in times.periods {
    invariant every each: CustomerId, moment: Moment {
      is_added = each == customer and covers(times.periods[..at], end_of(moment))
      @is_backdated(before, each, moment, is_added)
    }

    if period.from.at == period.until.at { continue }
    @accounts[customer].backdate(Span { from: period.from.at, to: period.until.at, incident })
  }
}

fn Board.begin_service(edit self, customer: CustomerId, name: Str) -> IncidentId {
  proved require @is_consistent()
    and @grid.network.has_customer(customer)
    and @calls[customer] is not none

  claim @is_consistent() and has_same_past(old self, self)
  claim @is_out(customer)

  id = @begin(:service(name))
  @note(id, :began(:service(name)))
  @service_incidents[customer] = id
  @update_account(customer)
  id
}

fn Board.repair(edit self, customer: CustomerId) -> Outcome {
  proved require @is_consistent()

  claim @is_consistent() and has_same_past(old self, self)
  claim not @has_own_incident(customer)

  id = @service_incidents[customer].take() else return :no_change
  @calls[customer] = none  // The repair answers the call, even if the area is still dark.
  @restore(id)
  @update_account(customer)
  :incident(id)
}

fn Board.open(edit self, device: DeviceId) -> Outcome {
  proved require @is_consistent()

  claim @is_consistent() and has_same_past(old self, self)
  claim @grid.has_switched(old @grid, device, :open)
  claim @grid.log.has_moved_only_at(old @grid.log, @now)

  position = @grid.positions[device]
  if position.is_open() {
    @grid.confirm_open(device)
    return :no_change
  }

  area = @grid.open(device, @now) else return :opened_loop

  name = @grid.network.devices[device].name
  if position is :suspected {
    confirmed = @incident_of(area)
    @incidents[confirmed].cause = :opened(name)
    @note(confirmed, :confirmed(name))
    return :incident(confirmed)
  }

  id = @begin(:opened(name))
  if @area_incidents[area[0]] is some(parent) {
    @note(parent, :split_off(id, name))
    @note(id, :split_from(parent, name))
  } else {
    @note(id, :began(:opened(name)))
  }

  @assign(area, id)
  :incident(id)
}

// Opens a device. If that explains any guesses, the oldest goes on as its incident.
fn Board.apply_failed(edit self, device: DeviceId) -> Outcome {
  proved require @is_consistent()

  claim @is_consistent() and keeps_the_past(old self, self)
  claim @has_taken_failure(old self, device) and @grid.has_opened_only(old @grid, device)
  claim @grid.log.has_moved_only_at(old @grid.log, @now)

  // Nobody is given past time, except while they depended on the device.
  claim every customer: CustomerId, moment: Moment {
    if moment < @now.at and @is_out_at(customer, moment) {
      (old self).is_out_at(customer, moment)
        or (old @grid).log.depended_on(@section_of(customer), device, end_of(moment))
    }
  }

  spec before = self
  guesses = @explained_by(device)
  oldest = guesses.first() else return @open(device)
  supplied = @grid.log.dependents(device, oldest.since, @now, @grid.feeds)
  area = @grid.open(device, @now) else return :opened_loop

  id = oldest.incident
  name = @grid.network.devices[device].name
  if @area_incidents[area[0]] is some(parent) { @note(parent, :split_off(id, name)) }
  @assign(area, id)
  @combine(guesses, id)
  @incidents[id].cause = :opened(name)
  @note(id, :found_failed(name))
  @backdate_all(supplied, id)
  :incident(id)
}

// Returns the guesses that a device's failure would explain, oldest first.
fn Board.explained_by(self, device: DeviceId) -> List<Guess> {
  claim every guess in result { inference.can_explain(@grid, device, guess) }
  claim every guess in result {
    if guess.suspect is :service(caller) { @called_from_behind(caller, device) }
  }

  if @grid.positions[device] is not :closed { return [] }
  top = @grid.section_fed_by(device) else return []
  guesses = @suspects_on(@grid.area_from(top)).map(suspect => @guess_of(suspect))
  inference.explain(@grid, @policy, device, guesses)
}

// Ends the guesses that a device explains, once its area has been put in the incident that goes on.
// The others merge into that one.
fn Board.combine(edit self, guesses: [Guess], into: IncidentId) {
  proved require @is_consistent()

  claim @is_consistent() and has_same_past(old self, self)
  claim @has_withdrawn(old self, guesses)

  // Inside a dark area, that gives nobody power.
  claim every top: SectionId {
    if (old self).are_cut_off_at(top, guesses) { keeps_the_calls(old self, self) }
  }

  spec before = self
  for guess in guesses {
    invariant every top: SectionId {
      if before.are_cut_off_at(top, guesses) {
        @are_cut_off_at(top, guesses) and keeps_the_calls(before, self)
      }
    }

    @withdraw(guess.suspect)
    if guess.incident != into { @merge(guess.incident, into) }
  }
}

// Ends a guess, whose customers go to the incident of the area that it hangs on.
fn Board.withdraw(edit self, suspect: Suspect) {
  proved require @is_consistent()

  claim @is_consistent() and has_same_past(old self, self)
  claim every each: CustomerId {
    @has_own_incident(each) == ((old self).has_own_incident(each) and suspect != :service(each))
  }

  claim every each: DeviceId { @grid.is_same_unless_suspected(old @grid, each) }
  claim @grid.has_opened_only(old @grid, none)
  claim every each: DeviceId {
    if @grid.is_suspected(each) { (old @grid).is_suspected(each) }
  }

  claim every top: SectionId {
    if (old self).is_cut_off_at(top, suspect) {
      @grid.head(top) == top and keeps_the_calls(old self, self)
    }
  }

  prove every top: SectionId {
    if @is_cut_off_at(top, suspect) { @grid.is_dark(@edge_of(suspect)) }
  } by {
    all_behind_a_head_is_dark(@grid, @edge_of(suspect), top)
  }

  match suspect {
    :service(customer) => {
      @service_incidents[customer] = none
      @update_account(customer)
    }
    :device(device) => {
      area = @grid.area_behind(device)
      @grid.clear_suspicion(device)
      @assign(area, @area_incidents[@grid.network.across(device, area[0])])
    }
  }
}

// There's no blame to undo, since the device's alibi has kept it from becoming a suspect.
fn Board.apply_sound(edit self, device: DeviceId) -> Outcome {
  if @grid.positions[device].is_open() { return :no_change }
  @grid.record_working(device, @now)
  :cleared
}

fn Board.close(edit self, device: DeviceId) -> Outcome {
  proved require @is_consistent()

  claim @is_consistent() and has_same_past(old self, self)
  claim @grid.has_switched(old @grid, device, :closed)
  claim @grid.log.has_moved_only_at(old @grid.log, @now)

  @grid.record_working(device, @now)
  if @grid.positions[device] is :closed { return :no_change }
  :joined(area, upstream) = @grid.close(device, @older_end(device), @now) else return :made_loop

  id = @incident_of(area)
  survivor = @area_incidents[upstream]
  if survivor is some(into) { @merge(id, into) } else { @restore(id) }
  @assign(area, survivor)
  :incident(id)
}

// Returns the end of a device whose area's incident began first. An end with power has none.
fn Board.older_end(self, device: DeviceId) -> SectionId {
  (first, second) = @grid.network.devices[device].ends
  at_first = @area_incidents[first] else return second
  at_second = @area_incidents[second] else return first
  if @start_of(at_first) < @start_of(at_second) { first } else { second }
}

// Returns the stamp of the report that began an incident.
fn Board.start_of(self, id: IncidentId) -> Stamp {
  Stamp { at: @incidents[id].since, report: Int(id) }
}

fn Board.incident_of(self, dark: Area) -> IncidentId {
  @area_incidents[dark[0]] else panic("an area that was cut off has an incident")
}

// No report begins more than one incident, so its number is free.
fn Board.begin(edit self, take cause: Cause) -> IncidentId {
  id = IncidentId(@now.report)
  @incidents[id] = Incident { cause, since: @now.at }
  id
}

fn Board.merge(edit self, id: IncidentId, into: IncidentId) {
  @incidents[id].status = :merged(into)
  @note(id, :merged_into(into))
  @note(into, :absorbed(id))
}

fn Board.restore(edit self, id: IncidentId) {
  @incidents[id].status = :restored
  @note(id, :restored)
}

fn Board.note(edit self, id: IncidentId, take change: Change) {
  @incidents[id].history.push(Entry { at: @now.at, change })
}

// Puts an area in an incident from now on, or with none, gives it power.
fn Board.assign(edit self, area: Area, id: IncidentId?) {
  claim has_same_past(old self, self)
  claim id is none or identical(@calls, old @calls)
  claim every section: SectionId {
    @area_incident(section)
      == if area.has(section) { id } else { (old self).area_incident(section) }
  }

  claim every customer: CustomerId {
    if (old self).is_up_to_date(customer) or area.has(@section_of(customer)) {
      @is_up_to_date(customer)
    }
  }

  spec before = self
  for done, section in area {
    invariant every each: SectionId {
      @area_incident(each) == if area[..done].has(each) { id } else { before.area_incident(each) }
    }

    invariant every each: CustomerId {
      if before.is_up_to_date(each) or area[..done].has(@section_of(each)) { @is_up_to_date(each) }
    }

    spec earlier = self
    @area_incidents[section] = id
    for at, customer in @grid.network.sections[section].customers {
      invariant has_same_past(before, self)
      invariant every each: CustomerId {
        if (earlier.is_up_to_date(each) and @section_of(each) != section)
            or @grid.network.sections[section].customers[..at].has(each) {
          @is_up_to_date(each)
        }
      }

      @update_account(customer)
    }
  }
}

// Gives a customer's time from now on to the incident that's nearest to them.
fn Board.update_account(edit self, customer: CustomerId) {
  claim has_same_past(old self, self)
  claim every each: CustomerId {
    if each == customer or (old self).is_up_to_date(each) { @is_up_to_date(each) }
  }

  section = @grid.network.customers[customer].section
  id = @service_incidents[customer] else @area_incidents[section]
  @accounts[customer].hand_over(@now.at, id)
  if id is none { @calls[customer] = none }
}

// On a consistent board, time is being counted for everyone without power, and for nobody else but
// those who have an incident on their own service.
pub proof fn counts_just_those_who_are_out(board: Board, customer: CustomerId) {
  require board.is_consistent(), board.grid.network.has_customer(customer)

  spec section = board.grid.network.customers[customer].section
  claim (board.accounts[customer].incident is not none)
    == (not board.grid.has_power(section) or board.has_own_incident(customer))

  dark_means_no_power(board.grid, section)
}

pub spec fn Board.has_own_incident(self, customer: CustomerId) -> Bool {
  @grid.network.has_customer(customer) and @service_incidents[customer] is not none
}

// The incidents and the accounts agree with how the network is switched.
pub spec fn Board.is_consistent(self) -> Bool {
  @grid.is_settled()
    and (every section: SectionId { @is_marked(section) })
    and every customer: CustomerId { @is_up_to_date(customer) }
}

// The section is in an incident just if it's dark.
spec fn Board.is_marked(self, section: SectionId) -> Bool {
  (@area_incident(section) is not none) == @grid.is_dark(section)
}

// The customer's time is going to the incident that's nearest to them, if there is one.
spec fn Board.is_up_to_date(self, customer: CustomerId) -> Bool {
  not @grid.network.has_customer(customer)
    or @accounts[customer].incident
      == (@service_incidents[customer] else @area_incident(@section_of(customer)))
}

spec fn Board.area_incident(self, section: SectionId) -> IncidentId? {
  if @grid.network.has_section(section) { @area_incidents[section] } else { none }
}

spec fn Board.section_of(self, customer: CustomerId) -> SectionId {
  place_of(@grid, :service(customer))
}

// The caller is out, unless they've just been restored. Then the call belongs to the incident that
// they were in, changes nobody's time and isn't kept as evidence.
spec fn Board.has_taken_call(
  self,
  before: Board,
  caller: CustomerId,
  kind: CallKind,
  outcome: Outcome,
) -> Bool {
  before.grid.network.has_customer(caller)
    and match before.accounts[caller].restored_from(@now.at) {
      some(ended) => outcome == :incident(ended)
        and identical(@accounts, before.accounts)
        and identical(@calls, before.calls)
      none => @is_out(caller) and @has_kept_first_call(before, caller, kind)
    }
}

// A first call is kept with its kind. A repeat by someone who is out only adds to a history.
spec fn Board.has_kept_first_call(self, before: Board, caller: CustomerId, kind: CallKind) -> Bool {
  before.grid.network.has_customer(caller)
    and @grid.network.has_customer(caller)
    and match before.calls[caller] {
      none => @calls[caller] == Call { customer: caller, stamp: @now, kind }
      some(_) => not before.is_out(caller)
        or identical(self, Board { ..before, now: @now, incidents: @incidents })
    }
}

// The device is open, and no other has changed unless it was a suspect. A lone caller's incident
// has ended only if they depended on the device when they called.
spec fn Board.has_taken_failure(self, before: Board, device: DeviceId) -> Bool {
  @grid.network.has_device(device)
    and @grid.positions[device] is :open
    and (every other: DeviceId {
      other == device or @grid.is_same_unless_suspected(before.grid, other)
    })
    and every customer: CustomerId {
      if before.has_own_incident(customer) and not @has_own_incident(customer) {
        before.called_from_behind(customer, device)
      }
    }
}

spec fn Board.called_from_behind(self, customer: CustomerId, device: DeviceId) -> Bool {
  @grid.network.has_customer(customer)
    and @calls[customer] is some(call)
    and @grid.log.depended_on(@section_of(customer), device, call.stamp)
}

// At least two different people have really called, from behind the device as it was switched then.
spec fn Board.may_blame(self, verdict: Verdict) -> Bool {
  is_justified(@grid, verdict)
    and can_be_acted_on(@grid, verdict)
    and not @alibis.has(verdict.device, @now)
    and every guess in verdict.guesses { @were_made(guess.calls) }
}

spec fn Board.heeds_alibis(self, before: Board) -> Bool {
  every device: DeviceId {
    if @grid.is_suspected(device) {
      before.grid.is_suspected(device) or not @alibis.has(device, @now)
    }
  }
}

spec fn Board.were_made(self, calls: [Call]) -> Bool {
  every call in calls {
    @grid.network.has_customer(call.customer) and @calls[call.customer] == call
  }
}

// Every moment before now that was under an incident is still under it.
spec fn keeps_the_past(before: Board, after: Board) -> Bool {
  every customer: CustomerId, moment: Moment, id: IncidentId {
    if moment < after.now.at and before.is_under(customer, moment, id) {
      after.is_under(customer, moment, id)
    }
  }
}

// Whoever was out still is, with the same call.
spec fn keeps_the_calls(before: Board, after: Board) -> Bool {
  every customer: CustomerId {
    if before.is_out(customer) {
      after.is_out(customer) and after.calls[customer] == before.calls[customer]
    }
  }
}

spec fn adds_no_past(before: Board, after: Board) -> Bool {
  every customer: CustomerId, moment: Moment {
    if moment < after.now.at {
      after.is_out_at(customer, moment) == before.is_out_at(customer, moment)
    }
  }
}

spec fn has_same_past(before: Board, after: Board) -> Bool {
  keeps_the_past(before, after) and adds_no_past(before, after)
}

// The moment is no earlier than the first call, and once all of its reports were in, the customer
// depended on the verdict's device.
spec fn Board.is_cut_off_by(self, verdict: Verdict, customer: CustomerId, moment: Moment) -> Bool {
  verdict.guesses.first() is some(oldest)
    and oldest.since.at <= moment
    and @grid.log.depended_on(@section_of(customer), verdict.device, end_of(moment))
}

spec fn end_of(moment: Moment) -> Stamp { Stamp { at: moment, report: Int.max_value() } }

spec fn Board.is_out(self, customer: CustomerId) -> Bool {
  @grid.network.has_customer(customer) and @accounts[customer].incident is not none
}

spec fn Board.was_out_until(self, customer: CustomerId, end: Moment) -> Bool {
  @grid.network.has_customer(customer)
    and not @is_out(customer)
    and any span in @accounts[customer].spans { span.to == end }
}

spec fn Board.is_in(self, customer: CustomerId, id: IncidentId) -> Bool {
  @grid.network.has_customer(customer) and @accounts[customer].incident == id
}

spec fn Board.is_under(self, customer: CustomerId, moment: Moment, id: IncidentId) -> Bool {
  @grid.network.has_customer(customer) and @accounts[customer].is_under(moment, id)
}

spec fn Board.is_out_at(self, customer: CustomerId, moment: Moment) -> Bool {
  @grid.network.has_customer(customer) and @accounts[customer].is_out_at(moment)
}
