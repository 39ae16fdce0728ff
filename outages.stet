// The library's front door. Give a Tracker reports in any order, and ask it for a Summary.
//
// A summary is worked out afresh from the reports, in the order that things happened. So a late
// report needs no correction, and can't be counted on top of what was known without it.
pub module

import ./src/alibis { Alibis, is_covered, switches }
import ./src/board { Action, Board, Report, counts_just_those_who_are_out }
import ./src/evidence
import ./src/grid { Grid, position_in }
import ./src/incident
import ./src/ledger
import ./network { Customer, CustomerId, DeviceId, Network }
import ./src/routes { has_supply }
import ./src/stamp { Stamp }

// Blaming is the only way for a device to become a suspect, so every suspect has had a fair
// verdict.
claim never uses Grid.suspect except [Board.blame]

// What a Tracker takes, and what a Summary holds.
pub type Policy = evidence.Policy
pub type Window = evidence.Window
pub type CustomersPerCaller = evidence.CustomersPerCaller
pub type Incident = incident.Incident
pub type IncidentId = ledger.IncidentId
pub type Cause = incident.Cause
pub type Status = incident.Status
pub type Entry = incident.Entry
pub type Change = incident.Change
pub type Call = incident.Call
pub type Span = ledger.Span
pub type Position = grid.Position
pub type Outcome = board.Outcome

pub type Event =
  | call(customer: Text)       // The customer says that their lights are out.
  | neighbors(customer: Text)  // They call, and say that their neighbors are out too.
  | repair(customer: Text)     // A crew has mended the customer's own service, or found no fault.
  | open(device: Text)         // A crew has opened the device.
  | close(device: Text)        // A crew has closed or replaced the device.
  | failed(device: Text)       // A crew has found the device blown or tripped.
  | sound(device: Text)        // A crew has found the device closed, and it had never failed.

pub type UnknownName = customer(Text) | device(Text)

pub UnknownName is Shown {
  fn text(self) -> Text {
    match self {
      :customer(name) => "there's no customer named {name}"
      :device(name) => "there's no device named {name}"
    }
  }
}

// A customer who has been without power.
pub data Interrupted {
  spans: List<Span>,
  incident: IncidentId?,  // This is none if they have power again.
  has_called: Bool,       // They're out, and have said so themselves.
}

pub data Summary {
  as_of: Moment,
  incidents: Map<IncidentId, Incident>,
  customers: Map<Text, Interrupted>,
  // Each incident's share of the customers' time. One that has none is left out.
  incident_seconds: Map<IncidentId, Int>,
  // The devices that aren't in their normal position, and any that's only presumed to be.
  off_normal: Map<Text, Position>,
  // The devices of each loop that's there before any report. Often one should be normally open.
  normal_loops: List<List<Text>>,
  // What each report did, by its number.
  outcomes: Map<Int, Outcome>,
}

pub type Tracker { network: Network, policy: Policy, reports: List<Report> = [] }
  claim every at, report in @reports { report.stamp.report == at + 1 }

pub fn Tracker.new(take network: Network, policy: Policy = Policy {}) -> Tracker {
  Tracker { network, policy }
}

// Records that something happened at `at`, and returns the report's number, counting from 1.
pub fn Tracker.report(edit self, at: Moment, event: Event) -> Int fails UnknownName {
  // A report is refused just if it names nothing in the network, and then it changes nothing.
  claim succeeds == is_known(old @network, event)
  claim if fails { identical(self, old self) }

  // Otherwise it's kept as it was given, after all the earlier ones.
  claim if succeeds {
    result == old @reports.size + 1
      and @reports.last() is some(last)
      and identical(self, Tracker { ..old self, reports: @reports })
      and @reports == old @reports + [last]
      and last.stamp.at == at
      and last.stamp.report == result
      and means(@network, last.action, event)
  }

  action: Action = match event {
    :call(name) => :call(@customer(name), :plain)
    :neighbors(name) => :call(@customer(name), :neighbors)
    :repair(name) => :repair(@customer(name))
    :open(name) => :open(@device(name))
    :close(name) => :close(@device(name))
    :failed(name) => :failed(@device(name))
    :sound(name) => :sound(@device(name))
  }

  number = @reports.size + 1
  @reports.push(Report { stamp: Stamp { at, report: number }, action })
  number
}

// Returns how things stood at `as_of`, going by all that has been reported so far.
pub fn Tracker.summary(self, as_of: Moment) -> Summary {
  // No report is left out, unless it's of a later time.
  claim every report in @reports {
    report.stamp.at > as_of or result.outcomes.has(report.stamp.report)
  }

  // Whoever has no power is in an incident, and anyone else who is in one has called.
  claim every id: CustomerId {
    if @network.has_customer(id) { is_shown_rightly(@network, result, @network.customers[id]) }
  }

  // No moment is counted twice for a customer, and the incidents' shares add up to their time.
  claim every _, customer in result.customers, moment: Moment {
    customer.spans.count(span => span.from <= moment < span.to) <= 1
  }

  claim result.incident_seconds.values().sum() == seconds_of(result.customers)

  // Whoever is still out has all the time from the last report to `as_of`, under their incident.
  claim every id: CustomerId, moment: Moment {
    if @network.has_customer(id) and is_after_the_last(@reports, moment, as_of) {
      is_shown_out_at(result, @network.customers[id], moment)
    }
  }

  reports = @reports.filter(report => report.stamp.at <= as_of).sorted_by(report => report.stamp)
  alibis = Alibis(@network, reports)
  var board = Board(@network, @policy, alibis, reports.first()?.stamp.at else as_of)
  normal_loops = board.grid.loops()
  var outcomes = Map<Int, Outcome>()
  for done, report in reports {
    invariant every each in reports[..done] { outcomes.has(each.stamp.report) }

    invariant if done > 0 { board.now == reports[done - 1].stamp }

    // This is what lets the board's claims reach the summary.
    invariant board.is_consistent() and identical(board.grid.network, @network)

    // A device found sound is never a suspect during the time that the finding covers.
    invariant every device: DeviceId {
      if board.grid.is_suspected(device) {
        done > 0
          and not is_covered(reports, device, board.now)
          and not switches(reports[done - 1], device)
      }
    }

    outcomes[report.stamp.report] = board.apply(report.stamp, report.action)
  }

  board.count_up_to(as_of)

  off_normal = board.grid.off_normal()
  prove closed_devices(@network, off_normal) == board.grid.closed_devices()

  prove every id: CustomerId {
    if @network.has_customer(id) {
      (board.accounts[id].incident is not none)
        == (not board.grid.has_power(@network.customers[id].section) or board.has_own_incident(id))
    }
  } by {
    counts_just_those_who_are_out(board, id)
  }

  Summary {
    as_of,
    incidents: board.incidents,
    customers: interrupted_customers(board),
    incident_seconds: ledger.seconds_by_incident(board.accounts.items),
    off_normal,
    normal_loops,
    outcomes,
  }
}

fn interrupted_customers(board: Board) -> Map<Text, Interrupted> {
  claim every id: CustomerId {
    if board.grid.network.has_customer(id) { is_copied(board, result, id) }
  }

  claim every _, customer in result, moment: Moment {
    customer.spans.count(span => span.from <= moment < span.to) <= 1
  }

  claim seconds_of(result)
    == board.accounts.items.sum(account => account.spans.sum(span => span.seconds()))

  var customers = Map<Text, Interrupted>()
  for id: CustomerId, customer in board.grid.network.customers {
    invariant every each: CustomerId {
      if board.grid.network.has_customer(each) {
        if Int(each) < Int(id) {
          is_copied(board, customers, each)
        } else {
          not customers.has(board.grid.network.customers[each].name)
        }
      }
    }

    invariant every _, each in customers, moment: Moment {
      each.spans.count(span => span.from <= moment < span.to) <= 1
    }

    invariant seconds_of(customers)
      == board.accounts.items[..Int(id)].sum(account => account.spans.sum(span => span.seconds()))

    account = board.accounts[id]
    if account.spans.is_empty() and account.incident is none { continue }
    prove every moment: Moment {
      account.spans.count(span => span.from <= moment < span.to) <= 1
    } by {
      ledger.no_moment_is_counted_twice(account, moment)
    }

    customers[customer.name] = Interrupted {
      spans: account.spans,
      incident: account.incident,
      has_called: board.calls[id] is not none,
    }
  }

  customers
}

fn Tracker.customer(self, name: Str) -> CustomerId fails UnknownName {
  @network.find_customer(name) else fail :customer(name)
}

fn Tracker.device(self, name: Str) -> DeviceId fails UnknownName {
  @network.find_device(name) else fail :device(name)
}

pub fn Interrupted.seconds(self) -> Int { @spans.sum(span => span.seconds()) }

// Returns the time without power of all the customers together.
pub fn Summary.seconds(self) -> Int { @incident_seconds.values().sum() }

spec fn is_known(network: Network, event: Event) -> Bool {
  match event {
    :call(name) | :neighbors(name) | :repair(name) => any id: CustomerId {
      network.has_customer(id) and network.customers[id].name == name
    }
    :open(name) | :close(name) | :failed(name) | :sound(name) => any id: DeviceId {
      network.has_device(id) and network.devices[id].name == name
    }
  }
}

spec fn means(network: Network, action: Action, event: Event) -> Bool {
  match (action, event) {
    (:call(id, :plain), :call(name))
      | (:call(id, :neighbors), :neighbors(name))
      | (:repair(id), :repair(name)) =>
        network.has_customer(id) and network.customers[id].name == name
    (:open(id), :open(name))
      | (:close(id), :close(name))
      | (:failed(id), :failed(name))
      | (:sound(id), :sound(name)) => network.has_device(id) and network.devices[id].name == name
    else => false
  }
}

spec fn is_shown_rightly(network: Network, summary: Summary, customer: Customer) -> Bool {
  has_power = has_supply(network, closed_devices(network, summary.off_normal), customer.section)
  shown = summary.customers.get(customer.name) else return has_power
  if has_power { shown.incident is none or shown.has_called } else { shown.incident is not none }
}

spec fn is_after_the_last(reports: [Report], moment: Moment, as_of: Moment) -> Bool {
  moment < as_of
    and (any report in reports { report.stamp.at <= moment })
    and every report in reports { report.stamp.at <= moment or report.stamp.at > as_of }
}

spec fn is_shown_out_at(summary: Summary, customer: Customer, moment: Moment) -> Bool {
  shown = summary.customers.get(customer.name) else return true
  shown.incident is none
    or (shown.incident is some(id) and ledger.is_charged(shown.spans, moment, id))
}

spec fn closed_devices(network: Network, off_normal: Map<Text, Position>) -> [Bool] {
  network.devices.map(device => position_in(off_normal, device) is :closed)
}

spec fn seconds_of(customers: Map<Text, Interrupted>) -> Int {
  customers.values().sum(customer => customer.spans.sum(span => span.seconds()))
}

// The customer is listed with just what the board has of them, unless that's nothing.
spec fn is_copied(board: Board, customers: Map<Text, Interrupted>, id: CustomerId) -> Bool {
  require board.grid.network.has_customer(id)

  account = board.accounts[id]
  shown = customers.get(board.grid.network.customers[id].name)
    else return account.spans.is_empty() and account.incident is none
  shown.spans == account.spans
    and shown.incident == account.incident
    and shown.has_called == (board.calls[id] is not none)
}
