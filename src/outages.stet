// The library's front door. Give a Tracker reports in any order, and ask it for a Summary.
//
// A summary is worked out afresh from the reports, in the order that things happened. So a late
// report needs no correction, and can't be counted on top of what was known without it.
import ./board { Action, Board, Outcome }
import ./evidence { Policy }
import ./grid { Position }
import ./incident { Incident }
import ./ledger { IncidentId, Span }
import ./network { CustomerId, DeviceId, Network }
import ./stamp { Stamp }

pub type Event =
  | call(customer: Text)    // The customer says that their lights are out.
  | repair(customer: Text)  // A crew has mended the customer's own service, or found it sound.
  | open(device: Text)      // A crew has opened the device, or found it tripped or blown.
  | close(device: Text)     // A crew has closed or replaced the device, or found it sound.

pub type UnknownName = customer(Text) | device(Text)

pub UnknownName is Shown {
  fn text(self) -> Text {
    match self {
      :customer(name) => "there's no customer named {name}"
      :device(name) => "there's no device named {name}"
    }
  }
}

// A customer who has been without power.
pub data Interrupted {
  spans: List<Span>,
  incident: IncidentId?,  // This is none if they have power again.
  has_called: Bool,       // They're out, and have said so themselves.
}

pub data Summary {
  as_of: Moment,
  incidents: Map<IncidentId, Incident>,
  customers: Map<Text, Interrupted>,
  // Each incident's share of the customers' time. One that has none is left out.
  incident_seconds: Map<IncidentId, Int>,
  // The devices that aren't in their normal position.
  off_normal: Map<Text, Position>,
  // What each report did, by its number.
  outcomes: Map<Int, Outcome>,
}

type Report { stamp: Stamp, action: Action }

pub type Tracker { network: Network, policy: Policy, reports: List<Report> = [] }

pub fn Tracker.new(take network: Network, policy: Policy = Policy {}) -> Tracker {
  Tracker { network, policy }
}

// Records that something happened at `at`, and returns the report's number, counting from 1.
pub fn Tracker.report(edit self, at: Moment, event: Event) -> Int fails UnknownName {
  // A report is refused just if it names nothing in the network, and then it changes nothing.
  claim succeeds == is_known(old @network, event)
  claim if fails { identical(self, old self) }

  // Otherwise it's kept as it was given, after all the earlier ones.
  claim if succeeds {
    result == old @reports.size + 1
      and @reports.last() is some(last)
      and identical(self, Tracker { ..old self, reports: @reports })
      and @reports == old @reports + [last]
      and last.stamp.at == at
      and last.stamp.report == result
      and means(@network, last.action, event)
  }

  action: Action = match event {
    :call(name) => :call(@customer(name))
    :repair(name) => :repair(@customer(name))
    :open(name) => :open(@device(name))
    :close(name) => :close(@device(name))
  }

  number = @reports.size + 1
  @reports.push(Report { stamp: Stamp { at, report: number }, action })
  number
}

// Returns how things stood at `as_of`, going by all that has been reported so far.
pub fn Tracker.summary(self, as_of: Moment) -> Summary {
  reports = @reports.filter(report => report.stamp.at <= as_of).sorted_by(report => report.stamp)
  var board = Board(@network, @policy, reports.first()?.stamp.at else as_of)
  var outcomes = Map<Int, Outcome>()
  for report in reports {
    outcomes[report.stamp.report] = board.apply(report.stamp, report.action)
  }

  board.count_up_to(as_of)

  Summary {
    as_of,
    incidents: board.incidents,
    customers: interrupted_customers(board),
    incident_seconds: ledger.seconds_by_incident(board.accounts.items),
    off_normal: board.grid.off_normal(),
    outcomes,
  }
}

fn interrupted_customers(board: Board) -> Map<Text, Interrupted> {
  var customers = Map<Text, Interrupted>()
  for id: CustomerId, customer in board.grid.network.customers {
    account = board.accounts[id]
    if account.spans.is_empty() and account.incident is none { continue }
    customers[customer.name] = Interrupted {
      spans: account.spans,
      incident: account.incident,
      has_called: board.calls[id] is not none,
    }
  }

  customers
}

fn Tracker.customer(self, name: Str) -> CustomerId fails UnknownName {
  @network.find_customer(name) else fail :customer(name)
}

fn Tracker.device(self, name: Str) -> DeviceId fails UnknownName {
  @network.find_device(name) else fail :device(name)
}

pub fn Interrupted.seconds(self) -> Int { @spans.sum(span => span.seconds()) }

// Returns the time without power of all the customers together.
pub fn Summary.seconds(self) -> Int { @incident_seconds.values().sum() }

spec fn is_known(network: Network, event: Event) -> Bool {
  match event {
    :call(name) | :repair(name) => any id: CustomerId {
      network.has_customer(id) and network.customers[id].name == name
    }
    :open(name) | :close(name) => any id: DeviceId {
      network.has_device(id) and network.devices[id].name == name
    }
  }
}

spec fn means(network: Network, action: Action, event: Event) -> Bool {
  match (action, event) {
    (:call(id), :call(name)) | (:repair(id), :repair(name)) =>
      network.has_customer(id) and network.customers[id].name == name
    (:open(id), :open(name)) | (:close(id), :close(name)) =>
      network.has_device(id) and network.devices[id].name == name
    else => false
  }
}
