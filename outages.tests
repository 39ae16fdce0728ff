import ./network { Plan, PlannedCustomer }
import ./src/town { device, two_tie_town }

fn minute(n: Int) -> Moment { Moment.from_seconds(n * 60) }
fn id(n: Int) -> IncidentId { IncidentId(n) }

fn replay(events: [(Int, Event)]) -> Summary { replay_in(Tracker(two_tie_town()), events) }

// Reports events at the given minutes, and returns how things stand at minute 100.
fn replay_in(take tracker: Tracker, events: [(Int, Event)]) -> Summary {
  for (at, event) in events { _ = tracker.report(minute(at), event) }
  tracker.summary(minute(100))
}

// Lists the active incidents, each with its cause and how many customers it has out.
fn Summary.active(self) -> List<Text> {
  @incidents.filter_map((number, incident) => {
    if incident.status is not :active { return none }
    out = @customers.count((_, customer) => customer.incident == number)
    "{Int(number)}: {incident.cause}, {out} out"
  })
}

// Lists a customer's spans as (from, to, incident).
fn Summary.spans(self, name: Str) -> List<(Int, Int, Int)> {
  customer = @customers.get(name) else return []
  customer.spans.map(span => (span.from.seconds() / 60, span.to.seconds() / 60, Int(span.incident)))
}

fn Summary.minutes(self, incident: Int) -> Int { (@incident_seconds.get(id(incident)) else 0) / 60 }

fn Summary.changes(self, number: Int) -> List<incident.Change> {
  @incidents[id(number)].history.map(entry => entry.change)
}

test "everyone behind an open device is out until it's closed" {
  expect replay([(10, :open("S1"))]).active() == ["1: S1 open, 6 out"]

  summary = replay([(10, :open("S1")), (30, :close("S1"))])
  expect summary.active().is_empty() and summary.seconds() == 6 * 20 * 60
  expect summary.changes(1) == [:began(:opened("S1")), :restored]
}

test "isolating a section splits an incident, and each part is restored by itself" {
  summary = replay([
    (0, :open("B1")),
    (10, :open("S1")),
    (15, :open("S2")),
    (20, :close("B1")),
    (25, :close("T1")),
  ])
  expect summary.active() == ["2: S1 open, 3 out"]
  expect summary.spans("ash1") == [(0, 20, 1)]
  expect summary.spans("beech1") == [(0, 10, 1), (10, 100, 2)]
  expect summary.spans("cedar1") == [(0, 10, 1), (10, 15, 2), (15, 25, 3)]
  expect [1, 2, 3].map(n => summary.minutes(n)) == [120, 285, 30]
  expect summary.changes(2) == [:split_from(id(1), "S1"), :split_off(id(3), "S2")]
}

test "joining two dark areas merges their incidents, and both keep their minutes" {
  summary = replay([(0, :open("S2")), (10, :open("B2")), (30, :close("T1"))])
  expect summary.active() == ["1: S2 open, 6 out"]
  expect summary.incidents[id(2)].status == :merged(id(1))
  expect summary.minutes(1) == 3 * 100 + 3 * 70 and summary.minutes(2) == 3 * 20
}

test "a transfer through a loop interrupts nobody" {
  summary = replay([(0, :close("T1")), (5, :open("S2")), (6, :open("S2")), (7, :close("B1"))])
  expect summary.customers.is_empty()
  expect summary.outcomes.values() == [:made_loop, :opened_loop, :no_change, :no_change]
}

test "a late report of switching takes effect at its own time" {
  summary = replay([(10, :open("S2")), (50, :close("S2")), (5, :close("T1"))])
  expect summary.incidents.is_empty() and summary.seconds() == 0
}

test "reports of the same moment keep their order, and later ones wait for their time" {
  expect replay([(5, :open("F1")), (5, :close("F1"))]).active().is_empty()
  expect replay([(5, :close("F1")), (5, :open("F1"))]).active() == ["2: F1 open, 3 out"]
  expect replay([(100, :open("F1")), (101, :close("F1"))]).active() == ["1: F1 open, 3 out"]
}

test "an unknown name is refused" {
  expect replay([(0, :open("F9"))]) fails :device("F9")
  expect replay([(0, :call("F1"))]) fails :customer("F1")
}

test "a lone caller is out alone, however often they call, until a repair" {
  repeated = calls([(0, "ash1"), (1, "ash1"), (2, "ash1")])
  expect replay(repeated).active() == ["1: service to ash1, 1 out"]

  summary = replay(repeated + [(40, :repair("ash1")), (41, :repair("ash1"))])
  expect summary.active().is_empty() and summary.seconds() == 40 * 60
  expect summary.outcomes[5] == :no_change
}

test "a call from a dark area joins its incident, even if it's reported after the restoration" {
  summary = replay([(10, :open("F1")), (30, :close("F1")), (20, :call("ash1"))])
  expect summary.incidents.size == 1 and summary.outcomes[3] == :incident(id(1))
  expect summary.spans("ash1") == [(10, 30, 1)] and not summary.customers["ash1"].has_called
}

test "a caller who was out first is counted once, and isn't restored with the area" {
  summary = replay([(0, :call("ash1")), (10, :open("B1")), (30, :close("B1"))])
  expect summary.active() == ["1: service to ash1, 1 out"]
  expect summary.spans("ash1") == [(0, 100, 1)] and summary.customers["ash1"].has_called
}

test "a repair in a dark area leaves the customer out with the area" {
  summary = replay([(0, :call("ash1")), (10, :open("B1")), (20, :repair("ash1"))])
  expect summary.spans("ash1") == [(0, 20, 1), (20, 100, 2)]
  expect not summary.customers["ash1"].has_called
}

fn calls(callers: [(Int, Str)]) -> List<(Int, Event)> {
  callers.map(((at, name)) => (at, Event.call(name)))
}

test "two callers behind a fuse put everyone behind it out" {
  summary = replay(calls([(0, "ash1"), (5, "ash2")]))
  expect summary.active() == ["1: F1 suspected, 3 out"]
  expect summary.incidents[id(2)].status == :merged(id(1))
}

test "the blame moves upstream only as far as the calls spread" {
  cedar = calls([(0, "cedar1"), (1, "cedar2"), (2, "cedar3")])
  beech = calls([(3, "beech1"), (4, "beech2")])
  ash = calls([(5, "ash1"), (6, "ash2")])
  expect replay(cedar).active() == ["1: F3 suspected, 3 out"]
  expect replay(cedar + beech).active() == ["1: S1 suspected, 6 out"]
  expect replay(cedar + beech + ash).active() == ["1: B1 suspected, 9 out"]
}

test "one call from another lateral doesn't condemn the feeder" {
  expect replay(calls([(0, "cedar1"), (1, "cedar2"), (2, "cedar3"), (3, "ash1"), (4, "ash1")]))
      .active()
    == ["1: F3 suspected, 3 out", "4: service to ash1, 1 out"]
}

test "a call in an area that's already suspected can tip the blame upstream" {
  events = calls([(0, "ash1"), (1, "ash2"), (2, "cedar1"), (3, "cedar2")])
  expect replay(events).active() == ["1: B1 suspected, 9 out"]
}

test "calls more than an hour apart are separate failures" {
  expect replay(calls([(0, "ash1"), (60, "ash2")])).active() == ["1: F1 suspected, 3 out"]
  expect replay(calls([(0, "ash1"), (61, "ash2"), (62, "ash3")])).active()
    == ["1: service to ash1, 1 out", "2: F1 suspected, 2 out"]
}

test "calls are traced upstream as the network was switched when they were made" {
  transfer: List<(Int, Event)> = [(10, :close("T1")), (11, :open("S2"))]
  dale = calls([(20, "dale1"), (21, "dale2")])

  // B2 supplied cedar after the transfer, but not before it.
  expect replay(transfer + dale + calls([(12, "cedar1"), (13, "cedar2")])).active()
    == ["5: B2 suspected, 6 out"]
  expect replay(transfer + dale + calls([(8, "cedar1"), (9, "cedar2")])).active()
    == ["5: F3 suspected, 3 out", "3: F4 suspected, 3 out"]
  expect replay(transfer + dale + calls([(9, "cedar1"), (12, "cedar2")])).active()
    == ["5: F3 suspected, 3 out", "3: F4 suspected, 3 out"]

  // F3 supplied it throughout.
  expect replay(transfer + calls([(9, "cedar1"), (12, "cedar2")])).active()
    == ["3: F3 suspected, 3 out"]
}

test "a device in a loop isn't blamed, but one above the loop can be" {
  callers = calls([(1, "beech1"), (2, "beech2"), (3, "cedar1"), (4, "cedar2")])
  expect replay(callers + [(0, :close("T2"))]).active() == ["1: B1 suspected, 9 out"]
  expect replay(callers + [(0, :close("T1"))]).active()
    == ["1: F2 suspected, 3 out", "3: F3 suspected, 3 out"]
}

test "a crew can confirm a suspected device, close it or feed around it" {
  blamed = calls([(0, "beech1"), (1, "beech2"), (2, "cedar1"), (3, "cedar2")])
  expect replay(blamed + [(10, :open("S1"))]).active() == ["1: S1 open, 6 out"]
  expect replay(blamed + [(10, :close("S1"))]).active().is_empty()
  expect replay(blamed + [(10, :close("T1"))]).active().is_empty()
  expect replay(blamed + [(10, :close("T1"))]).off_normal
    == Map.of_pairs([("S1", :presumed_open), ("T1", :closed)])
  expect replay(blamed).off_normal == Map.of_pairs([("S1", :suspected)])
  expect replay(blamed + [(10, :close("T1")), (20, :open("T1"))]).active() == ["6: T1 open, 6 out"]
}

test "a fuse that's known to be open stays out when the feeder comes back" {
  events = calls([(1, "ash1"), (2, "ash2"), (3, "cedar1"), (4, "cedar2")])
    + [(0, :open("F2")), (30, :close("B1"))]
  expect replay(events).active() == ["5: F2 open, 3 out"]
}

test "a crew's late report of what failed replaces the guess" {
  events = calls([(1, "ash1"), (2, "ash2"), (3, "cedar1"), (4, "cedar2")])
    + [(0, :open("F1")), (0, :open("F3"))]
  expect replay(events).active() == ["5: F1 open, 3 out", "6: F3 open, 3 out"]
  expect replay(events).spans("beech1").is_empty()
}

test "everyone behind a blamed device is counted from the first call, and only once" {
  summary = replay(calls([(10, "ash1"), (15, "cedar1"), (20, "cedar2"), (30, "ash2")]))
  expect summary.seconds() == 9 * 90 * 60
  expect summary.spans("beech1") == [(10, 100, 1)]
  expect summary.spans("cedar3") == [(10, 15, 1), (15, 30, 2), (30, 100, 1)]
}

test "a late call moves the start of an outage that's already over" {
  known = calls([(20, "ash1"), (25, "ash2")]) + [(50, :close("F1"))]
  expect replay(known).seconds() == 3 * 30 * 60

  summary = replay(known + [(5, :call("ash3"))])
  expect summary.seconds() == 3 * 45 * 60 and summary.active().is_empty()
  expect summary.outcomes[1] == :incident(id(1))
  expect summary.incidents[id(1)].status == :merged(id(4))
}

test "backdating leaves out the time that another outage already counted" {
  summary = replay(calls([(0, "ash1"), (30, "ash2")]) + [(10, :open("B1")), (20, :close("B1"))])
  expect summary.spans("ash3") == [(0, 10, 1), (10, 20, 3), (20, 100, 1)]
}

test "a customer is backdated for just the time that the blamed device supplied them" {
  moved: List<(Int, Event)> = [(10, :open("S2")), (12, :close("T1"))]
  away = replay(moved + calls([(0, "ash1"), (1, "ash2"), (20, "beech1"), (21, "beech2")]))
  expect away.active() == ["3: B1 suspected, 6 out"]
  expect away.spans("cedar1") == [(0, 10, 3), (10, 12, 1)]

  // Here cedar is moved onto the feeder that turns out to have failed.
  onto = replay(calls([(0, "dale1"), (1, "dale2"), (20, "cedar1"), (21, "cedar2")]) + moved)
  expect onto.spans("cedar3") == [(10, 12, 5), (12, 100, 1)]
}

test "calls from before a device was closed aren't held against it" {
  events = calls([(0, "ash1"), (30, "ash2")]) + [(10, :open("F1")), (20, :close("F1"))]
  expect replay(events).active() == ["1: service to ash1, 1 out", "2: service to ash2, 1 out"]
}

test "calls that all came before a device was closed aren't held against it by a later one" {
  // beech2 calls after S1 is back, but joins a guess that began before that.
  events = calls([(0, "cedar1"), (1, "cedar2"), (2, "beech1"), (30, "beech2"), (31, "beech3")])
    + [(10, :open("S1")), (20, :close("S1"))]
  expect replay(events).active() == ["1: F3 suspected, 3 out", "3: F2 suspected, 3 out"]
}

test "a backdate of less than a second is kept" {
  var tracker = Tracker(two_tie_town())
  _ = tracker.report(minute(0) + 900ms, :call("ash1"))
  _ = tracker.report(minute(0) + 1100ms, :call("ash2"))
  summary = tracker.summary(minute(1))
  expect summary.customers["ash3"].spans
    == [Span { from: minute(0) + 900ms, to: minute(1), incident: id(1) }]
  expect summary.seconds() == 3 * 60
}

test "a call from behind an open switch doesn't tip the blame upstream of it" {
  var plan = Plan {
    substations: ["north"],
    devices: [
      device(:fuse, "F1", "north", "x"),
      device(:switch, "S1", "x", "y"),
      device(:fuse, "F2", "y", "z"),
    ],
  }

  for (section, count) in [("x", 3), ("y", 6), ("z", 3)] {
    for n in 1..=count {
      plan.customers.push(PlannedCustomer { name: "{section}{n}", section })
    }
  }

  events = calls([(0, "z1"), (1, "z2"), (2, "x1"), (3, "x2"), (5, "z3")]) + [(4, :open("S1"))]
  expect replay_in(Tracker(Network(plan), Policy { customers_per_caller: 3 }), events).active() == [
    "1: F2 suspected, 3 out",
    "3: service to x1, 1 out",
    "4: service to x2, 1 out",
    "6: S1 open, 6 out",
  ]
}

test "a caller who is switched in from an earlier outage doesn't spoil a guess" {
  events = calls([(10, "beech1"), (11, "beech2"), (12, "cedar1"), (13, "cedar2")])
    + [(0, :open("B2")), (1, :call("dale1")), (20, :close("T1"))]
    + calls([(30, "ash1"), (31, "ash2")])
  expect replay(events).active() == ["1: B1 suspected, 12 out"]
}

test "a call at the time of a restoration has the caller's last incident as its outcome" {
  // ash1 is in incidents 1, 2, 4 and then 2 again.
  events = calls([(0, "ash1")])
    + [(10, :open("B1")), (20, :repair("ash1")), (25, :open("F1"))]
    + [(30, :close("F1")), (30, :close("B1")), (30, :call("ash1")), (30, :call("ash1"))]
  summary = replay(events)
  expect summary.outcomes[7] == :incident(id(2)) and summary.outcomes[8] == :incident(id(2))
  expect summary.active().is_empty() and not summary.customers["ash1"].has_called

  // Their next call isn't taken for a repeat.
  expect replay(events + calls([(40, "ash2"), (41, "ash1")])).active() == ["9: F1 suspected, 3 out"]
}

test "a customer whose backdated time ends at a tie was restored by it" {
  events = calls([(0, "ash1"), (1, "ash2"), (2, "beech1")])
    + [(30, :close("T1")), (30, :open("S2"))]
    + calls([(30, "beech2"), (30, "cedar1")])
  summary = replay(events)
  expect summary.active() == ["1: B1 suspected, 6 out"]
  expect summary.spans("cedar1") == [(0, 30, 1)] and summary.outcomes[7] == :incident(id(1))
}

test "a close clears the calls of its own moment that arrived before it" {
  close: List<(Int, Event)> = [(0, :close("F1"))]
  summary = replay(calls([(0, "ash1")]) + close + calls([(0, "ash2")]))
  expect summary.active() == ["1: service to ash1, 1 out", "3: service to ash2, 1 out"]
  expect summary.outcomes[2] == :no_change
  expect replay(close + calls([(0, "ash1"), (0, "ash2")])).active() == ["2: F1 suspected, 3 out"]
}

test "a device can be blamed for just the calls since it was last found closed" {
  events =
    calls([(5, "ash1"), (20, "ash2"), (30, "ash3")]) + [(0, :close("F1")), (10, :close("F1"))]
  expect replay(events).active() == ["1: service to ash1, 1 out", "2: F1 suspected, 2 out"]
  expect replay(events).spans("ash3") == [(20, 100, 2)]
}

test "a suspected fuse isn't restored with the area, but by its own close" {
  events = calls([(0, "cedar1"), (1, "cedar2")]) + [(10, :open("B1")), (30, :close("B1"))]
  expect replay(events).active() == ["1: F3 suspected, 3 out"]
  expect replay(events + [(40, :close("F3"))]).active().is_empty()
}

test "a wrong guess lasts until its device is closed, and keeps its minutes" {
  events = calls([(0, "ash1"), (1, "ash2"), (2, "cedar1"), (3, "cedar2")])
    + [(10, :open("F1")), (10, :open("F3")), (20, :close("F1")), (20, :close("F3"))]
  expect replay(events).active() == ["1: B1 suspected, 9 out"]

  summary = replay(events + [(40, :close("B1"))])
  expect summary.active().is_empty() and summary.spans("beech1") == [(0, 40, 1)]
}

test "one call that a device can't explain keeps its whole incident from counting" {
  events = calls([(10, "beech1"), (11, "beech2"), (12, "cedar1"), (13, "cedar2")])
    + [(0, :open("B2")), (15, :call("dale1")), (20, :close("T1"))]
    + calls([(30, "ash1"), (31, "ash2")])
  expect replay(events).active() == ["1: S1 suspected, 9 out", "8: F1 suspected, 3 out"]
}

test "a repeated call isn't fresh evidence" {
  expect replay(calls([(0, "ash1"), (90, "ash1"), (91, "ash2")])).active()
    == ["1: service to ash1, 1 out", "3: service to ash2, 1 out"]
}
