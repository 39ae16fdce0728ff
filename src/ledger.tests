fn minute(n: Int) -> Moment { Moment.from_seconds(n * 60) }

fn span(from: Int, to: Int, incident: Int) -> Span {
  Span { from: minute(from), to: minute(to), incident: IncidentId(incident) }
}

test "an incident keeps its time when it hands a customer over" {
  var account = Account(minute(0))
  account.hand_over(minute(10), IncidentId(1))
  account.hand_over(minute(15), IncidentId(1))
  account.hand_over(minute(20), IncidentId(2))
  account.hand_over(minute(20), IncidentId(3))
  account.hand_over(minute(45), none)
  account.hand_over(minute(60), none)
  expect account.spans == [span(10, 20, 1), span(20, 45, 3)]
  expect account.spans.map(each => each.seconds()) == [600, 1500]
}

test "backdating only fills the time that isn't counted yet" {
  var account = Account(minute(0))
  for (from, to, incident) in [(0, 12, 1), (20, 25, 2), (50, 60, 3)] {
    account.hand_over(minute(from), IncidentId(incident))
    account.hand_over(minute(to), none)
  }

  account.backdate(span(10, 30, 2))
  expect account.spans == [span(0, 12, 1), span(12, 30, 2), span(50, 60, 3)]
}

test "cutting a span between two whole seconds loses nothing" (start: i16, first: u16, rest: u16) {
  from = Moment.from_ms(start)
  cut = from + 1ms * (Int(first) + 1)
  whole = Span { from, to: cut + 1ms * (Int(rest) + 1), incident: IncidentId(1) }
  expect Span { ..whole, to: cut }.seconds() + Span { ..whole, from: cut }.seconds()
    == whole.seconds()
}
