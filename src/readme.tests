// The example in README.md. Inside its own folder, the library has no scope in its name.
import outages { Tracker }
import outages/formats
import outages/network { Network }

test "two calls blame a fuse" {
  plan = formats.parse_plan("substation north\nfuse F1 north ash\ncustomers ash ann bo cy")
  var tracker = Tracker(Network(plan))
  start = Moment.epoch()
  _ = tracker.report(start + 5m, :call("bo"))
  _ = tracker.report(start, :call("ann"))  // This one is late.

  summary = tracker.summary(start + 30m)
  cy = summary.customers["cy"]
  expect cy.seconds() == 30 * 60
  expect cy.incident is some(id) and summary.incidents[id].cause == :suspected("F1")
}
