// Writes a summary for a dispatcher to read.
import outages { Change, Incident, IncidentId, Interrupted, Summary }
import time { Timestamp }
import outages/formats { EventLine }

// `events` are those that were reported, in the order that they were.
pub fn render(summary: Summary, events: [EventLine]) -> Text {
  var out_now = Map<IncidentId, Int>()
  for _, customer in summary.customers {
    if customer.incident is some(id) { out_now.increment(id) }
  }

  var text = "As of {Timestamp.of(summary.as_of)}: {out_now.values().sum()} out, "
    + "{minutes(summary.seconds())} interrupted in all\n"
  for id, incident in summary.incidents {
    total = minutes(summary.incident_seconds.get(id) else 0)
    state = status(incident, out_now.get(id) else 0)
    history = incident.history.map(entry => "{Timestamp.of(entry.at)} {describe(entry.change)}")
    text.add(block("Incident {Int(id)}: {incident.cause}, {state}, {total}", history))
  }

  moved = summary.off_normal.map((name, position) => "{name} {position}")
  loops = summary.normal_loops.map(normal_loop_line)
  text.add(block("Customers", summary.customers.map(customer_line)))
  text.add(block("Not in their normal position", moved))
  text.add(block("Devices to check", loops))
  text.add(block("Reports to check", warnings(summary, events)))
  text.add(block("Found sound", cleared_devices(summary, events)))
  text
}

// A heading with nothing under it is left out.
fn block(heading: Str, lines: [Text]) -> Text {
  if lines.is_empty() { "" } else { "\n{heading}\n  {lines.join("\n  ")}\n" }
}

// Nothing is rounded, so the parts that are printed add up to the totals.
fn minutes(seconds: Int) -> Text {
  if seconds % 60 == 0 { "{seconds / 60} min" } else { "{seconds / 60} min {seconds % 60} s" }
}

fn status(incident: Incident, out_now: Int) -> Text {
  match incident.status {
    :active => "{out_now} out"
    :restored => "restored"
    :merged(into) => "merged into {Int(into)}"
  }
}

fn describe(change: Change) -> Text {
  match change {
    :began(cause) => "began as {cause}"
    :called(customer) => "{customer} called"
    :called_with_neighbors(customer) => "{customer} called, neighbors out too"
    :blamed(device, calls) => "{device} blamed for {calls.map(call => call.customer).join(", ")}"
    :confirmed(device) => "{device} confirmed open"
    :found_failed(device) => "{device} found failed"
    :split_from(parent, device) => "split from {Int(parent)} at {device}"
    :split_off(part, device) => "{Int(part)} split off at {device}"
    :absorbed(other) => "{Int(other)} merged in"
    :merged_into(other) => "merged into {Int(other)}"
    :restored => "restored"
  }
}

fn customer_line(name: Text, customer: Interrupted) -> Text {
  var shares = Map<IncidentId, Int>()
  for span in customer.spans { shares.get_or_insert(span.incident, 0) += span.seconds() }

  var line = "{name}: {minutes(customer.seconds())}"
  if not shares.is_empty() {
    line.add(" ({shares.map((id, seconds) => "{minutes(seconds)} in {Int(id)}").join(", ")})")
  }

  if customer.incident is some(id) { line.add(", still out in {Int(id)}") }
  line
}

fn normal_loop_line(devices: List<Text>) -> Text {
  if devices is [only] { return "{only} makes a loop in its normal position" }
  "{devices.join(", ")} make a loop in their normal positions"
}

fn warnings(summary: Summary, events: [EventLine]) -> List<Text> {
  summary.outcomes.filter_map((report, outcome) => {
    EventLine { line, event, .. } = events[report - 1]
    match outcome {
      :made_loop => "line {line} made a loop"
      :no_change if event is :close(device) => "line {line} found {device} already closed"
      :no_change => "line {line} changed nothing"
      :incident(_) | :opened_loop | :cleared => none
    }
  })
}

// The outcomes are in time order.
fn cleared_devices(summary: Summary, events: [EventLine]) -> List<Text> {
  summary.outcomes.filter_map((report, outcome) => {
    EventLine { at, event, .. } = events[report - 1]
    if outcome is :cleared and event is :sound(device) {
      "{Timestamp.of(at)} {device}"
    } else {
      none
    }
  })
}
