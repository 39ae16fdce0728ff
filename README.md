# Feeder outage inference

A Stet library that groups customers' outage calls into incidents under the likeliest failed device.
It splits and merges them as crews switch the network, and counts each customer's minutes without
power exactly once. A small command replays an event file through it.

## The command

    stet build
    tmp/main example/town.network example/storm.events

That prints each incident with its history, and each customer's minutes
([example/storm.out](example/storm.out)). It counts up to the latest event, or to `--as-of TIME`.
It exits with 1 for a mistake in a file, 2 for a bad option or an unreadable file, and 3 if output
was lost.

A **network file** joins sections of line by devices, whose ends can be in either order:

    substation north
    breaker B1 north main      # or switch, or fuse
    fuse F1 main ash
    switch T1 ash north open   # normally open
    customers ash ann bo cy

An **event file** has reports in the order they arrived, each with the time that it happened:

    2027-01-06T08:05:00Z call ann    # her lights are out
    2027-01-06T08:30:00Z open F1     # a crew opened it, or found it tripped or blown
    2027-01-06T09:00:00Z close F1    # a crew closed or replaced it, or found it sound
    2027-01-06T09:10:00Z repair ann  # a crew mended her own service, or found it sound

## The library

Start at src/outages.stet. Read a network from text, or fill in a `network.Plan` yourself.

```stet
import ./formats
import ./network { Network }
import ./outages { Tracker }

test "two calls blame a fuse" {
  plan = formats.parse_plan("substation north\nfuse F1 north ash\ncustomers ash ann bo cy")
  var tracker = Tracker(Network(plan))
  start = Moment.epoch()
  _ = tracker.report(start + 5m, :call("bo"))
  _ = tracker.report(start, :call("ann"))  // This one is late.

  summary = tracker.summary(start + 30m)
  cy = summary.customers["cy"]
  expect cy.seconds() == 30 * 60
  expect cy.incident is some(id) and summary.incidents[id].cause == :suspected("F1")
}
```

## How it decides

- **Evidence.** A lone call is an incident on that customer's own service. A device is blamed for
  the callers whom no single smaller outage would explain: a fuse takes one such caller, and a
  switch or a breaker two. It also takes one for every 100 customers behind it who aren't in a dark
  area already (`--customers-per-caller`). Only incidents that began in the last hour count
  (`--window`), and only if the device supplied their callers when they called. The farthest device
  upstream that passes is blamed, and its customers are counted from the first call, each for as
  long as it supplied them.
- **Switching.** Each dark area is one incident. Opening a device inside it splits it, closing one
  between two merges them, and closing one to a live section restores it. An incident keeps the
  minutes that passed while customers were in it.
- **Loops** are accepted and pointed out, so a crew can close a tie before opening the old supply.
  A device in a loop isn't blamed, since its failure alone would cut nobody off.
- **Late reports** take effect at their own time, because each summary replays all the reports in
  time order. So to correct a wrong guess, report the real device `open` at a time before the first
  call. Half a million customers and 88,000 reports take under two seconds.

## What's proved, and what's tested

Proved, for every input:
- No moment is counted twice for a customer.
- Handing a customer to another incident counts exactly the time since the last handover, and
  backdating adds exactly the time that wasn't counted. Neither moves time between incidents.
- Each incident's share is the time charged to it, and the shares add up to the customers' time.
- The test of evidence is the one above. It never passes one caller, and never passes a switch or a
  breaker for one caller beyond a smaller outage.
- A report that's refused changes nothing.

Only tested, by examples and by random storms against a slow model: who is out and when, which
callers are put to the test of evidence, that a blamed device was upstream of them, that histories
are kept, and that the order of arrival doesn't matter. Turning times into seconds, the file
formats and the output are only tested too. That the replay never goes back in time is checked as it
runs.
