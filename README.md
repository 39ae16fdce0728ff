# Feeder outage inference

A Stet library that groups customers' outage calls into incidents under the likeliest failed device.
It splits and merges them as crews switch the network, and counts each customer's minutes without
power exactly once. A small command replays an event file through it.

## The command

    stet build src/outages/main.stet -o tmp/outages
    tmp/outages example/town.network example/storm.events

That prints each incident with its history, and each customer's minutes
([example/storm.out](example/storm.out)). It counts up to the latest event, or to `--as-of TIME`.
It exits with 1 for a mistake in a file, 2 for a bad option or an unreadable file, and 3 if output
was lost.

A **network file** joins sections of line by devices, whose ends can be in either order:

    substation north
    breaker B1 north main      # or switch, or fuse
    fuse F1 main ash
    switch T1 ash north open   # normally open
    customers ash ann bo cy

An **event file** has reports in the order they arrived, each with the time that it happened:

    2027-01-06T08:05:00Z call ann    # her lights are out
    2027-01-06T08:30:00Z open F1     # a crew opened it, or found it tripped or blown
    2027-01-06T09:00:00Z close F1    # a crew closed or replaced it, or found it sound
    2027-01-06T09:10:00Z repair ann  # a crew mended her own service, or found it sound

## The library

Add this folder to your project with `stet add FOLDER utility/outages`, and start at outages.stet.
Read a network from text, or fill in a `network.Plan` yourself.

```stet
import utility/outages { Tracker }
import utility/outages/formats
import utility/outages/network { Network }

test "two calls blame a fuse" {
  plan = formats.parse_plan("substation north\nfuse F1 north ash\ncustomers ash ann bo cy")
  var tracker = Tracker(Network(plan))
  start = Moment.epoch()
  _ = tracker.report(start + 5m, :call("bo"))
  _ = tracker.report(start, :call("ann"))  // This one is late.

  summary = tracker.summary(start + 30m)
  cy = summary.customers["cy"]
  expect cy.seconds() == 30 * 60
  expect cy.incident is some(id) and summary.incidents[id].cause == :suspected("F1")
}
```

## How it decides

- **Evidence.** A lone call is an incident on that customer's own service. A device is blamed for
  the callers whom no single smaller outage would explain: a fuse takes one such caller, and a
  switch or a breaker two. It also takes one for every 100 customers behind it who aren't in a dark
  area already (`--customers-per-caller`). Only incidents that began in the last hour count
  (`--window`), and only if they began after the device was last reported closed, and it supplied
  their callers when they called. The farthest device upstream that passes is blamed, and its
  customers are counted from the first call, each for as long as it supplied them.
- **Switching.** Each dark area is one incident. Opening a device inside it splits it, closing one
  between two merges them, and closing one to a live section restores it. An incident keeps the
  minutes that passed while customers were in it.
- **Loops** are accepted and pointed out, so a crew can close a tie before opening the old supply.
  A loop in the network file is pointed out too, since it may be a tie that lacks the word `open`.
  A device in a loop isn't blamed, since its failure alone would cut nobody off.
- **Late reports** take effect at their own time, because each summary replays all the reports in
  time order. So to correct a wrong guess, report the real device `open` at a time before the first
  call. Reports of the same moment take effect in the order they arrived. But if a caller has power,
  and got it back at exactly the time of the call, the call goes in the history of the incident that
  they were last in, and changes nothing else.

## Limits

In two cases, minutes run on for customers who may have power, until the right report comes.

- **Restoring an area doesn't end the guesses inside it.** An `open` doesn't say whether the crew
  opened the device or found it blown, so it can't explain earlier calls. If ann calls, and her fuse
  is then reported open and closed, she stays out until `repair ann`. If fuse F3 is suspected, and
  the breaker above it is then reported open and closed, its customers stay out until `close F3`.
- **A wrong guess lasts until its device is closed, and keeps its minutes.** If two blown fuses get
  breaker B1 blamed, replacing both restores nobody. `close B1` ends the incident, and the minutes
  up to then stay counted.

## How long it takes

Each new caller costs a pass over their feeder, which is all that's behind one device at the
substation. With half a million customers and 75,000 reports, a summary takes about 1 s if a feeder
has 1,000 customers, 9 s if it has 5,000, and 45 s if 50,000 share one main breaker. So unless you
need a main breaker to be blamed or switched, call the bus behind it the substation.

## What's proved, and what's tested

Here a section *has power* if some route of closed devices joins it to a substation, and a suspected
device counts as open. src/routes.stet defines that, apart from any code. The proofs hold for every
network and every run of reports, and each is followed by where it stops.

- **Reports.** A report is refused just if its name is unknown, and then it changes nothing. Any
  other is kept as it was given, and has an outcome in each summary from its time on. When it's
  replayed, a caller is out unless they've just been restored, a repaired customer has no incident
  of their own, and a device is left as the crew said. That a summary replays them all in time
  order, however they arrived, is only tested.
- **A call at a restoration.** If a caller has power when their call is replayed, and got it back at
  that very time, the call puts nobody out, adds no time and isn't kept as evidence. Its outcome is
  the incident that they were restored from. That it goes in that history is only tested. So is that
  an outage of no time is remembered through the other reports of its moment.
- **Upstream.** However the network is switched, following the feeds from any section leads to a
  substation, along real devices. Which end of a tie is fed through it is only tested.
- **Who is out.** In a summary, everyone without power is in an incident, and anyone else who is in
  one has a recorded call. That it's the right incident, and an active one, is only tested. So is
  that a lone caller stays out until a repair or a blame.
- **Minutes.** No moment is counted twice for a customer, and the incidents' shares add up to the
  customers' time. During a replay, the time between two reports goes to the incident that each
  customer was in, and no split, merge or blame takes it away. Whoever is still out is counted up
  to the summary's time. Only a call can add past time, and a blame adds just the moments at which a
  customer depended on the device. That it goes back to the first call, which incident gets the
  added time, and turning times into seconds are only tested.
- **Blame.** A device is only blamed on the recorded calls of at least two different people. As the
  network was switched at each of those calls, the caller had a route to a substation, and had none
  without that device. That goes by crews' reports, so here a suspected device counts as closed.
  Each of the calls came after a crew last reported the device closed. Choosing the recent calls is
  only tested, and so is that a close leaves earlier calls to count against other devices.
- **Evidence.** Given a device's kind and the counts of its callers and customers, the test of
  evidence is the one above. It never passes a switch or a breaker for one caller beyond a smaller
  outage. Working out those counts is only tested. So is that the device which gets blamed has
  passed, and is the farthest upstream that has.

Recording calls, histories, pointing out loops, the file formats, the output and the exit codes are
only tested. So is that a network matches its plan, and that a replay finishes without a panic.
Checked as it runs: that the replay never goes back in time, and that the grid is never told to move
a device to the position that it's in.

Besides examples, the tests run random storms on random networks, with clocks that tick by anything
from a minute to a microsecond. After every report, they compare each history, span, outcome and
position with a slow model's. They also shuffle the reports, and compare whole summaries.
