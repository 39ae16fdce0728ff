# Feeder outage inference

A Stet library that groups customers' outage calls into incidents under the likeliest failed device.
It splits and merges them as crews switch the network, and counts each customer's minutes without
power exactly once. A small command replays an event file through it.

## The command

    stet build src/outages/main.stet -o tmp/outages
    tmp/outages example/town.network example/storm.events

That prints each incident with its history, and each customer's minutes
([example/storm.out](example/storm.out)). It counts up to the latest event, or to `--as-of TIME`.
It exits with 1 for a mistake in a file, 2 for a bad option or an unreadable file, and 3 if output
was lost.

A **network file** joins sections of line by devices, whose ends can be in either order:

    substation north
    breaker B1 north main      # or switch, or fuse
    fuse F1 main ash
    switch T1 ash north open   # normally open
    customers ash ann bo cy

In both kinds of file, a word that starts with `#` begins a comment. But on a `customers` line, that
`#` must stand alone. So `customers ash ann #12 abe` is refused, since `#12` may be meant as a name.
A name can have a `#` inside it, as `flat#12` does.

An **event file** has reports in the order they arrived, each with the time that it happened:

    2027-01-06T08:00:00Z call ann
    2027-01-06T11:00:00Z failed F1
    2027-01-06T11:30:00Z close F1

## Which report to use

| Report | When | What it does |
|-|-|-|
| `call ann` | She says that her lights are out. | It begins or joins an incident, and may get a device blamed. |
| `neighbors ann` | She says that her neighbors are out too. | It does what `call` does, and she counts as two callers in the test of evidence. |
| `repair ann` | A crew mended her own service, or found nothing wrong with it. | It ends her own incident. |
| `open F1` | A crew opened it. | Its customers are out from now. It confirms a suspect, but explains no other calls. |
| `failed F1` | A crew found it blown or tripped. | It does what `open` does, and also explains earlier calls, so its customers are counted from the first of them. |
| `close F1` | A crew closed or replaced it, or found it closed but can't say that it never failed. | It restores its customers, and their minutes stand. |
| `sound F1` | A crew found it closed, and it had never failed. | It undoes any blame of it, and the minutes that rested on that. |

So a blown fuse is `failed` when it's found, and `close` when it's replaced. Don't `close` a suspect
that never tripped, since a later `sound` doesn't reach back past that.

Under `Not in their normal position`, `open` and `closed` are what crews have reported, and
`suspected` is a device that's blamed for calls. `presumed open` is a suspect that a crew fed around
by closing another device, or that lost the blame when a tie joined two dark areas. Nobody has
looked at it, but it's taken to be open, so those behind it show as out if they lose the other
supply. It's listed even if it's normally open. A report on the device settles it: `open` or
`failed` makes it an ordinary open device, `close` closes it from then on, and `sound` undoes its
blame. In the library's `Summary.off_normal`, it's `:presumed_open`.

## The library

Add this folder to your project with `stet add FOLDER utility/outages`, and start at outages.stet.
Read a network from text, or fill in a `network.Plan` yourself.

```stet
import utility/outages { Tracker }
import utility/outages/formats
import utility/outages/network { Network }

test "two calls blame a fuse" {
  plan = formats.parse_plan("substation north\nfuse F1 north ash\ncustomers ash ann bo cy")
  var tracker = Tracker(Network(plan))
  start = Moment.epoch()
  _ = tracker.report(start + 5m, :call("bo"))
  _ = tracker.report(start, :call("ann"))  // This one is late.

  summary = tracker.summary(start + 30m)
  cy = summary.customers["cy"]
  expect cy.seconds() == 30 * 60
  expect cy.incident is some(id) and summary.incidents[id].cause == :suspected("F1")
}
```

## How it decides

- **Evidence.** A lone call is an incident on that customer's own service. A device is blamed for
  the callers whom no single smaller outage would explain: a fuse takes one such caller, and a
  switch or a breaker two. It also takes one for every 100 customers behind it who aren't in a dark
  area already (`--customers-per-caller`). Only incidents that began in the last hour count
  (`--window`), and only if they began after the device was last reported closed or sound, and it
  supplied their callers when they called. That goes for the caller who began one too, even if she
  has since been split off and no longer counts. The farthest device upstream that passes is blamed,
  and its customers are counted from the first call, each for as long as it supplied them.
- **Switching between calls.** A device has to pass that test as the network is switched now, and
  also as it was at each call. Any device that lay between it and some of its callers, and was their
  sole supply when each called, explains them as one smaller outage, whatever has been switched or
  reported since.
- **A `neighbors` caller** counts as two toward the one for every 100 customers, and also in the
  smaller outage that's set aside. She's still one person, so she alone never gets a device blamed,
  and the two callers that a switch or a breaker takes must be different people. Her first call
  decides what she counts for, until a repair or a restoration.
- **A failed device** explains *guesses*, which are the active incidents of lone callers and
  suspects, and one caller is enough. A guess qualifies if it's behind the device with no open or
  suspected device between, it began after the device was last switched or reported closed or sound,
  and the device supplied each of its callers when they called. The newest is explained, and so are
  those that began at most the window before it. The oldest of them goes on as the device's
  incident, and its customers are counted from when that began, each for as long as it supplied
  them. If the device is open, suspected or in a loop, `failed` is just an `open`.
- **A sound device** can't be blamed at any time since its last `open`, `failed` or `close` report,
  or since the start. The calls are weighed as usual against every other device, and other reports
  take effect on that corrected picture. The command lists these devices last, under `Found sound`.
  The report changes nothing if the device is open by a crew's report or in its normal position.
- **Switching.** Each dark area is one incident. Opening a device inside it splits it, closing one
  between two merges them, and closing one to a live section restores it. When a tie joins two that
  are otherwise alike, the incident that began first goes on. An incident keeps the minutes that
  passed while customers were in it.
- **Loops** are accepted and pointed out, so a crew can close a tie before opening the old supply.
  A loop in the network file is pointed out too, since it may be a tie that lacks the word `open`.
  A device in a loop isn't blamed, since its failure alone would cut nobody off.
- **Late reports** take effect at their own time, because each summary replays all the reports in
  time order. Reports of the same moment take effect in the order they arrived. But if a caller has
  power, and got it back at exactly the time of the call, the call goes in the history of the
  incident that they were last in, and changes nothing else.

## Limits

In these cases, minutes are counted for customers who may have had power, until the right report
comes.

- **Restoring an area doesn't end the guesses inside it.** Only a blame or a `failed` explains them.
  If ann calls, and her fuse is then reported `open` and closed, she stays out until `repair ann`.
  So does a caller whom a `failed` passed over, such as one who called more than the window before
  the newest guess began. A suspect that's left stays out in the same way, until it's closed.
- **A wrong guess lasts until its device is found sound.** If two blown fuses get breaker B1 blamed,
  replacing both restores nobody. `sound B1` undoes the blame. `close B1` ends the incident, but the
  minutes up to then stay counted, unless a `sound B1` is given a time before that close.
- **`sound` clears the device, and not the calls.** They may leave lone callers or get another
  device blamed, and each of those needs a report of its own.
- **`failed` takes the newest guess on trust,** however old it is, so an unrelated old call can
  start the count too early. If ann's call on Monday was never answered, and her fuse is found blown
  on Friday, her neighbors are counted from Monday. A `repair ann` with Monday's time corrects that.

## How long it takes

Each new caller costs a pass over their feeder, which is all that's behind one device at the
substation. With half a million customers and 75,000 reports, a summary takes about 1 s if a feeder
has 1,000 customers, 9 s if it has 5,000, and 45 s if 50,000 share one main breaker. So unless you
need a main breaker to be blamed or switched, call the bus behind it the substation.

Weighing the calls as the network was switched at each usually adds a few percent. With 200
switchings on each such feeder of 5,000 customers while the calls come in, a summary can take two or
three times as long.

Findings need no extra replay, so a storm with thousands of them usually takes about as long as one
with `open` and `close`. But a `failed` looks back over its feeder's switching since the call that
it explains. With 5,000 failures on feeders of 5,000 customers, 100 switchings on each feeder in
that time take a summary from 1 s to 5 s. With 2,000 failures, on feeders twice that size that are
switched 1,000 times each, it takes 30 s. If 1,000 switches along each of four feeders fail in turn,
and each explains a call from before them all, it takes a minute where `open` takes 2 s.

## What's proved, and what's tested

Here a section *has power* if some route of closed devices joins it to a substation, and a device
that's suspected or presumed open counts as open. src/routes.stet defines that, apart from any code.
The proofs hold for every network and every run of reports, and each is followed by where it stops.
They all go by the library's own record of which devices are open. A crew's report is proved to set
that record for its device, but that the device then stays as reported is only tested.

- **Reports.** A report is refused just if its name is unknown, and then it changes nothing. Any
  other is kept as it was given, and has an outcome in each summary from its time on. When it's
  replayed, a caller is out unless they've just been restored, a repaired customer has no incident
  of their own, a device is left open or closed as the crew said, and `sound` moves none. No report
  makes a device `open`, as against `presumed open`, but an `open` or a `failed` of it. That a
  summary replays them all in time order, however they arrived, is only tested.
- **Calls.** A call from someone who has none on record is recorded, as a `call` or a `neighbors`,
  unless they've just been restored. A repeat from someone who is out changes no recorded call, no
  minutes and no device. That the record lasts until a repair or a restoration, and is then cleared,
  is only tested.
- **A call at a restoration.** If a caller has power when their call is replayed, and got it back at
  that very time, the call puts nobody out, adds no time and isn't kept as evidence. Its outcome is
  the incident that they were restored from. That it goes in that history is only tested. So is that
  an outage of no time is remembered through the other reports of its moment.
- **Upstream.** However the network is switched, going upstream from any section leads to a
  substation, along real devices, which may be open. Which end of a tie is upstream is only tested.
- **Who is out.** In a summary, everyone without power is in an incident, and anyone else who is in
  one has a recorded call. That it's the right incident, and an active one, is only tested. So is
  that a lone caller stays out until a repair, a blame or a failure.
- **Minutes.** No moment is counted twice for a customer, and the incidents' shares add up to the
  customers' time. During a replay, the time between two reports goes to the incident that each
  customer was in, and no later report takes it away. A late report or a `sound` changes what the
  next replay counts, and all this holds of that one too. Whoever is still out is counted up to the
  summary's time. Turning times into seconds is only tested.
- **Backdating.** Only a call or a `failed` can add past time. A blame or a `failed` only adds
  moments at which the device was the customer's sole supply, and a blame adds all of those from
  where its count starts. At that start, the device was the sole supply of the first caller who was
  found for the incident. Finding that caller and her call's time is only tested. Also only tested:
  that the oldest incident gives the start, that a `failed` adds all of those moments, that a call
  adds none unless it gets a device blamed, and which incident gets the time.
- **Blame.** A device is only blamed on the recorded calls of at least two different people, or
  three for a switch or a breaker, whatever they say of their neighbors. As the network was switched
  at each of those calls, the caller had a route to a substation, and had none without that device.
  Here a suspected device counts as closed, until a crew opens it or feeds around it. Each of the
  calls came after a crew last reported the device closed, or cleared it as sound. Choosing the
  recent calls is only tested, and so is that a close or a `sound` leaves earlier calls to count
  against other devices.
- **Failed.** A `failed` only ends a lone caller's incident if the device was their sole supply when
  they called. A suspect only qualifies if that holds of each caller who was found for it. Finding
  those callers is only tested. So is that a `failed` explains all the guesses that it should, and
  no others.
- **Sound.** A device that's found sound is never a suspect at any point of a replay that the
  finding covers. That the calls are then weighed as usual against other devices is only tested.
- **Evidence.** Given a device's kind, its customers, and how many people called on each branch and
  what they count for, the test of evidence is the one above. It never passes a switch or a breaker
  for one person beyond a smaller outage. Working out those counts, with two for a `neighbors`, is
  only tested. So is the second test, as the network was switched at each call, and that the
  farthest device upstream that passes gets blamed, and no other does.

Histories, pointing out loops, the file formats, the output and the exit codes are only tested. So
is that a network matches its plan, and that a replay finishes without a panic.
Checked as it runs: that the replay never goes back in time, and that the grid is never told to move
a device to the position that it's in.

Besides examples, the tests run random storms on random networks, with clocks that tick by anything
from a minute to a microsecond. After every report, they compare each history, span, outcome and
position with a slow model's. They check each blame against every smaller outage, as the network was
switched at each call. They also shuffle the reports, swap the devices' ends, and compare whole
summaries.
