# Feeder outage inference

When the lights go out, a utility's dispatchers often have only their customers' calls to tell them
what failed. This Stet library works out from those calls which device has most likely failed, and
who is without power. It follows along as crews switch the network, and it counts each customer's
minutes without power exactly once. A small command replays a file of reports through it.

## Try it

The command reads a network from one file, and reports from another. In example/street.network,
three customers share a fuse:

    substation north
    fuse F1 north ash
    customers ash ann bo cy

In example/street.events, two of them call, and then a crew replaces the fuse:

    2027-01-06T08:00:00Z call ann
    2027-01-06T08:10:00Z call bo
    2027-01-06T09:00:00Z close F1

Build the command and run it from this folder:

    stet build src/outages/main.stet -o tmp/outages
    tmp/outages example/street.network example/street.events

It prints each outage as an *incident*, with a history and a total, and then each customer's time:

    As of 2027-01-06T09:00:00Z: 0 out, 180 min interrupted in all

    Incident 1: F1 suspected, restored, 180 min
      2027-01-06T08:00:00Z began as service to ann
      2027-01-06T08:00:00Z ann called
      2027-01-06T08:10:00Z 2 merged in
      2027-01-06T08:10:00Z F1 blamed for ann, bo
      2027-01-06T09:00:00Z restored

    Incident 2: service to bo, merged into 1, 0 min
      2027-01-06T08:10:00Z began as service to bo
      2027-01-06T08:10:00Z bo called
      2027-01-06T08:10:00Z merged into 1

    Customers
      ann: 60 min (60 min in 1)
      bo: 60 min (60 min in 1)
      cy: 60 min (60 min in 1)

One call could have been a fault at ann's own house, but the second points to the fuse. So all three
customers are counted from the first call, though cy never called.

For a larger storm, with switching and a late report, run it on example/town.network and
example/storm.events. That prints [example/storm.out](example/storm.out).

## The words that it uses

- A **device** is a breaker, a switch or a fuse, and it joins two **sections** of line. It carries
  power while it's closed. A customer's **service** is their own connection to a section.
- **Upstream** means toward the substation, and **behind** means away from it. A **feeder** is all
  that's behind one device at a substation.
- A **tie** is a switch that's normally open. Closing one can move customers to another supply,
  which is a **transfer**, or give power two ways to go, which is a **loop**.
- A device is a customer's **sole supply** if its failure alone would cut them off. That's also
  what it means here to say that a device *supplied* someone.
- A **dark area** is some sections that are joined to each other and have no power.
- An **incident** is one outage, of either a dark area or one customer's service.
- A **lone caller** has an incident on their own service, since no device explains their call.
- A device is **blamed** when there are enough calls against it. It's then a **suspect**, and
  everyone behind it is taken to be out.
- A **guess** is an active incident that rests on calls alone, which is a lone caller's or a
  suspect's.
- A **summary** is how things stood at some time, which is what the command prints. It's worked out
  by a **replay** of all the reports, in the order that things happened.

## The command

    tmp/outages [options] NETWORK EVENTS

| Option | What it sets | Default |
|-|-|-|
| `--as-of TIME` | It counts up to this time. | the latest event |
| `--window TIME` | The calls about one failure can be this far apart. | `1h` |
| `--customers-per-caller N` | A blame takes a caller for every N customers. | 100 |

It exits with 1 for a mistake in a file, 2 for a bad option or an unreadable file, and 3 if output
was lost.

A **network file** names the substations, joins sections by devices, and lists each section's
customers. A device's ends can be in either order.

    substation north
    breaker B1 north main      # or switch, or fuse
    fuse F1 main ash
    switch T1 ash north open   # normally open
    customers ash ann bo cy

An **event file** has one report on each line, in the order that they arrived. Each begins with the
time that it happened, so a late report can be added at the end.

In both kinds of file, a word that starts with `#` begins a comment. But on a `customers` line, that
`#` must stand alone. So `customers ash ann #12 abe` is refused, since `#12` may be meant as a name.
A name can have a `#` inside it, as `flat#12` does.

### Which report to use

| Report | When | What it does |
|-|-|-|
| `call ann` | She says that her lights are out. | It begins or joins an incident, and may get a device blamed. |
| `neighbors ann` | She says that her neighbors are out too. | It does what `call` does, and she counts as two callers in the test of evidence. |
| `repair ann` | A crew mended her own service, or found nothing wrong with it. | It ends her own incident. |
| `open F1` | A crew opened it. | Its customers are out from now. It confirms a suspect, but explains no other calls. |
| `failed F1` | A crew found it blown or tripped. | It does what `open` does, and also explains earlier calls, so its customers are counted from the first of them. |
| `close F1` | A crew closed or replaced it, or found it closed but can't say that it never failed. | It restores its customers, and their minutes stand. |
| `sound F1` | A crew found it closed, and it had never failed. | It undoes any blame of it, and the minutes that rested on that. |

So a blown fuse is `failed` when it's found, and `close` when it's replaced. Don't `close` a suspect
that never tripped, since a later `sound` doesn't reach back past that.

### Devices that aren't in their normal position

The command lists these after the customers. `open` and `closed` are what crews have reported, and
`suspected` marks a suspect.

`presumed open` marks a suspect that a crew fed around by closing another device, or that lost the
blame when a tie joined two dark areas. Nobody has looked at it, but it's taken to be open, so those
behind it show as out if they lose the other supply. It's listed even if it's normally open. A
report on the device settles it: `open` or `failed` makes it an ordinary open device, `close` closes
it from then on, and `sound` undoes its blame. In the library's `Summary.off_normal`, it's
`:presumed_open`.

## The library

Add this folder to your project with `stet add FOLDER utility/outages`, and start at outages.stet.
Read a network from text, or fill in a `network.Plan` yourself.

```stet
import utility/outages { Tracker }
import utility/outages/formats
import utility/outages/network { Network }

test "two calls blame a fuse" {
  plan = formats.parse_plan("substation north\nfuse F1 north ash\ncustomers ash ann bo cy")
  var tracker = Tracker(Network(plan))
  start = Moment.epoch()
  _ = tracker.report(start + 5m, :call("bo"))
  _ = tracker.report(start, :call("ann"))  // This one is late.

  summary = tracker.summary(start + 30m)
  cy = summary.customers["cy"]
  expect cy.seconds() == 30 * 60
  expect cy.incident is some(id) and summary.incidents[id].cause == :suspected("F1")
}
```

## How it decides

These are the main rules. [NOTES.md](NOTES.md) has the finer ones, and those that must always hold.

**Blaming a device.** The callers whom one smaller outage would explain say nothing against a
device, so only the others count. A fuse takes one such caller, and a switch or a breaker takes two.
A device also takes one for every 100 customers behind it who aren't in a dark area already
(`--customers-per-caller`). The farthest device upstream that passes this *test of evidence* is
blamed. Its customers are counted from the first call, each for as long as it supplied them.

**Which calls count.** A guess counts against a device if it began in the last hour (`--window`),
and after the device was last switched or reported closed or sound. The device must also have
supplied its callers when they called. That goes for the caller who began it too, even if she has
since been split off and no longer adds to the count.

**Switching between calls.** A device has to pass the test as the network is switched now, and also
as it was at each call. Any device that lay between it and some of its callers, and was their sole
supply when each called, explains them as one smaller outage, whatever has been switched or reported
since.

**A `neighbors` caller** counts as two toward the one for every 100 customers, and also in the
smaller outage that's set aside. She's still one person, so she alone never gets a device blamed,
and the two callers that a switch or a breaker takes must be different people. Her first call
decides what she counts for, until a repair or a restoration.

**A failed device** explains guesses, and one caller is enough. A guess qualifies if it's behind the
device with no open or suspected device between, and meets the conditions under *Which calls count*,
though it can be of any age. The newest is explained, and so are those that began at most the window
before it. The oldest of them goes on as the device's incident, and its customers are counted from
when that began, each for as long as it supplied them. If the device is open, suspected or in a
loop, `failed` is just an `open`.

**A sound device** can't be blamed at any time since its last `open`, `failed` or `close` report, or
since the start. The calls are weighed as usual against every other device, and other reports take
effect on that corrected picture. The command lists these devices last, under `Found sound`. The
report changes nothing if a crew has reported the device open, or if it's still open as it normally
is.

**Switching.** Each dark area is one incident. Opening a device inside it splits it, closing one
between two merges them, and closing one to a section with power restores it. An incident keeps the
minutes that passed while customers were in it.

**Loops** are accepted and pointed out, so a crew can close a tie before opening the old supply. A
loop in the network file is pointed out too, since it may be a tie that lacks the word `open`. A
device in a loop isn't blamed, since its failure alone would cut nobody off.

**Late reports** take effect at their own time, and reports of the same moment take effect in the
order that they arrived. But if a caller has power, and got it back at the very time of the call,
the call only goes in the history of the incident that they were last in.

## Limits

### It can count too many minutes

In these cases, minutes are counted for customers who may have had power, until the right report
comes.

- **Restoring an area doesn't end the guesses inside it.** Only a blame or a `failed` explains them.
  If ann calls, and her fuse is then reported `open` and closed, she stays out until `repair ann`.
  So does a caller whom a `failed` passed over, such as one who called more than the window before
  the newest guess began. A suspect that's left stays out in the same way, until it's closed.
- **A wrong guess lasts until its device is found sound.** If two blown fuses get breaker B1 blamed,
  replacing both restores nobody. `sound B1` undoes the blame. `close B1` ends the incident, but the
  minutes up to then stay counted, unless a `sound B1` is given a time before that close.
- **`sound` clears the device, and not the calls.** They may leave lone callers or get another
  device blamed, and each of those needs a report of its own.
- **`failed` takes the newest guess on trust,** however old it is, so an unrelated old call can
  start the count too early. If ann's call on Monday was never answered, and her fuse is found blown
  on Friday, her neighbors are counted from Monday. A `repair ann` with Monday's time corrects that.

### It can count too few minutes

- **A `failed` with a time after a transfer or a loop doesn't explain the callers who were moved.**
  Say that cat calls at 08:00, her section is moved to another feeder from 08:20, and her old
  breaker is reported `failed` at 08:30. Those who were left on it are counted from 08:30 and not
  from 08:00, and cat stays out. Giving the `failed` a time before the switching mends that.
- **One more call can take minutes away.** A `failed` passes over calls from more than the window
  before the newest guess. If ann calls at 08:00 and her breaker is found failed at 10:00, the
  feeder is counted from 08:00. If bea also called at 09:30, everyone but ann is counted from 09:30.
- **A line of switches with one caller after each never gets a blame.** At each switch, the next one
  would explain all the callers but one. They stay lone callers until a `failed` explains them all.
- **A repeated call isn't fresh evidence, even hours later.** If ann called at 01:00 and is still
  out, her second call at 11:00 doesn't help abe's at 11:01 to get their fuse blamed.

### Some storms are slow

Two things are much slower than the times in the next section.

- **A low `--customers-per-caller` is slow on long feeders.** With 7,500 calls on ten feeders of 500
  switches behind one main breaker, 10 customers per caller took 20 s where 100 took about 1 s.
- **A mesh of closed ties is slow.** With 2,000 calls on a mesh of 50 by 50 sections, a summary took
  at least ten times as long as it did with the ties open.

## How long it takes

These times are rough, and depend a good deal on the storm. Each new caller costs a pass over their
feeder, so the size of a feeder matters most. For half a million customers and 75,000 to 90,000
reports, a summary has taken this long:

| Customers on a feeder | Time |
|-|-|
| 1,000 | 1 to 2 s |
| 5,000 | 7 to 30 s |
| 50,000, behind one main breaker | 2 to 45 s |

So unless you need a main breaker to be blamed or switched, call the section behind it the
substation. If each feeder is also switched hundreds of times while the calls come in, a summary can
take two or three times as long.

Thousands of `failed` and `sound` reports usually cost no more than `open` and `close` do. But a
`failed` looks back over its feeder's switching since the call that it explains:

| Failures | Customers on a feeder | Switching on each feeder since the call | Time |
|-|-|-|-|
| 5,000 fuses | 5,000 | none | 1 s |
| 5,000 fuses | 5,000 | 100 times | 5 s |
| 2,000 | 10,000 | 1,000 times | 30 s |

If 1,000 switches along each of four feeders fail in turn, and each explains a call from before them
all, a summary can take a minute.

## What's proved, and what's only tested

`stet prove` checks the proofs, which hold for every network and every run of reports.
`stet test --scripts` runs the tests.

In the proofs, a section *has power* if some route of closed devices joins it to a substation, and a
device that's suspected or presumed open counts as open. src/routes.stet defines that, apart from
any code. The proofs go by the library's own record of which devices are open.

### Proved

**Minutes**
- No moment is counted twice for a customer, and the incidents' shares add up to the customers'
  time.
- The time between two reports goes to the incident that each customer was in, and nothing later in
  the same replay takes it away. Whoever is still out is counted up to the summary's time.
- A late report or a `sound` changes what the next replay counts, and these hold of that one too.
- Only a call or a `failed` can add past time. A blame or a `failed` only adds moments at which its
  device was the customer's sole supply.
- A blame adds all of those moments from where its count starts. At that start, its device was the
  sole supply of the first caller who is on record for the incident.

**Who is out**
- Everyone without power is in an incident, and anyone else who is in one has a recorded call.
- However the network is switched, going upstream from any section leads to a substation, along real
  devices, which may be open.

**Blame**
- A device is only blamed on the recorded calls of at least two different people, or three for a
  switch or a breaker, whatever they say of their neighbors.
- It was each one's sole supply as the network was switched when they called. Here a suspect counts
  as closed, until a crew opens it or feeds around it.
- Each of those calls came after a crew last reported the device closed, or cleared it as sound.
- A device that's found sound is never a suspect in the time that the finding covers.
- Given the counts of customers and callers, the test of evidence is the one described above. It
  never passes a switch or a breaker for one person beyond a smaller outage.
- A `failed` only ends a lone caller's incident if the device was their sole supply when they
  called. A suspect only qualifies if that holds of each caller who was found for it.

**Reports**
- A report is refused just if its name is unknown, and then it changes nothing. Any other is kept as
  it was given, and has an outcome in each summary from its time on.
- When a report takes effect, a caller is out unless they've just been restored, a repaired customer
  has no incident of their own, and a device is open or closed as the crew said. A `sound` moves no
  device, and only an `open` or a `failed` makes one `open` rather than `presumed open`.
- A first call is recorded with its kind, unless its caller has just been restored. A repeat from
  someone who is out changes no recorded call, no minutes and no device.
- A call from someone who has power, and got it back at that very time, puts nobody out, adds no
  time and isn't kept as evidence. Its outcome is the incident that they were restored from.

### Only tested

- **Minutes.** The tests check that the oldest guess gives the start of a count, and that the right
  first caller and time are on record for it. They check that a `failed` adds all the past time that
  it should, that a call adds none unless it gets a device blamed, which incident gets that time,
  and how times become seconds.
- **Who is out.** They check that each customer is in the right incident, that it's an active one,
  and that a lone caller stays out until a repair, a blame or a failure. They also check which end
  of a tie is upstream.
- **Blame.** They check the choice of recent calls, and the counts of customers and callers, both as
  the network is switched now and as it was at each call. They check that the farthest device that
  passes is blamed and no other is, and that a `close` or a `sound` leaves earlier calls to count
  against other devices. They also check that a suspect's callers are found, and that a `failed`
  explains just the guesses that it should.
- **Reports.** They check that reports are replayed in time order however they arrived, and that a
  device stays as it was reported. They check that a call stays on record until a repair or a
  restoration and no longer, and that an outage of no time is remembered through its moment.
- **The rest.** Histories, pointing out loops, the file formats, the output and the exit codes are
  only tested. So is that a network matches its plan, and that a replay finishes without a panic.

Two things are checked as the program runs: that a replay never goes back in time, and that no
device is moved to the position that it's already in.

Besides examples, the tests run random storms on random networks. After every report, they compare
each history, outcome and position, and everyone's time, with those of a slow model. They check each
blame against every smaller outage, as the network was switched at each call. They also shuffle the
reports and swap the devices' ends, and check that the summary stays the same.
