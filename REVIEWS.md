# Reviews

Both bugs below have since been mended. So have the first review's point 6 and the second's point 5,
and the device in the second's point 1 is now listed as `presumed open`. The first's point 1 is
settled as it stands.

## 2027-01-07, of 978cf12

One bug was found.

Tried through the built command:
- Odd files and options: years 1 and 9999, offsets, leap seconds, a BOM, mixed line ends, bad
  UTF-8, an empty event file, a window of 0s and the largest `--customers-per-caller`.
- 20,000 random storms on random networks with ties and loops. None panicked, the minutes added up,
  and everyone without power was in an active incident. Shuffling the network's lines, reordering
  arrivals and sending each report twice changed nobody's minutes.
- By hand, each limit in README.md, and blames, findings and splits around a transfer.
- Storms of up to half a million customers, changing one option or one tie at a time.

### Bug: after a split, a blame counts minutes from a call that its device didn't supply

    substation north
    substation south
    breaker B1 north a
    switch S1 a m open
    switch T1 south m
    fuse F1 m b
    fuse F2 b c
    customers a amy ann abe al
    customers b bea
    customers c cat

With the default options:

    2027-01-06T08:00:00Z call cat
    2027-01-06T08:30:00Z close S1
    2027-01-06T08:31:00Z open T1
    2027-01-06T08:40:00Z call bea
    2027-01-06T08:45:00Z open F2
    2027-01-06T08:50:00Z call amy
    2027-01-06T08:51:00Z call ann
    2027-01-06T09:00:00Z close B1

**The right answer.** cat was fed from south when she called, so her call says nothing about B1.
No call from behind B1 comes before 08:40, so abe and al can have 20 min each at most. NOTES.md
says that one call that a device can't explain keeps its whole incident from counting against it.
By that rule B1 isn't blamed here at all, and they have none. SPEC.md too wants a blamed device
upstream of its callers as the network was switched at that time.

**What it did.** Incident 1, which began with cat's call, becomes `B1 suspected, restored, 340 min`,
with `B1 blamed for bea, amy, ann`. amy, ann, abe and al have **59 min** each, counted from cat's
call at 08:00, 40 minutes before the first call that the blame names. Nothing points that out.

It takes the `open F2`, which has nothing to do with those four. Without it, and with a
`call abe` at 08:52 to get B1 blamed, they have 10 min each. They also have 10 min each if
`failed B1` takes the place of ann's call, as the last ticket's case 7 would have it.

### For the owner to decide

These are as README.md or NOTES.md describes, or close to it, but could hurt a user. Cases are on
example/town.network, as of 12:00.

1. **`neighbors` does less than its ticket says** (the open question in NOTES.md). `call cat`,
   `call cyd`, `neighbors ann` blames only F3, though by the ticket ann is the two callers that B1
   takes. So with the default options, `neighbors` is no different from `call` for a fuse with up to
   100 customers, or a switch or a breaker with up to 200.
2. **People stay out after their power is back.** After 08:00 `call ann`, 08:30 `open F1` and 09:00
   `close F1`, ann has 240 min and is still out. A `failed` that comes after an `open` of the same
   device doesn't help, though it's pointed out as changing nothing.
3. **An old call can date a whole feeder's outage.** After 01:00 `call ann`, 11:00 `failed B1` and
   11:10 `close B1`, six customers have 610 min each, with no warning.
4. **An old call silences its caller.** After 01:00 `call ann`, 11:00 `neighbors ann` and 11:01
   `neighbors abe`, F1 isn't blamed.
5. **A wrong guess keeps its minutes.** If cat, cyd, ann and abe get B1 blamed from 08:00, and F1
   and F3 are then found failed and replaced, all six are still out. And `close B1` at 09:00, then
   `sound B1` at 09:10, lists B1 as found sound, but leaves bea and bob with 60 min each.
6. **The order of a tie's ends can change minutes,** once it has joined two dark areas. README.md
   says that ends can be in either order, and only NOTES.md gives this exception. It changed the
   minutes in 1 of the 20,000 storms, and which device stayed suspected in 6 more.
7. **Some storms are much slower than README.md's times suggest.** 7,500 scattered calls in an hour,
   on ten feeders behind one main breaker, each with 500 switches in a row and 5,000 customers, take
   0.8 s. With `--customers-per-caller 10` they take 19 s, and with 1 they take 62 s. With 50
   switches on each feeder, those times are 0.3 s, 4 s and 11 s. With 100 of the long feeders, no
   main breaker and 75,000 calls, closing a tie between each pair takes a summary from 21 s to 62 s.

## 2027-01-07, of 86e8d84

One more bug was found. The code is the same as above, so that review's bug is still open too.

Tried where that review didn't look:
- 76,000 random storms, each with one real fault and callers who are really out, to compare the
  backdated minutes with the truth. The 30,000 without ties gave none to a lit house. Of the rest,
  14 did, and the shortest of those led to the bug and to point 1 below. Every history was in time
  order, and each `merged into` and `split from` was noted in the other incident too.
- By hand, the orders in which a crew might isolate, transfer and report a failure.
- The library from another project: the ends of `Moment`'s range, an empty plan, a copied tracker,
  a customer at a substation, and one name for a device, a section and a customer.
- Malformed times and options, swapped files, and a network file given twice over.
- A year of reports, rolling blackouts, a mesh, 100,000 switches in a row, 200,000 customers on one
  section, and 500,000 calls from one person.

### Bug: after a tie is closed, a breaker is blamed for calls that one smaller outage explains

    substation north
    breaker B1 north a
    switch S1 a b
    switch S2 b c
    switch T1 c a open
    fuse F1 a ash
    fuse F2 b beech
    fuse F3 c cedar
    customers ash ann abe
    customers beech bea bob
    customers cedar cat cyd

S1 fails at 08:00, and a crew moves section c to the tie. With the default options, as of 12:00:

    2027-01-06T08:00:00Z call cat
    2027-01-06T08:02:00Z call cyd
    2027-01-06T08:04:00Z call bea
    2027-01-06T08:10:00Z open S2
    2027-01-06T08:11:00Z close T1
    2027-01-06T08:15:00Z call bob

**The right answer.** B1 isn't blamed, and ann and abe have no minutes. S1 was the sole supply of
all four callers when each of them called, and it hasn't been switched, so it alone explains every
call. README.md says that a breaker takes two callers "whom no single smaller outage would explain",
and here there are none. Without the two switchings, the program blames S1 for the same four calls.

**What it did.** `B1 blamed for cat, cyd, bea, bob`, and the whole feeder is out. ann and abe have
**240 min** each, though nobody outside S1's area called. Nothing points that out. They're still out
after 08:30 `failed S1` and 09:00 `close S1`.

Two more ways to see it:
- **One stray caller condemns the feeder,** which rule 4 in NOTES.md forbids. After the first three
  calls, give just 08:10 `close T1` and 08:15 `call ann`. That's S1's outage plus one stray caller,
  and B1 is blamed, with 240 min for all six. Without the `close T1`, only F3 is blamed.
- **One feeder's outage condemns a substation.** Four feeders of 200 customers share a main breaker.
  Ten people on one feeder call, nine of them from its far end. That end is moved to the next
  feeder, and eleven more call from the near end. The main breaker is blamed, and 800 are out.
  Without the transfer, the feeder's own breaker is blamed, and 200 are out.

### For the owner to decide

These follow from README.md or NOTES.md, but could hurt a user. README.md's Limits only warn of
counting too many minutes, and 2 to 4 count too few. Cases are on example/town.network, as of 12:00.

1. **A suspect that was fed around can put lit houses out later.** B1 trips, and calls from cat,
   cyd, bea and bob get S1 blamed. After 08:30 `close T1`, 09:00 `close B1` and 09:05 `open T1`,
   every device is really back to normal. But those four are out from 09:05 on, for 700 min in all.
   S1 is listed as `open`, just as if a crew had reported it.
2. **Restoring first and reporting afterwards loses the outage.** After 08:00 `call ann`, 08:30
   `close T1` and 08:40 `failed B1`, her five neighbors on the feeder have no minutes, where they
   lost 30 each, and she stays out. A transfer does the same: after 08:00 `call cat`, 08:20
   `open S2`, 08:25 `close T1`, 08:30 `failed B1` and 09:00 `close B1`, the four who were left on B1
   have 30 min each and not 60, cyd has 5 and not 25, and cat is still out.
3. **One more call can take minutes away.** After 08:00 `call ann`, 10:00 `failed B1` and 10:10
   `close B1`, all six have 130 min. Add 09:30 `call bea`, and five of them have 40 min, while ann
   stays out. Calls are far apart at night.
4. **A sparse line never gets a blame.** Take 50 switches in a row, with one fused customer after
   each. If all 50 call within a minute, there are 50 lone incidents and no suspect. At each switch,
   the next is set aside as a smaller outage, though that one can't be blamed either.
5. **A `#` in a list of customers drops the rest silently.** With `customers ash ann #12 abe`,
   `open F1` puts only ann out. It's a comment, but meters and flats are often numbered that way.
6. **Two more slow cases.** 2,000 calls on a 50 by 50 mesh with 25,000 customers take 35 s, and 1 s
   with its ties open. After 200 rolling blackouts on each of ten feeders of 5,000 customers, 500
   `failed` fuses that explain calls from before them take 15 s, where `open` takes 2.5 s.
