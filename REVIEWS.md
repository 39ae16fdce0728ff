# Reviews

## 2027-01-07, of 978cf12

One bug was found.

Tried through the built command:
- Odd files and options: years 1 and 9999, offsets, leap seconds, a BOM, mixed line ends, bad
  UTF-8, an empty event file, a window of 0s and the largest `--customers-per-caller`.
- 20,000 random storms on random networks with ties and loops. None panicked, the minutes added up,
  and everyone without power was in an active incident. Shuffling the network's lines, reordering
  arrivals and sending each report twice changed nobody's minutes.
- By hand, each limit in README.md, and blames, findings and splits around a transfer.
- Storms of up to half a million customers, changing one option or one tie at a time.

### Bug: after a split, a blame counts minutes from a call that its device didn't supply

    substation north
    substation south
    breaker B1 north a
    switch S1 a m open
    switch T1 south m
    fuse F1 m b
    fuse F2 b c
    customers a amy ann abe al
    customers b bea
    customers c cat

With the default options:

    2027-01-06T08:00:00Z call cat
    2027-01-06T08:30:00Z close S1
    2027-01-06T08:31:00Z open T1
    2027-01-06T08:40:00Z call bea
    2027-01-06T08:45:00Z open F2
    2027-01-06T08:50:00Z call amy
    2027-01-06T08:51:00Z call ann
    2027-01-06T09:00:00Z close B1

**The right answer.** cat was fed from south when she called, so her call says nothing about B1.
No call from behind B1 comes before 08:40, so abe and al can have 20 min each at most. NOTES.md
says that one call that a device can't explain keeps its whole incident from counting against it.
By that rule B1 isn't blamed here at all, and they have none. SPEC.md too wants a blamed device
upstream of its callers as the network was switched at that time.

**What it did.** Incident 1, which began with cat's call, becomes `B1 suspected, restored, 340 min`,
with `B1 blamed for bea, amy, ann`. amy, ann, abe and al have **59 min** each, counted from cat's
call at 08:00, 40 minutes before the first call that the blame names. Nothing points that out.

It takes the `open F2`, which has nothing to do with those four. Without it, and with a
`call abe` at 08:52 to get B1 blamed, they have 10 min each. They also have 10 min each if
`failed B1` takes the place of ann's call, as the last ticket's case 7 would have it.

### For the owner to decide

These are as README.md or NOTES.md describes, or close to it, but could hurt a user. Cases are on
example/town.network, as of 12:00.

1. **`neighbors` does less than its ticket says** (the open question in NOTES.md). `call cat`,
   `call cyd`, `neighbors ann` blames only F3, though by the ticket ann is the two callers that B1
   takes. So with the default options, `neighbors` is no different from `call` for a fuse with up to
   100 customers, or a switch or a breaker with up to 200.
2. **People stay out after their power is back.** After 08:00 `call ann`, 08:30 `open F1` and 09:00
   `close F1`, ann has 240 min and is still out. A `failed` that comes after an `open` of the same
   device doesn't help, though it's pointed out as changing nothing.
3. **An old call can date a whole feeder's outage.** After 01:00 `call ann`, 11:00 `failed B1` and
   11:10 `close B1`, six customers have 610 min each, with no warning.
4. **An old call silences its caller.** After 01:00 `call ann`, 11:00 `neighbors ann` and 11:01
   `neighbors abe`, F1 isn't blamed.
5. **A wrong guess keeps its minutes.** If cat, cyd, ann and abe get B1 blamed from 08:00, and F1
   and F3 are then found failed and replaced, all six are still out. And `close B1` at 09:00, then
   `sound B1` at 09:10, lists B1 as found sound, but leaves bea and bob with 60 min each.
6. **The order of a tie's ends can change minutes,** once it has joined two dark areas. README.md
   says that ends can be in either order, and only NOTES.md gives this exception. It changed the
   minutes in 1 of the 20,000 storms, and which device stayed suspected in 6 more.
7. **Some storms are much slower than README.md's times suggest.** 7,500 scattered calls in an hour,
   on ten feeders behind one main breaker, each with 500 switches in a row and 5,000 customers, take
   0.8 s. With `--customers-per-caller 10` they take 19 s, and with 1 they take 62 s. With 50
   switches on each feeder, those times are 0.3 s, 4 s and 11 s. With 100 of the long feeders, no
   main breaker and 75,000 calls, closing a tie between each pair takes a summary from 21 s to 62 s.
