# Notes

README.md explains the words that are used here. A call is a `call` or a `neighbors`.

## Rules that must always hold
1. Every minute that a customer is without power is counted once, under one incident, however
   incidents split and merge, and however late a finding arrives.
2. Everyone supplied through a blamed or opened device is out, and nobody else is, apart from lone
   callers.
3. An incident only counts toward a blame, or is explained by a `failed`, if the device supplied
   every one of its callers as the network was switched when they called. That includes the caller
   who began it, even once she's split off, so the minutes always start from a call that the device
   supplied.
4. One caller never gets a device blamed, however often they call, and a smaller outage plus one
   stray caller never gets a switch or a breaker blamed, whatever was switched between the calls. A
   caller is one person here, whatever they say of their neighbors.
5. A report that arrives late gives the same outages and minutes as if it had come on time, after
   any others of the same moment.
6. An incident that's split, merged or restored keeps its history and its minutes.
7. A call with the very time of its caller's restoration never puts anyone out, if the caller has
   power when it takes effect. It goes at the end of the history of the incident that they were last
   in, which is its outcome, and it isn't evidence. A close, a tie or a repair can be the
   restoration, even of an outage that lasted no time. So can a switch to another supply, once a
   blame or a `failed` has given them past minutes that end there.
8. A device is never blamed for a call from before a crew last reported it closed or sound, or for
   an incident that began before that, or before the device was last switched. Those calls count
   against other devices as usual.
9. A device found sound is never blamed during the time that the finding covers.
10. The order of a device's ends never changes an incident, a position or anyone's minutes.

## Other rules

### Incidents and minutes
- An incident has the number of the report that began it, counting from 1. A late report can explain
  that one away, and `Summary.outcomes` then gives the incident that it belongs to.
- When the blame moves upstream, the oldest incident goes on. When switching joins two dark areas,
  the one upstream does. Across a tie, a suspected device keeps the blame over an open one, and a
  suspect with no open device upstream over one that has. If that doesn't decide it, the incident
  that began first goes on. Two that began at the same moment go by the order in which their reports
  arrived. One that was split off began at the split.
- A customer who is out for two reasons is counted under the one nearest to them. An open device
  stays out when the device upstream is closed.
- A wrong guess lasts until its device is closed or fed around, or a `failed` explains it, and keeps
  its minutes. Only `sound` or a late report undoes it.
- A dark area with no customers is an incident too.
- Times are kept to the microsecond, and counted in whole seconds, with each moment rounded down.

### Calls
- A repeated call of either kind goes in the history, and changes nothing else.
- The history's line for a `neighbors` is `ann called, neighbors out too`, and a blame names her
  once. She counts as two even after her incident has merged into a suspect's.
- When the evidence is tested as the network was switched at each call, the customers behind the
  device are counted as it's switched now.
- Calls behind a device that's found sound count as one smaller outage for a device upstream.

### Crews' reports
- A `failed` with no guess that qualifies is just an `open`. If it explains several, the others
  merge into the oldest, and then its history gains `F1 found failed`.
- A `failed` can explain a suspect even if a split has left it no callers.
- If `failed` explains a guess in an area that was dark already, the incident that had the area
  notes the split. The one that goes on has only `F1 found failed`.
- An `open`, `failed` or `close` stops a later `sound` from reaching back, even if it changed
  nothing.
- A `sound` that takes effect has the outcome `cleared`, and the command lists those in time order.
- A device that's presumed open acts as an open one, except that `sound` clears it.
- These have the outcome `no_change`, and the command points them out: an `open` or a `failed` of a
  device that's open or presumed open, a `sound` of an open one, and a `repair` of a customer who
  has no incident of their own. So does a `close` of a device that's closed and not suspected, which
  is listed as in `line 2 found F1 already closed`.

### Files and options
- A report after `as_of` is left out.
- A network is refused unless every section has power with the devices in their normal positions.
- A line of either file can end in LF, CR LF or CR.
- A bad line or an unknown name stops the command before it prints anything, since totals without
  that report would be wrong.
