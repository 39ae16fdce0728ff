# Notes

## Rules that must always hold
1. Every minute that a customer is without power is counted once, under one incident, however
   incidents split and merge, and however late a finding arrives.
2. Everyone supplied through a blamed or opened device is out, and nobody else is, apart from lone
   callers.
3. A device is only blamed if it supplied each of its callers as the network was switched when they
   called.
4. One caller never gets a device blamed, however often they call, and a smaller outage plus one
   stray caller never gets a switch or a breaker blamed, whatever was switched between the calls. A
   caller is one person here, whatever they say of their neighbors.
5. A report that arrives late gives the same outages and minutes as if it had come on time, after
   any others of the same moment.
6. An incident that's split, merged or restored keeps its history and its minutes.
7. A call with the very time of its caller's restoration never puts anyone out, if the caller has
   power when it takes effect.
8. A device is never blamed for a call from before a crew last reported it closed or sound.
9. A device found sound is never blamed during the time that the finding covers.
10. A failed device explains a call only if it supplied the caller at that time.
11. A blame's minutes always start from a call that its device supplied.
12. The order of a device's ends never changes an incident, a position or anyone's minutes.

## Other rules
- A report after `as_of` is left out.
- An incident has the number of the report that began it, counting from 1. A late report can explain
  that one away, and `Summary.outcomes` then gives the incident that it belongs to.
- When the blame moves upstream, the oldest incident goes on. When switching joins two dark areas,
  the one upstream does. Across a tie, a suspected device keeps the blame over an open one, and a
  suspect with no open device upstream over one that has. If that doesn't decide it, the incident
  that began first goes on. Two that began at the same moment go by the order in which their reports
  arrived. One that was split off began at the split.
- A customer who is out for two reasons is counted under the one nearest to them. An open device
  stays out when the device upstream is closed.
- A `failed` with no guess that qualifies is just an `open`. If it explains several, the others
  merge into the oldest, and then its history gains `F1 found failed`.
- For a blame or a `failed`, the device must have supplied the callers who are still in a guess, and
  also the one whose call began it. Once she's split off, she adds nothing to the count of callers.
  A `failed` can explain a suspect even if a split has left it no callers.
- If `failed` explains a guess in an area that was dark already, the incident that had the area
  notes the split. The one that goes on has only `F1 found failed`.
- A `sound` reaches back no farther than the device's last `open`, `failed` or `close` report, even
  if that one changed nothing.
- Calls behind a device that's found sound still count as one smaller outage for a device upstream.
- `sound` has the outcome `cleared`, and the command lists those in time order. One that changes
  nothing is pointed out as a needless `open` is. A suspect that was only fed around is cleared.
- A wrong guess lasts until its device is closed or fed around, or a `failed` explains it, and keeps
  its minutes. Only `sound` or a late report undoes it.
- One call that a device can't explain keeps its whole incident from counting against that device.
- When the evidence is tested as the network was switched at each call, the customers behind the
  device are still counted as it's switched now.
- Neighbors are counted from the first call that led to a blame, and not from the one that tipped
  it.
- Opening a suspected device confirms it. One that a crew feeds around is presumed open, and acts as
  an open one in every rule but that of `sound`.
- An `open` or a `failed` of a device that's presumed open changes only how it's listed. Its outcome
  is `no_change`, and it's pointed out as any needless `open` is.
- If a caller has power, and was restored at exactly the time of the call, the call goes at the end
  of the history of the incident that they were last in, which is its outcome. It begins no
  incident, adds no minutes and isn't evidence. That holds after a close, a tie or a repair, and
  even if the outage lasted no time. Any later call is an ordinary one. So is one from someone who
  is out again, or who wasn't among those restored, or that arrives before the restoration of the
  same time. An ordinary call may tip a blame.
- Once a blame or a `failed` has given a customer past minutes that end when they were switched to
  another supply, they count as restored at that time.
- Incidents that began before a device was last switched, or reported closed or sound, aren't
  evidence against it. They still count against every other.
- `neighbors` is a call wherever these notes speak of one. Its line in the history is
  `ann called, neighbors out too`, and a blame names her once.
- In the test of evidence, a `neighbors` caller counts as two, within rule 4. That goes for her own
  branch when the busiest is set aside, and after her incident has merged into a suspect's. But the
  two callers that a switch or a breaker takes must be different people.
- The call that's kept as a caller's evidence decides what they count for. A repeated call of either
  kind goes in the history, and changes nothing else. After a repair or a restoration, their next
  call starts afresh.
- Opening what's open and repairing a customer who has no incident of their own change nothing, and
  are pointed out.
- Closing a device that's closed and not suspected restores nobody and ends no incident. Its outcome
  is `no_change`, and the command lists it as in `line 2 found F1 already closed`.
- A dark area with no customers is an incident too.
- Times are kept to the microsecond, and counted in whole seconds, with each moment rounded down.
- A network is refused unless every section has power with the devices in their normal positions.
- A line of either file can end in LF, CR LF or CR.
- A bad line or an unknown name stops the command before it prints anything, since totals without
  that report would be wrong.
