# Notes

## Open questions
- When did the neighbors' lights go out? The spec doesn't say. They're counted from the first call
  that led to the blame, and not from the later call that tipped it.
- Does closing a device restore a lone caller behind it? Here it doesn't, unless that device was
  blamed for the call. The caller stays out until a crew reports a repair, since a forgotten
  customer is worse than a wasted visit.
- Should a wrong guess give back its minutes? Closing a suspected device ends its incident, and the
  presumed minutes stay. Only a late report of what really opened takes them back.

## Rules that must always hold
1. Every minute that a customer is without power is counted once, under one incident, however
   incidents split and merge.
2. Everyone supplied through a blamed or opened device is out, and nobody else is, apart from lone
   callers.
3. A device is only blamed if it supplied each of its callers as the network was switched when they
   called.
4. One caller never gets a device blamed, however often they call, and a smaller outage plus one
   stray caller never gets a switch or a breaker blamed.
5. A report that arrives late gives the same outages and minutes as if it had come on time.
6. An incident that's split, merged or restored keeps its history and its minutes.

## Other rules
- Reports of the same moment take effect in the order they arrived. One after `as_of` is left out.
- An incident has the number of the report that began it, counting from 1. A late report can explain
  that one away, and `Summary.outcomes` then gives the incident that it belongs to.
- When the blame moves upstream, the oldest incident goes on. When switching joins two dark areas,
  the one upstream does. Across a tie, a suspected device keeps the blame over an open one, and a
  suspect with no open device upstream over one that has. If that doesn't decide it, the area at
  the tie's first end does.
- A customer who is out for two reasons is counted under the one nearest to them. An open device,
  or a guess that's too old to be evidence, stays out when the device upstream of it is closed.
- Opening a suspected device confirms it. One that a crew feeds around is taken to be open until
  it's closed.
- Calls from before a device was last switched aren't evidence against it.
- A repeated call goes in the history, but isn't evidence. Opening what's open, closing what's
  closed and repairing a customer who has no incident of their own change nothing, and are pointed
  out.
- A dark area with no customers is an incident too.
- Time is counted in whole seconds, with each moment rounded down.
- A network is refused unless every section has power with the devices in their normal positions.
- A line of either file can end in LF, CR LF or CR.
- A bad line or an unknown name stops the command before it prints anything, since totals without
  that report would be wrong.
