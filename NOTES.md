# Notes

## Open questions
- When did the neighbors' lights go out? The spec doesn't say. They're counted from the first call
  that led to the blame, and not from the later call that tipped it.
- Does closing a device restore a lone caller behind it? Here it doesn't, unless that device was
  blamed for the call. The caller stays out until a crew reports a repair, since a forgotten
  customer is worse than a wasted visit.

## Rules that must always hold
1. Every minute that a customer is without power is counted once, under one incident, however
   incidents split and merge.
2. Everyone supplied through a blamed or opened device is out, and nobody else is, apart from lone
   callers.
3. A device is only blamed if it supplied each of its callers as the network was switched when they
   called.
4. One caller never gets a device blamed, however often they call, and one more caller never turns
   a smaller outage into a whole feeder's.
5. A report that arrives late gives the same outages and minutes as if it had come on time.
6. An incident that's split, merged or restored keeps its history and its minutes.
