As of 2027-01-06T10:00:00Z: 0 out, 400 min interrupted in all

Incident 9: B1 suspected, restored, 176 min
  2027-01-06T08:00:00Z began as service to bob
  2027-01-06T08:00:00Z bob called
  2027-01-06T08:08:00Z 1 merged in
  2027-01-06T08:08:00Z 3 merged in
  2027-01-06T08:08:00Z 4 merged in
  2027-01-06T08:08:00Z B1 blamed for bob, cat, cyd, ann, abe
  2027-01-06T08:30:00Z 5 split off at S1
  2027-01-06T08:35:00Z restored

Incident 1: F3 suspected, merged into 9, 12 min
  2027-01-06T08:02:00Z began as service to cat
  2027-01-06T08:02:00Z cat called
  2027-01-06T08:04:00Z 2 merged in
  2027-01-06T08:04:00Z F3 blamed for cat, cyd
  2027-01-06T08:08:00Z merged into 9

Incident 2: service to cyd, merged into 1, 0 min
  2027-01-06T08:04:00Z began as service to cyd
  2027-01-06T08:04:00Z cyd called
  2027-01-06T08:04:00Z merged into 1

Incident 3: service to ann, merged into 9, 2 min
  2027-01-06T08:06:00Z began as service to ann
  2027-01-06T08:06:00Z ann called
  2027-01-06T08:08:00Z merged into 9

Incident 4: service to abe, merged into 9, 0 min
  2027-01-06T08:08:00Z began as service to abe
  2027-01-06T08:08:00Z abe called
  2027-01-06T08:08:00Z merged into 9

Incident 5: S1 open, restored, 200 min
  2027-01-06T08:30:00Z split from 9 at S1
  2027-01-06T08:40:00Z 7 split off at S2
  2027-01-06T10:00:00Z restored

Incident 7: S2 open, restored, 10 min
  2027-01-06T08:40:00Z split from 5 at S2
  2027-01-06T08:45:00Z restored

Customers
  ann: 35 min (33 min in 9, 2 min in 3)
  abe: 35 min (35 min in 9)
  bea: 120 min (30 min in 9, 90 min in 5)
  bob: 120 min (30 min in 9, 90 min in 5)
  cat: 45 min (24 min in 9, 6 min in 1, 10 min in 5, 5 min in 7)
  cyd: 45 min (24 min in 9, 6 min in 1, 10 min in 5, 5 min in 7)

Not in their normal position
  S2 open
  T1 closed
