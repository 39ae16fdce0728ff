# A tree falls on section b, and breaker B1 trips.
2027-01-06T08:02:00Z call cat
2027-01-06T08:04:00Z call cyd
2027-01-06T08:06:00Z call ann
2027-01-06T08:08:00Z call abe

# A crew isolates the section, and restores the rest from both ends.
2027-01-06T08:30:00Z open S1
2027-01-06T08:35:00Z close B1
2027-01-06T08:40:00Z open S2
2027-01-06T08:45:00Z close T1

# This voicemail is found late. It moves everyone's start back to 08:00.
2027-01-06T08:00:00Z call bob

2027-01-06T10:00:00Z close S1
