2027-01-06T08:00:00Z call ann
2027-01-06T08:10:00Z call bo
2027-01-06T09:00:00Z close F1
