#!/bin/sh
# Replays a busy hour at a substation whose 10 feeders and 50,000 customers share a main breaker.
# That takes under a second, and the limit is loose enough for a slow machine.
set -eu
work=$(mktemp -d)
trap 'rm -rf "$work"' EXIT
cd "$work"

awk 'BEGIN {
  print "substation north"
  print "breaker M north bus"
  for (f = 0; f < 10; f++) {
    print "breaker B" f, "bus", "t" f ".0"
    for (l = 0; l < 500; l++) {
      if (l) print "switch S" f "." l, "t" f "." (l - 1), "t" f "." l
      print "fuse F" f "." l, "t" f "." l, "l" f "." l
      line = "customers l" f "." l
      for (c = 0; c < 10; c++) line = line " c" f "." l "." c
      print line
    }
  }
}' > network

# On each feeder, crews open 100 fuses at 08:20 and close them at 08:30. Ten others blew at 08:00,
# and each is blamed when its second customer calls at 08:50.
awk 'BEGIN {
  for (f = 0; f < 10; f++) {
    for (l = 400; l < 500; l++) {
      print "2027-01-06T08:20:00Z open F" f "." l
      print "2027-01-06T08:30:00Z close F" f "." l
    }
    for (l = 0; l < 10; l++) {
      print "2027-01-06T08:00:00Z call c" f "." l ".0"
      print "2027-01-06T08:50:00Z call c" f "." l ".1"
    }
  }
}' > events

timeout 20 "$PROGRAM" network events > out
minutes=$((10 * (1000 * 10 + 100 * 50)))
echo "As of 2027-01-06T08:50:00Z: 1000 out, $minutes min interrupted in all" > expected
head -n 1 out | diff expected -
