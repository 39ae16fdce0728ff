#!/bin/sh
# Replays 50,000 calls behind a main breaker that's later found sound, and checks the total. That
# takes about a second, and the limit is loose enough for a slow machine.
set -eu
work=$(mktemp -d)
trap 'rm -rf "$work"' EXIT
cd "$work"

awk 'BEGIN {
  print "substation north"
  print "breaker M north bus"
  for (f = 0; f < 100; f++) {
    print "breaker B" f, "bus", "t" f
    for (l = 0; l < 100; l++) {
      print "fuse F" f "." l, "t" f, "l" f "." l
      line = "customers l" f "." l
      for (c = 0; c < 10; c++) line = line " c" f "." l "." c
      print line
    }
  }
}' > network

# Half of the feeders trip at 08:00, and all their customers call. That would get M blamed, and the
# other half counted too.
awk 'BEGIN {
  for (f = 0; f < 50; f++) {
    for (c = 0; c < 10; c++) {
      for (l = 0; l < 100; l++) print "2027-01-06T08:00:00Z call c" f "." l "." c
    }
    print "2027-01-06T08:30:00Z failed B" f
    print "2027-01-06T09:00:00Z close B" f
  }
  print "2027-01-06T10:00:00Z sound M"
}' > events

timeout 20 "$PROGRAM" network events > out
echo "As of 2027-01-06T10:00:00Z: 0 out, $((50000 * 60)) min interrupted in all" > expected
head -n 1 out | diff expected -
