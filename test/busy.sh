#!/bin/sh
# Replays a busy hour at a substation whose 10 feeders and 50,000 customers share a main breaker.
# That takes under a second, and the limit is loose enough for a slow machine.
set -eu
. test/support/feeder.sh
work=$(mktemp -d)
trap 'rm -rf "$work"' EXIT
cd "$work"

{
  echo "substation north"
  echo "breaker M north bus"
  for f in $(seq 0 9); do feeder "$f" bus 500 10; done
} > network

# On each feeder, crews open 100 fuses at 08:20 and close them at 08:30. Ten others blew at 08:00,
# and each is blamed when its second customer calls at 08:50.
awk 'BEGIN {
  for (f = 0; f < 10; f++) {
    for (l = 400; l < 500; l++) {
      print "2027-01-06T08:20:00Z open F" f "." l
      print "2027-01-06T08:30:00Z close F" f "." l
    }
    for (l = 0; l < 10; l++) {
      print "2027-01-06T08:00:00Z call c" f "." l ".0"
      print "2027-01-06T08:50:00Z call c" f "." l ".1"
    }
  }
}' > events

timeout 20 "$PROGRAM" network events > out
minutes=$((10 * (1000 * 10 + 100 * 50)))
echo "As of 2027-01-06T08:50:00Z: 1000 out, $minutes min interrupted in all" > expected
head -n 1 out | diff expected -
