#!/bin/sh
# Replays 5,000 calls on two long feeders whose far halves are moved to a tie midway, so that each
# later call has the breaker weighed and passed over. That takes a few seconds, and the limit is
# loose enough for a slow machine.
set -eu
. test/support/feeder.sh
work=$(mktemp -d)
trap 'rm -rf "$work"' EXIT
cd "$work"

{
  echo "substation north"
  for f in 0 1; do
    feeder "$f" north 500 10
    echo "switch T$f t$f.499 t$f.0 open"
  done
} > network

# Every fuse but the first blows, and all the switches are found sound. The first switch was still
# the sole supply of every caller, so the calls say nothing against the breaker.
awk 'BEGIN {
  for (f = 0; f < 2; f++) {
    for (l = 1; l < 500; l++) {
      for (c = 0; c < 5; c++) print "2027-01-06T08:" (l < 250 ? 20 : "00") ":00Z call c" f "." l "." c
      print "2027-01-06T" (l == 250 ? "08:05" : "09:00") ":00Z sound S" f "." l
    }
    print "2027-01-06T08:10:00Z close T" f
    print "2027-01-06T08:11:00Z open S" f ".250"
  }
}' > events

timeout 60 "$PROGRAM" network events > out
minutes=$((2 * (2500 * 60 + 2490 * 40)))
echo "As of 2027-01-06T09:00:00Z: 9980 out, $minutes min interrupted in all" > expected
head -n 1 out | diff expected -
