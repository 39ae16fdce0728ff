#!/bin/sh
# Replays a storm with 10,000 findings on 10 feeders, each with 500 laterals of 10 customers, and
# checks the total. That takes a few seconds, and the limit is loose enough for a slow machine.
set -eu
. test/support/feeder.sh
work=$(mktemp -d)
trap 'rm -rf "$work"' EXIT
cd "$work"

{
  echo "substation north"
  for f in $(seq 0 9); do feeder "$f" north 500 10; done
} > network

# Every fuse blows at 08:00, and one of its customers calls. Crews find them one by one from 10:00,
# and replace them at 11:00. The calls would get the switches and breakers blamed, but all are found
# sound, and those reports come last. The odd feeders are switched off while the crews work.
awk 'BEGIN {
  for (f = 0; f < 10; f++) {
    if (f % 2) print "2027-01-06T09:30:00Z open B" f
    if (f % 2) print "2027-01-06T10:30:00Z close B" f
    for (l = 0; l < 500; l++) {
      print "2027-01-06T08:00:00Z call c" f "." l ".0"
      printf "2027-01-06T10:%02d:%02dZ failed F%d.%d\n", l / 60, l % 60, f, l
      print "2027-01-06T11:00:00Z close F" f "." l
    }
  }
  for (f = 0; f < 10; f++) {
    print "2027-01-06T09:00:00Z sound B" f
    for (l = 1; l < 500; l++) print "2027-01-06T09:00:00Z sound S" f "." l
  }
}' > events

timeout 40 "$PROGRAM" network events > out
echo "As of 2027-01-06T11:00:00Z: 0 out, $((50000 * 180)) min interrupted in all" > expected
head -n 1 out | diff expected -
[ "$(grep -c 'found failed' out)" = 5000 ]
[ "$(sed '1,/^Found sound/d' out | wc -l)" -eq 5000 ]
