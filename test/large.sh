#!/bin/sh
# Replays a storm across a large utility, with its reports in reverse order, and checks the total.
# There are 500 feeders, each with 50 laterals of 20 customers: half a million in all.
set -eu
. test/support/feeder.sh
work=$(mktemp -d)
trap 'rm -rf "$work"' EXIT
cd "$work"

for f in $(seq 0 499); do
  echo "substation s$f"
  feeder "$f" "s$f" 50 20
  if [ $((f % 2)) = 1 ]; then echo "switch T$f t$f.49 t$((f - 1)).49 open"; fi
done > network

# Each even feeder trips at 08:00, and 200 of its customers call. Its far half is moved to the next
# feeder at 09:00, and the rest is restored at 10:00. Each odd one loses every fuse until 08:30.
awk 'BEGIN {
  for (f = 0; f < 500; f += 2) {
    print "2027-01-06T10:00:00Z close B" f
    print "2027-01-06T09:00:00Z close T" (f + 1)
    print "2027-01-06T08:50:00Z open S" f ".25"
    for (l = 49; l >= 0; l--) {
      for (c = 0; c < 4; c++) printf "2027-01-06T08:%02d:00Z call c%d.%d.%d\n", c * 10, f, l, c
      print "2027-01-06T08:30:00Z close F" (f + 1) "." l
      print "2027-01-06T08:05:00Z call c" (f + 1) "." l ".0"
      print "2027-01-06T08:00:00Z open F" (f + 1) "." l
    }
  }
}' > events

"$PROGRAM" network events > out
minutes=$((250 * (500 * 120 + 500 * 60 + 1000 * 30)))
echo "As of 2027-01-06T10:00:00Z: 0 out, $minutes min interrupted in all" > expected
head -n 1 out | diff expected -

# The total is the same if every caller tells of their neighbors, which only brings blames forward.
sed 's/ call / neighbors /' events > doubled
"$PROGRAM" network doubled > out
head -n 1 out | diff expected -
[ "$(grep -c 'neighbors out too' out)" = 62500 ]
