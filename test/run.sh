#!/bin/sh
# Replays the README's examples through the built program, $PROGRAM.
set -eu
example=$PWD/example
readme=$PWD/README.md
work=$(mktemp -d)
trap 'rm -rf "$work"' EXIT
cd "$work"

# README.md shows both of the street's files and the output, in that order.
"$PROGRAM" "$example/street.network" "$example/street.events" > out
sed -n '/^## Try it/,/^## /s/^    //p' "$readme" | grep -v 'tmp/outages' > shown
cat "$example/street.network" "$example/street.events" out | grep . | diff - shown

"$PROGRAM" "$example/town.network" "$example/storm.events" > out
diff "$example/storm.out" out

code=0
"$PROGRAM" "$example/town.network" missing 2> err || code=$?
[ "$code" = 2 ]
grep -q 'no such file or folder' err
