#!/bin/sh
# Replays the README's example through the built program, $PROGRAM.
set -eu
example=$PWD/example
work=$(mktemp -d)
trap 'rm -rf "$work"' EXIT
cd "$work"

"$PROGRAM" "$example/town.network" "$example/storm.events" > out
diff "$example/storm.out" out

code=0
"$PROGRAM" "$example/town.network" missing 2> err || code=$?
[ "$code" = 2 ]
grep -q 'no such file or folder' err
