#!/bin/sh
# Replays the README's example through the built program, $PROGRAM. It runs in an empty folder.
set -eu
example=$(dirname "$0")/../example

"$PROGRAM" "$example/town.network" "$example/storm.events" > out
diff "$example/storm.out" out

code=0
"$PROGRAM" "$example/town.network" missing 2> err || code=$?
[ "$code" = 2 ]
grep -q 'no such file or folder' err
