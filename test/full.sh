#!/bin/sh
# Checks that output which is lost on a full device can't pass for a whole report.
set -eu
if [ ! -c /dev/full ]; then
  echo "this system has no /dev/full" > "$SKIP_FILE"
  exit 0
fi

code=0
errors=$("$PROGRAM" example/town.network example/storm.events 2>&1 > /dev/full) || code=$?
echo "It exited with $code, and said: $errors"
[ "$code" = 3 ]
echo "$errors" | grep -q 'the output is incomplete'
