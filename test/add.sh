#!/bin/sh
# Adds the library to a new project, as README.md says to, and runs a program there that calls it.
set -eu
library=$PWD
work=$(mktemp -d)
trap 'rm -rf "$work"' EXIT

stet new "$work/desk" tool empty
cd "$work/desk"
stet add "$library" utility/outages

cat > src/main.stet <<'END'
import utility/outages { Tracker }
import utility/outages/formats
import utility/outages/network { Network }

fn main() {
  plan = formats.parse_plan("substation north\nfuse F1 north ash\ncustomers ash ann bo cy")
  var tracker = Tracker(Network(plan))
  for name in ["ann", "bo"] { _ = tracker.report(Moment.epoch(), :call(name)) }
  summary = tracker.summary(Moment.epoch() + 1m)
  Console.print("{summary.incidents.values()[0].cause}, {summary.seconds()} s")
}
END

stet build src/main.stet --dev -o desk
[ "$(./desk)" = "F1 suspected, 180 s" ]
