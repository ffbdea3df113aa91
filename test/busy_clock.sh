#!/bin/sh
# Runs the built program, $PROGRAM, on two million cheap steps. They take less than their
# microsecond, but mustn't push the store's clock into the future.
set -eu

"$PROGRAM" init busy
awk 'BEGIN { for (i = 0; i < 1000000; i++) print "a: begin\na: abort"; print "a: begin\na: commit" }' > script
"$PROGRAM" run busy script | tail -n 1 > out
now=$(date -u +%Y-%m-%dT%H:%M:%S.%6NZ)
stamp=$(sed 's/.*stamped //' out)
[ "$(printf '%s\n' "$stamp" "$now" | LC_ALL=C sort | tail -n 1)" = "$now" ] || {
  echo "stamped $stamp at $now"
  exit 1
}
