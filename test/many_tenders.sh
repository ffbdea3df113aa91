#!/bin/sh
# Runs the built program, $PROGRAM, on thousands of tenders in a store that has many other records.
set -eu

fail() { echo "$*"; exit 1; }

"$PROGRAM" init tenders --scripted-clock

# Each of 10,000 tenders gets five bids, whose bidders first try to read the first one's.
awk 'BEGIN {
  print "clock 2027-04-01T09:00:00Z\nwide: begin"
  for (i = 0; i < 100000; i++) printf "wide: write lot/%d open\n", i
  print "wide: commit"
  for (i = 0; i < 10000; i++) {
    printf "tender t%d/ 2027-04-01T12:00:00Z\n", i
    for (j = 0; j < 5; j++)
      printf "b: begin\nb: read t%d/0\nb: write t%d/%d price\nb: commit\n", i, i, j
  }
}' > script
[ "$("$PROGRAM" run tenders script | grep -c '= sealed')" -eq 50000 ] || fail "a bid was read"

"$PROGRAM" history tenders > out
[ "$(grep -c 'is sealed until' out)" -eq 10000 ] || fail "history doesn't name every tender"
[ "$(wc -l < out)" -eq 110001 ] || fail "history doesn't list just the other records"

awk 'BEGIN {
  print "clock 2027-04-01T12:01:00Z"
  for (i = 0; i < 10000; i++) printf "opening t%d/\n", i
}' > script
[ "$("$PROGRAM" run tenders script | grep -c '^  stands')" -eq 50000 ] || fail "an opening lost a bid"
[ "$("$PROGRAM" history tenders | wc -l)" -eq 150001 ] || fail "history doesn't list the opened bids"
