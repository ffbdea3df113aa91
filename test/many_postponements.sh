#!/bin/sh
# Runs the built program, $PROGRAM, on thousands of tenders that are each postponed many times.
set -eu

fail() { echo "$*"; exit 1; }

"$PROGRAM" init postponed --scripted-clock

# Each of 10,000 tenders gets a bid in time, and one that misses its first closing time.
awk 'BEGIN {
  print "clock 2027-05-03T09:00:00Z"
  for (i = 0; i < 10000; i++)
    printf "tender t%d/ 2027-05-03T12:00:00Z\nb: begin\nb: write t%d/early price\nb: commit\n", i, i
  print "clock 2027-05-03T12:00:10Z"
  for (i = 0; i < 10000; i++) printf "b: begin\nb: write t%d/late price\nb: commit\n", i
}' | "$PROGRAM" run postponed > out

# Every other one is postponed by an hour, ten times over.
awk 'BEGIN {
  for (hour = 13; hour <= 22; hour++)
    for (i = 0; i < 10000; i += 2) printf "postpone t%d/ 2027-05-03T%d:00:00Z\n", i, hour
}' | "$PROGRAM" run postponed > out
[ "$(grep -c 'now closes at' out)" -eq 50000 ] || fail "a postponement wasn't reported"

printf 'clock 2027-05-03T22:00:59Z\nhistory\n' | "$PROGRAM" run postponed > out
[ "$(grep -c '[02468]/ is sealed until 2027-05-03T22:01' out)" -eq 5000 ] || fail "a seal didn't move"
[ "$(wc -l < out)" -eq 15001 ] || fail "history doesn't list just the other tenders' bids"

awk 'BEGIN {
  print "clock 2027-05-03T22:01:00Z"
  for (i = 0; i < 10000; i++) printf "opening t%d/\n", i
}' | "$PROGRAM" run postponed > out
[ "$(grep -c '^  stands.*/early' out)" -eq 10000 ] || fail "an opening lost a bid"
[ "$(grep -c '^  stands.*[02468]/late' out)" -eq 5000 ] || fail "a bid before the new time is missing"
[ "$(grep -c '^  postponed' out)" -eq 50000 ] || fail "an opening lost a postponement"
[ "$(grep -c 'after it had closed' out)" -eq 5000 ] || fail "the wrong postponements are marked"
[ "$(wc -l < out)" -eq 75000 ] || fail "a late bid was counted"
