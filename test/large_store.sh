#!/bin/sh
# Runs the built program, $PROGRAM, on 300,000 versions, and checks that each question has them all.
set -eu

fail() { echo "$*"; exit 1; }

"$PROGRAM" init store

# 200,000 transactions amend 1,000 bids, and then one writes 100,000 records.
awk 'BEGIN {
  for (i = 0; i < 200000; i++)
    printf "t%d: begin\nt%d: read rules\nt%d: write bid/%d %d\nt%d: commit\n", i, i, i, i % 1000, i, i
  print "wide: begin"
  for (i = 0; i < 100000; i++) printf "wide: write lot/%d open\n", i
  print "wide: commit"
}' > script
"$PROGRAM" run store script > out
stamp=$(tail -n 1 out | sed 's/.*stamped //')

[ "$("$PROGRAM" history store | wc -l)" -eq 300001 ] || fail "history doesn't list every version"
[ "$("$PROGRAM" as-of store "$stamp" | wc -l)" -eq 101001 ] || fail "as-of doesn't list every record"
[ "$("$PROGRAM" closing store "$stamp" | grep -c '^  late')" -eq 100000 ] || fail "wrong late count"
"$PROGRAM" explain store t199999 | grep -q 'committed at' || fail "explain lost a commit"
