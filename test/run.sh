#!/bin/sh
# Tries the built program, $PROGRAM, on real files and the system clock. It runs in an empty folder.
set -eu

expect_text() {
  grep -qF -- "$2" "$1" || { echo "expected '$2' in $1, but got: $(cat "$1")"; exit 1; }
}

"$PROGRAM" init store
printf 'ann: begin\nann: write bid 900\nann: commit\n' > script
"$PROGRAM" run store script > out
expect_text out 'ann: committed, stamped'

printf 'bob: begin\nbob: read bid\nbob: commit\n' | "$PROGRAM" run store > out
expect_text out 'bob: read bid = "900"'
