#!/usr/bin/env python3
"""Thirty runs that sat idle during an import each declare a tender, and a bidder isn't held up.

It needs a quiet machine and 6 GB. Run it in an empty folder, with the built program's path in
PROGRAM.
"""
import os
import random
import subprocess
import time

PROGRAM = os.environ["PROGRAM"]


def start():
    return subprocess.Popen(
        [PROGRAM, "run", "store"], stdin=subprocess.PIPE, stdout=subprocess.PIPE, text=True
    )


subprocess.run([PROGRAM, "init", "store"], check=True)
bidder, offices = start(), [start() for _ in range(30)]
keys = random.Random(1).sample(range(10**9), 300_000)
start().communicate("".join(f"t: begin\nt: write old/{key} 1\nt: commit\n" for key in keys))
time.sleep(15)

for number, office in enumerate(offices):
    office.stdin.write(f"tender t{number}/ 2999-01-01T00:00:00Z\n")
    office.stdin.close()

waits = []
while any(office.poll() is None for office in offices):
    time.sleep(0.02)
    sent = time.monotonic()
    print("ann: begin\nann: write bid/ann 900\nann: commit", file=bidder.stdin, flush=True)
    assert "committed" in [bidder.stdout.readline() for _ in range(3)][-1]
    waits.append(time.monotonic() - sent)

bidder.communicate()
assert all(office.returncode == 0 for office in offices), "a tender was refused"
assert max(waits) < 0.25, f"a bid waited {max(waits):.2f} s"
