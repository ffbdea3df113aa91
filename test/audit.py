#!/usr/bin/env python3
"""A bid gets in while another run works through a script of slow questions."""
import os
import subprocess

PROGRAM = os.environ["PROGRAM"]


def start():
    """Returns a run that has read the log, and is waiting for its script."""
    process = subprocess.Popen(
        [PROGRAM, "run", "store"], stdin=subprocess.PIPE, stdout=subprocess.PIPE, text=True
    )
    send(process, "explain nobody\n")
    process.stdout.readline()
    return process


def send(process, lines):
    process.stdin.write(lines)
    process.stdin.flush()


lots = "".join(f"office: write lot/{number} open\n" for number in range(100_000))
subprocess.run([PROGRAM, "init", "store"], check=True)
subprocess.run(
    [PROGRAM, "run", "store"],
    input=f"office: begin\n{lots}office: commit\n",
    stdout=subprocess.DEVNULL,
    text=True,
    check=True,
)

# Each question looks at every record. The answers are short, so printing leaves no gap for others,
# and so is the script, which arrives in one piece.
with start() as bidder, start() as auditor:
    send(auditor, "as-of 2000-01-01T00:00:00Z\n" * 140 + "history bid/ann\n")
    auditor.stdin.close()
    auditor.stdout.readline()
    bidder.communicate("ann: begin\nann: write bid/ann 900\nann: commit\n")
    assert 'bid/ann = "900"' in auditor.stdout.read(), "the whole audit ran without a break"
