#!/usr/bin/env python3
"""A hundred runs sit idle during an import, and then all bid five seconds before closing.

It takes two minutes and 6 GB. Run it in an empty folder, with the built program's path in PROGRAM.
"""
import os
import subprocess
import time
from datetime import datetime, timezone

PROGRAM = os.environ["PROGRAM"]
BIDDERS = 100


def bids(*arguments, script=""):
    return subprocess.check_output([PROGRAM, *arguments], input=script, text=True)


def sleep_until(moment):
    time.sleep(max(0, moment - time.time()))


def start(store, number):
    """Returns a run, and the pipe, terminal or named pipe that it reads its script from."""
    command = [PROGRAM, "run", store]
    if number % 3 == 0:
        read_end, write_end = os.pipe()
    elif number % 3 == 1:
        write_end, read_end = os.openpty()
    else:
        command.append(f"{store}-{number}")
        os.mkfifo(command[-1])
        read_end, write_end = subprocess.DEVNULL, os.open(command[-1], os.O_RDWR)
    return subprocess.Popen(command, stdin=read_end, stdout=subprocess.DEVNULL), write_end


def hold_tender(store, uses_wait):
    """Returns at the tender's closing time."""
    closes = time.time() + 30
    bids("init", store)
    bids("tender", store, "r/", datetime.fromtimestamp(closes, timezone.utc).isoformat())
    runs = [start(store, number) for number in range(BIDDERS)]

    def send_all(lines):
        for number, (_, script) in enumerate(runs):
            os.write(script, lines.format(number).encode())

    bid = "b: write r/{} 41000\nb: commit\n"
    try:
        send_all("b: begin\nwait 25s\n" + bid if uses_wait else "b: begin\n")
        time.sleep(2)
        commits = (f"t: begin\nt: write old/{number} 1\nt: commit\n" for number in range(100_000))
        bids("run", store, script="".join(commits))
        if not uses_wait:
            sleep_until(closes - 5)
            send_all(bid)
        sleep_until(closes)
    finally:
        for process, _ in runs:
            process.kill()
            process.wait()


hold_tender("waiting", uses_wait=True)
hold_tender("reading", uses_wait=False)
time.sleep(60)
standing = [bids("opening", store, "r/").count("stands") for store in ["waiting", "reading"]]
assert standing == [BIDDERS, BIDDERS], f"only {standing} bids stood"
