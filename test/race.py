#!/usr/bin/env python3
"""Four real processes race to count in one store, while a fifth is killed again and again."""
import os
import re
import subprocess
import time
from concurrent.futures import ThreadPoolExecutor

PROGRAM = os.environ["PROGRAM"]
COMMITS_EACH = 15


def start():
    return subprocess.Popen(
        [PROGRAM, "run", "store"], stdin=subprocess.PIPE, stdout=subprocess.PIPE, text=True
    )


def send(process, line, last_reply):
    """Sends a line, and returns the match for the first reply that fits the pattern."""
    process.stdin.write(line + "\n")
    process.stdin.flush()
    for reply in process.stdout:
        if found := re.search(last_reply, reply):
            return found
    raise AssertionError(f"no reply to {line}")


def count(name):
    """Adds one to the counter until enough commits succeed, and returns their values and stamps."""
    commits = []
    with start() as process:
        while len(commits) < COMMITS_EACH:
            read = send(process, f"{name}: begin\n{name}: read n", r'read n = (?:"(\d+)"|nothing)')
            value = int(read[1] or 0) + 1
            steps = f"{name}: write n {value}\n{name}: commit"
            ending = send(process, steps, r"stamped (\S+)|refused, as")
            if ending[1]:
                commits.append((ending[1], str(value)))
    return commits


def kill_writers():
    """Kills runs that write two records in each transaction, at assorted moments."""
    for attempt in range(20):
        with start() as process:
            process.stdin.write("k: begin\nk: write left 1\nk: write right 1\nk: commit\nwait 0s\n" * 50)
            process.stdin.flush()
            time.sleep(attempt / 1000)
            process.kill()


def history(key):
    listing = subprocess.check_output([PROGRAM, "history", "store", key], text=True)
    return re.findall(r'^  (\S+)  \S+ = "(\d+)"', listing, re.MULTILINE)


subprocess.run([PROGRAM, "init", "store"], check=True)
with ThreadPoolExecutor(5) as pool:
    killer = pool.submit(kill_writers)
    reported = sorted(sum(pool.map(count, ["ann", "bob", "cy", "dee"]), []))
    killer.result()

assert history("n") == reported, "the history isn't what was reported"
assert [int(value) for _, value in reported] == list(range(1, 4 * COMMITS_EACH + 1)), "lost update"
assert history("left") == history("right"), "a transaction was saved in part"
