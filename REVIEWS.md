# Reviews

## 2027-01-07, at ff99332

One bug, in the use of the store's files. No wrong stamp, answer, seal or postponement was found.

### Bug: a question to a hard-linked copy erases commits from the real store

    bids init s
    printf 'ann: begin\nann: write bid/ann 41000\nann: commit\n' | bids run s
    cp -al s snap
    printf 'bob: begin\nbob: write bid/bob 42000\nbob: commit\n' | bids run s
    bids history snap
    bids history s

**Right answer:** the last command lists both bids, since Bob was told `committed` (rule 4 in
NOTES.md) and only a question has been asked since. NOTES.md says that `head` and `log` "can't be
links", so a refusal with no harm done would be right too. That's what a symbolic link gets.

**What it did:** every command but the last exits with 0, and none warns. The last exits with 3:
`the store's log is damaged or cut short, so the store wasn't used`. Bob's bid is gone from `s/log`,
and the store can't be used again.

It also happens between two backups that share their unchanged files, as snapshot tools leave them.
Copy a sound store to `mon` as README.md says, and run `cp -al mon tue`. After `bids history mon`
and `bids history tue`, `mon` is damaged.

### For the owner to decide

Each of these was seen, and follows from a rule or a gap in README.md or NOTES.md, but could hurt a
user. The tender `r/` closes at 12:00:00 on 2027-05-03.

1. **Anybody can postpone, and no later reply shows that it happened.** Bob bids at 12:00:30, and
   runs `postpone r/ 2027-05-03T12:00:31Z`. The opening says that `r/` closed at 12:00:31 and that
   his bid stands. A withdrawal at 12:00:30 counts too. Only `log` still has the first closing time.
2. **A mistyped postponement can't be undone.** After `postpone r/ 2072-05-03T15:00:00Z`, the right
   year is refused, and the bids already made are sealed for 45 years.
3. **Anybody can overwrite or withdraw a sealed bid, under any name.** Whoever runs
   `ann: delete r/ann` makes the opening say `withdrawn … by ann`.
4. **An open tender can't be postponed,** though the ticket lists no such refusal. Postponing works
   at 12:00:59.999999, and not from 12:01, which is when `opening` first shows how many bids came.
   So it's of little use for the ticket's "too few bids". This is the open question in NOTES.md.
5. **The seal can be got around.** `grep` finds a sealed price in `log`. With the store's clock an
   hour ahead (set by editing `head`), `opening` shows the prices half an hour before closing, with
   a warning and exit code 0, and `postpone` is stopped.
6. **Restoring only `head` erases later bids and postponements,** with no warning. The tender goes
   back to its old closing time.
7. **A run that's suspended in its turn holds up every other run,** with no limit and no message.
8. **A price that's entered in time is late unless its interval ends before closing.** Entered at
   11:59:58 with no `ask`, and committed at 12:00:01, it's left out of the opening. `ask minute`
   doesn't help if a tender closes in the middle of that minute.
9. **A read from before a tender was declared can get a timely bid refused.** Bob reads `r/ann` a
   month early, and commits at 12:00:00. Ann was told 11:59, commits just after him, and is refused.

### What was tried, on the built program

- About 2,500 random races of 250 steps among three live runs, with kills, against a separate model.
  They aimed at the microseconds around closings and openings. Every stamp, refusal, read, listed
  version, tender and postponement agreed.
- On the system clock: 200 bidders who bid and postpone at once, 400 runs killed at random, and a
  bidder beside four busy scripts, who waited 64 ms at most. Nothing that was reported was lost.
- Both files cut short and changed at every byte; a store that's moved, restored, emptied or made
  anew under a run; symbolic links; a store inside a store; replies and the log as a script; and
  closed or full output.
- Odd keys and values, CRLF, a byte-order mark, a leap second, offsets, and the years 0 and 9999.
- A 300 MB value, a commit of 1.1 million writes, and 200,000 each of open readers, versions and
  postponed tenders. Each took under 3 s. The slowest case was 1,440 `history` lines with no key
  over 100,000 sealed bids, which took 27 s though they list no bid.

## 2027-01-07, a second review, at 573ae27

This one looked where the review above didn't. It found one more bug, in how runs take turns. The
hard-link bug above is still open.

### Bug: runs that sat idle during an import make timely bids late

A hundred bidders begin, and then sit idle while the office imports 100,000 unrelated records. The
import is over in about a second. Some 20 seconds later, and five before closing, they all bid.

    bids init s
    bids tender s r/ $(date -u -d '30 seconds' +%FT%T.%6NZ)
    for i in $(seq 100); do
      printf "b$i: begin\nwait 25s\nb$i: write r/$i 41000\nb$i: commit\n" | bids run s > /dev/null &
    done
    sleep 2
    seq 100000 | sed 's|.*|t: begin\nt: write old/& 1\nt: commit|' | bids run s > /dev/null
    sleep 95
    bids opening s r/ | grep -c stands

**Right answer:** 100. Each bid is two steps, sent in time, and conflicts with nothing. NOTES.md
times a step when its run has the turn, but says that a turn starts no new step after 20 ms, and
excuses only "a single large question or commit". There's neither here. With the import moved to
before the `tender`, so that the store is just as large, all 100 stand.

**What it did:** 51 in one try and 25 in another, on four cores. The bids took 9 to 12 seconds to
get through, and the rest were stamped after closing. Every run said `committed` and exited with 0,
and `opening` leaves the late bids out. Five more bidders, who began after the import and bid about
two seconds before closing, were held up too, and four of them were late.

The delay grows with the number of idle runs and with what was saved while they were idle. With
10,000 commits, the 100 bids took about a second. With 500,000, 20 bids took 11 to 12 seconds, against
0.02 s if their runs began after the import.

### For the owner to decide

Each was seen, and follows from README.md or NOTES.md. The tender `r/` closes at 12:00:00.

1. **Of two timely transactions on one record, only one can commit after closing.** Ann enters 41000
   at 11:59:10, and in a second transaction 39000 at 11:59:20, and both were told 11:59. She commits
   them in that order at 12:00:01. The first is stamped 11:59:59.999999, so the amendment is refused
   and the old price stands.
2. **The office's `closing` can still get a sealed bid refused.** Bob is told 11:59, and writes both
   `r/bob` and `contact/bob`. At 12:00:01 the office asks for `closing` with no key, as README.md
   shows. That settles `contact/bob`, so his commit is refused, bid and all.
3. **No reply tells a bidder that the bid is in the tender.** `Roads/ann`, or `roads/ann` with a
   pasted zero-width space in front, is `committed` like any bid. But `history` shows its price
   before closing, and `opening roads/` leaves it out. The other way round, `lot10/ann` is opened
   as a bid of the tender `lot1`.
4. **Anybody can block a prefix for good.** After one committed `delete rail/x`, of a record that
   never existed, `tender rail/` is refused.
5. **A script can be skipped whole, with no output and exit code 0.** That happens to a transaction
   named `#7`, and to a script that starts with a comment and ends its lines with CR alone.
6. **A script that says `wait 0s` after each commit crowds others out.** Another run waited up to
   0.3 s for a turn, or 1 s with syncs slowed to 5 ms. Without the `wait`, it was 50 ms.
7. **A read-only store answers nothing,** not even `explain`. So an archive has to be copied first.

A correction to item 7 of the first review: a run that's held up does say `waiting for the lock`, if
it waits long enough (seen in a 12-second wait). It still waits without limit.

### What else was tried, on the built program, with nothing wrong

- 835 runs with one system call failed, interrupted or killed, a different one each time, and limits
  on file size and open files. Nothing that was reported was lost, and the store always opened again.
- Stores written by four older commits, with 100 random scripts each. The listings and explanations
  were the same as the older program's. An older program that refused a newer store left it as it was.
- Signals during a `wait`, a read and a wait for the lock. Scripts from a terminal, a named pipe, a
  non-blocking pipe or socket and a link, sent a byte at a time, and rewritten while they ran.
- Keys that look like options, odd paths, and odd times and durations.
- Stores whose files belong to another account, by a run with no power to override that. Sharing by
  group works, and modes are kept. In a sticky folder the run ends with exit code 3.
- Twelve more shapes of large script at 50,000 and 200,000, such as a reader that's overtaken on
  every key, and a tender's whole life repeated. Time grew about in proportion, to 2 s at most.

Not tried: a real change of the system clock, a real power cut, and a network file system.
