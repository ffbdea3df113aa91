# Reviews

## 2027-01-07, at ff99332

One bug, in the use of the store's files. No wrong stamp, answer, seal or postponement was found.

### Bug: a question to a hard-linked copy erases commits from the real store

    bids init s
    printf 'ann: begin\nann: write bid/ann 41000\nann: commit\n' | bids run s
    cp -al s snap
    printf 'bob: begin\nbob: write bid/bob 42000\nbob: commit\n' | bids run s
    bids history snap
    bids history s

**Right answer:** the last command lists both bids, since Bob was told `committed` (rule 4 in
NOTES.md) and only a question has been asked since. NOTES.md says that `head` and `log` "can't be
links", so a refusal with no harm done would be right too. That's what a symbolic link gets.

**What it did:** every command but the last exits with 0, and none warns. The last exits with 3:
`the store's log is damaged or cut short, so the store wasn't used`. Bob's bid is gone from `s/log`,
and the store can't be used again.

It also happens between two backups that share their unchanged files, as snapshot tools leave them.
Copy a sound store to `mon` as README.md says, and run `cp -al mon tue`. After `bids history mon`
and `bids history tue`, `mon` is damaged.

### For the owner to decide

Each of these was seen, and follows from a rule or a gap in README.md or NOTES.md, but could hurt a
user. The tender `r/` closes at 12:00:00 on 2027-05-03.

1. **Anybody can postpone, and no later reply shows that it happened.** Bob bids at 12:00:30, and
   runs `postpone r/ 2027-05-03T12:00:31Z`. The opening says that `r/` closed at 12:00:31 and that
   his bid stands. A withdrawal at 12:00:30 counts too. Only `log` still has the first closing time.
2. **A mistyped postponement can't be undone.** After `postpone r/ 2072-05-03T15:00:00Z`, the right
   year is refused, and the bids already made are sealed for 45 years.
3. **Anybody can overwrite or withdraw a sealed bid, under any name.** Whoever runs
   `ann: delete r/ann` makes the opening say `withdrawn … by ann`.
4. **An open tender can't be postponed,** though the ticket lists no such refusal. Postponing works
   at 12:00:59.999999, and not from 12:01, which is when `opening` first shows how many bids came.
   So it's of little use for the ticket's "too few bids". This is the open question in NOTES.md.
5. **The seal can be got around.** `grep` finds a sealed price in `log`. With the store's clock an
   hour ahead (set by editing `head`), `opening` shows the prices half an hour before closing, with
   a warning and exit code 0, and `postpone` is stopped.
6. **Restoring only `head` erases later bids and postponements,** with no warning. The tender goes
   back to its old closing time.
7. **A run that's suspended in its turn holds up every other run,** with no limit and no message.
8. **A price that's entered in time is late unless its interval ends before closing.** Entered at
   11:59:58 with no `ask`, and committed at 12:00:01, it's left out of the opening. `ask minute`
   doesn't help if a tender closes in the middle of that minute.
9. **A read from before a tender was declared can get a timely bid refused.** Bob reads `r/ann` a
   month early, and commits at 12:00:00. Ann was told 11:59, commits just after him, and is refused.

### What was tried, on the built program

- About 2,500 random races of 250 steps among three live runs, with kills, against a separate model.
  They aimed at the microseconds around closings and openings. Every stamp, refusal, read, listed
  version, tender and postponement agreed.
- On the system clock: 200 bidders who bid and postpone at once, 400 runs killed at random, and a
  bidder beside four busy scripts, who waited 64 ms at most. Nothing that was reported was lost.
- Both files cut short and changed at every byte; a store that's moved, restored, emptied or made
  anew under a run; symbolic links; a store inside a store; replies and the log as a script; and
  closed or full output.
- Odd keys and values, CRLF, a byte-order mark, a leap second, offsets, and the years 0 and 9999.
- A 300 MB value, a commit of 1.1 million writes, and 200,000 each of open readers, versions and
  postponed tenders. Each took under 3 s. The slowest case was 1,440 `history` lines with no key
  over 100,000 sealed bids, which took 27 s though they list no bid.
