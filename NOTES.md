# Notes

## Open questions about the spec
None.

## Rules that must always hold
1. My commit's stamp agrees with every date, minute and second that my transaction was told.
2. Transactions that conflict are stamped in the order they took effect, so running them one at a
   time in the order of their stamps would give each what it really read.
3. Once anyone has been told what a record held at a past moment, that answer never changes.
4. Whatever I was told has been saved, be it a commit, an answer or a tender's new closing time, and
   every run goes by it, even after a crash or a power cut. A transaction is saved whole or not at
   all, and nothing, not even a postponement, loses or restamps a bid that I was told was committed.
5. I'm refused only when no moment is left for my stamp, I'm told the two facts that left none, and
   my refused transaction changes no record.
6. Nothing is stamped before its transaction began. No new commit is stamped before any of its
   values or deletions was entered or, if it changes a record, more than 60 seconds before it was
   committed.
7. Nothing is stamped in the future by the store's clock. On a store that follows the system clock,
   no new commit is stamped more than five seconds ahead of that clock.
8. Until a tender opens, no reply shows a value that was committed to one of its bids.
9. An opening record shows every closing time that its tender has had, and is the same whenever
   it's given.
10. Using a copy of a store never changes what another store holds or answers.

## Other rules

### Transactions
- The clock's answer is what it really reads. So a transaction that asks for the minute in two
  different minutes is refused, and isn't given the old answer again.
- A read takes effect when it's made, and sees the newest committed version, never an older one. A
  repeated read gives the same value, unless either is `sealed`. Nobody else sees a write until it's
  committed.
- A `write` or `delete` counts even if it repeats an earlier one, or what the record already holds.
  It raises the interval, and brings in the 60-second limit. If no moment is left, the whole
  transaction is refused at that step, with the changes that it entered in time.
- What has happened to a record since a transaction wrote it is only found at the commit, as the
  60-second limit is, so a printed interval shows neither. That limit is never named in the
  explanation of a commit.
- If two facts give the same earliest moment, the one that's named is `it changed KEY then`, or
  otherwise the one that was found first. A read of a bid finds the opening before the version.
- Nobody waits for another transaction. Of two that can't both commit, the first to commit wins.
  Those that don't conflict may share a stamp.
- Once a transaction is refused, its steps are skipped up to its `commit` or `abort`, or a new
  `begin`.
- Names and keys are single words, compared byte for byte. Runs don't share open transactions, even
  of the same name. A name can be used again, and proves nothing about who used it.

### Questions
- `as-of` includes a version stamped at that very moment, and settles its record up to then.
  `history` and `closing` settle it up to now. With no key they also settle records that don't exist
  yet. `explain` settles none.
- A question about the future is refused as that, even if it's about a sealed bid.
- `explain` doesn't list aborted or abandoned transactions, which aren't saved. One that another
  run's commit refuses is only listed once its own run has taken another step, and is abandoned if
  there's none.
- Every question needs write access to the store.
- Values are printed as JSON strings.

### Tenders
- A closing time has already come if it's the very moment of the `tender` or `postpone` step.
- For `tender` and `opening`, a deletion is a version, even of a record that held nothing. A change
  that isn't committed yet doesn't refuse a tender, and becomes a sealed bid.
- What came before a tender was declared still binds its bids. So a question or a read from then can
  get one refused.
- What a question left out as sealed stays unsettled when the tender opens.
- A read that's answered `sealed` doesn't count as a read, so its transaction may be stamped after
  the opening.
- After a postponement, a withdrawal or an amendment that missed the old closing time counts, just
  as a bid does.

### Time
- Times are in the years 0 to 9999, to the microsecond, apart from the very first and last. Finer
  digits are dropped. A time may be given with an offset, but is always shown in UTC. A `tender` or
  `postpone` that would open after the year 9999 is a mistake.
- A scripted clock starts in 1970.
- Each step of a transaction, each `tender` or `postpone` and each question takes one microsecond of
  the store's clock, even if it's refused. If the system clock is set back, the store's moves only
  by those microseconds until it's caught up with.
- The two clocks are compared at each of those, but not at a `wait`. The store's reads the moment
  that the step would get.
- A clock that's too far ahead also stops an `abort`, a step that would be skipped, and one whose
  name isn't open. That isn't a refusal, and open transactions are abandoned. The message gives the
  readings of that moment, even if a question has already warned.

### Runs and scripts
- Runs get their turns in no fixed order, and wait without limit. So one that's suspended in its
  turn, as by Ctrl-Z, holds everybody up, and their bids may become late or be refused.
- On a scripted clock, `clock` is much quicker than `wait`, since it doesn't end a turn.
- An idle run prints and saves nothing, and only reports a damaged or moved store at its next step.
- A script stops at its first mistake. What it had committed stays.
- Any of Unicode's white space may follow a carriage return in a comment.

### The store's files
- After a crash or exit code 3 or 4, a commit, a tender or a postponement that wasn't reported may
  still have been saved. `explain` or `opening` tells whether it was.
- Whatever the log has beyond what its head covers is erased.
- A damaged store isn't used or repaired. A run takes it as damage if the head's clock is behind a
  step that it has already seen, as when a backup is restored under it. It doesn't notice a change
  to a part of the log that it has already read, though the next run does. Files that are copied
  into a store during a turn can leave it damaged.
- A run keeps to the folder that it opened. If that's moved, or its name is given to another, the
  turn that's under way is saved where it began, and the next ends the run with exit code 3.
- A store may be reached through a symbolic link, but its `head` and `log` can't be symbolic links.
