# Notes

## Open questions about the spec
None.

## Rules that must always hold
1. My commit's stamp agrees with every date, minute and second that my transaction was told.
2. Transactions that conflict are stamped in the order they took effect, so running them one at a
   time in the order of their stamps would give each what it really read.
3. Once anyone has been told what a record held at a past moment, that answer never changes.
4. Whatever I was told has been saved: no crash or power cut takes back a commit or an answer, and
   a transaction is saved whole or not at all.
5. I'm refused only when no moment is left for my stamp, I'm told the two facts that left none, and
   my refused transaction changes no record.
6. Nothing is stamped in the future by the store's clock, or before its transaction began.
7. No new commit is stamped earlier than the moment at which any of its values or deletions was
   entered.
8. No new commit that changes a record is stamped more than 60 seconds before it was committed.
9. On a store that follows the system clock, no new commit is stamped more than five seconds ahead
   of that clock.
10. Until a tender opens, no reply shows a value that was committed to one of its bids.
11. An opening record shows every closing time that its tender has had, and is the same whenever
    it's given.
12. Once I'm told that a tender is postponed, every run goes by its new closing time, even after a
    crash.
13. No bid that I was told was committed is lost or restamped, by a postponement or anything else.
14. Using a copy of a store never changes what another store holds or answers.

## Other rules
- Dates, minutes and seconds are those of UTC. Times may be given with an offset.
- The clock's answer is what it really reads. So a transaction that asks for the minute in two
  different minutes is refused, and isn't given the old answer again.
- A read takes effect when it's made, and sees the newest committed version, never an older one. A
  repeated read gives the same value, unless either is `sealed`. A write takes effect at the commit,
  and others can't see it until then.
- A `write` or `delete` that repeats an earlier key or value still raises the interval. If no moment
  is left, the whole transaction is refused at that step, with the changes that it entered in time.
- If two facts give the same earliest moment, the one that's named is `it changed KEY then`, or
  otherwise the one that was found first. A read of a bid finds the opening before the version.
- Nobody waits for another transaction. Of two that can't both commit, the first to commit wins.
- Runs take turns, in no fixed order, and a step is timed when its run has the turn. A turn starts
  no new step after 20 ms, but a single large question or commit may take longer.
- What was saved while one run sat idle doesn't keep others from their turns. An idle run prints and
  saves nothing, and only reports a damaged or moved store at its next step.
- A run waits for its turn without limit. So one that's suspended in its turn, as by Ctrl-Z, holds
  everybody up, and their bids may become late or be refused.
- Every `wait` ends a turn, which syncs the disk. On a scripted clock, `clock` is much quicker.
- The stamp is the latest moment of the interval that isn't in the future. Transactions that don't
  conflict may share a stamp.
- A printed interval may still be narrowed by what happened to a record since the transaction wrote
  it, or by the 60-second limit. Those are found at the commit.
- The 60-second limit is only named in a refusal that nothing else would have caused, and never in
  the explanation of a commit. Any `write` or `delete` brings it in, even of what's already there.
- Each step of a transaction, each `tender` or `postpone` and each question takes one microsecond of
  the store's clock, even if it's refused. If the system clock is set back, the store's moves only
  by those microseconds until it's caught up with.
- The two clocks are compared at each of those, but not at a `wait`. The store's reads the moment
  that the step would get.
- A clock that's too far ahead also stops an `abort`, a step that would be skipped, and one whose
  name isn't open. That isn't a refusal: open transactions are abandoned, and `explain` doesn't list
  them. The message gives the readings of that moment, even if a question has already warned.
- A scripted clock starts in 1970. Times are in the years 0 to 9999, to the microsecond, apart from
  the very first and last. Finer digits are dropped. A `tender` or `postpone` that would open after
  the year 9999 is a mistake.
- `as-of` includes a version stamped at that very moment. `closing` calls such a version late.
- `as-of` settles its record up to the moment asked about. `history` and `closing` settle it up to
  now. With no key they settle every record but the sealed bids, even ones that don't exist yet.
  `explain`, `opening`, `tender` and `postpone` settle none.
- A question about the future is refused as that, even if it's about a sealed bid, and settles
  nothing.
- What a question left out as sealed stays unsettled when the tender opens. What was settled before
  a tender was declared stays settled, so such a question can still get a bid refused.
- A read that's answered `sealed` doesn't count as a read, so its transaction may be stamped after
  the opening. A read that was made before the tender was declared still counts, and still conflicts.
- A closing time has already come if it's the very moment of the `tender` or `postpone` step, and a
  refused one isn't saved. A tender can be postponed, but not brought forward or taken back.
- After a postponement, whatever is stamped before the new closing time counts, including a
  withdrawal or an amendment that missed the old one.
- For `tender` and `opening`, a deletion is a version, even of a record that held nothing. A change
  that isn't committed yet doesn't refuse a tender, and becomes a sealed bid.
- Every question needs write access to the store.
- Once a transaction is refused, its steps are skipped up to its `commit` or `abort`, or a new
  `begin`. Aborted and abandoned transactions aren't saved, so `explain` doesn't list them.
- `explain` lists transactions in the order they ended. One that another run's commit refuses is
  only listed once its own run has taken another step, and is abandoned if there's none.
- Names and keys are single words, compared byte for byte. Runs don't share open transactions, even
  of the same name. A name can be used again, and proves nothing about who used it.
- Values are printed as JSON strings.
- Any of Unicode's white space may follow a carriage return in a comment.
- A script stops at its first mistake. What it had committed stays.
- After a crash or exit code 3 or 4, a commit, a tender or a postponement that wasn't reported may
  still have been saved. `explain` or `opening` tells whether it was.
- Whatever the log has beyond what its head covers is erased. So restoring only `head` drops every
  later commit, just as restoring both files does.
- A damaged store isn't used or repaired. A run takes it as damage if the head's clock is behind a
  step that it has already seen, as when a backup is restored under it. It doesn't notice a change
  to a part of the log that it has already read, though the next run does. Files that are
  copied into a store during a turn can leave it damaged.
- A run keeps to the folder that it opened. If that's moved, or its name is given to another, the
  turn that's under way is saved where it began, and the next ends the run with exit code 3.
- A store may be reached through a symbolic link, but its `head` and `log` can't be symbolic links.
