# Bids at the Closing Minute

`bids` is a command for an office that takes sealed bids. The office declares a tender with a
closing time, and bidders enter, amend and withdraw their prices. The program shows none of those
prices until a minute after closing. It then gives an opening record of the bids that came in time,
and that record never changes.

Everything is kept in a *store*, which is a folder that many people can use at once. It keeps every
version of every record, each with a *stamp* that says when it was made. So the office can show
whether a bid or an amendment came before closing, and why any was refused.

## Run a sealed tender

These commands build the program, make a store and rehearse a whole tender in it. The store's clock
is *scripted*, which means that the script sets it, so you needn't wait. Run them from this folder.
Each exits with 0.

    stet build -o tmp/bids
    tmp/bids init tmp/roads --scripted-clock
    tmp/bids run tmp/roads examples/sealed-tender.txt

The script is below. Its `tender` line makes a sealed bid of every record whose key starts with
`roads/`. Each bidder's lines, from `begin` to `commit`, are a *transaction*, which is saved whole
or not at all.

    # A sealed tender that closes at noon. Run this on a new store with a scripted clock.
    clock 2027-03-01T09:00:00Z
    tender roads/ 2027-03-01T12:00:00Z

    ann: begin
    ann: write roads/ann 41000
    ann: commit

    # Cy bids, and then withdraws.
    cy: begin
    cy: write roads/cy 43000
    cy: commit
    cy: begin
    cy: delete roads/cy
    cy: commit

    # Bob can't see Ann's price. He enters his own just before noon.
    clock 2027-03-01T11:59:58Z
    bob: begin
    bob: read roads/ann
    bob: ask minute
    bob: write roads/bob 42000

    # The office asks too early. That shows no price, and doesn't get Bob refused.
    clock 2027-03-01T12:00:01Z
    closing 2027-03-01T12:00:00Z
    bob: commit

    clock 2027-03-01T12:01:00Z
    opening roads/

It prints the following. The brackets hold the moments at which a transaction may still be stamped,
which are its *interval*. The last four lines are the opening record.

    tender roads/ closes at 2027-03-01T12:00:00.000000Z, and is sealed until 2027-03-01T12:01:00.000000Z
    ann: began  [2027-03-01T09:00:00.000001Z ..]
    ann: will write roads/ann = "41000"  [2027-03-01T09:00:00.000002Z ..]
    ann: committed, stamped 2027-03-01T09:00:00.000003Z
    cy: began  [2027-03-01T09:00:00.000004Z ..]
    cy: will write roads/cy = "43000"  [2027-03-01T09:00:00.000005Z ..]
    cy: committed, stamped 2027-03-01T09:00:00.000006Z
    cy: began  [2027-03-01T09:00:00.000007Z ..]
    cy: will delete roads/cy  [2027-03-01T09:00:00.000008Z ..]
    cy: committed, stamped 2027-03-01T09:00:00.000009Z
    bob: began  [2027-03-01T11:59:58.000000Z ..]
    bob: read roads/ann = sealed  [2027-03-01T11:59:58.000000Z ..]
    bob: the minute is 2027-03-01T11:59Z  [2027-03-01T11:59:58.000000Z .. 11:59:59.999999Z]
    bob: will write roads/bob = "42000"  [2027-03-01T11:59:58.000003Z .. 11:59:59.999999Z]
    all records against closing time 2027-03-01T12:00:00.000000Z:
      roads/ is sealed until 2027-03-01T12:01:00.000000Z
    bob: committed, stamped 2027-03-01T11:59:59.999999Z
    opening of roads/, which closed at 2027-03-01T12:00:00.000000Z:
      stands     2027-03-01T09:00:00.000003Z  roads/ann = "41000"  by ann
      stands     2027-03-01T11:59:59.999999Z  roads/bob = "42000"  by bob, committed at 2027-03-01T12:00:01.000001Z
      withdrawn  2027-03-01T09:00:00.000009Z  roads/cy = nothing  by cy

Bob committed a second after closing, and his bid still stands. He had entered his price and been
told that it was 11:59, so he was stamped in that minute.

### On the system clock

For a real tender, leave out `--scripted-clock`. The store then follows the system clock, and no
script can set it. This tender closes ten seconds after it's declared, so run the first four
commands together. The example uses GNU `date`, but you can also write the closing time out, as in
`2027-03-01T12:00:00Z`.

    tmp/bids init tmp/parks
    tmp/bids tender tmp/parks parks/ "$(date -u -d '10 seconds' +%FT%TZ)"
    printf 'ann: begin\nann: write parks/ann 900\nann: commit\n' | tmp/bids run tmp/parks
    tmp/bids opening tmp/parks parks/
    sleep 70
    tmp/bids opening tmp/parks parks/

The first `opening` is refused and **exits with 1,** because the tender is still sealed. The other
commands exit with 0, and the second `opening` shows that Ann's bid of 900 stands. Each bidder uses
their own `bids run` on the same store, and may type the lines one at a time.

## What bidders and the office should know

**A price that's entered in time is late if it's committed after closing, unless its interval ends
before closing.** The reply still says `committed`, but the opening record leaves the bid out. So
commit before closing, and check the stamp in the reply. If time is short, enter your price and then
send `ask second`, or `ask minute` if the tender closes on a whole minute. If the interval in that
reply ends before closing, commit within 60 seconds of its end.

**If a bid and its amendment are both told 11:59 and both commit after noon, the second is
refused.** The first takes the last moment of 11:59, and its price stands. So commit the bid before
noon, or abort it and commit only the amendment.

**A question with no key can get a sealed bid refused, if its transaction also writes an unsealed
record.** The answer about that record can never change, so the transaction can't be stamped before
it. Bidders should write nothing but bids in a bid's transaction, and the office should name a key
in its questions during the minute after closing.

**Prefixes match byte for byte.** So the tender `lot1` takes in `lot10/dee`, and not `Lot1/dee`,
whose price anybody can then read. No reply to a write says that the bid is in a tender. The office
should end each prefix with `/`, and bidders should copy it exactly.

**Anybody can postpone a tender.** The program doesn't know who is using it, so anybody can also
overwrite or withdraw a bid, under any name. The opening record lists every postponement, but not
who made it.

**The store's files aren't encrypted.** The seal only covers what `bids` replies. Anyone who can
read `log` can read every sealed price, and anyone who can move the store's clock forward, or a
copy's, can open a tender early.

**A script with `wait 0s` after each commit makes other runs wait longer.** Every `wait` ends a turn
at the store and syncs the disk, and the script then takes its next turn without a pause. Others
have had to wait 0.3 seconds, or a second on a slow disk, which could make a last-moment bid late.

## The rules of a tender

- A tender is refused if its closing time has come, if its prefix starts with another tender's or
  the other way round, or if one of its bids has already been written.
- Its bids are sealed until 60 seconds after closing, by the store's clock. Until then, a
  transaction can only read back its own uncommitted change of a bid. `opening` is refused, and so
  is a question that names a bid. A question with no key leaves the sealed bids out. Names, keys and
  stamps aren't secret.
- The opening record has each bid's last version before closing.
- Once the tender is open, its bids are ordinary records, but whoever reads one can't be stamped
  before the opening.

### Postponing a tender

To give bidders more time, the office sends `postpone roads/ 2027-03-01T15:00:00Z` while the tender
is still sealed. The reply gives the new times:

    tender roads/ now closes at 2027-03-01T15:00:00.000000Z, and is sealed until 2027-03-01T15:01:00.000000Z

The seal and the opening then go by the new time. The bids are kept, and one that missed the old
closing time counts if it's stamped before the new one. Open transactions carry on, and a tender can
be postponed again.

After its bids, `opening` lists each postponement, oldest first, with the moment of its step. It
marks one that came at or after the closing time that it moved:

      postponed  2027-03-01T12:00:30.000003Z  from 2027-03-01T12:00:00.000000Z to 2027-03-01T15:00:00.000000Z, after it had closed

A postponement is refused if no tender has exactly that prefix, if the new time has come, or if it's
no later than the present one. **It's also refused once the tender has opened,** 60 seconds after
closing, since its prices may have been seen and its opening record can't change:

    postponement refused, as roads/ already opened at 2027-03-01T12:01:00.000000Z

Last, it's refused if the new time is more than 180 days, of 24 hours each, after the present one:

    postponement refused, as 2072-03-01T15:00:00.000000Z is more than 180 days after 2027-03-01T12:00:00.000000Z

That catches a mistyped year, but **a smaller slip still can't be undone.** A longer delay takes
several postponements. `tender` has no such limit, and longer postponements that an older release
saved still hold.

## How a commit gets its stamp

A transaction's interval starts when it begins. Every answer from the clock, every conflict with
another transaction and every write or delete narrows it. The stamp is the latest moment that's left
and has come. If none is left, the transaction is refused and told why. So a price that's entered
after closing is always late or refused.

A transaction that writes or deletes anything may be stamped at most 60 seconds before its `commit`.
If its whole interval is further back, that `commit` is refused. So a bidder who was told 11:59 can
commit up to 12:00:59.999999. **Within that minute a bidder can still choose between prices** that
were entered in time, and can read the rivals' bids first unless they're in a sealed tender. From a
minute after closing, no further bid can come in time. A transaction that changes no record has no
such limit.

This example has no tender, so nothing is sealed. Its `run` **exits with 1,** because Bob is
refused.

    tmp/bids init tmp/demo --scripted-clock
    tmp/bids run tmp/demo examples/closing-minute.txt

Ann and Bob are both told that it's 11:59, enter their prices, and commit after noon. Ann is stamped
11:59:59.999999. But the office asks about noon before Bob commits, and that answer can't change.

    office: began  [2027-03-01T09:00:00.000000Z ..]
    office: will write closing = "12:00"  [2027-03-01T09:00:00.000001Z ..]
    office: committed, stamped 2027-03-01T09:00:00.000002Z
    ann: began  [2027-03-01T11:59:58.000000Z ..]
    ann: read closing = "12:00"  [2027-03-01T11:59:58.000000Z ..]
    ann: the minute is 2027-03-01T11:59Z  [2027-03-01T11:59:58.000000Z .. 11:59:59.999999Z]
    ann: will write bid/ann = "41000"  [2027-03-01T11:59:58.000003Z .. 11:59:59.999999Z]
    bob: began  [2027-03-01T11:59:58.000004Z ..]
    bob: read closing = "12:00"  [2027-03-01T11:59:58.000004Z ..]
    bob: the minute is 2027-03-01T11:59Z  [2027-03-01T11:59:58.000004Z .. 11:59:59.999999Z]
    bob: will write bid/bob = "39500"  [2027-03-01T11:59:58.000007Z .. 11:59:59.999999Z]
    ann: committed, stamped 2027-03-01T11:59:59.999999Z
    all records as of 2027-03-01T12:00:00.000000Z:
      2027-03-01T11:59:59.999999Z  bid/ann = "41000"  by ann, committed at 2027-03-01T12:00:01.000000Z
      2027-03-01T09:00:00.000002Z  closing = "12:00"  by office
    bob: refused, as no moment is left for its stamp
      not before 2027-03-01T12:00:00.000001Z: it writes bid/bob, which was queried as of 2027-03-01T12:00:00.000000Z
      not after  2027-03-01T11:59:59.999999Z: it asked for the minute during 2027-03-01T11:59Z
    ann: began  [2027-03-01T12:00:01.000003Z ..]
    ann: will write bid/ann = "39000"  [2027-03-01T12:00:01.000004Z ..]
    ann: committed, stamped 2027-03-01T12:00:01.000005Z

Afterward, the office can show which of Ann's prices came in time:

    tmp/bids closing tmp/demo 2027-03-01T12:00:00Z bid/ann

That prints the following, and exits with 0.

    bid/ann against closing time 2027-03-01T12:00:00.000000Z:
      in time, stands    2027-03-01T11:59:59.999999Z  bid/ann = "41000"  by ann, committed at 2027-03-01T12:00:01.000000Z
      late               2027-03-01T12:00:01.000005Z  bid/ann = "39000"  by ann

## Commands and scripts

`bids init STORE` makes a store that follows the system clock. With `--scripted-clock`, scripts move
its clock instead. `bids run STORE [SCRIPT]` runs a script, or standard input as it arrives. A *run*
is one use of `bids`, and a *step* is one line of its script, or its one command. Several runs may
use one store at once, and their transactions race as those in one script do.

| A line of a script | What it does |
|-|-|
| `NAME: begin`, `NAME: commit`, `NAME: abort` | Starts or ends a transaction. Lines of different ones can be mixed. |
| `NAME: ask date`, `ask minute`, `ask second` | Reads the clock, in UTC. The stamp has to fall in the answer. |
| `NAME: read KEY` | Reads a record. |
| `NAME: write KEY VALUE`, `NAME: delete KEY` | Changes a record at the commit. The stamp can't be before this step. The value is the rest of the line. |
| `clock TIME` | Moves a scripted clock forward. A TIME is like `2027-03-01T12:00:00Z`. |
| `wait 1.5s` | Moves a scripted clock, or else sleeps. |
| `tender PREFIX TIME` | Declares a tender that closes at TIME, and seals its bids. |
| `postpone PREFIX TIME` | Makes a later TIME the closing time of a tender that's still sealed. It may be up to 180 days later. |
| `opening PREFIX` | Shows the bids that a tender had when it closed, and its postponements, once it's open. |
| `as-of TIME [KEY]` | Shows what a record, or every record, held at a past moment. |
| `history [KEY]` | Lists every version. |
| `closing TIME [KEY]` | Lists every version as in time or late. |
| `explain NAME` | Shows why each transaction of that name got its stamp, or was refused. |

The last seven are also commands, as in `bids as-of STORE TIME [KEY]`. The last five are the
*questions*. An open transaction's replies end with its interval, as `[earliest .. latest]`.

Lines end with LF or CRLF. One whose first word starts with `#` is a comment, such as `# ann: begin`
or `#note: hello`. But it's a script's mistake, with exit code 2, in two cases:
- It has a carriage return with anything but white space after it, as when lines end with CR alone.
- Its first word ends with a colon and the rest is a valid action, as in `#7: begin`. A name can't
  start with `#`.

The exit code is 0 if all went well, 1 if a transaction, a tender, a postponement or a question was
refused or a transaction was left open, 2 for a mistake in the command or the script, 3 if the store
couldn't be used or its clock is too far ahead for a transaction, a tender or a postponement, and 4
if output was lost.

## Stores, copies and backups

A store is a folder with two files, `head` and `log`. To back it up, copy `head` first. To restore
it, stop every run, and always put back both. Each run reads the whole log into memory. With a
million commits that took about a second and 450 MB, and making them from one script took 8 seconds.

A copy that shares its files through hard links, as after `cp -al`, carries on as a store of its
own. The first step that adds to a shared log writes a new one in its place, and so does the first
after a save that was cut short. That needs room on the disk for the whole log, and other runs wait
for it. With a million commits it took a tenth of a second on a fast disk, and 220 MB more memory.

Stores from older releases still open, and their saved stamps and explanations stay as they are.
**The rules for new commits don't vouch for those.** They may be dated back by more than a minute,
and in the oldest releases to before their price was entered. `closing` doesn't flag them, but shows
when each was `committed at`. If that's after closing, the price may have been chosen that late.
Older releases don't keep these rules, and report a store that has a tender, a postponement or one
of the new explanations as damaged, so replace every copy of `bids` that shares a store.

## How long a step waits

Runs take turns at the store, and a step is timed when its run has the turn. A run reads what the
others have saved before it asks for a turn, and four times a second during a `wait` or while it
waits for input. So 100 runs that had sat idle during an import of 100,000 commits all got their
bids in within a tenth of a second. These delays remain:
- Every run still has to read an import, which takes the machine's time and memory. Those 100 runs
  needed about 3 seconds on four cores, and 5 GB between them. A step that comes meanwhile waits for
  its own run to finish reading, so **don't import a lot just before closing.** A run that's
  suspended, or whose output isn't being read, does its reading when it goes on.
- A turn starts by reading what was saved while it waited, up to 512 KB or a few milliseconds'
  worth. If there's more, the run gives way and reads it first. Each time that happens in a row the
  limit doubles, so that busy scripts can't keep it out.
- A step waits for the turns that come first. A busy script's lasts about 20 ms, and a single large
  question or commit takes as long as it needs.

## If the store's clock is ahead

A store's clock never goes back, since that could change answers about the past. So if the system
clock was fast and has been put right, the store's stays ahead until it's caught up with. While it's
more than five seconds ahead, a run stops with exit code 3 at any step of a transaction, or at
a `tender` or `postpone`:

    bids: line 1: the store can't take bids, as its clock is ahead of the system's: it reads 2027-03-01T19:38:00.000000Z, and the system's reads 2027-03-01T18:38:00.000000Z

Questions are still answered, by the store's clock, with that warning once in a run. So a tender may
open early, and can't be postponed to prevent that. Scripted clocks aren't affected. In the
meantime, an office can:
- Check the system clock. If that's the one that's slow, putting it right is enough.
- Get its bids out with `closing`, `history` and `as-of`, unless they're sealed. Those that were
  committed while the system clock was fast keep their stamps, so they may be listed as late when
  they weren't.
- Wait. The store takes bids again by itself once the system clock is within five seconds of the
  reading in the message. Until it has caught up, a stamp may be up to five seconds ahead.
- If that's too long, take bids another way, or in a new store from `bids init`, and keep the old
  store for the bids that it has.

Don't set the system clock forward to match, which makes timely bids late again. Don't restore an
older `head` either, which erases every later commit.

## What's proved, and what's tested

In short, the rules about stamps, seals, openings and answers about the past are proved of each run.
Reading scripts, the wording of replies, runs that share a store and surviving a crash are only
tested. `stet prove` checks the proofs, and `stet test --scripts` runs the tests.

Below, a record is *settled* up to a moment once a question or a commit has relied on what it held
then. No new version of it can be stamped at or before that moment.

The proofs hold for every input. They cover what a step decides, what its reply holds and what it
adds to the log. They all have these limits:
- Reading a script and putting replies into words are only tested.
- They're about one run, and what it has read from the log. That a rule also holds between runs, or
  after a crash, depends on runs taking turns and getting back what was saved, which is only tested.
- Times are by the store's clock. If that's ahead, a tender can open early.
- They're about steps that finish, and don't rule out a crash of `bids` itself.

### What is proved of transactions

- The date, minute or second in a reply is the one that the step's time falls in, and the one that
  narrows the interval. A read gives the value of the version that the stamp has to follow, or the
  transaction's own change.
- The interval in a step's own reply is what's left so far. It's no promise of a commit, which may
  narrow it further, or find nothing left.
- The stamp in a commit's reply is that of the commit that's saved, which writes just what its
  transaction entered last for each record.
- That stamp is within every date, minute and second that the transaction was told. It's no earlier
  than the transaction began, and no later than the store's clock at the commit.
- A new commit is stamped no earlier than the step that entered any of its values or deletions, even
  one that a later step replaced.
- A new commit that changes a record is stamped at most 60 seconds before its `commit` step. That
  limit refuses nothing at an earlier step, and no transaction that changes no record.
- A commit is stamped after each version that it read, before the version that replaced it, and
  after every earlier commit that read or wrote a record that it writes. So it can't read a record
  and then overwrite a newer version. A write with no read replaces whatever is there.
- An interval loses only the moments that those rules, an opening or an answer about the past
  forbid. A transaction is refused only if none is left, whether at a step, at its commit or by
  another's commit, and it then changes no record.
- The stamp is the latest moment that's left and has come. So a bid that's committed after closing
  is only in time if its interval ends before closing.

### What is proved of questions

- `as-of` gives the version that was in force for every record that was asked about and had one.
  `history` and `closing` give every version so far. There are no other rows, none is repeated, and
  they're in order. A question with no key is about every record but the sealed bids.
- A version is late if it's stamped at or after closing, and stands if its record held it in the
  last moment before closing. Otherwise it was replaced. That `closing` prints this verdict, for the
  time that was asked about, is only tested.
- A question about the future or a sealed bid is refused, and settles nothing. Any other `as-of`,
  `history` or `closing` settles just what it covers, and nothing later changes what it said about
  those moments.
- `explain` lists transactions in the order they ended. That it has them all, with the right stamps
  and reasons, is only tested.

### What is proved of tenders

- A tender or a postponement is refused exactly when one of the reasons given above applies, and the
  reply has the first that does. If several prefixes or keys are in the way, it names the first in
  byte order. Such a refusal changes no tender and adds nothing to the log.
- A postponement changes that one tender's closing time, by 180 days at most, and the other rules
  here go by the new one.
- Declaring or postponing a tender leaves every version, stamp and open transaction as it was, and
  just the same moments settled.
- A tender is never taken away, and its seal is never shortened. Only a postponement changes it, and
  not once it has opened.
- Until 60 seconds after closing, no reply shows the value of a bid, other than a transaction's own
  uncommitted change. A read that's answered `sealed` leaves its transaction as it was. A question
  with no key names just the sealed tenders, in order.
- A transaction that reads a bid after the opening, other than its own change, can't be stamped
  before the opening.
- `opening` is answered just for an open tender's exact prefix, and settles nothing. It has the last
  version before closing of each bid that has one, in order, and no other row.
- It also has just that tender's accepted postponements, in the order they were made, each with its
  moment and both closing times. So none of its closing times is left out. Which ones are marked
  `after it had closed` is only tested.
- Once an opening record has been given, no later step changes it. Nor does a later commit by
  another run that keeps the 60-second limit.

### What is proved of time and saving

- Each step is timed later than all that its run has done or read from the log. No step turns the
  store's clock back.
- If the store follows the system clock, a script can't set it. A step gets a fresh reading of the
  system clock, or the store's next microsecond if that's later.
- On such a store, a `tender`, a `postpone` or a step of a transaction is stopped, with no effect,
  if it would be timed more than five seconds ahead of that reading. So no new stamp is further
  ahead. Nothing else is stopped for this reason.
- Each commit, refused transaction, new tender and postponement is written to the log and synced
  before it's reported, and so is each question that settles anything. A `head` that covers it is
  also saved first. That the `head` has the right clock and checksum is only tested.
- No byte of a file is changed or cut off in place. The log is only added to if it has just been
  seen to have one name, and to end where the new lines go. Otherwise it's replaced by a file that
  has the part that counts, and then those lines.
- Each line of the log says just what was done. A run that accepts the line gets the same change to
  its versions, tenders and settled moments as the run that wrote it.

### What is checked as the program runs

- A commit that's read from the log touches no settled moment, a tender overlaps no other, and a
  postponement is one that wouldn't have been refused, unless for being by over 180 days.
- The head's clock is later than all that the run has seen. The proof that steps are in order starts
  from this check.
- The files match their checksums as they're read. That finds damage, but not forgery.

### What is only tested

- Tests check how commands and scripts are read, that a script's lines each run once and in order,
  the words and digits of replies, the exit codes, and how long a date, a minute and a second are.
  Random scripts check the printed answers, stamps and listings against each other, and against what
  later runs print. A tender's words, such as `stands` and `withdrawn`, are checked by examples.
- Random races on two engines compare the replies with a slow model of the spec. Only tests show
  that the facts in a refusal or an explanation really happened, which of two equal ones is named,
  that the 60-second limit is only named when nothing else refuses the transaction, that `explain`
  knows of every commit and refusal, and that a reader is told at once when it's overtaken.
- Tests check that a clock that's too far ahead ends the run with exit code 3 and both readings, and
  that questions then warn just once.
- Tests check that a run gets back the clock and the whole log as they were saved, that runs take
  turns, that whatever was reported survives, and that a transaction is saved whole or not at all.
  They simulate kills, power cuts, failing disks and stores that are moved, and they race and kill
  real processes.
- Tests check that hard-linked copies behave as ordinary ones do, even with runs under way and after
  crashes.
- Tests check that idle runs keep up with the log, and don't hold others up while they read it. The
  scripts in slow/ time this on the built program, and have to be run by hand.
- Tests check that a busy script neither keeps other runs out nor leaves the store's clock ahead of
  the system's, and that older stores open.
