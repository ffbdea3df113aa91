// An open transaction. It keeps its writes to itself until it commits, and holds no locks.
//
// A read takes effect when it's made, and sees the newest committed version. A write takes effect
// at the commit, but can't be stamped before it was entered. The commit checks every read and write
// against the history, so its stamp doesn't depend on knowing of other open transactions, which may
// be in other processes.
import ./history { Commit, History, Version, in_force }
import ./stamps { Edge, Period, Stamp }
import ./window { Conflict, Window, is_narrower }

// A value or a deletion, and the moment at which it was entered.
pub data Change { key: Text, value: Text?, at: Stamp }

// `reads` has, for each record that it read, how many versions the record had then. `changes` has
// every write and delete, even those that a later one replaced.
pub type Transaction {
  pub readonly name: Text,
  pub readonly window: Window,
  pub readonly reads: Map<Text, Size> = Map(),
  pub readonly writes: Map<Text, Text?> = Map(),
  pub readonly changes: ProofOnly<List<Change>> = proof_only([]),
}
  // All that it will write was entered at some moment, and no earlier moment is left.
  claim every key, value in @writes {
    any change in @changes { change.key == key and change.value == value }
  }

  claim every change in @changes { change.at <= @window.floor.at() }

  // No answer, no change and no read is ever forgotten.
  claim every method { is_narrower(@window, old @window) }
  claim every method {
    every change in old @changes { @changes.has(change) }
  }

  claim every method {
    every key, seen in old @reads { @reads.get(key) == seen }
  }

// Whether the moment is after the version that a read saw, and before the one that replaced it.
pub spec fn fits_read(versions: [Version], seen: Int, moment: Int) -> Bool {
  0 <= seen <= versions.size
    and (seen == 0 or versions[seen - 1].stamp < moment)
    and (seen == versions.size or moment < versions[seen].stamp)
}

pub spec fn fits_reads(reads: Map<Text, Size>, history: History, moment: Int) -> Bool {
  every key, seen in reads { fits_read(history.versions(key), seen, moment) }
}

pub spec fn fits_writes(writes: Map<Text, Text?>, history: History, moment: Int) -> Bool {
  every key, _ in writes { not history.is_settled(key, moment) }
}

pub spec fn Transaction.may_be_stamped(self, history: History, moment: Int) -> Bool {
  @window.has(moment)
    and fits_reads(@reads, history, moment)
    and fits_writes(@writes, history, moment)
}

// One that changes a record may be stamped at most 60 seconds before it commits.
pub spec fn Transaction.may_date_back(self, to: Int, from: Int) -> Bool {
  @writes.is_empty() or from - to <= 60_000_000
}

// Its own write if it made one, and otherwise the version that was newest when it first read.
pub spec fn Transaction.sees(self, history: History, key: Text) -> Text? {
  if @writes.get(key) is some(own) { return own }
  versions = history.versions(key)
  (try versions.get((@reads.get(key) else versions.size) - 1)).value
}

// A step gives up only moments that one of the transaction's reads or writes rules out.
pub spec fn keeps_what_fits(after: Transaction, before: Window, history: History) -> Bool {
  every moment: Stamp {
    if before.has(moment)
        and fits_reads(after.reads, history, moment)
        and fits_writes(after.writes, history, moment) {
      after.window.has(moment)
    }
  }
}

// Nothing that's in the history can push a window's earliest moment into the future.
pub spec fn stays_out_of_future(after: Window, before: Window, history: History) -> Bool {
  every now: Edge {
    if before.floor.at() <= now and history.is_before(now) { after.floor.at() <= now }
  }
}

pub fn Transaction.new(name: Str, now: Stamp) -> Transaction {
  claim result.window.began == now and result.reads.is_empty() and result.writes.is_empty()
  claim every moment: Stamp { result.window.has(moment) == (moment >= now) }

  Transaction { name, window: Window.new(now) }
}

pub fn Transaction.tell(edit self, answer: Period) {
  claim @window.answers.has(answer)
  claim every moment: Stamp {
    @window.has(moment) == ((old @window).has(moment) and answer.first <= moment <= answer.last)
  }

  @window.tell(answer)
}

// Returns its own write if it made one, and otherwise the same value each time.
pub fn Transaction.read(edit self, history: History, key: Str) -> Text? {
  claim if @writes.get(key) is some(own) {
    result == own
  } else {
    @reads.get(key) is some(seen)
      and seen == ((old @reads).get(key) else history.versions(key).size)
      and result == if seen == 0 { none } else { history.versions(key)[seen - 1].value }
  }

  claim keeps_what_fits(self, old @window, history)
  claim stays_out_of_future(@window, old @window, history)

  if @writes.get(key) is some(own) { return own }
  versions = history.versions(key)
  seen = @reads.get_or_insert(key, versions.size)
  narrow_for_read(edit @window, key, versions, seen)
  if seen == 0 { none } else { versions[seen - 1].value }
}

// Nobody may be dated as having seen a bid while it was sealed.
pub fn Transaction.follow_opening(edit self, key: Str, opened: Stamp) {
  claim every moment: Stamp {
    @window.has(moment) == ((old @window).has(moment) and moment >= opened)
  }

  @window.raise(:unsealed(key, opened))
}

// Writing none deletes the record. `Engine.act` proves that all that's settled so far is before
// `now`, so the record's history can wait for the commit.
pub fn Transaction.write(edit self, key: Str, take value: Text?, now: Stamp) {
  claim @writes.get(key) is some(own) and own == old value
  claim @changes == old @changes + [Change { key, value: old value, at: now }]
  claim every moment: Stamp {
    @window.has(moment) == ((old @window).has(moment) and moment >= now)
  }

  @changes = proof_only(@changes + [Change { key, value, at: now }])
  @writes[key] = value
  @window.raise(:changed(key, now))
}

// Narrows the window at once when another commit writes the record, without waiting for its own.
pub fn Transaction.notice_write(edit self, history: History, key: Str) {
  claim keeps_what_fits(self, old @window, history)
  claim stays_out_of_future(@window, old @window, history)

  seen = @reads.get(key) else return
  narrow_for_read(edit @window, key, history.versions(key), seen)
}

// Returns what to add to the history, or none if the window is empty, which then says why.
pub fn Transaction.commit(edit self, history: History, now: Stamp) -> Commit? {
  proved require @window.floor.at() <= now and history.is_before(now)

  // It's refused only if no moment would do.
  claim if result is none {
    every moment: Stamp {
      not ((old self).may_be_stamped(history, moment) and (old self).may_date_back(moment, now))
    }
  }

  claim (result is none) == @window.is_empty()
  claim if result is some(commit) {
    (old self).may_be_stamped(history, commit.stamp)
      and (old self).may_date_back(commit.stamp, now)
      and commit.writes == old @writes
      and commit.reads == (old @reads).keys()
  }

  // It's dated no further back than it has to be.
  claim if result is some(commit) {
    commit.stamp == now or not (old self).may_be_stamped(history, commit.stamp + 1)
  }

  // The stamp agrees with every answer from the clock, and is within the transaction's life.
  claim if result is some(commit) {
    old @window.began <= commit.stamp <= now
      and every answer in old @window.answers { answer.first <= commit.stamp <= answer.last }
  }

  // Nothing is stamped before it was entered.
  claim if result is some(commit) {
    every change in old @changes { change.at <= commit.stamp }
  }

  // Asking later about the moment of its stamp finds the very versions that it read.
  claim if result is some(commit) {
    every key, seen in old @reads {
      in_force(history.versions(key), commit.stamp)
        == if seen == 0 { none } else { history.versions(key)[seen - 1] }
    }
  }

  // No update is lost: if it read a record and writes it, nobody else wrote it in between.
  claim if result is not none {
    every key, seen in old @reads {
      not (old @writes).has(key) or seen == history.versions(key).size
    }
  }

  narrow_for_reads(edit @window, @reads, history)
  narrow_for_writes(edit @window, @writes, history)
  if not @writes.is_empty() { @window.limit_backdating(now) }
  stamp = try @window.choose(now)
  Commit { author: @name, stamp, made_at: now, reads: @reads.keys(), writes: @writes }
}

fn narrow_for_reads(edit window: Window, reads: Map<Text, Size>, history: History) {
  claim is_narrower(window, old window) and stays_out_of_future(window, old window, history)
  claim every moment: Stamp {
    window.has(moment) == ((old window).has(moment) and fits_reads(reads, history, moment))
  }

  for key, seen in reads {
    narrow_for_read(edit window, key, history.versions(key), seen)
  }
}

fn narrow_for_writes(edit window: Window, writes: Map<Text, Text?>, history: History) {
  claim is_narrower(window, old window) and stays_out_of_future(window, old window, history)
  claim every moment: Stamp {
    window.has(moment) == ((old window).has(moment) and fits_writes(writes, history, moment))
  }

  for key, _ in writes { narrow_for_write(edit window, key, history) }
}

fn narrow_for_read(edit window: Window, key: Str, versions: [Version], seen: Size) {
  require seen <= versions.size
  claim is_narrower(window, old window)
  claim every moment: Stamp {
    window.has(moment) == ((old window).has(moment) and fits_read(versions, seen, moment))
  }

  if seen > 0 { window.raise(:saw(conflict(key, versions[seen - 1]))) }
  if seen < versions.size { window.lower(:replaced(conflict(key, versions[seen]))) }
}

fn narrow_for_write(edit window: Window, key: Str, history: History) {
  claim is_narrower(window, old window)
  claim every moment: Stamp {
    window.has(moment) == ((old window).has(moment) and not history.is_settled(key, moment))
  }

  if history.mark(key) is some(mark) { window.raise(:writes(key, mark)) }
}

fn conflict(key: Str, version: Version) -> Conflict {
  Conflict { key, author: version.author, stamp: version.stamp }
}
