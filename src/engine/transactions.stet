// A transaction's steps, from its `begin` to its end. commits.stet has the `commit` step.
part of engine

// A step that makes no sense for the transaction that it names.
pub type Misstep = not_open(name: Text) | already_open(name: Text)

pub fn Engine.act(edit self, name: Str, action: Action, now: Stamp) {
  proved require now > @latest
  claim @latest == now

  // A change counts as entered at the moment of its own step, which nobody has relied on yet.
  claim before Transaction.write(now: entered) { entered == now }
  claim if action is :write(_, _) { @history.is_before(now) }

  // Only a commit affects a record or another transaction.
  claim action is :commit or @changes_only(old self, name)

  // No reply shows the value of a sealed bid, unless it's this transaction's own uncommitted
  // change.
  claim every i in (old @replies).size..@replies.size, key: Text {
    if @replies[i].shows(key) and @history.tenders.seals(key, now) {
      (old @open).get(name) is some(was)
        and was.writes.get(key) is some(own)
        and @replies[i] is :progress(_, :read(_, value), _, _)
        and value == own
    }
  }

  // A step is a mistake just if it makes no sense for its name, and then it has no effect.
  claim fails
    == if action is :begin {
      (old @open).has(name)
    } else {
      not (old @open).has(name) and not (old @refused).has(name)
    }

  claim if fails { identical(self, Engine { ..old self, latest: now }) }

  claim if action is :begin and succeeds {
    @reports(old self, name, :began, now)
      and @open.get(name) is some(opened)
      and identical(opened, Transaction.new(name, now))
  }

  // The answer that's given is the period that the clock is in, and the one that narrows the
  // interval.
  claim if action is :ask(unit) and (old @open).get(name) is some(was) {
    answer = Period.around(unit, now)
    @reports(old self, name, :told(answer), now)
      and (every moment: Stamp {
        @leaves(name, moment) == (was.window.has(moment) and answer.first <= moment <= answer.last)
      })
      and if @open.get(name) is some(left) {
        left.window.answers.has(answer) and left.reads == was.reads and left.writes == was.writes
      }
  }

  // A sealed bid isn't shown, and trying to read it leaves the transaction just as it was.
  claim if action is :read(key) and (old @open).get(name) is some(was) and @hides(key, was, now) {
    @reports(old self, name, :sealed(key), now)
      and (every moment: Stamp { @leaves(name, moment) == was.window.has(moment) })
      and if @open.get(name) is some(left) { identical(left, was) }
  }

  // Otherwise the value that's given is that of the version that the stamp will have to follow. No
  // moment is left at which it was sealed.
  claim if action is :read(key)
      and (old @open).get(name) is some(was)
      and not @hides(key, was, now) {
    versions = @history.versions(key)
    seen = was.reads.get(key) else versions.size
    @reports(old self, name, :read(key, was.sees(@history, key)), now)
      and (every moment: Stamp {
        @leaves(name, moment)
          == (was.window.has(moment)
            and (was.writes.has(key) or fits_read(versions, seen, moment))
            and not @hides(key, was, moment))
      })
      and if @open.get(name) is some(left) {
        (if was.writes.has(key) { left.reads == was.reads } else { left.reads.get(key) == seen })
          and (every other: Text {
            other == key or left.reads.get(other) == was.reads.get(other)
          })
          and left.writes == was.writes
      }
  }

  // The value that's echoed is the one that a commit would write.
  claim if action is :write(key, value) and (old @open).get(name) is some(was) {
    @reports(old self, name, :wrote(key, value), now)
      and (every moment: Stamp {
        @leaves(name, moment) == (was.window.has(moment) and moment >= now)
      })
      and if @open.get(name) is some(left) {
        left.changes.has(Change { key, value, at: now })
          and left.reads == was.reads
          and left.writes.get(key) is some(own)
          and own == value
          and every other: Text {
            other == key or left.writes.get(other) == was.writes.get(other)
          }
      }
  }

  // The stamp that's given is that of the commit that's recorded.
  claim if action is :commit and (old @open).get(name) is some(was) { @ends(old self, was, now) }

  // The stamp that's given agrees with every answer, and isn't before anything was entered.
  claim if action is :commit
      and (old @open).get(name) is some(was)
      and @replies.get((old @replies).size) is some(:committed(_, stamp)) {
    was.window.began <= stamp <= now
      and (every answer in was.window.answers { answer.first <= stamp <= answer.last })
      and every change in was.changes { change.at <= stamp }
  }

  // An abort, or a step of a transaction that was refused, leaves nothing open and nothing to save.
  claim if action is :abort and (old @open).has(name) {
    @replies == old @replies + [:aborted(name)]
      and not @open.has(name)
      and identical(@unsaved, old @unsaved)
  }

  claim if action is not :begin and (old @refused).has(name) {
    @replies == old @replies + [:skipped(name)]
      and not @open.has(name)
      and identical(@unsaved, old @unsaved)
      and @changes_only(old self, name)
  }

  @latest = now
  if action is :begin { return @begin(name, now) }
  if @refused.has(name) {
    if action is :commit | :abort { _ = @refused.swap_remove(name) }
    return @replies.push(:skipped(name))
  }

  edit transaction = @open.get(name) else fail Misstep.not_open(name)
  progress: Progress = match action {
    :begin => panic("begin was handled above")
    :ask(unit) => {
      answer = Period.around(unit, now)
      transaction.tell(answer)
      :told(answer)
    }
    :read(key) => @read(name, key, now)
    :write(key, value) => {
      transaction.write(key, value, now)
      :wrote(key, value)
    }
    :commit => return @commit(name, now)
    :abort => {
      _ = @close(name)
      return @replies.push(:aborted(name))
    }
  }

  @report_or_refuse(name, progress, now)
}

fn Engine.begin(edit self, name: Str, now: Stamp) {
  proved require now == @latest

  if @open.has(name) { fail Misstep.already_open(name) }
  _ = @refused.swap_remove(name)
  @open[name] = Transaction.new(name, now)
  @report_or_refuse(name, :began, now)
}

fn Engine.read(edit self, name: Str, key: Str, now: Stamp) -> Progress {
  proved require now == @latest

  edit transaction = @open[name]
  if @history.tenders.of_bid(key) is some(tender) and not transaction.writes.has(key) {
    if tender.is_sealed(now) { return :sealed(key) }
    transaction.follow_opening(key, tender.opens())
  }

  value = transaction.read(@history, key)
  if transaction.reads.has(key) { @readers.get_or_insert(key, Set()).add(name) }
  :read(key, value)
}

// A transaction whose window is empty isn't given the answer that emptied it.
fn Engine.report_or_refuse(edit self, name: Str, take progress: Progress, now: Stamp) {
  window = @open[name].window
  if window.is_empty() {
    @refuse(@close(name), now)
    @refused.add(name)
  } else {
    @replies.push(:progress(name, progress, window.floor.at(), window.ceiling.at()))
  }
}

fn Engine.refuse(edit self, transaction: Transaction, now: Stamp) {
  refusal = Refused { name: transaction.name, at: now, window: transaction.window }
  @unsaved.push(:refused(refusal))
  @replies.push(:refused(transaction.name, transaction.window))
  @apply_refusal(refusal)
}

fn Engine.apply_refusal(edit self, refusal: Refused) {
  ending = Ending { at: refusal.at, stamp: none, window: refusal.window }
  @endings.get_or_insert(refusal.name, []).push(ending)
}

fn Engine.close(edit self, name: Str) -> Transaction {
  transaction = @open.swap_remove(name) else panic("only an open transaction is closed")
  for key, _ in transaction.reads {
    edit names = @readers.get(key) else continue
    _ = names.swap_remove(name)
    if names.is_empty() { _ = @readers.swap_remove(key) }
  }

  transaction
}

// Ends the transactions that are still open. They leave no trace, so their replies needn't wait.
pub fn Engine.abandon_all(edit self) -> List<Reply> {
  claim every reply in result { reply is :abandoned(_) }
  claim @records_nothing(old self)

  var names = @open.keys()
  for name in names { _ = @close(name) }

  // Another run's commit has refused these since the last step, but that won't be saved or shown.
  for reply in @replies {
    if reply is :refused(name, _) { names.push(name) }
  }

  names.sorted().map(name => Reply.abandoned(name))
}
