// What the claims in engine/transactions.stet say of each step.
part of engine

spec fn Engine.is_misstep(self, name: Text, action: Action) -> Bool {
  if action is :begin { @open.has(name) } else { not @open.has(name) and not @refused.has(name) }
}

spec fn Engine.takes_step(self, before: Engine, name: Text, action: Action, now: Stamp) -> Bool {
  match action {
    :begin => @begins(before, name, now)
    _ if before.refused.has(name) =>
      @only_replies(before, name, :skipped(name)) and @changes_only(before, name)
    :ask(unit) => @tells(before, name, unit, now)
    :read(key) => @reads(before, name, key, now)
    :write(key, value) => @writes(before, name, key, value, now)
    :commit => before.open.get(name) is some(was)
      and @ends(before, was, now)
      and @gives_agreeing_stamp(before, was, now)
    :abort => @only_replies(before, name, :aborted(name))
  }
}

spec fn Engine.begins(self, before: Engine, name: Text, now: Stamp) -> Bool {
  @reports(before, name, :began, now)
    and @open.get(name) is some(opened)
    and identical(opened, Transaction.new(name, now))
}

// The answer that's given is the period that the clock is in, and the one that narrows the
// interval.
spec fn Engine.tells(self, before: Engine, name: Text, unit: Unit, now: Stamp) -> Bool {
  was = before.open.get(name) else return false
  answer = Period.around(unit, now)
  @reports(before, name, :told(answer), now)
    and (every moment: Stamp {
      @leaves(name, moment) == (was.window.has(moment) and answer.first <= moment <= answer.last)
    })
    and if @open.get(name) is some(left) {
      left.window.answers.has(answer) and left.reads == was.reads and left.writes == was.writes
    }
}

spec fn Engine.reads(self, before: Engine, name: Text, key: Text, now: Stamp) -> Bool {
  was = before.open.get(name) else return false

  // A sealed bid isn't shown, and trying to read it leaves the transaction just as it was.
  if @hides(key, was, now) {
    return @reports(before, name, :sealed(key), now)
      and (every moment: Stamp { @leaves(name, moment) == was.window.has(moment) })
      and if @open.get(name) is some(left) { identical(left, was) }
  }

  // Otherwise the value that's given is that of the version that the stamp will have to follow. No
  // moment is left at which it was sealed.
  versions = @history.versions(key)
  seen = was.reads.get(key) else versions.size
  @reports(before, name, :read(key, was.sees(@history, key)), now)
    and (every moment: Stamp {
      @leaves(name, moment)
        == (was.window.has(moment)
          and (was.writes.has(key) or fits_read(versions, seen, moment))
          and not @hides(key, was, moment))
    })
    and if @open.get(name) is some(left) {
      (if was.writes.has(key) { left.reads == was.reads } else { left.reads.get(key) == seen })
        and (every other: Text {
          other == key or left.reads.get(other) == was.reads.get(other)
        })
        and left.writes == was.writes
    }
}

// The value that's echoed is the one that a commit would write.
spec fn Engine.writes(
  self,
  before: Engine,
  name: Text,
  key: Text,
  value: Text?,
  now: Stamp,
) -> Bool {
  was = before.open.get(name) else return false
  @reports(before, name, :wrote(key, value), now)
    and (every moment: Stamp {
      @leaves(name, moment) == (was.window.has(moment) and moment >= now)
    })
    and if @open.get(name) is some(left) {
      left.changes.has(Change { key, value, at: now })
        and left.reads == was.reads
        and left.writes.get(key) is some(own)
        and own == value
        and every other: Text {
          other == key or left.writes.get(other) == was.writes.get(other)
        }
    }
}

// The step has just that reply, and leaves nothing open under the name and nothing to save.
spec fn Engine.only_replies(self, before: Engine, name: Text, reply: Reply) -> Bool {
  @replies == before.replies + [reply]
    and not @open.has(name)
    and identical(@unsaved, before.unsaved)
}

// No new reply shows the value of a sealed bid, unless it's this transaction's own uncommitted
// change.
spec fn Engine.shows_no_sealed_bid(self, before: Engine, name: Text, now: Stamp) -> Bool {
  every i in before.replies.size..@replies.size, key: Text {
    if @replies[i].shows(key) and @history.tenders.seals(key, now) {
      before.open.get(name) is some(was)
        and was.writes.get(key) is some(own)
        and @replies[i] is :progress(_, :read(_, value), _, _)
        and value == own
    }
  }
}

// Whether the transaction is open, and its interval has that moment.
spec fn Engine.leaves(self, name: Text, moment: Int) -> Bool {
  @open.get(name) is some(transaction) and transaction.window.has(moment)
}

// Whether the transaction may not read the record at that moment.
spec fn Engine.hides(self, key: Text, reader: Transaction, moment: Int) -> Bool {
  @history.tenders.seals(key, moment) and not reader.writes.has(key)
}

// The step's one reply is this progress, with the interval that's left. If none is left, it's a
// refusal with an empty window instead, and the same refusal is to be saved.
spec fn Engine.reports(self, before: Engine, name: Text, progress: Progress, now: Stamp) -> Bool {
  if @open.get(name) is some(transaction) {
    window = transaction.window
    not window.is_empty()
      and @replies
        == before.replies + [:progress(name, progress, window.floor.at(), window.ceiling.at())]
      and identical(@unsaved, before.unsaved)
  } else {
    @refuses(before, name, now)
  }
}

spec fn Engine.refuses(self, before: Engine, name: Text, now: Stamp) -> Bool {
  @replies.last() is some(:refused(_, window))
    and window.is_empty()
    and @replies == before.replies + [:refused(name, window)]
    and identical(@unsaved, before.unsaved + [:refused(Refused { name, at: now, window })])
}

// No record has changed, nothing more is settled, and no other transaction has been touched.
spec fn Engine.changes_only(self, before: Engine, name: Text) -> Bool {
  identical(@history, before.history) and every other: Text {
    other == name
      or (identical(@open.get(other), before.open.get(other))
        and @refused.has(other) == before.refused.has(other))
  }
}
