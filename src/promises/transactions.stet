// What the claims in engine/transactions.stet say of each step.
part of engine

// Whether the transaction is open, and its interval has that moment.
spec fn Engine.leaves(self, name: Text, moment: Int) -> Bool {
  @open.get(name) is some(transaction) and transaction.window.has(moment)
}

// Whether the transaction may not read the record at that moment.
spec fn Engine.hides(self, key: Text, reader: Transaction, moment: Int) -> Bool {
  @history.tenders.seals(key, moment) and not reader.writes.has(key)
}

// The step's one reply is this progress, with the interval that's left. If none is left, it's a
// refusal with an empty window instead, and the same refusal is to be saved.
spec fn Engine.reports(self, before: Engine, name: Text, progress: Progress, now: Stamp) -> Bool {
  if @open.get(name) is some(transaction) {
    window = transaction.window
    not window.is_empty()
      and @replies
        == before.replies + [:progress(name, progress, window.floor.at(), window.ceiling.at())]
      and identical(@unsaved, before.unsaved)
  } else {
    @refuses(before, name, now)
  }
}

spec fn Engine.refuses(self, before: Engine, name: Text, now: Stamp) -> Bool {
  @replies.last() is some(:refused(_, window))
    and window.is_empty()
    and @replies == before.replies + [:refused(name, window)]
    and identical(@unsaved, before.unsaved + [:refused(Refused { name, at: now, window })])
}

// No record has changed, nothing more is settled, and no other transaction has been touched.
spec fn Engine.changes_only(self, before: Engine, name: Text) -> Bool {
  identical(@history, before.history) and every other: Text {
    other == name
      or (identical(@open.get(other), before.open.get(other))
        and @refused.has(other) == before.refused.has(other))
  }
}
