// The terms in which the engine's claims say what each step does. `before` is the engine as it was
// when the step started.
part of engine

// Whether the transaction is open, and its interval has that moment.
spec fn Engine.leaves(self, name: Text, moment: Int) -> Bool {
  @open.get(name) is some(transaction) and transaction.window.has(moment)
}

// Whether the transaction may not read the record at that moment.
spec fn Engine.hides(self, key: Text, reader: Transaction, moment: Int) -> Bool {
  @history.tenders.seals(key, moment) and not reader.writes.has(key)
}

// The step's one reply is this progress, with the interval that's left. If none is left, it's a
// refusal with an empty window instead, and the same refusal is to be saved.
spec fn Engine.reports(self, before: Engine, name: Text, progress: Progress, now: Stamp) -> Bool {
  if @open.get(name) is some(transaction) {
    window = transaction.window
    not window.is_empty()
      and @replies
        == before.replies + [:progress(name, progress, window.floor.at(), window.ceiling.at())]
      and identical(@unsaved, before.unsaved)
  } else {
    @refuses(before, name, now)
  }
}

spec fn Engine.refuses(self, before: Engine, name: Text, now: Stamp) -> Bool {
  @replies.last() is some(:refused(_, window))
    and window.is_empty()
    and @replies == before.replies + [:refused(name, window)]
    and identical(@unsaved, before.unsaved + [:refused(Refused { name, at: now, window })])
}

// No record has changed, nothing more is settled, and no other transaction has been touched.
spec fn Engine.changes_only(self, before: Engine, name: Text) -> Bool {
  identical(@history, before.history) and every other: Text {
    other == name
      or (identical(@open.get(other), before.open.get(other))
        and @refused.has(other) == before.refused.has(other))
  }
}

// While a transaction is open, it forgets no answer, no read and no change.
spec fn continues(after: Transaction, before: Transaction) -> Bool {
  is_narrower(after.window, before.window)
    and (every key, seen in before.reads { after.reads.get(key) == seen })
    and every change in before.changes { after.changes.has(change) }
}

// The commit that's the step's first event, if it's one.
spec fn Engine.new_commit(self, before: Engine) -> Commit? {
  if @unsaved.get(before.unsaved.size) is some(:committed(done)) { done.commit } else { none }
}

// A commit narrows the transactions that it overtakes, or refuses them, but takes no moment from
// them that would still do, and leaves their writes alone.
spec fn Engine.spares_others(self, before: Engine, author: Text?) -> Bool {
  (every name, was in before.open {
    author == name or every moment: Stamp {
      not was.may_be_stamped(@history, moment) or @leaves(name, moment)
    }
  })
    and every name, left in @open {
      before.open.get(name) is some(was)
        and identical(left.reads, was.reads)
        and identical(left.writes, was.writes)
    }
}

// After the first `skipped` new replies and events, there are only those of overtaken transactions.
spec fn Engine.only_overtakes(self, before: Engine, skipped: Int) -> Bool {
  before.replies.is_prefix_of(@replies)
    and before.unsaved.is_prefix_of(@unsaved)
    and (every i in before.replies.size + skipped..@replies.size {
      @replies[i] is :progress(_, :overtaken(_), _, _)
        or (@replies[i] is :refused(name, window) and window.is_empty() and not @open.has(name))
    })
    and every i in before.unsaved.size + skipped..@unsaved.size { @unsaved[i] is :refused(_) }
}

// A commit step ends its transaction in one of two ways. Either the stamp in the reply is that of
// the commit that's saved and added to the history, which has just what the transaction did, and is
// the latest that the rules allow. Or no moment would do, and no record changes.
spec fn Engine.ends(self, before: Engine, was: Transaction, now: Stamp) -> Bool {
  not @open.has(was.name)
    and if @new_commit(before) is some(commit) {
      @replies.get(before.replies.size) == :committed(was.name, commit.stamp)
        and commit.author == was.name
        and commit.made_at == now
        and commit.writes == was.writes
        and commit.reads == was.reads.keys()
        and was.may_be_stamped(before.history, commit.stamp)
        and was.may_date_back(commit.stamp, now)
        and commit.stamp <= now
        and (commit.stamp == now or not was.may_be_stamped(before.history, commit.stamp + 1))
        and adds(before.history, @history, commit)
        and @spares_others(before, was.name)
        and @only_overtakes(before, 1)
    } else {
      (every moment: Stamp {
        not (was.may_be_stamped(before.history, moment) and was.may_date_back(moment, now))
      })
        and @refuses(before, was.name, now)
        and @changes_only(before, was.name)
    }
}

// The query is settled, and the step's one event is a query that settles just the same.
spec fn Engine.records(self, before: Engine, query: Query) -> Bool {
  past.is_settled(@history, query, @history.tenders)
    and settles(before.history, @history, query)
    and @unsaved.last() is some(:queried(saved))
    and identical(@unsaved, before.unsaved + [:queried(saved)])
    and saved.key == query.key
    and saved.moment == query.moment
    and settles(before.history, @history, saved)
}

spec fn Engine.records_nothing(self, before: Engine) -> Bool {
  identical(@history, before.history) and identical(@unsaved, before.unsaved)
}

// A tender is refused for the first reason that applies, which names the first prefix or key in
// byte order, and then nothing changes. If none applies, it's declared, which is the step's one
// event.
spec fn Engine.decides(self, before: Engine, tender: Tender, reply: Reply, now: Stamp) -> Bool {
  history = before.history
  is_refused = @history.is_same_as(history) and identical(@unsaved, before.unsaved)
  if tender.closes <= now {
    return is_refused and reply == :not_declared(:has_come(tender.closes))
  }

  if history.tenders.has_overlap(tender.prefix) {
    return is_refused
      and reply is :not_declared(:overlaps(first))
      and overlap(first, tender.prefix)
      and (any other: Tender { history.tenders.has(other) and other.prefix == first })
      and every other: Tender {
        if history.tenders.has(other) and overlap(other.prefix, tender.prefix) {
          first <= other.prefix
        }
      }
  }

  if reply is :not_declared(:was_written(first)) {
    is_refused
      and has_version(history, tender, first)
      and every key: Text { not has_version(history, tender, key) or first <= key }
  } else {
    reply == :declared(tender)
      and (every key: Text { not has_version(history, tender, key) })
      and declares(history, @history, tender)
      and identical(@unsaved, before.unsaved + [:declared(Declared { tender, at: now })])
  }
}

spec fn has_version(history: History, tender: Tender, key: Text) -> Bool {
  key.starts_with(tender.prefix) and not history.versions(key).is_empty()
}

spec fn Engine.keeps_tenders(self, before: Engine) -> Bool {
  (every tender: Tender {
    not before.history.tenders.has(tender) or @history.tenders.has(tender)
  })
    and every prefix: Text {
      @history.postponements(prefix) == before.history.postponements(prefix)
    }
}

// The tender still has that closing time, or one of its postponements is from then.
spec fn is_on_record(history: History, tender: Tender) -> Bool {
  history.tenders.has(tender)
    or any moved in history.postponements(tender.prefix) { moved.from == tender.closes }
}

// A tender has just that prefix and is still sealed, and the new time is later and yet to come.
spec fn may_postpone(history: History, tender: Tender, now: Int) -> Bool {
  now < tender.closes and any was: Tender {
    history.tenders.has(was)
      and was.prefix == tender.prefix
      and was.closes < tender.closes
      and now < was.closes + 60_000_000
  }
}

// The new time is at most 180 days, of 24 hours each, after the present one.
spec fn is_near_enough(history: History, tender: Tender) -> Bool {
  any was: Tender {
    history.tenders.has(was)
      and was.prefix == tender.prefix
      and tender.closes <= was.closes + 180 * 24 * 3_600_000_000
  }
}

// A postponement is refused for the first reason that applies, and then nothing changes. If none
// applies, the tender has its new time, which is the step's one event.
spec fn Engine.decides_postponement(
  self,
  before: Engine,
  tender: Tender,
  reply: Reply,
  now: Stamp,
) -> Bool {
  tenders = before.history.tenders
  if may_postpone(before.history, tender, now) and is_near_enough(before.history, tender) {
    return reply == :postponed(tender)
      and postpones(before.history, @history, tender, now)
      and identical(@unsaved, before.unsaved + [:postponed(Postponed { tender, at: now })])
  }

  @records_nothing(before)
    and (reply == :not_postponed(:no_tender(tender.prefix))
      or any was: Tender { tenders.has(was) and was.prefix == tender.prefix })
    and every was: Tender {
      if tenders.has(was) and was.prefix == tender.prefix {
        reply == :not_postponed(first_objection(was, tender, now))
      }
    }
}

// Of a postponement that isn't allowed, though there's such a tender.
spec fn first_objection(was: Tender, tender: Tender, now: Stamp) -> Objection {
  if tender.closes <= now {
    :has_come(tender.closes)
  } else if tender.closes <= was.closes {
    :not_later(was)
  } else if now >= was.closes + 60_000_000 {
    :has_opened(was)
  } else {
    :too_far(tender.closes, was)
  }
}

// The reply is about what was asked, and has exactly the rows that the history gives for that.
spec fn Engine.answers(self, before: Engine, question: Question, reply: Reply, now: Stamp) -> Bool {
  match question {
    :as_of(moment, _) | :closing(moment, _) if moment > now =>
      reply == :not_yet(moment, now) and @records_nothing(before)
    :as_of(_, some(key)) | :history(some(key)) | :closing(_, some(key))
      if before.history.tenders.seals(key, now) => reply is :still_sealed(tender)
        and before.history.tenders.has(tender)
        and key.starts_with(tender.prefix)
        and @records_nothing(before)
    :as_of(moment, key) => reply is :as_of(_, _, rows, left_out)
      and reply == :as_of(moment, key, rows, left_out)
      and past.shows_state(rows, @history, Query { key, moment, asked_at: now }, @history.tenders)
      and @names_seals(left_out, key, now)
      and @records(before, Query { key, moment, asked_at: now })
    :history(key) => reply is :history(_, rows, left_out)
      and reply == :history(key, rows, left_out)
      and @lists_so_far(before, key, rows, now)
      and @names_seals(left_out, key, now)
    :closing(moment, key) => reply is :closing(_, _, rows, left_out)
      and reply == :closing(moment, key, rows, left_out)
      and @lists_so_far(before, key, rows, now)
      and @names_seals(left_out, key, now)
    :explain(name) => reply is :explained(about, endings)
      and about == name
      and lists_in_order(endings, before.endings.get(name) else [])
      and @records_nothing(before)
    :opening(prefix) => gives_opening(reply, @history, prefix, now)
      and @history.is_same_as(before.history)
      and identical(@unsaved, before.unsaved)
  }
}

// The record is given just if that's exactly a tender's prefix, and it closed at least 60 seconds
// ago.
spec fn gives_opening(reply: Reply, history: History, prefix: Text, now: Stamp) -> Bool {
  match reply {
    :opening(tender, rows, postponements) => history.tenders.has(tender)
      and tender.prefix == prefix
      and now >= tender.closes + 60_000_000
      and past.shows_opening(rows, history, tender)
      and postponements == history.postponements(prefix)
    :still_sealed(tender) =>
      history.tenders.has(tender) and tender.prefix == prefix and now < tender.closes + 60_000_000
    else => reply == :no_tender(prefix)
      and every tender: Tender { not history.tenders.has(tender) or tender.prefix != prefix }
  }
}

spec fn Engine.lists_so_far(self, before: Engine, key: Text?, rows: [Row], now: Stamp) -> Bool {
  query = Query { key, moment: now, asked_at: now }
  past.shows_versions(rows, @history, query, @history.tenders) and @records(before, query)
}

// An answer names every sealed tender if its question had no key, and otherwise none.
spec fn Engine.names_seals(self, left_out: [Tender], key: Text?, now: Stamp) -> Bool {
  if key is none { @history.tenders.are_sealed(left_out, now) } else { left_out.is_empty() }
}

// The endings are the known ones, oldest first, in whatever order the engine learned of them. One
// commit can end several transactions at once, but no two begin at the same moment.
spec fn lists_in_order(endings: [Ending], known: [Ending]) -> Bool {
  endings.size == known.size
    and (every ending in known { endings.has(ending) })
    and every i in 0..endings.size, j in i + 1..endings.size {
      (endings[i].at, endings[i].window.began) <= (endings[j].at, endings[j].window.began)
    }
}
