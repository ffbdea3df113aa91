// What the claims in engine/questions.stet say of an answer.
part of engine

// The reply is about what was asked, and has exactly the rows that the history gives for that.
spec fn Engine.answers(self, before: Engine, question: Question, reply: Reply, now: Stamp) -> Bool {
  match question {
    :as_of(moment, _) | :closing(moment, _) if moment > now =>
      reply == :not_yet(moment, now) and @records_nothing(before)
    :as_of(_, some(key)) | :history(some(key)) | :closing(_, some(key))
      if before.history.tenders.seals(key, now) => reply is :still_sealed(tender)
        and before.history.tenders.has(tender)
        and key.starts_with(tender.prefix)
        and @records_nothing(before)
    :as_of(moment, key) => reply is :as_of(_, _, rows, left_out)
      and reply == :as_of(moment, key, rows, left_out)
      and past.shows_state(rows, @history, Query { key, moment, asked_at: now }, @history.tenders)
      and @names_seals(left_out, key, now)
      and @records(before, Query { key, moment, asked_at: now })
    :history(key) => reply is :history(_, rows, left_out)
      and reply == :history(key, rows, left_out)
      and @lists_so_far(before, key, rows, now)
      and @names_seals(left_out, key, now)
    :closing(moment, key) => reply is :closing(_, _, rows, left_out)
      and reply == :closing(moment, key, rows, left_out)
      and @lists_so_far(before, key, rows, now)
      and @names_seals(left_out, key, now)
    :explain(name) => reply is :explained(about, endings)
      and about == name
      and lists_in_order(endings, before.endings.get(name) else [])
      and @records_nothing(before)
    :opening(prefix) => gives_opening(reply, @history, prefix, now)
      and @history.is_same_as(before.history)
      and identical(@unsaved, before.unsaved)
  }
}

spec fn Engine.lists_so_far(self, before: Engine, key: Text?, rows: [Row], now: Stamp) -> Bool {
  query = Query { key, moment: now, asked_at: now }
  past.shows_versions(rows, @history, query, @history.tenders) and @records(before, query)
}

// The query is settled, and the step's one event is a query that settles just the same.
spec fn Engine.records(self, before: Engine, query: Query) -> Bool {
  past.is_settled(@history, query, @history.tenders)
    and settles(before.history, @history, query)
    and @unsaved.last() is some(:queried(saved))
    and identical(@unsaved, before.unsaved + [:queried(saved)])
    and saved.key == query.key
    and saved.moment == query.moment
    and settles(before.history, @history, saved)
}

// An answer names every sealed tender if its question had no key, and otherwise none.
spec fn Engine.names_seals(self, left_out: [Tender], key: Text?, now: Stamp) -> Bool {
  if key is none { @history.tenders.are_sealed(left_out, now) } else { left_out.is_empty() }
}

// The endings are the known ones, oldest first, in whatever order the engine learned of them. One
// commit can end several transactions at once, but no two begin at the same moment.
spec fn lists_in_order(endings: [Ending], known: [Ending]) -> Bool {
  endings.size == known.size
    and (every ending in known { endings.has(ending) })
    and every i in 0..endings.size, j in i + 1..endings.size {
      (endings[i].at, endings[i].window.began) <= (endings[j].at, endings[j].window.began)
    }
}
