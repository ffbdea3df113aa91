// Questions about the past, and what their answers settle.
part of engine

pub fn Engine.ask(edit self, question: Question, now: Stamp) {
  proved require now > @latest
  claim @latest == now
  claim identical(@open, old @open) and identical(@refused, old @refused)
  claim @replies.last() is some(reply)
    and @replies == old @replies + [reply]
    and @answers(old self, question, reply, now)

  // No answer shows the value of a sealed bid.
  claim every key: Text {
    not (@replies.last() is some(reply) and reply.shows(key) and @history.tenders.seals(key, now))
  }

  @latest = now

  // Settling the future would refuse every commit until then.
  if question is :as_of(moment, _) | :closing(moment, _) and moment > now {
    return @replies.push(:not_yet(moment, now))
  }

  if question is :as_of(_, some(key)) | :history(some(key)) | :closing(_, some(key))
      and @history.tenders.sealing(key, now) is some(tender) {
    return @replies.push(:still_sealed(tender))
  }

  // A list of versions also tells that there's no other, which is a fact about every moment so far.
  reply: Reply = match question {
    :as_of(moment, key) => {
      query = @settle(key, moment, now)
      :as_of(moment, key, past.state(@history, query), @left_out(key, now))
    }
    :history(key) => :history(key, @versions_so_far(key, now), @left_out(key, now))
    :closing(moment, key) => :closing(moment, key, @versions_so_far(key, now), @left_out(key, now))
    :explain(name) => :explained(name, oldest_first(@endings.get(name) else []))
    :opening(prefix) => @opening(prefix, now)
  }

  @replies.push(reply)
}

// The log isn't in this order, since a transaction that another run's commit refuses is only saved
// at its own run's next turn.
fn oldest_first(endings: [Ending]) -> List<Ending> {
  claim lists_in_order(result, endings)

  endings.sorted_by(ending => (ending.at, ending.window.began))
}

fn Engine.versions_so_far(edit self, key: Text?, now: Stamp) -> List<Row> {
  proved require now == @latest
  claim @latest == now

  query = @settle(key, now, now)
  past.versions(@history, query)
}

fn Engine.left_out(self, key: Text?, now: Stamp) -> List<Tender> {
  claim @names_seals(result, key, now)

  if key is none { @history.tenders.sealed(now) } else { [] }
}

fn Engine.settle(edit self, key: Text?, moment: Stamp, now: Stamp) -> Query {
  proved require moment <= @latest
  claim past.is_settled(@history, result, @history.tenders)

  depends_on_time = key is none and not @history.tenders.is_empty()
  query = Query { key, moment, asked_at: if depends_on_time { now } else { none } }
  @unsaved.push(:queried(query))
  @history.settle(query)
  query
}
