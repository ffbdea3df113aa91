// What the claims in engine/tenders.stet say of each command.
part of engine

// A tender is refused for the first reason that applies, which names the first prefix or key in
// byte order, and then nothing changes. If none applies, it's declared, which is the step's one
// event.
spec fn Engine.decides_declaration(
  self,
  before: Engine,
  tender: Tender,
  reply: Reply,
  now: Stamp,
) -> Bool {
  history = before.history
  is_refused = @history.is_same_as(history) and identical(@unsaved, before.unsaved)
  if tender.closes <= now {
    return is_refused and reply == :not_declared(:has_come(tender.closes))
  }

  if history.tenders.has_overlap(tender.prefix) {
    return is_refused
      and reply is :not_declared(:overlaps(first))
      and overlap(first, tender.prefix)
      and (any other: Tender { history.tenders.has(other) and other.prefix == first })
      and every other: Tender {
        if history.tenders.has(other) and overlap(other.prefix, tender.prefix) {
          first <= other.prefix
        }
      }
  }

  if reply is :not_declared(:was_written(first)) {
    is_refused
      and has_version(history, tender, first)
      and every key: Text { not has_version(history, tender, key) or first <= key }
  } else {
    reply == :declared(tender)
      and (every key: Text { not has_version(history, tender, key) })
      and declares(history, @history, tender)
      and identical(@unsaved, before.unsaved + [:declared(Declared { tender, at: now })])
  }
}

spec fn has_version(history: History, tender: Tender, key: Text) -> Bool {
  key.starts_with(tender.prefix) and not history.versions(key).is_empty()
}

spec fn may_postpone(history: History, request: PostponeRequest, now: Int) -> Bool {
  is_movable(history, request, now) and is_near_enough(history, request)
}

// A tender has just that prefix and is still sealed, and the new time is later and yet to come.
spec fn is_movable(history: History, request: PostponeRequest, now: Int) -> Bool {
  now < request.new_closing and any was: Tender {
    history.tenders.has(was)
      and was.prefix == request.prefix
      and was.closes < request.new_closing
      and now < was.closes + 60_000_000
  }
}

// The new time is at most 180 days, of 24 hours each, after the present one.
spec fn is_near_enough(history: History, request: PostponeRequest) -> Bool {
  any was: Tender {
    history.tenders.has(was)
      and was.prefix == request.prefix
      and request.new_closing <= was.closes + 180 * 24 * 3_600_000_000
  }
}

// A postponement is refused for the first reason that applies, and then nothing changes. If none
// applies, the tender has its new time, which is the step's one event.
spec fn Engine.decides_postponement(
  self,
  before: Engine,
  request: PostponeRequest,
  reply: Reply,
  now: Stamp,
) -> Bool {
  tenders = before.history.tenders
  if may_postpone(before.history, request, now) {
    return reply == :postponed(Tender { prefix: request.prefix, closes: request.new_closing })
      and postpones(before.history, @history, request, now)
      and identical(@unsaved, before.unsaved + [:postponed(Postponed { request, at: now })])
  }

  @records_nothing(before)
    and (reply == :not_postponed(:no_tender(request.prefix))
      or any was: Tender { tenders.has(was) and was.prefix == request.prefix })
    and every was: Tender {
      if tenders.has(was) and was.prefix == request.prefix {
        reply == :not_postponed(first_objection(was, request, now))
      }
    }
}

// Of a postponement that isn't allowed, though there's such a tender.
spec fn first_objection(
  was: Tender,
  request: PostponeRequest,
  now: Stamp,
) -> PostponementObjection {
  if request.new_closing <= now {
    :has_come(request.new_closing)
  } else if request.new_closing <= was.closes {
    :not_later(was)
  } else if now >= was.closes + 60_000_000 {
    :has_opened(was)
  } else {
    :too_far(request.new_closing, was)
  }
}

// The record is given just if that's exactly a tender's prefix, and it closed at least 60 seconds
// ago.
spec fn gives_opening(reply: Reply, history: History, prefix: Text, now: Stamp) -> Bool {
  match reply {
    :opening(tender, rows, postponements) => history.tenders.has(tender)
      and tender.prefix == prefix
      and now >= tender.closes + 60_000_000
      and past.shows_opening(rows, history, tender)
      and postponements == history.tenders.postponements(prefix)
    :still_sealed(tender) =>
      history.tenders.has(tender) and tender.prefix == prefix and now < tender.closes + 60_000_000
    else => reply == :no_tender(prefix)
      and every tender: Tender { not history.tenders.has(tender) or tender.prefix != prefix }
  }
}
