// Declaring, postponing and opening a tender.
part of engine

// A postponement can't be undone, so it may be by this many microseconds at most.
const max_delay = 180 * 86_400_000_000

pub fn Engine.declare(edit self, tender: Tender, now: Stamp) {
  proved require now > @latest
  claim @latest == now
  claim identical(@open, old @open) and identical(@refused, old @refused)
  claim @replies.last() is some(reply)
    and @replies == old @replies + [reply]
    and @decides_declaration(old self, tender, reply, now)

  @latest = now
  if @objection_to_declaring(tender, now) is some(objection) {
    return @replies.push(:not_declared(objection))
  }

  @unsaved.push(:declared(Declared { tender, at: now }))
  @history.declare(tender)
  @replies.push(:declared(tender))
}

fn Engine.objection_to_declaring(edit self, tender: Tender, now: Stamp) -> DeclarationObjection? {
  if tender.closes <= now { return :has_come(tender.closes) }
  if @history.tenders.first_overlap(tender.prefix) is some(other) { return :overlaps(other.prefix) }
  :was_written(try @history.first_key_with_prefix(tender.prefix))
}

pub fn Engine.postpone(edit self, request: PostponeRequest, now: Stamp) {
  proved require now > @latest
  claim @latest == now
  claim identical(@open, old @open) and identical(@refused, old @refused)
  claim @replies.last() is some(reply)
    and @replies == old @replies + [reply]
    and @decides_postponement(old self, request, reply, now)

  // Whatever the reply, no bid is lost and no stamp changes.
  claim every key: Text { @history.versions(key) == (old @history).versions(key) }

  // No slip in one step keeps a tender's bids sealed for more than 180 days longer.
  claim every was: Tender, moved: Tender {
    if (old @history).tenders.has(was)
        and @history.tenders.has(moved)
        and moved.prefix == was.prefix {
      moved.closes - was.closes <= 180 * 86_400_000_000
    }
  }

  @latest = now
  if @objection_to_postponing(request, now) is some(objection) {
    return @replies.push(:not_postponed(objection))
  }

  @unsaved.push(:postponed(Postponed { request, at: now }))
  @history.postpone(request, now)
  @replies.push(:postponed(Tender { prefix: request.prefix, closes: request.new_closing }))
}

fn Engine.objection_to_postponing(
  self,
  request: PostponeRequest,
  now: Stamp,
) -> PostponementObjection? {
  claim (result is none) == may_postpone(@history, request, now)

  present = @history.tenders.named(request.prefix) else return :no_tender(request.prefix)
  to = request.new_closing
  if objection_to_moving(present, to, now) is some(objection) { return objection }
  if to - present.closes > max_delay { :too_far(to, present) } else { none }
}

// Older releases had no limit on how far, and what they saved still holds.
fn Engine.accepts_saved_postponement(self, request: PostponeRequest, at: Edge) -> Bool {
  claim result == is_movable(@history, request, at)

  present = @history.tenders.named(request.prefix) else return false
  objection_to_moving(present, request.new_closing, at) is none
}

// What every release has asked of a postponement.
fn objection_to_moving(present: Tender, to: ClosingTime, now: Edge) -> PostponementObjection? {
  if to <= now { return :has_come(to) }
  if to <= present.closes { return :not_later(present) }

  // Anybody may have seen its prices or its opening record by now, and neither leaves a trace.
  if present.is_sealed(now) { none } else { :has_opened(present) }
}

fn Engine.opening(edit self, prefix: Str, now: Stamp) -> Reply {
  tender = @history.tenders.named(prefix) else return :no_tender(prefix)
  if tender.is_sealed(now) { return :still_sealed(tender) }
  :opening(tender, past.opening(edit @history, tender), @history.tenders.postponements(prefix))
}

// Does the slow part of a step beforehand, which changes no answer. `objection_to_declaring` and
// `opening` search the keys by prefix, and so need the new ones sorted.
pub fn Engine.prepare_for(edit self, step: Step) {
  claim @history.is_same_as(old @history)
  claim identical(self, Engine { ..old self, history: @history })

  if step is :declare(_) | :ask(:opening(_)) { @history.prepare_search() }
}
