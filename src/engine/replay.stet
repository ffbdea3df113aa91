// Taking in the events that other runs have saved.
part of engine

// Events from the log that this engine would never have produced.
pub data Backdated {}
pub data Overlapping {}
pub data Unpostponable {}

// Takes in an event that was saved by an earlier run, or by one that's running beside this one.
pub fn Engine.replay(edit self, event: Event) {
  // It has the same effect on the history as it had in the run that saved it.
  claim fails == match event {
    :committed(done) => not (old @history).accepts(done.commit)
    :declared(declaration) => (old @history).tenders.has_overlap(declaration.tender.prefix)
    :postponed(moved) => not is_movable(old @history, moved.request, max(old @latest, moved.at))
    :refused(_) | :queried(_) => false
  }

  claim if succeeds {
    match event {
      :committed(done) => adds(old @history, @history, done.commit)
      :refused(_) => identical(@history, old @history)
      :queried(query) => settles(old @history, @history, query)
      :declared(declaration) => declares(old @history, @history, declaration.tender)
      :postponed(moved) => postpones(old @history, @history, moved.request, moved.at)
    }
  }

  claim (event is :postponed(_) and succeeds) or @keeps_tenders(old self)

  // Another run's commit keeps an opening record the same too, if it was made after this run's
  // steps.
  claim (event is :committed(done)
      and not done.commit.writes.is_empty()
      and (done.commit.made_at <= old @latest
        or done.commit.made_at - done.commit.stamp > 60_000_000))
    or keeps_older_than_a_minute(old @history, @history, old @latest)

  claim @spares_others(old self, none) and @only_overtakes(old self, 0)

  if event is :committed(done) and not @history.accepts(done.commit) { fail Backdated {} }
  if event is :declared(new) and @history.tenders.first_overlap(new.tender.prefix) is not none {
    fail Overlapping {}
  }

  if event is :postponed(moved)
      and not @accepts_saved_postponement(moved.request, max(@latest, moved.at)) {
    fail Unpostponable {}
  }

  @latest = max(@latest, event.latest_moment())
  match event {
    :committed(done) => @apply_commit(done)
    :refused(refusal) => @apply_refusal(refusal)
    :queried(query) => @history.settle(query)
    :declared(declaration) => @history.declare(declaration.tender)
    :postponed(moved) => @history.postpone(moved.request, moved.at)
  }
}
