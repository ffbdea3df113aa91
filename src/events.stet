// What the engine leaves to be saved, which is what a store's log holds. Replaying the events in
// order rebuilds the history.
import json { Json }
import ./history { Commit, Query }
import ./stamps { Stamp }
import ./tenders { PostponeRequest, Tender }
import ./window { Window }

pub type Event =
  | committed(Committed)
  | refused(Refused)
  | queried(Query)
  | declared(Declared)
  | postponed(Postponed)

pub data Committed { commit: Commit, window: Window }
pub data Refused { name: Text, at: Stamp, window: Window }
pub data Declared { tender: Tender, at: Stamp }
pub data Postponed { request: PostponeRequest, at: Stamp }
pub Postponed is Json { request as "tender" }  // Existing logs have this name.

pub Event is Json {
  is_saved = true
  tag = :member("event")
}

pub fn Event.latest_moment(self) -> Stamp {
  match self {
    :committed(done) => max(done.commit.made_at, done.commit.stamp)
    :refused(refusal) => refusal.at
    :queried(query) => query.moment
    :declared(declaration) => declaration.at
    :postponed(postponement) => postponement.at
  }
}
