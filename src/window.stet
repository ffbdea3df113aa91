// The interval in which a transaction may still be stamped.
//
// Each end is kept as the fact that put it there, and its time is worked out from that fact. So an
// explanation can't disagree with the interval that it explains.
import json { Json }
import ./history { Mark }
import ./stamps { Edge, Period, Stamp, max_backdating }

// A moment that can be dated back from without passing the start of time.
type CommitTime = Int where stamps.start_of_time + max_backdating <= it < stamps.end_of_time

// Another transaction's write of a record.
pub data Conflict { key: Text, author: Text, stamp: Stamp }

// Why the stamp can't be any earlier.
pub type Floor =
  | began(Stamp)
  | told(Period)
  | saw(Conflict)                   // it read this version
  | writes(key: Text, after: Mark)  // it writes a record whose past is settled
  | changed(key: Text, at: Stamp)   // it entered a value or a deletion then
  | came_to_commit(CommitTime)      // it can only be dated back so far from then
  | unsealed(key: Text, at: Stamp)  // it read a bid whose tender opened then

// Why the stamp can't be any later.
pub type Ceiling =
  | open
  | told(Period)
  | replaced(Conflict)  // what it read was replaced by this version

pub fn Floor.at(self) -> Edge {
  match self {
    :began(moment) => moment
    :told(period) => period.first
    :saw(conflict) => conflict.stamp + 1
    :writes(_, mark) => mark.stamp + 1
    :changed(_, moment) => moment
    :came_to_commit(moment) => moment - max_backdating
    :unsealed(_, moment) => moment
  }
}

pub fn Ceiling.at(self) -> Edge {
  match self {
    :open => stamps.end_of_time
    :told(period) => period.last
    :replaced(conflict) => conflict.stamp - 1
  }
}

pub type Window {
  pub readonly began: Stamp,
  pub readonly answers: List<Period> = [],
  pub readonly floor: Floor,
  pub readonly ceiling: Ceiling = :open,
}
  claim @began <= @floor.at()

  // Every moment that's left agrees with every answer from the clock.
  claim every answer in @answers { answer.first <= @floor.at() and @ceiling.at() <= answer.last }

  // It only ever narrows, and forgets no answer.
  claim every method { is_narrower(self, old self) }

pub Window is Json

pub spec fn is_narrower(window: Window, than: Window) -> Bool {
  window.floor.at() >= than.floor.at()
    and window.ceiling.at() <= than.ceiling.at()
    and window.began == than.began
    and every answer in than.answers { window.answers.has(answer) }
}

pub fn Window.new(began: Stamp) -> Window {
  claim result.began == began and result.answers.is_empty()
  claim every moment: Stamp { result.has(moment) == (moment >= began) }

  Window { began, floor: :began(began) }
}

pub spec fn Window.has(self, moment: Int) -> Bool { @floor.at() <= moment <= @ceiling.at() }

pub fn Window.is_empty(self) -> Bool { @floor.at() > @ceiling.at() }

// Of two facts that give the same moment, a change is the one to name, and otherwise the first.
pub fn Window.raise(edit self, take floor: Floor) {
  claim @floor.at() == max(old @floor.at(), (old floor).at())
  claim @ceiling == old @ceiling and @answers == old @answers

  wins_tie = floor is :changed(_, _) and floor.at() == @floor.at()
  if floor.at() > @floor.at() or wins_tie { @floor = floor }
}

pub fn Window.lower(edit self, take ceiling: Ceiling) {
  claim @ceiling.at() == min(old @ceiling.at(), (old ceiling).at())
  claim @floor == old @floor and @answers == old @answers

  if ceiling.at() < @ceiling.at() { @ceiling = ceiling }
}

pub fn Window.tell(edit self, answer: Period) {
  claim @answers.has(answer)
  claim every moment: Stamp {
    @has(moment) == ((old self).has(moment) and answer.first <= moment <= answer.last)
  }

  @raise(:told(answer))
  @lower(:told(answer))
  @answers.push_unique(answer)
}

// Empties the window if all that's left is too long before a commit at `now`. Any other window
// keeps the facts that it had, since the limit doesn't decide its outcome.
pub fn Window.limit_backdating(edit self, now: Stamp) {
  if not @is_empty() and @ceiling.at() < now - max_backdating { @raise(:came_to_commit(now)) }
}

// Chooses the stamp: the latest moment that's left and isn't in the future, so that a commit is
// never dated further back than it has to be. Returns none if no moment is left.
pub fn Window.choose(self, now: Stamp) -> Stamp? {
  // Every caller proves this. A wrong stamp can't be taken back, so it's also checked as it runs,
  // which covers the tests and a build that hasn't been proved.
  require @floor.at() <= now
  proved require @floor.at() <= now

  claim (result is none) == @is_empty()
  claim if result is some(stamp) { @has(stamp) and @began <= stamp <= now }
  claim if result is some(stamp) { stamp == now or not @has(stamp + 1) }
  claim if result is some(stamp) {
    every answer in @answers { answer.first <= stamp <= answer.last }
  }

  if @is_empty() { none } else { min(now, @ceiling.at()) }
}
