// Runs the steps of racing transactions against one history. It uses no ports: the caller passes
// in the time, saves the events that each step leaves, and only then shows the replies.
part promises

import ./events { Committed, Declared, Event, Postponed, Refused }
import ./history {
  Commit, History, Query, adds, declares, keeps_older_than_a_minute, keeps_the_past, postpones,
  settles,
}
import ./past { Row }
import ./replies { Ending, Objection, Progress, Reply }
import ./script { Action, Question }
import ./stamps { Edge, Period, Stamp }
import ./tenders { Tender, overlap }
import ./transaction { Change, Transaction, fits_read }
import ./window { is_narrower }

// A postponement can't be undone, so it may be by this many microseconds at most.
const max_delay = 180 * 86_400_000_000

// A step that makes no sense for the transaction that it names.
pub type Misstep = not_open(name: Text) | already_open(name: Text)

// Events from the log that this engine would never have produced.
pub data Backdated {}
pub data Overlapping {}
pub data Unpostponable {}

pub type Engine {
  history: History = History.new(),
  open: Map<Text, Transaction> = Map(),

  // For each key, the open transactions that have read it since it was last written.
  readers: Map<Text, Set<Text>> = Map(),

  // A script can't know that a transaction will be refused, so its remaining steps are no mistake.
  refused: Set<Text> = Set(),

  endings: Map<Text, List<Ending>> = Map(),
  unsaved: List<Event> = [],
  replies: List<Reply> = [],

  // The time of the last step or event.
  pub readonly latest: Edge = stamps.start_of_time,
}
  claim every method { @latest >= old @latest }

  // Nothing is settled in the future, and no transaction has to wait for a moment that's to come.
  claim @history.is_before(@latest + 1)
  claim every _, transaction in @open { transaction.window.floor.at() <= @latest + 1 }

  // A refusal or a commit goes under the right name, and no step of an open transaction is skipped.
  claim every name, transaction in @open { transaction.name == name and not @refused.has(name) }

  // No new commit that changes a record is stamped more than 60 seconds before it was made.
  claim every event in @unsaved {
    if event is :committed(done) and not done.commit.writes.is_empty() {
      done.commit.made_at - done.commit.stamp <= 60_000_000
    }
  }

  // No event or reply is dropped or rewritten while it waits to be taken.
  claim every method except [take_events] { (old @unsaved).is_prefix_of(@unsaved) }
  claim every method except [take_replies] { (old @replies).is_prefix_of(@replies) }

  // No step or event changes the settled past, or makes an open transaction forget anything.
  claim every method { keeps_the_past(old @history, @history) }
  claim every method {
    every name, was in old @open {
      if @open.get(name) is some(left) { continues(left, was) }
    }
  }

  // No tender is changed or forgotten, except by a postponement, whether this run's or another's.
  claim every method except [postpone, replay] { @keeps_tenders(old self) }

  // Not even that changes one that has opened, so nothing that was shown is ever sealed again, and
  // its opening record gains no postponement.
  claim every method {
    every tender: Tender {
      if (old @history).tenders.has(tender) and old @latest >= tender.closes + 60_000_000 {
        @history.tenders.has(tender)
          and @history.postponements(tender.prefix) == (old @history).postponements(tender.prefix)
      }
    }
  }

  // No closing time that a tender has had is ever left out of its opening record.
  claim every method {
    every tender: Tender {
      not is_on_record(old @history, tender) or is_on_record(@history, tender)
    }
  }

  // No seal is lifted sooner than its bidders were told.
  claim every method {
    every key: Text, moment: Stamp {
      not (old @history).tenders.seals(key, moment) or @history.tenders.seals(key, moment)
    }
  }

  // No step changes what a record held a minute ago, which keeps an opening record the same.
  claim every pub method except [replay] {
    keeps_older_than_a_minute(old @history, @history, old @latest)
  }

pub fn Engine.new() -> Engine { Engine {} }

pub fn Engine.take_events(edit self) -> List<Event> {
  claim identical(result, old @unsaved) and @unsaved.is_empty()

  replace(edit @unsaved, [])
}

pub fn Engine.take_replies(edit self) -> List<Reply> {
  proved require @unsaved.is_empty()
  claim result == old @replies and @replies.is_empty()

  replace(edit @replies, [])
}

pub fn Engine.act(edit self, name: Str, action: Action, now: Stamp) {
  proved require now > @latest
  claim @latest == now

  // A change counts as entered at the moment of its own step, which nobody has relied on yet.
  claim before Transaction.write(now: entered) { entered == now }
  claim if action is :write(_, _) { @history.is_before(now) }

  // Only a commit affects a record or another transaction.
  claim action is :commit or @changes_only(old self, name)

  // No reply shows the value of a sealed bid, unless it's this transaction's own uncommitted
  // change.
  claim every i in (old @replies).size..@replies.size, key: Text {
    if @replies[i].shows(key) and @history.tenders.seals(key, now) {
      (old @open).get(name) is some(was)
        and was.writes.get(key) is some(own)
        and @replies[i] is :progress(_, :read(_, value), _, _)
        and value == own
    }
  }

  // A step is a mistake just if it makes no sense for its name, and then it has no effect.
  claim fails
    == if action is :begin {
      (old @open).has(name)
    } else {
      not (old @open).has(name) and not (old @refused).has(name)
    }

  claim if fails { identical(self, Engine { ..old self, latest: now }) }

  claim if action is :begin and succeeds {
    @reports(old self, name, :began, now)
      and @open.get(name) is some(opened)
      and identical(opened, Transaction.new(name, now))
  }

  // The answer that's given is the period that the clock is in, and the one that narrows the
  // interval.
  claim if action is :ask(unit) and (old @open).get(name) is some(was) {
    answer = Period.around(unit, now)
    @reports(old self, name, :told(answer), now)
      and (every moment: Stamp {
        @leaves(name, moment) == (was.window.has(moment) and answer.first <= moment <= answer.last)
      })
      and if @open.get(name) is some(left) {
        left.window.answers.has(answer) and left.reads == was.reads and left.writes == was.writes
      }
  }

  // A sealed bid isn't shown, and trying to read it leaves the transaction just as it was.
  claim if action is :read(key) and (old @open).get(name) is some(was) and @hides(key, was, now) {
    @reports(old self, name, :sealed(key), now)
      and (every moment: Stamp { @leaves(name, moment) == was.window.has(moment) })
      and if @open.get(name) is some(left) { identical(left, was) }
  }

  // Otherwise the value that's given is that of the version that the stamp will have to follow. No
  // moment is left at which it was sealed.
  claim if action is :read(key)
      and (old @open).get(name) is some(was)
      and not @hides(key, was, now) {
    versions = @history.versions(key)
    seen = was.reads.get(key) else versions.size
    @reports(old self, name, :read(key, was.sees(@history, key)), now)
      and (every moment: Stamp {
        @leaves(name, moment)
          == (was.window.has(moment)
            and (was.writes.has(key) or fits_read(versions, seen, moment))
            and not @hides(key, was, moment))
      })
      and if @open.get(name) is some(left) {
        (if was.writes.has(key) { left.reads == was.reads } else { left.reads.get(key) == seen })
          and (every other: Text {
            other == key or left.reads.get(other) == was.reads.get(other)
          })
          and left.writes == was.writes
      }
  }

  // The value that's echoed is the one that a commit would write.
  claim if action is :write(key, value) and (old @open).get(name) is some(was) {
    @reports(old self, name, :wrote(key, value), now)
      and (every moment: Stamp {
        @leaves(name, moment) == (was.window.has(moment) and moment >= now)
      })
      and if @open.get(name) is some(left) {
        left.changes.has(Change { key, value, at: now })
          and left.reads == was.reads
          and left.writes.get(key) is some(own)
          and own == value
          and every other: Text {
            other == key or left.writes.get(other) == was.writes.get(other)
          }
      }
  }

  // The stamp that's given is that of the commit that's recorded.
  claim if action is :commit and (old @open).get(name) is some(was) { @ends(old self, was, now) }

  // The stamp that's given agrees with every answer, and isn't before anything was entered.
  claim if action is :commit
      and (old @open).get(name) is some(was)
      and @replies.get((old @replies).size) is some(:committed(_, stamp)) {
    was.window.began <= stamp <= now
      and (every answer in was.window.answers { answer.first <= stamp <= answer.last })
      and every change in was.changes { change.at <= stamp }
  }

  // An abort, or a step of a transaction that was refused, leaves nothing open and nothing to save.
  claim if action is :abort and (old @open).has(name) {
    @replies == old @replies + [:aborted(name)]
      and not @open.has(name)
      and identical(@unsaved, old @unsaved)
  }

  claim if action is not :begin and (old @refused).has(name) {
    @replies == old @replies + [:skipped(name)]
      and not @open.has(name)
      and identical(@unsaved, old @unsaved)
      and @changes_only(old self, name)
  }

  @latest = now
  if action is :begin { return @begin(name, now) }
  if @refused.has(name) {
    if action is :commit | :abort { _ = @refused.swap_remove(name) }
    return @replies.push(:skipped(name))
  }

  edit transaction = @open.get(name) else fail Misstep.not_open(name)
  progress: Progress = match action {
    :begin => panic("begin was handled above")
    :ask(unit) => {
      answer = Period.around(unit, now)
      transaction.tell(answer)
      :told(answer)
    }
    :read(key) => @read(name, key, now)
    :write(key, value) => {
      transaction.write(key, value, now)
      :wrote(key, value)
    }
    :commit => return @commit(name, now)
    :abort => {
      _ = @close(name)
      return @replies.push(:aborted(name))
    }
  }

  @report_or_refuse(name, progress, now)
}

pub fn Engine.declare(edit self, tender: Tender, now: Stamp) {
  proved require now > @latest
  claim @latest == now
  claim identical(@open, old @open) and identical(@refused, old @refused)
  claim @replies.last() is some(reply)
    and @replies == old @replies + [reply]
    and @decides(old self, tender, reply, now)

  @latest = now
  if @objection_to(tender, now) is some(objection) {
    return @replies.push(:not_declared(objection))
  }

  @unsaved.push(:declared(Declared { tender, at: now }))
  @history.declare(tender)
  @replies.push(:declared(tender))
}

fn Engine.objection_to(edit self, tender: Tender, now: Stamp) -> Objection? {
  if tender.closes <= now { return :has_come(tender.closes) }
  if @history.tenders.first_overlap(tender.prefix) is some(other) { return :overlaps(other.prefix) }
  :was_written(try @history.first_key_with_prefix(tender.prefix))
}

// `tender` has the new closing time.
pub fn Engine.postpone(edit self, tender: Tender, now: Stamp) {
  proved require now > @latest
  claim @latest == now
  claim identical(@open, old @open) and identical(@refused, old @refused)
  claim @replies.last() is some(reply)
    and @replies == old @replies + [reply]
    and @decides_postponement(old self, tender, reply, now)

  // Whatever the reply, no bid is lost and no stamp changes.
  claim every key: Text { @history.versions(key) == (old @history).versions(key) }

  // No slip in one step keeps a tender's bids sealed for more than 180 days longer.
  claim every was: Tender, moved: Tender {
    if (old @history).tenders.has(was)
        and @history.tenders.has(moved)
        and moved.prefix == was.prefix {
      moved.closes - was.closes <= 180 * 86_400_000_000
    }
  }

  @latest = now
  if @objection_to_postponing(tender, now) is some(objection) {
    return @replies.push(:not_postponed(objection))
  }

  @unsaved.push(:postponed(Postponed { tender, at: now }))
  @history.postpone(tender, now)
  @replies.push(:postponed(tender))
}

fn Engine.objection_to_postponing(self, tender: Tender, now: Edge) -> Objection? {
  claim (result is none | some(:too_far(_, _))) == may_postpone(@history, tender, now)

  present = @history.tenders.named(tender.prefix) else return :no_tender(tender.prefix)
  if tender.closes <= now { return :has_come(tender.closes) }
  if tender.closes <= present.closes { return :not_later(present) }

  // Anybody may have seen its prices or its opening record by now, and neither leaves a trace.
  if not present.is_sealed(now) { return :has_opened(present) }
  if tender.closes - present.closes > max_delay { :too_far(tender.closes, present) } else { none }
}

pub fn Engine.ask(edit self, question: Question, now: Stamp) {
  proved require now > @latest
  claim @latest == now
  claim identical(@open, old @open) and identical(@refused, old @refused)
  claim @replies.last() is some(reply)
    and @replies == old @replies + [reply]
    and @answers(old self, question, reply, now)

  // No answer shows the value of a sealed bid.
  claim every key: Text {
    not (@replies.last() is some(reply) and reply.shows(key) and @history.tenders.seals(key, now))
  }

  @latest = now

  // Settling the future would refuse every commit until then.
  if question is :as_of(moment, _) | :closing(moment, _) and moment > now {
    return @replies.push(:not_yet(moment, now))
  }

  if question is :as_of(_, some(key)) | :history(some(key)) | :closing(_, some(key))
      and @history.tenders.sealing(key, now) is some(tender) {
    return @replies.push(:still_sealed(tender))
  }

  // A list of versions also tells that there's no other, which is a fact about every moment so far.
  reply: Reply = match question {
    :as_of(moment, key) => {
      query = @settle(key, moment, now)
      :as_of(moment, key, past.state(@history, query), @left_out(key, now))
    }
    :history(key) => :history(key, @versions_so_far(key, now), @left_out(key, now))
    :closing(moment, key) => :closing(moment, key, @versions_so_far(key, now), @left_out(key, now))
    :explain(name) => :explained(name, oldest_first(@endings.get(name) else []))
    :opening(prefix) => @opening(prefix, now)
  }

  @replies.push(reply)
}

// The log isn't in this order, since a transaction that another run's commit refuses is only saved
// at its own run's next turn.
fn oldest_first(endings: [Ending]) -> List<Ending> {
  claim lists_in_order(result, endings)

  endings.sorted_by(ending => (ending.at, ending.window.began))
}

fn Engine.versions_so_far(edit self, key: Text?, now: Stamp) -> List<Row> {
  proved require now == @latest
  claim @latest == now

  query = @settle(key, now, now)
  past.versions(@history, query)
}

fn Engine.opening(edit self, prefix: Str, now: Stamp) -> Reply {
  tender = @history.tenders.named(prefix) else return :no_tender(prefix)
  if tender.is_sealed(now) { return :still_sealed(tender) }
  :opening(tender, past.opening(edit @history, tender), @history.postponements(prefix))
}

fn Engine.left_out(self, key: Text?, now: Stamp) -> List<Tender> {
  claim @names_seals(result, key, now)

  if key is none { @history.tenders.sealed(now) } else { [] }
}

fn Engine.settle(edit self, key: Text?, moment: Stamp, now: Stamp) -> Query {
  proved require moment <= @latest
  claim past.is_settled(@history, result, @history.tenders)

  depends_on_time = key is none and not @history.tenders.is_empty()
  query = Query { key, moment, asked_at: if depends_on_time { now } else { none } }
  @unsaved.push(:queried(query))
  @history.settle(query)
  query
}

// A `tender` or an `opening` searches the keys by prefix. This does the slow part of that
// beforehand.
pub fn Engine.prepare_search(edit self) {
  claim @history.is_same_as(old @history)
  claim identical(self, Engine { ..old self, history: @history })

  @history.prepare_search()
}

// Ends the transactions that are still open. They leave no trace, so their replies needn't wait.
pub fn Engine.abandon_all(edit self) -> List<Reply> {
  claim every reply in result { reply is :abandoned(_) }
  claim @records_nothing(old self)

  var names = @open.keys()
  for name in names { _ = @close(name) }

  // Another run's commit has refused these since the last step, but that won't be saved or shown.
  for reply in @replies {
    if reply is :refused(name, _) { names.push(name) }
  }

  names.sorted().map(name => Reply.abandoned(name))
}

// Takes in an event that was saved by an earlier run, or by one that's running beside this one.
pub fn Engine.replay(edit self, event: Event) {
  // It has the same effect on the history as it had in the run that saved it.
  claim fails == match event {
    :committed(done) => not (old @history).accepts(done.commit)
    :declared(declaration) => (old @history).tenders.has_overlap(declaration.tender.prefix)
    :postponed(moved) => not may_postpone(old @history, moved.tender, max(old @latest, moved.at))
    :refused(_) | :queried(_) => false
  }

  claim if succeeds {
    match event {
      :committed(done) => adds(old @history, @history, done.commit)
      :refused(_) => identical(@history, old @history)
      :queried(query) => settles(old @history, @history, query)
      :declared(declaration) => declares(old @history, @history, declaration.tender)
      :postponed(moved) => postpones(old @history, @history, moved.tender, moved.at)
    }
  }

  claim (event is :postponed(_) and succeeds) or @keeps_tenders(old self)

  // Another run's commit keeps an opening record the same too, if it was made after this run's
  // steps.
  claim (event is :committed(done)
      and not done.commit.writes.is_empty()
      and (done.commit.made_at <= old @latest
        or done.commit.made_at - done.commit.stamp > 60_000_000))
    or keeps_older_than_a_minute(old @history, @history, old @latest)

  claim @spares_others(old self, none) and @only_overtakes(old self, 0)

  if event is :committed(done) and not @history.accepts(done.commit) { fail Backdated {} }
  if event is :declared(new) and @history.tenders.first_overlap(new.tender.prefix) is not none {
    fail Overlapping {}
  }

  // Older releases had no limit on how far, and what they saved still holds.
  if event is :postponed(moved)
      and @objection_to_postponing(moved.tender, max(@latest, moved.at)) is some(objection)
      and objection is not :too_far(_, _) {
    fail Unpostponable {}
  }

  @latest = max(@latest, event.latest_moment())
  match event {
    :committed(done) => @apply_commit(done)
    :refused(refusal) => @apply_refusal(refusal)
    :queried(query) => @history.settle(query)
    :declared(declaration) => @history.declare(declaration.tender)
    :postponed(moved) => @history.postpone(moved.tender, moved.at)
  }
}

fn Engine.begin(edit self, name: Str, now: Stamp) {
  proved require now == @latest

  if @open.has(name) { fail Misstep.already_open(name) }
  _ = @refused.swap_remove(name)
  @open[name] = Transaction.new(name, now)
  @report_or_refuse(name, :began, now)
}

fn Engine.read(edit self, name: Str, key: Str, now: Stamp) -> Progress {
  proved require now == @latest

  edit transaction = @open[name]
  if @history.tenders.of_bid(key) is some(tender) and not transaction.writes.has(key) {
    if tender.is_sealed(now) { return :sealed(key) }
    transaction.follow_opening(key, tender.opens())
  }

  value = transaction.read(@history, key)
  if transaction.reads.has(key) { @readers.get_or_insert(key, Set()).add(name) }
  :read(key, value)
}

fn Engine.commit(edit self, name: Str, now: Stamp) {
  proved require now == @latest and @history.is_before(now)
  proved require @open.get(name) is some(open) and open.window.floor.at() <= now
  claim if (old @open).get(name) is some(was) { @ends(old self, was, now) }

  var transaction = @close(name)
  commit = transaction.commit(@history, now) else return @refuse(transaction, now)
  done = Committed { commit, window: transaction.window }
  @unsaved.push(:committed(done))
  @replies.push(:committed(name, commit.stamp))
  @apply_commit(done)
}

// A transaction whose window is empty isn't given the answer that emptied it.
fn Engine.report_or_refuse(edit self, name: Str, take progress: Progress, now: Stamp) {
  window = @open[name].window
  if window.is_empty() {
    @refuse(@close(name), now)
    @refused.add(name)
  } else {
    @replies.push(:progress(name, progress, window.floor.at(), window.ceiling.at()))
  }
}

fn Engine.refuse(edit self, transaction: Transaction, now: Stamp) {
  refusal = Refused { name: transaction.name, at: now, window: transaction.window }
  @unsaved.push(:refused(refusal))
  @replies.push(:refused(transaction.name, transaction.window))
  @apply_refusal(refusal)
}

fn Engine.close(edit self, name: Str) -> Transaction {
  transaction = @open.swap_remove(name) else panic("only an open transaction is closed")
  for key, _ in transaction.reads {
    edit names = @readers.get(key) else continue
    _ = names.swap_remove(name)
    if names.is_empty() { _ = @readers.swap_remove(key) }
  }

  transaction
}

fn Engine.apply_commit(edit self, done: Committed) {
  proved require done.commit.stamp <= @latest and @history.accepts(done.commit)
  claim adds(old @history, @history, done.commit)
  claim @spares_others(old self, none) and @only_overtakes(old self, 0)

  @history.add(done.commit)
  ending = Ending { at: done.commit.made_at, stamp: done.commit.stamp, window: done.window }
  @endings.get_or_insert(done.commit.author, []).push(ending)
  for key, _ in done.commit.writes { @overtake_readers(key, done.commit.made_at) }
}

fn Engine.apply_refusal(edit self, refusal: Refused) {
  ending = Ending { at: refusal.at, stamp: none, window: refusal.window }
  @endings.get_or_insert(refusal.name, []).push(ending)
}

// A record has a new version, so those that read the old one have to be stamped before it.
fn Engine.overtake_readers(edit self, key: Str, now: Stamp) {
  claim identical(@history, old @history)
  claim @spares_others(old self, none) and @only_overtakes(old self, 0)

  names = @readers.swap_remove(key) else return
  for name in names.keys().sorted() {
    invariant identical(@history, old @history) and @latest >= old @latest
    invariant @spares_others(old self, none) and @only_overtakes(old self, 0)
    invariant every other, was in old @open {
      if @open.get(other) is some(left) { continues(left, was) }
    }

    @overtake(name, key, now)
  }
}

fn Engine.overtake(edit self, name: Str, key: Str, now: Stamp) {
  claim identical(@history, old @history)
  claim @spares_others(old self, none) and @only_overtakes(old self, 0)

  edit transaction = @open.get(name) else panic("a reader is unlisted when it's closed")
  latest = transaction.window.ceiling.at()
  transaction.notice_write(@history, key)
  if transaction.window.ceiling.at() < latest and transaction.window.ceiling is :replaced(by) {
    @report_or_refuse(name, :overtaken(by), now)
  }
}
