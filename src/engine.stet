// Runs the steps of racing transactions against one history. It uses no ports: the caller passes
// in the time, saves the events that each step leaves, and only then shows the replies.
//
// This file has its state, and the rules that every step keeps. engine/ has a file for each kind of
// step, and promises/ has the terms of that file's claims. In those, `before` is the engine as it
// was when the step started.
part engine/transactions, engine/commits, engine/tenders, engine/questions, engine/replay
part promises/transactions, promises/commits, promises/tenders, promises/questions

import ./events { Committed, Declared, Event, Postponed, Refused }
import ./history {
  Commit, History, Query, adds, declares, keeps_older_than_a_minute, keeps_the_past, postpones,
  settles,
}
import ./past { Row }
import ./replies { DeclarationObjection, Ending, PostponementObjection, Progress, Reply }
import ./script { Action, Question, Step }
import ./stamps { Edge, Period, Stamp, Unit }
import ./tenders { ClosingTime, PostponeRequest, Tender, keeps_seals, overlap }
import ./transaction { Change, Transaction, fits_read }
import ./window { is_narrower }

pub type Engine {
  history: History = History.new(),
  open: Map<Text, Transaction> = Map(),

  // For each key, the open transactions that have read it since it was last written.
  readers: Map<Text, Set<Text>> = Map(),

  // A script can't know that a transaction will be refused, so its remaining steps are no mistake.
  refused: Set<Text> = Set(),

  endings: Map<Text, List<Ending>> = Map(),
  unsaved: List<Event> = [],
  replies: List<Reply> = [],

  // The time of the last step or event.
  pub readonly latest: Edge = stamps.start_of_time,
}
  claim every method { @latest >= old @latest }

  // Nothing is settled in the future, and no transaction has to wait for a moment that's to come.
  claim @history.is_before(@latest + 1)
  claim every _, transaction in @open { transaction.window.floor.at() <= @latest + 1 }

  // A refusal or a commit goes under the right name, and no step of an open transaction is skipped.
  claim every name, transaction in @open { transaction.name == name and not @refused.has(name) }

  // No new commit that changes a record is stamped more than 60 seconds before it was made.
  claim every event in @unsaved {
    if event is :committed(done) and not done.commit.writes.is_empty() {
      done.commit.made_at - done.commit.stamp <= 60_000_000
    }
  }

  // No event or reply is dropped or rewritten while it waits to be taken.
  claim every method except [take_events] { (old @unsaved).is_prefix_of(@unsaved) }
  claim every method except [take_replies] { (old @replies).is_prefix_of(@replies) }

  // No step or event changes the settled past, or makes an open transaction forget anything.
  claim every method { keeps_the_past(old @history, @history) }
  claim every method {
    every name, was in old @open {
      if @open.get(name) is some(left) { continues(left, was) }
    }
  }

  // No tender is changed or forgotten, except by a postponement, whether this run's or another's.
  claim every method except [postpone, replay] { @keeps_tenders(old self) }

  // Not even that changes one that has opened, so nothing that was shown is ever sealed again, and
  // its opening record gains no postponement.
  claim every method {
    every tender: Tender {
      if (old @history).tenders.has(tender) and old @latest >= tender.closes + 60_000_000 {
        @history.tenders.has(tender)
          and @history.tenders.postponements(tender.prefix)
            == (old @history).tenders.postponements(tender.prefix)
      }
    }
  }

  // No closing time that a tender has had is ever left out of its opening record.
  claim every method {
    every tender: Tender {
      not is_on_record(old @history, tender) or is_on_record(@history, tender)
    }
  }

  // No seal is lifted sooner than its bidders were told.
  claim every method { keeps_seals((old @history).tenders, @history.tenders) }

  // No step changes what a record held a minute ago, which keeps an opening record the same.
  claim every pub method except [replay] {
    keeps_older_than_a_minute(old @history, @history, old @latest)
  }

pub fn Engine.new() -> Engine { Engine {} }

pub fn Engine.take_events(edit self) -> List<Event> {
  claim identical(result, old @unsaved) and @unsaved.is_empty()

  replace(edit @unsaved, [])
}

pub fn Engine.take_replies(edit self) -> List<Reply> {
  proved require @unsaved.is_empty()
  claim result == old @replies and @replies.is_empty()

  replace(edit @replies, [])
}

// While a transaction is open, it forgets no answer, no read and no change.
spec fn continues(after: Transaction, before: Transaction) -> Bool {
  is_narrower(after.window, before.window)
    and (every key, seen in before.reads { after.reads.get(key) == seen })
    and every change in before.changes { after.changes.has(change) }
}

spec fn Engine.keeps_tenders(self, before: Engine) -> Bool {
  (every tender: Tender {
    not before.history.tenders.has(tender) or @history.tenders.has(tender)
  })
    and every prefix: Text {
      @history.tenders.postponements(prefix) == before.history.tenders.postponements(prefix)
    }
}

// The tender still has that closing time, or one of its postponements is from then.
spec fn is_on_record(history: History, tender: Tender) -> Bool {
  history.tenders.has(tender)
    or any moved in history.tenders.postponements(tender.prefix) { moved.from == tender.closes }
}

spec fn Engine.records_nothing(self, before: Engine) -> Bool {
  identical(@history, before.history) and identical(@unsaved, before.unsaved)
}
