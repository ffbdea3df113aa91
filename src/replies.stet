// What the engine answers to each step. report.stet puts it into words.
import ./past { Row }
import ./stamps { Edge, Period, Stamp }
import ./tenders { Postponement, Tender }
import ./window { Conflict, Window }

pub type Reply =
  | progress(name: Text, Progress, earliest: Edge, latest: Edge)
  | committed(name: Text, stamp: Stamp)
  | refused(name: Text, Window)
  | skipped(name: Text)  // a step of a transaction that has been refused
  | aborted(name: Text)
  | abandoned(name: Text)  // it was still open when the script ended
  | as_of(Stamp, key: Text?, List<Row>, left_out: List<Tender>)
  | history(key: Text?, List<Row>, left_out: List<Tender>)
  | closing(Stamp, key: Text?, List<Row>, left_out: List<Tender>)
  | opening(Tender, List<Row>, List<Postponement>)
  | not_yet(moment: Stamp, now: Stamp)  // a question about the future
  | still_sealed(Tender)                // a question about its bids
  | no_tender(prefix: Text)
  | explained(name: Text, List<Ending>)
  | declared(Tender)
  | not_declared(DeclarationObjection)
  | postponed(Tender)
  | not_postponed(PostponementObjection)

pub type DeclarationObjection =
  | has_come(closes: Stamp)
  | overlaps(prefix: Text)
  | was_written(key: Text)

pub type PostponementObjection =
  | no_tender(prefix: Text)
  | has_come(closes: Stamp)
  | not_later(than: Tender)
  | has_opened(Tender)
  | too_far(closes: Stamp, after: Tender)

// How a transaction ended. It has no stamp if it was refused.
pub data Ending { at: Stamp, stamp: Stamp?, window: Window }

pub type Progress =
  | began
  | told(Period)
  | read(key: Text, value: Text?)
  | sealed(key: Text)  // what it would have read can't be seen yet
  | wrote(key: Text, value: Text?)
  | overtaken(Conflict)

// Whether something that the script asked for didn't happen.
pub fn Reply.is_setback(self) -> Bool {
  self is :refused(_, _)
    | :abandoned(_)
    | :not_yet(_, _)
    | :still_sealed(_)
    | :no_tender(_)
    | :not_declared(_)
    | :not_postponed(_)
}

// Whether the reply gives a value that was looked up under that key.
pub spec fn Reply.shows(self, key: Text) -> Bool {
  match self {
    :progress(_, :read(shown, _), _, _) => shown == key
    :as_of(_, _, rows, _)
      | :history(_, rows, _)
      | :closing(_, _, rows, _)
      | :opening(_, rows, _) => any row in rows { row.key == key }
    :progress(_, _, _, _)
      | :committed(_, _)
      | :refused(_, _)
      | :skipped(_)
      | :aborted(_)
      | :abandoned(_) => false
    :not_yet(_, _) | :still_sealed(_) | :no_tender(_) | :explained(_, _) => false
    :declared(_) | :not_declared(_) | :postponed(_) | :not_postponed(_) => false
  }
}
