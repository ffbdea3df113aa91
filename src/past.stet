// Answers to questions about the past. Only moments that have been settled can be asked about,
// apart from a tender's closing, once it's too long ago for a commit to be dated back to.
part proofs/past

import ./history {
  History, Query, Version, in_force, is_in_order, keeps_older_than_a_minute, keeps_the_past,
}
import ./stamps { Edge, Stamp }
import ./tenders { Tender, Tenders }

// `replaced_at` is the stamp of the record's next version, if there's one within the question.
pub data Row { key: Text, version: Version, replaced_at: Stamp? = none }

pub table Verdict | words: Str {
  stands          | "in time, stands"
  replaced        | "in time, replaced"
  late            | "late"
}

// Here and below, `tenders` are those that there were when the query was made.
pub spec fn is_settled(history: History, query: Query, tenders: Tenders) -> Bool {
  every key: Text {
    not query.is_about(key, tenders) or history.is_settled(key, query.moment)
  }
}

// The rows are the versions that were in force at the query's moment: one for each record that had
// any, in the order of their keys.
pub spec fn shows_state(rows: [Row], history: History, query: Query, tenders: Tenders) -> Bool {
  (every row in rows {
    query.is_about(row.key, tenders)
      and in_force(history.versions(row.key), query.moment) == row.version
  })
    and (every key: Text {
      if query.is_about(key, tenders)
          and in_force(history.versions(key), query.moment) is not none {
        any row in rows { row.key == key }
      }
    })
    and every i in 0..rows.size, j in i + 1..rows.size { rows[i].key < rows[j].key }
}

// The row is one of its record's versions up to the moment, and tells when the next of those came.
pub spec fn is_true_row(row: Row, versions: [Version], moment: Int) -> Bool {
  any i in 0..versions.size {
    versions[i] == row.version
      and row.version.stamp <= moment
      and if i + 1 < versions.size and versions[i + 1].stamp <= moment {
        row.replaced_at == versions[i + 1].stamp
      } else {
        row.replaced_at is none
      }
  }
}

pub spec fn lists_all(rows: [Row], key: Text, versions: [Version], moment: Int) -> Bool {
  every version in versions {
    if version.stamp <= moment {
      any row in rows { row.key == key and row.version == version }
    }
  }
}

pub spec fn is_listed_before(row: Row, other: Row) -> Bool {
  row.key < other.key or (row.key == other.key and row.version.stamp < other.version.stamp)
}

// The rows are all the versions up to the query's moment, each once, by key and then oldest first.
pub spec fn shows_versions(rows: [Row], history: History, query: Query, tenders: Tenders) -> Bool {
  (every row in rows {
    query.is_about(row.key, tenders) and is_true_row(row, history.versions(row.key), query.moment)
  })
    and (every key: Text {
      if query.is_about(key, tenders) { lists_all(rows, key, history.versions(key), query.moment) }
    })
    and every i in 0..rows.size, j in i + 1..rows.size { is_listed_before(rows[i], rows[j]) }
}

// The rows have the last version before closing of each bid that has one, in the order of their
// keys.
pub spec fn shows_opening(rows: [Row], history: History, tender: Tender) -> Bool {
  (every row in rows {
    row.key.starts_with(tender.prefix)
      and in_force(history.versions(row.key), tender.closes - 1) == row.version
      and row.replaced_at is none
  })
    and (every key: Text {
      if key.starts_with(tender.prefix)
          and in_force(history.versions(key), tender.closes - 1) is not none {
        any row in rows { row.key == key }
      }
    })
    and every i in 0..rows.size, j in i + 1..rows.size { rows[i].key < rows[j].key }
}

pub fn opening(edit history: History, tender: Tender) -> List<Row> {
  claim history.is_same_as(old history) and shows_opening(result, history, tender)

  bids = history.keys_with_prefix(tender.prefix)
  rows_in_force(history, bids, tender.closes - 1)
}

pub fn state(history: History, query: Query) -> List<Row> {
  proved require is_settled(history, query, history.tenders)
  claim shows_state(result, history, query, history.tenders)

  rows_in_force(history, keys(history, query), query.moment)
}

fn rows_in_force(history: History, keys: [Text], moment: Edge) -> List<Row> {
  proved require every i in 0..keys.size, j in i + 1..keys.size { keys[i] < keys[j] }
  claim every row in result {
    keys.has(row.key)
      and in_force(history.versions(row.key), moment) == row.version
      and row.replaced_at is none
  }

  claim every key in keys {
    in_force(history.versions(key), moment) is none or any row in result { row.key == key }
  }

  claim every i in 0..result.size, j in i + 1..result.size { result[i].key < result[j].key }

  keys.filter_map(key => Row { key, version: try history.version_at(key, moment) })
}

pub fn versions(history: History, query: Query) -> List<Row> {
  proved require is_settled(history, query, history.tenders)
  claim shows_versions(result, history, query, history.tenders)

  var rows = List<Row>()
  sorted_keys = keys(history, query)
  for at, key in sorted_keys {
    invariant every row in rows {
      sorted_keys[..at].has(row.key) and is_true_row(row, history.versions(row.key), query.moment)
    }

    invariant every done in sorted_keys[..at] {
      lists_all(rows, done, history.versions(done), query.moment)
    }

    // The keys are in order, so each record's rows belong after all the earlier ones.
    invariant every i in 0..rows.size, j in i + 1..rows.size { is_listed_before(rows[i], rows[j]) }

    rows.append(record_rows(key, history.versions(key), query.moment))
  }

  rows
}

fn record_rows(key: Text, versions: [Version], moment: Stamp) -> List<Row> {
  proved require is_in_order(versions)
  claim every row in result { row.key == key and is_true_row(row, versions, moment) }
  claim lists_all(result, key, versions, moment)
  claim every i in 0..result.size, j in i + 1..result.size {
    result[i].version.stamp < result[j].version.stamp
  }

  past = versions[..versions.partition_point(version => version.stamp <= moment)]
  List.filled_by(past.size, i => Row { key, version: past[i], replaced_at: past.get(i + 1)?.stamp })
}

fn keys(history: History, query: Query) -> List<Text> {
  claim every key in result { query.is_about(key, history.tenders) }
  claim every key: Text {
    if query.is_about(key, history.tenders) and not history.versions(key).is_empty() {
      result.has(key)
    }
  }

  claim every i in 0..result.size, j in i + 1..result.size { result[i] < result[j] }

  if query.key is some(key) { return [key] }
  var all = history.keys()
  all.retain(key => history.tenders.sealing(key, query.time()) is none)
  all
}

// A version that's stamped at closing time exactly didn't come before it.
pub fn Row.verdict(self, closing: Stamp) -> Verdict {
  claim (result == :late) == (@version.stamp >= closing)
  claim (result == :replaced)
    == (@version.stamp < closing and @replaced_at is some(next) and next < closing)

  if @version.stamp >= closing { return :late }
  if @replaced_at is some(next) and next < closing { :replaced } else { :stands }
}

// No bid is said to stand unless it's what its record held in the last moment before closing, and
// the one that it held is never called replaced or late.
pub proof fn what_stands_was_in_force(
  history: History,
  rows: List<Row>,
  query: Query,
  tenders: Tenders,
  closing: Stamp,
) {
  require shows_versions(rows, history, query, tenders) and closing <= query.moment
  claim every row in rows {
    (row.verdict(closing) == :stands)
      == (in_force(history.versions(row.key), closing - 1) == row.version)
  }
}

// Whatever happens to the history, an answer about a settled moment is still the right one.
pub proof fn answers_never_change(
  before: History,
  after: History,
  rows: List<Row>,
  query: Query,
  tenders: Tenders,
) {
  require is_settled(before, query, tenders) and keeps_the_past(before, after)
  claim if shows_state(rows, before, query, tenders) { shows_state(rows, after, query, tenders) }
  claim if shows_versions(rows, before, query, tenders) {
    shows_versions(rows, after, query, tenders)
  }

  prove every key: Text {
    if query.is_about(key, tenders) {
      agree(before.versions(key), after.versions(key), query.moment)
    }
  } by {
    same_versions(before.versions(key), after.versions(key), query.moment)
  }

  prove every row in rows {
    if query.is_about(row.key, tenders)
        and is_true_row(row, before.versions(row.key), query.moment) {
      is_true_row(row, after.versions(row.key), query.moment)
    }
  }
}

// Once a tender has opened, its record is the same whenever it's given.
pub proof fn openings_never_change(
  before: History,
  after: History,
  tender: Tender,
  now: Stamp,
  first: List<Row>,
  second: List<Row>,
) {
  require now >= tender.opens() and keeps_older_than_a_minute(before, after, now)
  require shows_opening(first, before, tender) and shows_opening(second, after, tender)
  claim first == second

  prove every row in first { second.has(row) }
  prove every row in second { first.has(row) }
}
