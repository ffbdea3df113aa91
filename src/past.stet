// Answers to questions about the past. Only moments that have been settled can be asked about.
import ./history { History, Query, Version, in_force }
import ./stamps { Stamp }

// `replaced_at` is the stamp of the record's next version, if there's one within the question.
pub data Row { key: Text, version: Version, replaced_at: Stamp? = none }

pub table Verdict | words: Str {
  stands          | "in time, stands"
  replaced        | "in time, replaced"
  late            | "late"
}

pub spec fn is_settled(history: History, query: Query) -> Bool {
  if query.key is some(key) {
    history.is_settled(key, query.moment)
  } else {
    every key: Text { history.is_settled(key, query.moment) }
  }
}

// The version of each record that was in force at the query's moment, in the order of their keys.
pub fn state(history: History, query: Query) -> List<Row> {
  proved require is_settled(history, query)
  claim every row in result {
    in_force(history.versions(row.key), query.moment) == row.version
  }

  keys(history, query)
    .filter_map(key => Row { key, version: try history.version_at(key, query.moment) })
}

// Each record's versions up to the query's moment, oldest first.
pub fn versions(history: History, query: Query) -> List<Row> {
  proved require is_settled(history, query)

  var rows = List<Row>()
  for key in keys(history, query) {
    past = history.versions(key).filter(version => version.stamp <= query.moment)
    for index, version in past {
      rows.push(Row { key, version, replaced_at: past.get(index + 1)?.stamp })
    }
  }

  rows
}

fn keys(history: History, query: Query) -> List<Text> {
  if query.key is some(key) { [key] } else { history.keys() }
}

// A version that's stamped at closing time exactly didn't come before it.
pub fn Row.verdict(self, closing: Stamp) -> Verdict {
  claim (result == :late) == (@version.stamp >= closing)

  if @version.stamp >= closing { return :late }
  if @replaced_at is some(next) and next < closing { :replaced } else { :stands }
}
