// Every committed version of every record, and how much of each record's past is settled.
//
// A moment of a record is settled once someone has relied on it: a commit wrote or read the record
// at or after that moment, or a query asked about it. Versions can only be added after that.
import ./key_index { KeyIndex }
import ./stamps { Edge, Stamp }
import ./sweeps { Sweeps }
import ./tenders { PostponeRequest, Tender, Tenders }

// `value` is none if the record was deleted. `made_at` is what the clock read at the commit, which
// may be later than the stamp.
pub data Version { stamp: Stamp, value: Text?, author: Text, made_at: Stamp }

// All that a committed transaction did. `reads` has the keys whose committed value it read.
pub data Commit {
  author: Text,
  stamp: Stamp,
  made_at: Stamp,
  reads: List<Text>,
  writes: Map<Text, Text?>,
}

// A question about one record at a past moment. If there's no key, it's about all records but the
// bids that were sealed when it was asked. That time is only kept where it matters, so the log of a
// store with no tender is as it always was.
pub data Query { key: Text?, moment: Stamp, asked_at: Stamp? = none }

// One that has no time came before every tender's opening.
pub fn Query.time(self) -> Edge { @asked_at else stamps.start_of_time }

pub spec fn Query.is_about(self, key: Text, tenders: Tenders) -> Bool {
  if @key is some(only) { only == key } else { not tenders.seals(key, @time()) }
}

// A record's past is settled through `stamp`, because of `reason`.
pub data Mark { stamp: Stamp, reason: Reason }
pub type Reason = written_by(Text) | read_by(Text) | queried

type Record { versions: List<Version> = [], mark: Mark? = none }
  claim is_in_order(@versions)
  claim every version in @versions { covers(@mark, version.stamp) }

// `sweeps` has the queries that had no key, which also cover keys that don't exist yet.
pub type History {
  records: Map<Text, Record> = Map(),
  sweeps: Sweeps = Sweeps.new(),
  written: KeyIndex = KeyIndex.new(),
  pub readonly tenders: Tenders = Tenders.new(),
}
  claim every key: Text {
    @written.has(key) == (@records.get(key) is some(record) and not record.versions.is_empty())
  }

  claim @tenders.agree_with(@sweeps)

  // What's settled stays settled, and never changes.
  claim every method { keeps_the_past(old self, self) }

  // A tender is never taken back, and only changes by being postponed.
  claim every method except [declare, postpone] { identical(@tenders, old @tenders) }
  claim every method except [postpone] {
    every prefix: Text {
      @tenders.postponements(prefix) == (old @tenders).postponements(prefix)
    }
  }

pub spec fn keeps_the_past(before: History, after: History) -> Bool {
  every key: Text, moment: Stamp {
    if before.is_settled(key, moment) {
      after.is_settled(key, moment)
        and in_force(after.versions(key), moment) == in_force(before.versions(key), moment)
    }
  }
}

// Every record held just the same at each moment that's over 60 seconds before `now`.
pub spec fn keeps_older_than_a_minute(before: History, after: History, now: Int) -> Bool {
  every key: Text, moment: Edge {
    if moment + 60_000_000 < now {
      in_force(after.versions(key), moment) == in_force(before.versions(key), moment)
    }
  }
}

pub spec fn History.is_settled(self, key: Text, moment: Int) -> Bool {
  @tenders.is_swept(@sweeps, key, moment)
    or (@records.get(key) is some(record) and covers(record.mark, moment))
}

// Nothing has been stamped, read or asked about at this moment or after it.
pub spec fn History.is_before(self, moment: Int) -> Bool {
  every key: Text { not @is_settled(key, moment) }
}

pub spec fn is_in_order(versions: [Version]) -> Bool {
  every i in 0..versions.size, j in i + 1..versions.size { versions[i].stamp < versions[j].stamp }
}

// The last version that's stamped at or before the moment.
pub spec fn in_force(versions: [Version], moment: Int) -> Version? {
  last = versions.last() else return none
  if last.stamp <= moment { last } else { in_force(versions[..versions.size - 1], moment) }
}

spec fn covers(mark: Mark?, moment: Int) -> Bool { mark is some(set) and moment <= set.stamp }

pub fn History.new() -> History { History {} }

// Oldest first.
pub fn History.versions(self, key: Str) -> [Version] {
  claim is_in_order(result)
  claim every version in result { @is_settled(key, version.stamp) }

  record = @records.get(key) else return []
  record.versions
}

pub fn History.version_at(self, key: Str, moment: Edge) -> Version? {
  claim result == in_force(@versions(key), moment)

  versions = @versions(key)
  count = versions.partition_point(version => version.stamp <= moment)
  if count == 0 { none } else { versions[count - 1] }
}

// The keys that have ever been written, in order.
pub fn History.keys(self) -> List<Text> {
  claim every key: Text { result.has(key) == not @versions(key).is_empty() }
  claim every i in 0..result.size, j in i + 1..result.size { result[i] < result[j] }

  @records.keys().filter(key => not @versions(key).is_empty()).sorted()
}

// Nothing differs but how far the index of keys has been sorted.
pub spec fn History.is_same_as(self, other: History) -> Bool {
  identical(@records, other.records)
    and identical(@sweeps, other.sweeps)
    and identical(@tenders, other.tenders)
}

pub fn History.prepare_search(edit self) {
  claim @is_same_as(old self)

  @written.sort_recent()
}

// Like `keys`, but only those with the prefix, which it finds without looking at the others.
pub fn History.keys_with_prefix(edit self, prefix: Str) -> List<Text> {
  claim @is_same_as(old self)
  claim every key: Text {
    result.has(key) == (key.starts_with(prefix) and not @versions(key).is_empty())
  }

  claim every i in 0..result.size, j in i + 1..result.size { result[i] < result[j] }

  @written.with_prefix(prefix)
}

pub fn History.first_key_with_prefix(edit self, prefix: Str) -> Text? {
  claim @is_same_as(old self)
  claim if result is some(first) {
    first.starts_with(prefix) and not @versions(first).is_empty()
  }

  claim every key: Text {
    if key.starts_with(prefix) and not @versions(key).is_empty() {
      result is some(first) and first <= key
    }
  }

  @written.first_with_prefix(prefix)
}

// The mark that a new version of this record has to be stamped after.
pub fn History.mark(self, key: Str) -> Mark? {
  claim every moment: Int { covers(result, moment) == @is_settled(key, moment) }

  var mark = @tenders.swept_through(@sweeps, key).map(stamp => Mark { stamp, reason: :queried })
  if @records.get(key)?.mark is some(own) { raise(edit mark, own) }
  mark
}

// Of two marks at the same moment, the first stays.
fn raise(edit mark: Mark?, to: Mark) {
  if mark is some(set) and set.stamp >= to.stamp { return }
  mark = to
}

// Just the moments that the query covers have been settled, and no record has changed.
pub spec fn settles(before: History, after: History, query: Query) -> Bool {
  (every key: Text { after.versions(key) == before.versions(key) })
    and every key: Text, moment: Stamp {
      after.is_settled(key, moment)
        == (before.is_settled(key, moment)
          or (moment <= query.moment and query.is_about(key, before.tenders)))
    }
}

pub fn History.settle(edit self, query: Query) {
  claim settles(old self, self, query)

  key = query.key else return @sweeps.add(query.time(), query.moment)
  @settle_record(key, Mark { stamp: query.moment, reason: :queried })
}

fn History.settle_record(edit self, key: Str, mark: Mark) {
  claim every other: Text { @versions(other) == (old self).versions(other) }
  claim every other: Text, moment: Stamp {
    @is_settled(other, moment)
      == ((old self).is_settled(other, moment) or (other == key and moment <= mark.stamp))
  }

  edit record = @records.get_or_insert(key, Record {})
  raise(edit record.mark, mark)
}

// There's just one more tender. No record has changed, and just the same moments are settled.
pub spec fn declares(before: History, after: History, tender: Tender) -> Bool {
  (every other: Tender {
    after.tenders.has(other) == (before.tenders.has(other) or other == tender)
  })
    and (every key: Text { after.versions(key) == before.versions(key) })
    and every key: Text, moment: Stamp {
      after.is_settled(key, moment) == before.is_settled(key, moment)
    }
}

pub fn History.declare(edit self, tender: Tender) {
  proved require not @tenders.has_overlap(tender.prefix)
  claim declares(old self, self, tender)

  @tenders.add(tender, @sweeps)
}

// One tender has been moved. No record has changed, and just the same moments are settled.
pub spec fn postpones(
  before: History,
  after: History,
  request: PostponeRequest,
  at: Stamp,
) -> Bool {
  tenders.moves(before.tenders, after.tenders, request, at)
    and (every key: Text { after.versions(key) == before.versions(key) })
    and every key: Text, moment: Stamp {
      after.is_settled(key, moment) == before.is_settled(key, moment)
    }
}

pub fn History.postpone(edit self, request: PostponeRequest, at: Stamp) {
  proved require any was: Tender {
    @tenders.has(was) and was.prefix == request.prefix and was.closes < request.new_closing
  }

  claim postpones(old self, self, request, at) and tenders.keeps_seals(old @tenders, @tenders)

  @tenders.postpone(request, at, @sweeps)
}

// Whether the commit would leave every settled moment alone.
pub fn History.accepts(self, commit: Commit) -> Bool {
  claim result == every key, _ in commit.writes { not @is_settled(key, commit.stamp) }

  commit.writes.all((key, _) => not (@mark(key) is some(mark) and commit.stamp <= mark.stamp))
}

// Each written record has one new version, and the others stay as they were. No later commit can
// be stamped at or before this one if it writes what this one touched.
pub spec fn adds(before: History, after: History, commit: Commit) -> Bool {
  (every key: Text {
    after.versions(key) == before.versions(key) + commit.new_versions(key)
  })
    and every key: Text, moment: Stamp {
      after.is_settled(key, moment)
        == (before.is_settled(key, moment)
          or (moment <= commit.stamp and (commit.writes.has(key) or commit.reads.has(key))))
    }
}

pub fn History.add(edit self, commit: Commit) {
  // Every caller proves this. A changed past can't be put right, so it's also checked as it runs,
  // which covers the tests and a build that hasn't been proved.
  require @accepts(commit)
  proved require @accepts(commit)

  claim adds(old self, self, commit)

  for key, value in commit.writes {
    invariant every other: Text, moment: Stamp {
      is_done = commit.writes.has(other) and not _rest.has(other)
      @is_settled(other, moment)
        == ((old self).is_settled(other, moment) or (is_done and moment <= commit.stamp))
    }

    @add_version(key, commit.version(value))
  }

  for key in commit.reads {
    @settle_record(key, Mark { stamp: commit.stamp, reason: :read_by(commit.author) })
  }
}

pub fn Commit.version(self, value: Text?) -> Version {
  Version { stamp: @stamp, value, author: @author, made_at: @made_at }
}

pub spec fn Commit.new_versions(self, key: Text) -> [Version] {
  if @writes.get(key) is some(value) { [@version(value)] } else { [] }
}

fn History.add_version(edit self, key: Str, take version: Version) {
  proved require not @is_settled(key, version.stamp)
  claim @versions(key) == (old self).versions(key) + [old version]
  claim every other: Text {
    other == key or @versions(other) == (old self).versions(other)
  }

  claim every other: Text, moment: Stamp {
    @is_settled(other, moment)
      == ((old self).is_settled(other, moment) or (other == key and moment <= old version.stamp))
  }

  edit record = @records.get_or_insert(key, Record {})
  if record.versions.is_empty() { @written.add(key) }
  record.mark = Mark { stamp: version.stamp, reason: :written_by(version.author) }
  record.versions.push(version)
}
