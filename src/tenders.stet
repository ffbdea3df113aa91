// The tenders that have been declared. A tender's bids are the records whose keys start with its
// prefix, and no key is a bid of two tenders.
import json { Json }
import sorted
import ./stamps { Edge, Stamp }
import ./sweeps { Sweeps }

// How long after closing a tender stays sealed. It's as far as a change can be dated back, so no
// bid can come in time once the others can be seen, and an opening is final.
const sealed_for = stamps.max_backdating

// A moment that's at least that long before the end of time.
pub type ClosingTime = Int where stamps.start_of_time < it <= stamps.end_of_time - sealed_for

pub data Tender { prefix: Text, closes: ClosingTime }

pub fn Tender.opens(self) -> Edge {
  claim result == @closes + 60_000_000

  @closes + sealed_for
}

pub fn Tender.is_sealed(self, now: Edge) -> Bool { now < @opens() }

pub data PostponeRequest { prefix: Text, new_closing: ClosingTime }
pub PostponeRequest is Json { new_closing as "closes" }  // Existing logs have this name.

// `at` is the moment of the step that moved the closing time.
pub data Postponement { at: Stamp, from: ClosingTime, to: ClosingTime }

pub spec fn overlap(prefix: Str, other: Str) -> Bool {
  prefix.starts_with(other) or other.starts_with(prefix)
}

// All that's known of a tender, apart from its prefix. `postponements` has the oldest first.
// `swept_before` is how far the queries with no key had settled its bids when it was declared or
// last postponed, if they had at all.
data Facts { closes: ClosingTime, postponements: List<Postponement> = [], swept_before: Stamp? }

pub type Tenders { by_prefix: sorted.SortedMap<Text, Facts> = sorted.SortedMap.new() }
  claim @by_prefix.is_valid()
  claim every entry in @by_prefix.entries(), other in @by_prefix.entries() {
    entry.key == other.key or not entry.key.starts_with(other.key)
  }

pub spec fn Tenders.has(self, tender: Tender) -> Bool {
  any entry in @by_prefix.entries() {
    entry.key == tender.prefix and entry.value.closes == tender.closes
  }
}

pub spec fn Tenders.has_overlap(self, prefix: Str) -> Bool {
  any tender: Tender { @has(tender) and overlap(tender.prefix, prefix) }
}

// Whether the key is a bid of a tender that hasn't opened by that moment.
pub spec fn Tenders.seals(self, key: Str, moment: Int) -> Bool {
  any tender: Tender {
    @has(tender) and key.starts_with(tender.prefix) and moment < tender.closes + 60_000_000
  }
}

// Whatever was sealed at any moment still is.
pub spec fn keeps_seals(before: Tenders, after: Tenders) -> Bool {
  every key: Text, moment: Stamp { not before.seals(key, moment) or after.seals(key, moment) }
}

// The list has just the tenders that haven't opened by that moment, in byte order.
pub spec fn Tenders.are_sealed(self, list: [Tender], moment: Int) -> Bool {
  (every tender: Tender {
    list.has(tender) == (@has(tender) and moment < tender.closes + 60_000_000)
  }) and every i in 0..list.size, j in i + 1..list.size { list[i].prefix < list[j].prefix }
}

// Whether a query with no key has settled that moment of the record. A bid is settled by those from
// before its tender was declared, and by those from its opening on.
pub spec fn Tenders.is_swept(self, sweeps: Sweeps, key: Text, moment: Int) -> Bool {
  tender = @of_bid(key) else return sweeps.covers(stamps.start_of_time, moment)
  (@by_prefix.get(tender.prefix)?.swept_before is some(last) and moment <= last)
    or sweeps.covers(tender.opens(), moment)
}

// Each moment that a tender has kept as settled is one that a query really covered.
pub spec fn Tenders.agree_with(self, sweeps: Sweeps) -> Bool {
  every entry in @by_prefix.entries() {
    if entry.value.swept_before is some(last) { sweeps.covers(stamps.start_of_time, last) }
  }
}

// The queries with no key have settled just the same moments of each record.
spec fn keeps_swept(before: Tenders, after: Tenders, sweeps: Sweeps) -> Bool {
  after.agree_with(sweeps) and every key: Text, moment: Int {
    after.is_swept(sweeps, key, moment) == before.is_swept(sweeps, key, moment)
  }
}

pub fn Tenders.new() -> Tenders {
  claim every tender: Tender { not result.has(tender) }

  Tenders {}
}

pub fn Tenders.is_empty(self) -> Bool {
  claim if result {
    every tender: Tender { not @has(tender) }
  }

  @by_prefix.is_empty()
}

// The tender that this key is a bid of.
pub fn Tenders.of_bid(self, key: Str) -> Tender? {
  claim if result is some(tender) { @has(tender) and key.starts_with(tender.prefix) }
  claim every tender: Tender {
    if @has(tender) and key.starts_with(tender.prefix) { result == tender }
  }

  entry = try @entry_of_bid(key)
  Tender { prefix: entry.key, closes: entry.value.closes }
}

// No other prefix can come between a key and its own.
fn Tenders.entry_of_bid(self, key: Str) -> read sorted.Entry<Text, Facts>? {
  var earlier = @by_prefix.iter().at_most(key).descending()
  entry = try earlier.next()
  if key.starts_with(entry.key) { entry } else { none }
}

// The tender that has exactly this prefix.
pub fn Tenders.named(self, prefix: Str) -> Tender? {
  claim if result is some(tender) { @has(tender) and tender.prefix == prefix }
  claim every tender: Tender {
    if @has(tender) and tender.prefix == prefix { result == tender }
  }

  tender = try @of_bid(prefix)
  if tender.prefix == prefix { tender } else { none }
}

// The tender that this key is a bid of, unless it has opened.
pub fn Tenders.sealing(self, key: Str, now: Edge) -> Tender? {
  claim (result is not none) == @seals(key, now)
  claim if result is some(tender) { @has(tender) and key.starts_with(tender.prefix) }

  tender = try @of_bid(key)
  if tender.is_sealed(now) { tender } else { none }
}

// In byte order.
pub fn Tenders.sealed(self, now: Edge) -> List<Tender> {
  claim @are_sealed(result, now)

  @all().filter(tender => tender.is_sealed(now))
}

fn Tenders.all(self) -> List<Tender> {
  claim every tender: Tender { result.has(tender) == @has(tender) }
  claim every i in 0..result.size, j in i + 1..result.size { result[i].prefix < result[j].prefix }

  all = @by_prefix.iter().map((prefix, facts) => Tender { prefix, closes: facts.closes })

  // Without this, the order is only found by a long search.
  prove all.size == @by_prefix.entries().size
    and every i in 0..all.size { all[i].prefix == @by_prefix.entries()[i].key }

  all
}

// The first tender in byte order whose prefix starts with this one, or that this one starts with.
pub fn Tenders.first_overlap(self, prefix: Str) -> Tender? {
  claim if result is some(found) { @has(found) and overlap(found.prefix, prefix) }
  claim every tender: Tender {
    if @has(tender) and overlap(tender.prefix, prefix) {
      result is some(found) and found.prefix <= tender.prefix
    }
  }

  if @of_bid(prefix) is some(wider) { return wider }
  var later = @by_prefix.iter().at_least(prefix)
  entry = try later.next()
  if entry.key.starts_with(prefix) {
    Tender { prefix: entry.key, closes: entry.value.closes }
  } else {
    none
  }
}

// Those of the tender that has exactly this prefix, oldest first.
pub fn Tenders.postponements(self, prefix: Str) -> [Postponement] {
  facts = @by_prefix.get(prefix) else return []
  facts.postponements
}

// The last moment of the record that a query with no key has settled.
pub fn Tenders.swept_through(self, sweeps: Sweeps, key: Str) -> Stamp? {
  claim every moment: Int {
    @is_swept(sweeps, key, moment) == (result is some(last) and moment <= last)
  }

  entry = @entry_of_bid(key) else return sweeps.reach(stamps.start_of_time)
  entry.value.swept_through(sweeps)
}

// The same for a tender's bids, which are all swept alike.
fn Facts.swept_through(self, sweeps: Sweeps) -> Stamp? {
  since = sweeps.reach(@closes + sealed_for) else return @swept_before
  if @swept_before is some(last) { max(last, since) } else { since }
}

pub fn Tenders.add(edit self, tender: Tender, sweeps: Sweeps) {
  proved require not @has_overlap(tender.prefix) and @agree_with(sweeps)
  claim every other: Tender { @has(other) == ((old self).has(other) or other == tender) }
  claim every prefix: Text { @postponements(prefix) == (old self).postponements(prefix) }
  claim keeps_swept(old self, self, sweeps)

  prove every entry in @by_prefix.entries() {
    @has(Tender { prefix: entry.key, closes: entry.value.closes })
      and not overlap(entry.key, tender.prefix)
  }

  facts = Facts { closes: tender.closes, swept_before: sweeps.reach(stamps.start_of_time) }
  _ = @by_prefix.put(tender.prefix, facts)
}

// One tender has a new closing time, and one more postponement that says so. The others are as they
// were.
pub spec fn moves(before: Tenders, after: Tenders, request: PostponeRequest, at: Stamp) -> Bool {
  moved = Tender { prefix: request.prefix, closes: request.new_closing }
  (every tender: Tender {
    after.has(tender)
      == if tender.prefix == moved.prefix { tender == moved } else { before.has(tender) }
  })
    and (every was: Tender {
      if before.has(was) and was.prefix == request.prefix {
        after.postponements(was.prefix)
          == before.postponements(was.prefix)
            + [Postponement { at, from: was.closes, to: request.new_closing }]
      }
    })
    and every other: Text {
      other == request.prefix or after.postponements(other) == before.postponements(other)
    }
}

pub fn Tenders.postpone(edit self, request: PostponeRequest, at: Stamp, sweeps: Sweeps) {
  proved require @agree_with(sweeps) and any was: Tender {
    @has(was) and was.prefix == request.prefix and was.closes < request.new_closing
  }

  claim moves(old self, self, request, at) and keeps_swept(old self, self, sweeps)

  edit facts = @by_prefix.get(request.prefix) else panic("only a declared tender is postponed")

  // Which queries covered its bids goes by its opening, so moving that mustn't unsettle any.
  facts.swept_before = facts.swept_through(sweeps)
  facts.postponements.push(Postponement { at, from: facts.closes, to: request.new_closing })
  facts.closes = request.new_closing

  prove @agree_with(sweeps)
  prove moves(old self, self, request, at)
  prove every key: Text { @of_bid(key)?.prefix == (old self).of_bid(key)?.prefix }
}
