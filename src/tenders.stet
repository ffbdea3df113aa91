// The tenders that have been declared. A tender's bids are the records whose keys start with its
// prefix, and no key is a bid of two tenders.
import json { Json }
import sorted
import ./stamps { Edge, Stamp }

// How long after closing a tender stays sealed, in microseconds. A change can be dated back just as
// far, so no bid can come in time once the others can be seen.
const sealed_for = 60_000_000

// A moment that's at least that long before the end of time.
pub type ClosingTime = Int where stamps.start_of_time < it <= stamps.end_of_time - sealed_for

pub data Tender { prefix: Text, closes: ClosingTime }

pub fn Tender.opens(self) -> Edge {
  claim result == @closes + 60_000_000

  @closes + sealed_for
}

pub fn Tender.is_sealed(self, now: Edge) -> Bool { now < @opens() }

pub data PostponeRequest { prefix: Text, new_closing: ClosingTime }
pub PostponeRequest is Json { new_closing as "closes" }

// `at` is the moment of the step that moved the closing time.
pub data Postponement { at: Stamp, from: ClosingTime, to: ClosingTime }

pub spec fn overlap(prefix: Str, other: Str) -> Bool {
  prefix.starts_with(other) or other.starts_with(prefix)
}

pub type Tenders { by_prefix: sorted.SortedMap<Text, ClosingTime> = sorted.SortedMap.new() }
  claim @by_prefix.is_valid()
  claim every entry in @by_prefix.entries(), other in @by_prefix.entries() {
    entry.key == other.key or not entry.key.starts_with(other.key)
  }

pub spec fn Tenders.has(self, tender: Tender) -> Bool {
  any entry in @by_prefix.entries() { entry.key == tender.prefix and entry.value == tender.closes }
}

pub spec fn Tenders.has_overlap(self, prefix: Str) -> Bool {
  any tender: Tender { @has(tender) and overlap(tender.prefix, prefix) }
}

// Whether the key is a bid of a tender that hasn't opened by that moment.
pub spec fn Tenders.seals(self, key: Str, moment: Int) -> Bool {
  any tender: Tender {
    @has(tender) and key.starts_with(tender.prefix) and moment < tender.closes + 60_000_000
  }
}

// The list has just the tenders that haven't opened by that moment, in byte order.
pub spec fn Tenders.are_sealed(self, list: [Tender], moment: Int) -> Bool {
  (every tender: Tender {
    list.has(tender) == (@has(tender) and moment < tender.closes + 60_000_000)
  }) and every i in 0..list.size, j in i + 1..list.size { list[i].prefix < list[j].prefix }
}

pub fn Tenders.new() -> Tenders {
  claim every tender: Tender { not result.has(tender) }

  Tenders {}
}

pub fn Tenders.is_empty(self) -> Bool {
  claim if result {
    every tender: Tender { not @has(tender) }
  }

  @by_prefix.is_empty()
}

// The tender that this key is a bid of. No other prefix can come between a key and its own.
pub fn Tenders.of_bid(self, key: Str) -> Tender? {
  claim if result is some(tender) { @has(tender) and key.starts_with(tender.prefix) }
  claim every tender: Tender {
    if @has(tender) and key.starts_with(tender.prefix) { result == tender }
  }

  var earlier = @by_prefix.iter().at_most(key).descending()
  entry = try earlier.next()
  if key.starts_with(entry.key) { Tender { prefix: entry.key, closes: entry.value } } else { none }
}

// The tender that has exactly this prefix.
pub fn Tenders.named(self, prefix: Str) -> Tender? {
  claim if result is some(tender) { @has(tender) and tender.prefix == prefix }
  claim every tender: Tender {
    if @has(tender) and tender.prefix == prefix { result == tender }
  }

  tender = try @of_bid(prefix)
  if tender.prefix == prefix { tender } else { none }
}

// The tender that this key is a bid of, unless it has opened.
pub fn Tenders.sealing(self, key: Str, now: Edge) -> Tender? {
  claim (result is not none) == @seals(key, now)
  claim if result is some(tender) { @has(tender) and key.starts_with(tender.prefix) }

  tender = try @of_bid(key)
  if tender.is_sealed(now) { tender } else { none }
}

// In byte order.
pub fn Tenders.sealed(self, now: Edge) -> List<Tender> {
  claim @are_sealed(result, now)

  @by_prefix.iter()
    .map((prefix, closes) => Tender { prefix, closes })
    .filter(tender => tender.is_sealed(now))
}

// The first tender in byte order whose prefix starts with this one, or that this one starts with.
pub fn Tenders.first_overlap(self, prefix: Str) -> Tender? {
  claim if result is some(found) { @has(found) and overlap(found.prefix, prefix) }
  claim every tender: Tender {
    if @has(tender) and overlap(tender.prefix, prefix) {
      result is some(found) and found.prefix <= tender.prefix
    }
  }

  if @of_bid(prefix) is some(wider) { return wider }
  var later = @by_prefix.iter().at_least(prefix)
  entry = try later.next()
  if entry.key.starts_with(prefix) {
    Tender { prefix: entry.key, closes: entry.value }
  } else {
    none
  }
}

pub fn Tenders.add(edit self, tender: Tender) {
  proved require not @has_overlap(tender.prefix)
  claim every other: Tender { @has(other) == ((old self).has(other) or other == tender) }

  prove every entry in @by_prefix.entries() {
    @has(Tender { prefix: entry.key, closes: entry.value })
      and not overlap(entry.key, tender.prefix)
  }

  _ = @by_prefix.put(tender.prefix, tender.closes)
}

// The tender has taken the place of the one that had its prefix, and the others are as they were.
pub spec fn replaces(before: Tenders, after: Tenders, tender: Tender) -> Bool {
  every other: Tender {
    after.has(other)
      == if other.prefix == tender.prefix { other == tender } else { before.has(other) }
  }
}

pub fn Tenders.replace(edit self, tender: Tender) {
  proved require any was: Tender { @has(was) and was.prefix == tender.prefix }
  claim replaces(old self, self, tender)

  _ = @by_prefix.put(tender.prefix, tender.closes)
}
