// A set of keys that can be searched by prefix. Keys are only put in order once there's a search,
// so that a run that makes none doesn't pay for that as it reads the log.
import sorted

pub type KeyIndex {
  in_order: sorted.SortedMap<Text, ()> = sorted.SortedMap.new(),
  recent: List<Text> = [],
}
  claim @in_order.is_valid()

pub spec fn KeyIndex.has(self, key: Text) -> Bool { @in_order.has(key) or @recent.has(key) }

pub fn KeyIndex.new() -> KeyIndex {
  claim every key: Text { not result.has(key) }

  KeyIndex {}
}

pub fn KeyIndex.add(edit self, key: Str) {
  claim every other: Text { @has(other) == ((old self).has(other) or other == key) }

  @recent.push(key)
}

// In byte order.
pub fn KeyIndex.with_prefix(edit self, prefix: Str) -> List<Text> {
  claim every key: Text { @has(key) == (old self).has(key) }
  claim every key: Text { result.has(key) == (@has(key) and key.starts_with(prefix)) }
  claim every i in 0..result.size, j in i + 1..result.size { result[i] < result[j] }

  @sort_recent()
  proof picks_by_prefix(@in_order.entries(), prefix)
  sorted.with_prefix(@in_order.iter(), prefix).map((key, _) => key)
}

pub fn KeyIndex.first_with_prefix(edit self, prefix: Str) -> Text? {
  claim every key: Text { @has(key) == (old self).has(key) }
  claim if result is some(first) { @has(first) and first.starts_with(prefix) }
  claim every key: Text {
    if @has(key) and key.starts_with(prefix) { result is some(first) and first <= key }
  }

  @sort_recent()
  var later = @in_order.iter().at_least(prefix)
  entry = try later.next()
  if entry.key.starts_with(prefix) { entry.key } else { none }
}

pub fn KeyIndex.sort_recent(edit self) {
  claim @recent.is_empty() and every key: Text { @has(key) == (old self).has(key) }

  // Keys go in much faster in order.
  @recent.sort()
  for key in replace(edit @recent, []) { _ = @in_order.put(key, ()) }
}

proof fn picks_by_prefix(entries: [sorted.Entry<Text, ()>], prefix: Str) {
  require sorted.is_ascending(entries)

  spec picked = sorted.entries_with_prefix(entries, prefix)
  claim every entry in picked { entries.has(entry) and entry.key.starts_with(prefix) }
  claim every entry in entries { not entry.key.starts_with(prefix) or picked.has(entry) }
  claim every i in 0..picked.size, j in i + 1..picked.size { picked[i].key < picked[j].key }

  if not entries.is_empty() { picks_by_prefix(entries[1..], prefix) }
}
