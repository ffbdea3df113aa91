fn write(stamp: Stamp, key: Str, value: Text?) -> Commit {
  Commit { author: "ann", stamp, made_at: stamp, reads: [], writes: Map.of_pairs([(key, value)]) }
}

test "a version is in force from its stamp until the next one's" {
  var history = History.new()
  history.add(write(10, "bid", "900"))
  history.add(write(20, "bid", none))
  expect history.version_at("bid", 9) is none
  expect history.version_at("bid", each(10, 19))?.value == "900"
  expect history.version_at("bid", 20) is some(version) and version.value is none
  expect history.version_at("other", 20) is none
}

test "a write has to come after the record's last version" {
  var history = History.new()
  history.add(write(10, "bid", "900"))
  expect not history.accepts(write(each(9, 10), "bid", "800"))
  expect history.accepts(write(11, "bid", "800")) and history.accepts(write(9, "other", "800"))
}

test "a committed read settles a record, even a missing one" {
  var history = History.new()
  history.add(Commit { author: "bob", stamp: 10, made_at: 10, reads: ["bid"], writes: Map() })
  expect history.mark("bid") == Mark { stamp: 10, reason: :read_by("bob") }
  expect not history.accepts(write(10, "bid", "900"))
  expect history.keys().is_empty()
}

test "a query settles its record, and one with no key settles them all" {
  var history = History.new()
  history.settle(Query { key: "bid", moment: 20 })
  expect history.accepts(write(20, "other", "1")) and not history.accepts(write(20, "bid", "1"))

  history.settle(Query { key: none, moment: 10 })
  history.settle(Query { key: none, moment: 5 })
  expect history.mark("other")?.stamp == 10 and history.mark("bid")?.stamp == 20
}

test "a search by prefix finds the keys that have a version, however late they got it" {
  var history = History.new()
  history.settle(Query { key: "bid/ann", moment: 5 })
  for key in ["bid/cy", "bid", "bid0", "old/bid/bob"] { history.add(write(10, key, "900")) }
  expect history.keys_with_prefix("bid/") == ["bid/cy"]
  expect history.first_key_with_prefix(each("bid/a", "bid/d", "z")) is none

  for key in ["bid/cy", "bid/ann", "bid/Zoe"] { history.add(write(20, key, none)) }
  expect history.first_key_with_prefix("bid/") == "bid/Zoe"
  expect history.keys_with_prefix("bid/") == ["bid/Zoe", "bid/ann", "bid/cy"]
}

test "a postponement keeps a tender's bids, and leaves them just as settled as they were" {
  minute = 60_000_000
  var history = History.new()
  history.settle(Query { key: none, moment: 5 })
  for prefix in ["parks/", "roads/"] { history.declare(Tender { prefix, closes: minute }) }
  history.add(write(10, "roads/ann", "900"))

  (asked_at, settled) = each((2 * minute - 1, 5), (2 * minute, 20))
  history.settle(Query { key: none, moment: 20, asked_at })
  history.postpone(PostponeRequest { prefix: "roads/", new_closing: 2 * minute }, at: 15)
  expect history.tenders.sealed(0).map(tender => Int(tender.closes)) == [minute, 2 * minute]
  expect history.version_at("roads/ann", 10)?.value == "900"
  expect history.mark("roads/bob")?.stamp == settled

  // From now on, it's the new opening that counts.
  history.settle(Query { key: none, moment: 30, asked_at: 3 * minute - 1 })
  expect history.mark("roads/bob")?.stamp == settled and history.mark("parks/bob")?.stamp == 30
  history.settle(Query { key: none, moment: 30, asked_at: 3 * minute })
  expect history.mark("roads/bob")?.stamp == 30
}
