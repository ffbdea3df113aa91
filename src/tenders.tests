fn declared(prefixes: [Str]) -> Tenders {
  var tenders = Tenders.new()
  for prefix in prefixes { tenders.add(Tender { prefix, closes: 0 }, Sweeps.new()) }
  tenders
}

test "a key is a bid of the tender whose prefix it starts with" {
  tenders = declared(["roof/", "roads/", "é"])
  expect tenders.of_bid(each("roads/", "roads/ann", "roads/é"))?.prefix == "roads/"
  expect tenders.of_bid("école")?.prefix == "é"
  expect tenders.of_bid(each("a", "roads", "roads0", "Roads/ann", "old/roads/ann", "è")) is none
}

test "of the tenders that overlap a prefix, the first in byte order is found" {
  tenders = declared(["roof/", "roads/", "rZ"])
  expect tenders.first_overlap(each("ro", "roads/", "roads/north/"))?.prefix == "roads/"
  expect tenders.first_overlap("r")?.prefix == "rZ"
  expect tenders.first_overlap(each("a", "roads0", "rob", "s")) is none
}

test "a tender is only named by its exact prefix" {
  tenders = declared(["roof/", "roads/"])
  expect tenders.named("roads/") == Tender { prefix: "roads/", closes: 0 }
  expect tenders.named(each("roads", "roads/ann", "Roads/", "s")) is none
}
