const second = 1_000_000

fn conflict(stamp: Stamp) -> Conflict { Conflict { key: "bid", author: "bob", stamp } }

test "with nothing in the way, the stamp is what the clock reads" {
  expect Window.new(5).choose(70 * second) == 70 * second
}

test "a commit after the minute has turned is stamped in the minute that it was told" {
  var window = Window.new(58 * second)
  window.tell(Period.around(:minute, 59 * second))
  expect window.choose(59 * second) == 59 * second
  expect window.choose(70 * second) == 60 * second - 1
}

test "answers from two different minutes leave nothing, and both are kept as the reason" {
  (first, next) = (Period.around(:minute, 59 * second), Period.around(:minute, 60 * second))
  var window = Window.new(58 * second)
  window.tell(first)
  window.tell(next)
  expect window.choose(61 * second) is none
  expect window.floor == :told(next) and window.ceiling == :told(first)
}

test "one microsecond between two conflicts is enough, and a tie isn't" {
  var window = Window.new(0)
  window.raise(:saw(conflict(10)))
  window.lower(:replaced(conflict(12)))
  expect window.choose(20) == 11

  window.lower(:replaced(conflict(11)))
  expect window.choose(20) is none
}

test "a looser fact doesn't replace a tighter one" {
  var window = Window.new(10)
  window.raise(:saw(conflict(5)))
  window.lower(:replaced(conflict(20)))
  window.lower(:replaced(conflict(30)))
  expect window.floor == :began(10) and window.ceiling == :replaced(conflict(20))
}

test "a change is named over another fact that gives the same moment, whichever came first" {
  change = Floor.changed("bid", 60 * second)
  other: Floor = each(
    Floor.told(Period.around(:minute, 60 * second)),
    Floor.saw(conflict(60 * second - 1)),
    Floor.writes("bid", Mark { stamp: 60 * second - 1, reason: :queried }),
  )

  var window = Window.new(0)
  for floor in each([change, other], [other, change]) { window.raise(floor) }
  expect window.floor == change
}
