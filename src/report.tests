import json
import ./history { Mark }
import ./window { Conflict }

const hour = 3_600_000_000

test "an interval repeats the date only if it differs" {
  expect interval(0, stamps.end_of_time) == "[1970-01-01T00:00:00.000000Z ..]"
  expect interval(0, hour) == "[1970-01-01T00:00:00.000000Z .. 01:00:00.000000Z]"
  expect interval(0, 24 * hour) == "[1970-01-01T00:00:00.000000Z .. 1970-01-02T00:00:00.000000Z]"
}

test "a refusal gives both ends of the window, and the fact behind each" {
  var window = Window.new(0)
  window.lower(:replaced(Conflict { key: "rules", author: "office", stamp: hour }))
  window.raise(:writes("bid", Mark { stamp: 2 * hour, reason: :read_by("clerk") }))
  expect describe(:refused("ann", window)).lines() == [
    "ann: refused, as no moment is left for its stamp",
    "  not before 1970-01-01T02:00:00.000001Z: it writes bid, which clerk read at 1970-01-01T02:00:00.000000Z",
    "  not after  1970-01-01T00:59:59.999999Z: it read rules before office wrote it at 1970-01-01T01:00:00.000000Z",
  ]
}

test "a settled record's reason says what was done to it" {
  (reason, words) = each(
    (history.Reason.written_by("bob"), "bob wrote at"),
    (history.Reason.read_by("bob"), "bob read at"),
    (history.Reason.queried, "was queried as of"),
  )

  expect floor_reason(:writes("bid", Mark { stamp: 0, reason }))
    == "it writes bid, which {words} 1970-01-01T00:00:00.000000Z"
}

test "a missing value can't be confused with any text" {
  expect show_value(none) == "nothing" and show_value("nothing") == `"nothing"`
  expect quote("9 € \"net\"\u{1b}[2K\u{202e}") == `"9 € \"net\"\u001b[2K\u202e"`
}

test "a quoted value is safe to print, and reads back as JSON" (value: Text) {
  expect not quote(value).chars.any(char => char.is_unsafe_to_print())
  expect json.try_decode<Text>(quote(value)) == value
}

test "an escape never runs into the digits of a price" {
  expect quote("9\u{10fe80}") == `"9\udbff\ude80"`
}

test "every character is quoted safely, and reads back as itself" {
  for code in 0..=0x10ffff {
    char = Char.of(u32(code)) else continue
    quoted = quote("{char}0")
    expect not quoted.chars.any(shown => shown.is_unsafe_to_print())
    expect json.try_decode<Text>(quoted) == "{char}0"
  }
}
