fn answer(unit: Unit, text: Str) -> Text {
  Period.around(unit, parse(text) else panic("not a time")).text()
}

test "an answer has only the digits that were asked for" {
  expect answer(:date, "2027-03-01T11:59:58.5Z") == "2027-03-01"
  expect answer(:minute, "2027-03-01T11:59:58.5Z") == "2027-03-01T11:59Z"
  expect answer(:second, "2027-03-01T11:59:58.5Z") == "2027-03-01T11:59:58Z"
}

test "the closing minute ends one microsecond before noon" {
  expect answer(:minute, "2027-03-01T11:59:59.999999Z") == "2027-03-01T11:59Z"
  expect answer(:minute, "2027-03-01T12:00:00Z") == "2027-03-01T12:00Z"
}

test "dates are those of UTC, even before 1970 and at the ends of time" {
  expect answer(:date, "2027-03-01T00:30:00+01:00") == "2027-02-28"
  expect answer(:date, "1969-12-31T23:59:59.999999Z") == "1969-12-31"
  expect answer(:date, "0000-01-01T00:00:00.000001Z") == "0000-01-01"
  expect answer(:second, "9999-12-31T23:59:59.999998Z") == "9999-12-31T23:59:59Z"
}

test "a time needs a date, seconds and a zone" {
  expect parse(each("", "12:00", "2027-03-01", "2027-03-01T12:00:00", "2027-02-30T12:00:00Z"))
    is none
}

test "a stamp reads back" (stamp: Stamp) { expect parse(format(stamp)) == stamp }
