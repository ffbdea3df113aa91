// Points in time, and the dates, minutes and seconds that they fall in. All of it is in UTC.
import time

// The first and last microseconds of the years 0 to 9999, which are all that RFC 3339 can write.
pub const start_of_time = -62_167_219_200_000_000
pub const end_of_time = 253_402_300_799_999_999

// One end of an interval, in microseconds since 1970.
pub type Edge = Int where start_of_time <= it <= end_of_time

// A moment at which something can happen. The microseconds on both sides of it are Edges.
pub type Stamp = Int where start_of_time < it < end_of_time

// How long before its commit a change may be stamped, in microseconds. A tender stays sealed for
// just as long after it closes, and saved refusals are explained by this figure too.
pub const max_backdating = 60_000_000

// What a transaction can ask the clock for.
pub table Unit | micros: Int {
  date         | 86_400_000_000
  minute       | 60_000_000
  second       | 1_000_000
}

// An answer from the clock: one whole date, minute or second.
pub data Period { unit: Unit, first: Edge, last: Edge }

pub fn Period.around(unit: Unit, moment: Stamp) -> Period {
  claim result.unit == unit and result.first <= moment <= result.last

  // A moment is in the period exactly if the clock would give the same answer at that moment.
  claim every other: Stamp {
    (result.first <= other <= result.last)
      == (other.floor_div(unit.micros) == moment.floor_div(unit.micros))
  }

  first = moment - moment.floor_mod(unit.micros)
  Period { unit, first, last: first + unit.micros - 1 }
}

// Writes only the digits that the clock's answer settles, as in 2027-03-01T11:59Z.
pub fn Period.text(self) -> Text {
  full = format(@first)
  match @unit {
    :date => full[..10]
    :minute => "{full[..16]}Z"
    :second => "{full[..19]}Z"
  }
}

// Reads an RFC 3339 time, such as 2027-03-01T12:00:00Z.
pub fn parse(text: Str) -> Stamp? { Stamp.of((try time.parse(text)).micros()) }

pub fn format(at: Edge) -> Text {
  format_moment(Moment.checked_from_micros(at) else panic("every Edge is a Moment"))
}

// Always writes six decimals, so that times line up and sort as text.
pub fn format_moment(moment: Moment) -> Text { time.Timestamp.of(moment).format_fixed(6) }
