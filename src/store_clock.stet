// A store's clock. Every step gets a microsecond of its own, later than all the steps before it,
// even if the system clock stands still or is set back.
import json { Json }
import ./stamps { Stamp }

// A store takes no step of a transaction while its clock is further ahead of the system's than
// this many microseconds.
const max_lead = 5_000_000

// A scripted clock ignores the system's, and moves when a script says so. `next` is the earliest
// moment that the next step can have.
pub type StoreClock { pub readonly is_scripted: Bool, pub readonly next: Stamp = 0 }
  claim every method { @next >= old @next and @is_scripted == old @is_scripted }

pub StoreClock is Json

pub type ClockError = not_scripted | backward(next: Stamp) | out_of_range

// What the two clocks read, when the store's was too far ahead.
pub data Ahead { store_time: Stamp, system_time: Moment }

pub fn StoreClock.new(is_scripted: Bool) -> StoreClock { StoreClock { is_scripted } }

// Returns the time of a step.
pub fn StoreClock.tick(edit self, system_time: Moment) -> Stamp {
  claim if succeeds { old @next <= result < @next }

  // A late step can't be dated before closing time, and an early one isn't pushed later than the
  // steps before it require.
  claim if succeeds and not @is_scripted { result >= system_time.micros() }
  claim if succeeds {
    @next == result + 1
      and (result == old @next or (not @is_scripted and result == system_time.micros()))
  }

  now = if @is_scripted { @next } else { max(@next, system_time.micros()) }
  @next = Stamp.of(now + 1) else fail ClockError.out_of_range
  now
}

// Returns none unless the next step would be too far ahead, as after the system clock is set back.
pub fn StoreClock.too_far_ahead(self, system_time: Moment) -> Ahead? {
  if @is_scripted or @next - system_time.micros() <= max_lead { return none }
  Ahead { store_time: @next, system_time }
}

// Steps can take less than their microsecond. This is how long to pause after some, so that a busy
// script can't push the clock ahead and make other people's bids late. It's never more than those
// steps added, so a system clock that has been set back doesn't stall the store.
pub fn StoreClock.pause_after(self, steps: Size, system_time: Moment) -> Duration {
  lead = @next - 1 - system_time.micros()
  if @is_scripted or lead <= 0 { 0s } else { 1us * min(lead, steps) }
}

pub fn StoreClock.set(edit self, to: Stamp) {
  // Otherwise a script could date a late bid before closing time.
  claim @is_scripted or (fails and @next == old @next)

  if not @is_scripted { fail ClockError.not_scripted }
  if to < @next { fail ClockError.backward(@next) }
  @next = to
}

// The system clock moves by itself, so then it's up to the caller to sleep.
pub fn StoreClock.wait(edit self, length: Duration) {
  claim @is_scripted or @next == old @next

  if not @is_scripted { return }
  later = @next.checked_add(length.micros()) else fail ClockError.out_of_range
  @set(Stamp.of(later) else fail ClockError.out_of_range)
}
