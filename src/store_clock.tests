test "it follows the system clock, but never stands still or goes back" {
  var clock = StoreClock.new(is_scripted: false)
  times = [5, 5, 3, 6].map(seconds => clock.tick(Moment.from_seconds(seconds)))
  expect times == [5_000_000, 5_000_001, 5_000_002, 6_000_000]
  expect clock.set(9_000_000) fails :not_scripted
}

test "a scripted clock moves only forward, and only when it's told to" {
  system_time = Moment.from_seconds(99)
  var clock = StoreClock.new(is_scripted: true)
  clock.set(50)
  expect clock.tick(system_time) == 50
  expect clock.set(50) fails :backward(51)
  clock.wait(1ms)
  expect clock.tick(system_time) == 1051
}

test "steps that outran the system clock are paid for with a pause" {
  start = Moment.from_seconds(100)
  var clock = StoreClock.new(is_scripted: false)
  for _ in 0..50 { _ = clock.tick(start) }
  expect clock.pause_after(50, start + 9us) == 40us
  expect clock.pause_after(50, start + 49us) == 0s
  expect clock.pause_after(50, start - 1m) == 50us
}

test "time ends with the year 9999" {
  var clock = StoreClock.new(is_scripted: true)
  clock.set(stamps.end_of_time - 1)
  expect clock.wait(each(1us, forever)) fails :out_of_range
  expect clock.tick(Moment.epoch()) fails :out_of_range
}
