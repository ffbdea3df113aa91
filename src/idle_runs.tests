// These tests keep a run idle while another saves a lot, and look at when it reads that.
import io
import system { FakeDisk, FakeStdin, FakeStdout }
import tasks
import ./script { Action }
import ./session { Session }
import ./store { Store }

with Fs, Disk, FileInfo, FileControl = FakeDisk.new(),
  Stdout = FakeStdout.new(),
  Stdin = FakeStdin.new("")

const megabyte = 1 << 20

// The ways in which a run can go without a step.
type Idleness = wait | short_waits | no_input | half_a_line | comments

// Gives standard input a script that's idle for five seconds between its two parts.
fn Idleness.feed(self, first: Str, second: Str) {
  Stdin.after(0s, first)
  match self {
    :wait => Stdin.after(0s, "wait 5s\n{second}")
    :short_waits => Stdin.after(0s, "wait 200ms\n".repeat(25) + second)
    :no_input => Stdin.after(5s, "\n{second}")
    :half_a_line => {
      for tenths in 0..50 { Stdin.after(100ms * tenths, " ") }
      Stdin.after(5s, " {second}")
    }
    :comments => {
      for tenths in 0..50 { Stdin.after(100ms * tenths, "# not yet\n") }
      Stdin.after(5s, "\n{second}")
    }
  }
}

fn run_input() -> Session {
  var session = Session.open("s")
  session.run_script(io.stdin())
  session
}

fn output() -> Text {
  Stdout.write_unbuffered.calls.map(call => call.args.data.utf8_lossy()).join("")
}

// The office takes a turn that lasts at least that long.
fn Store.act_slowly(edit self, actions: [Action], length: Duration) {
  _ = @take_turn(
    _ => {},
    (edit engine, edit clock) => {
      for action in actions {
        engine.act("office", action, clock.tick(Clock.now())) catch _ { panic("a misstep") }
      }

      _ = tasks.sleep(length)
    },
  )
}

fn bytes_read(from: Int = 0, to: Int = Int.max_value()) -> Int {
  Disk.read_at_yielding.calls.sum(call => {
    if from <= call.start_index < to and call.result is some(:ok(size)) { size } else { 0 }
  })
}

// A turn goes from taking the lock to saving the head.
fn most_read_in_a_turn() -> Int {
  locks = FileControl.flock.calls.filter(call => call.result is some(:done))
  sizes = Disk.publish.calls.map(save => {
    lock = locks.last_where(call => call.start_index < save.start_index) else panic("no lock")
    bytes_read(lock.start_index, save.start_index)
  })

  sizes.max() else panic("no turn was saved")
}

type Tenths = Int where 0 <= it <= 60

// The import may also end just as Ann bids, or while she's waiting for her turn.
test "however and whenever a run is idle, it reads an import without keeping others out" (
  idleness: Idleness,
  starts: Tenths,
  lasts: Tenths,
) {
  store.create("s", is_scripted: false)
  idleness.feed("ann: begin\n", "ann: write bid 900\nann: commit\n")
  (ended, read_early, _) = tasks.all(
    () => {
      start = Clock.monotonic()
      _ = tasks.sleep(50ms + 100ms * starts)
      var office = Store.open("s")
      office.act_slowly([:begin, :write("old", "x".repeat(2 * megabyte)), :commit], 100ms * lasts)
      Clock.monotonic() - start
    },
    () => {
      _ = tasks.sleep(4900ms)
      bytes_read()
    },
    () => { _ = run_input() },
  )

  expect output().lines().size == 3 and output().contains("ann: committed")
  expect most_read_in_a_turn() <= megabyte

  // Otherwise many runs that wake together would all have it to read, and make each other late.
  if ended <= 4s { expect read_early > 2 * megabyte }
}

test "reading while it's idle makes a run's next step no sooner or later" {
  store.create("s", is_scripted: false)
  each(Idleness.wait, :no_input, :half_a_line).feed("ann: begin\n", "ann: commit\n")
  start = Clock.monotonic()
  _ = run_input()
  expect 5s <= Clock.monotonic() - start < 5050ms
}

// The office's commit is dated back to before Ann began, which refuses her since she read `rules`.
test "what an idle run has read is only saved and reported if it takes another step" {
  store.create("s", is_scripted: false)
  var office = Store.open("s")
  office.act_slowly([:begin, :ask(:second), :write("rules", "new")], 1s)

  (last_line, reply) = each(("", "ann: abandoned"), ("ann: commit\n", "ann: refused"))
  each(Idleness.wait, :no_input).feed("ann: begin\nann: read rules\n", last_line)
  (_, had_setback) = tasks.all(
    () => {
      _ = tasks.sleep(1s)
      office.act_slowly([:commit], 0s)
    },
    () => run_input().had_setback,
  )

  expect had_setback and output().lines()[2].starts_with(reply)
  expect io.read_text("s/log").contains("refused") == (reply == "ann: refused")
}

test "damage that an idle run comes across stops its next step" {
  store.create("s", is_scripted: false)
  each(Idleness.wait, :no_input).feed("ann: begin\n", "ann: write bid 900\nann: commit\n")
  at = each(0, megabyte)  // Only the checksum shows the second.
  expect tasks.all(
    () => {
      _ = tasks.sleep(1100ms)
      var office = Store.open("s")
      office.act_slowly([:begin, :write("old", "x".repeat(2 * megabyte)), :commit], 0s)
      io.open_to_write("s/log").write_at(at, "y")
    },
    () => { _ = run_input() },
  ) fails store.StoreError.damaged_log

  expect output().lines().size == 1
}
