import clock { FakeClock }
import system { FakeDisk, FakeStdout }

with Fs, Disk, FileInfo, FileControl = FakeDisk.new(), Stdout = FakeStdout.new()

// These steps put the store's clock 30 ms ahead, and saving them only takes the fake disk 5 ms.
test "a busy script's commit isn't stamped in the future" {
  store.create("s", is_scripted: false)
  var session = Session.open("s")
  actions =
    [script.Action.begin] + List.filled(30_000, script.Action.read("x")) + [script.Action.commit]
  lines = actions.map(action => Line { number: 1, step: :act("ann", action) })
  expect session.run_lines(lines) is none

  finished = Clock.now().micros()
  replies = session.store.take_turn((edit engine, edit clock) => {
    engine.ask(:explain("ann"), clock.tick(Clock.now()) catch _ { panic("time ran out") })
  })

  expect replies is [:explained(_, [ending])] and ending.stamp is some(stamp) and stamp <= finished
}

// Each of these gets a reply of one line, which has the key that's added to it.
const step_starts: [Str] = [
  "ann: read",
  "ann: delete",
  "as-of 1960-01-01T00:00:00Z",
  "history",
  "closing 1960-01-01T00:00:00Z",
  "explain",
]

type StepKind = Int where 0 <= it < step_starts.size
type StepMillis = Int where 1 <= it <= 100

// This clock moves whenever it's read, so each step takes at least `millis`.
test "however slow its steps are, a script runs whole and in order, in short turns" (
  kinds: List<StepKind>,
  millis: StepMillis,
) with Clock = FakeClock { step: millis } {
  var text = "ann: begin\n"
  for at, kind in kinds { text.add("{step_starts[kind]} <{at}>\n") }
  io.save("script", text + "bob: commit\nann: commit\n")

  store.create("s", is_scripted: each(false, true))
  var session = Session.open("s")
  expect session.run_script(io.reader("script")) fails Mistake {
    line_number: kinds.size + 2,
    message: "bob isn't an open transaction",
  }

  turns = Stdout.write_unbuffered.calls.map(call => call.args.data.utf8_lossy())
  for turn in turns { expect (turn.count("\n") - 1) * millis <= 50 }

  replies = turns.join("")
  lines = replies.lines()
  expect lines.size == kinds.size + 2 and replies.contains("ann: abandoned")
  for at in 0..kinds.size { expect lines[at + 1].contains("<{at}>") }
}
