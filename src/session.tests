import clock { FakeClock }
import system { FakeDisk, FakeLog, FakeStdout }

with Fs, Disk, FileInfo, FileControl = FakeDisk.new(), Stdout = FakeStdout.new()

// These steps put the store's clock 30 ms ahead, and saving them only takes the fake disk 5 ms.
test "a busy script's commit isn't stamped in the future" {
  store.create("s", is_scripted: false)
  var session = Session.open("s")
  actions =
    [script.Action.begin] + List.filled(30_000, script.Action.read("x")) + [script.Action.commit]
  lines = actions.map(action => Line { number: 1, step: :act("ann", action) })
  expect session.run_lines(lines) is none

  finished = Clock.now().micros()
  replies = session.store.take_turn(
    _ => {},
    (edit engine, edit clock) => {
      engine.ask(:explain("ann"), clock.tick(Clock.now()) catch _ { panic("time ran out") })
    },
  )

  expect replies is [:explained(_, [ending])] and ending.stamp is some(stamp) and stamp <= finished
}

// Each of these gets a reply of one line, which has the key that's added to it.
const step_starts: [Str] = [
  "ann: read",
  "ann: delete",
  "as-of 1960-01-01T00:00:00Z",
  "history",
  "closing 1960-01-01T00:00:00Z",
  "explain",
]

type StepKind = Int where 0 <= it < step_starts.size
type StepMillis = Int where 1 <= it <= 100

// This clock moves whenever it's read, so each step takes at least `millis`.
test "however slow its steps are, a script runs whole and in order, in short turns" (
  kinds: List<StepKind>,
  millis: StepMillis,
) with Clock = FakeClock { step: millis } {
  var text = "ann: begin\n"
  for at, kind in kinds { text.add("{step_starts[kind]} <{at}>\n") }
  io.save("script", text + "bob: commit\nann: commit\n")

  store.create("s", is_scripted: each(false, true))
  var session = Session.open("s")
  expect session.run_script(io.reader("script")) fails Halt {
    line_number: kinds.size + 2,
    cause: :misstep(:not_open("bob")),
  }

  turns = Stdout.write_unbuffered.calls.map(call => call.args.data.utf8_lossy())
  for turn in turns { expect (turn.count("\n") - 1) * millis <= 50 }

  replies = turns.join("")
  lines = replies.lines()
  expect lines.size == kinds.size + 2 and replies.contains("ann: abandoned")
  for at in 0..kinds.size { expect lines[at + 1].contains("<{at}>") }
}

type Nudge = Int where -8 <= it <= 8

// The system clock stands still, so each step that runs adds a microsecond to the store's lead.
test "a script runs up to its first step of a transaction that's over five seconds ahead" (
  kinds: List<StepKind>,
  nudge: Nudge,
) with Clock = FakeClock { frozen: true }, Log = FakeLog.new() {
  steps = ["history", "ann: begin"] + kinds.map(kind => "{step_starts[kind]} key") + ["ann: commit"]
  io.save("script", steps.join("\n"))

  is_scripted = each(false, true)
  lead = each(1s, 5s, 1h) + 1us * nudge
  var session = open_with_lead(lead, is_scripted)
  var halt: Halt? = none
  session.run_script(io.reader("script")) catch Halt(given) { halt = given }

  var ran = 0, warnings = 0
  for step in steps {
    is_ahead = not is_scripted and lead + 1us * ran > 5s
    if is_ahead and step.starts_with("ann:") { break }
    if is_ahead { warnings = 1 }
    ran += 1
  }

  ahead = Ahead { store_time: (Clock.now() + lead).micros() + ran, system_time: Clock.now() }
  expect halt
    == if ran == steps.size {
      none
    } else {
      Halt { line_number: ran + 1, cause: :clock_ahead(ahead) }
    }

  replies = Stdout.write_unbuffered.calls.map(call => call.args.data.utf8_lossy()).join("")
  expect replies.count("\n") - replies.count("ann: abandoned") == ran
  expect replies.contains("ann: abandoned") == (2 <= ran < steps.size)
  expect io.read_text("s/log").contains(`"event":"committed"`) == (ran == steps.size)
  expect Log.lines.size == warnings and Log.lines.all(line => line.contains("ahead"))
}

test "a question's warning gives both readings"
    with Clock = FakeClock { frozen: true }, Log = FakeLog.new() {
  var session = open_with_lead(1h, is_scripted: false)
  session.run_one(:ask(:explain("ann")))
  expect Log.lines == [
    "bids: warning: the store can't take bids, as its clock is ahead of the system's: "
      + "it reads 2027-03-01T10:00:00.000000Z, and the system's reads 2027-03-01T09:00:00.000000Z",
  ]
}

// Makes the store s, whose clock reads that much more than the system's.
fn open_with_lead(lead: Duration, is_scripted: Bool) -> Session {
  store.create("s", is_scripted)
  var session = Session.open("s")
  reading = Clock.now() + lead
  _ = session.store.take_turn(
    _ => {},
    (edit _, edit clock) => {
      {
        if is_scripted { clock.set(reading.micros()) } else { _ = clock.tick(reading - 1us) }
      } catch _ {
        panic("time ran out")
      }
    },
  )

  session
}
