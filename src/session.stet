// Runs a script against a store, and prints the replies.
//
// The lines that have arrived so far run in one turn, and share its syncs, unless they take too
// long. The store is never locked while the session waits for input, prints or obeys a `wait`, so
// other processes can race with it.
import io
import tasks
import ./engine { Engine, Misstep, Reply }
import ./report
import ./script { Question, Step, SyntaxError }
import ./stamps
import ./store { Store }
import ./store_clock { ClockError, StoreClock }

// A bid is timed when it gets its turn, so a long turn could make somebody else's bid late. No step
// starts once a turn has lasted this long, which also limits the replies that wait in memory.
const turn_limit = 20ms

// A run that's waiting for the lock tries about every millisecond, and there's no queue.
const pause_for_others = 3ms

pub type Session { store: Store, pub readonly had_setback: Bool = false }

// The lines before a mistake have run and been saved, and none after it does.
pub data Mistake { line_number: Int, message: Text }

pub type StreamError = input(io.Error) | output(io.Error)

data Line { number: Int, step: Step }

// The steps that have arrived, and what comes after them.
data Batch { lines: List<Line>, then: Sequel }
type Sequel = more | wait(Duration) | end | mistake(Mistake)

// How many lines a turn ran, and why it stopped, if it wasn't for lack of more.
data Turn { steps: Size = 0, stop: Stop? = none }
type Stop = out_of_time | mistake(Mistake)

pub fn Session.open(take folder: Path) -> Session { Session { store: Store.open(folder) } }

pub fn Session.run_script(edit self, take script: io.Reader) {
  var line_number = 0
  loop {
    batch = read_batch(edit script, edit line_number)
    sequel = if @run_lines(batch.lines) is some(mistake) { :mistake(mistake) } else { batch.then }
    match sequel {
      :more => {}
      :wait(length) => if not @store.is_scripted { sleep(length) }
      :end => return @print(@store.close())
      :mistake(mistake) => {
        @print(@store.close())
        fail mistake
      }
    }
  }
}

pub fn Session.ask(edit self, question: Question) {
  if @run_lines([Line { number: 1, step: :ask(question) }]) is some(mistake) { fail mistake }
}

fn read_batch(edit input: io.Reader, edit number: Int) -> Batch {
  var lines = List<Line>()
  loop {
    next = input.read_line() catch e { fail StreamError.input(e) }
    text = next else return Batch { lines, then: :end }
    number += 1
    parsed = script.parse_line(text) catch e {
      return Batch { lines, then: :mistake(Mistake { line_number: number, message: e.message }) }
    }

    if parsed is some(step) { lines.push(Line { number, step }) }
    if parsed is some(:wait(length)) { return Batch { lines, then: :wait(length) } }
    if not input.buffered().has('\n') { return Batch { lines, then: :more } }
  }
}

// Returns the mistake that stopped it, if any.
fn Session.run_lines(edit self, lines: [Line]) -> Mistake? {
  var done = 0
  while done < lines.size {
    turn = @run_turn(lines[done..])
    done += turn.steps
    match turn.stop {
      some(:mistake(mistake)) => return mistake
      some(:out_of_time) => sleep(pause_for_others)
      none => {}
    }
  }

  none
}

fn Session.run_turn(edit self, lines: [Line]) -> Turn {
  claim before Session.print(_, replies) {
    last Store.take_turn returned saved and saved == replies
  }

  claim if succeeds { Session.print returned _ }

  var turn = Turn {}
  replies = @store.take_turn((edit engine, edit clock) => {
    turn = run_until_stop(edit engine, edit clock, lines)
    sleep(clock.pause_after(turn.steps, Clock.now()))
  })

  @print(replies)
  turn
}

fn run_until_stop(edit engine: Engine, edit clock: StoreClock, lines: [Line]) -> Turn {
  proved require clock.next > engine.latest
  claim clock.next > engine.latest

  deadline = Clock.monotonic() + turn_limit
  for at, line in lines {
    run_step(edit engine, edit clock, line.step) catch e {
      message = match e {
        Misstep(misstep) => describe_misstep(misstep)
        ClockError(error) => describe_clock_error(error)
      }

      return Turn { steps: at + 1, stop: :mistake(Mistake { line_number: line.number, message }) }
    }

    if Clock.monotonic() >= deadline { return Turn { steps: at + 1, stop: :out_of_time } }
  }

  Turn { steps: lines.size }
}

fn run_step(edit engine: Engine, edit clock: StoreClock, step: Step) {
  proved require clock.next > engine.latest
  claim clock.next > engine.latest

  // The engine gets the step as it was written, timed by a fresh reading of the clock.
  claim before StoreClock.tick(_, system_time) {
    last Clock.now returned read and read == system_time
  }

  claim before Engine.act(_, name, action, now) {
    step == :act(name, action) and last StoreClock.tick returned ticked and ticked == now
  }

  // No step of a transaction, and so no stamp, is more than five seconds ahead of the system clock.
  claim before Engine.act(_, _, _, now) {
    (old clock).is_scripted or (last Clock.now returned read and now <= read.micros() + 5_000_000)
  }

  claim before Engine.ask(_, question, now) {
    step == :ask(question) and last StoreClock.tick returned ticked and ticked == now
  }

  match step {
    :act(name, action) => engine.act(name, action, clock.tick(Clock.now()))
    :ask(question) => engine.ask(question, clock.tick(Clock.now()))
    :set_clock(to) => clock.set(to)
    :wait(length) => clock.wait(length)
  }
}

fn Session.print(edit self, replies: [Reply]) {
  claim if succeeds {
    io.printed() == replies.map(reply => report.describe(reply)).join("")
  }

  if replies.any(reply => reply.is_setback()) { @had_setback = true }
  text = replies.map(reply => report.describe(reply)).join("")
  io.write_stdout(text) catch e { fail StreamError.output(e) }
}

fn sleep(length: Duration) {
  if length > 0s and tasks.sleep(length) is not :woke { panic("nothing cancels a session") }
}

fn describe_misstep(misstep: Misstep) -> Text {
  match misstep {
    :not_open(name) => "{name} isn't an open transaction"
    :already_open(name) => "{name} has already begun"
  }
}

fn describe_clock_error(error: ClockError) -> Text {
  match error {
    :not_scripted => "this store follows the system clock, which a script can't set"
    :backward(next) => "the clock can't go back, and already reads {stamps.format(next)}"
    :out_of_range => "the clock can't go past the year 9999"
  }
}
