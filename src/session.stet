// Runs a script against a store, and prints the replies.
//
// The lines that have arrived so far run in one turn, and share its syncs, unless they take too
// long. The store is never locked while the session waits for input, prints or obeys a `wait`, so
// other processes can race with it.
import io
import system
import tasks
import ./engine { Engine, Misstep }
import ./failures { Cause, Halt, StreamError }
import ./replies { Reply }
import ./report
import ./script { Step }
import ./stamps
import ./store { Store }
import ./store_clock { Ahead, ClockError, StoreClock }

// A bid is timed when it gets its turn, so a long turn could make somebody else's bid late. No step
// starts once a turn has lasted this long, which also limits the replies that wait in memory.
const turn_limit = 20ms

// A run that's waiting for the lock tries about every millisecond, and there's no queue.
const pause_for_others = 3ms

// An idle run reads what others have saved this often. If it left that until its next step, many
// runs that wake at closing time would all be reading it then.
const idle_interval = 250ms

pub type Session { store: Store, pub readonly had_setback: Bool = false, has_warned: Bool = false }

data Line { number: Int, step: Step }

// The steps that have arrived, and what comes after them.
data Batch { lines: List<Line>, then: Sequel }

type Sequel =
  | more
  | idle  // no step has arrived, though comments or part of a line may have
  | wait(Duration)
  | end
  | halt(Halt)

// How many lines a turn ran, and why it stopped, if it wasn't for lack of more. `warning` is from
// the first question that it answered while the store's clock was too far ahead.
data Turn { steps: Size = 0, stop: Stop? = none, warning: Ahead? = none }
type Stop = out_of_time | halt(Halt)

pub fn Session.open(take folder: Path) -> Session { Session { store: Store.open(folder) } }

pub fn Session.run_script(edit self, take script: io.Reader) {
  var line_number = 0
  loop {
    batch = tasks.limit_waits(idle_interval, () => read_batch(edit script, edit line_number))
    sequel = if @run_lines(batch.lines) is some(halt) { :halt(halt) } else { batch.then }
    match sequel {
      :more => {}
      :idle => @store.read_ahead()
      :wait(length) => if not @store.is_scripted { @sit_idle(length) }
      :end => return @print(@store.close())
      :halt(halt) => {
        @print(@store.close())
        fail halt
      }
    }
  }
}

pub fn Session.run_one(edit self, step: Step) {
  if @run_lines([Line { number: 1, step }]) is some(halt) { fail halt }
}

fn Session.sit_idle(edit self, length: Duration) {
  end = Clock.monotonic() + length
  while end - Clock.monotonic() > idle_interval {
    sleep(idle_interval)
    @store.read_ahead()
  }

  sleep(end - Clock.monotonic())
}

// If the caller's time limit ends its wait, any part of a line is left for the next call.
fn read_batch(edit input: io.Reader, edit number: Int) -> Batch {
  var lines = List<Line>()
  loop {
    next = input.read_line() catch e {
      if e.reason is :busy | :canceled and tasks.is_canceled() { break }
      fail StreamError.input(e)
    }

    text = next else return Batch { lines, then: :end }
    number += 1
    parsed = script.parse_line(text) catch e {
      return Batch { lines, then: :halt(Halt { line_number: number, cause: :syntax(e) }) }
    }

    if parsed is some(step) { lines.push(Line { number, step }) }
    if parsed is some(:wait(length)) { return Batch { lines, then: :wait(length) } }
    if not input.buffered().has('\n') { break }
  }

  then: Sequel = if lines.is_empty() { :idle } else { :more }
  Batch { lines, then }
}

// Returns what stopped it, if anything.
fn Session.run_lines(edit self, lines: [Line]) -> Halt? {
  var done = 0
  while done < lines.size {
    turn = @run_turn(lines[done..])
    done += turn.steps
    match turn.stop {
      some(:halt(halt)) => return halt
      some(:out_of_time) => sleep(pause_for_others)
      none => {}
    }
  }

  none
}

fn Session.run_turn(edit self, lines: [Line]) -> Turn {
  claim before Session.print(_, replies) {
    last Store.take_turn returned saved and saved == replies
  }

  claim if succeeds { Session.print returned _ }

  var turn = Turn {}
  replies = @store.take_turn(
    prepare: (edit engine) => for line in lines { engine.prepare_for(line.step) },
    work: (edit engine, edit clock) => {
      turn = run_until_stop(edit engine, edit clock, lines)
      sleep(clock.pause_after(turn.steps, Clock.now()))
    },
  )

  if turn.warning is some(ahead) { @warn_once(ahead) }
  @print(replies)
  turn
}

fn run_until_stop(edit engine: Engine, edit clock: StoreClock, lines: [Line]) -> Turn {
  proved require clock.next > engine.latest
  claim clock.next > engine.latest

  deadline = Clock.monotonic() + turn_limit
  var warning: Ahead? = none
  for at, line in lines {
    ahead = run_step(edit engine, edit clock, line.step) catch e {
      cause: Cause = match e {
        Misstep(misstep) => :misstep(misstep)
        ClockError(error) => :clock(error)
        Ahead(readings) => :clock_ahead(readings)
      }

      return Turn { steps: at + 1, stop: :halt(Halt { line_number: line.number, cause }), warning }
    }

    warning = warning else ahead
    if Clock.monotonic() >= deadline { return Turn { steps: at + 1, stop: :out_of_time, warning } }
  }

  Turn { steps: lines.size, warning }
}

// If the store's clock is too far ahead, a step of a transaction, a tender or a postponement fails
// with both readings, and a question is answered and returns them.
fn run_step(edit engine: Engine, edit clock: StoreClock, step: Step) -> Ahead? {
  proved require clock.next > engine.latest
  claim clock.next > engine.latest

  // The engine gets the step as it was written, timed by a fresh reading of the clock.
  claim before StoreClock.tick(_, system_time) {
    last Clock.now returned read and read == system_time
  }

  claim before Engine.act(_, name, action, now) {
    step == :act(name, action) and last StoreClock.tick returned ticked and ticked == now
  }

  // No step of a transaction, and so no stamp, is more than five seconds ahead of the system clock.
  claim before Engine.act(_, _, _, now) {
    (old clock).is_scripted or (last Clock.now returned read and now <= read.micros() + 5_000_000)
  }

  claim before Engine.declare(_, tender, now) {
    step == :declare(tender) and last StoreClock.tick returned ticked and ticked == now
  }

  claim before Engine.declare(_, _, now) {
    (old clock).is_scripted or (last Clock.now returned read and now <= read.micros() + 5_000_000)
  }

  claim before Engine.postpone(_, request, now) {
    step == :postpone(request) and last StoreClock.tick returned ticked and ticked == now
  }

  claim before Engine.postpone(_, _, now) {
    (old clock).is_scripted or (last Clock.now returned read and now <= read.micros() + 5_000_000)
  }

  claim before Engine.ask(_, question, now) {
    step == :ask(question) and last StoreClock.tick returned ticked and ticked == now
  }

  // Nothing else is stopped for that reason, and the step that is has no effect.
  claim if fails Ahead(_) {
    step is :act(_, _) | :declare(_) | :postpone(_)
      and not (old clock).is_scripted
      and (last Clock.now returned read and (old clock).next > read.micros() + 5_000_000)
      and identical(engine, old engine)
      and identical(clock, old clock)
  }

  match step {
    :act(name, action) => engine.act(name, action, tick_unless_ahead(edit clock))
    :declare(tender) => engine.declare(tender, tick_unless_ahead(edit clock))
    :postpone(request) => engine.postpone(request, tick_unless_ahead(edit clock))
    :ask(question) => {
      system_time = Clock.now()
      ahead = clock.too_far_ahead(system_time)
      engine.ask(question, clock.tick(system_time))
      return ahead
    }
    :set_clock(to) => clock.set(to)
    :wait(length) => clock.wait(length)
  }

  none
}

fn tick_unless_ahead(edit clock: StoreClock) -> stamps.Stamp {
  system_time = Clock.now()
  if clock.too_far_ahead(system_time) is some(ahead) { fail ahead }
  clock.tick(system_time)
}

fn Session.warn_once(edit self, ahead: Ahead) {
  if @has_warned { return }
  @has_warned = true
  Log.line("bids: warning: {system.unquoted_line(failures.describe_ahead(ahead))}")
}

fn Session.print(edit self, replies: [Reply]) {
  claim if succeeds {
    io.printed() == replies.map(reply => report.describe(reply)).join("")
  }

  if replies.any(reply => reply.is_setback()) { @had_setback = true }
  text = replies.map(reply => report.describe(reply)).join("")
  io.write_stdout(text) catch e { fail StreamError.output(e) }
}

fn sleep(length: Duration) {
  if length > 0s and tasks.sleep(length) is not :woke { panic("nothing cancels a session") }
}
