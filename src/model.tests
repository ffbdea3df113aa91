// Races random transactions on two engines that share a log, and checks every reply against a slow
// model. The model is written from SPEC.md and NOTES.md. It has no windows or marks: it remembers
// everything that happened, and tries moments one by one.
import json
import random
import ./engine { Engine, Event, Progress, Reply }
import ./script { Action, Question }
import ./stamps { Period, Unit }
import ./window { Ceiling, Conflict, Floor, Window }

const second = 1_000_000
const day = 86_400 * second
const names: [Str] = ["ann", "bob", "cy", "dee"]
const keys: [Str] = ["a", "b", "c"]

data Read { key: Text, at: Int, value: Text? }
data Asked { unit: Unit, length: Int, at: Int }
data Entered { key: Text, at: Int }

data Open {
  began: Int,
  asked: List<Asked> = [],
  reads: List<Read> = [],
  writes: Map<Text, Text?> = Map(),
  entered: List<Entered> = [],
}

data Done { name: Text, did: Open, at: Int, stamp: Int }
data Answered { key: Text, moment: Int, value: Text?, at: Int }

data Model {
  open: Map<Text, Open> = Map(),
  done: List<Done> = [],
  answered: List<Answered> = [],
  refusals: List<Window> = [],
}

fn Asked.period(self) -> Period {
  first = @at / @length * @length
  Period { unit: @unit, first, last: first + @length - 1 }
}

fn Done.conflict(self, key: Str) -> Conflict { Conflict { key, author: @name, stamp: @stamp } }

// What the record holds if the commits up to that moment run one at a time, in stamp order.
fn Model.value_at(self, key: Str, moment: Int) -> Text? {
  writers = @done.filter(done => done.stamp <= moment and done.did.writes.has(key))
  (try writers.max_by(done => done.stamp)).did.writes[key]
}

fn Model.allows(self, open: Open, stamp: Int) -> Bool {
  if stamp < open.began or open.entered.any(entered => stamp < entered.at) { return false }
  if open.asked.any(asked => asked.at / asked.length != stamp / asked.length) { return false }
  if @answered.any(old_answer => open.writes.has(old_answer.key) and stamp <= old_answer.moment) {
    return false
  }

  for done in @done {
    for read in open.reads {
      is_in_order = if done.at < read.at { done.stamp < stamp } else { stamp < done.stamp }
      if done.did.writes.has(read.key) and not is_in_order { return false }
    }

    for key, _ in open.writes {
      conflicts = done.did.writes.has(key) or done.did.reads.any(read => read.key == key)
      if conflicts and stamp <= done.stamp { return false }
    }
  }

  true
}

// The latest allowed moment is now, or just before a commit, or the last of a period.
fn Model.best_stamp(self, open: Open, now: Int) -> Int? {
  ends = open.asked.map(asked => Int(asked.period().last))
  moments = [now] + ends + @done.map(done => done.stamp - 1)
  moments.filter(moment => moment <= now and @allows(open, moment)).max()
}

// Notes an action, and returns what it should read, if it's a read.
fn Model.note(edit self, name: Str, action: Action, now: Int) -> Text? {
  edit open = @open.get_or_insert(name, Open { began: now })
  match action {
    :ask(unit) => {
      length = match unit {
        :date => day
        :minute => 60 * second
        :second => second
      }

      open.asked.push(Asked { unit, length, at: now })
    }
    :write(key, value) => {
      open.writes[key] = value
      open.entered.push(Entered { key, at: now })
    }
    :read(key) => {
      if open.writes.get(key) is some(own) { return own }
      if open.reads.first_where(read => read.key == key) is some(read) { return read.value }
      writer = @done.last_where(done => done.did.writes.has(key))
      value = if writer is some(done) { done.did.writes[key] } else { none }
      open.reads.push(Read { key, at: now, value })
      return value
    }
    :begin | :commit | :abort => {}
  }

  none
}

// The reason for the earliest moment is the last change, unless something else gives a later one.
fn names_the_change(floor: Floor, open: Open) -> Bool {
  if floor is :changed(key, at) {
    open.entered.last() == Entered { key, at }
  } else {
    open.entered.all(entered => entered.at < floor.at())
  }
}

// Whether the fact behind an earliest moment had really happened by the time `until`.
fn Model.bears_out_floor(self, floor: Floor, open: Open, until: Int) -> Bool {
  match floor {
    :began(moment) => moment == open.began
    :told(answer) => open.asked.any(asked => asked.period() == answer)
    :changed(key, at) => open.entered.has(Entered { key, at })
    :saw(write) => {
      read = open.reads.first_where(read => read.key == write.key) else return false
      writer = @done.last_where(done => done.at < read.at and done.did.writes.has(read.key))
      writer?.conflict(read.key) == write
    }
    :writes(key, mark) => {
      rivals = @done.filter(done => done.at < until and done.stamp == mark.stamp)
      happened = match mark.reason {
        :written_by(name) => rivals.any(done => done.name == name and done.did.writes.has(key))
        :read_by(name) =>
          rivals.any(done => done.name == name and done.did.reads.any(read => read.key == key))
        :queried =>
          @answered.any(told => told.at < until and told.key == key and told.moment == mark.stamp)
      }

      open.writes.has(key) and happened
    }
  }
}

fn Model.bears_out_ceiling(self, ceiling: Ceiling, open: Open) -> Bool {
  match ceiling {
    :open => true
    :told(answer) => open.asked.any(asked => asked.period() == answer)
    :replaced(write) => {
      read = open.reads.first_where(read => read.key == write.key) else return false
      writer = @done.first_where(done => done.at > read.at and done.did.writes.has(read.key))
      writer?.conflict(read.key) == write
    }
  }
}

// Every fact that an explanation gives really happened, and it leaves out no answer from the clock.
fn Model.check_facts(self, window: Window, open: Open, until: Int) {
  expect window.began == open.began
  expect Set.of(window.answers) == Set.of(open.asked.map(asked => asked.period()))
  expect @bears_out_floor(window.floor, open, until)
  expect @bears_out_ceiling(window.ceiling, open)
  expect names_the_change(window.floor, open)
}

// A step's interval is exact, apart from what has happened to the records that it writes.
fn Model.check_interval(self, open: Open, earliest: Int, latest: Int) {
  reader = Open { ..open, writes: Map() }
  expect @allows(reader, earliest) and not @allows(reader, earliest - 1)
  expect @allows(reader, latest)
  expect latest == stamps.end_of_time or not @allows(reader, latest + 1)
}

fn Model.check_progress(self, open: Open, progress: Progress, expected_read: Text?, now: Int) {
  match progress {
    :began => expect open.began == now
    :told(answer) => {
      expect answer.first <= now <= answer.last
      expect open.asked.last()?.period() == answer
    }
    :read(_, value) => expect value == expected_read
    :wrote(key, value) => {
      expect open.entered.last() == Entered { key, at: now }
      expect open.writes[key] == value
    }
    :overtaken(by) => expect @bears_out_ceiling(:replaced(by), open)
  }
}

fn Model.check(edit self, reply: Reply, expected_read: Text?, now: Int) {
  match reply {
    :progress(name, progress, earliest, latest) => {
      @check_progress(@open[name], progress, expected_read, now)

      // An engine that's catching up may have more commits to take in after this one.
      if progress is :overtaken(by) {
        expect earliest <= latest and latest == by.stamp - 1
      } else {
        @check_interval(@open[name], earliest, latest)
      }

      if progress is :wrote(_, _) { expect earliest == now and @allows(@open[name], now) }
      if @best_stamp(@open[name], now) is some(stamp) { expect earliest <= stamp <= latest }
    }
    :committed(name, stamp) => {
      expect @best_stamp(@open[name], now) == stamp
      @done.push(Done { name, did: @open[name], at: now, stamp })
      _ = @open.swap_remove(name)
    }
    :refused(name, window) => {
      expect window.is_empty() and @best_stamp(@open[name], now) is none
      @check_facts(window, @open[name], now)
      @refusals.push(window)
      _ = @open.swap_remove(name)
    }
    :aborted(name) | :abandoned(name) => _ = @open.swap_remove(name)
    :as_of(moment, asked, rows) => for key in keys {
      if asked is some(only) and only != key { continue }
      value = rows.first_where(row => row.key == key)?.version.value
      expect value == @value_at(key, moment)
      @answered.push(Answered { key, moment, value, at: now })
    }
    else => panic("no step of the race has this reply")
  }
}

// An engine, and how many of the shared log's events it has seen.
data Process { engine: Engine = Engine.new(), seen: Int = 0 }

data Race {
  processes: [Process; 2] = [Process {}, Process {}],
  log: List<Text> = [],
  model: Model = Model {},
  now: Int = 10 * day - 3 * second,
}

fn Race.turn(edit self, index: Int, work: fn(edit Engine, edit Model, Int) -> Text?) {
  edit process = @processes[index]
  @now += 1
  for line in @log[process.seen..] { process.engine.replay(json.decode<Event>(line)) }
  for reply in process.engine.take_replies() { @model.check(reply, none, @now) }

  expected_read = work(edit process.engine, edit @model, @now)
  for reply in process.engine.take_replies() { @model.check(reply, expected_read, @now) }
  for event in process.engine.take_events() { @log.push(json.encode(event)) }
  process.seen = @log.size
}

fn pick(edit rng: random.Rng, choices: [Str]) -> Text { choices[rng.below(choices.size)] }

fn random_action(edit rng: random.Rng) -> Action {
  match rng.below(20) {
    0..=3 => :ask(Unit.all[rng.below(3)])
    4..=8 => :read(pick(edit rng, keys))
    9..=13 => :write(pick(edit rng, keys), "{rng.below(1000)}")
    14 => :write(pick(edit rng, keys), none)
    15 => :abort
    else => :commit
  }
}

fn Race.step(edit self, edit rng: random.Rng) {
  number = rng.below(names.size)
  (name, index) = (names[number], number % 2)
  match rng.below(40) {
    0..=2 => {
      // Steps then fall on both sides of a second's end, a microsecond apart.
      length = [second, second, 60 * second, day][rng.below(4)]
      @now = max(@now, @now.round_up(length) - rng.below(6))
    }
    3..=4 => {
      moment = (if rng.below(2) == 0 { @now } else { @now / second * second }) - rng.below(4)
      key: Text? = if rng.below(3) == 0 { none } else { pick(edit rng, keys) }
      @turn(index, (edit engine, edit _, now) => {
        engine.ask(Question.as_of(moment, key), now)
        none
      })
    }
    5 => {
      @turn(index, (edit engine, edit _, _) => {
        engine.abandon_all()
        none
      })

      @processes[index] = Process {}
    }
    else => @turn(index, (edit engine, edit model, now) => {
      action = if model.open.has(name) { random_action(edit rng) } else { Action.begin }
      engine.act(name, action, now) catch _ { panic("the model has it open") }
      model.note(name, action, now)
    })
  }
}

fn race(seed: Int, steps: Int) -> Model {
  var rng = random.new(seed), state = Race {}
  for _ in 0..steps { state.step(edit rng) }

  // No answer about the past has changed, and running in stamp order gives each the same reads.
  model = state.model
  for answer in model.answered {
    expect model.value_at(answer.key, answer.moment) == answer.value
  }

  for done in model.done {
    for read in done.did.reads {
      expect model.value_at(read.key, done.stamp - 1) == read.value
    }
  }

  model
}

test "a race agrees with the model" (seed: Int) { _ = race(seed, 150) }

test "a long race agrees too, and has plenty of each outcome" {
  model = race(1, 5000)
  expect model.done.count(done => done.stamp == done.at) > 100
  expect model.done.count(done => done.stamp < done.at) > 50
  expect model.refusals.size > 100 and model.answered.size > 100

  // Refusals give every kind of fact, so each of those is checked.
  floors = model.refusals.map(window => window.floor)
  expect floors.any(floor => floor is :began(_)) and floors.any(floor => floor is :told(_))
  expect floors.any(floor => floor is :saw(_)) and floors.any(floor => floor is :changed(_, _))
  reasons = floors.filter_map(floor => if floor is :writes(_, mark) { mark.reason } else { none })
  expect reasons.any(reason => reason is :written_by(_)) and reasons.has(:queried)
  expect reasons.any(reason => reason is :read_by(_))
  expect model.refusals.any(window => window.ceiling is :told(_))
  expect model.refusals.any(window => window.ceiling is :replaced(_))
}
