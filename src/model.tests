// Races random transactions on two engines that share a log, and checks every reply against a slow
// model. The model is written from SPEC.md, NOTES.md and the tickets. It has no windows or marks:
// it remembers everything that happened, and tries moments one by one.
import json
import random
import ./engine { Engine }
import ./events { Event }
import ./history { Version }
import ./past { Row, Verdict }
import ./replies { Ending, Progress, Reply }
import ./script { Action, Question }
import ./stamps { Period, Unit }
import ./tenders { PostponeRequest, Postponement, Tender }
import ./window { Ceiling, Conflict, Floor, Window }

const second = 1_000_000
const day = 86_400 * second
const names: [Str] = ["ann", "bob", "cy", "dee"]
const plain_keys: List<Text> = ["a", "b", "c"]

data Read { key: Text, at: Int, value: Text? }
data Asked { unit: Unit, length: Int, at: Int }
data Entered { key: Text, at: Int }
data Unsealed { key: Text, opened: Int }

data Open {
  began: Int,
  asked: List<Asked> = [],
  reads: List<Read> = [],
  writes: Map<Text, Text?> = Map(),
  entered: List<Entered> = [],
  unsealed: List<Unsealed> = [],
  came_to_commit: Int? = none,
}

data Done { name: Text, did: Open, at: Int, stamp: Int }
data Answered { key: Text, moment: Int, value: Text?, at: Int }

data Listed { keys: List<Text>, moment: Int, rows: List<Row> }

// A transaction that committed or was refused. `earliest` is the first stamp that it could have
// had.
data Ended { name: Text, did: Open, at: Int, stamp: Int?, earliest: Int? }

// `keys` has every key that the race may use, in order. `foreseen` is the whole of the next reply,
// if that's about a tender.
data Model {
  keys: List<Text> = plain_keys,
  tenders: List<Tender> = [],
  postponed: List<(Text, Postponement)> = [],
  foreseen: Reply? = none,
  tender_replies: List<Reply> = [],
  open: Map<Text, Open> = Map(),
  done: List<Done> = [],
  answered: List<Answered> = [],
  listed: List<Listed> = [],
  ended: List<Ended> = [],
  refusals: List<Window> = [],
  verdicts: List<Verdict> = [],
  explained: Int = 0,
}

fn Asked.period(self) -> Period {
  first = @at / @length * @length
  Period { unit: @unit, first, last: first + @length - 1 }
}

fn Done.conflict(self, key: Str) -> Conflict { Conflict { key, author: @name, stamp: @stamp } }

// What the record holds if the commits up to that moment run one at a time, in stamp order.
fn Model.value_at(self, key: Str, moment: Int) -> Text? {
  writers = @done.filter(done => done.stamp <= moment and done.did.writes.has(key))
  (try writers.max_by(done => done.stamp)).did.writes[key]
}

// The versions of a record up to that moment, in stamp order.
fn Model.versions(self, key: Str, moment: Int) -> List<Version> {
  writers = @done.filter(done => done.stamp <= moment and done.did.writes.has(key))
  writers.sorted_by(done => done.stamp).map(done => Version {
    stamp: done.stamp,
    value: done.did.writes[key],
    author: done.name,
    made_at: done.at,
  })
}

fn opening_time(tender: Tender) -> Int { tender.closes + 60 * second }

fn Model.sealed(self, now: Int) -> List<Tender> {
  @tenders.filter(tender => now < opening_time(tender)).sorted_by(tender => tender.prefix[..])
}

fn Model.seal_on(self, key: Str, now: Int) -> Tender? {
  @sealed(now).filter(tender => key.starts_with(tender.prefix)).pop()
}

fn Model.keys_of(self, asked: Text?, now: Int) -> List<Text> {
  if asked is some(only) { [only] } else { @keys.filter(key => @seal_on(key, now) is none) }
}

fn Model.state(self, keys: [Text], moment: Int) -> List<Row> {
  keys.filter_map(key => Row { key, version: try @versions(key, moment).last() })
}

fn Model.listing(self, keys: [Text], moment: Int) -> List<Row> {
  var rows = List<Row>()
  for key in keys {
    versions = @versions(key, moment)
    for version in versions {
      next = versions.first_where(other => other.stamp > version.stamp)
      rows.push(Row { key, version, replaced_at: next?.stamp })
    }
  }

  rows
}

fn Model.opening_record(self, tender: Tender) -> List<Row> {
  @state(@keys.filter(key => key.starts_with(tender.prefix)), tender.closes - 1)
}

fn Model.postponements_of(self, tender: Tender) -> List<Postponement> {
  @postponed
    .filter(pair => pair.0 == tender.prefix)
    .map(pair => pair.1)
    .sorted_by(moved => moved.at)
}

fn Model.foresee_declaration(self, tender: Tender, now: Int) -> Reply {
  if tender.closes <= now { return :not_declared(:has_come(tender.closes)) }
  prefixes = @tenders.map(other => other.prefix).sorted()
  for other in prefixes {
    if other.starts_with(tender.prefix) or tender.prefix.starts_with(other) {
      return :not_declared(:overlaps(other))
    }
  }

  for key in @keys {
    if key.starts_with(tender.prefix) and @done.any(done => done.did.writes.has(key)) {
      return :not_declared(:was_written(key))
    }
  }

  :declared(tender)
}

fn Model.foresee_postponement(self, prefix: Text, to: Int, now: Int) -> Reply {
  from = @tenders.first_where(tender => tender.prefix == prefix)
    else return :not_postponed(:no_tender(prefix))
  if to <= now { return :not_postponed(:has_come(to)) }
  if to <= from.closes { return :not_postponed(:not_later(from)) }
  if not @sealed(now).has(from) { return :not_postponed(:has_opened(from)) }
  if to > from.closes + 180 * day { return :not_postponed(:too_far(to, from)) }
  :postponed(Tender { prefix, closes: to })
}

// Returns none if it should get an answer that has nothing to do with a tender.
fn Model.foresee_answer(self, question: Question, now: Int) -> Reply? {
  match question {
    :as_of(moment, _) | :closing(moment, _) if moment > now => none
    :as_of(_, key) | :closing(_, key) | :history(key) => :still_sealed(try @seal_on(try key, now))
    :explain(_) => none
    :opening(prefix) => {
      tender =
        @tenders.first_where(tender => tender.prefix == prefix) else return :no_tender(prefix)
      if now < opening_time(tender) { return :still_sealed(tender) }
      :opening(tender, @opening_record(tender), @postponements_of(tender))
    }
  }
}

fn Model.allows(self, open: Open, stamp: Int) -> Bool {
  if stamp < open.began or open.entered.any(entered => stamp < entered.at) { return false }
  if open.unsealed.any(bid => stamp < bid.opened) { return false }
  if open.asked.any(asked => asked.at / asked.length != stamp / asked.length) { return false }
  if @answered.any(old_answer => open.writes.has(old_answer.key) and stamp <= old_answer.moment) {
    return false
  }

  for done in @done {
    for read in open.reads {
      is_in_order = if done.at < read.at { done.stamp < stamp } else { stamp < done.stamp }
      if done.did.writes.has(read.key) and not is_in_order { return false }
    }

    for key, _ in open.writes {
      conflicts = done.did.writes.has(key) or done.did.reads.any(read => read.key == key)
      if conflicts and stamp <= done.stamp { return false }
    }
  }

  true
}

// The latest allowed moment is now, or just before a commit, or the last of a period.
fn Model.best_stamp(self, open: Open, now: Int) -> Int? {
  ends = open.asked.map(asked => Int(asked.period().last))
  moments = [now] + ends + @done.map(done => done.stamp - 1)
  moments.filter(moment => moment <= now and @allows(open, moment)).max()
}

// Once it has come to commit, one that changes a record may be dated back 60 seconds at most.
fn Open.may_date_back_to(self, stamp: Int) -> Bool {
  at = @came_to_commit else return true
  @writes.is_empty() or at - stamp <= 60 * second
}

// The earliest allowed moment is one of its own steps, or just after a commit or an answer, or the
// first of a period, or an opening.
fn Model.earliest_stamp(self, open: Open) -> Int? {
  steps = [open.began] + open.entered.map(entered => entered.at)
  starts = open.asked.map(asked => Int(asked.period().first))
  others = @done.map(done => done.stamp + 1) + @answered.map(answer => answer.moment + 1)
  openings = open.unsealed.map(bid => bid.opened)
  (steps + starts + others + openings).filter(moment => @allows(open, moment)).min()
}

// Notes an action, and returns what it should read, if it's a read.
fn Model.note(edit self, name: Str, action: Action, now: Int) -> Text? {
  edit open = @open.get_or_insert(name, Open { began: now })
  match action {
    :ask(unit) => {
      length = match unit {
        :date => day
        :minute => 60 * second
        :second => second
      }

      open.asked.push(Asked { unit, length, at: now })
    }
    :write(key, value) => {
      open.writes[key] = value
      open.entered.push(Entered { key, at: now })
    }
    :read(key) => {
      if open.writes.get(key) is some(own) { return own }
      if @tenders.first_where(tender => key.starts_with(tender.prefix)) is some(tender) {
        if now < opening_time(tender) { return none }
        open.unsealed.push(Unsealed { key, opened: opening_time(tender) })
      }

      if open.reads.first_where(read => read.key == key) is some(read) { return read.value }
      writer = @done.last_where(done => done.did.writes.has(key))
      value = if writer is some(done) { done.did.writes[key] } else { none }
      open.reads.push(Read { key, at: now, value })
      return value
    }
    :commit => open.came_to_commit = now
    :begin | :abort => {}
  }

  none
}

// The reason for the earliest moment is the last change, unless something else gives a later one.
fn names_the_change(floor: Floor, open: Open) -> Bool {
  if floor is :changed(key, at) {
    open.entered.last() == Entered { key, at }
  } else {
    open.entered.all(entered => entered.at < floor.at())
  }
}

// Whether the fact behind an earliest moment had really happened by the time `until`.
fn Model.bears_out_floor(self, floor: Floor, open: Open, until: Int) -> Bool {
  match floor {
    :began(moment) => moment == open.began
    :told(answer) => open.asked.any(asked => asked.period() == answer)
    :changed(key, at) => open.entered.has(Entered { key, at })
    :came_to_commit(at) => open.came_to_commit == at and not open.writes.is_empty()
    :unsealed(key, opened) => open.unsealed.has(Unsealed { key, opened })
    :saw(write) => {
      read = open.reads.first_where(read => read.key == write.key) else return false
      writer = @done.last_where(done => done.at < read.at and done.did.writes.has(read.key))
      writer?.conflict(read.key) == write
    }
    :writes(key, mark) => {
      rivals = @done.filter(done => done.at < until and done.stamp == mark.stamp)
      happened = match mark.reason {
        :written_by(name) => rivals.any(done => done.name == name and done.did.writes.has(key))
        :read_by(name) =>
          rivals.any(done => done.name == name and done.did.reads.any(read => read.key == key))
        :queried =>
          @answered.any(told => told.at < until and told.key == key and told.moment == mark.stamp)
      }

      open.writes.has(key) and happened
    }
  }
}

fn Model.bears_out_ceiling(self, ceiling: Ceiling, open: Open) -> Bool {
  match ceiling {
    :open => true
    :told(answer) => open.asked.any(asked => asked.period() == answer)
    :replaced(write) => {
      read = open.reads.first_where(read => read.key == write.key) else return false
      writer = @done.first_where(done => done.at > read.at and done.did.writes.has(read.key))
      writer?.conflict(read.key) == write
    }
  }
}

// Every fact that an explanation gives really happened, and it leaves out no answer from the clock.
fn Model.check_facts(self, window: Window, open: Open, until: Int) {
  expect window.began == open.began
  expect Set.of(window.answers) == Set.of(open.asked.map(asked => asked.period()))
  expect @bears_out_floor(window.floor, open, until)
  expect @bears_out_ceiling(window.ceiling, open)
  expect names_the_change(window.floor, open)
}

// A step's interval is exact, apart from what has happened to the records that it writes.
fn Model.check_interval(self, open: Open, earliest: Int, latest: Int) {
  reader = Open { ..open, writes: Map() }
  expect @allows(reader, earliest) and not @allows(reader, earliest - 1)
  expect @allows(reader, latest)
  expect latest == stamps.end_of_time or not @allows(reader, latest + 1)
}

fn Model.check_progress(self, open: Open, progress: Progress, expected_read: Text?, now: Int) {
  match progress {
    :began => expect open.began == now
    :told(answer) => {
      expect answer.first <= now <= answer.last
      expect open.asked.last()?.period() == answer
    }
    :read(key, value) => {
      expect value == expected_read
      expect open.writes.has(key) or @seal_on(key, now) is none
    }
    :sealed(key) => expect not open.writes.has(key) and @seal_on(key, now) is not none
    :wrote(key, value) => {
      expect open.entered.last() == Entered { key, at: now }
      expect open.writes[key] == value
    }
    :overtaken(by) => expect @bears_out_ceiling(:replaced(by), open)
  }
}

fn Model.note_answer(edit self, asked: Text?, left_out: List<Tender>, moment: Int, now: Int) {
  expect left_out == if asked is none { @sealed(now) } else { [] }
  for key in @keys_of(asked, now) {
    @answered.push(Answered { key, moment, value: @value_at(key, moment), at: now })
  }
}

fn Model.check_listing(edit self, asked: Text?, rows: List<Row>, left_out: List<Tender>, now: Int) {
  keys = @keys_of(asked, now)
  expect rows == @listing(keys, now)
  @listed.push(Listed { keys, moment: now, rows })
  @note_answer(asked, left_out, now, now)
}

// The version that stands is the one that the record held in the last moment before closing.
fn Model.check_verdicts(edit self, keys: [Text], rows: [Row], closing: Int) {
  standing = @state(keys, closing - 1)
  for row in rows {
    verdict: Verdict = if standing.has(Row { ..row, replaced_at: none }) {
      :stands
    } else if row.version.stamp < closing {
      :replaced
    } else {
      :late
    }

    expect row.verdict(closing) == verdict
    @verdicts.push_unique(verdict)
  }
}

fn Model.check_explanation(edit self, name: Str, endings: [Ending]) {
  expected = @ended.filter(ended => ended.name == name)
  expect endings.size == expected.size
  for index, ending in endings {
    (ended, window) = (expected[index], ending.window)
    expect ending.at == ended.at and ending.stamp == ended.stamp
    @check_facts(window, ended.did, ended.at)
    if ended.stamp is some(stamp) {
      expect window.floor.at() == ended.earliest and min(window.ceiling.at(), ended.at) == stamp
    } else {
      expect @refusals.has(window)
    }

    @explained += 1
  }
}

fn Model.end(edit self, name: Str, at: Int, stamp: Int?) {
  did = @open.swap_remove(name) else panic("the model doesn't have it open")
  @ended.push(Ended { name, did, at, stamp, earliest: @earliest_stamp(did) })
  if stamp is some(given) { @done.push(Done { name, did, at, stamp: given }) }
}

// `at` is when the step or the commit that led to the reply was made.
fn Model.check(edit self, reply: Reply, expected_read: Text?, at: Int, now: Int) {
  if @foreseen.take() is some(foreseen) {
    expect reply == foreseen
    if reply is :declared(tender) { @tenders.push(tender) }
    if reply is :postponed(to) {
      for edit tender in @tenders {
        if tender.prefix != to.prefix { continue }
        @postponed.push((to.prefix, Postponement { at: now, from: tender.closes, to: to.closes }))
        tender.closes = to.closes
      }
    }

    return @tender_replies.push(reply)
  }

  match reply {
    :progress(name, progress, earliest, latest) => {
      @check_progress(@open[name], progress, expected_read, now)

      // An engine that's catching up may have more commits to take in after this one.
      if progress is :overtaken(by) {
        expect earliest <= latest and latest == by.stamp - 1
      } else {
        @check_interval(@open[name], earliest, latest)
      }

      if progress is :wrote(_, _) { expect earliest == now and @allows(@open[name], now) }
      if @best_stamp(@open[name], now) is some(stamp) { expect earliest <= stamp <= latest }
    }
    :committed(name, stamp) => {
      expect @best_stamp(@open[name], now) == stamp and @open[name].may_date_back_to(stamp)
      @end(name, now, stamp)
    }
    :refused(name, window) => {
      expect window.is_empty()

      // The limit is only named if nothing else refuses it.
      best = @best_stamp(@open[name], now)
      expect (window.floor is :came_to_commit(_)) == (best is not none)
      if best is some(stamp) { expect not @open[name].may_date_back_to(stamp) }
      @check_facts(window, @open[name], now)
      @refusals.push(window)
      @end(name, at, none)
    }
    :aborted(name) | :abandoned(name) => _ = @open.swap_remove(name)
    :as_of(moment, asked, rows, left_out) => {
      expect moment <= now and rows == @state(@keys_of(asked, now), moment)
      @note_answer(asked, left_out, moment, now)
    }
    :history(asked, rows, left_out) => @check_listing(asked, rows, left_out, now)
    :closing(moment, asked, rows, left_out) => {
      expect moment <= now
      @check_listing(asked, rows, left_out, now)
      @check_verdicts(@keys_of(asked, now), rows, moment)
    }
    :not_yet(moment, clock) => expect clock == now and moment > now
    :explained(name, endings) => @check_explanation(name, endings)
    :declared(_)
      | :not_declared(_)
      | :still_sealed(_)
      | :opening(_, _, _)
      | :no_tender(_)
      | :postponed(_)
      | :not_postponed(_) => panic("the model foresaw no reply about a tender")
    :skipped(_) => panic("the race begins again as soon as it's refused")
  }
}

// An engine, and how many of the shared log's events it has seen.
data Process { engine: Engine = Engine.new(), seen: Int = 0 }

// `keys` are those that steps now choose from.
data Race {
  keys: List<Text> = plain_keys,
  processes: [Process; 2] = [Process {}, Process {}],
  log: List<Text> = [],
  model: Model = Model {},
  now: Int = 10 * day - 3 * second,
}

fn Race.turn(edit self, index: Int, work: fn(edit Engine, edit Model, Int) -> Text?) {
  edit process = @processes[index]
  @now += 1
  for line in @log[process.seen..] {
    event = json.decode<Event>(line)
    process.engine.replay(event)
    for reply in process.engine.take_replies() {
      :committed(done) = event else panic("only a commit affects other transactions")
      @model.check(reply, none, done.commit.made_at, @now)
    }
  }

  expected_read = work(edit process.engine, edit @model, @now)
  for reply in process.engine.take_replies() { @model.check(reply, expected_read, @now, @now) }
  for event in process.engine.take_events() { @log.push(json.encode(event)) }
  process.seen = @log.size
}

fn pick(edit rng: random.Rng, choices: [Str]) -> Text { choices[rng.below(choices.size)] }

fn Race.random_key(self, edit rng: random.Rng) -> Text { @keys[rng.below(@keys.size)] }

fn Race.random_action(self, edit rng: random.Rng) -> Action {
  match rng.below(20) {
    0..=3 => :ask(Unit.all[rng.below(3)])
    4..=8 => :read(@random_key(edit rng))
    9..=13 => :write(@random_key(edit rng), "{rng.below(1000)}")
    14 => :write(@random_key(edit rng), none)
    15 => :abort
    else => :commit
  }
}

// A moment around now, or around the start of this second, or around a commit's stamp.
fn Race.random_moment(self, edit rng: random.Rng) -> Int {
  stamps_so_far = @model.done.last_items(3).map(done => done.stamp)
  moments = [@now, @now, @now / second * second] + stamps_so_far
  moments[rng.below(moments.size)] + 2 - rng.below(6)
}

fn Race.random_question(self, edit rng: random.Rng) -> Question {
  key: Text? = if rng.below(3) == 0 { none } else { @random_key(edit rng) }
  match rng.below(8) {
    0..=3 => :as_of(@random_moment(edit rng), key)
    4 => :history(key)
    5..=6 => :closing(@random_moment(edit rng), key)
    else => :explain(pick(edit rng, names))
  }
}

fn Race.step(edit self, edit rng: random.Rng) {
  number = rng.below(names.size)
  (name, index) = (names[number], number % 2)
  match rng.below(43) {
    0..=2 => {
      // Steps then fall on both sides of a second's end, a microsecond apart.
      length = [second, second, 60 * second, day][rng.below(4)]
      @now = max(@now, @now.round_up(length) - rng.below(6))
    }
    3..=6 => @ask(index, @random_question(edit rng))
    7 => {
      @turn(index, (edit engine, edit model, now) => {
        for reply in engine.abandon_all() { model.check(reply, none, now, now) }
        none
      })

      @processes[index] = Process {}
    }
    8 => {
      // It commits a minute after its last moment, give or take a microsecond.
      open = @model.open.get(name) else return
      last = @model.best_stamp(open, @now) else return
      @now = max(@now, last + 60 * second - rng.below(3))
      @act(index, name, :commit)
    }
    else => @act(index, name, @random_action(edit rng))
  }
}

fn Race.ask(edit self, index: Int, question: Question) {
  @turn(index, (edit engine, edit model, now) => {
    model.foreseen = model.foresee_answer(question, now)
    engine.ask(question, now)
    none
  })
}

// It closes about now, or as this second or this minute ends.
fn Race.declare(edit self, edit rng: random.Rng, prefix: Str) {
  moments = [@now + rng.below(4), @now.round_up(second), (@now + 9).round_up(60 * second)]
  tender = Tender { prefix, closes: moments[rng.below(moments.size)] }
  @turn(rng.below(2), (edit engine, edit model, now) => {
    model.foreseen = model.foresee_declaration(tender, now)
    engine.declare(tender, now)
    none
  })
}

// It's moved to about now, or to about the newest tender's closing or 180 days after it, or to the
// end of this minute.
fn Race.postpone(edit self, edit rng: random.Rng, prefix: Str) {
  closes = @model.tenders.last()?.closes else @now
  around = closes + rng.below(3) - 1
  moments = [@now + rng.below(4), around, around + 180 * day, (@now + 9).round_up(60 * second)]
  new_closing = moments[rng.below(moments.size)]
  @turn(rng.below(2), (edit engine, edit model, now) => {
    model.foreseen = model.foresee_postponement(prefix, new_closing, now)
    engine.postpone(PostponeRequest { prefix, new_closing }, now)
    none
  })
}

// Some steps race for the bids of a new tender, a bid of the one before, and another record.
fn Race.run_tender(edit self, edit rng: random.Rng, number: Int) {
  prefix = "t{number}/"
  @keys = ["a", "t{number - 1}/x", "{prefix}x", "{prefix}y"]
  for _ in 0..rng.below(15) { @step(edit rng) }
  @declare(edit rng, prefix)

  prefixes: [Str] = [prefix, prefix, "t{number - 1}/", "{prefix}x", "t{number}", "t", "a"]
  for _ in 0..77 {
    match rng.below(33) {
      0 => @declare(edit rng, pick(edit rng, prefixes))
      1..=2 => @ask(rng.below(2), :opening(pick(edit rng, prefixes)))
      3 => {
        tender = @model.tenders.last() else continue
        moment = if @now < tender.closes { tender.closes } else { opening_time(tender) }
        @now = max(@now, moment - rng.below(6))
      }
      4..=5 => @ask(rng.below(2), :as_of(@random_moment(edit rng), none))
      6..=8 => @postpone(edit rng, pick(edit rng, prefixes))
      else => @step(edit rng)
    }
  }
}

// A name that isn't open begins instead.
fn Race.act(edit self, index: Int, name: Str, if_open: Action) {
  @turn(index, (edit engine, edit model, now) => {
    action = if model.open.has(name) { if_open } else { Action.begin }
    engine.act(name, action, now) catch _ { panic("the model has it open") }
    model.note(name, action, now)
  })
}

fn race(seed: Int, steps: Int) -> Model {
  var rng = random.new(seed), state = Race {}
  for _ in 0..steps { state.step(edit rng) }
  check_afterward(state.model)
  state.model
}

fn race_with_tenders(seed: Int) -> Model {
  keys = ["a", "t0/x", "t1/x", "t1/y", "t2/x", "t2/y", "t3/x", "t3/y"].map(key => "{key}")
  var rng = random.new(seed), state = Race { model: Model { keys } }
  for number in 1..=3 { state.run_tender(edit rng, number) }
  check_afterward(state.model)
  state.model
}

// No answer about the past has changed, and running in stamp order gives each the same reads.
fn check_afterward(model: Model) {
  for answer in model.answered {
    expect model.value_at(answer.key, answer.moment) == answer.value
  }

  for listed in model.listed {
    expect model.listing(listed.keys, listed.moment) == listed.rows
  }

  for done in model.done {
    for read in done.did.reads {
      expect model.value_at(read.key, done.stamp - 1) == read.value
    }
  }

  // Whatever was postponed since, each opening record would still be given just as it was, and
  // nobody has seen a bid before the opening that its tender ended up with.
  for reply in model.tender_replies {
    if reply is :opening(tender, rows, postponements) {
      expect model.tenders.has(tender) and model.opening_record(tender) == rows
      expect model.postponements_of(tender) == postponements
    }
  }

  for answer in model.answered {
    expect answer.value is none or model.seal_on(answer.key, answer.at) is none
  }

  for ended in model.ended {
    for read in ended.did.reads {
      expect read.value is none or model.seal_on(read.key, read.at) is none
    }
  }
}

test "a race agrees with the model" (seed: Int) { _ = race(seed, 150) }

test "a long race agrees too, and has plenty of each outcome" {
  model = race(1, 8000)
  expect model.done.count(done => done.stamp == done.at) > 100
  expect model.done.count(done => done.stamp < done.at) > 50
  expect model.refusals.size > 100 and model.answered.size > 100
  expect model.listed.size > 100 and model.explained > 100 and model.verdicts.size == 3
}

// Some are rare, such as a reader that's refused because it began too late.
test "the races' refusals give every kind of fact, so each kind is checked" {
  var refusals = List<Window>()
  for seed in 0..100 { refusals.append(race(seed, 300).refusals) }
  floors = refusals.map(window => window.floor)
  expect floors.any(floor => floor is :began(_)) and floors.any(floor => floor is :told(_))
  expect floors.any(floor => floor is :saw(_)) and floors.any(floor => floor is :changed(_, _))
  expect floors.any(floor => floor is :came_to_commit(_))
  reasons = floors.filter_map(floor => if floor is :writes(_, mark) { mark.reason } else { none })
  expect reasons.any(reason => reason is :written_by(_)) and reasons.has(:queried)
  expect reasons.any(reason => reason is :read_by(_))
  expect refusals.any(window => window.ceiling is :told(_))
  expect refusals.any(window => window.ceiling is :replaced(_))
}

test "the races have changes that are dated back just a minute, and ones that just miss that" {
  var allowed = 0, refused = 0
  for seed in 0..100 {
    model = race(seed, 300)
    changers = model.done.filter(done => not done.did.writes.is_empty())
    allowed += changers.count(done => done.at - done.stamp == 60 * second)
    overdue = model.refusals.filter(window => window.floor is :came_to_commit(_))
    refused += overdue.count(window => window.floor.at() == window.ceiling.at() + 1)
  }

  expect allowed > 0 and refused > 0
}

test "a race with tenders agrees with the model" (seed: Int) { _ = race_with_tenders(seed) }

test "the races with tenders have each kind of reply, and bids that a seal let through" {
  var replies = List<Reply>(), refusals = List<Window>(), spared = 0
  for seed in 0..150 {
    model = race_with_tenders(seed)
    replies.append(model.tender_replies)
    refusals.append(model.refusals)

    // A question about every record came between such a bid's stamp and its commit.
    spared += model.done.count(
      done => not done.did.writes.is_empty()
        and model.listed.any(
          listed => listed.keys.size > 1 and done.stamp <= listed.moment < done.at
        )
    )
  }

  expect spared > 0 and refusals.any(window => window.floor is :unsealed(_, _))
  expect replies.any(reply => reply is :not_declared(:has_come(_)))
  expect replies.any(reply => reply is :not_declared(:overlaps(_)))
  expect replies.any(reply => reply is :not_declared(:was_written(_)))
  expect replies.any(reply => reply is :still_sealed(_))
  expect replies.any(reply => reply is :no_tender(_))
  expect replies.count(reply => reply is :opening(_, [_, _], _)) > 10
  expect replies.any(reply => reply is :opening(_, _, [_, _, ..]))
  expect replies.count(reply => reply is :postponed(_)) > 50
  objections = replies.filter_map(reply => if reply is :not_postponed(why) { why } else { none })
  expect objections.any(why => why is :no_tender(_)) and objections.any(why => why is :has_come(_))
  expect objections.any(why => why is :not_later(_))
    and objections.any(why => why is :has_opened(_))
  expect objections.any(why => why is :too_far(_, _))
}
