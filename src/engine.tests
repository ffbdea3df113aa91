import json
import ./script
import ./window { Conflict }

const minute = 60_000_000

// Runs one line of a script, and returns its replies.
fn Engine.at(edit self, now: Stamp, line: Str) -> List<Reply> {
  some(:act(name, action)) = script.parse_line(line) else panic("not an action")
  @act(name, action, now)
  @take_replies()
}

// Runs lines a microsecond apart, and returns the replies to the last.
fn Engine.from(edit self, start: Stamp, lines: [Str]) -> List<Reply> {
  var replies = List<Reply>()
  for index, line in lines { replies = @at(start + index, line) }
  replies
}

test "a commit narrows the open transactions that read what it replaced" {
  var engine = Engine.new()
  _ = engine.from(10, ["ann: begin", "ann: read rules", "bob: begin", "bob: write rules new"])
  expect engine.at(20, "bob: commit") == [
    :committed("bob", 20),
    :progress("ann", :overtaken(Conflict { key: "rules", author: "bob", stamp: 20 }), 10, 19),
  ]

  expect engine.at(30, "ann: commit") == [:committed("ann", 19)]
  expect engine.readers.is_empty()
}

test "a transaction is refused before it can see half of another's commit" {
  var engine = Engine.new()
  _ = engine.from(10, ["ann: begin", "ann: read a", "bob: begin", "bob: write a 1"])
  _ = engine.from(20, ["bob: write b 1", "bob: commit"])
  expect engine.at(30, "ann: read b") is [:refused("ann", _)]
  expect engine.from(31, ["ann: write c 1", "ann: commit"]) == [:skipped("ann")]
  expect engine.at(33, "ann: commit") fails Misstep.not_open("ann")
}

test "a commit that's stamped before a reader began refuses that reader at once" {
  var engine = Engine.new()
  _ = engine.from(10, ["ann: begin", "ann: ask minute", "ann: write bid 900"])
  _ = engine.from(minute, ["clerk: begin", "clerk: read bid"])
  expect engine.at(minute + 5, "ann: commit") is [:committed("ann", _), :refused("clerk", _)]
  expect engine.take_events() is [:committed(_), :refused(_)]
  expect engine.at(minute + 6, "clerk: begin") is [:progress("clerk", :began, _, _)]
}

test "aborted and abandoned transactions leave nothing to save" {
  var engine = Engine.new()
  _ = engine.from(10, ["ann: begin", "ann: write a 1", "bob: begin", "bob: write a 2"])
  expect engine.at(20, "bob: begin") fails Misstep.already_open("bob")
  expect engine.at(21, "ann: abort") == [:aborted("ann")]
  expect engine.abandon_all() == [:abandoned("bob")] and engine.take_events().is_empty()
}

test "another engine learns of a commit from its event, but only once" {
  var first = Engine.new(), second = Engine.new()
  _ = second.from(5, ["ann: begin", "ann: read a"])
  _ = first.from(10, ["bob: begin", "bob: write a 1", "bob: commit"])
  events = first.take_events()
  second.replay(events[0])
  expect second.take_replies() is [:progress("ann", :overtaken(_), 5, 11)]
  expect second.replay(events[0]) fails Backdated {}
}

test "another engine learns of a tender from its event, but only once" {
  var first = Engine.new(), second = Engine.new()
  tender = Tender { prefix: "roads/", closes: minute }
  first.declare(tender, 10)
  events = first.take_events()
  second.replay(events[0])
  expect second.history.tenders.of_bid("roads/ann") == tender and second.latest == 10
  expect second.replay(events[0]) fails Overlapping {}
}

// It has the tender roads/, which closes after a minute and opens after two.
fn with_roads() -> Engine {
  var engine = Engine.new()
  engine.declare(roads(minute), 10)
  _ = engine.take_events()
  _ = engine.take_replies()
  engine
}

fn roads(closes: Stamp) -> Tender { Tender { prefix: "roads/", closes } }

fn until(new_closing: Stamp) -> PostponeRequest {
  PostponeRequest { prefix: "roads/", new_closing }
}

test "a postponement is refused for the first reason that applies, and isn't saved" {
  (request, now, objection) = each(
    (
      PostponeRequest { prefix: "roads", new_closing: 5 },
      20,
      PostponementObjection.no_tender("roads"),
    ),
    (until(20), 20, PostponementObjection.has_come(20)),
    (until(21), 20, PostponementObjection.not_later(roads(minute))),
    (until(minute), 20, PostponementObjection.not_later(roads(minute))),
    (until(2 * minute), 2 * minute, PostponementObjection.has_come(2 * minute)),
    (until(9 * minute), 2 * minute, PostponementObjection.has_opened(roads(minute))),
  )

  var engine = with_roads()
  engine.postpone(request, now)
  expect engine.take_events().is_empty() and engine.take_replies() == [:not_postponed(objection)]
  expect engine.history.tenders.named("roads/") == roads(minute)
}

test "another engine learns of a postponement from its event, but only once" {
  var first = with_roads(), second = with_roads()
  first.postpone(until(2 * minute), 2 * minute - 1)
  events = first.take_events()
  expect events.map(event => json.encode(event))
    == [`{"event":"postponed","tender":{"prefix":"roads/","closes":120000000},"at":119999999}`]
  expect first.take_replies() == [:postponed(roads(2 * minute))]

  second.replay(events[0])
  expect second.history.tenders.named("roads/") == roads(2 * minute)
  expect second.latest == 2 * minute - 1
  expect second.replay(events[0]) fails Unpostponable {}
}

test "no event postpones a tender that's unknown, or that this engine has seen open" {
  event = Event.postponed(Postponed { request: until(9 * minute), at: 20 })
  var unaware = Engine.new(), opened = with_roads()
  opened.ask(:opening("roads/"), 2 * minute)
  expect unaware.replay(event) fails Unpostponable {}
  expect opened.replay(event) fails Unpostponable {}
}

test "a query is only saved with its time if that decides what it's about" {
  var engine = Engine.new()
  engine.ask(:history(none), 10)
  engine.declare(Tender { prefix: "roads/", closes: minute }, 11)
  engine.ask(:history("rules"), 12)
  engine.ask(:as_of(5, none), 13)
  expect engine.take_events().map(event => json.encode(event)) == [
    `{"event":"queried","moment":10}`,
    `{"event":"declared","tender":{"prefix":"roads/","closes":60000000},"at":11}`,
    `{"event":"queried","key":"rules","moment":12}`,
    `{"event":"queried","moment":5,"asked_at":13}`,
  ]
}

// None of these changes the history, except by sorting its keys.
test "a step that has been prepared for has no keys left to sort, and no other has them sorted" {
  var engine = with_roads()
  _ = engine.from(20, ["ann: begin", "ann: write roads/ann 1", "ann: write a 1", "ann: commit"])
  (line, searches) = each(
    ("tender a 1970-01-02T00:00:00Z", true),
    ("opening roads/", true),
    ("postpone roads/ 1970-01-02T00:00:00Z", false),
    ("explain ann", false),
    ("bob: begin", false),
  )

  step = script.parse_line(line) else panic("not a step")
  unprepared = copy engine.history
  engine.prepare_for(step)
  prepared = copy engine.history
  match step {
    :declare(tender) => engine.declare(tender, 2 * minute)
    :postpone(request) => engine.postpone(request, 2 * minute)
    :ask(question) => engine.ask(question, 2 * minute)
    :act(name, action) => engine.act(name, action, 2 * minute)
    :set_clock(_) | :wait(_) => panic("that's no step of the engine's")
  }

  expect engine.history == prepared and (prepared != unprepared) == searches
}
