import system { FakeDisk }
import ./script

with Fs, Disk, FileInfo, FileControl = FakeDisk.new()

// Runs lines of a script as one turn.
fn Store.run(edit self, lines: [Str]) -> List<Reply> {
  @take_turn(
    _ => {},
    (edit engine, edit clock) => for line in lines {
      some(:act(name, action)) =
        script.parse_line(line) catch _ { none } else panic("not an action")
      engine.act(name, action, clock.tick(Moment.epoch())) catch _ { panic("a misstep") }
    },
  )
}

fn store_with_a_bid() -> Store {
  create("s", is_scripted: true)
  var store = Store.open("s")
  _ = store.run([
    "ann: begin", "ann: ask date", "ann: write bid 900", "ann: delete x", "ann: commit",
  ])
  store
}

fn saved_value(key: Str) -> Text? {
  var store = Store.open("s")
  replies = store.run(["clerk: begin", "clerk: read {key}"])
  [_, :progress(_, :read(_, value), _, _)] = replies else panic("the read was refused")
  value
}

fn opening_error() -> StoreError? {
  _ = Store.open("s") catch StoreError(error) { return error }
  none
}

test "a commit and the clock are still there for the next run" {
  _ = store_with_a_bid()
  var store = Store.open("s")
  expect store.run(["bob: begin"]) is [:progress(_, :began, 5, _)]
  expect saved_value("bid") == "900" and saved_value("x") is none
}

test "each turn takes in what other runs have committed" {
  var first = store_with_a_bid(), second = Store.open("s")
  _ = first.run(["ann: begin", "ann: read bid"])
  _ = second.run(["bob: begin", "bob: write bid 800", "bob: commit"])
  expect first.run(["ann: write bid 700"]) is [:progress(_, :overtaken(_), _, _), :refused(_, _)]
  expect saved_value("bid") == "800"
}

test "what a crash left past the head's size is dropped, even whole events" {
  var store = store_with_a_bid()
  head = io.read("s/head")
  _ = store.run(["bob: begin", "bob: write bid 800", "bob: write long-key 1", "bob: commit"])
  io.save("s/head", head)
  expect saved_value("bid") == "900"

  store = Store.open("s")
  _ = store.run(["cy: begin", "cy: write bid 700", "cy: commit"])
  expect saved_value("bid") == "700" and io.read("s/log").size == store.known.size
}

test "an older head that's put back under a run can't turn its clock back" {
  var store = store_with_a_bid()
  head = io.read("s/head")
  _ = store.run(["bob: begin", "bob: write bid 800"])
  io.save("s/head", head)
  expect store.run([each("bob: commit", "cy: begin")]) fails StoreError.damaged_head
  expect saved_value("bid") == "900"
}

test "a store that's moved during a turn keeps that turn, and the one in its place is unharmed" {
  var store = store_with_a_bid()
  create("next", is_scripted: true)
  _ = store.run(["bob: begin", "bob: write bid 800"])
  replies = store.take_turn(
    _ => {},
    (edit engine, edit clock) => {
      {
        io.rename("s", "archive")
        io.rename("next", "s")
        engine.act("bob", :commit, clock.tick(Moment.epoch()))
      } catch _ {
        panic("the move or the commit failed")
      }
    },
  )

  expect replies is [:committed("bob", _)]
  expect store.run(["cy: begin"]) fails StoreError.moved
  expect opening_error() is none and saved_value("bid") is none
  io.rename("s", "next")
  io.rename("archive", "s")
  expect saved_value("bid") == "800"
}

test "a change to any byte of either file is noticed, and so is a cut" {
  _ = store_with_a_bid()
  for (name, error) in [("log", StoreError.damaged_log), ("head", :damaged_head)] {
    path: Path = "s/{name}"
    intact = io.read(path)
    for at in 0..intact.size {
      var changed = copy intact
      changed[at] ^= 1
      for damaged in [changed, copy intact[..at]] {
        io.save(path, damaged)
        expect opening_error() == error
      }
    }

    io.save(path, intact)
  }
}

test "a commit in the log that would change the past is damage, even with the right checksum" {
  var store = store_with_a_bid()
  events = [json.decode<Event>(io.read("s/log"))]
  store.append(io.open_to_write("s/log"), events)
  save_head(store.folder, Head { ..read_head(store.folder), log: store.known })
  expect opening_error() == :damaged_log
}

test "creating a store never overwrites one, even if its head is lost" {
  _ = store_with_a_bid()
  expect create("s", is_scripted: false) fails StoreError.exists
  io.remove("s/head")
  expect create("s", is_scripted: false) fails StoreError.exists
  expect Store.open("s") fails StoreError.damaged_head
}
