import system { FakeDisk, FakeStdout }

with Fs, Disk, FileInfo, FileControl = FakeDisk.new(), Stdout = FakeStdout.new()

// These steps put the store's clock 30 ms ahead, and saving them only takes the fake disk 5 ms.
test "a busy script's commit isn't stamped in the future" {
  store.create("s", is_scripted: false)
  var session = Session.open("s")
  actions =
    [script.Action.begin] + List.filled(30_000, script.Action.read("x")) + [script.Action.commit]
  lines = actions.map(action => Line { number: 1, step: :act("ann", action) })
  expect session.run_lines(lines) is none

  finished = Clock.now().micros()
  replies = session.store.take_turn((edit engine, edit clock) => {
    engine.ask(:explain("ann"), clock.tick(Clock.now()) catch _ { panic("time ran out") })
  })

  expect replies is [:explained(_, [ending])] and ending.stamp is some(stamp) and stamp <= finished
}
