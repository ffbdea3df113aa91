import ./history { Mark, Query }

const minute = 60_000_000

// Commits a transaction that only writes.
fn put(edit history: History, author: Str, now: Stamp, key: Str, value: Str) {
  var writer = Transaction.new(author, now)
  writer.write(key, value, now)
  history.add(writer.commit(history, now) else panic("a lone write was refused"))
}

test "a reader is stamped before the commit that replaced what it read" {
  var history = History.new(), ann = Transaction.new("ann", 10)
  put(edit history, "office", 20, "rules", "old")
  expect ann.read(history, "rules") == "old"
  ann.write("bid", "900", 25)
  put(edit history, "office", 30, "rules", "new")
  expect ann.read(history, "rules") == "old"
  expect ann.commit(history, 40)?.stamp == 29
}

test "a transaction reads its own writes, which isn't a conflict" {
  var history = History.new(), ann = Transaction.new("ann", 10)
  ann.write("bid", "900", 11)
  expect ann.read(history, "bid") == "900"
  put(edit history, "bob", 20, "bid", "800")
  ann.write("bid", none, 21)
  expect ann.read(history, "bid") is none
  expect ann.commit(history, 30)?.stamp == 30
}

test "of two that read and then write one record, the second to commit is refused" {
  var history = History.new(), ann = Transaction.new("ann", 10)
  expect ann.read(history, "best") is none
  ann.write("best", "900", 11)
  put(edit history, "bob", 20, "best", "800")
  expect ann.commit(history, 30) is none
  expect ann.window.floor == :writes("best", Mark { stamp: 20, reason: :written_by("bob") })
  expect ann.window.ceiling == :replaced(Conflict { key: "best", author: "bob", stamp: 20 })
}

test "a query of the minute's last moment shuts out a bid that was told that minute" {
  var history = History.new(), ann = Transaction.new("ann", 10)
  ann.tell(Period.around(:minute, 20))
  ann.write("bid", "900", 21)
  history.settle(Query { key: "bid", moment: minute - 2 })

  var rival = copy ann
  expect rival.commit(history, minute + 5)?.stamp == minute - 1

  history.settle(Query { key: none, moment: minute - 1 })
  expect ann.commit(history, minute + 5) is none
}

test "a commit elsewhere narrows a reader as soon as it's noticed" {
  var history = History.new(), ann = Transaction.new("ann", 10)
  expect ann.read(history, "rules") is none
  put(edit history, "office", 30, "rules", "new")
  ann.notice_write(history, "rules")
  expect ann.window.ceiling.at() == 29
}
