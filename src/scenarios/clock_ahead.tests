// These tests run the real main on a store whose clock is ahead of the system's.
import server/scenarios { CommandResult, move_clock, run_command }
import ./helpers { bid, send, start_session, with_system_clock, write_store }

test "a bid isn't taken while the store's clock is an hour ahead, and is once that has passed"
    with scenarios {
  with_system_clock(() => {
    move_clock(1h)
    expect run_command("history s") == CommandResult { stdout: "history of all records: nothing\n" }
    move_clock(-1h)

    result = run_command("run s", input: bid("ann"))
    expect result.exit_code == 3 and result.stdout == "" and result.stderr.contains("ahead")

    move_clock(1h)
    result_later = run_command("run s", input: bid("ann"))
    expect result_later.exit_code == 0 and result_later.stderr == ""
    expect run_command("history s").stdout.count("bid/ann") == 1
  })
}

test "a run that's under way stops at its next step once the system clock is set back"
    with scenarios {
  with_system_clock(() => {
    bidder = start_session()
    send(bidder, bid("ann") + "bob: begin\nbob: write bid/bob 40000\n", "will write bid/bob")

    move_clock(-1h)
    step = each("bob: commit", "bob: abort", "bob: ask date", "cy: begin", "cy: commit")
    bidder.type_text("{step}\nhistory\n")
    expect bidder.wait_for_exit(1m) == 3
    expect bidder.stdout().lines()[5..]
      == ["bob: abandoned, as the script ended before it committed"]
    expect bidder.stderr()
      .starts_with("bids: line 6: the store can't take bids, as its clock is ahead")

    listing = run_command("history s").stdout
    expect listing.contains("bid/ann") and not listing.contains("bid/bob")
  })
}

test "a run warns once however many turns it takes, and can wait until the store takes bids"
    with scenarios {
  with_system_clock(() => {
    expect run_command("history s").stderr == ""
    move_clock(-10s)

    future = run_command("closing s 2999-01-01T00:00:00Z")
    expect future.exit_code == 1 and future.stderr.count("ahead") == 1
    expect run_command("run s", input: "wait 1s\n") == CommandResult {}

    result = run_command("run s", input: "history\nwait 1s\nexplain ann\nwait 4s\n" + bid("ann"))
    expect result.exit_code == 0 and result.stdout.contains("ann: committed")
    expect result.stderr.lines().size == 1 and result.stderr.starts_with("bids: warning: ")
  })
}

test "a tender isn't declared while the store's clock is ahead, even one that would be refused"
    with scenarios {
  with_system_clock(() => {
    expect run_command("history s").stderr == ""
    move_clock(-1h)

    closes = each("2999-01-01T00:00:00Z", "1999-01-01T00:00:00Z")
    for result in [
      run_command("tender s roads/ {closes}"),
      run_command("run s", input: "tender roads/ {closes}\nhistory\n"),
    ] {
      expect result.exit_code == 3 and result.stdout == ""
      expect result.stderr.starts_with("bids: line 1: the store can't take bids")
    }

    move_clock(1h)
    expect run_command("tender s roads/ 2999-01-01T00:00:00Z").exit_code == 0
  })
}

test "a tender isn't postponed while the store's clock is ahead, even if that would be refused"
    with scenarios {
  with_system_clock(() => {
    expect run_command("tender s roads/ 2998-12-01T00:00:00Z").exit_code == 0
    move_clock(-1h)

    operands = each("roads/ 2999-01-01T00:00:00Z", "parks/ 1999-01-01T00:00:00Z")
    for result in [
      run_command("postpone s {operands}"),
      run_command("run s", input: "postpone {operands}\nhistory\n"),
    ] {
      expect result.exit_code == 3 and result.stdout == ""
      expect result.stderr.starts_with("bids: line 1: the store can't take bids")
    }

    move_clock(1h)
    expect run_command("postpone s roads/ 2999-01-01T00:00:00Z").exit_code == 0
  })
}

// This store's clock reads the year 2999, and an older release dated its one bid back three hours.
const fast_head = `{"clock":{"is_scripted":false,"next":32472144000000000},"log":{"size":388,"checksum":2389783528}}`
const fast_head_checksum = 3843149538
const fast_log = `{"event":"committed","commit":{"author":"hal","stamp":1775044799999999,"made_at":1775055600000000,"reads":[],"writes":{"bid/hal":"900"}},"window":{"began":1775044740000000,"answers":[{"unit":"minute","first":1775044740000000,"last":1775044799999999}],"floor":{"changed":["bid/hal",1775044740000002]},"ceiling":{"told":{"unit":"minute","first":1775044740000000,"last":1775044799999999}}}}`

test "a store that's far ahead takes no bid, but the office can still get its bids out"
    with scenarios {
  with_system_clock(() => {
    write_store("s", [fast_head, "{fast_head_checksum}"], [fast_log])

    result = run_command("run s", input: bid("ann"))
    expect result.exit_code == 3 and result.stdout == "" and result.stderr.contains("ahead")

    listing = """
      all records against closing time 2026-04-01T12:00:00.000000Z:
        in time, stands    2026-04-01T11:59:59.999999Z  bid/hal = "900"  by hal, committed at 2026-04-01T15:00:00.000000Z
      """
    answer = run_command("closing s 2026-04-01T12:00:00Z")
    expect answer.exit_code == 0
      and answer.stdout == "{listing}\n"
      and answer.stderr.contains("ahead")
  })
}
