// Runs that are killed, power cuts and failing disks.
import server/scenarios { check_all_or_nothing, power_loss, run_command }
import ./helpers {
  best_bid, declare_bids, postpone_bids, send, start_session, with_best_price, with_no_store,
}

test "whatever fails, a transaction is saved whole or not at all" with scenarios {
  with_best_price(() => {
    // Setting the clock gives the commit the same stamp however many reads came before it.
    script = "clock 2027-03-01T11:59:59Z\n" + best_bid("ann")
    check_all_or_nothing("run s", input: script, reads: ["history s"])
  })
}

test "whatever fails, a store is made or can be made again" with scenarios {
  with_no_store(() => check_all_or_nothing("init s", reads: ["history s"]))
}

test "a store whose init couldn't sync survives a power cut during its first turn" with scenarios {
  faults = "error(Disk.sync_yielding, 3, failed(other)), late_power_loss(after_failed_sync, 1), power_loss_in_reads_at_{each(10..=28)}(recovery, 1)"
  with_no_store(() => check_all_or_nothing("init s", reads: ["history s"], replay: faults))
}

test "whatever fails, all that was reported is still true after a power cut" with scenarios {
  with_best_price(() => {
    var reported = "", answer = ""
    simulate(() => {
      reported = run_command("run s", input: best_bid("ann") + "wait 1s\n" + best_bid("bob")).stdout
      answer = run_command("history s").stdout
    })

    power_loss()
    after = run_command("history s")
    expect after.exit_code == 0 and (answer.is_empty() or after.stdout == answer)
    for name in ["ann", "bob"] {
      is_saved = after.stdout.contains("bid/{name} =")
      expect is_saved == after.stdout.contains("best = \"{name}\"")
      expect is_saved or not reported.contains("{name}: committed")
    }
  })
}

test "whatever fails, a question that was answered shuts out a bid in another run" with scenarios {
  with_best_price(() => {
    bidder = start_session()
    send(bidder, "ann: begin\nann: ask minute\nann: write bid 900\nwait 5s\n", "will write")

    question = "as-of s 2027-03-01T12:00:00Z"
    var answer = ""
    simulate(() => { answer = run_command(question).stdout })

    if bidder.exit_code() is none {
      bidder.type_text("ann: commit\n")
      bidder.close_input()
      expect bidder.wait_for_exit(1m) is not none
    }

    expect answer.is_empty() or run_command(question).stdout == answer
  })
}

test "whatever fails, a tender that was reported is still there after a power cut" with scenarios {
  with_best_price(() => {
    var reported = ""
    simulate(() => { reported = run_command(declare_bids).stdout })

    power_loss()
    again = run_command(declare_bids)
    expect again.stdout == "tender refused, as it overlaps bid/\n"
      or (reported.is_empty() and again.exit_code == 0)
  })
}

test "whatever fails, a postponement that was reported holds after a power cut, and loses no bid"
    with scenarios {
  with_best_price(() => {
    expect run_command(declare_bids).exit_code == 0
    expect run_command("run s", input: best_bid("ann")).exit_code == 0
    var reported = ""
    simulate(() => { reported = run_command(postpone_bids).stdout })

    power_loss()
    again = run_command(postpone_bids)
    expect again.stdout
        == "postponement refused, as bid/ already closes at 2027-03-01T13:00:00.000000Z\n"
      or (reported.is_empty() and again.exit_code == 0)
    expect run_command("run s", input: "wait 2h\nopening bid/\n").stdout.lines() == [
      "opening of bid/, which closed at 2027-03-01T13:00:00.000000Z:",
      `  stands     2027-03-01T11:59:58.000008Z  bid/ann = "900"  by ann`,
      "  postponed  2027-03-01T11:59:58.000009Z  from 2027-03-01T12:00:00.000000Z to 2027-03-01T13:00:00.000000Z",
    ]
  })
}

test "whatever fails, a tender whose opening record was given can't be postponed" with scenarios {
  with_best_price(() => {
    expect run_command(declare_bids).exit_code == 0
    var record = ""
    simulate(() => {
      record = run_command("run s", input: "clock 2027-03-01T12:01:00Z\nopening bid/\n").stdout
    })

    power_loss()
    if not record.is_empty() {
      expect run_command(postpone_bids).stdout.contains("already opened")
      expect run_command("opening s bid/").stdout == record
    }
  })
}
