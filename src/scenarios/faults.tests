// These tests run the real main while the machine fails, or while other runs share its store.
import server/scenarios {
  check_all_or_nothing, check_concurrent, power_loss, run_command, write_file,
}
import ./helpers { best_bid, send, start_session, with_best_price, with_no_store }

test "whatever fails, a transaction is saved whole or not at all" with scenarios {
  with_best_price(() => {
    // Setting the clock gives the commit the same stamp however many reads came before it.
    script = "clock 2027-03-01T11:59:59Z\n" + best_bid("ann")
    check_all_or_nothing("run s", input: script, reads: ["history s"])
  })
}

test "whatever fails, a store is made or can be made again" with scenarios {
  with_no_store(() => check_all_or_nothing("init s", reads: ["history s"]))
}

test "a store whose init couldn't sync survives a power cut during its first turn" with scenarios {
  faults = "error(Disk.sync_yielding, 3, failed(other)), late_power_loss(after_failed_sync, 1), power_loss_in_reads_at_{each(10..=28)}(recovery, 1)"
  with_no_store(() => check_all_or_nothing("init s", reads: ["history s"], replay: faults))
}

test "whatever fails, all that was reported is still true after a power cut" with scenarios {
  with_best_price(() => {
    var reported = "", answer = ""
    simulate(() => {
      reported = run_command("run s", input: best_bid("ann") + "wait 1s\n" + best_bid("bob")).stdout
      answer = run_command("history s").stdout
    })

    power_loss()
    after = run_command("history s")
    expect after.exit_code == 0 and (answer.is_empty() or after.stdout == answer)
    for name in ["ann", "bob"] {
      is_saved = after.stdout.contains("bid/{name} =")
      expect is_saved == after.stdout.contains("best = \"{name}\"")
      expect is_saved or not reported.contains("{name}: committed")
    }
  })
}

test "whatever fails, a question that was answered shuts out a bid in another run" with scenarios {
  with_best_price(() => {
    bidder = start_session()
    send(bidder, "ann: begin\nann: ask minute\nann: write bid 900\nwait 5s\n", "will write")

    question = "as-of s 2027-03-01T12:00:00Z"
    var answer = ""
    simulate(() => { answer = run_command(question).stdout })

    if bidder.exit_code() is none {
      bidder.type_text("ann: commit\n")
      bidder.close_input()
      expect bidder.wait_for_exit(1m) is not none
    }

    expect answer.is_empty() or run_command(question).stdout == answer
  })
}

const tender = "tender s bid/ 2027-03-01T12:00:00Z"

test "whatever fails, a tender that was reported is still there after a power cut" with scenarios {
  with_best_price(() => {
    var reported = ""
    simulate(() => { reported = run_command(tender).stdout })

    power_loss()
    again = run_command(tender)
    expect again.stdout == "tender refused, as it overlaps bid/\n"
      or (reported.is_empty() and again.exit_code == 0)
  })
}

test "a tender that races a rival or a bid comes either before it or after it" with scenarios {
  with_best_price(() => {
    write_file("ann", best_bid("ann"))
    rival = each("tender s bid/north/ 2027-03-01T13:00:00Z", "run s ann")
    check_concurrent(tender, rival, reads: ["history s"])
  })
}

test "a tender binds a transaction that's already open in another run" with scenarios {
  with_best_price(() => {
    rival = start_session()
    send(rival, "bob: begin\n", "began")
    expect run_command(tender).exit_code == 0
    expect run_command("run s", input: best_bid("ann")).exit_code == 0
    send(rival, "bob: read bid/ann\n", "read bid/ann = sealed")
  })
}

const postponement = "postpone s bid/ 2027-03-01T13:00:00Z"

test "whatever fails, a postponement that was reported holds after a power cut, and loses no bid"
    with scenarios {
  with_best_price(() => {
    expect run_command(tender).exit_code == 0
    expect run_command("run s", input: best_bid("ann")).exit_code == 0
    var reported = ""
    simulate(() => { reported = run_command(postponement).stdout })

    power_loss()
    again = run_command(postponement)
    expect again.stdout
        == "postponement refused, as bid/ already closes at 2027-03-01T13:00:00.000000Z\n"
      or (reported.is_empty() and again.exit_code == 0)
    expect run_command("run s", input: "wait 2h\nopening bid/\n").stdout.lines() == [
      "opening of bid/, which closed at 2027-03-01T13:00:00.000000Z:",
      `  stands     2027-03-01T11:59:58.000008Z  bid/ann = "900"  by ann`,
      "  postponed  2027-03-01T11:59:58.000009Z  from 2027-03-01T12:00:00.000000Z to 2027-03-01T13:00:00.000000Z",
    ]
  })
}

test "a postponement that races another, a bid or the opening comes either before it or after it"
    with scenarios {
  with_best_price(() => {
    expect run_command(tender).exit_code == 0
    write_file("ann", best_bid("ann"))
    write_file("open", "clock 2027-03-01T12:01:00Z\nopening bid/\n")
    rival = each("postpone s bid/ 2027-03-01T14:00:00Z", "run s ann", "run s open")
    check_concurrent(postponement, rival, reads: ["history s"])
  })
}

test "a run that's under way goes by another's postponement, and its transaction carries on"
    with scenarios {
  with_best_price(() => {
    expect run_command(tender).exit_code == 0
    rival = start_session()
    send(rival, "bob: begin\nbob: write bid/bob 900\n", "will write")
    expect run_command(postponement).exit_code == 0
    send(rival, "clock 2027-03-01T12:30:00Z\nbob: read bid/ann\n", "read bid/ann = sealed")
    send(rival, "bob: commit\nwait 1h\nopening bid/\n", "stands     2027-03-01T12:30:00.000001Z")
  })
}

test "whatever fails, a tender whose opening record was given can't be postponed" with scenarios {
  with_best_price(() => {
    expect run_command(tender).exit_code == 0
    var record = ""
    simulate(() => {
      record = run_command("run s", input: "clock 2027-03-01T12:01:00Z\nopening bid/\n").stdout
    })

    power_loss()
    if not record.is_empty() {
      expect run_command(postponement).stdout.contains("already opened")
      expect run_command("opening s bid/").stdout == record
    }
  })
}

test "two runs at once act as if one ran after the other" with scenarios {
  with_best_price(() => {
    write_file("ann", best_bid("ann"))
    write_file("bob", best_bid("bob"))
    (first, second) =
      each(("run s ann", "run s bob"), ("run s ann", "history s"), ("history s", "run s ann"))
    check_concurrent(first, second, reads: ["history s"])
  })
}

test "transactions in different runs race, and no update is lost" with scenarios {
  with_best_price(() => {
    (ann, bob, cy) = (start_session(), start_session(), start_session())
    send(ann, "ann: begin\nann: read best\nann: write best 900\n", "will write")
    send(bob, "bob: begin\nbob: read best\nbob: write best 800\n", "will write")
    send(cy, "cy: begin\ncy: read best\n", "read best")

    send(bob, "bob: commit\n", "bob: committed, stamped 2027-03-01T11:59:58.000011Z")
    send(ann, "ann: commit\n", "it read best before bob wrote it")
    send(cy, "cy: commit\n", "cy: committed, stamped 2027-03-01T11:59:58.000010Z")
    for process in [ann, bob, cy] { process.close_input() }
    expect [ann, bob, cy].map(process => process.wait_for_exit(1m) else -1) == [1, 0, 0]
  })
}

test "every run explains a name's transactions in the order they ended" with scenarios {
  with_best_price(() => {
    (idle, busy) = (start_session(), start_session())
    send(busy, "bob: begin\nbob: ask minute\nbob: write best 900\nwait 5s\n", "will write")
    send(idle, "ann: begin\nann: read best\n", "read best")

    // Bob's commit refuses Ann, but her run only saves that after she has bid again elsewhere.
    send(busy, "bob: commit\nwait 1h\n" + best_bid("ann"), "ann: committed")
    send(idle, "explain ann\n", "and committed at")

    explanation = run_command("explain s ann").stdout
    expect explanation.lines()[0].contains("was refused at")
    expect idle.stdout().ends_with(explanation)
  })
}
