// Several runs that use one store at once.
import server/scenarios { check_concurrent, run_command, write_file }
import ./helpers { best_bid, declare_bids, postpone_bids, send, start_session, with_best_price }

test "two runs at once act as if one ran after the other" with scenarios {
  with_best_price(() => {
    write_file("ann", best_bid("ann"))
    write_file("bob", best_bid("bob"))
    (first, second) =
      each(("run s ann", "run s bob"), ("run s ann", "history s"), ("history s", "run s ann"))
    check_concurrent(first, second, reads: ["history s"])
  })
}

test "transactions in different runs race, and no update is lost" with scenarios {
  with_best_price(() => {
    (ann, bob, cy) = (start_session(), start_session(), start_session())
    send(ann, "ann: begin\nann: read best\nann: write best 900\n", "will write")
    send(bob, "bob: begin\nbob: read best\nbob: write best 800\n", "will write")
    send(cy, "cy: begin\ncy: read best\n", "read best")

    send(bob, "bob: commit\n", "bob: committed, stamped 2027-03-01T11:59:58.000011Z")
    send(ann, "ann: commit\n", "it read best before bob wrote it")
    send(cy, "cy: commit\n", "cy: committed, stamped 2027-03-01T11:59:58.000010Z")
    for process in [ann, bob, cy] { process.close_input() }
    expect [ann, bob, cy].map(process => process.wait_for_exit(1m) else -1) == [1, 0, 0]
  })
}

test "every run explains a name's transactions in the order they ended" with scenarios {
  with_best_price(() => {
    (idle, busy) = (start_session(), start_session())
    send(busy, "bob: begin\nbob: ask minute\nbob: write best 900\nwait 5s\n", "will write")
    send(idle, "ann: begin\nann: read best\n", "read best")

    // Bob's commit refuses Ann, but her run only saves that after she has bid again elsewhere.
    send(busy, "bob: commit\nwait 1h\n" + best_bid("ann"), "ann: committed")
    send(idle, "explain ann\n", "and committed at")

    explanation = run_command("explain s ann").stdout
    expect explanation.lines()[0].contains("was refused at")
    expect idle.stdout().ends_with(explanation)
  })
}

test "a tender that races a rival or a bid comes either before it or after it" with scenarios {
  with_best_price(() => {
    write_file("ann", best_bid("ann"))
    rival = each("tender s bid/north/ 2027-03-01T13:00:00Z", "run s ann")
    check_concurrent(declare_bids, rival, reads: ["history s"])
  })
}

test "a tender binds a transaction that's already open in another run" with scenarios {
  with_best_price(() => {
    rival = start_session()
    send(rival, "bob: begin\n", "began")
    expect run_command(declare_bids).exit_code == 0
    expect run_command("run s", input: best_bid("ann")).exit_code == 0
    send(rival, "bob: read bid/ann\n", "read bid/ann = sealed")
  })
}

test "a postponement that races another, a bid or the opening comes either before it or after it"
    with scenarios {
  with_best_price(() => {
    expect run_command(declare_bids).exit_code == 0
    write_file("ann", best_bid("ann"))
    write_file("open", "clock 2027-03-01T12:01:00Z\nopening bid/\n")
    rival = each("postpone s bid/ 2027-03-01T14:00:00Z", "run s ann", "run s open")
    check_concurrent(postpone_bids, rival, reads: ["history s"])
  })
}

test "a run that's under way goes by another's postponement, and its transaction carries on"
    with scenarios {
  with_best_price(() => {
    expect run_command(declare_bids).exit_code == 0
    rival = start_session()
    send(rival, "bob: begin\nbob: write bid/bob 900\n", "will write")
    expect run_command(postpone_bids).exit_code == 0
    send(rival, "clock 2027-03-01T12:30:00Z\nbob: read bid/ann\n", "read bid/ann = sealed")
    send(rival, "bob: commit\nwait 1h\nopening bid/\n", "stands     2027-03-01T12:30:00.000001Z")
  })
}
