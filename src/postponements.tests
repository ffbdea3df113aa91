// These tests run the real main on a tender that closes at noon, and is postponed.
import server/scenarios { run_command }
import ./late_changes { printing }
import ./sealed_tenders { bid, last_minute_bid, printed, run_script, with_roads }

const until_three = "postpone roads/ 2027-04-01T15:00:00Z"

test "the help lists the command, whose prefix and closing time are checked" with scenarios {
  with_roads(() => {
    expect run_command("--help").stdout.contains("postpone STORE PREFIX TIME")
    (operands, complaint) = each(
      ("'a b' 2027-04-01T15:00:00Z", "must be one word"),
      ("roads/ later", "must be a time such as"),
      ("roads/ 9999-12-31T23:59:00Z", "by the end of the year 9999"),
    )

    result = run_command("postpone s {operands}")
    expect result.exit_code == 2 and result.stderr.contains(complaint)
    expect run_command("postpone s roads/ 9999-12-31T23:58:59.999999Z").stdout
      .ends_with("sealed until 9999-12-31T23:59:59.999999Z\n")
  })
}

test "a tender can be postponed up to the last moment of its seal" with scenarios {
  with_roads(() => {
    result = run_script(["clock 2027-04-01T12:00:59.999999Z", until_three, "opening roads/"])
    expect printed(result) == [
      "tender roads/ now closes at 15:00:00.000000Z, and is sealed until 15:01:00.000000Z",
      "question refused, as roads/ is sealed until 15:01:00.000000Z",
    ]
  })
}

test "an open tender isn't postponed, so a price that was shown can't be undercut" with scenarios {
  with_roads(() => {
    _ = run_script(bid("ann", 41000) + ["clock 2027-04-01T12:01:00Z"])
    _ = run_script([each("# nobody looks", "opening roads/", "bob: begin\nbob: read roads/ann")])
    expect run_command("postpone s roads/ 2027-04-01T15:00:00Z") == printing(
      "postponement refused, as roads/ already opened at 2027-04-01T12:01:00.000000Z",
      exit_code: 1,
    )

    result = run_script(bid("bob", 40999) + ["clock 2027-04-01T16:00:00Z", "opening roads/"])
    expect printed(result)[3..] == [
      "opening of roads/, which closed at 12:00:00.000000Z:",
      `  stands     09:00:00.000003Z  roads/ann = "41000"  by ann`,
    ]
  })
}

test "a postponement settles nothing, and nor does a question after the old opening"
    with scenarios {
  with_roads(() => {
    result = run_script(
      last_minute_bid
        + [until_three, "eve: commit", "clock 2027-04-01T12:01:58Z"]
        + ["fay: begin", "fay: ask minute", "fay: write roads/fay 1", "wait 5s", "history"]
        + ["fay: commit"]
    )
    expect result.exit_code == 0
    expect printed(result)[4] == "eve: committed, stamped 11:59:59.999999Z"
    expect printed(result)[8..] == [
      "history of all records:",
      "  roads/ is sealed until 15:01:00.000000Z",
      "fay: committed, stamped 12:01:59.999999Z",
    ]
  })
}

test "a withdrawal that missed the old closing time counts, as a bid does" with scenarios {
  with_roads(() => {
    withdrawal: List<Text> = ["ann: begin", "ann: delete roads/ann", "ann: commit"]
    _ = run_script(bid("ann", 41000) + ["clock 2027-04-01T12:00:10Z"] + withdrawal + [until_three])
    _ = run_script(["clock 2027-04-01T15:00:00Z"] + bid("late", 1) + ["wait 1m"])
    expect printed(run_command("opening s roads/")) == [
      "opening of roads/, which closed at 15:00:00.000000Z:",
      "  withdrawn  12:00:10.000002Z  roads/ann = nothing  by ann",
    ]
  })
}
