// Which postponements are allowed, and what they change.
import server/scenarios { run_command }
import ./helpers {
  bid, expect_command, expect_script, last_minute_bid, printed, run_script, with_new_store,
  with_roads,
}

const until_three = "postpone roads/ 2027-03-01T15:00:00Z"

test "the help lists the command, whose prefix and closing time are checked" with scenarios {
  with_roads(() => {
    expect run_command("--help").stdout.contains("postpone STORE PREFIX TIME")
    (operands, complaint) = each(
      ("'a b' 2027-03-01T15:00:00Z", "must be one word"),
      ("roads/ later", "must be a time such as"),
      ("roads/ 9999-12-31T23:59:00Z", "by the end of the year 9999"),
    )

    result = run_command("postpone s {operands}")
    expect result.exit_code == 2 and result.stderr.contains(complaint)
    expect run_command("tender s far/ 9999-12-01T12:00:00Z").exit_code == 0
    expect run_command("postpone s far/ 9999-12-31T23:58:59.999999Z").stdout
      .ends_with("sealed until 9999-12-31T23:59:59.999999Z\n")
  })
}

test "a tender can be postponed up to the last moment of its seal" with scenarios {
  with_roads(() => {
    result = run_script(["clock 2027-03-01T12:00:59.999999Z", until_three, "opening roads/"])
    expect printed(result) == [
      "tender roads/ now closes at 15:00:00.000000Z, and is sealed until 15:01:00.000000Z",
      "question refused, as roads/ is sealed until 15:01:00.000000Z",
    ]
  })
}

test "an open tender isn't postponed, so a price that was shown can't be undercut" with scenarios {
  with_roads(() => {
    _ = run_script([bid("ann", 41000, "roads/"), "clock 2027-03-01T12:01:00Z"])
    _ = run_script([each("# nobody looks", "opening roads/", "bob: begin\nbob: read roads/ann")])
    expect_command(
      "postpone s roads/ 2027-03-01T15:00:00Z",
      "postponement refused, as roads/ already opened at 2027-03-01T12:01:00.000000Z",
      exit_code: 1,
    )

    result =
      run_script([bid("bob", 40999, "roads/"), "clock 2027-03-01T16:00:00Z", "opening roads/"])
    expect printed(result)[3..] == [
      "opening of roads/, which closed at 12:00:00.000000Z:",
      `  stands     09:00:00.000003Z  roads/ann = "41000"  by ann`,
    ]
  })
}

test "a postponement settles nothing, and nor does a question after the old opening"
    with scenarios {
  with_roads(() => {
    result = run_script(
      last_minute_bid
        + [until_three, "eve: commit", "clock 2027-03-01T12:01:58Z"]
        + ["fay: begin", "fay: ask minute", "fay: write roads/fay 1", "wait 5s", "history"]
        + ["fay: commit"]
    )
    expect result.exit_code == 0
    expect printed(result)[4] == "eve: committed, stamped 11:59:59.999999Z"
    expect printed(result)[8..] == [
      "history of all records:",
      "  roads/ is sealed until 15:01:00.000000Z",
      "fay: committed, stamped 12:01:59.999999Z",
    ]
  })
}

test "a withdrawal that missed the old closing time counts, as a bid does" with scenarios {
  with_roads(() => {
    withdrawal: List<Text> = ["ann: begin", "ann: delete roads/ann", "ann: commit"]
    _ = run_script(
      [bid("ann", 41000, "roads/"), "clock 2027-03-01T12:00:10Z"] + withdrawal + [until_three]
    )
    _ = run_script(["clock 2027-03-01T15:00:00Z", bid("late", 1, "roads/"), "wait 1m"])
    expect printed(run_command("opening s roads/")) == [
      "opening of roads/, which closed at 15:00:00.000000Z:",
      "  withdrawn  12:00:10.000002Z  roads/ann = nothing  by ann",
      "  postponed  12:00:10.000003Z  from 12:00:00.000000Z to 15:00:00.000000Z, after it had closed",
    ]
  })
}

test "a postponement may be by 180 days and no more, though a tender may close at any time"
    with scenarios {
  with_new_store(() => {
    expect run_command("tender s q/ 2027-05-03T11:00:00Z").exit_code == 0
    script = """
      clock 2027-05-03T13:00:00Z
      postpone q/ 2072-05-03T15:00:00Z
      tender docks/ 2027-06-01T12:00:00Z
      postpone docks/ 2072-06-01T15:00:00Z
      postpone docks/ 2027-11-28T12:00:00.000001Z
      postpone docks/ 2027-11-28T12:00:00Z
      postpone docks/ 2028-05-26T12:00:00Z
      tender far/ 2072-05-03T12:00:00Z
      clock 2028-05-26T12:01:00Z
      opening docks/
      """
    output = """
      postponement refused, as q/ already opened at 2027-05-03T11:01:00.000000Z
      tender docks/ closes at 2027-06-01T12:00:00.000000Z, and is sealed until 2027-06-01T12:01:00.000000Z
      postponement refused, as 2072-06-01T15:00:00.000000Z is more than 180 days after 2027-06-01T12:00:00.000000Z
      postponement refused, as 2027-11-28T12:00:00.000001Z is more than 180 days after 2027-06-01T12:00:00.000000Z
      tender docks/ now closes at 2027-11-28T12:00:00.000000Z, and is sealed until 2027-11-28T12:01:00.000000Z
      tender docks/ now closes at 2028-05-26T12:00:00.000000Z, and is sealed until 2028-05-26T12:01:00.000000Z
      tender far/ closes at 2072-05-03T12:00:00.000000Z, and is sealed until 2072-05-03T12:01:00.000000Z
      opening of docks/, which closed at 2028-05-26T12:00:00.000000Z:
        postponed  2027-05-03T13:00:00.000004Z  from 2027-06-01T12:00:00.000000Z to 2027-11-28T12:00:00.000000Z
        postponed  2027-05-03T13:00:00.000005Z  from 2027-11-28T12:00:00.000000Z to 2028-05-26T12:00:00.000000Z
      """
    expect_script(script, output, exit_code: 1)
  })
}

test "a postponement that would open after the year 9999 is a script's mistake" with scenarios {
  with_new_store(() => {
    script = """
      tender docks/ 2027-06-01T12:00:00Z
      postpone docks/ 9999-12-31T23:59:30Z
      opening docks/
      """
    result = run_command("run s", input: script)
    expect result.exit_code == 2 and result.stderr.contains("9999")
    expect result.stdout
      == "tender docks/ closes at 2027-06-01T12:00:00.000000Z, and is sealed until 2027-06-01T12:01:00.000000Z\n"
  })
}
