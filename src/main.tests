// These tests run the real main on a simulated machine.
import server/scenarios { CommandResult, run_command, start_command, write_file }
import ./scenarios/helpers { failure, printed, run_script, with_closing_minute }

test "a bid that's committed after noon is stamped in the minute that it was told" with scenarios {
  with_closing_minute(() => {
    result =
      run_script(["ann: begin", "ann: ask minute", "ann: write bid 900", "wait 5s", "ann: commit"])
    expect result.exit_code == 0
    expect printed(result) == [
      "ann: began  [11:59:58.000000Z ..]",
      "ann: the minute is 11:59Z  [11:59:58.000000Z .. 11:59:59.999999Z]",
      `ann: will write bid = "900"  [11:59:58.000002Z .. 11:59:59.999999Z]`,
      "ann: committed, stamped 11:59:59.999999Z",
    ]

    expect printed(run_script(["bob: begin", "bob: read bid", "bob: abort"])) == [
      "bob: began  [12:00:03.000004Z ..]",
      `bob: read bid = "900"  [12:00:03.000004Z ..]`,
      "bob: aborted",
    ]
  })
}

test "answers that no one moment can satisfy refuse a transaction" with scenarios {
  with_closing_minute(() => {
    result =
      run_script(["ann: begin", "ann: ask second", "wait 13h", "ann: ask date", "ann: commit"])
    expect result.exit_code == 1
    expect printed(result)[2..] == [
      "ann: refused, as no moment is left for its stamp",
      "  not before 2027-03-02T00:00:00.000000Z: it asked for the date during 2027-03-02",
      "  not after  11:59:58.999999Z: it asked for the second during 11:59:58Z",
      "ann: step skipped, as the transaction was refused",
    ]
  })
}

test "a mistake stops the script, and keeps what was committed before it" with scenarios {
  with_closing_minute(() => {
    (line, message) = each(
      ("bob: ask hour", "expected date, minute or second"),
      ("bob: begin", "bob has already begun"),
      ("ann: commit", "ann isn't an open transaction"),
      ("clock 2027-03-01T11:00:00Z", "the clock can't go back, and already reads"),
      ("wait 9000y", "the clock can't go past the year 9999"),
    )

    result = run_script([
      "ann: begin",
      "ann: write bid 900",
      "ann: commit",
      "",
      "bob: begin",
      line,
      "bob: commit",
    ])
    expect result.exit_code == 2 and result.stderr.starts_with("bids: line 6: {message}")
    expect printed(result).last() == "bob: abandoned, as the script ended before it committed"
    expect run_script(["cy: begin", "cy: read bid"]).stdout.contains(`read bid = "900"`)
  })
}

test "a store on the system clock really waits, and no script can set its clock" with scenarios {
  with_closing_minute(() => {
    expect run_command("init real") == CommandResult {}
    expect run_command("run real", input: "clock 2999-01-01T00:00:00Z")
      == failure(2, "line 1: this store follows the system clock, which a script can't set")

    result = run_command("run real", input: "a: begin\na: ask second\nwait 1s\na: ask second\n")
    expect result.exit_code == 1 and result.stdout.contains("a: refused")
  })
}

test "a wait on a scripted clock takes no time" with scenarios {
  with_closing_minute(() => {
    start = Clock.now()
    expect run_script(["wait 30s"]) == CommandResult {}
    expect Clock.now() - start < 1s
  })
}

test "each exit code" with scenarios {
  with_closing_minute(() => {
    expect run_script(["ann: begin"]).exit_code == 1
    expect run_command("run s nothing") == failure(2, `"nothing": no such file or folder`)
    expect run_command("init s") == failure(3, "that folder already has a store")
    expect run_command("run t")
      == failure(3, "there's no store in that folder. Make one with `bids init`")

    write_file("script", "ann: begin\n")
    process = start_command("run s script")
    process.close_output()
    expect process.wait_for_exit(1m) == 4

    write_file("s/head", "")
    expect run_script([])
      == failure(3, "the store's head is damaged or lost, so the store wasn't used")
  })
}

// Ann bids and amends in the closing minute. Bob's bid is stamped at noon exactly.
const tender: [Str] = [
  "ann: begin",
  "ann: write bid/ann 900",
  "ann: commit",
  "ann: begin",
  "ann: ask minute",
  "ann: write bid/ann 850",
  "bob: begin",
  "bob: write bid/bob 800",
  "clock 2027-03-01T12:00:00Z",
  "bob: commit",
  "ann: commit",
  "ann: begin",
  "ann: delete bid/ann",
  "ann: commit",
]

test "questions about the past" with scenarios {
  with_closing_minute(() => {
    expect run_script(tender).exit_code == 0
    expect printed(run_script(["as-of 2027-03-01T11:59:59Z", "as-of 2027-03-01T11:59:59Z bid/bob"]))
      == [
        "all records as of 11:59:59.000000Z:",
        `  11:59:58.000002Z  bid/ann = "900"  by ann`,
        "bid/bob as of 11:59:59.000000Z: nothing",
      ]

    expect printed(run_script(["history bid/bob", "closing 2027-03-01T12:00:00Z"])) == [
      "history of bid/bob:",
      `  12:00:00.000000Z  bid/bob = "800"  by bob`,
      "all records against closing time 12:00:00.000000Z:",
      `  in time, replaced  11:59:58.000002Z  bid/ann = "900"  by ann`,
      `  in time, stands    11:59:59.999999Z  bid/ann = "850"  by ann, committed at 12:00:00.000001Z`,
      "  late               12:00:00.000004Z  bid/ann = nothing  by ann",
      `  late               12:00:00.000000Z  bid/bob = "800"  by bob`,
    ]
  })
}

test "each kind of question shuts out a commit that would change its answer" with scenarios {
  with_closing_minute(() => {
    question = each("as-of 2027-03-01T12:00:00Z", "closing 2027-03-01T12:00:00Z", "history")
      + each("", " bid")
    result = run_script([
      "ann: begin",
      "ann: ask minute",
      "ann: write bid 900",
      "wait 5s",
      question,
      "ann: commit",
    ])
    expect result.exit_code == 1
      and result.stdout.contains("it writes bid, which was queried as of")
    expect printed(run_script(["history"])) == ["history of all records: nothing"]
  })
}

test "a question about the future is refused, and settles nothing" with scenarios {
  with_closing_minute(() => {
    result = run_script([
      each("as-of", "closing") + " 2027-03-01T12:00:00Z",
      "ann: begin",
      "ann: write bid 900",
      "ann: commit",
    ])
    expect result.exit_code == 1
    expect printed(result).first()
      == "question refused, as 12:00:00.000000Z hasn't come yet: the clock reads 11:59:58.000000Z"
    expect printed(result).last() == "ann: committed, stamped 11:59:58.000003Z"
  })
}

test "a later run explains each commit and refusal of a name" with scenarios {
  with_closing_minute(() => {
    _ = run_script(
      ["ann: begin", "ann: ask minute", "bob: begin", "bob: write rules new", "wait 5s"]
        + ["bob: commit", "ann: read rules", "ann: begin", "ann: commit"]
    )
    expect printed(run_script(["explain ann", "explain cy"])) == [
      "ann: began at 11:59:58.000000Z and was refused at 12:00:03.000005Z",
      "  it asked for the minute during 11:59Z",
      "  not before 12:00:03.000005Z: it reads rules, which bob wrote at 12:00:03.000004Z",
      "  not after  11:59:59.999999Z: it asked for the minute during 11:59Z",
      "ann: began at 12:00:03.000006Z and committed at 12:00:03.000007Z, stamped 12:00:03.000007Z",
      "  not before 12:00:03.000006Z: it began then",
      "cy: no transaction of that name has committed or been refused",
    ]
  })
}

test "each question is also a command" with scenarios {
  with_closing_minute(() => {
    _ = run_script(tender + ["wait 1s"])
    (verb, operands) = each(
      ("as-of", "2027-03-01T13:00:00+01:00"),
      ("as-of", "2027-03-01T12:00:00Z bid/bob"),
      ("closing", "2027-03-01T12:00:00Z"),
      ("closing", "2027-03-01T12:00:00Z bid/ann"),
      ("history", ""),
      ("history", "bid/bob"),
      ("explain", "bob"),
    )

    result = run_command("{verb} s {operands}")
    expect result.exit_code == 0 and printed(result).size > 1
    expect result == run_script(["{verb} {operands}"])
  })
}

test "a command's time and key are checked" with scenarios {
  with_closing_minute(() => {
    expect run_command("as-of s noon").stderr.contains("must be a time such as")
    expect run_command("history s 'a b'").stderr.contains("must be one word")
    expect run_command("closing s 2027-03-01T12:00:00Z").exit_code == 1
  })
}

const example: [u8] = embed "../examples/closing-minute.txt"

test "the README's example" with scenarios {
  with_closing_minute(() => {
    expect run_command("init demo --scripted-clock") == CommandResult {}
    result = run_command("run demo", input: example)
    expect result.exit_code == 1
    expect printed(result)[15..18] == [
      "bob: refused, as no moment is left for its stamp",
      "  not before 12:00:00.000001Z: it writes bid/bob, which was queried as of 12:00:00.000000Z",
      "  not after  11:59:59.999999Z: it asked for the minute during 11:59Z",
    ]

    expect printed(run_command("closing demo 2027-03-01T12:00:00Z bid/ann"))[1..] == [
      `  in time, stands    11:59:59.999999Z  bid/ann = "41000"  by ann, committed at 12:00:01.000000Z`,
      `  late               12:00:01.000005Z  bid/ann = "39000"  by ann`,
    ]
  })
}

test "a transaction whose name starts with # is a mistake, and isn't skipped" with scenarios {
  with_closing_minute(() => {
    lines: [Str] = [
      "# my bid",
      "#note: hello",
      "# ann: begin",
      "  #x\r ",
      "clock 2028-06-01T09:00:00Z",
    ]
      + ["cy: begin", "cy: write bid/#7 39000", "cy: commit"]
      + ["#7: begin", "#7: write bid/7 41000", "#7: commit", "history bid/7", ""]
    result = run_command("run s", input: lines.join("\r\n"))
    expect result.exit_code == 2
    expect result.stderr.starts_with("bids: line 9: a name can't start with #")
    expect printed(result) == [
      "cy: began  [2028-06-01T09:00:00.000000Z ..]",
      `cy: will write bid/#7 = "39000"  [2028-06-01T09:00:00.000001Z ..]`,
      "cy: committed, stamped 2028-06-01T09:00:00.000002Z",
    ]
  })
}

test "a script whose lines end with CR alone isn't taken for one comment" with scenarios {
  with_closing_minute(() => {
    result =
      run_command("run s", input: "# my bid\rdee: begin\rdee: write bid/dee 41000\rdee: commit\r")
    expect result.exit_code == 2
      and result.stdout == ""
      and result.stderr.contains("carriage return")
  })
}
