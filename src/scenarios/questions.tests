// `as-of`, `history`, `closing` and `explain`, where there is no tender.
import server/scenarios { run_command }
import ./helpers { printed, run_script, with_closing_minute }

// Ann bids and amends in the closing minute. Bob's bid is stamped at noon exactly.
const closing_bids: [Str] = [
  "ann: begin",
  "ann: write bid/ann 900",
  "ann: commit",
  "ann: begin",
  "ann: ask minute",
  "ann: write bid/ann 850",
  "bob: begin",
  "bob: write bid/bob 800",
  "clock 2027-03-01T12:00:00Z",
  "bob: commit",
  "ann: commit",
  "ann: begin",
  "ann: delete bid/ann",
  "ann: commit",
]

test "questions about the past" with scenarios {
  with_closing_minute(() => {
    expect run_script(closing_bids).exit_code == 0
    expect printed(run_script(["as-of 2027-03-01T11:59:59Z", "as-of 2027-03-01T11:59:59Z bid/bob"]))
      == [
        "all records as of 11:59:59.000000Z:",
        `  11:59:58.000002Z  bid/ann = "900"  by ann`,
        "bid/bob as of 11:59:59.000000Z: nothing",
      ]

    expect printed(run_script(["history bid/bob", "closing 2027-03-01T12:00:00Z"])) == [
      "history of bid/bob:",
      `  12:00:00.000000Z  bid/bob = "800"  by bob`,
      "all records against closing time 12:00:00.000000Z:",
      `  in time, replaced  11:59:58.000002Z  bid/ann = "900"  by ann`,
      `  in time, stands    11:59:59.999999Z  bid/ann = "850"  by ann, committed at 12:00:00.000001Z`,
      "  late               12:00:00.000004Z  bid/ann = nothing  by ann",
      `  late               12:00:00.000000Z  bid/bob = "800"  by bob`,
    ]
  })
}

test "each kind of question shuts out a commit that would change its answer" with scenarios {
  with_closing_minute(() => {
    question = each("as-of 2027-03-01T12:00:00Z", "closing 2027-03-01T12:00:00Z", "history")
      + each("", " bid")
    result = run_script([
      "ann: begin",
      "ann: ask minute",
      "ann: write bid 900",
      "wait 5s",
      question,
      "ann: commit",
    ])
    expect result.exit_code == 1
      and result.stdout.contains("it writes bid, which was queried as of")
    expect printed(run_script(["history"])) == ["history of all records: nothing"]
  })
}

test "a question about the future is refused, and settles nothing" with scenarios {
  with_closing_minute(() => {
    result = run_script([
      each("as-of", "closing") + " 2027-03-01T12:00:00Z",
      "ann: begin",
      "ann: write bid 900",
      "ann: commit",
    ])
    expect result.exit_code == 1
    expect printed(result).first()
      == "question refused, as 12:00:00.000000Z hasn't come yet: the clock reads 11:59:58.000000Z"
    expect printed(result).last() == "ann: committed, stamped 11:59:58.000003Z"
  })
}

test "a later run explains each commit and refusal of a name" with scenarios {
  with_closing_minute(() => {
    _ = run_script(
      ["ann: begin", "ann: ask minute", "bob: begin", "bob: write rules new", "wait 5s"]
        + ["bob: commit", "ann: read rules", "ann: begin", "ann: commit"]
    )
    expect printed(run_script(["explain ann", "explain cy"])) == [
      "ann: began at 11:59:58.000000Z and was refused at 12:00:03.000005Z",
      "  it asked for the minute during 11:59Z",
      "  not before 12:00:03.000005Z: it reads rules, which bob wrote at 12:00:03.000004Z",
      "  not after  11:59:59.999999Z: it asked for the minute during 11:59Z",
      "ann: began at 12:00:03.000006Z and committed at 12:00:03.000007Z, stamped 12:00:03.000007Z",
      "  not before 12:00:03.000006Z: it began then",
      "cy: no transaction of that name has committed or been refused",
    ]
  })
}

test "each question is also a command" with scenarios {
  with_closing_minute(() => {
    _ = run_script(closing_bids + ["wait 1s"])
    (verb, operands) = each(
      ("as-of", "2027-03-01T13:00:00+01:00"),
      ("as-of", "2027-03-01T12:00:00Z bid/bob"),
      ("closing", "2027-03-01T12:00:00Z"),
      ("closing", "2027-03-01T12:00:00Z bid/ann"),
      ("history", ""),
      ("history", "bid/bob"),
      ("explain", "bob"),
    )

    result = run_command("{verb} s {operands}")
    expect result.exit_code == 0 and printed(result).size > 1
    expect result == run_script(["{verb} {operands}"])
  })
}
