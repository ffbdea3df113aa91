// What reads and questions get of a tender's bids, and what they settle, until it has opened.
import server/scenarios { run_command }
import ./helpers { bid, last_minute_bid, printed, run_script, with_roads }

test "a sealed bid can only be read as one's own change, and trying conflicts with nobody"
    with scenarios {
  with_roads(() => {
    _ = run_script([bid("ann", 41000, "roads/")])
    result = run_script([
      "bob: begin",
      "bob: read roads/ann",
      "bob: read roads/bob",
      "ann: begin",
      "ann: read roads/ann",
      "ann: delete roads/ann",
      "ann: read roads/ann",
      "ann: commit",
      "bob: write roads/bob 42000",
      "bob: read roads/bob",
      "bob: commit",
    ])
    expect result.exit_code == 0
    expect printed(result) == [
      "bob: began  [09:00:00.000004Z ..]",
      "bob: read roads/ann = sealed  [09:00:00.000004Z ..]",
      "bob: read roads/bob = sealed  [09:00:00.000004Z ..]",
      "ann: began  [09:00:00.000007Z ..]",
      "ann: read roads/ann = sealed  [09:00:00.000007Z ..]",
      "ann: will delete roads/ann  [09:00:00.000009Z ..]",
      "ann: read roads/ann = nothing  [09:00:00.000009Z ..]",
      "ann: committed, stamped 09:00:00.000011Z",
      `bob: will write roads/bob = "42000"  [09:00:00.000012Z ..]`,
      `bob: read roads/bob = "42000"  [09:00:00.000012Z ..]`,
      "bob: committed, stamped 09:00:00.000014Z",
    ]
  })
}

test "whoever reads a bid once it's open can't be dated before the opening" with scenarios {
  with_roads(() => {
    _ = run_script([bid("ann", 41000, "roads/")])
    result = run_script([
      "clock 2027-03-01T12:00:59Z",
      "gus: begin",
      "gus: ask minute",
      "gus: write roads/gus 1",
      "hal: begin",
      "clock 2027-03-01T12:00:59.999999Z",
      "hal: read roads/ann",
      "hal: read roads/ann",
      "gus: read roads/gus",
      "gus: read roads/dee",
      "hal: commit",
    ])
    expect result.exit_code == 1
    expect printed(result)[4..] == [
      "hal: read roads/ann = sealed  [12:00:59.000003Z ..]",
      `hal: read roads/ann = "41000"  [12:01:00.000000Z ..]`,
      `gus: read roads/gus = "1"  [12:00:59.000002Z .. 12:00:59.999999Z]`,
      "gus: refused, as no moment is left for its stamp",
      "  not before 12:01:00.000000Z: it reads roads/dee, which was sealed until then",
      "  not after  12:00:59.999999Z: it asked for the minute during 12:00Z",
      "hal: committed, stamped 12:01:00.000003Z",
    ]

    expect printed(run_command("explain s hal")).last()
      == "  not before 12:01:00.000000Z: it reads roads/ann, which was sealed until then"
  })
}

test "a read from before the declaration can't be repeated, but still conflicts" with scenarios {
  with_roads(() => {
    result = run_script([
      "bob: begin",
      "bob: read roof/ann",
      "tender roof/ 2027-03-01T12:00:00Z",
      "bob: read roof/ann",
      "ann: begin",
      "ann: write roof/ann 900",
      "ann: commit",
      "bob: commit",
    ])
    expect printed(result)[3] == "bob: read roof/ann = sealed  [09:00:00.000001Z ..]"
    expect printed(result)[7..] == [
      "bob: must come before ann, which replaced roof/ann  [09:00:00.000001Z .. 09:00:00.000006Z]",
      "bob: committed, stamped 09:00:00.000006Z",
    ]
  })
}

test "a question about a sealed bid is refused, and settles nothing" with scenarios {
  with_roads(() => {
    question = each(
      "as-of 2027-03-01T12:00:00Z",
      "as-of 2000-01-01T00:00:00Z",
      "history",
      "closing 2027-03-01T12:00:00Z",
    )
    result = run_script(last_minute_bid + ["{question} roads/eve", "eve: commit"])
    expect result.exit_code == 1
    expect printed(result)[3..] == [
      "question refused, as roads/ is sealed until 12:01:00.000000Z",
      "eve: committed, stamped 11:59:59.999999Z",
    ]
  })
}

test "a question about a bid is answered from the very moment of the opening" with scenarios {
  with_roads(() => {
    _ = run_script([bid("ann", 41000, "roads/")])
    result = run_script([
      "clock 2027-03-01T12:00:59.999998Z",
      "as-of 2027-03-01T13:00:00Z roads/ann",
      "history roads/ann",
      "history roads/ann",
    ])
    expect printed(result) == [
      "question refused, as 13:00:00.000000Z hasn't come yet: the clock reads 12:00:59.999998Z",
      "question refused, as roads/ is sealed until 12:01:00.000000Z",
      "history of roads/ann:",
      `  09:00:00.000003Z  roads/ann = "41000"  by ann`,
    ]
  })
}

test "a question with no key names each sealed tender after its rows, even if it has none"
    with scenarios {
  with_roads(() => {
    _ = run_script([
      bid("ann", 41000, "roads/"),
      "cy: begin",
      "cy: write site/cy visited",
      "cy: commit",
    ])
    _ = run_script(["tender paths/ 2027-03-01T13:00:00Z"])
    result = run_script([
      "history",
      "as-of 2000-01-01T00:00:00Z",
      "clock 2027-03-01T12:01:00Z",
      "closing 2027-03-01T12:00:00Z",
    ])
    expect result.exit_code == 0
    expect printed(result) == [
      "history of all records:",
      `  09:00:00.000006Z  site/cy = "visited"  by cy`,
      "  paths/ is sealed until 13:01:00.000000Z",
      "  roads/ is sealed until 12:01:00.000000Z",
      "all records as of 2000-01-01T00:00:00.000000Z:",
      "  paths/ is sealed until 13:01:00.000000Z",
      "  roads/ is sealed until 12:01:00.000000Z",
      "all records against closing time 12:00:00.000000Z:",
      `  in time, stands    09:00:00.000003Z  roads/ann = "41000"  by ann`,
      `  in time, stands    09:00:00.000006Z  site/cy = "visited"  by cy`,
      "  paths/ is sealed until 13:01:00.000000Z",
    ]
  })
}

test "a question with no key settles every record but the sealed bids" with scenarios {
  with_roads(() => {
    question = each("as-of 2027-03-01T12:00:00Z", "history", "closing 2027-03-01T12:00:00Z")
    note = [
      "clock 2027-03-01T11:59:00Z",
      "fay: begin",
      "fay: ask minute",
      "fay: write note/fay called",
    ]
    lines = printed(run_script(note + last_minute_bid + [question, "eve: commit", "fay: commit"]))
    expect lines[8] == "eve: committed, stamped 11:59:59.999999Z"
    expect lines[10].contains("it writes note/fay, which was queried as of")
  })
}

test "what was left out stays unsettled after the opening, until it's asked about" with scenarios {
  with_roads(() => {
    (moment, reply) = each(
      ("12:00:10.999998Z", "eve: committed, stamped 12:00:10.999999Z"),
      ("12:00:10.999999Z", "eve: refused, as no moment is left for its stamp"),
    )

    result = run_script([
      "clock 2027-03-01T12:00:10Z",
      "eve: begin",
      "eve: ask second",
      "eve: write roads/eve 39000",
      "clock 2027-03-01T12:00:59.999999Z",
      "history",
      "as-of 2027-03-01T{moment}",
      "eve: commit",
    ])
    expect printed(result)[6] == reply
    expect run_command("history s").exit_code == 0
  })
}

test "a tender doesn't unsettle what was answered before it was declared" with scenarios {
  with_roads(() => {
    result = run_script([
      "eve: begin",
      "eve: ask second",
      "eve: write roof/eve 39000",
      "clock 2027-03-01T09:00:01Z",
      "history",
      "tender roof/ 2027-03-01T12:00:00Z",
      "history",
      "eve: commit",
    ])
    expect printed(result)[10]
      == "  not before 09:00:01.000001Z: it writes roof/eve, which was queried as of 09:00:01.000000Z"
  })
}
