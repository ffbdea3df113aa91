// Which tenders can be declared.
import server/scenarios { run_command }
import ./helpers { expect_command, printed, run_script, with_new_store, with_roads }

test "a tender is refused for the first reason that applies, and the script goes on"
    with scenarios {
  with_roads(() => {
    expect_command(
      "tender s roof/ 2027-03-01T16:00:00+02:00",
      "tender roof/ closes at 2027-03-01T14:00:00.000000Z, and is sealed until 2027-03-01T14:01:00.000000Z",
      exit_code: 0,
    )

    _ = run_script([
      "cy: begin",
      "cy: write note/cy hello",
      "cy: delete note/bob",
      "cy: write rules 1",
      "cy: commit",
    ])
    result = run_script([
      "clock 2027-03-01T13:00:00Z",
      "tender roof/ 2027-03-01T13:00:00Z",
      "tender roof/ 2027-03-01T15:00:00Z",
      "tender r 2027-03-01T15:00:00Z",
      "tender roads/north/ 2027-03-01T15:00:00Z",
      "tender note/ 2027-03-01T15:00:00Z",
      "tender note/a 2027-03-01T13:00:00.000005Z",
      "tender note/a 2027-03-01T13:00:00.000007Z",
    ])
    expect result.exit_code == 1
    expect printed(result) == [
      "tender refused, as 13:00:00.000000Z has already come",
      "tender refused, as it overlaps roof/",
      "tender refused, as it overlaps roads/",
      "tender refused, as it overlaps roads/",
      "tender refused, as note/bob has already been written",
      "tender refused, as 13:00:00.000005Z has already come",
      "tender note/a closes at 13:00:00.000007Z, and is sealed until 13:01:00.000007Z",
    ]
  })
}

test "a command's prefix and closing time are checked" with scenarios {
  with_new_store(() => {
    (operands, complaint) = each(
      ("'a b' 2027-03-01T12:00:00Z", "must be one word"),
      ("roads/ noon", "must be a time such as"),
      ("roads/ 9999-12-31T23:59:00Z", "by the end of the year 9999"),
    )

    result = run_command("tender s {operands}")
    expect result.exit_code == 2 and result.stderr.contains(complaint)
    expect run_command("tender s roads/ 9999-12-31T23:58:59.999999Z").stdout
      .ends_with("sealed until 9999-12-31T23:59:59.999999Z\n")
  })
}
