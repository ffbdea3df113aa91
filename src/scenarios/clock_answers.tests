// How the answers from the clock decide a stamp.
import server/scenarios
import ./helpers { printed, run_script, with_closing_minute }

test "a bid that's committed after noon is stamped in the minute that it was told" with scenarios {
  with_closing_minute(() => {
    result =
      run_script(["ann: begin", "ann: ask minute", "ann: write bid 900", "wait 5s", "ann: commit"])
    expect result.exit_code == 0
    expect printed(result) == [
      "ann: began  [11:59:58.000000Z ..]",
      "ann: the minute is 11:59Z  [11:59:58.000000Z .. 11:59:59.999999Z]",
      `ann: will write bid = "900"  [11:59:58.000002Z .. 11:59:59.999999Z]`,
      "ann: committed, stamped 11:59:59.999999Z",
    ]

    expect printed(run_script(["bob: begin", "bob: read bid", "bob: abort"])) == [
      "bob: began  [12:00:03.000004Z ..]",
      `bob: read bid = "900"  [12:00:03.000004Z ..]`,
      "bob: aborted",
    ]
  })
}

test "answers that no one moment can satisfy refuse a transaction" with scenarios {
  with_closing_minute(() => {
    result =
      run_script(["ann: begin", "ann: ask second", "wait 13h", "ann: ask date", "ann: commit"])
    expect result.exit_code == 1
    expect printed(result)[2..] == [
      "ann: refused, as no moment is left for its stamp",
      "  not before 2027-03-02T00:00:00.000000Z: it asked for the date during 2027-03-02",
      "  not after  11:59:58.999999Z: it asked for the second during 11:59:58Z",
      "ann: step skipped, as the transaction was refused",
    ]
  })
}
