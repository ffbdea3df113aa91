// The command line, a script's mistakes and the exit codes. The other tests of the whole program
// are in scenarios/.
import server/scenarios { CommandResult, run_command, start_command, write_file }
import ./scenarios/helpers { failure, printed, run_script, with_closing_minute, with_new_store }

test "a mistake stops the script, and keeps what was committed before it" with scenarios {
  with_closing_minute(() => {
    (line, message) = each(
      ("bob: ask hour", "expected date, minute or second"),
      ("bob: begin", "bob has already begun"),
      ("ann: commit", "ann isn't an open transaction"),
      ("clock 2027-03-01T11:00:00Z", "the clock can't go back, and already reads"),
      ("wait 9000y", "the clock can't go past the year 9999"),
    )

    result = run_script([
      "ann: begin",
      "ann: write bid 900",
      "ann: commit",
      "",
      "bob: begin",
      line,
      "bob: commit",
    ])
    expect result.exit_code == 2 and result.stderr.starts_with("bids: line 6: {message}")
    expect printed(result).last() == "bob: abandoned, as the script ended before it committed"
    expect run_script(["cy: begin", "cy: read bid"]).stdout.contains(`read bid = "900"`)
  })
}

test "a clock that would go back stops the script, and abandons its transaction" with scenarios {
  with_new_store(() => {
    _ = run_script(["clock 2027-06-01T12:01:00.000001Z"])
    result = run_script(["fay: begin", "clock 2027-06-01T12:00:00Z", "fay: commit"])
    expect result.exit_code == 2 and result.stderr.contains("back")
    expect result.stdout.lines() == [
      "fay: began  [2027-06-01T12:01:00.000001Z ..]",
      "fay: abandoned, as the script ended before it committed",
    ]
  })
}

test "a store on the system clock really waits, and no script can set its clock" with scenarios {
  with_closing_minute(() => {
    expect run_command("init real") == CommandResult {}
    expect run_command("run real", input: "clock 2999-01-01T00:00:00Z")
      == failure(2, "line 1: this store follows the system clock, which a script can't set")

    result = run_command("run real", input: "a: begin\na: ask second\nwait 1s\na: ask second\n")
    expect result.exit_code == 1 and result.stdout.contains("a: refused")
  })
}

test "a wait on a scripted clock takes no time" with scenarios {
  with_closing_minute(() => {
    start = Clock.now()
    expect run_script(["wait 30s"]) == CommandResult {}
    expect Clock.now() - start < 1s
  })
}

test "each exit code" with scenarios {
  with_closing_minute(() => {
    expect run_script(["ann: begin"]).exit_code == 1
    expect run_command("run s nothing") == failure(2, `"nothing": no such file or folder`)
    expect run_command("init s") == failure(3, "that folder already has a store")
    expect run_command("run t")
      == failure(3, "there's no store in that folder. Make one with `bids init`")

    write_file("script", "ann: begin\n")
    process = start_command("run s script")
    process.close_output()
    expect process.wait_for_exit(1m) == 4

    write_file("s/head", "")
    expect run_script([])
      == failure(3, "the store's head is damaged or lost, so the store wasn't used")
  })
}

test "a command's time and key are checked" with scenarios {
  with_closing_minute(() => {
    expect run_command("as-of s noon").stderr.contains("must be a time such as")
    expect run_command("history s 'a b'").stderr.contains("must be one word")
    expect run_command("closing s 2027-03-01T12:00:00Z").exit_code == 1
  })
}

test "a transaction whose name starts with # is a mistake, and isn't skipped" with scenarios {
  with_closing_minute(() => {
    lines: [Str] = [
      "# my bid",
      "#note: hello",
      "# ann: begin",
      "  #x\r ",
      "clock 2028-06-01T09:00:00Z",
    ]
      + ["cy: begin", "cy: write bid/#7 39000", "cy: commit"]
      + ["#7: begin", "#7: write bid/7 41000", "#7: commit", "history bid/7", ""]
    result = run_command("run s", input: lines.join("\r\n"))
    expect result.exit_code == 2
    expect result.stderr.starts_with("bids: line 9: a name can't start with #")
    expect printed(result) == [
      "cy: began  [2028-06-01T09:00:00.000000Z ..]",
      `cy: will write bid/#7 = "39000"  [2028-06-01T09:00:00.000001Z ..]`,
      "cy: committed, stamped 2028-06-01T09:00:00.000002Z",
    ]
  })
}

test "a script whose lines end with CR alone isn't taken for one comment" with scenarios {
  with_closing_minute(() => {
    result =
      run_command("run s", input: "# my bid\rdee: begin\rdee: write bid/dee 41000\rdee: commit\r")
    expect result.exit_code == 2
      and result.stdout == ""
      and result.stderr.contains("carriage return")
  })
}
