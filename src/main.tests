// These tests run the real main on a simulated machine.
import server/scenarios { CommandResult, run_command, start_command, write_file }

// Runs a scene on a machine that has the store s, whose scripted clock reads 11:59:58.
fn with_store(scene: fn()) {
  scenarios.run(main, autostart: false, () => {
    expect run_command("init s --scripted-clock") == CommandResult {}
    expect run_script(["clock 2027-03-01T11:59:58Z"]) == CommandResult {}
    scene()
  })
}

fn run_script(lines: [Str]) -> CommandResult { run_command("run s", input: lines.join("\n")) }

// The lines of the output, without the date that most tests share.
fn printed(result: CommandResult) -> List<Text> {
  result.stdout.replace("2027-03-01T", "").lines().map(line => "{line}")
}

fn failure(exit_code: Int, message: Str) -> CommandResult {
  CommandResult { exit_code, stderr: "bids: {message}\n" }
}

test "a bid that's committed after noon is stamped in the minute that it was told" with scenarios {
  with_store(() => {
    result =
      run_script(["ann: begin", "ann: ask minute", "ann: write bid 900", "wait 5s", "ann: commit"])
    expect result.exit_code == 0
    expect printed(result) == [
      "ann: began  [11:59:58.000000Z ..]",
      "ann: the minute is 11:59Z  [11:59:58.000000Z .. 11:59:59.999999Z]",
      `ann: will write bid = "900"  [11:59:58.000000Z .. 11:59:59.999999Z]`,
      "ann: committed, stamped 11:59:59.999999Z",
    ]

    expect printed(run_script(["bob: begin", "bob: read bid", "bob: abort"])) == [
      "bob: began  [12:00:03.000004Z ..]",
      `bob: read bid = "900"  [12:00:03.000004Z ..]`,
      "bob: aborted",
    ]
  })
}

test "answers that no one moment can satisfy refuse a transaction" with scenarios {
  with_store(() => {
    result =
      run_script(["ann: begin", "ann: ask second", "wait 13h", "ann: ask date", "ann: commit"])
    expect result.exit_code == 1
    expect printed(result)[2..] == [
      "ann: refused, as no moment is left for its stamp",
      "  not before 2027-03-02T00:00:00.000000Z: it asked for the date during 2027-03-02",
      "  not after  11:59:58.999999Z: it asked for the second during 11:59:58Z",
      "ann: step skipped, as the transaction was refused",
    ]
  })
}

test "a mistake stops the script, and keeps what was committed before it" with scenarios {
  with_store(() => {
    (line, message) = each(
      ("bob: ask hour", "expected date, minute or second"),
      ("bob: begin", "bob has already begun"),
      ("ann: commit", "ann isn't an open transaction"),
      ("clock 2027-03-01T11:00:00Z", "the clock can't go back, and already reads"),
      ("wait 9000y", "the clock can't go past the year 9999"),
    )

    result = run_script([
      "ann: begin",
      "ann: write bid 900",
      "ann: commit",
      "",
      "bob: begin",
      line,
      "bob: commit",
    ])
    expect result.exit_code == 2 and result.stderr.starts_with("bids: line 6: {message}")
    expect printed(result).last() == "bob: abandoned, as the script ended before it committed"
    expect run_script(["cy: begin", "cy: read bid"]).stdout.contains(`read bid = "900"`)
  })
}

test "a store on the system clock really waits, and no script can set its clock" with scenarios {
  with_store(() => {
    expect run_command("init real") == CommandResult {}
    expect run_command("run real", input: "clock 2999-01-01T00:00:00Z")
      == failure(2, "line 1: this store follows the system clock, which a script can't set")

    result = run_command("run real", input: "a: begin\na: ask second\nwait 1s\na: ask second\n")
    expect result.exit_code == 1 and result.stdout.contains("a: refused")
  })
}

test "each exit code" with scenarios {
  with_store(() => {
    expect run_script(["ann: begin"]).exit_code == 1
    expect run_command("run s nothing") == failure(2, `"nothing": no such file or folder`)
    expect run_command("init s") == failure(3, "that folder already has a store")
    expect run_command("run t")
      == failure(3, "there's no store in that folder. Make one with `bids init`")

    write_file("script", "ann: begin\n")
    process = start_command("run s script")
    process.close_output()
    expect process.wait_for_exit(1m) == 4

    write_file("s/head", "")
    expect run_script([]) == failure(3, "the store's head is damaged, so the store wasn't used")
  })
}
