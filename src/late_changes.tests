// These tests run the real main on values and deletions that are entered around closing time.
import server/scenarios { CommandResult, run_command }
import ./main

fn with_new_store(scene: fn()) {
  scenarios.run(main.main, autostart: false, () => {
    expect run_command("init s --scripted-clock") == CommandResult {}
    scene()
  })
}

fn printing(lines: Str, exit_code: Int) -> CommandResult {
  CommandResult { exit_code, stdout: "{lines}\n" }
}

test "a price that's entered after the minute that was told is refused" with scenarios {
  with_new_store(() => {
    script = """
      clock 2027-03-01T11:59:58Z
      ann: begin
      ann: ask minute
      clock 2027-03-01T15:00:00Z
      ann: write bid/ann 39999
      ann: commit
      closing 2027-03-01T12:00:00Z
      """
    output = """
      ann: began  [2027-03-01T11:59:58.000000Z ..]
      ann: the minute is 2027-03-01T11:59Z  [2027-03-01T11:59:58.000000Z .. 11:59:59.999999Z]
      ann: refused, as no moment is left for its stamp
        not before 2027-03-01T15:00:00.000000Z: it changed bid/ann then
        not after  2027-03-01T11:59:59.999999Z: it asked for the minute during 2027-03-01T11:59Z
      ann: step skipped, as the transaction was refused
      all records against closing time 2027-03-01T12:00:00.000000Z: nothing
      """
    expect run_command("run s", input: script) == printing(output, exit_code: 1)

    explanation = """
      ann: began at 2027-03-01T11:59:58.000000Z and was refused at 2027-03-01T15:00:00.000000Z
        it asked for the minute during 2027-03-01T11:59Z
        not before 2027-03-01T15:00:00.000000Z: it changed bid/ann then
        not after  2027-03-01T11:59:59.999999Z: it asked for the minute during 2027-03-01T11:59Z
      """
    expect run_command("explain s ann") == printing(explanation, exit_code: 0)
  })
}

test "a late deletion is refused if what it read was replaced before closing" with scenarios {
  with_new_store(() => {
    script = """
      clock 2027-03-02T11:00:00Z
      bob: begin
      bob: write bid/bob 40000
      bob: commit
      bob: begin
      bob: read notice
      office: begin
      office: write notice revised
      office: commit
      clock 2027-03-02T12:05:00Z
      bob: delete bid/bob
      bob: commit
      closing 2027-03-02T12:00:00Z bid/bob
      """
    output = """
      bob: began  [2027-03-02T11:00:00.000000Z ..]
      bob: will write bid/bob = "40000"  [2027-03-02T11:00:00.000001Z ..]
      bob: committed, stamped 2027-03-02T11:00:00.000002Z
      bob: began  [2027-03-02T11:00:00.000003Z ..]
      bob: read notice = nothing  [2027-03-02T11:00:00.000003Z ..]
      office: began  [2027-03-02T11:00:00.000005Z ..]
      office: will write notice = "revised"  [2027-03-02T11:00:00.000006Z ..]
      office: committed, stamped 2027-03-02T11:00:00.000007Z
      bob: must come before office, which replaced notice  [2027-03-02T11:00:00.000003Z .. 11:00:00.000006Z]
      bob: refused, as no moment is left for its stamp
        not before 2027-03-02T12:05:00.000000Z: it changed bid/bob then
        not after  2027-03-02T11:00:00.000006Z: it read notice before office wrote it at 2027-03-02T11:00:00.000007Z
      bob: step skipped, as the transaction was refused
      bid/bob against closing time 2027-03-02T12:00:00.000000Z:
        in time, stands    2027-03-02T11:00:00.000002Z  bid/bob = "40000"  by bob
      """
    expect run_command("run s", input: script) == printing(output, exit_code: 1)
  })
}
