// These tests run the real main on transactions that come to commit long after their last moment.
import server/scenarios { run_command }
import ./helpers { expect_command, expect_script, with_new_store }

test "a price that's chosen three hours after closing is refused" with scenarios {
  with_new_store(() => {
    script = """
      clock 2027-04-01T11:59:00Z
      bob: begin
      bob: write bid/bob 40000
      bob: commit
      ann-high: begin
      ann-high: ask minute
      ann-high: write bid/ann 39999
      ann-low: begin
      ann-low: ask minute
      ann-low: write bid/ann 35000
      clock 2027-04-01T15:00:00Z
      ann: begin
      ann: read bid/bob
      ann: abort
      ann-low: abort
      ann-high: commit
      closing 2027-04-01T12:00:00Z
      """
    output = """
      bob: began  [2027-04-01T11:59:00.000000Z ..]
      bob: will write bid/bob = "40000"  [2027-04-01T11:59:00.000001Z ..]
      bob: committed, stamped 2027-04-01T11:59:00.000002Z
      ann-high: began  [2027-04-01T11:59:00.000003Z ..]
      ann-high: the minute is 2027-04-01T11:59Z  [2027-04-01T11:59:00.000003Z .. 11:59:59.999999Z]
      ann-high: will write bid/ann = "39999"  [2027-04-01T11:59:00.000005Z .. 11:59:59.999999Z]
      ann-low: began  [2027-04-01T11:59:00.000006Z ..]
      ann-low: the minute is 2027-04-01T11:59Z  [2027-04-01T11:59:00.000006Z .. 11:59:59.999999Z]
      ann-low: will write bid/ann = "35000"  [2027-04-01T11:59:00.000008Z .. 11:59:59.999999Z]
      ann: began  [2027-04-01T15:00:00.000000Z ..]
      ann: read bid/bob = "40000"  [2027-04-01T15:00:00.000000Z ..]
      ann: aborted
      ann-low: aborted
      ann-high: refused, as no moment is left for its stamp
        not before 2027-04-01T14:59:00.000004Z: it came to commit at 2027-04-01T15:00:00.000004Z, and may be dated back a minute at most
        not after  2027-04-01T11:59:59.999999Z: it asked for the minute during 2027-04-01T11:59Z
      all records against closing time 2027-04-01T12:00:00.000000Z:
        in time, stands    2027-04-01T11:59:00.000002Z  bid/bob = "40000"  by bob
      """
    expect_script(script, output, exit_code: 1)

    explanation = """
      ann-high: began at 2027-04-01T11:59:00.000003Z and was refused at 2027-04-01T15:00:00.000004Z
        it asked for the minute during 2027-04-01T11:59Z
        not before 2027-04-01T14:59:00.000004Z: it came to commit at 2027-04-01T15:00:00.000004Z, and may be dated back a minute at most
        not after  2027-04-01T11:59:59.999999Z: it asked for the minute during 2027-04-01T11:59Z
      """
    expect_command("explain s ann-high", explanation, exit_code: 0)
  })
}

test "a commit may be dated back exactly a minute, and not a microsecond more" with scenarios {
  with_new_store(() => {
    bid = "clock 2027-04-01T11:59:00Z\nbob: begin\nbob: write bid/bob 40000\nbob: commit\n"
    expect run_command("run s", input: bid).exit_code == 0

    script = """
      clock 2027-04-02T11:59:58Z
      cy: begin
      cy: ask minute
      cy: write bid/cy 500
      bob: begin
      bob: ask minute
      bob: delete bid/bob
      clock 2027-04-02T12:00:59.999999Z
      cy: commit
      bob: commit
      closing 2027-04-02T12:00:00Z
      explain cy
      """
    output = """
      cy: began  [2027-04-02T11:59:58.000000Z ..]
      cy: the minute is 2027-04-02T11:59Z  [2027-04-02T11:59:58.000000Z .. 11:59:59.999999Z]
      cy: will write bid/cy = "500"  [2027-04-02T11:59:58.000002Z .. 11:59:59.999999Z]
      bob: began  [2027-04-02T11:59:58.000003Z ..]
      bob: the minute is 2027-04-02T11:59Z  [2027-04-02T11:59:58.000003Z .. 11:59:59.999999Z]
      bob: will delete bid/bob  [2027-04-02T11:59:58.000005Z .. 11:59:59.999999Z]
      cy: committed, stamped 2027-04-02T11:59:59.999999Z
      bob: refused, as no moment is left for its stamp
        not before 2027-04-02T12:00:00.000000Z: it came to commit at 2027-04-02T12:01:00.000000Z, and may be dated back a minute at most
        not after  2027-04-02T11:59:59.999999Z: it asked for the minute during 2027-04-02T11:59Z
      all records against closing time 2027-04-02T12:00:00.000000Z:
        in time, stands    2027-04-01T11:59:00.000002Z  bid/bob = "40000"  by bob
        in time, stands    2027-04-02T11:59:59.999999Z  bid/cy = "500"  by cy, committed at 2027-04-02T12:00:59.999999Z
      cy: began at 2027-04-02T11:59:58.000000Z and committed at 2027-04-02T12:00:59.999999Z, stamped 2027-04-02T11:59:59.999999Z
        it asked for the minute during 2027-04-02T11:59Z
        not before 2027-04-02T11:59:58.000002Z: it changed bid/cy then
        not after  2027-04-02T11:59:59.999999Z: it asked for the minute during 2027-04-02T11:59Z
      """
    expect_script(script, output, exit_code: 1)
  })
}

test "the minute also limits a conflict, and nothing is refused before its commit" with scenarios {
  with_new_store(() => {
    script = """
      clock 2027-04-03T11:00:00Z
      dee: begin
      dee: read notice
      dee: write bid/dee 600
      office: begin
      office: write notice revised
      office: commit
      clock 2027-04-03T11:05:00Z
      dee: ask date
      dee: commit
      history bid/dee
      """
    output = """
      dee: began  [2027-04-03T11:00:00.000000Z ..]
      dee: read notice = nothing  [2027-04-03T11:00:00.000000Z ..]
      dee: will write bid/dee = "600"  [2027-04-03T11:00:00.000002Z ..]
      office: began  [2027-04-03T11:00:00.000003Z ..]
      office: will write notice = "revised"  [2027-04-03T11:00:00.000004Z ..]
      office: committed, stamped 2027-04-03T11:00:00.000005Z
      dee: must come before office, which replaced notice  [2027-04-03T11:00:00.000002Z .. 11:00:00.000004Z]
      dee: the date is 2027-04-03  [2027-04-03T11:00:00.000002Z .. 11:00:00.000004Z]
      dee: refused, as no moment is left for its stamp
        not before 2027-04-03T11:04:00.000001Z: it came to commit at 2027-04-03T11:05:00.000001Z, and may be dated back a minute at most
        not after  2027-04-03T11:00:00.000004Z: it read notice before office wrote it at 2027-04-03T11:00:00.000005Z
      history of bid/dee: nothing
      """
    expect_script(script, output, exit_code: 1)
  })
}

test "a reader has no limit, and other commits and refusals keep their reasons" with scenarios {
  with_new_store(() => {
    notice = "office: begin\noffice: write notice revised\noffice: commit\n"
    expect run_command("run s", input: notice).exit_code == 0

    script = """
      clock 2027-04-04T11:59:58Z
      eve: begin
      eve: ask minute
      eve: read notice
      fay: begin
      fay: write bid/fay 700
      gus: begin
      gus: ask minute
      gus: write bid/gus 800
      clock 2027-04-04T15:00:00Z
      as-of 2027-04-04T12:00:00Z bid/gus
      eve: commit
      fay: commit
      gus: commit
      explain fay
      """
    output = """
      eve: began  [2027-04-04T11:59:58.000000Z ..]
      eve: the minute is 2027-04-04T11:59Z  [2027-04-04T11:59:58.000000Z .. 11:59:59.999999Z]
      eve: read notice = "revised"  [2027-04-04T11:59:58.000000Z .. 11:59:59.999999Z]
      fay: began  [2027-04-04T11:59:58.000003Z ..]
      fay: will write bid/fay = "700"  [2027-04-04T11:59:58.000004Z ..]
      gus: began  [2027-04-04T11:59:58.000005Z ..]
      gus: the minute is 2027-04-04T11:59Z  [2027-04-04T11:59:58.000005Z .. 11:59:59.999999Z]
      gus: will write bid/gus = "800"  [2027-04-04T11:59:58.000007Z .. 11:59:59.999999Z]
      bid/gus as of 2027-04-04T12:00:00.000000Z: nothing
      eve: committed, stamped 2027-04-04T11:59:59.999999Z
      fay: committed, stamped 2027-04-04T15:00:00.000002Z
      gus: refused, as no moment is left for its stamp
        not before 2027-04-04T12:00:00.000001Z: it writes bid/gus, which was queried as of 2027-04-04T12:00:00.000000Z
        not after  2027-04-04T11:59:59.999999Z: it asked for the minute during 2027-04-04T11:59Z
      fay: began at 2027-04-04T11:59:58.000003Z and committed at 2027-04-04T15:00:00.000002Z, stamped 2027-04-04T15:00:00.000002Z
        not before 2027-04-04T11:59:58.000004Z: it changed bid/fay then
      """
    expect_script(script, output, exit_code: 1)
  })
}
