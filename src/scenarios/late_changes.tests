// These tests run the real main on values and deletions that are entered around closing time.
import server/scenarios { run_command }
import ./helpers { expect_command, expect_script, with_new_store }

test "a price that's entered after the minute that was told is refused" with scenarios {
  with_new_store(() => {
    script = """
      clock 2027-03-01T11:59:58Z
      ann: begin
      ann: ask minute
      clock 2027-03-01T15:00:00Z
      ann: write bid/ann 39999
      ann: commit
      closing 2027-03-01T12:00:00Z
      """
    output = """
      ann: began  [2027-03-01T11:59:58.000000Z ..]
      ann: the minute is 2027-03-01T11:59Z  [2027-03-01T11:59:58.000000Z .. 11:59:59.999999Z]
      ann: refused, as no moment is left for its stamp
        not before 2027-03-01T15:00:00.000000Z: it changed bid/ann then
        not after  2027-03-01T11:59:59.999999Z: it asked for the minute during 2027-03-01T11:59Z
      ann: step skipped, as the transaction was refused
      all records against closing time 2027-03-01T12:00:00.000000Z: nothing
      """
    expect_script(script, output, exit_code: 1)

    explanation = """
      ann: began at 2027-03-01T11:59:58.000000Z and was refused at 2027-03-01T15:00:00.000000Z
        it asked for the minute during 2027-03-01T11:59Z
        not before 2027-03-01T15:00:00.000000Z: it changed bid/ann then
        not after  2027-03-01T11:59:59.999999Z: it asked for the minute during 2027-03-01T11:59Z
      """
    expect_command("explain s ann", explanation, exit_code: 0)
  })
}

test "a late deletion is refused if what it read was replaced before closing" with scenarios {
  with_new_store(() => {
    script = """
      clock 2027-03-02T11:00:00Z
      bob: begin
      bob: write bid/bob 40000
      bob: commit
      bob: begin
      bob: read notice
      office: begin
      office: write notice revised
      office: commit
      clock 2027-03-02T12:05:00Z
      bob: delete bid/bob
      bob: commit
      closing 2027-03-02T12:00:00Z bid/bob
      """
    output = """
      bob: began  [2027-03-02T11:00:00.000000Z ..]
      bob: will write bid/bob = "40000"  [2027-03-02T11:00:00.000001Z ..]
      bob: committed, stamped 2027-03-02T11:00:00.000002Z
      bob: began  [2027-03-02T11:00:00.000003Z ..]
      bob: read notice = nothing  [2027-03-02T11:00:00.000003Z ..]
      office: began  [2027-03-02T11:00:00.000005Z ..]
      office: will write notice = "revised"  [2027-03-02T11:00:00.000006Z ..]
      office: committed, stamped 2027-03-02T11:00:00.000007Z
      bob: must come before office, which replaced notice  [2027-03-02T11:00:00.000003Z .. 11:00:00.000006Z]
      bob: refused, as no moment is left for its stamp
        not before 2027-03-02T12:05:00.000000Z: it changed bid/bob then
        not after  2027-03-02T11:00:00.000006Z: it read notice before office wrote it at 2027-03-02T11:00:00.000007Z
      bob: step skipped, as the transaction was refused
      bid/bob against closing time 2027-03-02T12:00:00.000000Z:
        in time, stands    2027-03-02T11:00:00.000002Z  bid/bob = "40000"  by bob
      """
    expect_script(script, output, exit_code: 1)
  })
}

test "a price in the last microsecond may be committed later, and one in the next is refused"
    with scenarios {
  with_new_store(() => {
    script = """
      clock 2027-03-03T11:59:58Z
      cy: begin
      cy: ask minute
      dee: begin
      dee: ask minute
      clock 2027-03-03T11:59:59.999999Z
      cy: write bid/cy 500
      dee: write bid/dee 600
      clock 2027-03-03T12:00:01Z
      cy: commit
      dee: commit
      closing 2027-03-03T12:00:00Z bid/cy
      explain cy
      """
    output = """
      cy: began  [2027-03-03T11:59:58.000000Z ..]
      cy: the minute is 2027-03-03T11:59Z  [2027-03-03T11:59:58.000000Z .. 11:59:59.999999Z]
      dee: began  [2027-03-03T11:59:58.000002Z ..]
      dee: the minute is 2027-03-03T11:59Z  [2027-03-03T11:59:58.000002Z .. 11:59:59.999999Z]
      cy: will write bid/cy = "500"  [2027-03-03T11:59:59.999999Z .. 11:59:59.999999Z]
      dee: refused, as no moment is left for its stamp
        not before 2027-03-03T12:00:00.000000Z: it changed bid/dee then
        not after  2027-03-03T11:59:59.999999Z: it asked for the minute during 2027-03-03T11:59Z
      cy: committed, stamped 2027-03-03T11:59:59.999999Z
      dee: step skipped, as the transaction was refused
      bid/cy against closing time 2027-03-03T12:00:00.000000Z:
        in time, stands    2027-03-03T11:59:59.999999Z  bid/cy = "500"  by cy, committed at 2027-03-03T12:00:01.000000Z
      cy: began at 2027-03-03T11:59:58.000000Z and committed at 2027-03-03T12:00:01.000000Z, stamped 2027-03-03T11:59:59.999999Z
        it asked for the minute during 2027-03-03T11:59Z
        not before 2027-03-03T11:59:59.999999Z: it changed bid/cy then
        not after  2027-03-03T11:59:59.999999Z: it asked for the minute during 2027-03-03T11:59Z
      """
    expect_script(script, output, exit_code: 1)
  })
}

test "entering the same price again after closing refuses the whole transaction" with scenarios {
  with_new_store(() => {
    script = """
      clock 2027-03-04T11:59:58Z
      eve: begin
      eve: ask minute
      eve: write bid/eve 700
      eve: write bond/eve 70
      clock 2027-03-04T12:00:00.5Z
      eve: write bid/eve 700
      eve: commit
      history bond/eve
      """
    output = """
      eve: began  [2027-03-04T11:59:58.000000Z ..]
      eve: the minute is 2027-03-04T11:59Z  [2027-03-04T11:59:58.000000Z .. 11:59:59.999999Z]
      eve: will write bid/eve = "700"  [2027-03-04T11:59:58.000002Z .. 11:59:59.999999Z]
      eve: will write bond/eve = "70"  [2027-03-04T11:59:58.000003Z .. 11:59:59.999999Z]
      eve: refused, as no moment is left for its stamp
        not before 2027-03-04T12:00:00.500000Z: it changed bid/eve then
        not after  2027-03-04T11:59:59.999999Z: it asked for the minute during 2027-03-04T11:59Z
      eve: step skipped, as the transaction was refused
      history of bond/eve: nothing
      """
    expect_script(script, output, exit_code: 1)
  })
}

test "a late read narrows nothing, and a late price that has a moment left is listed as late"
    with scenarios {
  with_new_store(() => {
    notice = "office: begin\noffice: write notice revised\noffice: commit\n"
    expect run_command("run s", input: notice).exit_code == 0

    script = """
      clock 2027-03-05T11:59:58Z
      fay: begin
      fay: ask minute
      gus: begin
      gus: ask date
      clock 2027-03-05T12:00:05Z
      fay: read notice
      fay: commit
      history bid/gus
      gus: write bid/gus 800
      gus: commit
      closing 2027-03-05T12:00:00Z bid/gus
      explain gus
      """
    output = """
      fay: began  [2027-03-05T11:59:58.000000Z ..]
      fay: the minute is 2027-03-05T11:59Z  [2027-03-05T11:59:58.000000Z .. 11:59:59.999999Z]
      gus: began  [2027-03-05T11:59:58.000002Z ..]
      gus: the date is 2027-03-05  [2027-03-05T11:59:58.000002Z .. 23:59:59.999999Z]
      fay: read notice = "revised"  [2027-03-05T11:59:58.000000Z .. 11:59:59.999999Z]
      fay: committed, stamped 2027-03-05T11:59:59.999999Z
      history of bid/gus: nothing
      gus: will write bid/gus = "800"  [2027-03-05T12:00:05.000003Z .. 23:59:59.999999Z]
      gus: committed, stamped 2027-03-05T12:00:05.000004Z
      bid/gus against closing time 2027-03-05T12:00:00.000000Z:
        late               2027-03-05T12:00:05.000004Z  bid/gus = "800"  by gus
      gus: began at 2027-03-05T11:59:58.000002Z and committed at 2027-03-05T12:00:05.000004Z, stamped 2027-03-05T12:00:05.000004Z
        it asked for the date during 2027-03-05
        not before 2027-03-05T12:00:05.000003Z: it changed bid/gus then
        not after  2027-03-05T23:59:59.999999Z: it asked for the date during 2027-03-05
      """
    expect_script(script, output, exit_code: 0)
  })
}

test "a question that's later than the change is still the reason for a refusal" with scenarios {
  with_new_store(() => {
    script = """
      clock 2027-03-06T11:59:58Z
      hal: begin
      hal: write bid/hal 900
      clock 2027-03-06T11:59:59Z
      hal: ask minute
      clock 2027-03-06T12:00:01Z
      as-of 2027-03-06T12:00:00Z bid/hal
      hal: commit
      """
    output = """
      hal: began  [2027-03-06T11:59:58.000000Z ..]
      hal: will write bid/hal = "900"  [2027-03-06T11:59:58.000001Z ..]
      hal: the minute is 2027-03-06T11:59Z  [2027-03-06T11:59:58.000001Z .. 11:59:59.999999Z]
      bid/hal as of 2027-03-06T12:00:00.000000Z: nothing
      hal: refused, as no moment is left for its stamp
        not before 2027-03-06T12:00:00.000001Z: it writes bid/hal, which was queried as of 2027-03-06T12:00:00.000000Z
        not after  2027-03-06T11:59:59.999999Z: it asked for the minute during 2027-03-06T11:59Z
      """
    expect_script(script, output, exit_code: 1)
  })
}
