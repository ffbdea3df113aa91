// Every reply of a tender that's postponed three times, over several runs.
import server/scenarios
import ./helpers { expect_command, expect_script, with_new_store }

fn postpone_while_bidding() {
  script = """
    clock 2027-05-03T09:00:00Z
    tender roads/ 2027-05-03T12:00:00Z
    tender parks/ 2027-05-03T12:00:00Z
    ann: begin
    ann: write roads/ann 41000
    ann: write parks/ann 900
    ann: commit
    bob: begin
    bob: write roads/bob 42000
    postpone roads/ 2027-05-03T15:00:00Z
    bob: read roads/ann
    bob: commit
    history
    """
  output = """
    tender roads/ closes at 2027-05-03T12:00:00.000000Z, and is sealed until 2027-05-03T12:01:00.000000Z
    tender parks/ closes at 2027-05-03T12:00:00.000000Z, and is sealed until 2027-05-03T12:01:00.000000Z
    ann: began  [2027-05-03T09:00:00.000002Z ..]
    ann: will write roads/ann = "41000"  [2027-05-03T09:00:00.000003Z ..]
    ann: will write parks/ann = "900"  [2027-05-03T09:00:00.000004Z ..]
    ann: committed, stamped 2027-05-03T09:00:00.000005Z
    bob: began  [2027-05-03T09:00:00.000006Z ..]
    bob: will write roads/bob = "42000"  [2027-05-03T09:00:00.000007Z ..]
    tender roads/ now closes at 2027-05-03T15:00:00.000000Z, and is sealed until 2027-05-03T15:01:00.000000Z
    bob: read roads/ann = sealed  [2027-05-03T09:00:00.000007Z ..]
    bob: committed, stamped 2027-05-03T09:00:00.000010Z
    history of all records:
      parks/ is sealed until 2027-05-03T12:01:00.000000Z
      roads/ is sealed until 2027-05-03T15:01:00.000000Z
    """
  expect_script(script, output, exit_code: 0)
}

fn refuse_postponements() {
  script = """
    clock 2027-05-03T10:00:00Z
    postpone road 2027-05-03T09:00:00Z
    postpone roads/ann 2027-05-04T12:00:00Z
    postpone roads/ 2027-05-03T10:00:00.000002Z
    postpone roads/ 2027-05-03T15:30:00Z
    postpone roads/ 2027-05-03T16:00:00Z
    cy: begin
    cy: abort
    history roads/ann
    """
  output = """
    postponement refused, as there's no tender road
    postponement refused, as there's no tender roads/ann
    postponement refused, as 2027-05-03T10:00:00.000002Z has already come
    postponement refused, as roads/ already closes at 2027-05-03T16:00:00.000000Z
    postponement refused, as roads/ already closes at 2027-05-03T16:00:00.000000Z
    cy: began  [2027-05-03T10:00:00.000005Z ..]
    cy: aborted
    question refused, as roads/ is sealed until 2027-05-03T16:01:00.000000Z
    """
  expect_script(script, output, exit_code: 1)
}

fn pass_old_opening() {
  script = """
    clock 2027-05-03T12:01:00Z
    opening parks/
    opening roads/
    closing 2027-05-03T12:00:00Z
    cy: begin
    cy: read roads/ann
    cy: write roads/cy 40000
    cy: commit
    """
  output = """
    opening of parks/, which closed at 2027-05-03T12:00:00.000000Z:
      stands     2027-05-03T09:00:00.000005Z  parks/ann = "900"  by ann
    question refused, as roads/ is sealed until 2027-05-03T16:01:00.000000Z
    all records against closing time 2027-05-03T12:00:00.000000Z:
      in time, stands    2027-05-03T09:00:00.000005Z  parks/ann = "900"  by ann
      roads/ is sealed until 2027-05-03T16:01:00.000000Z
    cy: began  [2027-05-03T12:01:00.000003Z ..]
    cy: read roads/ann = sealed  [2027-05-03T12:01:00.000003Z ..]
    cy: will write roads/cy = "40000"  [2027-05-03T12:01:00.000005Z ..]
    cy: committed, stamped 2027-05-03T12:01:00.000006Z
    """
  expect_script(script, output, exit_code: 1)
}

fn postpone_after_closing() {
  script = """
    clock 2027-05-03T16:00:10Z
    dee: begin
    dee: write roads/dee 39500
    dee: commit
    clock 2027-05-03T16:00:30Z
    postpone roads/ 2027-05-03T17:00:00Z
    clock 2027-05-03T16:59:59Z
    eve: begin
    eve: ask minute
    eve: write roads/eve 39000
    clock 2027-05-03T17:00:05Z
    eve: commit
    ann: begin
    ann: write roads/ann 38000
    ann: commit
    fay: begin
    clock 2027-05-03T17:01:00Z
    opening roads/
    fay: read roads/bob
    fay: abort
    """
  output = """
    dee: began  [2027-05-03T16:00:10.000000Z ..]
    dee: will write roads/dee = "39500"  [2027-05-03T16:00:10.000001Z ..]
    dee: committed, stamped 2027-05-03T16:00:10.000002Z
    tender roads/ now closes at 2027-05-03T17:00:00.000000Z, and is sealed until 2027-05-03T17:01:00.000000Z
    eve: began  [2027-05-03T16:59:59.000000Z ..]
    eve: the minute is 2027-05-03T16:59Z  [2027-05-03T16:59:59.000000Z .. 16:59:59.999999Z]
    eve: will write roads/eve = "39000"  [2027-05-03T16:59:59.000002Z .. 16:59:59.999999Z]
    eve: committed, stamped 2027-05-03T16:59:59.999999Z
    ann: began  [2027-05-03T17:00:05.000001Z ..]
    ann: will write roads/ann = "38000"  [2027-05-03T17:00:05.000002Z ..]
    ann: committed, stamped 2027-05-03T17:00:05.000003Z
    fay: began  [2027-05-03T17:00:05.000004Z ..]
    opening of roads/, which closed at 2027-05-03T17:00:00.000000Z:
      stands     2027-05-03T09:00:00.000005Z  roads/ann = "41000"  by ann
      stands     2027-05-03T09:00:00.000010Z  roads/bob = "42000"  by bob
      stands     2027-05-03T12:01:00.000006Z  roads/cy = "40000"  by cy
      stands     2027-05-03T16:00:10.000002Z  roads/dee = "39500"  by dee
      stands     2027-05-03T16:59:59.999999Z  roads/eve = "39000"  by eve, committed at 2027-05-03T17:00:05.000000Z
      postponed  2027-05-03T09:00:00.000008Z  from 2027-05-03T12:00:00.000000Z to 2027-05-03T15:00:00.000000Z
      postponed  2027-05-03T09:00:00.000012Z  from 2027-05-03T15:00:00.000000Z to 2027-05-03T16:00:00.000000Z
      postponed  2027-05-03T16:00:30.000000Z  from 2027-05-03T16:00:00.000000Z to 2027-05-03T17:00:00.000000Z, after it had closed
    fay: read roads/bob = "42000"  [2027-05-03T17:01:00.000000Z ..]
    fay: aborted
    """
  expect_script(script, output, exit_code: 0)
}

test "a tender that's postponed three times, from its declaration to its opening" with scenarios {
  with_new_store(() => {
    postpone_while_bidding()
    expect_command(
      "postpone s roads/ 2027-05-03T18:00:00+02:00",
      "tender roads/ now closes at 2027-05-03T16:00:00.000000Z, and is sealed until 2027-05-03T16:01:00.000000Z",
      exit_code: 0,
    )
    refuse_postponements()
    pass_old_opening()
    postpone_after_closing()
  })
}
