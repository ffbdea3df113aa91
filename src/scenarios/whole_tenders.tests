// Every reply of two tenders, from their declaration to their opening, over several runs.
import server/scenarios
import ./helpers { expect_command, expect_script, with_new_store }

fn bid_while_sealed() {
  script = """
    clock 2027-04-01T09:00:00Z
    tender roads/ 2027-04-01T12:00:00Z
    ann: begin
    ann: write roads/ann 41000
    ann: read roads/ann
    ann: commit
    cy: begin
    cy: write roads/cy 43000
    cy: write note/cy visited the site
    cy: commit
    bob: begin
    bob: read roads/ann
    bob: read roads/nobody
    cy: begin
    cy: delete roads/cy
    cy: commit
    ann: begin
    ann: write roads/ann 40500
    ann: commit
    bob: write roads/bob 42000
    bob: commit
    history
    as-of 2027-04-01T09:00:00.000005Z
    """
  output = """
    tender roads/ closes at 2027-04-01T12:00:00.000000Z, and is sealed until 2027-04-01T12:01:00.000000Z
    ann: began  [2027-04-01T09:00:00.000001Z ..]
    ann: will write roads/ann = "41000"  [2027-04-01T09:00:00.000002Z ..]
    ann: read roads/ann = "41000"  [2027-04-01T09:00:00.000002Z ..]
    ann: committed, stamped 2027-04-01T09:00:00.000004Z
    cy: began  [2027-04-01T09:00:00.000005Z ..]
    cy: will write roads/cy = "43000"  [2027-04-01T09:00:00.000006Z ..]
    cy: will write note/cy = "visited the site"  [2027-04-01T09:00:00.000007Z ..]
    cy: committed, stamped 2027-04-01T09:00:00.000008Z
    bob: began  [2027-04-01T09:00:00.000009Z ..]
    bob: read roads/ann = sealed  [2027-04-01T09:00:00.000009Z ..]
    bob: read roads/nobody = sealed  [2027-04-01T09:00:00.000009Z ..]
    cy: began  [2027-04-01T09:00:00.000012Z ..]
    cy: will delete roads/cy  [2027-04-01T09:00:00.000013Z ..]
    cy: committed, stamped 2027-04-01T09:00:00.000014Z
    ann: began  [2027-04-01T09:00:00.000015Z ..]
    ann: will write roads/ann = "40500"  [2027-04-01T09:00:00.000016Z ..]
    ann: committed, stamped 2027-04-01T09:00:00.000017Z
    bob: will write roads/bob = "42000"  [2027-04-01T09:00:00.000018Z ..]
    bob: committed, stamped 2027-04-01T09:00:00.000019Z
    history of all records:
      2027-04-01T09:00:00.000008Z  note/cy = "visited the site"  by cy
      roads/ is sealed until 2027-04-01T12:01:00.000000Z
    all records as of 2027-04-01T09:00:00.000005Z:
      roads/ is sealed until 2027-04-01T12:01:00.000000Z
    """
  expect_script(script, output, exit_code: 0)
}

fn bid_at_closing() {
  script = """
    clock 2027-04-01T11:59:58Z
    eve: begin
    eve: ask minute
    eve: write roads/eve 39000
    fay: begin
    fay: ask minute
    fay: write note/fay called
    clock 2027-04-01T12:00:01Z
    closing 2027-04-01T12:00:00Z
    closing 2027-04-01T12:00:00Z roads/eve
    as-of 2027-04-01T13:00:00Z roads/eve
    eve: commit
    fay: commit
    ann: begin
    ann: write roads/ann 38000
    ann: commit
    clock 2027-04-01T12:00:59.999999Z
    opening roads/
    """
  output = """
    eve: began  [2027-04-01T11:59:58.000000Z ..]
    eve: the minute is 2027-04-01T11:59Z  [2027-04-01T11:59:58.000000Z .. 11:59:59.999999Z]
    eve: will write roads/eve = "39000"  [2027-04-01T11:59:58.000002Z .. 11:59:59.999999Z]
    fay: began  [2027-04-01T11:59:58.000003Z ..]
    fay: the minute is 2027-04-01T11:59Z  [2027-04-01T11:59:58.000003Z .. 11:59:59.999999Z]
    fay: will write note/fay = "called"  [2027-04-01T11:59:58.000005Z .. 11:59:59.999999Z]
    all records against closing time 2027-04-01T12:00:00.000000Z:
      in time, stands    2027-04-01T09:00:00.000008Z  note/cy = "visited the site"  by cy
      roads/ is sealed until 2027-04-01T12:01:00.000000Z
    question refused, as roads/ is sealed until 2027-04-01T12:01:00.000000Z
    question refused, as 2027-04-01T13:00:00.000000Z hasn't come yet: the clock reads 2027-04-01T12:00:01.000002Z
    eve: committed, stamped 2027-04-01T11:59:59.999999Z
    fay: refused, as no moment is left for its stamp
      not before 2027-04-01T12:00:01.000001Z: it writes note/fay, which was queried as of 2027-04-01T12:00:01.000000Z
      not after  2027-04-01T11:59:59.999999Z: it asked for the minute during 2027-04-01T11:59Z
    ann: began  [2027-04-01T12:00:01.000005Z ..]
    ann: will write roads/ann = "38000"  [2027-04-01T12:00:01.000006Z ..]
    ann: committed, stamped 2027-04-01T12:00:01.000007Z
    question refused, as roads/ is sealed until 2027-04-01T12:01:00.000000Z
    """
  expect_script(script, output, exit_code: 1)
}

fn open_roads() {
  output = """
    opening of roads/, which closed at 2027-04-01T12:00:00.000000Z:
      stands     2027-04-01T09:00:00.000017Z  roads/ann = "40500"  by ann
      stands     2027-04-01T09:00:00.000019Z  roads/bob = "42000"  by bob
      withdrawn  2027-04-01T09:00:00.000014Z  roads/cy = nothing  by cy
      stands     2027-04-01T11:59:59.999999Z  roads/eve = "39000"  by eve, committed at 2027-04-01T12:00:01.000003Z
    """
  expect_command("opening s roads/", output, exit_code: 0)
}

fn declare_others() {
  script = """
    clock 2027-04-01T13:00:00Z
    tender roof/ 2027-04-01T13:00:00Z
    tender roof/ 2027-04-01T15:00:00Z
    tender ro 2027-04-01T15:00:00Z
    tender roads/north/ 2027-04-01T15:00:00Z
    tender note/ 2027-04-01T15:00:00Z
    opening roads
    closing 2027-04-01T12:00:00Z roads/ann
    """
  output = """
    tender refused, as 2027-04-01T13:00:00.000000Z has already come
    tender refused, as it overlaps roof/
    tender refused, as it overlaps roads/
    tender refused, as it overlaps roads/
    tender refused, as note/cy has already been written
    question refused, as there's no tender roads
    roads/ann against closing time 2027-04-01T12:00:00.000000Z:
      in time, replaced  2027-04-01T09:00:00.000004Z  roads/ann = "41000"  by ann
      in time, stands    2027-04-01T09:00:00.000017Z  roads/ann = "40500"  by ann
      late               2027-04-01T12:00:01.000007Z  roads/ann = "38000"  by ann
    """
  expect_script(script, output, exit_code: 1)
}

fn read_at_opening() {
  script = """
    clock 2027-04-01T14:00:59Z
    gus: begin
    gus: ask minute
    hal: begin
    clock 2027-04-01T14:01:00Z
    gus: read roof/dee
    gus: abort
    hal: read roof/dee
    hal: commit
    explain hal
    opening roof/
    """
  output = """
    gus: began  [2027-04-01T14:00:59.000000Z ..]
    gus: the minute is 2027-04-01T14:00Z  [2027-04-01T14:00:59.000000Z .. 14:00:59.999999Z]
    hal: began  [2027-04-01T14:00:59.000002Z ..]
    gus: refused, as no moment is left for its stamp
      not before 2027-04-01T14:01:00.000000Z: it reads roof/dee, which was sealed until then
      not after  2027-04-01T14:00:59.999999Z: it asked for the minute during 2027-04-01T14:00Z
    gus: step skipped, as the transaction was refused
    hal: read roof/dee = nothing  [2027-04-01T14:01:00.000000Z ..]
    hal: committed, stamped 2027-04-01T14:01:00.000003Z
    hal: began at 2027-04-01T14:00:59.000002Z and committed at 2027-04-01T14:01:00.000003Z, stamped 2027-04-01T14:01:00.000003Z
      not before 2027-04-01T14:01:00.000000Z: it reads roof/dee, which was sealed until then
    opening of roof/, which closed at 2027-04-01T14:00:00.000000Z: nothing
    """
  expect_script(script, output, exit_code: 1)
}

test "two tenders, from their declaration to their opening" with scenarios {
  with_new_store(() => {
    bid_while_sealed()
    expect_command(
      "history s roads/ann",
      "question refused, as roads/ is sealed until 2027-04-01T12:01:00.000000Z",
      exit_code: 1,
    )
    bid_at_closing()
    open_roads()
    expect_command(
      "tender s roof/ 2027-04-01T16:00:00+02:00",
      "tender roof/ closes at 2027-04-01T14:00:00.000000Z, and is sealed until 2027-04-01T14:01:00.000000Z",
      exit_code: 0,
    )
    declare_others()
    read_at_opening()
  })
}
