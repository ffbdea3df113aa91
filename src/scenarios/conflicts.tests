// Transactions in one script that read and write the same records.
import server/scenarios { run_command }
import ./helpers { expect_command, expect_script, failure, with_new_store }

test "a lost update and a write under a read are refused, and later runs say why" with scenarios {
  with_new_store(() => {
    script = """
      clock 2027-06-01T09:00:00Z
      ann: begin
      ann: read best
      ann: write best 900
      bob: begin
      bob: read best
      bob: write best 800
      bob: commit
      ann: commit
      wait 1.5s
      cy: begin
      cy: ask second
      cy: write note 9 "net" \\ # each
      wait 1s
      dee: begin
      dee: read note
      dee: commit
      cy: commit
      zoe: begin
      eve: begin
      """
    output = """
      ann: began  [2027-06-01T09:00:00.000000Z ..]
      ann: read best = nothing  [2027-06-01T09:00:00.000000Z ..]
      ann: will write best = "900"  [2027-06-01T09:00:00.000002Z ..]
      bob: began  [2027-06-01T09:00:00.000003Z ..]
      bob: read best = nothing  [2027-06-01T09:00:00.000003Z ..]
      bob: will write best = "800"  [2027-06-01T09:00:00.000005Z ..]
      bob: committed, stamped 2027-06-01T09:00:00.000006Z
      ann: must come before bob, which replaced best  [2027-06-01T09:00:00.000002Z .. 09:00:00.000005Z]
      ann: refused, as no moment is left for its stamp
        not before 2027-06-01T09:00:00.000007Z: it writes best, which bob wrote at 2027-06-01T09:00:00.000006Z
        not after  2027-06-01T09:00:00.000005Z: it read best before bob wrote it at 2027-06-01T09:00:00.000006Z
      cy: began  [2027-06-01T09:00:01.500008Z ..]
      cy: the second is 2027-06-01T09:00:01Z  [2027-06-01T09:00:01.500008Z .. 09:00:01.999999Z]
      cy: will write note = "9 \\"net\\" \\\\ # each"  [2027-06-01T09:00:01.500010Z .. 09:00:01.999999Z]
      dee: began  [2027-06-01T09:00:02.500011Z ..]
      dee: read note = nothing  [2027-06-01T09:00:02.500011Z ..]
      dee: committed, stamped 2027-06-01T09:00:02.500013Z
      cy: refused, as no moment is left for its stamp
        not before 2027-06-01T09:00:02.500014Z: it writes note, which dee read at 2027-06-01T09:00:02.500013Z
        not after  2027-06-01T09:00:01.999999Z: it asked for the second during 2027-06-01T09:00:01Z
      zoe: began  [2027-06-01T09:00:02.500015Z ..]
      eve: began  [2027-06-01T09:00:02.500016Z ..]
      eve: abandoned, as the script ended before it committed
      zoe: abandoned, as the script ended before it committed
      """
    expect_script(script, output, exit_code: 1)

    explanations = """
      ann: began at 2027-06-01T09:00:00.000000Z and was refused at 2027-06-01T09:00:00.000007Z
        not before 2027-06-01T09:00:00.000007Z: it writes best, which bob wrote at 2027-06-01T09:00:00.000006Z
        not after  2027-06-01T09:00:00.000005Z: it read best before bob wrote it at 2027-06-01T09:00:00.000006Z
      dee: began at 2027-06-01T09:00:02.500011Z and committed at 2027-06-01T09:00:02.500013Z, stamped 2027-06-01T09:00:02.500013Z
        not before 2027-06-01T09:00:02.500011Z: it began then
      eve: no transaction of that name has committed or been refused
      """
    expect_script("explain ann\nexplain dee\nexplain eve\n", explanations, exit_code: 0)

    expect run_command("init s") == failure(3, "that folder already has a store")
    answer = """
      best as of 2027-06-01T09:00:00.000006Z:
        2027-06-01T09:00:00.000006Z  best = "800"  by bob
      """
    expect_command("as-of s 2027-06-01T11:00:00.000006+02:00 best", answer, exit_code: 0)
  })
}
