// What README.md shows.
import server/scenarios { move_clock, run_command }
import ./helpers {
  bid, expect_script, printed, run_script, with_new_store, with_roads, with_system_clock,
}

const readme: [u8] = embed "../../README.md"
const sealed_tender: [u8] = embed "../../examples/sealed-tender.txt"
const closing_minute: [u8] = embed "../../examples/closing-minute.txt"

// Whether the text is one of README.md's indented blocks, with no line more or less.
fn is_shown(text: Str) -> Bool {
  block = text.lines().map(line => if line.is_empty() { "" } else { "    {line}" }).join("\n")
  readme.contains("\n\n{block}\n\n")
}

test "the sealed tender runs as shown" with scenarios {
  with_new_store(() => {
    result = run_command("run s", input: sealed_tender)
    expect result.exit_code == 0
    expect is_shown(sealed_tender.utf8_lossy()) and is_shown(result.stdout)
    expect printed(result)[11] == "bob: read roads/ann = sealed  [11:59:58.000000Z ..]"
    expect printed(result)[14..] == [
      "all records against closing time 12:00:00.000000Z:",
      "  roads/ is sealed until 12:01:00.000000Z",
      "bob: committed, stamped 11:59:59.999999Z",
      "opening of roads/, which closed at 12:00:00.000000Z:",
      `  stands     09:00:00.000003Z  roads/ann = "41000"  by ann`,
      `  stands     11:59:59.999999Z  roads/bob = "42000"  by bob, committed at 12:00:01.000001Z`,
      "  withdrawn  09:00:00.000009Z  roads/cy = nothing  by cy",
    ]
  })
}

test "a tender on the system clock is sealed at first, and open 70 seconds later" with scenarios {
  with_system_clock(() => {
    expect run_command("tender s parks/ {Clock.now() + 10s}").exit_code == 0
    expect run_script([bid("ann", 900, "parks/")]).exit_code == 0
    expect run_command("opening s parks/").exit_code == 1

    move_clock(70s)
    record = run_command("opening s parks/")
    expect record.exit_code == 0 and record.stdout.lines()[1].starts_with("  stands")
  })
}

test "the closing minute runs as shown" with scenarios {
  with_new_store(() => {
    result = run_command("run s", input: closing_minute)
    expect result.exit_code == 1 and is_shown(result.stdout)
    expect printed(result)[15..18] == [
      "bob: refused, as no moment is left for its stamp",
      "  not before 12:00:00.000001Z: it writes bid/bob, which was queried as of 12:00:00.000000Z",
      "  not after  11:59:59.999999Z: it asked for the minute during 11:59Z",
    ]

    listing = run_command("closing s 2027-03-01T12:00:00Z bid/ann")
    expect listing.exit_code == 0 and is_shown(listing.stdout)
    expect printed(listing)[1..] == [
      `  in time, stands    11:59:59.999999Z  bid/ann = "41000"  by ann, committed at 12:00:01.000000Z`,
      `  late               12:00:01.000005Z  bid/ann = "39000"  by ann`,
    ]
  })
}

test "a bidder who asks for the second after entering a price may commit after closing"
    with scenarios {
  with_roads(() => {
    entry: List<Text> = ["clock 2027-03-01T11:59:58Z", "ann: begin", "ann: write roads/ann 900"]
    _ = run_script(entry + ["ann: ask second", "wait 60s", "ann: commit", "wait 2s"])
    expect printed(run_command("opening s roads/"))[1].starts_with("  stands     11:59:58.999999Z")
  })
}

// Bob has no interval that ends before closing, the amendment commits second, Cy also writes an
// unsealed record, and Dee misspells the prefix twice.
test "the ways in which a timely bid can miss its tender" with scenarios {
  with_new_store(() => {
    _ = run_script([
      "clock 2027-06-01T09:00:00.000004Z",
      "bob: begin",
      "bob: write best 800",
      "bob: commit",
    ])
    script = """
      clock 2027-06-01T11:59:10Z
      tender lot1 2027-06-01T12:00:00Z
      ann: begin
      ann: ask minute
      ann: write lot1/ann 41000
      amend: begin
      amend: ask minute
      amend: write lot1/ann 39000
      bob: begin
      bob: write lot1/bob 40000
      cy: begin
      cy: ask minute
      cy: write lot1/cy 42000
      cy: write contact/cy phone
      dee: begin
      dee: write lot10/dee 500
      dee: write Lot1/dee 600
      dee: commit
      clock 2027-06-01T12:00:01Z
      ann: commit
      amend: commit
      bob: commit
      closing 2027-06-01T12:00:00Z
      cy: commit
      clock 2027-06-01T12:01:00Z
      opening lot1
      """
    output = """
      tender lot1 closes at 2027-06-01T12:00:00.000000Z, and is sealed until 2027-06-01T12:01:00.000000Z
      ann: began  [2027-06-01T11:59:10.000001Z ..]
      ann: the minute is 2027-06-01T11:59Z  [2027-06-01T11:59:10.000001Z .. 11:59:59.999999Z]
      ann: will write lot1/ann = "41000"  [2027-06-01T11:59:10.000003Z .. 11:59:59.999999Z]
      amend: began  [2027-06-01T11:59:10.000004Z ..]
      amend: the minute is 2027-06-01T11:59Z  [2027-06-01T11:59:10.000004Z .. 11:59:59.999999Z]
      amend: will write lot1/ann = "39000"  [2027-06-01T11:59:10.000006Z .. 11:59:59.999999Z]
      bob: began  [2027-06-01T11:59:10.000007Z ..]
      bob: will write lot1/bob = "40000"  [2027-06-01T11:59:10.000008Z ..]
      cy: began  [2027-06-01T11:59:10.000009Z ..]
      cy: the minute is 2027-06-01T11:59Z  [2027-06-01T11:59:10.000009Z .. 11:59:59.999999Z]
      cy: will write lot1/cy = "42000"  [2027-06-01T11:59:10.000011Z .. 11:59:59.999999Z]
      cy: will write contact/cy = "phone"  [2027-06-01T11:59:10.000012Z .. 11:59:59.999999Z]
      dee: began  [2027-06-01T11:59:10.000013Z ..]
      dee: will write lot10/dee = "500"  [2027-06-01T11:59:10.000014Z ..]
      dee: will write Lot1/dee = "600"  [2027-06-01T11:59:10.000015Z ..]
      dee: committed, stamped 2027-06-01T11:59:10.000016Z
      ann: committed, stamped 2027-06-01T11:59:59.999999Z
      amend: refused, as no moment is left for its stamp
        not before 2027-06-01T12:00:00.000000Z: it writes lot1/ann, which ann wrote at 2027-06-01T11:59:59.999999Z
        not after  2027-06-01T11:59:59.999999Z: it asked for the minute during 2027-06-01T11:59Z
      bob: committed, stamped 2027-06-01T12:00:01.000002Z
      all records against closing time 2027-06-01T12:00:00.000000Z:
        in time, stands    2027-06-01T11:59:10.000016Z  Lot1/dee = "600"  by dee
        in time, stands    2027-06-01T09:00:00.000006Z  best = "800"  by bob
        lot1 is sealed until 2027-06-01T12:01:00.000000Z
      cy: refused, as no moment is left for its stamp
        not before 2027-06-01T12:00:01.000004Z: it writes contact/cy, which was queried as of 2027-06-01T12:00:01.000003Z
        not after  2027-06-01T11:59:59.999999Z: it asked for the minute during 2027-06-01T11:59Z
      opening of lot1, which closed at 2027-06-01T12:00:00.000000Z:
        stands     2027-06-01T11:59:59.999999Z  lot1/ann = "41000"  by ann, committed at 2027-06-01T12:00:01.000000Z
        stands     2027-06-01T11:59:10.000016Z  lot10/dee = "500"  by dee
      """
    expect_script(script, output, exit_code: 1)
  })
}
