// What README.md shows.
import server/scenarios { CommandResult, run_command }
import ./helpers { printed, with_closing_minute, with_new_store }

const closing_minute: [u8] = embed "../../examples/closing-minute.txt"

test "the README's example" with scenarios {
  with_closing_minute(() => {
    expect run_command("init demo --scripted-clock") == CommandResult {}
    result = run_command("run demo", input: closing_minute)
    expect result.exit_code == 1
    expect printed(result)[15..18] == [
      "bob: refused, as no moment is left for its stamp",
      "  not before 12:00:00.000001Z: it writes bid/bob, which was queried as of 12:00:00.000000Z",
      "  not after  11:59:59.999999Z: it asked for the minute during 11:59Z",
    ]

    expect printed(run_command("closing demo 2027-03-01T12:00:00Z bid/ann"))[1..] == [
      `  in time, stands    11:59:59.999999Z  bid/ann = "41000"  by ann, committed at 12:00:01.000000Z`,
      `  late               12:00:01.000005Z  bid/ann = "39000"  by ann`,
    ]
  })
}

const sealed_tender: [u8] = embed "../../examples/sealed-tender.txt"

test "the README's tender" with scenarios {
  with_new_store(() => {
    result = run_command("run s", input: sealed_tender)
    expect result.exit_code == 0
    expect printed(result)[11] == "bob: read roads/ann = sealed  [11:59:58.000000Z ..]"
    expect printed(result)[14..] == [
      "all records against closing time 12:00:00.000000Z:",
      "  roads/ is sealed until 12:01:00.000000Z",
      "bob: committed, stamped 11:59:59.999999Z",
      "opening of roads/, which closed at 12:00:00.000000Z:",
      `  stands     09:00:00.000003Z  roads/ann = "41000"  by ann`,
      `  stands     11:59:59.999999Z  roads/bob = "42000"  by bob, committed at 12:00:01.000001Z`,
      "  withdrawn  09:00:00.000009Z  roads/cy = nothing  by cy",
    ]
  })
}
