// What a tender's opening record has.
import server/scenarios { run_command }
import ../stamps { format }
import ./helpers {
  bid, expect_command, expect_script, last_minute_bid, printed, run_script, with_new_store,
  with_roads,
}

test "the opening record is the same at once and later, though a bid is still on its way"
    with scenarios {
  with_roads(() => {
    _ = run_script([
      bid("bob", 42000, "roads/"),
      bid("Zoe", 1, "roads/"),
      "cy: begin",
      "cy: delete roads/cy",
      "cy: commit",
    ])
    result = run_script(
      last_minute_bid + [
        "clock 2027-03-01T12:01:00Z",
        "opening roads/",
        "eve: commit",
        bid("bob", 1, "roads/"),
        bid("late", 2, "roads/"),
      ]
    )
    record: List<Text> = [
      "opening of roads/, which closed at 12:00:00.000000Z:",
      `  stands     09:00:00.000006Z  roads/Zoe = "1"  by Zoe`,
      `  stands     09:00:00.000003Z  roads/bob = "42000"  by bob`,
      "  withdrawn  09:00:00.000009Z  roads/cy = nothing  by cy",
    ]
    expect printed(result)[3..8] == record + ["eve: refused, as no moment is left for its stamp"]

    // The record settled nothing, so it's the minute's limit that refuses her.
    expect printed(result)[8].contains("may be dated back a minute at most")
    expect printed(run_command("opening s roads/")) == record
  })
}

test "a bid that's stamped at closing time exactly isn't in the opening record" with scenarios {
  with_roads(() => {
    _ = run_script([
      "ann: begin",
      "ann: write roads/ann 1",
      "bob: begin",
      "bob: write roads/bob 2",
      "clock 2027-03-01T11:59:59.999999Z",
      "ann: commit",
      "bob: commit",
      "wait 1m",
    ])
    expect printed(run_command("opening s roads/"))[1..]
      == [`  stands     11:59:59.999999Z  roads/ann = "1"  by ann`]
  })
}

test "an opening needs exactly a tender's prefix, whether it's sealed or not" with scenarios {
  with_roads(() => {
    _ = run_script([each("wait 1s", "wait 4h")])
    prefix = each("roads", "roads/ann", "paths/")
    expect_command(
      "opening s {prefix}",
      "question refused, as there's no tender {prefix}",
      exit_code: 1,
    )
  })
}

test "an opening lists its tender's postponements, and marks those that came after closing"
    with scenarios {
  with_new_store(() => {
    script = """
      clock 2027-05-03T09:00:00Z
      tender r/ 2027-05-03T12:00:00Z
      tender p/ 2027-05-03T11:00:00Z
      tender q/ 2027-05-03T11:00:00Z
      ann: begin
      ann: write r/ann 41000
      ann: commit
      clock 2027-05-03T10:59:59.999999Z
      postpone p/ 2027-05-03T11:30:00Z
      clock 2027-05-03T11:30:00Z
      postpone p/ 2027-05-03T11:45:00Z
      clock 2027-05-03T12:00:30Z
      bob: begin
      bob: write r/bob 40000
      bob: commit
      postpone r/ 2027-05-03T12:00:31Z
      clock 2027-05-03T12:02:00Z
      opening r/
      opening p/
      opening q/
      """
    output = """
      tender r/ closes at 2027-05-03T12:00:00.000000Z, and is sealed until 2027-05-03T12:01:00.000000Z
      tender p/ closes at 2027-05-03T11:00:00.000000Z, and is sealed until 2027-05-03T11:01:00.000000Z
      tender q/ closes at 2027-05-03T11:00:00.000000Z, and is sealed until 2027-05-03T11:01:00.000000Z
      ann: began  [2027-05-03T09:00:00.000003Z ..]
      ann: will write r/ann = "41000"  [2027-05-03T09:00:00.000004Z ..]
      ann: committed, stamped 2027-05-03T09:00:00.000005Z
      tender p/ now closes at 2027-05-03T11:30:00.000000Z, and is sealed until 2027-05-03T11:31:00.000000Z
      tender p/ now closes at 2027-05-03T11:45:00.000000Z, and is sealed until 2027-05-03T11:46:00.000000Z
      bob: began  [2027-05-03T12:00:30.000000Z ..]
      bob: will write r/bob = "40000"  [2027-05-03T12:00:30.000001Z ..]
      bob: committed, stamped 2027-05-03T12:00:30.000002Z
      tender r/ now closes at 2027-05-03T12:00:31.000000Z, and is sealed until 2027-05-03T12:01:31.000000Z
      opening of r/, which closed at 2027-05-03T12:00:31.000000Z:
        stands     2027-05-03T09:00:00.000005Z  r/ann = "41000"  by ann
        stands     2027-05-03T12:00:30.000002Z  r/bob = "40000"  by bob
        postponed  2027-05-03T12:00:30.000003Z  from 2027-05-03T12:00:00.000000Z to 2027-05-03T12:00:31.000000Z, after it had closed
      opening of p/, which closed at 2027-05-03T11:45:00.000000Z:
        postponed  2027-05-03T10:59:59.999999Z  from 2027-05-03T11:00:00.000000Z to 2027-05-03T11:30:00.000000Z
        postponed  2027-05-03T11:30:00.000000Z  from 2027-05-03T11:30:00.000000Z to 2027-05-03T11:45:00.000000Z, after it had closed
      opening of q/, which closed at 2027-05-03T11:00:00.000000Z: nothing
      """
    expect_script(script, output, exit_code: 0)
  })
}

type Nudge = Int where -1 <= it <= 1
type Minutes = Int where -1 <= it <= 3

// A postponement's step and its new time, both counted from its tender's present closing time.
data Attempt { is_parks: Bool, minute: Nudge, microsecond: Nudge, delay: Minutes }
type Attempts = List<Attempt> where it.size <= 10

test "an opening shows every closing time that was reported, and is then always the same" (
  attempts: Attempts,
) with scenarios {
  with_roads(() => {
    expect run_command("tender s parks/ 2027-03-01T12:00:00Z").exit_code == 0
    minute = 60_000_000
    noon: Int = stamps.parse("2027-03-01T12:00:00Z") else panic("that's a time")
    prefixes = ["roads/", "parks/"]
    var closings = [noon, noon], listings: List<Text> = ["", ""], now = 0
    for attempt in attempts {
      which = if attempt.is_parks { 1 } else { 0 }
      from = closings[which]
      to = from + attempt.delay * minute
      now = max(now + 1, from + attempt.minute * minute + attempt.microsecond)
      result = run_script(["clock {format(now)}", "postpone {prefixes[which]} {format(to)}"])
      if not result.stdout.contains("now closes") { continue }

      ending = if now >= from { ", after it had closed" } else { "" }
      listings[which].add(
        "\n  postponed  {format(now)}  from {format(from)} to {format(to)}{ending}"
      )
      closings[which] = to
    }

    for which, prefix in prefixes {
      listing = if listings[which].is_empty() { " nothing" } else { listings[which] }
      record = "opening of {prefix}, which closed at {format(closings[which])}:{listing}\n"
      expect run_script(["wait 24h", "opening {prefix}"]).stdout == record
      expect run_command("postpone s {prefix} 2027-05-01T12:00:00Z").exit_code == 1
      expect run_command("opening s {prefix}").stdout == record
    }
  })
}
