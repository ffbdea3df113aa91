// These tests run the real main on a tender that closes at noon, and is postponed.
import server/scenarios { run_command }
import ../stamps { format }
import ./helpers { bid, expect_command, last_minute_bid, printed, run_script, with_roads }

const until_three = "postpone roads/ 2027-03-01T15:00:00Z"

test "the help lists the command, whose prefix and closing time are checked" with scenarios {
  with_roads(() => {
    expect run_command("--help").stdout.contains("postpone STORE PREFIX TIME")
    (operands, complaint) = each(
      ("'a b' 2027-03-01T15:00:00Z", "must be one word"),
      ("roads/ later", "must be a time such as"),
      ("roads/ 9999-12-31T23:59:00Z", "by the end of the year 9999"),
    )

    result = run_command("postpone s {operands}")
    expect result.exit_code == 2 and result.stderr.contains(complaint)
    expect run_command("tender s far/ 9999-12-01T12:00:00Z").exit_code == 0
    expect run_command("postpone s far/ 9999-12-31T23:58:59.999999Z").stdout
      .ends_with("sealed until 9999-12-31T23:59:59.999999Z\n")
  })
}

test "a tender can be postponed up to the last moment of its seal" with scenarios {
  with_roads(() => {
    result = run_script(["clock 2027-03-01T12:00:59.999999Z", until_three, "opening roads/"])
    expect printed(result) == [
      "tender roads/ now closes at 15:00:00.000000Z, and is sealed until 15:01:00.000000Z",
      "question refused, as roads/ is sealed until 15:01:00.000000Z",
    ]
  })
}

test "an open tender isn't postponed, so a price that was shown can't be undercut" with scenarios {
  with_roads(() => {
    _ = run_script([bid("ann", 41000, "roads/"), "clock 2027-03-01T12:01:00Z"])
    _ = run_script([each("# nobody looks", "opening roads/", "bob: begin\nbob: read roads/ann")])
    expect_command(
      "postpone s roads/ 2027-03-01T15:00:00Z",
      "postponement refused, as roads/ already opened at 2027-03-01T12:01:00.000000Z",
      exit_code: 1,
    )

    result =
      run_script([bid("bob", 40999, "roads/"), "clock 2027-03-01T16:00:00Z", "opening roads/"])
    expect printed(result)[3..] == [
      "opening of roads/, which closed at 12:00:00.000000Z:",
      `  stands     09:00:00.000003Z  roads/ann = "41000"  by ann`,
    ]
  })
}

test "a postponement settles nothing, and nor does a question after the old opening"
    with scenarios {
  with_roads(() => {
    result = run_script(
      last_minute_bid
        + [until_three, "eve: commit", "clock 2027-03-01T12:01:58Z"]
        + ["fay: begin", "fay: ask minute", "fay: write roads/fay 1", "wait 5s", "history"]
        + ["fay: commit"]
    )
    expect result.exit_code == 0
    expect printed(result)[4] == "eve: committed, stamped 11:59:59.999999Z"
    expect printed(result)[8..] == [
      "history of all records:",
      "  roads/ is sealed until 15:01:00.000000Z",
      "fay: committed, stamped 12:01:59.999999Z",
    ]
  })
}

test "a withdrawal that missed the old closing time counts, as a bid does" with scenarios {
  with_roads(() => {
    withdrawal: List<Text> = ["ann: begin", "ann: delete roads/ann", "ann: commit"]
    _ = run_script(
      [bid("ann", 41000, "roads/"), "clock 2027-03-01T12:00:10Z"] + withdrawal + [until_three]
    )
    _ = run_script(["clock 2027-03-01T15:00:00Z", bid("late", 1, "roads/"), "wait 1m"])
    expect printed(run_command("opening s roads/")) == [
      "opening of roads/, which closed at 15:00:00.000000Z:",
      "  withdrawn  12:00:10.000002Z  roads/ann = nothing  by ann",
      "  postponed  12:00:10.000003Z  from 12:00:00.000000Z to 15:00:00.000000Z, after it had closed",
    ]
  })
}

type Nudge = Int where -1 <= it <= 1
type Minutes = Int where -1 <= it <= 3

// A postponement's step and its new time, both counted from its tender's present closing time.
data Attempt { is_parks: Bool, minute: Nudge, microsecond: Nudge, delay: Minutes }
type Attempts = List<Attempt> where it.size <= 10

test "an opening shows every closing time that was reported, and is then always the same" (
  attempts: Attempts,
) with scenarios {
  with_roads(() => {
    expect run_command("tender s parks/ 2027-03-01T12:00:00Z").exit_code == 0
    minute = 60_000_000
    noon: Int = stamps.parse("2027-03-01T12:00:00Z") else panic("that's a time")
    prefixes = ["roads/", "parks/"]
    var closings = [noon, noon], listings: List<Text> = ["", ""], now = 0
    for attempt in attempts {
      which = if attempt.is_parks { 1 } else { 0 }
      from = closings[which]
      to = from + attempt.delay * minute
      now = max(now + 1, from + attempt.minute * minute + attempt.microsecond)
      result = run_script(["clock {format(now)}", "postpone {prefixes[which]} {format(to)}"])
      if not result.stdout.contains("now closes") { continue }

      ending = if now >= from { ", after it had closed" } else { "" }
      listings[which].add(
        "\n  postponed  {format(now)}  from {format(from)} to {format(to)}{ending}"
      )
      closings[which] = to
    }

    for which, prefix in prefixes {
      listing = if listings[which].is_empty() { " nothing" } else { listings[which] }
      record = "opening of {prefix}, which closed at {format(closings[which])}:{listing}\n"
      expect run_script(["wait 24h", "opening {prefix}"]).stdout == record
      expect run_command("postpone s {prefix} 2027-05-01T12:00:00Z").exit_code == 1
      expect run_command("opening s {prefix}").stdout == record
    }
  })
}
