// Stores whose files are written out here, such as those that older releases saved.
import server/scenarios { run_command }
import ./helpers {
  expect_command, expect_script, failure, with_new_store, with_no_store, write_store,
}

// A release whose writes didn't narrow the interval saved these. Ann entered her price at 15:00.
const old_head =
  `{"clock":{"is_scripted":true,"next":1803913200000002},"log":{"size":376,"checksum":2332613634}}`

const old_head_checksum = 1317898732
const old_log = `{"event":"committed","commit":{"author":"ann","stamp":1803902399999999,"made_at":1803913200000001,"reads":[],"writes":{"bid/ann":"39999"}},"window":{"began":1803902398000000,"answers":[{"unit":"minute","first":1803902340000000,"last":1803902399999999}],"floor":{"began":1803902398000000},"ceiling":{"told":{"unit":"minute","first":1803902340000000,"last":1803902399999999}}}}`

test "an older store keeps its stamps and explanations, and its new commits obey the rule"
    with scenarios {
  with_new_store(() => {
    write_store("s", [old_head, "{old_head_checksum}"], [old_log])

    script = "bob: begin\nbob: ask minute\nwait 1h\nbob: write bid/bob 39998\nbob: commit\n"
    expect run_command("run s", input: script).stdout.contains("it changed bid/bob then")

    listing = """
      all records against closing time 2027-03-01T12:00:00.000000Z:
        in time, stands    2027-03-01T11:59:59.999999Z  bid/ann = "39999"  by ann, committed at 2027-03-01T15:00:00.000001Z
      """
    expect_command("closing s 2027-03-01T12:00:00Z", listing, exit_code: 0)

    explanation = """
      ann: began at 2027-03-01T11:59:58.000000Z and committed at 2027-03-01T15:00:00.000001Z, stamped 2027-03-01T11:59:59.999999Z
        it asked for the minute during 2027-03-01T11:59Z
        not before 2027-03-01T11:59:58.000000Z: it began then
        not after  2027-03-01T11:59:59.999999Z: it asked for the minute during 2027-03-01T11:59Z
      """
    expect_command("explain s ann", explanation, exit_code: 0)
  })
}

test "an older release's postponement by 45 years still holds, and is listed" with scenarios {
  with_new_store(() => {
    head = [
      `{"clock":{"is_scripted":true,"next":1809334800000005},"log":{"size":440,"checksum":1955134401}}`,
      `4227115127`,
    ]
    log = [
      `{"event":"declared","tender":{"prefix":"r/","closes":1809345600000000},"at":1809334800000000}`,
      `{"event":"committed","commit":{"author":"ann","stamp":1809334800000003,"made_at":1809334800000003,"reads":[],"writes":{"r/ann":"41000"}},"window":{"began":1809334800000001,"answers":[],"floor":{"changed":["r/ann",1809334800000002]},"ceiling":"open"}}`,
      `{"event":"postponed","tender":{"prefix":"r/","closes":3229513200000000},"at":1809334800000004}`,
    ]
    write_store("old", head, log)

    script = "clock 2028-05-03T12:00:00Z\nopening r/\nclock 2072-05-03T15:01:00Z\n"
    refusal = "question refused, as r/ is sealed until 2072-05-03T15:01:00.000000Z"
    expect_script(script, refusal, exit_code: 1, store: "old")

    output = """
      opening of r/, which closed at 2072-05-03T15:00:00.000000Z:
        stands     2027-05-03T09:00:00.000003Z  r/ann = "41000"  by ann
        postponed  2027-05-03T09:00:00.000004Z  from 2027-05-03T12:00:00.000000Z to 2072-05-03T15:00:00.000000Z
      """
    expect_command("opening old r/", output, exit_code: 0)
  })
}

test "a saved postponement of an open tender is damage, even if it's by over 180 days too"
    with scenarios {
  with_no_store(() => {
    head = [
      `{"clock":{"is_scripted":true,"next":1809345660000001},"log":{"size":189,"checksum":623185074}}`,
      `3504162317`,
    ]
    log = [
      `{"event":"declared","tender":{"prefix":"r/","closes":1809345600000000},"at":1809334800000000}`,
      `{"event":"postponed","tender":{"prefix":"r/","closes":3229513200000000},"at":1809345660000000}`,
    ]
    write_store("bad", head, log)
    expect run_command("opening bad r/")
      == failure(3, "the store's log is damaged or cut short, so the store wasn't used")
  })
}
