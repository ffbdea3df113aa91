// What the tests in this folder share. They all run the real main on a simulated machine, where the
// store is s unless a test says otherwise.
import sim
import server/scenarios {
  CommandResult, HostProcess, becomes_true, run_command, start_command, write_file,
}
import ../main

pub fn with_no_store(scene: fn()) { scenarios.run(main.main, autostart: false, () => scene()) }

pub fn with_system_clock(scene: fn()) {
  with_no_store(() => {
    expect run_command("init s") == CommandResult {}
    scene()
  })
}

// The store's clock is scripted, and reads 1970.
pub fn with_new_store(scene: fn()) {
  with_no_store(() => {
    expect run_command("init s --scripted-clock") == CommandResult {}
    scene()
  })
}

// The store is empty, and its scripted clock reads 11:59:58.
pub fn with_closing_minute(scene: fn()) {
  with_new_store(() => {
    expect run_script(["clock 2027-03-01T11:59:58Z"]) == CommandResult {}
    scene()
  })
}

// The same, but the office has committed the record `best`, which `best_bid` competes for.
pub fn with_best_price(scene: fn()) {
  with_closing_minute(() => {
    expect run_script(["office: begin", "office: write best 1000", "office: commit"]).exit_code == 0
    scene()
  })
}

// The store has had the tender roads/ since 09:00. It closes at noon.
pub fn with_roads(scene: fn()) {
  with_new_store(() => {
    result = run_script(["clock 2027-03-01T09:00:00Z", "tender roads/ 2027-03-01T12:00:00Z"])
    expect result.exit_code == 0
    scene()
  })
}

// Puts a store's files in place, from their lines.
pub fn write_store(folder: Str, head: [Str], log: [Str]) {
  write_file("{folder}/head", head.join("\n") + "\n")
  write_file("{folder}/log", log.join("\n") + "\n")
}

// A whole transaction, of three steps.
pub fn bid(name: Str, price: Int = 900, prefix: Str = "bid/") -> Text {
  "{name}: begin\n{name}: write {prefix}{name} {price}\n{name}: commit\n"
}

// A bid that also reads and writes `best`, so any two of them conflict.
pub fn best_bid(name: Str) -> Text {
  steps = ["begin", "read best", "write best {name}", "write bid/{name} 900", "commit"]
  steps.map(step => "{name}: {step}\n").join("")
}

// Commands that put those bids in a tender that closes at noon, and postpone it by an hour.
pub const declare_bids = "tender s bid/ 2027-03-01T12:00:00Z"
pub const postpone_bids = "postpone s bid/ 2027-03-01T13:00:00Z"

// Eve's price is entered in time, and it's a second after closing. She hasn't committed yet.
pub const last_minute_bid: [Str] = [
  "clock 2027-03-01T11:59:58Z",
  "eve: begin",
  "eve: ask minute",
  "eve: write roads/eve 39000",
  "clock 2027-03-01T12:00:01Z",
]

pub fn run_script(lines: [Str]) -> CommandResult { run_command("run s", input: lines.join("\n")) }

// Starts a run that takes its script a few lines at a time.
pub fn start_session() -> HostProcess { start_command("run s") }

pub fn send(process: HostProcess, lines: Str, expected: Str) {
  process.type_text(lines)
  expect becomes_true(1s, () => process.stdout().contains(expected))
}

// The lines of the output, without the date that most tests share.
pub fn printed(result: CommandResult) -> List<Text> {
  result.stdout.replace("2027-03-01T", "").lines().map(line => "{line}")
}

pub fn failure(exit_code: Int, message: Str) -> CommandResult {
  CommandResult { exit_code, stderr: "bids: {message}\n" }
}

pub fn expect_command(command: Str, output: Str, exit_code: Int) {
  expect run_command(command) == CommandResult { exit_code, stdout: "{output}\n" }
}

pub fn expect_script(script: Str, output: Str, exit_code: Int, store: Str = "s") {
  expect run_command("run {store}", input: script)
    == CommandResult { exit_code, stdout: "{output}\n" }
}

// Repeats the test with `meanwhile` just before each file operation of `run`, which is paused for
// `limit` at most, and with it after the last. Returns the result, and whether it was interrupted.
pub fn interrupt_anywhere(
  limit: Duration,
  run: concurrent fn() -> CommandResult,
  meanwhile: concurrent fn(),
) -> (CommandResult, Bool) {
  last_operation = 90
  operation = each(1..=last_operation)
  (result, paused) = sim.pause_at_file_operation(operation, limit, () => run(), _ => meanwhile())
  if operation == last_operation { expect paused is none }  // So no operation was left out.
  if paused is none { meanwhile() }
  (result, paused is not none)
}
