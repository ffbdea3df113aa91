// The proofs stop at the engine's replies. This runs the real main on random scripts, and checks
// the printed words against each other and against what later runs find in the files. Times are
// only compared as text, as a bidder would compare them.
import random
import server/scenarios { CommandResult, run_command }
import ./helpers { with_new_store }

const names: [Str] = ["ann", "bob", "cy"]
const keys: [Str] = ["a", "b"]
const midnight = "2027-03-02T00:00:00.000000Z"

// What an open transaction has been told. Values are as they were printed.
data Told { answers: List<Text> = [], earliest: Text = "", writes: Map<Text, Text> = Map() }
data Saved { key: Text, stamp: Text, value: Text, author: Text }

data Transcript {
  open: Map<Text, Told> = Map(),
  versions: List<Saved> = [],
  stamps: List<(Text, Text)> = [],
  refusals: List<(Text, Text)> = [],
}

fn random_step(edit rng: random.Rng) -> Text {
  key = keys[rng.below(keys.size)]
  match rng.below(12) {
    0..=2 => "ask {["date", "minute", "second"][rng.below(3)]}"
    3..=4 => "read {key}"
    5..=7 => "write {key} {rng.below(1000)}"
    8 => "delete {key}"
    else => "commit"
  }
}

// Each name's next `begin` follows its `commit`, so no step is a mistake even after a refusal.
fn random_script(edit rng: random.Rng) -> Text {
  var script = "", begun = Set<Text>()
  for _ in 0..40 {
    if rng.below(8) == 0 { script.add("wait {1 + rng.below(600)}ms\n") }
    name = names[rng.below(names.size)]
    step = if begun.has(name) { random_step(edit rng) } else { "begin" }
    if step == "commit" { _ = begun.swap_remove(name) } else { begun.add(name) }
    script.add("{name}: {step}\n")
  }

  script
}

fn Transcript.note_progress(edit self, name: Str, words: Str, interval: Str) {
  if words == "began" { @open[name] = Told {} }
  edit told = @open[name]
  told.earliest = interval[..midnight.size]
  match words.words().list() {
    ["the", _, "is", answer] => told.answers.push(answer.trim_suffix("Z"))
    ["will", "write", key, "=", value] => told.writes[key] = value
    ["will", "delete", key] => told.writes[key] = "nothing"
    else => {}
  }
}

fn Transcript.note_commit(edit self, name: Str, stamp: Str) {
  told = @open.swap_remove(name) else panic("a commit that never began")
  expect told.answers.all(answer => stamp.starts_with(answer)) and stamp >= told.earliest
  @stamps.push((name, stamp))
  for key, value in told.writes { @versions.push(Saved { key, stamp, value, author: name }) }
}

fn Transcript.note(edit self, output: Str) {
  lines = output.lines()
  for at, line in lines {
    if line.starts_with(" ") { continue }
    (name, some(reply)) = line.cut_text(": ") else panic("a reply names its transaction")
    if reply.cut_text("  [") is (words, some(interval)) {
      @note_progress(name, words, interval)
    } else if reply.strip_prefix("committed, stamped ") is some(stamp) {
      @note_commit(name, stamp)
    } else if reply.starts_with("refused") {
      earliest = lines[at + 1].trim_prefix("  not before ")[..midnight.size]
      latest = lines[at + 2].trim_prefix("  not after  ")[..midnight.size]
      expect earliest > latest
      @refusals.push((name, "{lines[at + 1]}\n{lines[at + 2]}\n"))
    }
  }
}

// The rows of a listing, without the times of their commits.
fn listed(command: Str) -> List<Text> {
  result = run_command(command)
  expect result.exit_code == 0
  result.stdout.lines()[1..].map(line => "{line.trim().cut(',').0}")
}

fn Saved.row(self) -> Text { "{@stamp}  {@key} = {@value}  by {@author}" }

fn Transcript.check_listings(self) {
  versions = @versions.sorted_by(saved => (saved.key[..], saved.stamp[..]))
  expect listed("history s") == versions.map(saved => saved.row())

  in_time = versions.filter(saved => saved.stamp < midnight)
  standing = keys.filter_map(key => in_time.last_where(saved => saved.key == key)?.row())
  expect listed("as-of s 2027-03-01T23:59:59.999999Z") == standing

  judged = run_command("closing s {midnight}").stdout.lines()[1..]
  expect judged.size == versions.size
  for at, saved in versions {
    verdict = if standing.has(saved.row()) {
      "in time, stands  "
    } else if in_time.has(saved) {
      "in time, replaced"
    } else {
      "late             "
    }

    expect judged[at].starts_with("  {verdict}  {saved.row()}")
  }
}

fn Transcript.check_explanations(self, name: Str) {
  explanation = run_command("explain s {name}").stdout
  stamps = explanation.lines().filter_map(line => line.cut_text(", stamped ").1)
  expect stamps == @stamps.filter(pair => pair.0 == name).map(pair => pair.1[..])

  refusals = @refusals.filter(pair => pair.0 == name)
  expect explanation.count("was refused at") == refusals.size
  expect refusals.all(pair => explanation.contains(pair.1))
}

// Three runs follow one another, and midnight usually comes during them.
fn check_runs(seed: Int) {
  with_new_store(() => {
    expect run_command("run s", input: "clock 2027-03-01T23:59:58Z") == CommandResult {}

    var rng = random.new(seed), transcript = Transcript {}
    for _ in 0..3 {
      result = run_command("run s", input: random_script(edit rng))
      expect result.stderr == ""
      transcript.note(result.stdout)
    }

    expect run_command("run s", input: "wait 2s") == CommandResult {}
    transcript.check_listings()
    for name in names { transcript.check_explanations(name) }
  })
}

test "a printed stamp has the digits of every printed answer, and is the one that later runs show" (
  seed: Int,
) with scenarios {
  check_runs(seed)
}
