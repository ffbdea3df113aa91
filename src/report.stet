// Puts the engine's replies into words.
import ./past { Row }
import ./replies { DeclarationObjection, Ending, PostponementObjection, Progress, Reply }
import ./stamps { Edge, Period, Stamp, format }
import ./tenders { Postponement, Tender }
import ./window { Ceiling, Floor, Window }

// Returns whole lines.
pub fn describe(reply: Reply) -> Text {
  match reply {
    :progress(name, progress, earliest, latest) =>
      "{name}: {describe_progress(progress)}  {interval(earliest, latest)}\n"
    :committed(name, stamp) => "{name}: committed, stamped {format(stamp)}\n"
    :refused(name, window) =>
      "{name}: refused, as no moment is left for its stamp\n{reasons(window)}"
    :skipped(name) => "{name}: step skipped, as the transaction was refused\n"
    :aborted(name) => "{name}: aborted\n"
    :abandoned(name) => "{name}: abandoned, as the script ended before it committed\n"
    :as_of(moment, key, rows, left_out) =>
      section("{subject(key)} as of {format(moment)}", plain_rows(rows), left_out)
    :history(key, rows, left_out) =>
      section("history of {subject(key)}", plain_rows(rows), left_out)
    :closing(moment, key, rows, left_out) => {
      title = "{subject(key)} against closing time {format(moment)}"
      section(title, judged_rows(rows, moment), left_out)
    }
    :opening(tender, rows, postponements) => section(
      "opening of {tender.prefix}, which closed at {format(tender.closes)}",
      opened_rows(rows) + postponements.map(moved => describe_postponement(moved)),
    )
    :not_yet(moment, now) =>
      "question refused, as {format(moment)} hasn't come yet: the clock reads {format(now)}\n"
    :still_sealed(tender) => "question refused, as {describe_seal(tender)}\n"
    :no_tender(prefix) => "question refused, as there's no tender {prefix}\n"
    :explained(name, []) => "{name}: no transaction of that name has committed or been refused\n"
    :explained(name, endings) => endings.map(ending => describe_ending(name, ending)).join("")
    :declared(tender) => "tender {tender.prefix} {describe_times(tender)}\n"
    :not_declared(objection) => "tender refused, as {why_not_declared(objection)}\n"
    :postponed(tender) => "tender {tender.prefix} now {describe_times(tender)}\n"
    :not_postponed(objection) => "postponement refused, as {why_not_postponed(objection)}\n"
  }
}

fn describe_times(tender: Tender) -> Text {
  "closes at {format(tender.closes)}, and is sealed until {format(tender.opens())}"
}

fn describe_seal(tender: Tender) -> Text {
  "{tender.prefix} is sealed until {format(tender.opens())}"
}

fn why_not_declared(objection: DeclarationObjection) -> Text {
  match objection {
    :has_come(closes) => "{format(closes)} has already come"
    :overlaps(prefix) => "it overlaps {prefix}"
    :was_written(key) => "{key} has already been written"
  }
}

fn why_not_postponed(objection: PostponementObjection) -> Text {
  match objection {
    :no_tender(prefix) => "there's no tender {prefix}"
    :has_come(closes) => "{format(closes)} has already come"
    :not_later(tender) => "{tender.prefix} already closes at {format(tender.closes)}"
    :has_opened(tender) => "{tender.prefix} already opened at {format(tender.opens())}"
    :too_far(closes, tender) =>
      "{format(closes)} is more than 180 days after {format(tender.closes)}"
  }
}

fn subject(key: Text?) -> Text { key else "all records" }

fn section(title: Str, take rows: List<Text>, left_out: [Tender] = []) -> Text {
  lines = rows + left_out.map(tender => describe_seal(tender))
  if lines.is_empty() { return "{title}: nothing\n" }
  "{title}:\n" + lines.map(line => "  {line}\n").join("")
}

fn describe_row(row: Row) -> Text {
  version = row.version
  line = "{format(version.stamp)}  {row.key} = {show_value(version.value)}  by {version.author}"
  if version.made_at == version.stamp {
    line
  } else {
    "{line}, committed at {format(version.made_at)}"
  }
}

fn plain_rows(rows: [Row]) -> List<Text> { rows.map(row => describe_row(row)) }

fn judged_rows(rows: [Row], closing: Stamp) -> List<Text> {
  rows.map(row => "{row.verdict(closing).words.pad_end(17)}  {describe_row(row)}")
}

fn opened_rows(rows: [Row]) -> List<Text> {
  rows.map(row => {
    standing = if row.version.value is none { "withdrawn" } else { "stands" }
    "{standing.pad_end(9)}  {describe_row(row)}"
  })
}

fn describe_postponement(moved: Postponement) -> Text {
  line = "postponed  {format(moved.at)}  from {format(moved.from)} to {format(moved.to)}"
  if moved.at < moved.from { line } else { "{line}, after it had closed" }
}

fn describe_ending(name: Str, ending: Ending) -> Text {
  outcome = if ending.stamp is some(stamp) {
    "committed at {format(ending.at)}, stamped {format(stamp)}"
  } else {
    "was refused at {format(ending.at)}"
  }

  answers = ending.window.answers.map(answer => "  {answer_reason(answer)}\n").join("")
  "{name}: began at {format(ending.window.began)} and {outcome}\n{answers}{reasons(ending.window)}"
}

fn describe_progress(progress: Progress) -> Text {
  match progress {
    :began => "began"
    :told(answer) => "the {answer.unit.name} is {answer.text()}"
    :read(key, value) => "read {key} = {show_value(value)}"
    :sealed(key) => "read {key} = sealed"
    :wrote(key, some(value)) => "will write {key} = {quote(value)}"
    :wrote(key, none) => "will delete {key}"
    :overtaken(by) => "must come before {by.author}, which replaced {by.key}"
  }
}

// Both ends are included. The latest leaves out its date if that's the same.
fn interval(earliest: Edge, latest: Edge) -> Text {
  from = format(earliest)
  if latest == stamps.end_of_time { return "[{from} ..]" }
  to = format(latest)
  "[{from} .. {to.trim_prefix(from[..11])}]"
}

// A line for each end of the window that something has set.
fn reasons(window: Window) -> Text {
  var lines = "  not before {format(window.floor.at())}: {floor_reason(window.floor)}\n"
  if ceiling_reason(window.ceiling) is some(reason) {
    lines.add("  not after  {format(window.ceiling.at())}: {reason}\n")
  }

  lines
}

fn floor_reason(floor: Floor) -> Text {
  match floor {
    :began(_) => "it began then"
    :told(answer) => answer_reason(answer)
    :saw(write) => "it reads {write.key}, which {write.author} wrote at {format(write.stamp)}"
    :writes(key, mark) => {
      deed = match mark.reason {
        :written_by(name) => "{name} wrote at"
        :read_by(name) => "{name} read at"
        :queried => "was queried as of"
      }

      "it writes {key}, which {deed} {format(mark.stamp)}"
    }
    :changed(key, _) => "it changed {key} then"
    :came_to_commit(moment) =>
      "it came to commit at {format(moment)}, and may be dated back a minute at most"
    :unsealed(key, _) => "it reads {key}, which was sealed until then"
  }
}

fn ceiling_reason(ceiling: Ceiling) -> Text? {
  match ceiling {
    :open => none
    :told(answer) => answer_reason(answer)
    :replaced(write) =>
      "it read {write.key} before {write.author} wrote it at {format(write.stamp)}"
  }
}

fn answer_reason(answer: Period) -> Text {
  "it asked for the {answer.unit.name} during {answer.text()}"
}

fn show_value(value: Text?) -> Text {
  if value is some(text) { quote(text) } else { "nothing" }
}

// A bidder chooses the value, so it mustn't be able to end its quotes or control a terminal.
fn quote(value: Str) -> Text {
  var quoted = "\""
  for char in value.chars {
    if char.is_unsafe_to_print() {
      for unit in "{char}".to_utf16() { quoted.add("\\u{Int(unit).hex(4)}") }
    } else {
      if char is '"' | '\\' { quoted.push('\\') }
      quoted.push_char(char)
    }
  }

  quoted.push('"')
  quoted
}
