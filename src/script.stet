// The script language, which has one step on each line.
import time
import ./stamps { Stamp, Unit }
import ./tenders { ClosingTime, PostponeRequest, Tender }

// A record's key or a transaction's name.
pub type Word = Text where is_word(it), "must be one word, with no control characters"

pub type Step =
  | act(name: Word, Action)
  | declare(Tender)
  | postpone(PostponeRequest)
  | ask(Question)
  | set_clock(Stamp)
  | wait(Duration)

pub type Action =
  | begin
  | ask(Unit)
  | read(Word)
  | write(Word, value: Text?)  // none deletes the record
  | commit
  | abort

// With no key, a question is about every record.
pub type Question =
  | as_of(Stamp, key: Word?)
  | history(key: Word?)
  | closing(Stamp, key: Word?)
  | explain(name: Word)
  | opening(prefix: Word)

pub table SyntaxError | message: Str {
  not_utf8            | "the line isn't UTF-8"
  bad_step            | "expected NAME: ACTION, clock TIME, wait DURATION, tender PREFIX TIME, postpone PREFIX TIME, as-of TIME [KEY], history [KEY], closing TIME [KEY], opening PREFIX or explain NAME"
  bad_action          | "expected begin, ask UNIT, read KEY, write KEY VALUE, delete KEY, commit or abort"
  bad_unit            | "expected date, minute or second"
  bad_word            | "a name or a key must be one word, with no control characters"
  bad_time            | "expected a time such as 2027-03-01T12:00:00Z"
  bad_closing         | "a tender has to open by the end of the year 9999"
  bad_wait            | "expected a duration such as 1.5s"
  name_like_comment   | "a name can't start with #, and a step that's commented out needs a space after its #"
  lone_cr             | "this comment goes on after a carriage return, but lines have to end with LF or CRLF"
}

pub fn is_word(text: Str) -> Bool {
  not text.is_empty()
    and text.chars.all(char => not char.is_space() and not char.is_unsafe_to_print())
}

// Returns none for a blank line or a comment.
pub fn parse_line(line: [u8]) -> Step? {
  text = line.utf8() else fail SyntaxError.not_utf8
  (first, rest) = split_word(text)
  if first.is_empty() { return none }
  if first.starts_with("#") {
    // Skipping either of these could lose a bid without a word.
    if text.cut('\r') is (_, some(after)) and not after.chars.all(char => char.is_space()) {
      fail SyntaxError.lone_cr
    }

    if first.ends_with(":") and is_action(rest) { fail SyntaxError.name_like_comment }
    return none
  }

  if first.strip_suffix(":") is some(name) { return :act(parse_word(name), parse_action(rest)) }

  match text.words().list() {
    ["clock", at] => :set_clock(parse_time(at))
    ["wait", length] => :wait(parse_wait(length))
    ["tender", prefix, at] =>
      :declare(Tender { prefix: parse_word(prefix), closes: parse_closing(at) })
    ["postpone", prefix, at] =>
      :postpone(PostponeRequest { prefix: parse_word(prefix), new_closing: parse_closing(at) })
    ["as-of", at] => :ask(:as_of(parse_time(at), none))
    ["as-of", at, key] => :ask(:as_of(parse_time(at), parse_word(key)))
    ["history"] => :ask(:history(none))
    ["history", key] => :ask(:history(parse_word(key)))
    ["closing", at] => :ask(:closing(parse_time(at), none))
    ["closing", at, key] => :ask(:closing(parse_time(at), parse_word(key)))
    ["explain", name] => :ask(:explain(parse_word(name)))
    ["opening", prefix] => :ask(:opening(parse_word(prefix)))
    else => fail SyntaxError.bad_step
  }
}

fn is_action(text: Str) -> Bool {
  _ = parse_action(text) catch _ { return false }
  true
}

fn parse_action(text: Str) -> Action {
  (verb, operands) = split_word(text)
  (operand, rest) = split_word(operands)
  match (verb, operand, rest) {
    ("begin", "", "") => :begin
    ("commit", "", "") => :commit
    ("abort", "", "") => :abort
    ("ask", unit, "") => :ask(Unit.from_name(unit) else fail SyntaxError.bad_unit)
    ("read", key, "") => :read(parse_word(key))
    ("delete", key, "") => :write(parse_word(key), none)
    ("write", key, value) if not value.is_empty() => :write(parse_word(key), value)
    else => fail SyntaxError.bad_action
  }
}

// Returns the first word and the rest, without the spaces around either.
fn split_word(text: Str) -> (Str, Str) {
  trimmed = text.trim()
  first = trimmed.words().first() else ""
  (first, trimmed[first.size..].trim_start())
}

fn parse_word(text: Str) -> Word { Word.of(text) else fail SyntaxError.bad_word }

fn parse_time(text: Str) -> Stamp { stamps.parse(text) else fail SyntaxError.bad_time }

fn parse_closing(text: Str) -> ClosingTime {
  ClosingTime.of(parse_time(text)) else fail SyntaxError.bad_closing
}

fn parse_wait(text: Str) -> Duration {
  length = time.parse_duration(text) else fail SyntaxError.bad_wait
  if length < 0s { fail SyntaxError.bad_wait }
  length
}
