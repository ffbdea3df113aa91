test "each action" {
  expect parse_line("ann: begin") == :act("ann", :begin)
  expect parse_line("ann: ask minute") == :act("ann", :ask(:minute))
  expect parse_line("\tann:  read  bid/ann ") == :act("ann", :read("bid/ann"))
  expect parse_line("ann: delete bid/ann") == :act("ann", :write("bid/ann", none))
  expect parse_line("ann: commit") == :act("ann", :commit)
  expect parse_line("ann: abort") == :act("ann", :abort)
}

test "a value is the rest of the line" {
  expect parse_line("zoë: write bid  900 €  # net ") == :act("zoë", :write("bid", "900 €  # net"))
}

test "the clock and the questions" {
  expect parse_line("clock 1970-01-01T01:00:01+01:00") == :set_clock(1_000_000)
  expect parse_line("wait 1.5s") == :wait(1500ms)
  expect parse_line("as-of 1970-01-01T00:00:00Z") == :ask(:as_of(0, none))
  expect parse_line("closing 1970-01-01T00:00:00Z bid") == :ask(:closing(0, "bid"))
  expect parse_line("history bid") == :ask(:history("bid"))
  expect parse_line("explain ann") == :ask(:explain("ann"))
  expect parse_line("opening roads/") == :ask(:opening("roads/"))
}

test "a tender has a prefix and a closing time, and has to open at a time that can be written" {
  expect parse_line("tender roads/ 1970-01-01T00:00:01Z")
    == :declare(Tender { prefix: "roads/", closes: 1_000_000 })
  expect parse_line(each("tender roads/", "tender 1970-01-01T00:00:01Z")) fails :bad_step
  expect parse_line("tender roads/ noon") fails :bad_time
  expect parse_line("tender roads/ 9999-12-31T23:58:59.999999Z") is some(:declare(_))
  expect parse_line("tender roads/ 9999-12-31T23:59:00Z") fails :bad_closing
}

test "a postponement is written as a tender is" {
  expect parse_line("postpone roads/ 1970-01-01T00:00:01Z")
    == :postpone(PostponeRequest { prefix: "roads/", new_closing: 1_000_000 })
  expect parse_line(each("postpone roads/", "postpone 1970-01-01T00:00:01Z")) fails :bad_step
  expect parse_line("postpone roads/ noon") fails :bad_time
  expect parse_line("postpone roads/ 9999-12-31T23:58:59.999999Z") is some(:postpone(_))
  expect parse_line("postpone roads/ 9999-12-31T23:59:00Z") fails :bad_closing
}

test "blank lines and comments are no step" {
  expect parse_line(each("", " \t", "# ann: begin", "  #x")) is none
}

// Returns none for a line that's a step or is skipped.
fn mistake_in(line: Str) -> SyntaxError? {
  _ = parse_line(line) catch e { return e }
  none
}

// What can change how a line is read. Random text would seldom have these in the right places.
const pieces: [Str] = ["#", "7", ":", " ", "\t", "\r", "\u{a0}", "\u{1b}", "é"]

type Piece = Int where 0 <= it < pieces.size

fn spell(chosen: [Piece]) -> Text { chosen.map(piece => pieces[piece]).join("") }

const actions: [Str] = ["begin", "ask date", "read a", "write a 1 2", "delete a", "commit", "abort"]

test "whatever its name, a transaction's step is never skipped" (chosen: List<Piece>) {
  name = each("", "#") + spell(chosen).words().list().join("")
  line = "{each("", " ")}{name}: {each(actions)}"
  if name.starts_with("#") {
    expect mistake_in(line) is some(mistake) and mistake.message.contains("can't start with #")
  } else {
    expect mistake_in(line) == :bad_word or parse_line(line) is some(:act(_, _))
  }
}

test "a comment hides nothing after a CR, but may end with one" (
  before: List<Piece>,
  after: List<Piece>,
) {
  blank = spell(after.filter(piece => pieces[piece].is_blank()))
  comment = each("# {spell(before).replace("\r", "")}", "#note: hello", "#7: begin now")
  expect parse_line("{comment}\r{blank}") is none

  line = "{each(comment, "#7: write bid")}\r{spell(after)}{each("history", "# more")}{blank}"
  expect mistake_in(line) is some(mistake) and mistake.message.contains("carriage return")
}

test "each mistake is named" {
  expect parse_line([0xff]) fails :not_utf8
  expect parse_line(each("begin", "ann:begin", "clock", "explain a b")) fails :bad_step
  expect parse_line(each("ann:", "ann: write bid", "ann: commit now")) fails :bad_action
  expect parse_line(each("ann: ask", "ann: ask hour")) fails :bad_unit
  expect parse_line(each(": begin", "ann: read", "ann: read a\u{1b}b")) fails :bad_word
  expect parse_line("as-of noon") fails :bad_time
  expect parse_line(each("wait soon", "wait -1s")) fails :bad_wait
}

test "no line makes the parser panic" (text: Text) {
  _ = parse_line(each("", "a: ", "a: write ", "wait ", "as-of ", "tender a ") + text) catch _ {
    none
  }
}
