// Keeps an engine in a folder, which several processes may use at once.
//
// The folder has two files. `log` has one event on each line, as JSON. `head` says how much of the
// log counts, with a checksum of that part, and what the clock reads. Replacing the head is the one
// step that makes a turn count. So whatever lies past its size was never reported and can be
// dropped, and anything wrong before that is damage, never a crash's leftovers.
//
// The part that counts never changes. New events go after it, either in place or in a new file that
// takes the log's name and leaves out whatever didn't count.
//
// The folder is opened once, and both files are reached through it. By its path, a rename or a
// changed link could pair one store's log with another's head.
import crc
import file_details
import io
import json { Json }
import ./engine { Engine }
import ./events { Event }
import ./replies { Reply }
import ./store_clock { StoreClock }

// How many bytes of other runs' events a turn may start by reading, which takes a few milliseconds.
const max_backlog = 1 << 19

data Head { clock: StoreClock, log: Prefix }
Head is Json { is_saved = true }

// The first `size` bytes of the log.
data Prefix { size: Size = 0, checksum: u32 = 0 }

// `known` is the part of the log that the engine has taken in.
pub type Store {
  path: Path,
  folder: io.Folder,
  engine: Engine,
  known: Prefix,
  pub readonly is_scripted: Bool,
}

pub type StoreError =
  | missing
  | exists
  | moved
  | damaged_head
  | damaged_log
  | unsure(io.Error)  // the turn may or may not have been saved

pub fn create(path: Path, is_scripted: Bool) {
  folder = io.Folder.open_or_create(path)
  _lock = folder.lock()
  if folder.exists("head") { fail StoreError.exists }

  // A log that has lost its head is still somebody's data.
  if folder.open_to_write("log").size() > 0 { fail StoreError.exists }
  save_head(folder, Head { clock: StoreClock.new(is_scripted), log: Prefix {} })
}

// This takes no lock, so that reading a long log holds nobody up. That's safe because the part of
// the log that a head covers never changes.
pub fn Store.open(take path: Path) -> Store {
  folder = io.Folder.open_to_edit(path) catch io.Error { reason: :missing, .. } {
    fail StoreError.missing
  }

  head = read_head(folder)
  var store = Store {
    path,
    folder,
    engine: Engine.new(),
    known: Prefix {},
    is_scripted: head.clock.is_scripted,
  }

  store.catch_up(store.folder.open("log"), head.log)
  store
}

// Takes in what other runs have saved, with no lock, as `open` does. If that affects this run's
// transactions, its next turn saves and reports it.
pub fn Store.read_ahead(edit self) {
  {
    head = read_head(@folder)
    if head.log != @known { @catch_up(@folder.open("log"), head.log) }
  } catch _ {}  // The next turn reads on from where this stopped, and fails if anything is wrong.
}

// Does some work while other processes are kept out, saves it, and returns its replies. After a
// failure the engine may be ahead of the files, so the Store mustn't be used again.
//
// Everybody else waits for a turn, so what's slow comes before the lock. That's reading what others
// have saved, and then `prepare`. Both are repeated until there's little left to read.
pub fn Store.take_turn(
  edit self,
  prepare: fn(edit Engine),
  work: fn(edit Engine, edit StoreClock),
) -> List<Reply> {
  claim Store.work_and_save.calls.size <= 1
  claim if succeeds {
    last Store.work_and_save returned replies and replies == result
  }

  var allowed = max_backlog
  loop {
    @read_ahead()
    prepare(edit @engine)
    _lock = @folder.lock()

    // Nobody would look for a commit in a store that has been put away.
    if @has_moved() { fail StoreError.moved }

    head = read_head(@folder)
    if head.log.size - @known.size <= allowed { return @work_and_save(head, work) }

    // Otherwise runs that save a lot in every turn could keep this one out for good.
    allowed *= 2
  }
}

// The caller has the lock, and `found` is the head as it has been since taking it.
fn Store.work_and_save(
  edit self,
  found: Head,
  work: fn(edit Engine, edit StoreClock),
) -> List<Reply> {
  // The head is saved even if there's no event. The clock has moved, and the head that this turn
  // relied on may not be durable yet, if its writer was killed.
  claim if succeeds { io.Folder.save returned _ }

  // All of the turn's events go into the log, and then the head is made to cover them. Only after
  // that are its replies let out.
  claim Engine.take_events.calls.size <= 1
  claim before Store.append(_, _, events) {
    last Engine.take_events returned taken and identical(taken, events)
  }

  claim before save_head(_, saved) {
    any Store.append(store, _, _) returned _ { saved.log == store.known }
  }

  claim before Engine.take_replies { save_head returned _ }
  claim if succeeds {
    last Engine.take_replies returned replies and replies == result
  }

  var head = found
  log = @folder.open_to_write("log", create: false)
  @catch_up(log, head.log)

  // Steps would be dated before ones that have already run, if an older head had been put back.
  if head.clock.next <= @engine.latest { fail StoreError.damaged_head }

  // If `create` was interrupted, a power cut could still take the first head away. It has to be
  // durable before the log has anything in it, since a log without a head is damage.
  if @known.size == 0 { @folder.sync() }

  work(edit @engine, edit head.clock)

  // So the check above never refuses a head that this program saved last.
  prove head.clock.next > @engine.latest

  @append(log, @engine.take_events())
  head.log = @known
  save_head(@folder, head) catch e { fail StoreError.unsure(e) }
  @engine.take_replies()
}

// Abandons the transactions that are still open, which needs no saving.
pub fn Store.close(edit self) -> List<Reply> {
  claim every reply in result { reply is :abandoned(_) }

  @engine.abandon_all()
}

fn Store.has_moved(self) -> Bool {
  not (io.stat(@path) is some(named) and @folder.stat() is some(held) and named.is_same_file(held))
}

fn Store.catch_up(edit self, log: io.File, target: Prefix) {
  if not (@known.size <= target.size <= log.size()) { fail StoreError.damaged_log }
  var reader = log.reader(at: @known.size, max_bytes: target.size - @known.size)
  while reader.read_until('\n') is some(line) {
    event = json.decode<Event>(line) catch _ { fail StoreError.damaged_log }
    @engine.replay(event) catch _ { fail StoreError.damaged_log }
    @known.extend(line)
    @known.extend("\n")
  }

  if @known != target { fail StoreError.damaged_log }
}

// After `cp -al`, two folders have the same log, and what lies past one's head may be the other's
// commits. That's so even once the other has let go of the file, since its runs may still be
// reading it. So a log that has another name, or anything past the head, is replaced and not
// written to.
fn Store.append(edit self, log: io.File, events: [Event]) {
  claim never uses files except [files.read, extend_log, replace_log]
  claim before extend_log(_, at, _) {
    last file_details.metadata_of returned found and found.links == 1 and found.size == at
  }

  // The events go right after the part of the log that counts, which grows to cover just them.
  claim before extend_log(_, at, lines) { at == old @known.size and spells_log(lines, events) }
  claim before replace_log(_, _, at, lines) { at == old @known.size and spells_log(lines, events) }
  claim if succeeds and not events.is_empty() {
    (any extend_log(_, at, lines) returned _ { @known.size == at + lines.size })
      or any replace_log(_, _, at, lines) returned _ { @known.size == at + lines.size }
  }

  if events.is_empty() { return }
  lines = encode(events)
  details = file_details.metadata_of(log)
  if details.links == 1 and details.size == @known.size {
    extend_log(log, @known.size, lines)
  } else {
    replace_log(@folder, log, @known.size, lines)
  }

  @known.extend(lines)
}

// Writes the lines at the log's end, and syncs them. None of its bytes is changed or cut off.
fn extend_log(log: io.File, end: Size, lines: [u8]) {
  claim never uses files except [io.File.write_at, io.File.sync]
  claim before io.File.write_at(_, at, written) { at == end and written == lines }
  claim if succeeds {
    io.File.write_at returned _ and after io.File.write_at returned _ { io.File.sync returned _ }
  }

  log.write_at(end, lines)
  log.sync()
}

// Saves a new log, which has the old one's first `size` bytes and then the lines. They're there
// from the start. So if this run is killed before the file's name is durable, it's longer than the
// head says, and is replaced again before anything relies on it.
fn replace_log(folder: io.Folder, log: io.File, size: Size, lines: [u8]) {
  claim never uses files except [files.read, io.Folder.save]
  claim if succeeds { io.Folder.save returned _ }
  claim before io.Folder.save(_, name, whole, _, durable) {
    name == "log"
      and durable
      and size <= whole.size
      and (any io.File.read_exact(_, from, _) returned some(kept) {
        from == 0 and whole[..size] == kept
      })
      and whole[size..] == lines
  }

  var whole = log.read_exact(0, size) else fail StoreError.damaged_log
  whole.extend(lines)
  folder.save("log", whole)
}

// There's a line for each event, in order, which any reader of JSON takes to be that very event.
spec fn spells_log(lines: [u8], events: [Event]) -> Bool {
  event = events.last() else return lines.is_empty()
  lines.last() == '\n' and any start in 0..lines.size {
    spells_log(lines[..start], events[..events.size - 1])
      and json.spells(lines[start..lines.size - 1], event)
  }
}

fn encode(events: [Event]) -> Text {
  claim spells_log(result, events)

  var lines = ""
  for at, event in events {
    invariant spells_log(lines, events[..at])

    json.encode_to(event, edit lines)
    lines.push('\n')
  }

  lines
}

fn Prefix.extend(edit self, bytes: [u8]) {
  @size += bytes.size
  @checksum = crc.crc32c(@checksum, bytes)
}

// The head is a line of JSON, and then a line with that line's checksum.
fn with_checksum(line: [u8]) -> List<u8> { concat([line, "\n{crc.crc32c(0, line)}\n"]) }

fn save_head(folder: io.Folder, head: Head) {
  claim if succeeds {
    any io.Folder.save(_, name, saved, _, durable) returned _ {
      name == "head" and durable and json.spells(saved.cut('\n').0, head)
    }
  }

  folder.save("head", with_checksum(json.encode(head)))
}

fn read_head(folder: io.Folder) -> Head {
  saved = folder.read("head") catch io.Error { reason: :missing, .. } {
    has_data = folder.stat("log") is some(log) and log.size > 0
    fail if has_data { StoreError.damaged_head } else { StoreError.missing }
  }

  (line, _) = saved.cut('\n')
  if saved != with_checksum(line) { fail StoreError.damaged_head }
  json.decode<Head>(line) catch _ { fail StoreError.damaged_head }
}
