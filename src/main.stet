// The command line and the exit codes.
import cli
import io
import system
import ./engine
import ./failures { Halt, StreamError }
import ./script { Question, Step, Word }
import ./session { Session }
import ./stamps { Stamp }
import ./store { StoreError }
import ./tenders { ClosingTime, PostponeRequest, Tender }

// A reply can only come from a turn that has been saved, and no event can get around the log.
claim never uses engine.Engine.take_replies except [store.Store.work_and_save]
claim never uses engine.Engine.take_events except [store.Store.work_and_save]
claim never uses store.Store.work_and_save except [store.Store.take_turn]

// Every step of a transaction, every tender and every postponement is timed in one place, whose
// claims compare the two clocks.
claim never uses engine.Engine.act except [session.run_step]
claim never uses engine.Engine.declare except [session.run_step]
claim never uses engine.Engine.postpone except [session.run_step]

// Only `append` changes a file in place, and its claims keep that from harming a copy of the store.
claim never uses files except [
  files.read,
  io.Folder.open_or_create,
  io.Folder.open_to_edit,
  io.Folder.open_to_write,
  io.Folder.lock,
  io.Folder.sync,
  io.Folder.save,
  store.Store.append,
]

// Apart from the help, only replies are printed.
claim never uses Stdout except [session.Session.print, cli.read, cli.report]

// A versioned store whose commit stamps agree with the clock readings that each transaction used.
type Command =
  | init(store: cli.File, Init)                     // make a new store in a folder
  | run(store: cli.File, script: cli.File?)         // run a script, or standard input
  | as_of(store: cli.File, time: Time, key: Word?)  // show what records held at a past moment
  | history(store: cli.File, key: Word?)            // list every version
  // show which versions came before a closing time
  | closing(store: cli.File, time: Time, key: Word?)
  | explain(store: cli.File, name: Word)  // show why a transaction got its stamp, or was refused
  // declare a tender, whose bids are sealed until a minute after it closes
  | tender(store: cli.File, prefix: Word, time: Closing)
  | postpone(store: cli.File, prefix: Word, time: Closing)  // give a tender a later closing time
  | opening(store: cli.File, prefix: Word)  // show the bids that a tender had when it closed

type Time = Text where stamps.parse(it) is not none, "must be a time such as 2027-03-01T12:00:00Z"

type Closing = Time
  where ClosingTime.of(stamp_of(it)) is not none,
    "must let the tender open by the end of the year 9999"

data Init {
  scripted_clock: Bool,  // let scripts move the clock, for rehearsals
}

Command is cli.Cli

table Exit     | code: u8 {
  success      | 0
  setback      | 1
  mistake      | 2
  store_failed | 3
  output_lost  | 4
}

fn run(command: Command) -> Exit {
  match command {
    :init(folder, options) => {
      store.create(folder.path(), options.scripted_clock)
      :success
    }
    :run(folder, file) => {
      input = io.reader_or_stdin(file?.path()) catch e { fail StreamError.input(e) }
      var session = Session.open(folder.path())
      session.run_script(input)
      exit_of(session)
    }
    :as_of(folder, time, key) => ask(folder.path(), :as_of(stamp_of(time), key))
    :history(folder, key) => ask(folder.path(), :history(key))
    :closing(folder, time, key) => ask(folder.path(), :closing(stamp_of(time), key))
    :explain(folder, name) => ask(folder.path(), :explain(name))
    :opening(folder, prefix) => ask(folder.path(), :opening(prefix))
    :tender(folder, prefix, time) =>
      run_one(folder.path(), :declare(Tender { prefix, closes: stamp_of(time) }))
    :postpone(folder, prefix, time) =>
      run_one(folder.path(), :postpone(PostponeRequest { prefix, new_closing: stamp_of(time) }))
  }
}

fn ask(take folder: Path, question: Question) -> Exit { run_one(folder, :ask(question)) }

fn run_one(take folder: Path, step: Step) -> Exit {
  var session = Session.open(folder)
  session.run_one(step)
  exit_of(session)
}

fn exit_of(session: Session) -> Exit {
  if session.had_setback { :setback } else { :success }
}

fn exit_of_halt(halt: Halt) -> Exit {
  match halt.cause {
    :syntax(_) | :misstep(_) | :clock(_) => :mistake
    :clock_ahead(_) => :store_failed
  }
}

fn exit_of_stream_error(error: StreamError) -> Exit {
  match error {
    :input(_) => :mistake
    :output(_) => :output_lost
  }
}

fn stamp_of(time: Time) -> Stamp { stamps.parse(time) else panic("every Time parses") }

fn complain(exit: Exit, message: Str) -> u8 {
  io.report(exit.code, "bids: {system.unquoted_line(message)}")
}

fn main() -> u8 {
  command = cli.read<Command>("bids") catch e { return cli.report(e) }
  exit = run(command) catch e {
    return match e {
      Halt(halt) => complain(exit_of_halt(halt), failures.describe_halt(halt))
      StreamError(error) =>
        complain(exit_of_stream_error(error), failures.describe_stream_error(error))
      StoreError(error) => complain(:store_failed, failures.describe_store_error(error))
      io.Error(cause) => complain(:store_failed, "{cause}")
    }
  }

  exit.code
}
