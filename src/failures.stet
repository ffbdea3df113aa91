// What can stop a run, and the words for it. main.stet gives each its exit code.
import io
import ./engine { Misstep }
import ./script { SyntaxError }
import ./stamps
import ./store { StoreError }
import ./store_clock { Ahead, ClockError }

// The lines before this one have run and been saved, and none after it does.
pub data Halt { line_number: Int, cause: Cause }
pub type Cause = syntax(SyntaxError) | misstep(Misstep) | clock(ClockError) | clock_ahead(Ahead)

pub type StreamError = input(io.Error) | output(io.Error)

pub fn describe_halt(halt: Halt) -> Text {
  words: Text = match halt.cause {
    :syntax(error) => error.message
    :misstep(misstep) => describe_misstep(misstep)
    :clock(error) => describe_clock_error(error)
    :clock_ahead(ahead) => describe_ahead(ahead)
  }

  "line {halt.line_number}: {words}"
}

fn describe_misstep(misstep: Misstep) -> Text {
  match misstep {
    :not_open(name) => "{name} isn't an open transaction"
    :already_open(name) => "{name} has already begun"
  }
}

fn describe_clock_error(error: ClockError) -> Text {
  match error {
    :not_scripted => "this store follows the system clock, which a script can't set"
    :backward(next) => "the clock can't go back, and already reads {stamps.format(next)}"
    :out_of_range => "the clock can't go past the year 9999"
  }
}

pub fn describe_ahead(ahead: Ahead) -> Text {
  "the store can't take bids, as its clock is ahead of the system's: "
    + "it reads {stamps.format(ahead.store_time)}, "
    + "and the system's reads {stamps.format_moment(ahead.system_time)}"
}

pub fn describe_stream_error(error: StreamError) -> Text {
  match error {
    :input(cause) => "{cause}"
    :output(cause) => "steps were saved, but their replies were lost: {cause}"
  }
}

pub fn describe_store_error(error: StoreError) -> Text {
  match error {
    :missing => "there's no store in that folder. Make one with `bids init`"
    :exists => "that folder already has a store"
    :moved => "the store was moved or replaced while it was in use, so no more steps were run"
    :damaged_head => "the store's head is damaged or lost, so the store wasn't used"
    :damaged_log => "the store's log is damaged or cut short, so the store wasn't used"
    :unsure(cause) => "the steps after the last reply may or may not have been saved: {cause}"
  }
}
