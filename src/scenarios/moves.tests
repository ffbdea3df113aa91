// These tests run the real main while another store takes the name of the one that it's using.
import file_details
import io
import server/scenarios { CommandResult, main_host, read_file, run_command }
import ./helpers { bid, interrupt_anywhere, with_no_store }

// How the name s leads to the store `first`, and then to the store `second`.
type Naming = folder | link

fn on_disk(change: fn() fails io.Error) { main_host().run_function(() => change()) }

fn Naming.start(self) {
  on_disk(() => match self {
    :folder => io.rename("first", "s")
    :link => file_details.make_symlink("first", "s")
  })
}

fn Naming.switch(self) {
  on_disk(() => match self {
    :folder => {
      io.rename("s", "first")
      io.rename("second", "s")
    }
    :link => {
      io.remove("s")
      file_details.make_symlink("second", "s")
    }
  })
}

fn Naming.finish(self) {
  if self is :folder { on_disk(() => io.rename("s", "second")) }
}

fn files_of(store: Str) -> List<Text?> { [read_file("{store}/head"), read_file("{store}/log")] }

// Switches the stores just before one of the command's file operations. It may use either store,
// but has to leave the other alone. Returns what it printed.
fn run_during_switch(command: Str, input: Str) -> Text {
  expect run_command("init second --scripted-clock") == CommandResult {}
  expect run_command("run second", input: "wait 1h\n" + bid("zed")).exit_code == 0
  before = (files_of("first"), files_of("second"))

  naming = each(Naming.all)
  naming.start()
  (result, was_interrupted) =
    interrupt_anywhere(1m, () => run_command(command, input: input), () => naming.switch())
  expect was_interrupted or result.exit_code == 0

  naming.finish()
  expect result.exit_code == 0 or (result.exit_code == 3 and not result.stderr.contains("damaged"))
  expect files_of("first") == before.0 or files_of("second") == before.1
  expect run_command("history second").stdout.contains("bid/zed")
  result.stdout
}

test "whenever stores are switched, a run keeps to one, which has all that it reported"
    with scenarios {
  with_no_store(() => {
    expect run_command("init first --scripted-clock") == CommandResult {}
    expect run_command("run first", input: each("", bid("cy"))).exit_code == 0

    // The first turn adds nothing to the log, so a new store looks like the start of any other.
    script = "dee: begin\nwait 1s\n" + bid("ann") + "wait 1s\n" + bid("bob") + "dee: abort\n"
    reported = run_during_switch("run s", script)
    histories = [run_command("history first"), run_command("history second")]
    expect histories.all(history => history.exit_code == 0)
    for name in ["ann", "bob"] {
      is_saved = histories.any(history => history.stdout.contains("bid/{name}"))
      expect is_saved == reported.contains("{name}: committed")
    }
  })
}

test "whenever folders are switched, making a store harms no other" with scenarios {
  with_no_store(() => {
    on_disk(() => io.make_folders("first"))
    _ = run_during_switch("init s", "")
  })
}
