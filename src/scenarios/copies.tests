// These tests run the real main on stores that share their files through hard links.
import file_details
import io
import server/scenarios {
  HostProcess, check_all_or_nothing, main_host, power_loss, read_file, run_command, start_command,
}
import ./helpers { bid, interrupt_anywhere, run_script, send, with_new_store }

// Does what `cp -al` does.
fn link_copy(from: Str, to: Str) {
  main_host().run_function(() => {
    io.make_folders("./{to}")
    for name in io.list_names("./{from}") {
      file_details.make_hard_link("./{from}/{name}", "./{to}/{name}")
    }

    io.sync("./{to}")
  })
}

fn commit_bid(store: Str, name: Str) {
  expect run_command("run {store}", input: bid(name)).exit_code == 0
}

fn history(store: Str) -> Text {
  result = run_command("history {store}")
  expect result.exit_code == 0 and result.stderr == ""
  result.stdout
}

fn bidders(store: Str) -> List<Text> {
  history(store).lines().filter_map(line => "{try line.cut_text("  by ").1}")
}

test "a hard-linked copy and its store each keep their own bids" with scenarios {
  with_new_store(() => {
    commit_bid("s", "ann")
    link_copy("s", "snap")
    (used, other) = each(("s", "snap"), ("snap", "s"))
    commit_bid(used, "bob")
    expect bidders(other) == ["ann"]
    expect bidders(used) == ["ann", "bob"]
  })
}

test "two backups that share their files both go on answering" with scenarios {
  with_new_store(() => {
    commit_bid("s", "ann")
    link_copy("s", "mon")
    link_copy("mon", "tue")
    expect run_command("history mon bid/ann").exit_code == 0
    for store in ["tue", "mon", "s"] { expect bidders(store) == ["ann"] }
  })
}

// Each of these is about one of the stores so far.
type Use = back_up(u8) | bid(u8) | ask(u8) | bid_in_old_run(u8)

// A store, and a run that has had it open since it was made.
data Office { store: Text, run: HostProcess }

fn Office.new(store: Str) -> Office { Office { store, run: start_command("run {store}") } }

fn plain_copy(from: Str, to: Str) {
  main_host().run_function(() => {
    io.make_folders("./{to}")
    for name in ["head", "log"] { io.copy_file("./{from}/{name}", "./{to}/{name}") }
  })
}

// Makes the store `first`, uses it and its copies, and returns all that was printed.
fn transcript(first: Str, steps: [Use], copy_store: fn(Str, Str) fails io.Error) -> List<Text> {
  expect run_command("init {first} --scripted-clock").exit_code == 0
  var offices: List<Office> = [Office(first)], printed = List<Text>()
  for at, step in steps {
    match step {
      :back_up(which) => {
        copy_store(offices[which % offices.size].store, "{first}{at}")
        offices.push(Office("{first}{at}"))
      }
      :bid(which) => commit_bid(offices[which % offices.size].store, "b{at}")
      :ask(which) => printed.push(history(offices[which % offices.size].store))
      :bid_in_old_run(which) => {
        run = offices[which % offices.size].run
        send(run, "history\n" + bid("b{at}"), "b{at}: committed")
      }
    }
  }

  for office in offices {
    office.run.close_input()
    expect office.run.wait_for_exit(1m) == 0
    printed.push(office.run.stdout() + history(office.store))
  }

  printed
}

type Uses = List<Use> where it.size <= 12

test "however they're used, hard-linked copies answer as ordinary ones do" (steps: Uses)
    with scenarios {
  with_new_store(() => {
    expect transcript("linked", steps, link_copy) == transcript("plain", steps, plain_copy)
  })
}

// Cy bids in s, and `meanwhile` comes just before one of that run's file operations.
fn interrupt_bid(meanwhile: concurrent fn()) {
  (result, _) = interrupt_anywhere(1s, () => run_script([bid("cy")]), () => meanwhile())
  expect result.exit_code == 0
}

// Once Dee has bid, the log that Cy's run is reading may be the copy's alone.
test "whenever a copy is used, a run that's under way on its store is unharmed" with scenarios {
  with_new_store(() => {
    commit_bid("s", "ann")
    head = read_file("s/head") else panic("every store has a head")
    commit_bid("s", "bob")
    link_copy("s", "snap")
    main_host().run_function(() => io.save("snap/head", head))  // It was linked before Bob bid.

    interrupt_bid(() => {
      commit_bid("s", "dee")
      commit_bid("snap", "eve")
    })

    expect bidders("s") == ["ann", "bob", "cy", "dee"] and bidders("snap") == ["ann", "eve"]
  })
}

test "a copy that's made and used during a run takes nothing from it" with scenarios {
  with_new_store(() => {
    commit_bid("s", "ann")
    interrupt_bid(() => {
      link_copy("s", "snap")
      commit_bid("snap", "eve")
    })

    expect bidders("s") == ["ann", "cy"]
    expect bidders("snap") is ["ann", "eve"] | ["ann", "cy", "eve"]
  })
}

test "whatever fails, the first bid after a copy is saved whole or not at all" with scenarios {
  with_new_store(() => {
    commit_bid("s", "ann")
    link_copy("s", "snap")
    script = "clock 2027-03-01T11:59:59Z\n" + bid("bob")
    check_all_or_nothing("run s", input: script, reads: ["history snap", "history s"])
  })
}

test "whatever fails, a store and its copy each have what they reported after a power cut"
    with scenarios {
  with_new_store(() => {
    commit_bid("s", "ann")
    link_copy("s", "snap")
    bids = [("s", "bob"), ("s", "cy"), ("snap", "dee")]
    var reported = ""
    simulate(
      () => for (store, name) in bids {
        reported.add(run_command("run {store}", input: bid(name)).stdout)
      }
    )

    power_loss()
    for store in ["snap", "s"] {
      saved = bidders(store)
      expect saved.has("ann")
      for (used, name) in bids {
        if used != store { expect not saved.has(name) }
        if used == store and reported.contains("{name}: committed") { expect saved.has(name) }
      }
    }
  })
}
