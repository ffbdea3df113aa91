// These tests run the real main on stores that share their files through hard links.
import file_details
import io
import server/scenarios { main_host, run_command }
import ./late_changes { with_new_store }

// Does what `cp -al` does.
fn link_copy(from: Str, to: Str) {
  main_host().run_function(() => {
    io.make_folders("./{to}")
    for name in io.list_names("./{from}") {
      file_details.make_hard_link("./{from}/{name}", "./{to}/{name}")
    }

    io.sync("./{to}")
  })
}

fn bid(name: Str) -> Text {
  "{name}: begin\n{name}: write bid/{name} 900\n{name}: commit\n"
}

fn commit_bid(store: Str, name: Str) {
  expect run_command("run {store}", input: bid(name)).exit_code == 0
}

fn bidders(store: Str) -> List<Text> {
  result = run_command("history {store}")
  expect result.exit_code == 0
  result.stdout.lines().filter_map(line => "{try line.cut_text("  by ").1}")
}

test "a hard-linked copy and its store each keep their own bids" with scenarios {
  with_new_store(() => {
    commit_bid("s", "ann")
    link_copy("s", "snap")
    (used, other) = each(("s", "snap"), ("snap", "s"))
    commit_bid(used, "bob")
    expect bidders(other) == ["ann"]
    expect bidders(used) == ["ann", "bob"]
  })
}

test "two backups that share their files both go on answering" with scenarios {
  with_new_store(() => {
    commit_bid("s", "ann")
    link_copy("s", "mon")
    link_copy("mon", "tue")
    expect run_command("history mon bid/ann").exit_code == 0
    for store in ["tue", "mon", "s"] { expect bidders(store) == ["ann"] }
  })
}
