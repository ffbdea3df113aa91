// A commit, and what it does to the open transactions that have read what it replaces.
part of engine

fn Engine.commit(edit self, name: Str, now: Stamp) {
  proved require now == @latest and @history.is_before(now)
  proved require @open.get(name) is some(open) and open.window.floor.at() <= now
  claim if (old @open).get(name) is some(was) {
    @ends(old self, was, now) and @gives_agreeing_stamp(old self, was, now)
  }

  var transaction = @close(name)
  commit = transaction.commit(@history, now) else return @refuse(transaction, now)
  done = Committed { commit, window: transaction.window }
  @unsaved.push(:committed(done))
  @replies.push(:committed(name, commit.stamp))
  @apply_commit(done)
}

fn Engine.apply_commit(edit self, done: Committed) {
  proved require done.commit.stamp <= @latest and @history.accepts(done.commit)
  claim adds(old @history, @history, done.commit)
  claim @spares_others(old self, none) and @only_overtakes(old self, 0)

  @history.add(done.commit)
  ending = Ending { at: done.commit.made_at, stamp: done.commit.stamp, window: done.window }
  @endings.get_or_insert(done.commit.author, []).push(ending)
  for key, _ in done.commit.writes { @overtake_readers(key, done.commit.made_at) }
}

// A record has a new version, so those that read the old one have to be stamped before it.
fn Engine.overtake_readers(edit self, key: Str, now: Stamp) {
  claim identical(@history, old @history)
  claim @spares_others(old self, none) and @only_overtakes(old self, 0)

  names = @readers.swap_remove(key) else return
  for name in names.keys().sorted() {
    invariant identical(@history, old @history) and @latest >= old @latest
    invariant @spares_others(old self, none) and @only_overtakes(old self, 0)
    invariant every other, was in old @open {
      if @open.get(other) is some(left) { continues(left, was) }
    }

    @overtake(name, key, now)
  }
}

fn Engine.overtake(edit self, name: Str, key: Str, now: Stamp) {
  claim identical(@history, old @history)
  claim @spares_others(old self, none) and @only_overtakes(old self, 0)

  edit transaction = @open.get(name) else panic("a reader is unlisted when it's closed")
  latest = transaction.window.ceiling.at()
  transaction.notice_write(@history, key)
  if transaction.window.ceiling.at() < latest and transaction.window.ceiling is :replaced(by) {
    @report_or_refuse(name, :overtaken(by), now)
  }
}
