// What the claims in engine/commits.stet say of a commit.
part of engine

// A commit step ends its transaction in one of two ways. Either the stamp in the reply is that of
// the commit that's saved and added to the history, which has just what the transaction did, and is
// the latest that the rules allow. Or no moment would do, and no record changes.
spec fn Engine.ends(self, before: Engine, was: Transaction, now: Stamp) -> Bool {
  not @open.has(was.name)
    and if @new_commit(before) is some(commit) {
      @replies.get(before.replies.size) == :committed(was.name, commit.stamp)
        and commit.author == was.name
        and commit.made_at == now
        and commit.writes == was.writes
        and commit.reads == was.reads.keys()
        and was.may_be_stamped(before.history, commit.stamp)
        and was.may_date_back(commit.stamp, now)
        and commit.stamp <= now
        and (commit.stamp == now or not was.may_be_stamped(before.history, commit.stamp + 1))
        and adds(before.history, @history, commit)
        and @spares_others(before, was.name)
        and @only_overtakes(before, 1)
    } else {
      (every moment: Stamp {
        not (was.may_be_stamped(before.history, moment) and was.may_date_back(moment, now))
      })
        and @refuses(before, was.name, now)
        and @changes_only(before, was.name)
    }
}

// Any stamp that's given agrees with every answer, and isn't before anything was entered.
spec fn Engine.gives_agreeing_stamp(self, before: Engine, was: Transaction, now: Stamp) -> Bool {
  some(:committed(_, stamp)) = @replies.get(before.replies.size) else return true
  was.window.began <= stamp <= now
    and (every answer in was.window.answers { answer.first <= stamp <= answer.last })
    and every change in was.changes { change.at <= stamp }
}

// The commit that's the step's first event, if it's one.
spec fn Engine.new_commit(self, before: Engine) -> Commit? {
  if @unsaved.get(before.unsaved.size) is some(:committed(done)) { done.commit } else { none }
}

// A commit narrows the transactions that it overtakes, or refuses them, but takes no moment from
// them that would still do, and leaves their writes alone.
spec fn Engine.spares_others(self, before: Engine, author: Text?) -> Bool {
  (every name, was in before.open {
    author == name or every moment: Stamp {
      not was.may_be_stamped(@history, moment) or @leaves(name, moment)
    }
  })
    and every name, left in @open {
      before.open.get(name) is some(was)
        and identical(left.reads, was.reads)
        and identical(left.writes, was.writes)
    }
}

// After the first `skipped` new replies and events, there are only those of overtaken transactions.
spec fn Engine.only_overtakes(self, before: Engine, skipped: Int) -> Bool {
  before.replies.is_prefix_of(@replies)
    and before.unsaved.is_prefix_of(@unsaved)
    and (every i in before.replies.size + skipped..@replies.size {
      @replies[i] is :progress(_, :overtaken(_), _, _)
        or (@replies[i] is :refused(name, window) and window.is_empty() and not @open.has(name))
    })
    and every i in before.unsaved.size + skipped..@unsaved.size { @unsaved[i] is :refused(_) }
}
