// A transaction's steps, from its `begin` to its end. commits.stet has the `commit` step.
part of engine

// A step that makes no sense for the transaction that it names.
pub type Misstep = not_open(name: Text) | already_open(name: Text)

pub fn Engine.act(edit self, name: Str, action: Action, now: Stamp) {
  proved require now > @latest
  claim @latest == now

  // A step is a mistake just if it makes no sense for its name, and then it has no effect.
  claim fails == (old self).is_misstep(name, action)
  claim if fails { identical(self, Engine { ..old self, latest: now }) }
  claim if succeeds { @takes_step(old self, name, action, now) }

  // A change counts as entered at the moment of its own step, which nobody has relied on yet.
  claim before Transaction.write(now: entered) { entered == now }
  claim if action is :write(_, _) { @history.is_before(now) }

  // Only a commit affects a record or another transaction.
  claim action is :commit or @changes_only(old self, name)
  claim @shows_no_sealed_bid(old self, name, now)

  @latest = now
  match action {
    :begin => @begin(name, now)
    _ if not @open.has(name) => @skip(name, action)
    :ask(unit) => @tell(name, unit, now)
    :read(key) => @read(name, key, now)
    :write(key, value) => @write(name, key, value, now)
    :commit => @commit(name, now)
    :abort => @abort(name)
  }
}

fn Engine.begin(edit self, name: Str, now: Stamp) {
  proved require now == @latest
  claim if succeeds {
    @begins(old self, name, now) and @changes_only(old self, name)
  }

  if @open.has(name) { fail Misstep.already_open(name) }
  _ = @refused.swap_remove(name)
  @open[name] = Transaction.new(name, now)
  @report_or_refuse(name, :began, now)
}

// A name that isn't open may only go on with the steps of a transaction that was refused.
fn Engine.skip(edit self, name: Str, action: Action) {
  claim if succeeds {
    @only_replies(old self, name, :skipped(name)) and @changes_only(old self, name)
  }

  if not @refused.has(name) { fail Misstep.not_open(name) }
  if action is :commit | :abort { _ = @refused.swap_remove(name) }
  @replies.push(:skipped(name))
}

fn Engine.tell(edit self, name: Str, unit: Unit, now: Stamp) {
  proved require now == @latest
  claim @tells(old self, name, unit, now) and @changes_only(old self, name)

  answer = Period.around(unit, now)
  @open[name].tell(answer)
  @report_or_refuse(name, :told(answer), now)
}

fn Engine.read(edit self, name: Str, key: Str, now: Stamp) {
  proved require now == @latest
  claim @reads(old self, name, key, now) and @changes_only(old self, name)

  edit transaction = @open[name]
  if @history.tenders.of_bid(key) is some(tender) and not transaction.writes.has(key) {
    if tender.is_sealed(now) { return @report_or_refuse(name, :sealed(key), now) }
    transaction.follow_opening(key, tender.opens())
  }

  value = transaction.read(@history, key)
  if transaction.reads.has(key) { @readers.get_or_insert(key, Set()).add(name) }
  @report_or_refuse(name, :read(key, value), now)
}

fn Engine.write(edit self, name: Str, key: Str, value: Text?, now: Stamp) {
  proved require now == @latest
  claim @writes(old self, name, key, value, now) and @changes_only(old self, name)

  @open[name].write(key, value, now)
  @report_or_refuse(name, :wrote(key, value), now)
}

fn Engine.abort(edit self, name: Str) {
  claim @only_replies(old self, name, :aborted(name)) and @changes_only(old self, name)

  _ = @close(name)
  @replies.push(:aborted(name))
}

// A transaction whose window is empty isn't given the answer that emptied it.
fn Engine.report_or_refuse(edit self, name: Str, take progress: Progress, now: Stamp) {
  claim @reports(old self, name, old progress, now) and @changes_only(old self, name)
  claim (old @open).get(name) is some(was)
    and if @open.get(name) is some(left) { identical(left, was) } else { was.window.is_empty() }

  window = @open[name].window
  if window.is_empty() {
    @refuse(@close(name), now)
    @refused.add(name)
  } else {
    @replies.push(:progress(name, progress, window.floor.at(), window.ceiling.at()))
  }
}

fn Engine.refuse(edit self, transaction: Transaction, now: Stamp) {
  refusal = Refused { name: transaction.name, at: now, window: transaction.window }
  @unsaved.push(:refused(refusal))
  @replies.push(:refused(transaction.name, transaction.window))
  @apply_refusal(refusal)
}

fn Engine.apply_refusal(edit self, refusal: Refused) {
  ending = Ending { at: refusal.at, stamp: none, window: refusal.window }
  @endings.get_or_insert(refusal.name, []).push(ending)
}

fn Engine.close(edit self, name: Str) -> Transaction {
  transaction = @open.swap_remove(name) else panic("only an open transaction is closed")
  for key, _ in transaction.reads {
    edit names = @readers.get(key) else continue
    _ = names.swap_remove(name)
    if names.is_empty() { _ = @readers.swap_remove(key) }
  }

  transaction
}

// Ends the transactions that are still open. They leave no trace, so their replies needn't wait.
pub fn Engine.abandon_all(edit self) -> List<Reply> {
  claim every reply in result { reply is :abandoned(_) }
  claim @records_nothing(old self)

  var names = @open.keys()
  for name in names { _ = @close(name) }

  // Another run's commit has refused these since the last step, but that won't be saved or shown.
  for reply in @replies {
    if reply is :refused(name, _) { names.push(name) }
  }

  names.sorted().map(name => Reply.abandoned(name))
}
