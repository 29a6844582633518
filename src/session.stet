// Carries out requests on an open book, and prints the answers.
import io
import ./book { Change, MatchRange, Outcome, Standing, Totals }
import ./offers { OfferId, Owner, Side, Trade }
import ./request { BadLine, Query }
import ./store { Store, Tuning }

pub type Session { store: Store, output: Output = Output {}, has_refused: Bool = false }

pub fn Session.open(folder: Path, tuning: Tuning) -> Session {
  Session { store: Store.open(folder, tuning) }
}

// Returns whether every request was accepted.
pub fn Session.close(take self) -> Bool {
  @store.close()
  not @has_refused
}

// Answers each line of standard input, in order. The changes that arrive together share a commit,
// and all of them are answered before it waits for more.
pub fn Session.run(edit self) {
  var unread = List<u8>(), line_number = 0
  while io.read_stdin_chunk() is some(chunk) {
    last_break = chunk.find_last('\n') else {
      unread.extend(chunk)
      continue
    }

    unread.extend(chunk[..last_break])
    @run_lines(unread, edit line_number)
    unread = copy chunk[last_break + 1..]
  }

  // Its writer may have died, and "buy 1 100 2" may be the start of "buy 1 100 25".
  if not unread.trim().is_empty() { @refuse_line(line_number + 1, :unfinished) }
}

fn Session.run_lines(edit self, lines: [u8], edit line_number: Int) {
  claim before Session.change(_, changes) { is_safe_to_resend(changes) }

  var batch = Batch {}
  for line in lines.split('\n') {
    line_number += 1
    if line.trim().is_empty() { continue }
    parsed = request.parse(line) catch problem {
      @change(batch.take_changes())
      @refuse_line(line_number, problem)
      continue
    }

    match parsed {
      :change(change) => {
        if not batch.can_add(change) { @change(batch.take_changes()) }
        batch.add(change)
      }
      :query(query) => {
        @change(batch.take_changes())
        @print_answer(query)

        // Otherwise a caller couldn't tell when it has all of a list.
        if query is :waiting(_) | :trades(_, _) | :levels | :matches(_) { @output.line("end") }
        @output.flush()
      }
    }
  }

  @change(batch.changes)
}

// The changes that will share a commit, and the ids and owners that each kind of them names.
type Batch {
  changes: List<Change> = [],
  placed_ids: Set<OfferId> = Set(),
  repriced_ids: Set<OfferId> = Set(),
  canceled_ids: Set<OfferId> = Set(),
  withdrawn_owners: Set<Owner> = Set(),
}
  claim is_safe_to_resend(@changes)
  claim every change in @changes {
    match change {
      :place(offer) => @placed_ids.has(offer.id)
      :reprice(id, _) => @repriced_ids.has(id)
      :cancel(id) => @canceled_ids.has(id)
      :withdraw(owner) => @withdrawn_owners.has(owner)
    }
  }

// No change is followed by one that would make it act differently, if it were sent again.
spec fn is_safe_to_resend(changes: [Change]) -> Bool {
  every later in 0..changes.size {
    every earlier in 0..later {
      not would_cancel(changes[earlier], changes[later])
        and not would_find_another_price(changes[earlier], changes[later])
    }
  }
}

spec fn would_cancel(resent: Change, other: Change) -> Bool {
  match (resent, other) {
    (:cancel(id), :place(offer)) => offer.id == id
    (:withdraw(owner), :place(offer)) => offer.owner == owner
    else => false
  }
}

spec fn would_find_another_price(resent: Change, other: Change) -> Bool {
  match (resent, other) {
    (:reprice(id, _), :reprice(other_id, _)) => id == other_id
    (:reprice(id, _), :place(offer)) => offer.id == id
    (:place(offer), :reprice(id, _)) => offer.id == id
    else => false
  }
}

// A caller sends a batch again if a crash comes between its commit and its answers. A cancel that
// was refused, because its offer came later in the batch, would then succeed, and a withdrawal
// would cancel its owner's later offers. A reprice would move an offer that was placed or repriced
// after it, and an offer that has since been repriced would be refused. So the later change of such
// a pair has to wait until the earlier one is answered.
fn Batch.can_add(self, change: Change) -> Bool {
  match change {
    :place(offer) => {
      is_withdrawn = offer.owner is some(owner) and @withdrawn_owners.has(owner)
      not is_withdrawn and not @canceled_ids.has(offer.id) and not @repriced_ids.has(offer.id)
    }
    :reprice(id, _) => not @placed_ids.has(id) and not @repriced_ids.has(id)
    :cancel(_) | :withdraw(_) => true
  }
}

fn Batch.add(edit self, change: Change) {
  proved require @can_add(change)

  match change {
    :place(offer) => @placed_ids.add(offer.id)
    :reprice(id, _) => @repriced_ids.add(id)
    :cancel(id) => @canceled_ids.add(id)
    :withdraw(owner) => @withdrawn_owners.add(owner)
  }

  @changes.push(change)
}

fn Batch.take_changes(edit self) -> List<Change> { replace(edit self, Batch {}).changes }

// Makes changes in one commit, and then announces what each did.
pub fn Session.change(edit self, changes: [Change]) {
  // Nothing is announced until the commit is over.
  claim before io.write_stdout(_) { Store.commit returned _ }

  // Nor is any answer held back while the next commit is made.
  claim if succeeds { @output.text.is_empty() }

  for outcome in @store.commit(changes) { @announce(outcome) }
  @output.flush()
  @store.checkpoint_if_due()
}

pub fn Session.answer(edit self, query: Query) {
  @print_answer(query)
  @output.flush()
}

fn Session.print_answer(edit self, query: Query) {
  match query {
    :show(id) => if @store.standing(id) is some(standing) {
      @output.standing("offer", standing)
    } else {
      @refuse_unknown(id)
    }
    :waiting(owner) => @store.each_waiting(owner, standing => @output.standing("offer", standing))
    :trades(owner, after) =>
      @store.each_trade(owner, after, (number, trade) => @output.trade(number, trade))
    :levels => for side in Side.all {
      @store.each_level(side, level => {
        @output.line("level {side.name} price={level.price} quantity={level.quantity}")
      })
    }
    :matches(after) => @print_matches(MatchRange { after, last: @store.match_count() })
    :check => {
      summary = @store.audit()
      @print_totals(:buy, summary.buys)
      @print_totals(:sell, summary.sells)
    }
  }
}

fn Session.announce(edit self, outcome: Outcome) {
  match outcome {
    :placed(standing, range) => {
      @print_matches(range)
      @output.standing("placed", standing)
    }
    :repriced(standing, range) => {
      @print_matches(range)
      @output.standing("repriced", standing)
    }
    :canceled(standing) => @output.standing("canceled", standing)
    :withdrawn(owner, ids) => @print_withdrawal(owner, ids)
    :unchanged(standing) => @output.standing("unchanged", standing)
    :id_taken(id) => @refuse("{id}: a different offer has this id")
    :unknown_id(id) => @refuse_unknown(id)
  }
}

// The matches are read back from the history, since one offer may make more than memory holds.
fn Session.print_matches(edit self, range: MatchRange) {
  @store.each_match(range, (number, made) => {
    @output.line(
      "match {number} buyer={made.buyer} seller={made.seller} price={made.price} quantity={made.quantity}"
    )
  })
}

// The offers are read back from the index, where nothing changes one that has been canceled.
fn Session.print_withdrawal(edit self, owner: Owner, ids: [OfferId]) {
  for id in ids {
    @output.standing("canceled", @store.standing(id) else panic("the book never forgets an offer"))
  }

  @output.line("withdrawn owner={owner} offers={ids.size}")
}

fn Output.standing(edit self, word: Str, standing: Standing) {
  Standing { offer, matched, canceled, waiting } = standing
  quantities = quantities_text(Totals { offered: offer.quantity, matched, canceled, waiting })
  owner = owner_text("owner", offer.owner)
  @line("{word} {offer.id} {offer.side.name} price={offer.price} {quantities}{owner}")
}

fn Output.trade(edit self, number: Int, trade: Trade) {
  terms = "offer={trade.offer} price={trade.price} quantity={trade.quantity}"
  @line("trade {number} {trade.side.name} {terms}{owner_text("with", trade.other)}")
}

// The end of a line that names an owner, if there is one.
fn owner_text(label: Str, owner: Owner?) -> Text {
  if owner is some(number) { " {label}={number}" } else { "" }
}

fn Session.print_totals(edit self, side: Side, totals: Totals) {
  @output.line("total {side.name} {quantities_text(totals)}")
}

fn quantities_text(totals: Totals) -> Text {
  Totals { offered, matched, canceled, waiting } = totals
  "offered={offered} matched={matched} canceled={canceled} waiting={waiting}"
}

fn Session.refuse_unknown(edit self, id: OfferId) { @refuse("{id}: no offer has this id") }

fn Session.refuse_line(edit self, number: Int, problem: BadLine) {
  @refuse("line {number}: {problem.message}")
  @output.flush()
}

fn Session.refuse(edit self, reason: Str) {
  @has_refused = true
  @output.line("refused {reason}")
}

// Gathers whole lines for standard output.
type Output { text: Text = "" }

const output_buffer_bytes = 1 << 16

fn Output.line(edit self, line: Str) {
  // However much one request prints, little of it is held.
  claim if succeeds { @text.size < output_buffer_bytes }

  @text.add(line)
  @text.push('\n')
  if @text.size >= output_buffer_bytes { @flush() }
}

fn Output.flush(edit self) {
  if @text.is_empty() { return }
  io.write_stdout(@text)
  @text.clear()
}
