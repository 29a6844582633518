// Carries out requests on an open book, and prints the answers.
import io
import ./book { Change, MatchRange, Outcome, Standing, Totals }
import ./offers { OfferId, Side }
import ./request { Query }
import ./store { Store, Tuning }

pub type Session { store: Store, output: Output = Output {}, has_refused: Bool = false }

pub fn Session.open(folder: Path, tuning: Tuning) -> Session {
  Session { store: Store.open(folder, tuning) }
}

// Returns whether every request was accepted.
pub fn Session.close(take self) -> Bool {
  @store.close()
  not @has_refused
}

// Makes changes in one commit, and then announces what each did.
pub fn Session.change(edit self, changes: [Change]) {
  // Nothing is announced until the commit is over.
  claim before io.write_stdout(_) { Store.commit returned _ }

  for outcome in @store.commit(changes) { @announce(outcome) }
  @output.flush()
  @store.checkpoint_if_due()
}

pub fn Session.answer(edit self, query: Query) {
  match query {
    :show(id) => if @store.standing(id) is some(standing) {
      @print_standing("offer", standing)
    } else {
      @refuse_unknown(id)
    }
    :levels => for side in Side.all {
      @store.each_level(side, level => {
        @output.line("level {side.name} price={level.price} quantity={level.quantity}")
      })
    }
    :matches(after) => @print_matches(MatchRange { after, last: @store.match_count() })
    :check => {
      summary = @store.audit()
      @print_totals(:buy, summary.buys)
      @print_totals(:sell, summary.sells)
    }
  }

  @output.flush()
}

fn Session.announce(edit self, outcome: Outcome) {
  match outcome {
    :placed(standing, range) => {
      @print_matches(range)
      @print_standing("placed", standing)
    }
    :canceled(standing) => @print_standing("canceled", standing)
    :unchanged(standing) => @print_standing("unchanged", standing)
    :id_taken(id) => @refuse("{id}: a different offer has this id")
    :unknown_id(id) => @refuse_unknown(id)
  }
}

// The matches are read back from the history, since one offer may make more than memory holds.
fn Session.print_matches(edit self, range: MatchRange) {
  @store.each_match(range, (number, made) => {
    @output.line(
      "match {number} buyer={made.buyer} seller={made.seller} price={made.price} quantity={made.quantity}"
    )
  })
}

fn Session.print_standing(edit self, word: Str, standing: Standing) {
  Standing { offer, matched, canceled, waiting } = standing
  quantities = quantities_text(Totals { offered: offer.quantity, matched, canceled, waiting })
  @output.line("{word} {offer.id} {offer.side.name} price={offer.price} {quantities}")
}

fn Session.print_totals(edit self, side: Side, totals: Totals) {
  @output.line("total {side.name} {quantities_text(totals)}")
}

fn quantities_text(totals: Totals) -> Text {
  Totals { offered, matched, canceled, waiting } = totals
  "offered={offered} matched={matched} canceled={canceled} waiting={waiting}"
}

fn Session.refuse_unknown(edit self, id: OfferId) { @refuse("{id}: no offer has this id") }

fn Session.refuse(edit self, reason: Str) {
  @has_refused = true
  @output.line("refused {reason}")
}

// Gathers whole lines for standard output.
type Output { text: Text = "" }

const output_buffer_bytes = 1 << 16

fn Output.line(edit self, line: Str) {
  @text.add(line)
  @text.push('\n')
  if @text.size >= output_buffer_bytes { @flush() }
}

fn Output.flush(edit self) {
  if @text.is_empty() { return }
  io.write_stdout(@text)
  @text.clear()
}
