// Making a book and filling it, and what the other tests of the store share. Those are in
// recovery.tests, damage.tests and mixed_files.tests.
import system { FakeDisk }
import ./block { Damaged }
import ./helpers { buy, files_in, sell, tiny }
import ./model { Entry, Model, model_of }
import ./offers { Offer }

with Fs, Disk, FileInfo, FileControl = FakeDisk.new()

// Offer 8 consumes three pages and part of a fourth.
pub const commits: List<List<Change>> = [
  [
    :place(sell(5, 101, 2)),
    :place(sell(4, 100, 2)),
    :place(sell(3, 100, 2)),
    :place(sell(2, 100, 2)),
    :place(sell(1, 100, 2)),
  ],
  [:place(sell(6, 100, 2)), :place(sell(7, 101, 2)), :cancel(3)],
  [:place(buy(8, 101, 9))],
  [:place(sell(9, 101, 2)), :place(buy(10, 99, 1))],
]

// All that was offered and canceled. Each change that has an effect adds to it, except a reprice.
fn progress_of(model: Model) -> i128 {
  model.entries.sum(entry => i128(entry.offer.quantity) + entry.canceled)
}

fn Store.progress(edit self) -> i128 {
  Summary { buys, sells } = @audit()
  buys.offered + buys.canceled + sells.offered + sells.canceled
}

pub fn agrees(edit store: Store, model: Model) -> Bool {
  // This rules out an offer that the model doesn't have.
  if store.progress() != progress_of(model) { return false }
  for entry in model.entries {
    Entry { offer, matched, canceled, waiting } = entry
    if store.standing(offer.id) != (Standing { offer, matched, canceled, waiting }) { return false }
  }

  var matches = List<Match>()
  store.each_match(
    MatchRange { after: 0, last: store.match_count() },
    (_, made) => matches.push(made),
  )
  matches == model.matches
}

pub fn first_commits(count: Size) -> List<Change> {
  commits.first_items(count).flat_map(changes => changes)
}

pub fn commit_and_close(changes: [Change]) {
  var store = Store.open("book", tiny)
  _ = store.commit(changes)
  store.close()
}

// Returns the book if it opens and passes its audit. A refusal has to leave the files as they were.
pub fn open_or_refuse() -> Store? {
  before = files_in("book")
  {
    var store = Store.open("book", tiny)
    _ = store.audit()
    some(store)
  } catch Damaged(_) {
    is_untouched = files_in("book") == before
    expect is_untouched
    none
  }
}

test "a new book doesn't adopt another's log" {
  create("book")
  _ = Store.open("book", tiny).commit(first_commits(1))
  io.remove("book/pages")
  expect create("book") fails Unavailable.exists
}

test "a folder that isn't a book is left as it was, whatever its files are called" {
  io.make_folders("book")
  text = "someone's notes\n".repeat(each(0, 1, 1000))
  names = ["pages", "log", "log_end", "staging", "checkpoint"][..].filter(_ => each(true, false))
  for name in names { io.save("book/{name}", text) }

  expect Store.open("book", tiny) fails _
  if not names.is_empty() { expect create("book") fails Unavailable.exists }
  expect io.list_names("book") == names.sorted().map(name => copy name)
  for name in names { expect io.read_text("book/{name}") == text }
}

test "real pages and log blocks hold any mix of the largest offers, with and without owners" {
  set_time_limit(120s)
  create("book")
  most = Int.max_value()
  (first_owned, owned_count) = (each(0, 69, 84, 147, 219, 220), each(1, 70, 148, 400))
  changes = List.filled_by(400, at => Change.place(Offer {
    id: most - 400 + at,
    side: :sell,
    price: most,
    quantity: most,
    owner: if first_owned <= at < first_owned + owned_count { most } else { none },
  }))

  var store = Store.open("book", Tuning {})
  _ = store.commit(if each(true, false) { changes.reversed() } else { changes })
  store.close()
  var reopened = Store.open("book", Tuning {})
  expect agrees(edit reopened, model_of(changes))
}
