import system { FakeDisk }
import ./model { Model }
import ./offers { Offer }

with Fs, Disk, FileInfo, FileControl = FakeDisk.new()

// With these, a few offers spill from the cache, split pages and bring on checkpoints.
const tiny = Tuning {
  cache_size: 8,
  log_blocks: 3,
  capacities: Capacities { branch: 3, leaf: 3, queue: 2 },
}

fn buy(id: OfferId, price: Int, quantity: Int) -> Change {
  :place(Offer { id, side: :buy, price, quantity })
}

fn sell(id: OfferId, price: Int, quantity: Int) -> Change {
  :place(Offer { id, side: :sell, price, quantity })
}

// Offer 8 consumes three pages and part of a fourth.
const commits: List<List<Change>> = [
  [sell(5, 101, 2), sell(4, 100, 2), sell(3, 100, 2), sell(2, 100, 2), sell(1, 100, 2)],
  [sell(6, 100, 2), sell(7, 101, 2), :cancel(3)],
  [buy(8, 101, 9)],
  [sell(9, 101, 2), buy(10, 99, 1)],
]

fn model_of(changes: [Change]) -> Model {
  var model = Model {}
  for change in changes {
    match change {
      :place(offer) => model.place(offer)
      :cancel(id) => model.cancel(id)
    }
  }

  model
}

fn Store.agrees_with(edit self, model: Model) -> Bool {
  _ = @audit()
  var matches = List<Match>()
  @each_match(MatchRange { after: 0, last: @match_count() }, (_, made) => matches.push(made))
  for id in 0..=11 {
    expected = model.find(id).map(entry => (entry.matched, entry.canceled, entry.waiting))
    if @standing(id).map(found => (found.matched, found.canceled, found.waiting)) != expected {
      return false
    }
  }

  matches == model.matches
}

// Runs until something fails, and returns how many commits were acknowledged, and if it closed.
fn run_commits() -> (Size, Bool) {
  var acknowledged: Size = 0
  is_closed = {
    var store = Store.open("book", tiny)
    for changes in commits {
      _ = store.commit(changes)
      acknowledged += 1
      store.checkpoint_if_due()
    }

    store.close()
    true
  } catch _ {
    false
  }

  (acknowledged, is_closed)
}

fn first_commits(count: Size) -> List<Change> {
  commits.first_items(count).flat_map(changes => changes)
}

// Expects every acknowledged commit, and all or none of the next. Then it sends everything again,
// and a last offer whose matches show that no other has lost its place.
fn expect_recovery(acknowledged: Size) {
  var store = Store.open("book", tiny)
  has_next = store.agrees_with(model_of(first_commits(acknowledged + 1)))
  expect has_next or store.agrees_with(model_of(first_commits(acknowledged)))

  // What a recovered book has shown can't be taken back by another power cut.
  _ = take store
  Disk.restart(0)
  var reopened = Store.open("book", tiny)
  expect reopened.agrees_with(model_of(first_commits(acknowledged + Int(has_next))))

  changes = first_commits(commits.size) + [buy(11, 101, 4)]
  _ = reopened.commit(changes)
  expect reopened.agrees_with(model_of(changes))
}

// More than the number of changes that `run_commits` makes to the disk.
const disk_steps = 150

test "a power cut at any step loses nothing that was acknowledged" {
  set_time_limit(120s)
  create("book")
  Disk.garbles_torn_writes = true
  step = each(0..=disk_steps)
  Disk.power_loss_after = step
  (acknowledged, is_closed) = run_commits()
  if step == disk_steps { expect is_closed }
  Disk.restart(each(0..3))
  expect_recovery(acknowledged)
}

test "a disk error at any step loses nothing that was acknowledged" {
  set_time_limit(120s)
  create("book")
  step = each(0..=disk_steps)
  Fs.failing_changes = [step]
  (acknowledged, is_closed) = run_commits()
  if step == disk_steps { expect is_closed }
  Fs.failing_changes = []
  expect_recovery(acknowledged)
}

test "a power cut at any step of a recovery loses nothing" {
  set_time_limit(120s)
  create("book")
  _ = Store.open("book", tiny).commit(first_commits(3))
  step = each(0..=disk_steps)
  Disk.power_loss_after = step
  is_open = {
    _ = Store.open("book", tiny)
    true
  } catch _ {
    false
  }

  if step == disk_steps { expect is_open }
  Disk.restart(each(0..3))
  expect_recovery(3)
}

test "a closed book is one file, and isn't made again" {
  create("book")
  expect run_commits() == (commits.size, true)
  expect io.list_names("book") == ["pages"]
  expect create("book") fails Unavailable.exists
  expect_recovery(commits.size)
}

test "a new book doesn't adopt another's log" {
  create("book")
  _ = Store.open("book", tiny).commit(first_commits(1))
  io.remove("book/pages")
  expect create("book") fails Unavailable.exists
}

test "a log that doesn't follow from the pages is reported, and kept" {
  create("book")
  var writer = log.Writer.create("book", 0)
  writer.commit([:cancel(1)])
  expect Store.open("book", tiny) fails Damaged { problem: "its log doesn't follow from its pages" }
  expect log.exists("book")
}
