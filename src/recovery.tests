// Recovery from power cuts and disk errors, which mustn't lose anything that was acknowledged.
import clock { FakeRandom }
import random
import system { FakeDisk }
import ./block { Damaged }
import ./faults { Fault, with_fault }
import ./helpers { book_folder, buy, random_history, sell, tiny }
import ./model { Model, model_of }

with Fs, Disk, FileInfo, FileControl = FakeDisk.new()

// A test with parameters would otherwise get generated numbers, which repeat as real ids don't.
with Random = FakeRandom.new()

// Makes all of `commits` and closes the book, counting those that are acknowledged.
fn run_commits(edit acknowledged: Size) {
  var store = Store.open("book", tiny)
  for changes in commits {
    _ = store.commit(changes)
    acknowledged += 1
    store.checkpoint_if_due()
  }

  store.close()
}

// Expects every acknowledged commit, and all or none of the next. Then it sends everything again,
// and a last offer whose matches show that no other has lost its place.
fn expect_recovery(acknowledged: Size) {
  var store = Store.open("book", tiny)
  has_next = agrees(edit store, model_of(first_commits(acknowledged + 1)))
  expect has_next or agrees(edit store, model_of(first_commits(acknowledged)))

  // What a recovered book has shown can't be taken back by another power cut.
  _ = take store
  Disk.restart(0)
  var reopened = Store.open("book", tiny)
  expect agrees(edit reopened, model_of(first_commits(acknowledged + Int(has_next))))

  changes = first_commits(commits.size) + [:place(buy(11, 101, 4))]
  _ = reopened.commit(changes)
  expect agrees(edit reopened, model_of(changes))
}

// More than the number of changes that `run_commits` makes to the disk.
const disk_steps = 150

test "a power cut at any step loses nothing that was acknowledged" {
  set_time_limit(120s)
  create("book")
  var acknowledged: Size = 0
  step = each(0..=disk_steps)
  is_closed = with_fault(:power_cut, step, each(0..3), () => run_commits(edit acknowledged))
  if step == disk_steps { expect is_closed }
  expect_recovery(acknowledged)
}

test "a disk error at any step loses nothing that was acknowledged" {
  set_time_limit(120s)
  create("book")
  var acknowledged: Size = 0
  step = each(0..=disk_steps)
  is_closed = with_fault(:failed_change, step, garbles: false, () => run_commits(edit acknowledged))
  if step == disk_steps { expect is_closed }
  expect_recovery(acknowledged)
}

test "a power cut at any step of a recovery loses nothing" {
  set_time_limit(120s)
  create("book")
  _ = Store.open("book", tiny).commit(first_commits(3))
  step = each(0..=disk_steps)
  is_open =
    with_fault(:power_cut, step, each(0..3), garbles: false, () => { _ = Store.open("book", tiny) })

  if step == disk_steps { expect is_open }
  expect_recovery(3)
}

test "a closed book is one file, and isn't made again" {
  create("book")
  var acknowledged: Size = 0
  run_commits(edit acknowledged)
  expect acknowledged == commits.size
  expect io.list_names("book") == ["pages"]
  expect create("book") fails Unavailable.exists
  expect_recovery(commits.size)
}

// Sends a history to the book through any number of crashes. `model` is what the book must hold.
type Workload {
  history: List<Change>,
  tuning: Tuning,
  model: Model = Model {},
  acknowledged: Size = 0,
  sent: Size = 0,
}

// Commits the next changes that haven't been acknowledged.
fn Workload.send(edit self, edit store: Store, count: Size) {
  @sent = min(@acknowledged + count, @history.size)
  changes = copy @history[@acknowledged..@sent]
  _ = store.commit(changes)
  for change in changes { @model.apply(change) }
  @acknowledged = @sent
  store.checkpoint_if_due()
}

// Expects all that was acknowledged, and then only the first few of the changes that weren't.
fn Workload.expect_recovery(edit self) {
  var store = Store.open("book", @tuning)
  progress = store.progress()
  for change in @history[@acknowledged..@sent] {
    if progress_of(@model) >= progress and agrees(edit store, @model) { break }
    @model.apply(change)
  }

  @sent = @acknowledged
  expect agrees(edit store, @model)
}

// Sends the rest, and then sweeps both sides, to show each offer in the place that it would have
// had with no crash.
fn Workload.expect_unbroken_ending(self) {
  end = @history.size
  sweeps: List<Change> = [
    :place(buy(end, 999, 1 << 20)),
    :cancel(end),
    :place(sell(end + 1, 0, 1 << 20)),
  ]
  var store = Store.open("book", @tuning)
  expect agrees(edit store, @model)
  _ = store.commit(@history[@acknowledged..] + sweeps)
  expect agrees(edit store, model_of(@history + sweeps))
}

fn with_random_fault(edit rng: random.Rng, work: fn() fails io.Error | Damaged | Unavailable) {
  // A commit may take a few steps or hundreds, so the step is drawn at every scale.
  fault = if rng.below(2) == 0 { Fault.power_cut } else { Fault.all[rng.below(4)] }
  step = rng.below(if fault == :failed_sync { 8 } else { 4 << rng.below(7) })
  _ = with_fault(fault, step, rng.below(1000), work)
  if rng.below(2) == 0 { Disk.drop_cache() }
}

test "a fault at any step of a commit of several log blocks keeps its first changes, in order" {
  set_time_limit(120s)
  create("book")
  var rng = random.new(1)
  var workload = Workload { history: random_history(edit rng, 250), tuning: Tuning {} }
  var store = Store.open("book", workload.tuning)
  workload.send(edit store, 10)

  // The steps are three writes, a sync, and the write that marks the end.
  fault = each(Fault.power_cut, :failed_change)
  step = each(0..=5)
  seed = if fault == :power_cut { each(0..24) } else { 0 }
  has_finished = with_fault(fault, step, seed, () => workload.send(edit store, 240))
  expect has_finished == (step == 5)
  _ = take store

  workload.expect_recovery()
  Disk.restart(0)
  workload.expect_unbroken_ending()
}

test "any history, through any series of faults, ends as it would have with none" (seed: u64) {
  set_time_limit(120s)
  create("book")
  var rng = random.new(seed)
  tuning = Tuning {
    cache_size: [8, 40, 1000][rng.below(3)],
    log_blocks: 1 + rng.below(8),
    capacities: Capacities { branch: 8, leaf: 3 + rng.below(20), queue: 2 + rng.below(3) },
  }

  var workload = Workload { history: random_history(edit rng, 800), tuning }
  for _ in 0..6 {
    // Some commits take several blocks of the log.
    sizes = List.filled_by(4, _ => if rng.below(4) == 0 {
      110 + rng.below(130)
    } else {
      1 + rng.below(8)
    })

    var store = Store.open("book", tuning)
    expect store.progress() == progress_of(workload.model)
    workload.send(edit store, rng.below(3))
    with_random_fault(edit rng, () => for size in sizes { workload.send(edit store, size) })
    _ = take store

    for _ in 0..rng.below(3) {
      with_random_fault(edit rng, () => { _ = Store.open("book", tuning) })
    }

    workload.expect_recovery()
    if rng.below(2) == 0 { Disk.restart(rng.below(1000)) }
  }

  workload.expect_unbroken_ending()
}

test "a log that doesn't follow from the pages is reported, and kept" {
  create("book")
  var writer = log.Writer.create(book_folder(), Store.open("book", tiny).book.read_base())
  writer.commit([:cancel(1)])
  expect Store.open("book", tiny) fails Damaged { problem: "its log doesn't follow from its pages" }
  expect io.exists("book/log")
}
