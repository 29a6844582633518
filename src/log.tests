import system { FakeDisk }
import ./helpers { book_folder }
import ./offers { Offer }

with Fs, Disk, FileInfo, FileControl = FakeDisk.new()

const base = Base { generation: 5, seal: Seal { digest: 1, log_id: 2 } }

fn cancels(count: Size) -> List<Change> { List.filled_by(count, id => :cancel(id)) }

// Writes generation 5, with a commit in block 0 and then one in blocks 1 to 3.
// `log_end` is left as it was after the first `marked` of them, as a power cut may leave it.
fn write_log(marked: Size = 2) {
  var writer = Writer.create(book_folder(), base), ends: List<List<u8>> = [[]]
  for changes in [cancels(10), copy cancels(200)[10..]] {
    writer.commit(changes)
    ends.push(io.read("book/log_end"))
  }

  Fs.files["book/log_end"] = ends[marked]
}

fn replayed(generation: Int) -> List<Change> {
  reader = Reader.open(book_folder()) else panic("a log was written")
  reader.changes(generation)
}

fn verify(on: Base) {
  reader = Reader.open(book_folder()) else panic("a log was written")
  reader.verify(on)
}

fn damage_block(position: Int) { Fs.files["book/log"][position * block_size + 20] ^= 1 }

test "what was committed is replayed after a power cut, but only on its own checkpoint" {
  write_log()
  Disk.restart(0)
  expect replayed(5) == cancels(200)
  expect replayed(6).is_empty()
  expect replayed(4) fails Damaged { problem: "its log is newer than its pages" }
}

test "a torn last commit is replayed only up to the tear" {
  write_log(marked: each(0, 1))
  position = each(1..=3)
  if each(true, false) {
    damage_block(position)
  } else {
    Fs.files["book/log"].truncate(position * block_size + 700)
  }

  expect replayed(5) == cancels(10 + (position - 1) * changes_per_block)
}

test "damage to an earlier commit isn't taken for a tear" {
  write_log(marked: each(0..=2))
  damage_block(0)

  // The last commit may be torn as well.
  for position in 1..each(1..=3) { damage_block(position) }
  expect replayed(5) fails Damaged { problem: "block 0 of its log can't be read" }
}

test "damage to a last commit that was synced isn't taken for a tear" {
  write_log()
  position = each(1..=3)
  damage_block(position)
  expect replayed(5) fails Damaged { problem }
    and problem == "block {position} of its log can't be read"
}

test "a log is replayed without its end, and an end counts only on its own checkpoint" {
  write_log()
  if each(true, false) {
    io.remove("book/log_end")
    expect replayed(5) == cancels(200)
  } else {
    io.remove("book/log")
    expect replayed(6).is_empty()
    expect replayed(5) fails Damaged { problem: "block 0 of its log can't be read" }
    expect replayed(4) fails Damaged { problem: "its log is newer than its pages" }
  }
}

test "a full block of the largest changes fits" {
  most = Int.max_value()
  offer = Offer { id: most, side: :sell, price: most, quantity: most }
  changes = each(
    List.filled(changes_per_block, Change.place(offer)),
    List.filled(owned_changes_per_block, Change.place(Offer { ..offer, owner: most })),
    List.filled(changes_per_block, Change.reprice(most, most)),
  )

  origin = Origin { log_id: most, follows: Seal { digest: u64.max_value(), log_id: most } }
  record = Record { generation: most, commit_start: 1 << 56, changes, origin }
  expect block.encode(0, record).size == block_size
}

test "a log belongs only with the checkpoint that it follows, and the one that took it in" {
  write_log()
  own_id = Reader.open(book_folder())?.id()
  verify(base)
  verify(Base { ..base, generation: each(6, 7), seal: Seal { digest: 3, log_id: own_id } })

  seal = each(Seal { ..base.seal, digest: 3 }, Seal { ..base.seal, log_id: each(none, some(3)) })
  expect verify(Base { ..base, generation: each(5, 6), seal }) fails Damaged {
    problem: "its log doesn't follow from its pages",
  }
}

test "a block of another log isn't replayed with this one" {
  write_log()
  other = io.read("book/log")
  remove(book_folder())
  write_log()
  at = each(0..4) * block_size
  io.open_to_write("book/log").write_at(at, other[at..at + block_size])
  expect verify(base) fails Damaged { problem: "its log doesn't follow from its pages" }
}

test "an older log's block that a power cut exposes in the last commit is taken for a tear" {
  write_log(marked: 1)
  stale = Record { generation: 2, commit_start: 0, changes: cancels(1) }
  block.write(io.open_to_write("book/log"), 1, 1, stale)
  verify(base)
  expect replayed(5) == cancels(10)
}
