import system { FakeDisk }
import ./helpers { book_folder }
import ./offers { Offer }

with Fs, Disk, FileInfo, FileControl = FakeDisk.new()

fn cancels(count: Size) -> List<Change> { List.filled_by(count, id => :cancel(id)) }

// Writes generation 5, with a commit in block 0 and then one in blocks 1 to 3.
fn write_log() {
  var writer = Writer.create(book_folder(), 5)
  writer.commit(cancels(200)[..10])
  writer.commit(cancels(200)[10..])
}

fn replayed(generation: Int) -> List<Change> {
  var changes = List<Change>()
  reader = Reader.open(book_folder()) else panic("a log was written")
  reader.replay(generation, change => changes.push(change))
  changes
}

fn damage_block(position: Int) { Fs.files["book/log"][position * block_size + 20] ^= 1 }

test "what was committed is replayed after a power cut, but only on its own checkpoint" {
  write_log()
  Disk.restart(0)
  expect replayed(5) == cancels(200)
  expect replayed(6).is_empty()
  expect replayed(4) fails Damaged { problem: "its log is newer than its pages" }
}

test "a torn last commit is replayed only up to the tear" {
  write_log()
  position = each(1..=3)
  if each(true, false) {
    damage_block(position)
  } else {
    Fs.files["book/log"].truncate(position * block_size + 700)
  }

  expect replayed(5) == cancels(10 + (position - 1) * changes_per_block)
}

test "damage to an earlier commit isn't taken for a tear" {
  write_log()
  damage_block(0)

  // The last commit may be torn as well.
  for position in 1..each(1..=3) { damage_block(position) }
  expect replayed(5) fails Damaged { problem: "block 0 of its log can't be read" }
}

test "a full block of the largest changes fits" {
  most = Int.max_value()
  offer = Offer { id: most, side: :sell, price: most, quantity: most }
  changes = List.filled(changes_per_block, Change.place(offer))
  expect block.encode(0, Record { generation: most, commit_start: 1 << 56, changes }).size
    == block_size
}
