// The log of the changes since the last checkpoint.
//
// It holds changes and not pages, so a match that consumes a thousand pages is still one entry in
// one block, which is either whole or ignored. A commit begins a new block, so that a torn write
// can't harm an earlier one. A log is never added to by a later run, because a run can't tell
// whether the bytes that it finds have reached the disk.
import bytes { Bytes }
import io
import ./block { Damaged, block_size }
import ./book { Change }

// This many of the largest changes fit in a block.
const changes_per_block = 90

// `generation` names the checkpoint that the changes follow, and `commit_start` is the position of
// the first block that was synced together with this one.
data Record { generation: Int, commit_start: Size, changes: List<Change> }

Record is Bytes { is_saved = true }

pub type Writer { file: io.File, generation: Int, pub readonly block_count: Size = 0 }

pub fn Writer.create(folder: Path, generation: Int) -> Writer {
  claim if succeeds { io.sync returned _ }

  file = io.create_new("{folder}/log", replacing: "{folder}/pages")
  io.sync(folder)
  Writer { file, generation }
}

// Adds changes to the log, and returns once they're on the disk.
pub fn Writer.commit(edit self, changes: [Change]) {
  claim if succeeds { io.File.sync returned _ }
  claim before io.File.write_at(_, _, _) { not io.File.sync called }

  commit_start = @block_count
  for part in changes.chunks(changes_per_block) {
    record = Record { generation: @generation, commit_start, changes: part }
    block.write(@file, @block_count, u32(@block_count), record)
    @block_count += 1
  }

  @file.sync()
}

pub fn exists(folder: Path) -> Bool { io.exists("{folder}/log") }
pub fn remove(folder: Path) { io.remove("{folder}/log") }

// Passes on the changes that follow a checkpoint, in order, up to where a crash tore the log.
pub fn replay<E>(folder: Path, generation: Int, apply: fn(Change) fails E) {
  file = io.open("{folder}/log")
  var torn_at: Size? = none
  for position in 0..file.size() / block_size {
    record = read_record(file, position, generation) else {
      torn_at = torn_at else position
      continue
    }

    if torn_at is some(gap) {
      // A commit begins only once those before it are on the disk, so no crash made this gap.
      if record.commit_start > gap {
        fail Damaged { problem: "block {gap} of its log can't be read" }
      }
    } else {
      for change in record.changes { apply(change) }
    }
  }
}

// Returns none for a block that's torn, or whose changes are already in the pages.
fn read_record(file: io.File, position: Size, generation: Int) -> Record? {
  record = try block.read<Record>(file, position, u32(position))
  if record.generation > generation { fail Damaged { problem: "its log is newer than its pages" } }
  if record.generation == generation { record } else { none }
}
