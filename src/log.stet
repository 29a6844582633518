// The log of the changes since the last checkpoint.
//
// It holds changes and not pages, so a match that consumes a thousand pages is still one entry in
// one block, which is either whole or ignored. A commit begins a new block, so that a torn write
// can't harm an earlier one. A log is never added to by a later run, because a run can't tell
// whether the bytes that it finds have reached the disk.
//
// A log that has lost its last blocks looks just like one that a crash tore. So after each commit,
// the file `log_end` says how many blocks have been synced. That file isn't synced itself, so a
// power cut may leave it behind the log or unreadable, but never ahead.
//
// Other books and histories count their checkpoints alike. So a log has an id of its own, and gives
// the seal of the checkpoint that it follows. The checkpoint that takes it in gives that id.
import bytes { Bytes }
import io
import ./block { Damaged, block_size }
import ./book { Change }
import ./page { LogId, Seal, new_log_id }
import ./pager { Base }

// This many of the largest changes fit in a block, or fewer if offers have owners.
const changes_per_block = 89
const owned_changes_per_block = 75

// `generation` counts the checkpoints that the changes follow, and `commit_start` is the position
// of the first block that was synced together with this one. For a block that has no `origin`, see
// src/unsealed.stet.
pub data Record {
  generation: Int,
  commit_start: Size,
  changes: List<Change>,
  origin: Origin? = none,
}

pub data Origin { log_id: LogId, follows: Seal }

Record is Bytes { is_saved = true }

// What `log_end` holds.
data End { generation: Int, block_count: Size }

End is Bytes { is_saved = true }

// No other block has this number, so old bytes that a power cut exposes can't pass for an End.
const end_number = u32.max_value()

pub type Writer {
  file: io.File,
  end_file: io.File,
  origin: Origin,
  pub readonly generation: Int,
  pub readonly block_count: Size = 0,
  // The changes in the blocks that have been written, from the first block to the last.
  written: ProofOnly<List<Change>> = proof_only([]),
}

pub fn Writer.create(folder: io.Folder, base: Base) -> Writer {
  // The log's name is on the disk before anything is committed to it.
  claim if succeeds {
    after io.Folder.create_new returned _ { io.Folder.sync(_, "") returned _ }
  }

  claim if succeeds { io.Folder.sync returned _ }
  claim if succeeds {
    result.generation == base.generation and result.block_count == 0
  }

  file = folder.create_new("log", replacing: "pages")
  end_file = folder.create_new("log_end", replacing: "pages")
  folder.sync()
  origin = Origin { log_id: new_log_id(), follows: base.seal }
  Writer { file, end_file, origin, generation: base.generation }
}

pub fn Writer.id(self) -> LogId { @origin.log_id }

// Adds changes to the log, and returns once they're on the disk.
pub fn Writer.commit(edit self, changes: [Change]) {
  // The blocks that it adds hold just these changes, in order.
  claim if succeeds { @written == old @written + changes }
  claim before Writer.append(_, record) {
    record.generation == old @generation
      and record.commit_start == old @block_count
      and record.origin == old @origin
  }

  claim never uses files except [Writer.append, io.File.sync, Writer.mark_end]

  // The log is synced after the last of them.
  claim if succeeds {
    any io.File.sync(file) returned _ { file.name == @file.name }
  }

  claim before Writer.append(_, _) { not io.File.sync called }

  // Only then is its end marked, so the mark never counts a block that a crash could tear.
  claim before Writer.mark_end(_) { io.File.sync returned _ }
  claim if succeeds { Writer.mark_end returned _ }

  commit_start = @block_count
  has_owners = changes.any(change => change is :place(offer) and offer.owner is not none)
  for part in changes.chunks(if has_owners { owned_changes_per_block } else { changes_per_block }) {
    invariant @written + _rest.remaining().flat_map(rest => rest) == old @written + changes

    @append(Record { generation: @generation, commit_start, changes: part, origin: @origin })
  }

  @file.sync()
  @mark_end()
}

fn Writer.mark_end(self) {
  claim never uses files except [block.write]
  claim before block.write<End>(file, _, _, end) {
    file.name == @end_file.name
      and end == End { generation: @generation, block_count: @block_count }
  }

  block.write(@end_file, 0, end_number, End { generation: @generation, block_count: @block_count })
}

fn Writer.append(edit self, record: Record) {
  // `written` grows by what's really written, in the block after the last.
  claim if succeeds {
    block.write.calls.size == 1
      and block.write returned _
      and @block_count == old @block_count + 1
      and @written == old @written + record.changes
  }

  claim before block.write<Record>(file, position, number, value) {
    file.name == old @file.name
      and position == old @block_count
      and number == position
      and value == record
  }

  block.write(@file, @block_count, u32(@block_count), record)
  @block_count += 1
  @written = proof_only(@written + record.changes)
}

// Whether a run ended without removing its log.
pub fn has_leftovers(folder: io.Folder) -> Bool { folder.exists("log") or folder.exists("log_end") }

pub fn remove(folder: io.Folder) {
  folder.remove("log_end", durable: false)
  folder.remove("log")
}

// The log that an earlier run left. If `first` can't be read, nothing is replayed.
pub type Reader { file: io.File?, pub readonly first: Record?, end: End? }

// Returns none if there's nothing to recover.
pub fn Reader.open(folder: io.Folder) -> Reader? {
  file = open_if_there(folder, "log")
  end_file = open_if_there(folder, "log_end")
  if file is none and end_file is none { return none }
  first = if file is some(logged) { block.read<Record>(logged, 0, 0) } else { none }
  Reader {
    file,
    first,
    end: if end_file is some(marked) { block.read<End>(marked, 0, end_number) } else { none },
  }
}

fn open_if_there(folder: io.Folder, name: Str) -> io.File? {
  if folder.exists(name) { folder.open(name) } else { none }
}

pub fn Reader.id(self) -> LogId? { (try @first).id() }

fn Record.id(self) -> LogId? { @origin?.log_id }

// Fails if the log is damaged, or doesn't belong with this checkpoint.
pub fn Reader.verify(self, base: Base) {
  @verify_blocks(base.generation)
  first = @first else return
  if first.is_taken_in_by(base) { return }
  if not first.follows(base) { fail not_following() }
  @verify_one_origin()
}

// Fails if a block that was synced can't be read, or if any is newer than this checkpoint.
pub fn Reader.verify_blocks(self, generation: Int) {
  @each_change(generation, _ => {})
}

// Returns the changes that follow a checkpoint.
pub fn Reader.changes(self, generation: Int) -> List<Change> {
  var changes = List<Change>()
  @each_change(generation, change => changes.push(change))
  changes
}

// Fails if a block of another log could be replayed along with the first.
pub fn Reader.verify_one_origin(self) {
  first = @first else return
  file = @file else panic("its first block was read")
  for position in 1..file.size() / block_size {
    record = read_record(file, position, first.generation) else continue
    if record.origin != first.origin { fail not_following() }
  }
}

fn Record.follows(self, base: Base) -> Bool {
  @generation == base.generation and @origin?.follows == base.seal
}

// A crash may come after a checkpoint and before its log is removed.
fn Record.is_taken_in_by(self, base: Base) -> Bool {
  @generation < base.generation and @id() == base.seal.log_id
}

// Passes on the changes that follow a checkpoint, in order, up to where a crash tore the log.
// It fails with `Damaged` if that's short of the marked end.
pub fn Reader.each_change<E>(self, generation: Int, visit: fn(Change) fails E) {
  claim if succeeds and @file is not none { visit_blocks(generation: generation) returned _ }
  claim visit_blocks.calls.size <= 1
  claim if succeeds and @end is some(end) and end.generation == generation and end.block_count > 0 {
    last visit_blocks returned count and count >= end.block_count
  }

  visited = if @file is some(file) { visit_blocks(file, generation, visit) } else { 0 }
  end = @end else return
  if end.generation > generation { fail newer_than_pages() }
  if end.generation == generation and visited < end.block_count { fail unreadable(visited) }
}

// Returns how many blocks it visited.
fn visit_blocks<E>(file: io.File, generation: Int, visit: fn(Change) fails E) -> Size {
  claim if succeeds { result == visit_record.calls.size }

  // Blocks are read in order from the first, and each is visited before the next is read, until one
  // can't be. None is visited twice, or after that one.
  claim before read_record(_, position, wanted) {
    position == read_record.calls.size and wanted == generation
  }

  claim before visit_record(record, _) {
    last read_record returned some(found)
      and found == record
      and not read_record returned none
      and visit_record.calls.size + 1 == read_record.calls.size
  }

  // It doesn't stop early.
  claim before read_record(_, _, _) {
    read_record returned none or visit_record.calls.size == read_record.calls.size
  }

  claim if succeeds {
    (any io.File.size(_) returned size { read_record.calls.size == size / block_size })
      and (read_record returned none or visit_record.calls.size == read_record.calls.size)
  }

  var torn_at: Size? = none
  block_count = file.size() / block_size
  for position in 0..block_count {
    invariant read_record.calls.size == position
    invariant (torn_at is none) == (not read_record returned none)
    invariant visit_record.calls.size == (torn_at else position)

    record = read_record(file, position, generation) else {
      torn_at = torn_at else position
      continue
    }

    if torn_at is some(gap) {
      // A commit begins only once those before it are on the disk, so no crash made this gap.
      if record.commit_start > gap { fail unreadable(gap) }
    } else {
      visit_record(record, visit)
    }
  }

  torn_at else block_count
}

fn visit_record<E>(record: Record, visit: fn(Change) fails E) {
  for change in record.changes { visit(change) }
}

// Returns none for a block that's torn, or whose changes are already in the pages.
fn read_record(file: io.File, position: Size, generation: Int) -> Record? {
  // Changes from before the last checkpoint are never replayed, and an intact block of later ones
  // is.
  claim if succeeds {
    last block.read<Record>(_, position, _) returned found
      and result
        == if found is some(saved) and saved.generation == generation { found } else { none }
  }

  record = try block.read<Record>(file, position, u32(position))
  if record.generation > generation { fail newer_than_pages() }
  if record.generation == generation { record } else { none }
}

fn unreadable(position: Size) -> Damaged {
  Damaged { problem: "block {position} of its log can't be read" }
}

pub fn not_following() -> Damaged { Damaged { problem: "its log doesn't follow from its pages" } }
fn newer_than_pages() -> Damaged { Damaged { problem: "its log is newer than its pages" } }
