// A book whose changes are durable. The book is always its last checkpoint plus its log.
//
// If any call fails, the Store must be dropped, since its memory may be ahead of its files. The
// next open recovers from the log.
part recovery

import io
import ./book { Book, Change, MatchRange, Outcome, Standing, Summary }
import ./log
import ./offers { Amount, Match, OfferId, Owner, Side, Trade }
import ./page { Capacities, Level, LogId }
import ./page_file
import ./pager { CacheSize }

// `log_blocks` is the size of log at which a checkpoint is due, so it bounds what a recovery
// has to replay.
pub data Tuning {
  cache_size: CacheSize = 16_384,
  log_blocks: Size = 4096,
  capacities: Capacities = Capacities {},
}

pub type Store { tuning: Tuning, book: Book, writer: log.Writer? = none, lock: io.Lock }
  // A recovery would skip changes that were logged under an earlier checkpoint's number.
  claim if @writer is some(writer) { writer.generation == @book.generation() }

// Why a book can't be made or opened.
pub table Unavailable | message: Str {
  missing             | "there's no book there, so create one first"
  exists              | "there's already a book there"
  in_use              | "the book is in use by another run"
}

const lock_wait = 10s

// Makes an empty book, and its folder.
pub fn create(path: Path) {
  folder = io.Folder.open_or_create(path)
  _lock = lock_folder(folder)

  // A new book mustn't recover from what another has left.
  if page_file.exists_in(folder) or log.has_leftovers(folder) or page_file.has_leftovers(folder) {
    fail Unavailable.exists
  }

  book.create(folder)
}

fn lock_folder(folder: io.Folder) -> io.Lock {
  folder.lock(lock_wait) catch io.Error { reason: :busy, .. } { fail Unavailable.in_use }
}

// Opens a book for this run alone, and recovers it if the last run didn't close it.
pub fn Store.open(path: Path, tuning: Tuning) -> Store {
  // Recovery works out the logged matches again, but never announces them.
  claim never uses Stdout

  // Only recovery changes a file.
  claim never uses files except [
    files.read,
    io.Folder.open_to_edit,
    io.Folder.lock,
    Book.open,
    Store.recover,
  ]

  claim never uses io.Folder.remove except [Store.recover]

  // It's never skipped, and it replays the log on the checkpoint that the pages were found at.
  claim if succeeds { Store.recover returned _ }
  claim before Store.replay(store, _) {
    any Book.open returned opened { store.book.generation() == opened.generation() }
  }

  if not page_file.exists_at(path) { fail Unavailable.missing }
  folder = io.Folder.open_to_edit(path)
  lock = lock_folder(folder)
  var store = Store { tuning, book: Book.open(folder, tuning.cache_size, tuning.capacities), lock }
  store.recover()
  store
}

// The changes whose outcomes say that they took effect, in order.
spec fn took_effect(changes: [Change], outcomes: [Outcome]) -> [Change] {
  outcome = outcomes.last() else return []
  at = outcomes.size - 1
  earlier = took_effect(changes, outcomes[..at])
  if outcome.reports_change() and changes.get(at) is some(change) {
    earlier + [change]
  } else {
    earlier
  }
}

// Applies changes in order, and returns their outcomes once they're durable.
pub fn Store.commit(edit self, changes: [Change]) -> List<Outcome> {
  claim if succeeds { result.size == changes.size }

  // Each change that's answered as placed, repriced or canceled was in a commit to the log.
  claim if succeeds {
    every i in 0..changes.size {
      if result[i].reports_change() {
        any log.Writer.commit(_, logged) returned _ { logged.has(changes[i]) }
      }
    }
  }

  // The book gets each change once, in order, and the answers are the book's.
  claim before Book.apply(_, change) { changes.get(Book.apply.calls.size) == change }
  claim if succeeds {
    Book.apply.calls.size == changes.size
      and every i in 0..changes.size { Book.apply.calls[i].result == result[i] }
  }

  // The log gets just the changes that took effect, once each and in that same order.
  claim log.Writer.commit.calls.size <= 1
  claim if succeeds {
    every log.Writer.commit(_, logged) returned _ { logged == took_effect(changes, result) }
  }

  var outcomes = List<Outcome>(), effective = List<Change>()
  for at, change in changes {
    invariant every i in 0..at {
      if outcomes[i].has_changed_book() { effective.has(changes[i]) }
    }

    invariant outcomes.size == at and effective == took_effect(changes, outcomes)

    outcome = @book.apply(change)
    if outcome.has_changed_book() { effective.push(change) }
    outcomes.push(outcome)
  }

  if not effective.is_empty() {
    var writer = @writer.take() else log.Writer.create(@book.folder(), @book.read_base())
    writer.commit(effective)
    @writer = writer
  }

  outcomes
}

pub fn Store.checkpoint_if_due(edit self) {
  if @writer is some(writer) and writer.block_count >= @tuning.log_blocks {
    @checkpoint(writer.id())
  }
}

// Leaves the whole book in its pages, so that the next run has nothing to recover.
pub fn Store.close(take self) {
  if @writer is some(writer) { @checkpoint(writer.id()) }
}

fn Store.checkpoint(edit self, log_id: LogId?) {
  // The log is kept until the pages have all that's in it.
  claim before log.remove(_) { Book.checkpoint returned _ }

  @writer = none
  @book.checkpoint(log_id)
  log.remove(@book.folder())
}

// The book is private, so that nothing can change it without going through the log.

pub fn Store.match_count(self) -> Int { @book.match_count }
pub fn Store.standing(edit self, id: OfferId) -> Standing? { @book.standing(id) }
pub fn Store.audit(edit self) -> Summary { @book.audit() }

pub fn Store.each_level<E>(edit self, side: Side, visit: fn(Level) fails E) {
  @book.each_level(side, visit)
}

pub fn Store.each_match<E>(edit self, range: MatchRange, visit: fn(Int, Match) fails E) {
  @book.each_match(range, visit)
}

pub fn Store.each_waiting<E>(edit self, owner: Owner, visit: fn(Standing) fails E) {
  @book.each_waiting(owner, visit)
}

pub fn Store.each_trade<E>(edit self, owner: Owner, after: Amount, visit: fn(Int, Trade) fails E) {
  @book.each_trade(owner, after, visit)
}
