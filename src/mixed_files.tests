// Backups that are put back, and files from other books. Only those that belong together may open.
import clock { FakeRandom }
import io
import random
import system { FakeDisk }
import ./block { Damaged }
import ./book { Change }
import ./faults { fail_after_rename, with_fault }
import ./helpers { Files, buy, files_in, put_back, sell, tiny }
import ./model { Model, model_of }
import ./store {
  Store, Tuning, agrees, commit_and_close, commits, create, first_commits, open_or_refuse,
}

with Fs, Disk, FileInfo, FileControl = FakeDisk.new()

// A test with parameters would otherwise get generated numbers, which repeat as real ids don't.
with Random = FakeRandom.new()

// Leaves a store's last checkpoint still to be copied.
fn fail_to_close(take store: Store) {
  var unclosed: Store? = store
  fail_after_rename(() => if unclosed.take() is some(closing) { closing.close() })
}

test "a checkpoint that a crash left isn't copied into an older backup of the pages" {
  create("book")
  backup = io.read("book/pages")
  var store = Store.open("book", tiny)
  _ = store.commit([:place(sell(1, 100, 2))])
  store.close()

  store = Store.open("book", tiny)
  _ = store.commit([:place(sell(2, 200, 2))])
  fail_to_close(store)

  Fs.files["book/pages"] = backup
  expect Store.open("book", tiny) fails Damaged {
    problem: "its checkpoint doesn't follow from its pages",
  }

  expect io.read("book/pages") == backup
}

test "a checkpoint isn't copied into other pages, even if their header can't be read" {
  create("book")
  commit_and_close([:place(buy(1, 90, 1))])
  var other = io.read("book/pages")
  other[20] ^= 1

  put_back("book", Map())
  create("book")
  commit_and_close([:place(sell(1, 100, 1))])
  var store = Store.open("book", tiny)
  _ = store.commit([:place(sell(2, 100, 1))])
  fail_to_close(store)

  io.save("book/pages", other)
  expect Store.open("book", tiny) fails Damaged {
    problem: "its pages aren't all from the same checkpoint",
  }
}

test "any backup of the pages, put back after any crash, gives a book that once was, or is refused" {
  set_time_limit(120s)
  create("book")
  var backups: List<List<u8>> = [io.read("book/pages")]
  for changes in commits[..3] {
    commit_and_close(changes)
    backups.push(io.read("book/pages"))
  }

  step = each(0..=50)
  has_finished = with_fault(:failed_change, step, () => commit_and_close(commits[3]))
  if step == 50 { expect has_finished }

  restored = each(0..backups.size)
  Fs.files["book/pages"] = backups[restored]
  var store = Store.open("book", tiny) catch Damaged(_) {
    // The latest backup is just what the other files follow from.
    expect restored < 3 and io.read("book/pages") == backups[restored]
    return
  }

  expect [restored, 4].any(count => agrees(edit store, model_of(first_commits(count))))
}

// A closed book, and what it holds.
type Backup { pages: List<u8>, model: Model }

// A run that led from one backup to another, and the files that a crash in it could leave.
type Run { from: Size, to: Size, log_files: Files, checkpoint: List<u8> }

// The pasts of some books, each of which has been put back to earlier backups and gone on again.
type Archive { backups: List<Backup> = [], runs: List<Run> = [] }

fn Archive.add_book(edit self) {
  put_back("book", Map())
  create("book")
  @backups.push(Backup { pages: io.read("book/pages"), model: Model {} })
}

fn Archive.add_run(edit self, from: Size, change: Change) {
  put_back("book", Map.of_pairs([("pages", @backups[from].pages)]))
  var store = Store.open("book", Tuning {})
  _ = store.commit([change])
  var log_files = files_in("book")
  log_files.retain((name, _) => name != "pages")

  fail_to_close(store)
  checkpoint = io.read("book/checkpoint")

  // With its log, recovery would make one more checkpoint.
  for name, _ in log_files { io.remove("book/{name}") }
  _ = Store.open("book", Tuning {})

  var model = copy @backups[from].model
  model.apply(change)
  @runs.push(Run { from, to: @backups.size, log_files, checkpoint })
  @backups.push(Backup { pages: io.read("book/pages"), model })
}

// Where a run's file takes the book, or none if it doesn't belong with that backup.
fn Run.end_from(self, backup: Size?) -> Size? {
  if backup == @from or backup == @to { @to } else { none }
}

test "files from any books and histories are recovered if they belong together, and else refused" (
  seed: u64,
) {
  set_time_limit(120s)
  io.make_folders("book")
  var rng = random.new(seed), archive = Archive {}
  for _ in 0..2 { archive.add_book() }
  for id in 0..6 {
    offer = if rng.below(2) == 0 { buy(id, 100, 1 + id) } else { sell(id, 100 - id, 1 + id) }
    archive.add_run(rng.below(archive.backups.size), :place(offer))
  }

  for backup, Backup { pages, .. } in archive.backups {
    for logged in archive.runs {
      var files: Files = Map.of_pairs([("pages", pages)]), expected: Size? = backup
      if rng.below(2) == 0 {
        interrupted = archive.runs[rng.below(archive.runs.size)]
        files["checkpoint"] = interrupted.checkpoint
        expected = interrupted.end_from(expected)
      }

      if rng.below(4) > 0 {
        files["log"] = logged.log_files["log"]
        if rng.below(4) > 0 { files["log_end"] = logged.log_files["log_end"] }
        expected = logged.end_from(expected)
      }

      put_back("book", files)
      var opened = open_or_refuse()
      expect (opened is none) == (expected is none)
      if edit opened is some(store) {
        expect agrees(edit store, archive.backups[try expected].model)
      }
    }
  }
}
