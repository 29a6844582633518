// Files that are harmed or lost. The store has to give a book that it really had, or refuse.
import io
import system { FakeDisk }
import ./block { Damaged }
import ./faults { Fault, PlainDisk, kill_at, with_fault }
import ./helpers { Files, files_in, put_back, tiny }
import ./model { model_of }
import ./store {
  Store, Tuning, Unavailable, agrees, commit_and_close, commits, create, first_commits,
  open_or_refuse,
}

with Fs, Disk, FileInfo, FileControl = FakeDisk.new()

// What may happen to a file from some byte on.
type Harm = flip_bit | cut_short | zero_the_rest | remove

fn do_harm(harm: Harm, path: Text, at: Size) {
  edit contents = Fs.files.get(path) else panic("the file was listed")
  match harm {
    :flip_bit => contents[at] ^= 1
    :cut_short => contents.truncate(at)
    :zero_the_rest => for edit byte in contents[at..] { byte = 0 }
    :remove => _ = Fs.files.swap_remove(path)
  }
}

// More than the number of changes that one of `commits` and its checkpoint make to the disk.
const checkpoint_steps = 50

test "whichever file is harmed after a kill, the book has all that was acknowledged, or says so" {
  set_time_limit(120s)
  create("book")
  acknowledged = each(1..=commits.size)
  var store = Store.open("book", Tuning { ..tiny, cache_size: 100 })
  for changes in commits[..acknowledged] {
    _ = store.commit(changes)
    store.checkpoint_if_due()
  }

  _ = take store
  names = io.list_names("book")
  path = "book/{names[each(0..names.size)]}"
  at = each(0..Fs.files[path].size / block.block_size) * block.block_size + each(0, 14)
  harm = each(Harm.all)
  do_harm(harm, path, at)

  is_whole = {
    var reopened = Store.open("book", tiny)
    agrees(edit reopened, model_of(first_commits(acknowledged)))
  } catch e {
    expect match e {
      Damaged(_) => true
      Unavailable(why) => why == :missing and (path, harm) == ("book/pages", :remove)
      io.Error(_) => false
    }

    return
  }

  expect is_whole
}

test "the audit finds harm to any block of the pages, whatever is cached or changed" {
  set_time_limit(120s)
  create("book")
  commit_and_close(first_commits(3))
  var store = Store.open("book", Tuning { ..tiny, cache_size: each(8, 100) })
  _ = store.audit()
  if each(true, false) { _ = store.commit(commits[3]) }

  at = each(0..Fs.files["book/pages"].size / block.block_size) * block.block_size
  do_harm(each(Harm.flip_bit, :cut_short, :zero_the_rest), "book/pages", at + 8)
  expect store.audit() fails Damaged { .. }
}

test "wherever a kill comes and whichever block is then harmed, a refusal changes no file" {
  set_time_limit(120s)
  create("book")
  commit_and_close(first_commits(2))
  step = each(0..=checkpoint_steps)
  _ = kill_at(PlainDisk {}, "book", step, () => commit_and_close(commits[2]))
  left = files_in("book")
  if step == checkpoint_steps { expect left.keys() == ["pages"] }

  for name, contents in left {
    for at in 0..contents.size by block.block_size {
      for harm in [Harm.flip_bit, :cut_short] {
        put_back("book", left)
        do_harm(harm, "book/{name}", at + 14)
        var store = open_or_refuse() else continue
        expect [2, 3].any(count => agrees(edit store, model_of(first_commits(count))))
      }
    }
  }
}

// Expects a book that I had, or else that it can't even be opened, whichever files are lost along
// with the checkpoint. `left` is from a crash on the way from `saved` commits to three.
fn expect_no_half_copy(left: Files, saved: Size) {
  if not left.has("checkpoint") { return }
  for also_lost in [List<Text>(), ["log"], ["log_end"], ["log", "log_end"]] {
    put_back("book", left)
    for name in also_lost + ["checkpoint"] { io.remove("book/{name}") }
    has_end =
      io.exists("book/log_end") and block.read_intact(io.open("book/log_end"), 0) is not none
    var store = Store.open("book", tiny) catch Damaged(_) { continue }
    if agrees(edit store, model_of(first_commits(3))) { continue }

    // Nothing is left to show that there was a log.
    expect also_lost.has("log") and not has_end
    expect agrees(edit store, model_of(first_commits(saved)))
  }
}

test "wherever a crash comes, a book that has lost its checkpoint is whole or can't be opened" {
  set_time_limit(120s)
  create("book")
  commit_and_close(first_commits(2))
  step = each(0..=checkpoint_steps)
  if each(true, false) {
    _ = kill_at(PlainDisk {}, "book", step, () => commit_and_close(commits[2]))
  } else {
    _ = with_fault(:power_cut, step, each(0..8), () => commit_and_close(commits[2]))
  }

  expect_no_half_copy(files_in("book"), saved: 2)
}

test "wherever its recovery crashes too, such a book is still whole or can't be opened" {
  set_time_limit(120s)
  create("book")
  commit_and_close(commits[0])

  // This checkpoint adds pages, which a second try cuts off.
  killed_step = each(0..=checkpoint_steps)
  _ = kill_at(PlainDisk {}, "book", killed_step, () => commit_and_close(commits[1] + commits[2]))
  if not io.exists("book/checkpoint") { return }
  step = each(0..=checkpoint_steps)
  has_finished = with_fault(each(Fault.failed_change, :power_cut), step, step, () => {
    _ = Store.open("book", tiny)
  })

  if step == checkpoint_steps { expect has_finished }
  expect_no_half_copy(files_in("book"), saved: 1)
}
