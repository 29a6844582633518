// Files that are damaged or lost, that don't belong together, or that aren't a book at all.
import io
import server/scenarios {
  CommandResult, becomes_true, main_host, read_file_bytes, remove_file, run_command, start_command,
  write_file,
}
import ../faults { Snapshots, kill_at }
import ../helpers { Files, copy_in, files_in, put_back }
import ../main { output_of, send, with_book, with_real_sizes }

// Runs a scene with the real sizes of pages, and a book in which offer 1 sells 5 at 100.
fn with_one_lot(scene: fn()) {
  with_real_sizes(() => {
    for command in ["b create", "b sell 1 100 5"] { _ = output_of(command) }
    scene()
  })
}

fn damaged(problem: Str) -> CommandResult {
  CommandResult { exit_code: 4, stderr: "offers: the book is damaged: {problem}\n" }
}

data HostDisk {}

HostDisk is Snapshots {
  fn take_after(self, changes: Int) {
    main_host().edit_disk(disk => { disk.snapshot_at = changes })
  }

  // A scene may be killed many times, so its disk mustn't keep the snapshot, or the next would hold
  // it.
  fn files(self) -> Files? {
    main_host().edit_disk(disk => {
      was_taken = disk.has_snapshot()
      disk = disk.at_snapshot()
      if was_taken { some(copy disk.files) } else { none }
    })
  }
}

// Kills a command as soon as it has made its checkpoint, and so before that's copied.
fn kill_before_copy(arguments: Str) {
  before = files_in("b")
  for step in 0..50 {
    expect kill_at(HostDisk {}, "b", step, () => { _ = output_of(arguments) })
    if files_in("b").has("checkpoint") { return }
    put_back("b", before)
  }

  panic("the command makes a checkpoint")
}

fn kill_once_answered(change: Str) {
  process = start_command("b run")
  send(process, change)
  process.signal(:kill)
  expect process.wait_for_exit(1s) == 137
}

test "`check` in a run finds damage to a page that the run has already read" with scenarios {
  with_book(() => {
    process = start_command("b run")
    process.type_text("levels\n")
    expect becomes_true(1s, () => process.stdout().contains("end\n"))
    io.open_to_write("b/pages").write_at(2 * 4096 + 4000, "x")

    process.type_text("check\n")
    process.close_input()
    expect process.wait_for_exit(1s) == 4
    expect process.stderr() == "offers: the book is damaged: page 2 can't be read\n"
  })
}

test "a log that has lost an announced match is reported, and its number isn't used again"
    with scenarios {
  with_book(() => {
    process = start_command("b run")
    send(process, "buy 5 100 1")
    process.signal(:kill)
    expect process.wait_for_exit(1s) == 137

    var log = read_file_bytes("b/log") else panic("the run was killed")
    if each(true, false) { log[20] ^= 1 } else { log.clear() }
    write_file("b/log", log)
    expect run_command("b buy 9 100 2") == CommandResult {
      exit_code: 4,
      stderr: "offers: the book is damaged: block 0 of its log can't be read\n",
    }
  })
}

test "a damaged checkpoint is refused as it is, and removing it gives the whole book"
    with scenarios {
  with_one_lot(() => {
    kill_before_copy("b buy 2 100 5")
    var checkpoint = read_file_bytes("b/checkpoint") else panic("the kill left it")
    if each(true, false) { checkpoint.truncate(8192) } else { checkpoint[8300] ^= 1 }
    write_file("b/checkpoint", checkpoint)

    before = files_in("b")
    expect run_command("b levels") == damaged("its checkpoint can't be read")
    is_untouched = files_in("b") == before
    expect is_untouched

    remove_file("b/checkpoint")
    expect output_of("b matches") == "match 1 buyer=2 seller=1 price=100 quantity=5\n"
    expect output_of("b buy 3 100 5")
      == "placed 3 buy price=100 offered=5 matched=0 canceled=0 waiting=5\n"
  })
}

test "wherever a buy is killed, losing the checkpoint doesn't sell its lot again" with scenarios {
  with_one_lot(() => {
    step = each(0..=40)
    was_killed = kill_at(HostDisk {}, "b", step, () => { _ = output_of("b buy 2 100 5") })
    if step == 40 { expect not was_killed }
    if not files_in("b").has("checkpoint") { return }
    remove_file("b/checkpoint")

    answer = run_command("b buy 3 100 5")
    if answer.exit_code == 4 {
      for request in ["levels", "matches", "show 1", "waiting 7", "cancel 9", "check", "run"] {
        expect run_command("b {request}") == answer
      }
    } else {
      expect answer.stdout == "placed 3 buy price=100 offered=5 matched=0 canceled=0 waiting=5\n"
      expect output_of("b matches") == "match 1 buyer=2 seller=1 price=100 quantity=5\n"
    }
  })
}

test "a log isn't replayed on a backup from another history" with scenarios {
  with_one_lot(() => {
    monday = files_in("b")
    _ = output_of("b sell 2 90 5")
    tuesday = files_in("b")
    copy_in("b", monday)
    _ = output_of("b sell 3 120 5")
    own_pages = files_in("b")
    kill_once_answered("buy 4 100 5")

    copy_in("b", tuesday)
    for request in ["matches", "check"] {
      expect run_command("b {request}") == damaged("its log doesn't follow from its pages")
    }

    copy_in("b", own_pages)
    expect output_of("b matches") == "match 1 buyer=4 seller=1 price=100 quantity=5\n"
  })
}

test "a checkpoint isn't copied into another book's pages" with scenarios {
  with_one_lot(() => {
    for command in ["c create", "c sell 2 90 5"] { _ = output_of(command) }
    kill_before_copy("b buy 3 100 5")
    write_file("b/pages", read_file_bytes("c/pages") else panic("the book was made"))
    expect run_command("b matches") == damaged("its checkpoint doesn't follow from its pages")
  })
}

test "a `pages` that holds someone's notes is reported as damaged" with scenarios {
  with_real_sizes(() => {
    write_file("notes/pages", "someone's notes\n")
    expect run_command("notes levels") == damaged("page 0 can't be read")
  })
}

test "a command leaves the files in a folder that isn't a book" with scenarios {
  with_real_sizes(() => {
    for name in ["pages", "staging"] { write_file("site/{name}", "someone's notes\n") }
    expect run_command("site levels").exit_code == 4
    expect read_file_bytes("site/staging") is not none
  })
}
