// These tests run the real main on a simulated machine.
import server/scenarios {
  CommandResult, HostProcess, check_all_or_nothing, check_concurrent, read_file_bytes, run_command,
  start_command, becomes_true, main_host, power_loss, remove_file, write_file,
}
import ./caller
import ./faults { Snapshots, kill_at }
import ./helpers { Files, copy_in, files_in, put_back, tiny }
import ./book { Change }
import ./offers { OfferId, Price }

// Every second commit of a run brings on a checkpoint.
pub const scene_tuning = Tuning { ..tiny, log_blocks: 2 }

// These run a scene on a machine that has no book yet.
pub fn with_real_sizes(scene: fn()) { scenarios.run(main, autostart: false, scene) }

pub fn with_tiny_sizes(scene: fn()) {
  scenarios.run(() => main_with(scene_tuning), autostart: false, scene)
}

// Runs a scene with a book in the folder b, where offers 1 to 3 sell 2 at 100, and 4 sells 2
// at 101.
pub fn with_book(scene: fn()) {
  with_tiny_sizes(() => {
    for command in ["create", "sell 1 100 2", "sell 2 100 2", "sell 3 100 2", "sell 4 101 2"] {
      _ = output_of("b {command}")
    }

    scene()
  })
}

pub fn output_of(arguments: Str, input: Str = "") -> Text {
  result = run_command(arguments, input)
  expect (result.exit_code, result.stderr) == (0, "")
  result.stdout
}

pub const reads: List<Text> = ["b levels", "b matches", "b check"]

pub fn match_lines(output: Str) -> List<Str> {
  output.lines().filter(line => line.starts_with("match "))
}

test "whatever fails, sending it all again repeats no match and costs no offer its place"
    with scenarios {
  with_book(() => {
    // Each `show` ends a commit, and the second commit brings on a checkpoint.
    input = "sell 5 100 2\nbuy 6 100 3\nshow 1\ncancel 3\nshow 1\nsell 7 100 1\nbuy 8 101 5\n"
    first = simulate(() => run_command("b run", input)).stdout
    second = output_of("b run", input)
    power_loss()

    history = output_of("b matches")
    expect history == """
      match 1 buyer=6 seller=1 price=100 quantity=2
      match 2 buyer=6 seller=2 price=100 quantity=1
      match 3 buyer=8 seller=2 price=100 quantity=1
      match 4 buyer=8 seller=5 price=100 quantity=2
      match 5 buyer=8 seller=7 price=100 quantity=1
      match 6 buyer=8 seller=4 price=101 quantity=1

      """
    announced = match_lines(first) + match_lines(second)
    expect announced == history.lines().filter(line => announced.has(line))
    expect output_of("b check") == """
      total buy offered=8 matched=8 canceled=0 waiting=0
      total sell offered=11 matched=8 canceled=2 waiting=1

      """
  })
}

// The lines that a caller can rely on, which leaves out a last one that has no line end.
fn whole_lines(output: Str) -> List<Text> {
  output[..(output.find_last('\n') else 0)].lines().map(line => copy line)
}

// A withdrawal's answer ends with `withdrawn`, and any other with the line after its matches.
fn count_answered(requests: [Str], lines: [Text]) -> Size {
  var count: Size = 0
  for line in lines {
    is_last = if requests[count].starts_with("withdraw ") {
      line.starts_with("withdrawn ")
    } else {
      not line.starts_with("match ")
    }

    if is_last { count += 1 }
  }

  count
}

// Sends requests to a run that may fail in any way, and then follows README.md's steps. Returns the
// matches that the caller has seen.
fn send_through_a_fault(requests: [Str]) -> List<Text> {
  first = whole_lines(simulate(() => run_command("b run", requests.join("\n") + "\n")).stdout)
  seen = first.filter(line => line.starts_with("match "))
  missed = whole_lines(output_of("b matches {seen.size}"))

  unanswered = requests[count_answered(requests, first)..]
  second = run_command("b run", unanswered.join("\n") + "\n")
  expect (second.exit_code, second.stderr) == (Int(second.stdout.contains("refused ")), "")
  seen + missed + whole_lines(second.stdout).filter(line => line.starts_with("match "))
}

test "whatever fails, a caller who follows the README sees each match once" with scenarios {
  with_book(() => {
    requests = ["sell 5 100 2", "buy 6 100 3", "show 1", "cancel 3", "sell 7 100 1", "buy 8 101 5"]
    expect send_through_a_fault(requests) == [
      "match 1 buyer=6 seller=1 price=100 quantity=2",
      "match 2 buyer=6 seller=2 price=100 quantity=1",
      "match 3 buyer=8 seller=2 price=100 quantity=1",
      "match 4 buyer=8 seller=5 price=100 quantity=2",
      "match 5 buyer=8 seller=7 price=100 quantity=1",
      "match 6 buyer=8 seller=4 price=101 quantity=1",
    ]
  })
}

test "whatever fails, a cancel that came before its offer doesn't cancel it" with scenarios {
  with_book(() => {
    expect send_through_a_fault(["cancel 5", "sell 5 100 2"]).is_empty()
    expect output_of("b show 5")
      == "offer 5 sell price=100 offered=2 matched=0 canceled=0 waiting=2\n"
  })
}

// Sends one change to a run, and waits for its answer.
pub fn send(process: HostProcess, change: Str) {
  answered = process.stdout().count("waiting=")
  process.type_text("{change}\n")
  expect becomes_true(1s, () => process.stdout().count("waiting=") > answered)
}

test "a log that has lost an announced match is reported, and its number isn't used again"
    with scenarios {
  with_book(() => {
    process = start_command("b run")
    send(process, "buy 5 100 1")
    process.signal(:kill)
    expect process.wait_for_exit(1s) == 137

    var log = read_file_bytes("b/log") else panic("the run was killed")
    if each(true, false) { log[20] ^= 1 } else { log.clear() }
    write_file("b/log", log)
    expect run_command("b buy 9 100 2") == CommandResult {
      exit_code: 4,
      stderr: "offers: the book is damaged: block 0 of its log can't be read\n",
    }
  })
}

test "`check` in a run finds damage to a page that the run has already read" with scenarios {
  with_book(() => {
    process = start_command("b run")
    process.type_text("levels\n")
    expect becomes_true(1s, () => process.stdout().contains("end\n"))
    io.open_to_write("b/pages").write_at(2 * 4096 + 4000, "x")

    process.type_text("check\n")
    process.close_input()
    expect process.wait_for_exit(1s) == 4
    expect process.stderr() == "offers: the book is damaged: page 2 can't be read\n"
  })
}

test "a command leaves the files in a folder that isn't a book" with scenarios {
  with_real_sizes(() => {
    for name in ["pages", "staging"] { write_file("site/{name}", "someone's notes\n") }
    expect run_command("site levels").exit_code == 4
    expect read_file_bytes("site/staging") is not none
  })
}

// Adds offers 5 to 7 of owner 7's, on both sides, and offer 10 of owner 8's.
pub fn with_owned_book(scene: fn()) {
  with_book(() => {
    _ = output_of("b run", "sell 5 100 2 7\nbuy 6 90 2 7\nsell 7 99 2 7\nsell 10 100 1 8\n")
    scene()
  })
}

pub const owned_reads: List<Text> = reads + ["b waiting 7", "b waiting 8", "b trades 7"]

test "whatever fails, a resent withdrawal doesn't cancel an offer that came after it"
    with scenarios {
  with_owned_book(() => {
    // Owner 9 has nothing to withdraw.
    owner = each(7, 9)
    requests = ["withdraw {owner}", "buy 11 80 1 8", "sell 12 100 2 {owner}"]
    expect send_through_a_fault(requests.map(line => line[..])).is_empty()
    expect output_of("b waiting {owner}")
      == "offer 12 sell price=100 offered=2 matched=0 canceled=0 waiting=2 owner={owner}\n"
  })
}

// Adds offer 8, which at 100 would take three pages of offers and still have some left to queue.
pub fn with_large_bid(scene: fn()) {
  with_owned_book(() => {
    _ = output_of("b buy 8 90 12 9")
    scene()
  })
}

test "whatever fails, resent reprices don't move an offer again" with scenarios {
  with_book(() => {
    // Moved again, offer 4 would sell to offer 5, and then be behind offer 6.
    requests = ["reprice 4 90", "reprice 4 100", "buy 5 95 1", "sell 6 100 1"]
    expect send_through_a_fault(requests).is_empty()
    expect match_lines(output_of("b buy 7 100 9"))[3..] == [
      "match 4 buyer=7 seller=4 price=100 quantity=2",
      "match 5 buyer=7 seller=6 price=100 quantity=1",
    ]
  })
}

test "whatever fails, a reprice that came before its offer doesn't move it" with scenarios {
  with_book(() => {
    expect send_through_a_fault(["reprice 5 100", "buy 5 90 2"]).is_empty()
    expect output_of("b show 5")
      == "offer 5 buy price=90 offered=2 matched=0 canceled=0 waiting=2\n"
  })
}

test "whatever fails, a resent offer isn't refused for a reprice that came after it"
    with scenarios {
  with_book(() => {
    requests = ["buy 5 90 2", "reprice 5 95"]
    first = whole_lines(simulate(() => run_command("b run", requests.join("\n") + "\n")).stdout)
    _ = output_of("b run", requests[count_answered(requests, first)..].join("\n") + "\n")
    expect output_of("b show 5")
      == "offer 5 buy price=95 offered=2 matched=0 canceled=0 waiting=2\n"
  })
}

data HostDisk {}

HostDisk is Snapshots {
  fn take_after(self, changes: Int) {
    main_host().edit_disk(disk => { disk.snapshot_at = changes })
  }

  // A scene may be killed many times, so its disk mustn't keep the snapshot, or the next would hold
  // it.
  fn files(self) -> Files? {
    main_host().edit_disk(disk => {
      was_taken = disk.has_snapshot()
      disk = disk.at_snapshot()
      if was_taken { some(copy disk.files) } else { none }
    })
  }
}

// Kills a command as soon as it has made its checkpoint, and so before that's copied.
fn kill_before_copy(arguments: Str) {
  before = files_in("b")
  for step in 0..50 {
    expect kill_at(HostDisk {}, "b", step, () => { _ = output_of(arguments) })
    if files_in("b").has("checkpoint") { return }
    put_back("b", before)
  }

  panic("the command makes a checkpoint")
}

// Runs a scene with the real sizes of pages, and a book in which offer 1 sells 5 at 100.
fn with_one_lot(scene: fn()) {
  with_real_sizes(() => {
    for command in ["b create", "b sell 1 100 5"] { _ = output_of(command) }
    scene()
  })
}

fn damaged(problem: Str) -> CommandResult {
  CommandResult { exit_code: 4, stderr: "offers: the book is damaged: {problem}\n" }
}

test "a damaged checkpoint is refused as it is, and removing it gives the whole book"
    with scenarios {
  with_one_lot(() => {
    kill_before_copy("b buy 2 100 5")
    var checkpoint = read_file_bytes("b/checkpoint") else panic("the kill left it")
    if each(true, false) { checkpoint.truncate(8192) } else { checkpoint[8300] ^= 1 }
    write_file("b/checkpoint", checkpoint)

    before = files_in("b")
    expect run_command("b levels") == damaged("its checkpoint can't be read")
    is_untouched = files_in("b") == before
    expect is_untouched

    remove_file("b/checkpoint")
    expect output_of("b matches") == "match 1 buyer=2 seller=1 price=100 quantity=5\n"
    expect output_of("b buy 3 100 5")
      == "placed 3 buy price=100 offered=5 matched=0 canceled=0 waiting=5\n"
  })
}

test "wherever a buy is killed, losing the checkpoint doesn't sell its lot again" with scenarios {
  with_one_lot(() => {
    step = each(0..=40)
    was_killed = kill_at(HostDisk {}, "b", step, () => { _ = output_of("b buy 2 100 5") })
    if step == 40 { expect not was_killed }
    if not files_in("b").has("checkpoint") { return }
    remove_file("b/checkpoint")

    answer = run_command("b buy 3 100 5")
    if answer.exit_code == 4 {
      for request in ["levels", "matches", "show 1", "waiting 7", "cancel 9", "check", "run"] {
        expect run_command("b {request}") == answer
      }
    } else {
      expect answer.stdout == "placed 3 buy price=100 offered=5 matched=0 canceled=0 waiting=5\n"
      expect output_of("b matches") == "match 1 buyer=2 seller=1 price=100 quantity=5\n"
    }
  })
}

fn kill_once_answered(change: Str) {
  process = start_command("b run")
  send(process, change)
  process.signal(:kill)
  expect process.wait_for_exit(1s) == 137
}

test "a log isn't replayed on a backup from another history" with scenarios {
  with_one_lot(() => {
    monday = files_in("b")
    _ = output_of("b sell 2 90 5")
    tuesday = files_in("b")
    copy_in("b", monday)
    _ = output_of("b sell 3 120 5")
    own_pages = files_in("b")
    kill_once_answered("buy 4 100 5")

    copy_in("b", tuesday)
    for request in ["matches", "check"] {
      expect run_command("b {request}") == damaged("its log doesn't follow from its pages")
    }

    copy_in("b", own_pages)
    expect output_of("b matches") == "match 1 buyer=4 seller=1 price=100 quantity=5\n"
  })
}

test "a checkpoint isn't copied into another book's pages" with scenarios {
  with_one_lot(() => {
    for command in ["c create", "c sell 2 90 5"] { _ = output_of(command) }
    kill_before_copy("b buy 3 100 5")
    write_file("b/pages", read_file_bytes("c/pages") else panic("the book was made"))
    expect run_command("b matches") == damaged("its checkpoint doesn't follow from its pages")
  })
}

fn change_in(line: Str) -> Change {
  :change(change) = request.parse(line) else panic("the line is a change")
  change
}

fn shown_price(id: OfferId) -> Price? {
  (_, rest) = run_command("b show {id}").stdout.cut_text("price=")
  (try rest).cut(' ').0.parse_digits(10)
}

test "after output is lost unread, a cancel that came before its offer doesn't cancel it"
    with scenarios {
  with_real_sizes(() => {
    _ = output_of("b create")
    lines = ["cancel 9", "sell 9 100 5", "sell 10 100 1"]
    process = start_command("b run", has_piped_output: true)

    // The reader leaves after this many lines, none of whose answers it has read.
    left_at = each(0..3)
    for at, line in lines {
      if at == left_at { process.close_output() }
      process.type_text("{line}\n")
      if process.wait_for_exit(1s) is not none { break }
    }

    expect process.exit_code() == 141
    done = caller.count_done(lines.map(line => change_in(line)), [], id => shown_price(id))
    _ = run_command("b run", lines[done..].join("\n") + "\n")
    expect output_of("b run", "show 9\nshow 10\n") == """
      offer 9 sell price=100 offered=5 matched=0 canceled=0 waiting=5
      offer 10 sell price=100 offered=1 matched=0 canceled=0 waiting=1

      """

    // One that's sent afresh still does.
    expect output_of("b cancel 9")
      == "canceled 9 sell price=100 offered=5 matched=0 canceled=5 waiting=0\n"
  })
}

test "a `pages` that holds someone's notes is reported as damaged" with scenarios {
  with_real_sizes(() => {
    write_file("notes/pages", "someone's notes\n")
    expect run_command("notes levels") == damaged("page 0 can't be read")
  })
}
