// Commands that run at the same time, and a folder that's renamed while one has it.
import file_details
import io
import server/scenarios { becomes_true, check_concurrent, start_command }
import ../main {
  match_lines, output_of, owned_reads, reads, send, with_book, with_large_bid, with_owned_book,
  with_tiny_sizes,
}

table Action | arguments: Str {
  sweep      | "b buy 8 101 7"
  small_buy  | "b buy 9 100 3"
  cancel     | "b cancel 3"
  levels     | "b levels"
}

test "two commands at once act as if one ran after the other" (first: Action, second: Action)
    with scenarios {
  with_book(() => check_concurrent(first.arguments, second.arguments, reads, busy: ["in use"]))
}

test "a withdrawal and another command at once act as if one ran after the other" with scenarios {
  other = each("b withdraw 7", "b buy 9 100 3 8", "b sell 9 90 1 7", "b cancel 5", "b waiting 7")
  with_owned_book(() => check_concurrent("b withdraw 7", other, owned_reads, busy: ["in use"]))
}

test "a reprice and another command at once act as if one ran after the other" with scenarios {
  other = each("b reprice 8 100", "b reprice 8 95", "b sell 9 90 5", "b cancel 8", "b withdraw 9")
  with_large_bid(() => check_concurrent("b reprice 8 100", other, owned_reads, busy: ["in use"]))
}

test "a run whose folder is renamed keeps its matches in its own book" with scenarios {
  with_book(() => {
    process = start_command("b run")
    process.type_text("show 1\n")
    expect becomes_true(1s, () => process.stdout().contains("offer 1 sell"))
    io.rename("b", "archive")
    _ = output_of("b create")

    process.type_text("buy 5 100 1\n")
    expect becomes_true(1s, () => process.stdout().contains("placed 5 buy"))
    process.signal(:kill)
    expect output_of("archive matches") == "match 1 buyer=5 seller=1 price=100 quantity=1\n"
    expect output_of("b levels") == ""
  })
}

type Move = rename | relink

test "whenever its name passes to another book, a command keeps to the one that it opened"
    with scenarios {
  with_tiny_sizes(() => {
    move = each(Move.all)
    if move == :relink {
      io.make_folders("first")
      file_details.make_symlink("first", "b")
    }

    for book in ["b", "second"] { _ = output_of("{book} create") }

    // Each book has a run, and the first also has a command that's waiting for its turn.
    runs = [start_command("b run"), start_command("second run")]
    for process in runs { send(process, "sell 1 100 9") }
    waiter = start_command("b buy 9 100 1")
    expect not becomes_true(100ms, () => waiter.exit_code() is not none)

    // The runs start logs and make checkpoints on both sides of the move.
    moved_before = each(2..=5)
    for id in 2..=5 {
      if id == moved_before {
        match move {
          :rename => {
            io.rename("b", "first")
            io.rename("second", "b")
          }
          :relink => {
            io.remove("b")
            file_details.make_symlink("second", "b")
          }
        }
      }

      send(runs[0], "buy {id} 100 1")
      send(runs[1], "buy {id + 10} 100 2")
    }

    for process in runs {
      if each(true, false) { process.signal(:kill) } else { process.close_input() }
      expect process.wait_for_exit(1s) is some(0 | 137)
    }

    expect waiter.wait_for_exit(1s) == 0
    second = if move == :rename { "b" } else { "second" }
    expect match_lines(output_of("first matches"))
      == match_lines(runs[0].stdout() + waiter.stdout())
    expect match_lines(output_of("{second} matches")) == match_lines(runs[1].stdout())
    for book in ["first", second] { _ = output_of("{book} check") }
  })
}
