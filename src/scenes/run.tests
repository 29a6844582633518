// How `run` takes its input.
import server/scenarios {
  CommandResult, becomes_true, power_loss, read_file_bytes, run_command, start_command,
}
import ../main { output_of, scene_tuning, with_book }

test "a run answers each line in order, and goes on past a refusal" with scenarios {
  with_book(() => {
    input =
      "buy 5 100 3\n\nlevels\r\nbuy 6 100 0\ncancel 2\ncancel 9\nmatches 1\nshow 5\nbuy 7 100 2"
    expect run_command("b run", input) == CommandResult {
      exit_code: 1,
      stdout: """
        match 1 buyer=5 seller=1 price=100 quantity=2
        match 2 buyer=5 seller=2 price=100 quantity=1
        placed 5 buy price=100 offered=3 matched=3 canceled=0 waiting=0
        level sell price=100 quantity=3
        level sell price=101 quantity=2
        end
        refused line 4: a quantity is a whole number from 1 to 9223372036854775807
        canceled 2 sell price=100 offered=2 matched=1 canceled=1 waiting=0
        refused 9: no offer has this id
        match 2 buyer=5 seller=2 price=100 quantity=1
        end
        offer 5 buy price=100 offered=3 matched=3 canceled=0 waiting=0
        refused line 9: the input ended in the middle of it

        """,
    }
  })
}

test "an unknown request's refusal names every request" with scenarios {
  with_book(() => {
    names = "buy, sell, reprice, cancel, withdraw, show, waiting, trades, levels, matches or check"
    expect run_command("b run", "{each("withdraw", "waiting 1 2", "trades", "bid")}\n").stdout
      == "refused line 1: expected {names}, and its operands\n"
  })
}

test "a run answers as input arrives, keeps others out, and may be killed" with scenarios {
  with_book(() => {
    process = start_command("b run")
    process.type_text("buy 5 10")
    expect not becomes_true(1s, () => process.stdout() != "")
    process.type_text("0 3\n")
    expect becomes_true(1s, () => process.stdout().contains("placed 5 buy price=100"))
    expect run_command("b levels")
      == CommandResult { exit_code: 2, stderr: "offers: the book is in use by another run\n" }

    if each(true, false) { process.signal(:kill) } else { power_loss() }
    expect output_of("b run", "buy 5 100 3\nbuy 6 100 1\n") == """
      unchanged 5 buy price=100 offered=3 matched=3 canceled=0 waiting=0
      match 3 buyer=6 seller=2 price=100 quantity=1
      placed 6 buy price=100 offered=1 matched=1 canceled=0 waiting=0

      """
  })
}

test "a long run empties its log into the pages as it goes" with scenarios {
  with_book(() => {
    process = start_command("b run")
    for id in 5..10 {
      process.type_text("sell {id} 100 1\nshow {id}\n")
      expect becomes_true(1s, () => process.stdout().contains("offer {id} sell"))
      expect (read_file_bytes("b/log")?.size else 0) < scene_tuning.log_blocks * 4096
    }
  })
}
