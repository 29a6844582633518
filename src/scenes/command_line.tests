// How the command line is read, and the exit codes.
import server/scenarios { CommandResult, read_file_bytes, run_command, write_file }
import ../helpers { files_in }
import ../main { output_of, with_book, with_real_sizes }

test "each exit code" with scenarios {
  with_book(() => {
    expect run_command("b buy 1 100 2")
      == CommandResult { exit_code: 1, stdout: "refused 1: a different offer has this id\n" }
    for command in ["b cancel 9", "b show 9"] {
      expect run_command(command)
        == CommandResult { exit_code: 1, stdout: "refused 9: no offer has this id\n" }
    }

    for offer in ["9 100 0", "9 -1 1", "-9 100 1", "9 1.5 1", "9 100", "9 9223372036854775808 1"] {
      expect run_command("b buy {offer}").exit_code == 2
    }

    expect run_command("b create")
      == CommandResult { exit_code: 2, stderr: "offers: there's already a book there\n" }
    expect run_command("c buy 9 100 1") == CommandResult {
      exit_code: 2,
      stderr: "offers: there's no book there, so create one first\n",
    }

    var pages = read_file_bytes("b/pages") else panic("the book was made")
    pages[2 * 4096 + 30] ^= 1
    write_file("b/pages", pages)
    expect run_command("b levels") == CommandResult {
      exit_code: 4,
      stderr: "offers: the book is damaged: page 2 can't be read\n",
    }
  })
}

test "a bad owner on the command line exits with 2" with scenarios {
  with_book(() => {
    for request in ["withdraw", "waiting", "trades"] {
      for owner in ["", "ann", "-1", "9223372036854775808"] {
        expect run_command("b {request} {owner}").exit_code == 2
      }
    }
  })
}

test "a number with a sign is a wrong command line, and leading zeros are fine" with scenarios {
  with_real_sizes(() => {
    expect output_of("desks create") == ""
    expect run_command("desks run", "cancel 9\nsell 9 100 5\nsell 10 100 1\nsell +3 100 5\n")
      == CommandResult {
        exit_code: 1,
        stdout: """
          refused 9: no offer has this id
          placed 9 sell price=100 offered=5 matched=0 canceled=0 waiting=5
          placed 10 sell price=100 offered=1 matched=0 canceled=0 waiting=1
          refused line 4: an id is a whole number from 0 to 9223372036854775807

          """,
      }

    for command in ["sell +3 -0 5", "reprice 9 -0", "buy 4 100 2 +7", "matches +0"] {
      answer = run_command("desks {command}")
      expect (answer.exit_code, answer.stdout) == (2, "")
    }

    expect output_of("desks buy 004 0100 02 07") == """
      match 1 buyer=4 seller=9 price=100 quantity=2
      placed 4 buy price=100 offered=2 matched=2 canceled=0 waiting=0 owner=7

      """
    expect run_command("desks run", "show 3\ncancel 9\nlevels\ncheck\n") == CommandResult {
      exit_code: 1,
      stdout: """
        refused 3: no offer has this id
        canceled 9 sell price=100 offered=5 matched=2 canceled=3 waiting=0
        level sell price=100 quantity=1
        end
        total buy offered=2 matched=2 canceled=0 waiting=0
        total sell offered=6 matched=2 canceled=3 waiting=1

        """,
    }
  })
}

test "every operand is read on the command line just as it is in a run" with scenarios {
  set_time_limit(120s)
  with_real_sizes(() => {
    for book in ["b", "c"] { _ = output_of("{book} create") }
    (name, operand_count) = each(
      ("buy", 4),
      ("sell", 4),
      ("reprice", 2),
      ("cancel", 1),
      ("withdraw", 1),
      ("show", 1),
      ("waiting", 1),
      ("trades", 2),
      ("matches", 1),
    )

    odd_at = each(0..operand_count)
    most = Int.max_value()
    odd_words = "+1 +0 -0 -1 ++1 1+ 0 00 0000000000000000000007 {most} {most}0 1.0 1e1 1_0 0x1 ٣"
    for odd in odd_words.words() {
      operands = List.filled_by(operand_count, at => if at == odd_at { odd } else { "1" })
      line = "{name} {operands.join(" ")}"
      in_run = run_command("c run", "{line}\n")
      before = files_in("b")
      alone = run_command("b {line}")
      if in_run.stdout.starts_with("refused line") {
        is_untouched = files_in("b") == before
        expect (alone.exit_code, alone.stdout, is_untouched) == (2, "", true)
      } else {
        expect alone == CommandResult { ..in_run, stdout: in_run.stdout.trim_suffix("end\n") }
      }
    }
  })
}
