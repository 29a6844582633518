// What each command prints.
import server/scenarios { CommandResult, run_command }
import ../main { output_of, with_real_sizes }

test "each command, with the real sizes of pages" with scenarios {
  with_real_sizes(() => {
    expect output_of("b create") == ""
    expect output_of("b levels") == "" and output_of("b matches") == ""
    expect output_of("b sell 1 101 5")
      == "placed 1 sell price=101 offered=5 matched=0 canceled=0 waiting=5\n"
    for command in ["sell 2 100 3", "sell 3 105 1", "buy 4 90 1", "buy 5 95 2"] {
      _ = output_of("b {command}")
    }

    expect output_of("b buy 6 102 4") == """
      match 1 buyer=6 seller=2 price=100 quantity=3
      match 2 buyer=6 seller=1 price=101 quantity=1
      placed 6 buy price=102 offered=4 matched=4 canceled=0 waiting=0

      """
    expect output_of("b levels") == """
      level buy price=95 quantity=2
      level buy price=90 quantity=1
      level sell price=101 quantity=4
      level sell price=105 quantity=1

      """
    expect output_of("b buy 6 102 4")
      == "unchanged 6 buy price=102 offered=4 matched=4 canceled=0 waiting=0\n"
    expect output_of("b cancel 1")
      == "canceled 1 sell price=101 offered=5 matched=1 canceled=4 waiting=0\n"
    expect output_of("b show 1")
      == "offer 1 sell price=101 offered=5 matched=1 canceled=4 waiting=0\n"
    expect output_of("b matches 1") == "match 2 buyer=6 seller=1 price=101 quantity=1\n"
    expect output_of("b matches 9223372036854775807") == ""
    expect output_of("b check") == """
      total buy offered=7 matched=4 canceled=0 waiting=3
      total sell offered=9 matched=4 canceled=4 waiting=1

      """
  })
}

test "lamps are repriced, resent and mistyped, and their totals pass the largest number"
    with scenarios {
  with_real_sizes(() => {
    expect run_command("lamps levels") == CommandResult {
      exit_code: 2,
      stderr: "offers: there's no book there, so create one first\n",
    }

    expect output_of("lamps create") == ""

    offers = """
      sell 1 100 1
      sell 2 100 2 8
      sell 3 100 2 7
      reprice 1 101
      reprice 1 100
      buy 4 90 9 7
      reprice 4 100
      buy 4 90 9 7
      buy 4 100 9 7
      buy 5 100 3

      """
    expect run_command("lamps run", offers) == CommandResult {
      exit_code: 1,
      stdout: """
        placed 1 sell price=100 offered=1 matched=0 canceled=0 waiting=1
        placed 2 sell price=100 offered=2 matched=0 canceled=0 waiting=2 owner=8
        placed 3 sell price=100 offered=2 matched=0 canceled=0 waiting=2 owner=7
        repriced 1 sell price=101 offered=1 matched=0 canceled=0 waiting=1
        repriced 1 sell price=100 offered=1 matched=0 canceled=0 waiting=1
        placed 4 buy price=90 offered=9 matched=0 canceled=0 waiting=9 owner=7
        match 1 buyer=4 seller=2 price=100 quantity=2
        repriced 4 buy price=100 offered=9 matched=2 canceled=7 waiting=0 owner=7
        refused 4: a different offer has this id
        unchanged 4 buy price=100 offered=9 matched=2 canceled=7 waiting=0 owner=7
        match 2 buyer=5 seller=3 price=100 quantity=2
        match 3 buyer=5 seller=1 price=100 quantity=1
        placed 5 buy price=100 offered=3 matched=3 canceled=0 waiting=0

        """,
    }

    mistyped = "\nbid 6 100 1\nsell 6 100 0\n  sell\t6 100 1\r\nmatches x\nsell 7 100 2"
    expect run_command("lamps run", mistyped) == CommandResult {
      exit_code: 1,
      stdout: """
        refused line 2: expected buy, sell, reprice, cancel, withdraw, show, waiting, trades, levels, matches or check, and its operands
        refused line 3: a quantity is a whole number from 1 to 9223372036854775807
        placed 6 sell price=100 offered=1 matched=0 canceled=0 waiting=1
        refused line 5: a match's number is a whole number from 0 to 9223372036854775807
        refused line 6: the input ended in the middle of it

        """,
    }

    expect run_command("lamps create")
      == CommandResult { exit_code: 2, stderr: "offers: there's already a book there\n" }

    most = Int.max_value()
    largest = "sell 8 {most} {most}\nsell 9 {most} {most}\nlevels\ncheck\n"
    expect output_of("lamps run", largest) == """
      placed 8 sell price={most} offered={most} matched=0 canceled=0 waiting={most}
      placed 9 sell price={most} offered={most} matched=0 canceled=0 waiting={most}
      level sell price=100 quantity=1
      level sell price={most} quantity=18446744073709551614
      end
      total buy offered=12 matched=5 canceled=7 waiting=0
      total sell offered=18446744073709551620 matched=5 canceled=0 waiting=18446744073709551615

      """
    expect output_of("lamps matches 1") == """
      match 2 buyer=5 seller=3 price=100 quantity=2
      match 3 buyer=5 seller=1 price=100 quantity=1

      """
  })
}
