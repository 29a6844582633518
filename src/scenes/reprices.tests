// What a reprice prints.
import server/scenarios { CommandResult, run_command }
import ../main { output_of, with_owned_book, with_real_sizes }

test "`reprice` prints its matches and then the offer, or says why it did nothing" with scenarios {
  with_owned_book(() => {
    terms = "6 buy price=99 offered=2 matched=0 canceled=2 waiting=0 owner=7"
    expect output_of("b reprice 6 99") == "repriced {terms}\n"
    expect output_of("b reprice 6 90") == "unchanged {terms}\n"

    _ = output_of("b buy 8 90 3")
    expect output_of("b reprice 8 99") == """
      match 1 buyer=8 seller=7 price=99 quantity=2
      repriced 8 buy price=99 offered=3 matched=2 canceled=0 waiting=1

      """
    expect output_of("b reprice 8 99")
      == "unchanged 8 buy price=99 offered=3 matched=2 canceled=0 waiting=1\n"

    expect run_command("b reprice 9 100")
      == CommandResult { exit_code: 1, stdout: "refused 9: no offer has this id\n" }
    for operands in ["8", "x 99", "-1 99", "8 -1", "8 1.5", "8 9223372036854775808", "8 99 1"] {
      expect run_command("b reprice {operands}").exit_code == 2
    }
  })
}

test "offers are marked down and bids are raised" with scenarios {
  with_real_sizes(() => {
    expect output_of("chairs create") == ""

    offers = """
      sell 1 120 5 7
      buy 2 120 2 8
      sell 3 110 1
      sell 4 110 2 9
      buy 5 100 1 8
      buy 6 95 1
      buy 7 90 4

      """
    expect output_of("chairs run", offers) == """
      placed 1 sell price=120 offered=5 matched=0 canceled=0 waiting=5 owner=7
      match 1 buyer=2 seller=1 price=120 quantity=2
      placed 2 buy price=120 offered=2 matched=2 canceled=0 waiting=0 owner=8
      placed 3 sell price=110 offered=1 matched=0 canceled=0 waiting=1
      placed 4 sell price=110 offered=2 matched=0 canceled=0 waiting=2 owner=9
      placed 5 buy price=100 offered=1 matched=0 canceled=0 waiting=1 owner=8
      placed 6 buy price=95 offered=1 matched=0 canceled=0 waiting=1
      placed 7 buy price=90 offered=4 matched=0 canceled=0 waiting=4

      """

    expect output_of("chairs reprice 1 110")
      == "repriced 1 sell price=110 offered=5 matched=2 canceled=0 waiting=3 owner=7\n"

    expect output_of("chairs run", "reprice 3 110\nlevels\nbuy 8 110 4 8\nwaiting 7\n") == """
      unchanged 3 sell price=110 offered=1 matched=0 canceled=0 waiting=1
      level buy price=100 quantity=1
      level buy price=95 quantity=1
      level buy price=90 quantity=4
      level sell price=110 quantity=6
      end
      match 2 buyer=8 seller=3 price=110 quantity=1
      match 3 buyer=8 seller=4 price=110 quantity=2
      match 4 buyer=8 seller=1 price=110 quantity=1
      placed 8 buy price=110 offered=4 matched=4 canceled=0 waiting=0 owner=8
      offer 1 sell price=110 offered=5 matched=3 canceled=0 waiting=2 owner=7
      end

      """

    expect output_of(
      "chairs run",
      "sell 9 130 3 9\nreprice 1 92\nreprice 7 130\ntrades 7\nlevels\n",
    ) == """
      placed 9 sell price=130 offered=3 matched=0 canceled=0 waiting=3 owner=9
      match 5 buyer=5 seller=1 price=100 quantity=1
      match 6 buyer=6 seller=1 price=95 quantity=1
      repriced 1 sell price=92 offered=5 matched=5 canceled=0 waiting=0 owner=7
      match 7 buyer=7 seller=9 price=130 quantity=3
      repriced 7 buy price=130 offered=4 matched=3 canceled=0 waiting=1
      trade 1 sell offer=1 price=120 quantity=2 with=8
      trade 4 sell offer=1 price=110 quantity=1 with=8
      trade 5 sell offer=1 price=100 quantity=1 with=8
      trade 6 sell offer=1 price=95 quantity=1
      end
      level buy price=130 quantity=1
      end

      """

    refusals = """
      reprice 1 50
      reprice 99 50
      reprice 7 -1
      reprice x 5
      reprice 7 9223372036854775808
      show 7

      """
    expect run_command("chairs run", refusals) == CommandResult {
      exit_code: 1,
      stdout: """
        unchanged 1 sell price=92 offered=5 matched=5 canceled=0 waiting=0 owner=7
        refused 99: no offer has this id
        refused line 3: a price is a whole number from 0 to 9223372036854775807
        refused line 4: an id is a whole number from 0 to 9223372036854775807
        refused line 5: a price is a whole number from 0 to 9223372036854775807
        offer 7 buy price=130 offered=4 matched=3 canceled=0 waiting=1

        """,
    }

    expect output_of("chairs reprice 7 9223372036854775807")
      == "repriced 7 buy price=9223372036854775807 offered=4 matched=3 canceled=0 waiting=1\n"

    expect output_of("chairs run", "reprice 7 0\nlevels\ncancel 7\ncheck\n") == """
      repriced 7 buy price=0 offered=4 matched=3 canceled=0 waiting=1
      level buy price=0 quantity=1
      end
      canceled 7 buy price=0 offered=4 matched=3 canceled=1 waiting=0
      total buy offered=12 matched=11 canceled=1 waiting=0
      total sell offered=11 matched=11 canceled=0 waiting=0

      """
  })
}
