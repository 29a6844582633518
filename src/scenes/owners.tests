// What's printed for offers that have owners, and for an owner's requests.
import server/scenarios { CommandResult, run_command }
import ../main { output_of, with_book, with_real_sizes }

test "an offer keeps its owner, and is the same offer only with that owner" with scenarios {
  with_book(() => {
    terms = "5 buy price=90 offered=2 matched=0"
    expect output_of("b buy 5 90 2 0") == "placed {terms} canceled=0 waiting=2 owner=0\n"
    expect output_of("b run", "buy 5 90 2 0\ncancel 5\nshow 5\n") == """
      unchanged {terms} canceled=0 waiting=2 owner=0
      canceled {terms} canceled=2 waiting=0 owner=0
      offer {terms} canceled=2 waiting=0 owner=0

      """
    for (id, offer) in [(5, "buy 5 90 2"), (5, "buy 5 90 2 1"), (1, "sell 1 100 2 0")] {
      expect run_command("b {offer}")
        == CommandResult { exit_code: 1, stdout: "refused {id}: a different offer has this id\n" }
    }

    for owner in ["ann", "-1", "1.5", "9223372036854775808"] {
      expect run_command("b buy 6 90 2 {owner}").exit_code == 2
    }
  })
}

test "`waiting` lists both sides by rising id, and only what still waits" with scenarios {
  with_book(() => {
    expect output_of("b waiting 0") == "" and output_of("b run", "waiting 0\n") == "end\n"
    most = Int.max_value()
    offers = "sell {most} 99 3 0\nsell 5 98 1 0\nbuy 0 90 1 0\nbuy 6 90 1 0\nbuy 7 90 1 1\n"
    _ = output_of("b run", "{offers}cancel 6\nbuy 8 99 2\n")
    expect output_of("b waiting 0") == """
      offer 0 buy price=90 offered=1 matched=0 canceled=0 waiting=1 owner=0
      offer {most} sell price=99 offered=3 matched=1 canceled=0 waiting=2 owner=0

      """
  })
}

test "`trades` gives an owner's side of each match, and the other owner if there is one"
    with scenarios {
  with_book(() => {
    expect output_of("b trades 7") == "" and output_of("b run", "trades 7\n") == "end\n"
    _ = output_of("b run", "buy 5 105 1 7\nbuy 6 100 1\nsell 7 99 3 7\nbuy 8 100 2 0\n")
    sale = "trade 3 sell offer=7 price=99 quantity=2 with=0\n"
    expect output_of("b trades 7") == "trade 1 buy offer=5 price=100 quantity=1\n{sale}"
    expect output_of("b trades 7 1") == sale and output_of("b trades 7 2") == sale
    expect output_of("b trades 7 3") == "" and output_of("b trades 7 9223372036854775807") == ""
    expect output_of("b trades 0") == "trade 3 buy offer=8 price=99 quantity=2 with=7\n"
  })
}

test "members trade, are stopped at their own offers, and withdraw" with scenarios {
  with_real_sizes(() => {
    expect output_of("bikes create") == ""

    first = """
      sell 30 100 2 8
      sell 20 100 3 7
      sell 10 100 4
      buy 40 110 9 7
      levels
      buy 5 90 2 7
      buy 41 100 1 0
      waiting 7

      """
    expect output_of("bikes run", first) == """
      placed 30 sell price=100 offered=2 matched=0 canceled=0 waiting=2 owner=8
      placed 20 sell price=100 offered=3 matched=0 canceled=0 waiting=3 owner=7
      placed 10 sell price=100 offered=4 matched=0 canceled=0 waiting=4
      match 1 buyer=40 seller=30 price=100 quantity=2
      placed 40 buy price=110 offered=9 matched=2 canceled=7 waiting=0 owner=7
      level sell price=100 quantity=7
      end
      placed 5 buy price=90 offered=2 matched=0 canceled=0 waiting=2 owner=7
      match 2 buyer=41 seller=20 price=100 quantity=1
      placed 41 buy price=100 offered=1 matched=1 canceled=0 waiting=0 owner=0
      offer 5 buy price=90 offered=2 matched=0 canceled=0 waiting=2 owner=7
      offer 20 sell price=100 offered=3 matched=1 canceled=0 waiting=2 owner=7
      end

      """

    second = """
      buy 40 110 9 7
      buy 40 110 9 8
      buy 40 110 9
      sell 10 100 4 0
      buy 50 100 1 ann
      withdraw 9223372036854775808
      cancel 40
      waiting 9223372036854775807
      trades 99
      withdraw 99

      """
    expect run_command("bikes run", second) == CommandResult {
      exit_code: 1,
      stdout: """
        unchanged 40 buy price=110 offered=9 matched=2 canceled=7 waiting=0 owner=7
        refused 40: a different offer has this id
        refused 40: a different offer has this id
        refused 10: a different offer has this id
        refused line 5: an owner is a whole number from 0 to 9223372036854775807
        refused line 6: an owner is a whole number from 0 to 9223372036854775807
        unchanged 40 buy price=110 offered=9 matched=2 canceled=7 waiting=0 owner=7
        end
        end
        withdrawn owner=99 offers=0

        """,
    }

    expect output_of("bikes sell 42 80 6 7")
      == "placed 42 sell price=80 offered=6 matched=0 canceled=6 waiting=0 owner=7\n"
    expect output_of("bikes withdraw 7") == """
      canceled 5 buy price=90 offered=2 matched=0 canceled=2 waiting=0 owner=7
      canceled 20 sell price=100 offered=3 matched=1 canceled=2 waiting=0 owner=7
      withdrawn owner=7 offers=2

      """

    third = """
      withdraw 7
      withdraw 0
      sell 43 100 5 7
      buy 44 100 1 0
      buy 45 100 1
      buy 46 105 2 7
      waiting 7
      trades 0 2
      check

      """
    expect output_of("bikes run", third) == """
      withdrawn owner=7 offers=0
      withdrawn owner=0 offers=0
      placed 43 sell price=100 offered=5 matched=0 canceled=0 waiting=5 owner=7
      match 3 buyer=44 seller=10 price=100 quantity=1
      placed 44 buy price=100 offered=1 matched=1 canceled=0 waiting=0 owner=0
      match 4 buyer=45 seller=10 price=100 quantity=1
      placed 45 buy price=100 offered=1 matched=1 canceled=0 waiting=0
      match 5 buyer=46 seller=10 price=100 quantity=2
      placed 46 buy price=105 offered=2 matched=2 canceled=0 waiting=0 owner=7
      offer 43 sell price=100 offered=5 matched=0 canceled=0 waiting=5 owner=7
      end
      trade 3 buy offer=44 price=100 quantity=1
      end
      total buy offered=16 matched=7 canceled=9 waiting=0
      total sell offered=20 matched=7 canceled=8 waiting=5

      """
    expect output_of("bikes trades 7") == """
      trade 1 buy offer=40 price=100 quantity=2 with=8
      trade 2 sell offer=20 price=100 quantity=1 with=0
      trade 5 buy offer=46 price=100 quantity=2

      """
  })
}
