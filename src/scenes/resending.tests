// A caller who sends requests again, after a crash or after losing their answers.
import server/scenarios { power_loss, run_command, start_command }
import ../book { Change }
import ../caller
import ../main { match_lines, output_of, with_book, with_owned_book, with_real_sizes }
import ../offers { OfferId, Price }
import ../request

// The lines that a caller can rely on, which leaves out a last one that has no line end.
fn whole_lines(output: Str) -> List<Text> {
  output[..(output.find_last('\n') else 0)].lines().map(line => copy line)
}

// A withdrawal's answer ends with `withdrawn`, and any other with the line after its matches.
fn count_answered(requests: [Str], lines: [Text]) -> Size {
  var count: Size = 0
  for line in lines {
    is_last = if requests[count].starts_with("withdraw ") {
      line.starts_with("withdrawn ")
    } else {
      not line.starts_with("match ")
    }

    if is_last { count += 1 }
  }

  count
}

// Sends requests to a run that may fail in any way, and then follows README.md's steps. Returns the
// matches that the caller has seen.
fn send_through_a_fault(requests: [Str]) -> List<Text> {
  first = whole_lines(simulate(() => run_command("b run", requests.join("\n") + "\n")).stdout)
  seen = first.filter(line => line.starts_with("match "))
  missed = whole_lines(output_of("b matches {seen.size}"))

  unanswered = requests[count_answered(requests, first)..]
  second = run_command("b run", unanswered.join("\n") + "\n")
  expect (second.exit_code, second.stderr) == (Int(second.stdout.contains("refused ")), "")
  seen + missed + whole_lines(second.stdout).filter(line => line.starts_with("match "))
}

fn change_in(line: Str) -> Change {
  :change(change) = request.parse(line) else panic("the line is a change")
  change
}

fn shown_price(id: OfferId) -> Price? {
  (_, rest) = run_command("b show {id}").stdout.cut_text("price=")
  (try rest).cut(' ').0.parse_digits(10)
}

test "whatever fails, sending it all again repeats no match and costs no offer its place"
    with scenarios {
  with_book(() => {
    // Each `show` ends a commit, and the second commit brings on a checkpoint.
    input = "sell 5 100 2\nbuy 6 100 3\nshow 1\ncancel 3\nshow 1\nsell 7 100 1\nbuy 8 101 5\n"
    first = simulate(() => run_command("b run", input)).stdout
    second = output_of("b run", input)
    power_loss()

    history = output_of("b matches")
    expect history == """
      match 1 buyer=6 seller=1 price=100 quantity=2
      match 2 buyer=6 seller=2 price=100 quantity=1
      match 3 buyer=8 seller=2 price=100 quantity=1
      match 4 buyer=8 seller=5 price=100 quantity=2
      match 5 buyer=8 seller=7 price=100 quantity=1
      match 6 buyer=8 seller=4 price=101 quantity=1

      """
    announced = match_lines(first) + match_lines(second)
    expect announced == history.lines().filter(line => announced.has(line))
    expect output_of("b check") == """
      total buy offered=8 matched=8 canceled=0 waiting=0
      total sell offered=11 matched=8 canceled=2 waiting=1

      """
  })
}

test "whatever fails, a caller who follows the README sees each match once" with scenarios {
  with_book(() => {
    requests = ["sell 5 100 2", "buy 6 100 3", "show 1", "cancel 3", "sell 7 100 1", "buy 8 101 5"]
    expect send_through_a_fault(requests) == [
      "match 1 buyer=6 seller=1 price=100 quantity=2",
      "match 2 buyer=6 seller=2 price=100 quantity=1",
      "match 3 buyer=8 seller=2 price=100 quantity=1",
      "match 4 buyer=8 seller=5 price=100 quantity=2",
      "match 5 buyer=8 seller=7 price=100 quantity=1",
      "match 6 buyer=8 seller=4 price=101 quantity=1",
    ]
  })
}

test "whatever fails, a cancel that came before its offer doesn't cancel it" with scenarios {
  with_book(() => {
    expect send_through_a_fault(["cancel 5", "sell 5 100 2"]).is_empty()
    expect output_of("b show 5")
      == "offer 5 sell price=100 offered=2 matched=0 canceled=0 waiting=2\n"
  })
}

test "whatever fails, a resent withdrawal doesn't cancel an offer that came after it"
    with scenarios {
  with_owned_book(() => {
    // Owner 9 has nothing to withdraw.
    owner = each(7, 9)
    requests = ["withdraw {owner}", "buy 11 80 1 8", "sell 12 100 2 {owner}"]
    expect send_through_a_fault(requests.map(line => line[..])).is_empty()
    expect output_of("b waiting {owner}")
      == "offer 12 sell price=100 offered=2 matched=0 canceled=0 waiting=2 owner={owner}\n"
  })
}

test "whatever fails, resent reprices don't move an offer again" with scenarios {
  with_book(() => {
    // Moved again, offer 4 would sell to offer 5, and then be behind offer 6.
    requests = ["reprice 4 90", "reprice 4 100", "buy 5 95 1", "sell 6 100 1"]
    expect send_through_a_fault(requests).is_empty()
    expect match_lines(output_of("b buy 7 100 9"))[3..] == [
      "match 4 buyer=7 seller=4 price=100 quantity=2",
      "match 5 buyer=7 seller=6 price=100 quantity=1",
    ]
  })
}

test "whatever fails, a reprice that came before its offer doesn't move it" with scenarios {
  with_book(() => {
    expect send_through_a_fault(["reprice 5 100", "buy 5 90 2"]).is_empty()
    expect output_of("b show 5")
      == "offer 5 buy price=90 offered=2 matched=0 canceled=0 waiting=2\n"
  })
}

test "whatever fails, a resent offer isn't refused for a reprice that came after it"
    with scenarios {
  with_book(() => {
    requests = ["buy 5 90 2", "reprice 5 95"]
    first = whole_lines(simulate(() => run_command("b run", requests.join("\n") + "\n")).stdout)
    _ = output_of("b run", requests[count_answered(requests, first)..].join("\n") + "\n")
    expect output_of("b show 5")
      == "offer 5 buy price=95 offered=2 matched=0 canceled=0 waiting=2\n"
  })
}

test "after output is lost unread, a cancel that came before its offer doesn't cancel it"
    with scenarios {
  with_real_sizes(() => {
    _ = output_of("b create")
    lines = ["cancel 9", "sell 9 100 5", "sell 10 100 1"]
    process = start_command("b run", has_piped_output: true)

    // The reader leaves after this many lines, none of whose answers it has read.
    left_at = each(0..3)
    for at, line in lines {
      if at == left_at { process.close_output() }
      process.type_text("{line}\n")
      if process.wait_for_exit(1s) is not none { break }
    }

    expect process.exit_code() == 141
    done = caller.count_done(lines.map(line => change_in(line)), [], id => shown_price(id))
    _ = run_command("b run", lines[done..].join("\n") + "\n")
    expect output_of("b run", "show 9\nshow 10\n") == """
      offer 9 sell price=100 offered=5 matched=0 canceled=0 waiting=5
      offer 10 sell price=100 offered=1 matched=0 canceled=0 waiting=1

      """

    // One that's sent afresh still does.
    expect output_of("b cancel 9")
      == "canceled 9 sell price=100 offered=5 matched=0 canceled=5 waiting=0\n"
  })
}
