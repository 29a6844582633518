// A kill, a power cut or a disk error at each step of one command.
import server/scenarios { check_all_or_nothing }
import ../main { owned_reads, reads, with_book, with_large_bid, with_owned_book, with_real_sizes }

test "whatever fails, a book is made completely or not at all" with scenarios {
  with_real_sizes(() => check_all_or_nothing("b create", reads: reads))
}

test "whatever fails, a match of several pages happens completely or not at all" with scenarios {
  with_book(() => check_all_or_nothing("b buy 8 101 7", reads: reads))
}

test "whatever fails, a cancel happens completely or not at all" with scenarios {
  with_book(() => check_all_or_nothing("b cancel 3", reads: reads))
}

test "whatever fails, a withdrawal happens completely or not at all" with scenarios {
  with_owned_book(() => check_all_or_nothing("b withdraw 7", reads: owned_reads))
}

test "whatever fails, a reprice happens completely or not at all" with scenarios {
  with_large_bid(() => check_all_or_nothing("b reprice 8 100", reads: owned_reads))
}
