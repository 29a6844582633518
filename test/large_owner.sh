#!/bin/sh
# One owner sells 200,000 offers to another, and withdraws the million that are left.
set -eu

# Prints a line for each of the offers that don't sell.
unsold() {
  awk -v word="$1" -v rest="$2" 'BEGIN {
    for (id = 200000; id < 1200000; id++)
      printf "%s %d sell price=%d offered=2 matched=0 %s owner=7\n", word, id, 100 + id % 1000, rest
  }'
}

"$PROGRAM" book create
awk 'BEGIN {
  for (id = 0; id < 1200000; id++) print "sell", id, (id < 200000 ? 99 : 100 + id % 1000), 2, 7
  print "sell 2000000 100 1 8"
  print "buy 2000001 99 400000 8"
}' > in
"$PROGRAM" book run < in > out

"$PROGRAM" book trades 7 > out
awk 'BEGIN {
  for (n = 1; n <= 200000; n++) printf "trade %d sell offer=%d price=99 quantity=2 with=8\n", n, n - 1
}' | cmp - out

"$PROGRAM" book waiting 7 > out
unsold offer 'canceled=0 waiting=2' | cmp - out
"$PROGRAM" book withdraw 7 > out
{ unsold canceled 'canceled=2 waiting=0'; echo 'withdrawn owner=7 offers=1000000'; } | cmp - out

# These print little. They take under a second, and would take minutes if each read the owner's past.
awk 'BEGIN { for (n = 0; n < 50000; n++) print "waiting 7\ntrades 7 199999\nwithdraw 7" }' > in
timeout 30 "$PROGRAM" book run < in > out
awk 'BEGIN {
  for (n = 0; n < 50000; n++) {
    print "end\ntrade 200000 sell offer=199999 price=99 quantity=2 with=8\nend"
    print "withdrawn owner=7 offers=0"
  }
}' | cmp - out

"$PROGRAM" book check > out
diff - out <<'END'
total buy offered=400000 matched=400000 canceled=0 waiting=0
total sell offered=2400001 matched=400000 canceled=2000000 waiting=1
END
