#!/bin/sh
# One offer consumes a million others, which are on more pages than the cache holds.
set -eu

"$PROGRAM" book create
awk 'BEGIN { for (id = 0; id < 1000000; id++) print "sell", id, 100 + id % 1000, 2 }' > in
"$PROGRAM" book run < in > out
[ "$("$PROGRAM" book levels | grep -c 'quantity=2000$')" = 1000 ]

"$PROGRAM" book buy 1000000 5000 1999999 > out
awk 'BEGIN {
  for (n = 1; n <= 1000000; n++) {
    level = int((n - 1) / 1000)
    id = (n - 1) % 1000 * 1000 + level
    quantity = n < 1000000 ? 2 : 1
    printf "match %d buyer=1000000 seller=%d price=%d quantity=%d\n", n, id, 100 + level, quantity
  }
  print "placed 1000000 buy price=5000 offered=1999999 matched=1999999 canceled=0 waiting=0"
}' | cmp - out

[ "$("$PROGRAM" book levels)" = 'level sell price=1099 quantity=1' ]
"$PROGRAM" book check > out
diff - out <<'END'
total buy offered=1999999 matched=1999999 canceled=0 waiting=0
total sell offered=2000000 matched=1999999 canceled=0 waiting=1
END
