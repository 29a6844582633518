#!/bin/sh
# A million offers are marked down to one price, last first, and then a raised bid takes them all.
set -eu

"$PROGRAM" book create
awk 'BEGIN {
  for (id = 0; id < 1000000; id++) print "sell", id, 100 + id % 1000, 2, id % 7
  print "buy 1000000 1 2000001 7"
}' > in
"$PROGRAM" book run < in > out

awk 'BEGIN { for (id = 999999; id >= 0; id--) print "reprice", id, 50 }' > in
"$PROGRAM" book run < in > out
awk 'BEGIN {
  for (id = 999999; id >= 0; id--)
    printf "repriced %d sell price=50 offered=2 matched=0 canceled=0 waiting=2 owner=%d\n", id, id % 7
}' | cmp - out
[ "$("$PROGRAM" book levels | grep sell)" = 'level sell price=50 quantity=2000000' ]

"$PROGRAM" book reprice 1000000 60 > out
awk 'BEGIN {
  for (n = 1; n <= 1000000; n++)
    printf "match %d buyer=1000000 seller=%d price=50 quantity=2\n", n, 1000000 - n
  print "repriced 1000000 buy price=60 offered=2000001 matched=2000000 canceled=0 waiting=1 owner=7"
}' | cmp - out

[ "$("$PROGRAM" book levels)" = 'level buy price=60 quantity=1' ]
"$PROGRAM" book check > out
diff - out <<'END'
total buy offered=2000001 matched=2000000 canceled=0 waiting=1
total sell offered=2000000 matched=2000000 canceled=0 waiting=0
END
