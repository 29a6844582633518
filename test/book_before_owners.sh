#!/bin/sh
# A book from before owners opens after a kill, takes owned offers, and lets its own be repriced.
#
# The last version without owners made the book in book_before_owners.tar.gz. Offers 1 to 3 have traded
# in full, and 310 others sell the largest quantity at the largest price, under the even ids from $first
# on. So its queue, its index and its log each have a full block. The last 90 of them, and offer 3, are
# only in the log.
#
# It has no seal either, but the checks that are made of such books are tested in unsealed_books.py.
set -eu

most=9223372036854775807
first=9000000000000000000
tar -xzf "$(dirname "$0")/book_before_owners.tar.gz"

"$PROGRAM" book run > out <<END
matches
sell $((first + 1)) $most $most $most
buy 4 $most 1 0
show $first
END
diff - out <<END
match 1 buyer=2 seller=1 price=100 quantity=2
match 2 buyer=3 seller=1 price=100 quantity=3
end
placed $((first + 1)) sell price=$most offered=$most matched=0 canceled=0 waiting=$most owner=$most
match 3 buyer=4 seller=$first price=$most quantity=1
placed 4 buy price=$most offered=1 matched=1 canceled=0 waiting=0 owner=0
offer $first sell price=$most offered=$most matched=1 canceled=0 waiting=$((most - 1))
END

"$PROGRAM" book check > out
diff - out <<END
total buy offered=6 matched=6 canceled=0 waiting=0
total sell offered=2868468703461835275982 matched=6 canceled=0 waiting=2868468703461835275976
END

# The first offer is on the full page, and the last was only in the log.
last=$((first + 618))
"$PROGRAM" book run > out <<END
buy 5 90 2
reprice $last 80
reprice $first 80
buy 6 80 1
check
END
diff - out <<END
placed 5 buy price=90 offered=2 matched=0 canceled=0 waiting=2
match 4 buyer=5 seller=$last price=90 quantity=2
repriced $last sell price=80 offered=$most matched=2 canceled=0 waiting=$((most - 2))
repriced $first sell price=80 offered=$most matched=1 canceled=0 waiting=$((most - 1))
match 5 buyer=6 seller=$last price=80 quantity=1
placed 6 buy price=80 offered=1 matched=1 canceled=0 waiting=0
total buy offered=9 matched=9 canceled=0 waiting=0
total sell offered=2868468703461835275982 matched=9 canceled=0 waiting=2868468703461835275973
END
