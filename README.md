# offers

A durable book of buy and sell offers for one kind of goods. An incoming offer takes the best
opposing ones, and whatever is left of it waits in the queue at its price. Nothing is printed until
it's on the disk, and after a crash the next command recovers the book from its log.

## Running it

Build it with `stet release -o out/offers`, and put out/ on your PATH.

    $ offers bikes create
    $ offers bikes sell 1 120 5
    placed 1 sell price=120 offered=5 matched=0 canceled=0 waiting=5
    $ offers bikes sell 2 100 3
    placed 2 sell price=100 offered=3 matched=0 canceled=0 waiting=3
    $ offers bikes buy 3 125 4
    match 1 buyer=3 seller=2 price=100 quantity=3
    match 2 buyer=3 seller=1 price=120 quantity=1
    placed 3 buy price=125 offered=4 matched=4 canceled=0 waiting=0
    $ offers bikes levels
    level sell price=120 quantity=4
    $ printf 'cancel 1\ncheck\n' | offers bikes run
    canceled 1 sell price=120 offered=5 matched=1 canceled=4 waiting=0
    total buy offered=4 matched=4 canceled=0 waiting=0
    total sell offered=8 matched=4 canceled=4 waiting=0

| `offers BOOK …` | What it does |
|-|-|
| `create` | Makes an empty book in the folder BOOK |
| `buy ID PRICE QUANTITY`, `sell …` | Places an offer, under an id that you choose. A match is at the waiting offer's price |
| `cancel ID` | Cancels what the offer has waiting |
| `show ID` | Prints what has become of an offer |
| `levels` | Prints the quantity at each price: buys and then sells, each best first |
| `matches [AFTER]` | Prints every match, or those after this number |
| `check` | Verifies every page of the book, and prints its totals |
| `run` | Takes the commands from `buy` to `check` on standard input, a line each. `levels` and `matches` finish with `end` |

Ids, prices and quantities are whole numbers up to 2^63 - 1, and a quantity is at least 1.

The exit code is 1 if a request was `refused`, 2 if the command line is wrong or the book is missing,
already there or in use, 3 if a read or write failed, 4 if the book is damaged, and 141 if the
output pipe was closed.

**After a kill, or a code of 3 or 141,** a request that wasn't answered may or may not have taken
effect. Ignore a last line that has no line end, and ask for `matches N`, where N is the last match
that you saw. Then send the unanswered requests again. One that had taken effect answers
`unchanged`, and prints no match.

## How it's stored

| File | Holds |
|-|-|
| `pages` | Pages of 4 KB with checksums: a B+ tree of price levels for each side, a linked queue of pages for each level, a B+ tree that indexes offers by id, and one of matches |
| `log` | The requests since the last checkpoint. A match of any size is one entry, so it commits with one sync |
| `log_end` | How much of the log has been synced, so that a damaged log isn't taken for a torn one |
| `staging` | Changed pages that have left the cache. A crash discards them |
| `checkpoint` | `staging`, once it's complete and synced, while it's copied into `pages` |

A run that ends normally leaves only `pages`. Don't delete the others. **The folder is the book's
alone,** so keep nothing else in it.

**A backup** is a real copy of the folder, never a hard link. Make it, or put it back, only while no
command has the book. If you put back just an older `pages`, any files that are too new for it are
reported as damage.

To read the code, start with src/book.stet for matching, and src/store.stet for commits and recovery.

On a test machine, `run` took 2 million mixed requests in 4 s with rising ids, and in 10 s with
random ones. One offer consumed 2 million others in 1.1 s. Each stayed under 100 MB, since the cache
has a fixed size. `check` needs memory for every offer, about 150 MB for those books.

## What's proved, and what's only tested

The proofs are about one step at a time: what it does with the levels, pages and blocks that it
reads. That it reads back what earlier steps stored is only tested.

Proved, of priority:
- A better price has a lower sort key. Each page of a tree keeps its keys in order, and each value
  with its key.
- An incoming offer always takes from the first page of the level that's first in the opposing tree
  at that moment. It stops only when it's filled, or that level is beyond its price, or there's none.
- Within a queue page, earlier offers are taken first, a remainder stays at the front, and a cancel
  removes just its own offer and keeps the others in order.
- What's left of an offer joins the back of the last page at its own side and price. A new page is
  linked behind the old last one. A page that offers have left is unlinked only if it's empty, and
  its neighbors are then linked to each other.

Of prices and quantities:
- An incoming offer never trades beyond its price. Each offer that it takes from gets one match, which
  names both, has the quantity that was taken, and is at the price of the level where it waited.
- An offer's matches and the quantity that it queues add up to what it offered. Its result gives
  those two amounts, and the numbers of just its own matches.
- A cancel counts as canceled just what it took out of the queue, in the index and in its result.
- A level's quantity changes by just what joined or left its queue. A level is removed when its only
  page is emptied, and not before.
- An offer is placed if, and only if, the index says that its id is new. A request that's refused or
  `unchanged` doesn't match, queue, cancel or index anything.

Of commits and recovery:
- A commit applies its requests in order, once each. Those that placed or canceled something, and no
  others, are written to the log's next blocks in that order, once each, under the number of the
  current checkpoint. The log is then synced, and only then are the answers printed.
- Recovery replays the log's blocks in order, once each, up to the first that it can't read. It
  fails if that's fewer than `log_end` counts. It replays none from before the last checkpoint, and
  prints no answers.
- A checkpoint keeps its steps in order: it syncs `staging`, renames it, copies it into `pages`, and
  syncs that. It removes the log only if those succeeded.

Only tested:
- That the trees, the cache and the files keep what they're given, that a tree's first level has its
  lowest key, and that a step leaves the rest of the book alone. So priority, a waiting offer's price
  and the sums, over an offer's whole life, rest on comparisons with a plain book. `check` also
  verifies those sums for every offer in a real book.
- That recovery finds the log, that a block reads back as it was written, and that recovery applies
  all of the requests in it.
- That a checkpoint has every changed page, and copies each to its place.
- That damage, or an older copy of `pages`, is reported, and that a command keeps to its own book when
  the folder is renamed.
- That recovery restores everything that was announced, repeats no match and keeps each offer's
  place. Tests try a kill, a power cut and a disk error at each file operation of sample runs. They
  also tear a commit of several blocks, and put generated histories through series of power cuts and
  disk errors.
- That a caller who follows the steps under "After a kill" sees each match exactly once. A script
  kills the built program at random, follows them, and then compares the place of every waiting offer.
- Reading requests, grouping them into commits, wording answers, and two commands at once.

Checksums are checked whenever a page or the log is read. A log that's damaged, cut short or missing
after a kill is reported, with a code of 4. But `log_end` isn't synced, so after a power cut it may
not count the latest commits. Damage to those can then look like a torn write, which drops them from
there on, with no message.
