# offers

A durable book of buy and sell offers for one kind of goods. An incoming offer takes the best
opposing ones, and whatever is left of it waits in the queue at its price. Nothing is printed until
it's on the disk, and after a crash the next command recovers the book from its log.

## Running it

Build it with `stet release -o out/offers`, and put out/ on your PATH.

    $ offers bikes create
    $ offers bikes sell 1 120 5
    placed 1 sell price=120 offered=5 matched=0 canceled=0 waiting=5
    $ offers bikes sell 2 100 3
    placed 2 sell price=100 offered=3 matched=0 canceled=0 waiting=3
    $ offers bikes buy 3 125 4
    match 1 buyer=3 seller=2 price=100 quantity=3
    match 2 buyer=3 seller=1 price=120 quantity=1
    placed 3 buy price=125 offered=4 matched=4 canceled=0 waiting=0
    $ offers bikes levels
    level sell price=120 quantity=4
    $ printf 'cancel 1\ncheck\n' | offers bikes run
    canceled 1 sell price=120 offered=5 matched=1 canceled=4 waiting=0
    total buy offered=4 matched=4 canceled=0 waiting=0
    total sell offered=8 matched=4 canceled=4 waiting=0

| `offers BOOK …` | What it does |
|-|-|
| `create` | Makes an empty book in the folder BOOK |
| `buy ID PRICE QUANTITY`, `sell …` | Places an offer, under an id that you choose. A match is at the waiting offer's price |
| `cancel ID` | Cancels what the offer has waiting |
| `show ID` | Prints what has become of an offer |
| `levels` | Prints the quantity at each price: buys and then sells, each best first |
| `matches [AFTER]` | Prints every match, or those after this number |
| `check` | Verifies the whole book, and prints its totals |
| `run` | Takes the commands from `buy` to `check` on standard input, a line each. `levels` and `matches` finish with `end` |

Ids, prices and quantities are whole numbers up to 2^63 - 1, and a quantity is at least 1.

The exit code is 1 if a request was `refused`, 2 if the command line is wrong or the book is missing,
already there or in use, 3 if a read or write failed, 4 if the book is damaged, and 141 if the
output pipe was closed.

**After a kill, or a code of 3 or 141,** a request that wasn't answered may or may not have taken
effect. Ignore a last line that has no line end, and ask for `matches N`, where N is the last match
that you saw. Then send the unanswered requests again. One that had taken effect answers
`unchanged`, and prints no match.

## How it's stored

| File | Holds |
|-|-|
| `pages` | Pages of 4 KB with checksums: a B+ tree of price levels for each side, a linked queue of pages for each level, a B+ tree that indexes offers by id, and one of matches |
| `log` | The requests since the last checkpoint. A match of any size is one entry, so it commits with one sync |
| `staging` | Changed pages that have left the cache. A crash discards them |
| `checkpoint` | `staging`, once it's complete and synced, while it's copied into `pages` |

A run that ends normally leaves only `pages`. Don't delete the others. To read the code, start with
src/book.stet for matching, and src/store.stet for commits and recovery.

On a test machine, `run` took 2 million mixed requests in 4 s with rising ids, and in 10 s with
random ones. One offer consumed 2 million others in 1.1 s. Each stayed under 100 MB, since the cache
has a fixed size. `check` needs memory for every offer, about 150 MB for those books.

## What's proved, and what's only tested

Proved:
- A better price has a lower sort key, and the keys in each page of a tree stay in order.
- Within one queue page, earlier offers are taken first, a remainder stays at the front, no quantity
  is made or lost, and a cancel removes just its own offer and keeps the others in order.
- An incoming offer never trades beyond its price. The matches that it records and the quantity that
  it queues add up to what it offered, and its result gives those two amounts.
- An incoming offer is matched or queued only after the index has said that its id is new.
- A commit's answers are printed only after each change that it placed or canceled was handed to the
  log, and a sync followed the log's writes. Recovery prints no answers.
- A checkpoint keeps its steps in order: a sync, the rename, and only then the copy into `pages`. It
  removes the log only if those succeeded.

Only tested:
- That the trees, links and cache keep what they're given. So priority from one page to the next,
  the price that a waiting offer gets, and the sums over an offer's whole life rest on comparisons
  with a plain book. `check` also verifies those sums for every offer in a real book.
- That recovery restores everything that was announced, repeats no match and keeps each offer's
  place. Tests try a kill, a power cut and a disk error at each file operation of sample runs, and
  kill the built program at random.
- Reading requests, wording answers, and two commands at once.

Checksums are checked whenever a page or the log is read. Damage to the last commit of a log that a
crash left behind looks like a torn write, so it drops that commit from there on, with no message.
