# offers

`offers` keeps a book of buy and sell offers for a marketplace, and matches them. A new offer takes
the best opposing offers that its price allows, and the rest of it waits. Better prices match first,
and at the same price the earlier offer does. Nothing is printed until it's on the disk, so a crash
can't undo what you've been told.

## Everyday use

Build it with `stet release -o out/offers`, and put out/ on your PATH.

A book is a folder, and is for one kind of goods. An offer has an id that you choose, a price and a
quantity. Here two people sell bikes, and a third buys four. Each match is at the price of the offer
that was waiting.

    $ offers bikes create
    $ offers bikes sell 1 120 5
    placed 1 sell price=120 offered=5 matched=0 canceled=0 waiting=5
    $ offers bikes sell 2 100 3
    placed 2 sell price=100 offered=3 matched=0 canceled=0 waiting=3
    $ offers bikes buy 3 125 4
    match 1 buyer=3 seller=2 price=100 quantity=3
    match 2 buyer=3 seller=1 price=120 quantity=1
    placed 3 buy price=125 offered=4 matched=4 canceled=0 waiting=0
    $ offers bikes levels
    level sell price=120 quantity=4

| `offers BOOK …` | What it does |
|-|-|
| `create` | Makes an empty book. |
| `buy ID PRICE QUANTITY [OWNER]`, `sell …` | Places an offer. |
| `reprice ID PRICE` | Moves what an offer has waiting to a new price. |
| `cancel ID` | Cancels what an offer has waiting. |
| `withdraw OWNER` | Cancels all of an owner's waiting offers. It prints them by rising id, and then `withdrawn`. |
| `show ID` | Prints what has become of an offer. |
| `waiting OWNER` | Prints an owner's waiting offers, by rising id. |
| `trades OWNER [AFTER]` | Prints an owner's matches, or those after this number. |
| `levels` | Prints the quantity at each price, for buys and then sells, best first. |
| `matches [AFTER]` | Prints every match, or those after this number. |
| `check` | Verifies the whole book, and prints its totals. |
| `run` | Reads the requests from `buy` to `check` on standard input, one on each line. It prints `end` after `waiting`, `trades`, `levels` and `matches`. |

Ids, prices, quantities and owners are whole numbers from 0 to 2^63 - 1, but a quantity is at least 1.
Write them as digits with no sign. Leading zeros are fine.

The exit code is 1 if a request was `refused`, and 2 if the command line is wrong or the book is
missing, already there or in use. It's 3 if a read or write failed, 4 if the book is damaged, and 141
if the output pipe was closed.

**Nobody trades with themselves.** An offer may name its owner. If the next offer that it would take
has the same owner, it stops, and the rest of it is canceled. The waiting offer keeps its place.

    $ offers bikes sell 4 100 3 7
    placed 4 sell price=100 offered=3 matched=0 canceled=0 waiting=3 owner=7
    $ offers bikes buy 5 110 9 7
    placed 5 buy price=110 offered=9 matched=0 canceled=9 waiting=0 owner=7

**A repriced offer comes in again** with just what it had waiting. Like a new offer, it takes what its
price reaches, and stops at one of its owner's, which cancels the rest. Otherwise the rest joins the
back of the queue at the new price. The amounts that it prints cover its whole life. If it already has
that price, or has nothing waiting, it's `unchanged`.

To mark down all of an owner's lots, save the list in a file first. Only one command can have a book
at a time, so piping `waiting` straight into `run` would be a race. This takes 10 off each price:

    $ offers bikes waiting 7 > lots
    $ awk -F '[ =]' '$3 == "sell" { print "reprice", $2, $5 - 10 }' lots | offers bikes run
    repriced 4 sell price=90 offered=3 matched=0 canceled=0 waiting=3 owner=7

## After a crash

The next command recovers the book by itself, and prints nothing about it. But after a kill, or an exit
code of 3 or 141, a request that wasn't answered may or may not have taken effect. Follow these steps.

1. Read all that was printed, but ignore a last line that has no line end. A withdrawal counts as
   answered only once you have its `withdrawn` line.
2. Ask for `matches N`, where N is the number of the last match that you saw.
3. Send the unanswered requests again, in order, and before any new one. Any that had taken effect
   answers `unchanged`, and prints no match. Such a withdrawal answers `offers=0`, and `show` tells you
   what became of each offer.

Some requests would act differently if they were sent again after a later one. So `run` keeps these
pairs apart, and answers the first before it saves the second. If you use separate commands, wait for
that answer yourself.
- One pair is a cancel or a withdrawal, and a later offer with that id or owner.
- The other is a reprice, and another `reprice`, `buy` or `sell` of the same id, in either order.

**If some output was lost unread,** as in a closed pipe, then in step 3 send only what came after the
last new offer or new price that the book has. To find it, go backward through the unanswered requests.
Use `show` on each `buy` or `sell` with a new id, and on each `reprice` to a price that its offer hasn't
had. Stop at the first offer that the book has, or for a `reprice`, has at that price. That request and
all before it are done. If you find none, send them all.

For example, say that you sent `cancel 9`, `sell 9 100 5` and `sell 10 100 1`. If the book has offer 9
but not offer 10, send just the last line.

You can't tell in this way whether an offer was moved back to a price that it had before, and moving it
again can trade it or cost it its place. If you might lose output, wait for the earlier answers before
you send such a `reprice`.

## What's proved, and what's only tested

Each proof is about one step, and what it does with the data that it reads. So a rule about an offer's
whole life rests on tests as well. These things are proved:

- **Priority.** Better prices sort first, and an incoming offer takes from the front of the first
  opposing queue. It stops only when it's filled, no queue is left, that queue is beyond its price, or
  the next offer has the same owner. What it has waiting joins the back of its own queue. Within one
  stored page of a queue, a match or a cancel keeps the other offers in order.
- **Prices.** An incoming offer never trades beyond its price. Each offer that it takes from gets one
  match, for the quantity taken, at the price of the queue where it waited.
- **Quantities.** What a new offer matches, queues and cancels adds up to what it offered. A cancel
  counts just what it took out of the queue. The total at a price changes by just what joined or left.
- **Repeats.** An offer is placed if, and only if, the book finds no record of its id. A request that's
  refused or `unchanged` matches, queues and cancels nothing.
- **Owners.** An incoming offer takes nothing that's queued under its own owner. A withdrawal cancels
  just the offers that are listed for its owner. That they really are that owner's is checked on every
  withdrawal.
- **Reprices.** An offer moves if, and only if, it's found waiting at another price. Only what it had
  waiting comes in again. It keeps its side, owner and offered quantity, and writes over no earlier
  match.
- **Saving.** Requests are applied in order. Those that changed the book are written to a log, once
  each, and nothing is printed for them until that's on the disk. `run` never saves the two requests of
  a pair above together. The book's main file is overwritten only once the new contents are on the disk
  in another file, and the log is removed only after that.
- **Recovery.** It applies no request and copies or removes no file until its checks have passed. It
  then goes through the log once, in order, as far as it can be read. It skips what's older than the
  main file, announces nothing, and fails if the log is shorter than was recorded. What its checks find,
  and that it applies every request that it reads, are only tested.

These things are only tested:

- The storage gives back what it was given, finds the best price and leaves the rest of the book alone.
  Tests compare the book with a plain model, which covers priority, prices, owners and quantities over
  each offer's whole life. `check` also verifies the quantities and the owners' lists in a real book.
- An offer that's sent again is `unchanged` if its terms are the same, and is refused otherwise.
- An owner's lists are complete, so a withdrawal misses nothing. A long past doesn't slow them.
- Recovery finds the log, restores all that was announced, repeats no match, keeps each offer's place
  and leaves no request half done. Tests simulate a kill, a power cut and a disk error at each file
  operation of sample runs, and a script kills the real program. No real power cut has been tried.
- A caller who follows the steps under "After a crash" sees each match exactly once.
- Damaged or mismatched files are reported and left as they were, and older books still open.
- Requests are read correctly, and their answers are printed correctly.
- Two commands at once take turns, and each keeps to its book if the folder is renamed.

## How it's stored

The book is kept in **pages** of 4 KB, each with a checksum. They hold a tree of prices for each side, a
linked queue at each price, an index of offers by id, the matches and each owner's lists.

A change is first added to the **log**, where a match of any size is one entry. From time to time, and
when a command ends, the changed pages are saved all at once and the log is removed. That's a
**checkpoint**. Each checkpoint has a **seal**, which is a digest of its pages and the random id of the
log that it took in. The seal tells whether files belong together.

| File | What it holds |
|-|-|
| `pages` | The book as of its last checkpoint. |
| `log` | The requests since that checkpoint, and its seal. |
| `log_end` | How much of the log is known to be on the disk. |
| `staging` | Changed pages that are waiting for a checkpoint. A crash discards them. |
| `checkpoint` | A complete `staging`, while it's being copied into `pages`. |

A command that ends normally leaves only `pages`. Don't delete the others, and keep nothing else in the
folder.

**To back up a book,** make a real copy of its folder, and never a hard link. Make it, or put it back,
only while no command has the book. If you want just the backup, empty the folder first. Otherwise, what
a killed run left there is still recovered if it follows from that backup, and is reported as damage if
it doesn't.

**Speed and memory.** On a test machine, `run` took 2 million requests in 1.5 to 4.3 seconds, and stayed
within 120 MB. Its cache has a fixed size, though `waiting` and `withdraw` also hold the ids that they
print. `check` needs memory for every offer, which came to 270 MB for those books. Recovery reads the
whole book, which took 0.2 seconds for 1.2 GB that the system had cached.

### Damage

Checksums are verified whenever a page or the log is read. If recovery finds damage, it exits with 4 and
leaves every file as it was. So if `checkpoint` is damaged and its copy hadn't begun, removing it gives
you the whole book. If it's lost once the copy has begun, every request reports damage.

A log that's damaged, cut short or missing after a kill is reported as long as `log_end` is intact. In
these cases, though, you get no message:
- If both `log` and `log_end` are lost, the book goes back to its last checkpoint.
- After a power cut, `log_end` may be behind the log. Damage to the latest requests can then look like
  an unfinished write, and they're dropped from there on, even if they were announced.
- If the log is lost, or its start can't be read, it has no id. A `pages` from elsewhere that has had
  more checkpoints then opens as it is.

### Books from older versions

Older books still open and recover. Offers from before there were owners belong to nobody, and a book
from before there were seals gets one with its next change. Until then, its files are judged by what
they hold, with all that `check` verifies. That's slower, at 3 seconds for the 1.2 GB book, and it can
miss two things without a message:
- An old log or checkpoint can be accepted with an old `pages` from another book or history, if both
  have had as many checkpoints. It can then give matches that nobody made. So empty the folder before
  you put back an old backup.
- An old `pages` that's half copied isn't refused if both its log and `checkpoint` were lost. `check`
  will usually find it.

## Reading the code

Start with src/book.stet for matching, src/store.stet for saving and src/recovery.stet for recovery.
src/unsealed.stet explains older books. The tests in src/scenes run whole commands, with a file for
each subject, and the scripts in test/ try the built program. NOTES.md has the finer rules.
