# offers

A durable book of buy and sell offers for one kind of goods. An incoming offer takes the best
opposing ones, and whatever is left of it waits in the queue at its price. Nothing is printed until
it's on the disk, and after a crash the next command recovers the book from its log.

## Running it

Build it with `stet release -o out/offers`, and put out/ on your PATH.

    $ offers bikes create
    $ offers bikes sell 1 120 5
    placed 1 sell price=120 offered=5 matched=0 canceled=0 waiting=5
    $ offers bikes sell 2 100 3
    placed 2 sell price=100 offered=3 matched=0 canceled=0 waiting=3
    $ offers bikes buy 3 125 4
    match 1 buyer=3 seller=2 price=100 quantity=3
    match 2 buyer=3 seller=1 price=120 quantity=1
    placed 3 buy price=125 offered=4 matched=4 canceled=0 waiting=0
    $ offers bikes levels
    level sell price=120 quantity=4
    $ printf 'cancel 1\ncheck\n' | offers bikes run
    canceled 1 sell price=120 offered=5 matched=1 canceled=4 waiting=0
    total buy offered=4 matched=4 canceled=0 waiting=0
    total sell offered=8 matched=4 canceled=4 waiting=0

| `offers BOOK …` | What it does |
|-|-|
| `create` | Makes an empty book in the folder BOOK |
| `buy ID PRICE QUANTITY [OWNER]`, `sell …` | Places an offer, under an id that you choose. A match is at the waiting offer's price |
| `reprice ID PRICE` | Moves what the offer has waiting to a new price. It prints any matches, and then `repriced` |
| `cancel ID` | Cancels what the offer has waiting |
| `withdraw OWNER` | Cancels all that the owner has waiting, in one commit. It prints each `canceled` line, by rising id, and then `withdrawn` |
| `show ID` | Prints what has become of an offer |
| `waiting OWNER` | Prints each of the owner's offers that has something waiting, by rising id |
| `trades OWNER [AFTER]` | Prints the owner's matches, or those after this number |
| `levels` | Prints the quantity at each price: buys and then sells, each best first |
| `matches [AFTER]` | Prints every match, or those after this number |
| `check` | Verifies every page of the book, and prints its totals |
| `run` | Takes the commands from `buy` to `check` on standard input, a line each. `waiting`, `trades`, `levels` and `matches` finish with `end` |

Ids, prices, quantities and owners are whole numbers up to 2^63 - 1, and a quantity is at least 1. A
number is digits alone, with no sign, and may have leading zeros.

**Nobody trades with themselves.** When the next offer that an incoming one would take has the same
owner, the incoming offer stops, and the rest of it is canceled. The waiting offer keeps its place.
An offer without an owner belongs to nobody, as do all those in a book from before owners.

    $ offers bikes sell 4 100 2 8
    placed 4 sell price=100 offered=2 matched=0 canceled=0 waiting=2 owner=8
    $ offers bikes sell 5 100 3 7
    placed 5 sell price=100 offered=3 matched=0 canceled=0 waiting=3 owner=7
    $ offers bikes buy 6 110 9 7
    match 3 buyer=6 seller=4 price=100 quantity=2
    placed 6 buy price=110 offered=9 matched=2 canceled=7 waiting=0 owner=7
    $ offers bikes trades 7
    trade 3 buy offer=6 price=100 quantity=2 with=8
    $ offers bikes withdraw 7
    canceled 5 sell price=100 offered=3 matched=0 canceled=3 waiting=0 owner=7
    withdrawn owner=7 offers=1

**A repriced offer comes in again,** with just what it had waiting. It takes the opposing offers that
its new price reaches, and the rest joins the back of the queue there. Like a new offer, it stops at
one of its owner's, and then the rest is canceled. The amounts that it prints are for its whole life.
If it already has that price, or has nothing waiting, it's `unchanged`.

    $ offers bikes sell 7 120 5
    placed 7 sell price=120 offered=5 matched=0 canceled=0 waiting=5
    $ offers bikes buy 8 115 2
    placed 8 buy price=115 offered=2 matched=0 canceled=0 waiting=2
    $ offers bikes reprice 7 110
    match 4 buyer=8 seller=7 price=115 quantity=2
    repriced 7 sell price=110 offered=5 matched=2 canceled=0 waiting=3

The exit code is 1 if a request was `refused`, 2 if the command line is wrong or the book is missing,
already there or in use, 3 if a read or write failed, 4 if the book is damaged, and 141 if the
output pipe was closed.

**After a kill, or a code of 3 or 141,** a request that wasn't answered may or may not have taken
effect.
1. Read all that was printed, but ignore a last line that has no line end. A withdrawal is answered
   only by its `withdrawn` line.
2. Ask for `matches N`, where N is the last match that you saw.
3. Send the unanswered requests again, in order, and before any new one. An offer, a reprice or a
   cancel that had taken effect answers `unchanged`, and prints no match. Such a withdrawal answers
   `offers=0`, and `show` tells what became of each offer.

**If some output was lost unread,** as in a closed pipe, one rule says where step 3 starts: **send only
what came after the last new offer or new price that the book has.** To find it, go backward through
the unanswered requests. `show` the offer of each `buy` or `sell` with a new id, and of each `reprice` to
a price that its offer hasn't had. Stop at the first id that the book has, or for a `reprice`, has at
that price. That request and all before it are done. If there's none, send them all.

So after `cancel 9`, `sell 9 100 5` and `sell 10 100 1`, if the book has offer 9 but not 10, send just
the last line. No rule can tell whether an offer was moved back to a price that it has had, and
moving it again can trade it or cost it its place. If you might lose output, wait for the earlier
answers before you send such a `reprice`.

These steps rest on the order in which `run` answers. A cancel or a withdrawal takes whatever is
waiting when it arrives, so `run` answers it before it commits a later offer with that id or owner.
Likewise, a reprice moves an offer from whatever price it has by then, and a resent `buy` or `sell` is
refused once its offer has another price. So when a reprice and another `reprice`, `buy` or `sell` name
one id, `run` answers the earlier before it commits the later. Across commands, wait for those answers
yourself.

## How it's stored

| File | Holds |
|-|-|
| `pages` | Pages of 4 KB with checksums: a B+ tree of price levels for each side, a linked queue of pages for each level, a B+ tree that indexes offers by id, and one of matches. With its first owned offer, a book gets two more, of each owner's waiting offers and trades. Its header has a seal: a digest of the other pages, and the random id of the last log that it took in |
| `log` | The requests since the last checkpoint, with that checkpoint's seal. A match or a withdrawal of any size is one entry, so it commits with one sync |
| `log_end` | How much of the log has been synced, so that a damaged log isn't taken for a torn one |
| `staging` | Changed pages that have left the cache. A crash discards them |
| `checkpoint` | `staging`, once it's complete and synced, while it's copied into `pages`. Until that's done, the first block of `pages` says that it's half copied |

A run that ends normally leaves only `pages`. Don't delete the others. **The folder is the book's
alone,** so keep nothing else in it.

**A backup** is a real copy of the folder, never a hard link. Make it, or put it back, only while no
command has the book. **If you want just the backup, empty the folder first.** Otherwise, a log or a
checkpoint that a killed run left there is still recovered, if it follows from that backup. One from a
later state, another history or another book is reported as damage.

To read the code, start with src/book.stet for matching, and src/store.stet for commits and recovery.

On a test machine, `run` took 2 million mixed requests in 1.5 s with rising ids, in 4.3 s with random
ones, and in 3.4 s with rising ids and 1,000 owners. One offer consumed 2 million others in 0.6 s, and
a million were withdrawn in 1.4 s. Two million were repriced in 3.9 s. Each stayed within 120 MB, since
the cache has a fixed size, though `waiting` and `withdraw` also hold the ids that they print. `check`
needs memory for every offer, up to 270 MB for those books. Recovery reads the whole book, which took
0.2 s for 1.2 GB that the system had cached, or 3 s if the log was from before seals.

## What's proved, and what's only tested

The proofs are about one step at a time: what it does with the levels, pages and blocks that it
reads. That it reads back what earlier steps stored is only tested. So is the printing: an "answer"
below is what the book works out, before it's put into words. A "level" is one price on one side, with
its queue, and the "index" is the book's record of each offer, by id.

Proved, of priority:
- A better price sorts first. Each page of a tree keeps its entries in order.
- An incoming offer always takes from the front of the opposing tree's first level. It stops only when
  it's filled, no level is left, that level is beyond its price, or the next offer has the same owner.
- Within a queue page, earlier offers are taken first, a remainder stays at the front, and a cancel
  removes just its own offer and keeps the others in order.
- What's left of an offer joins the back of the last page at its own side and price. A new page is
  linked behind the old last one. A page that offers have left is unlinked only if it's empty, and
  its neighbors are then linked to each other.

Of prices and quantities:
- An incoming offer never trades beyond its price. Each offer that it takes from gets one match, which
  names both, has the quantity that was taken, and is at the price of the level where it waited.
- A new offer's matches, and the quantity that it queues or has canceled, add up to what it offered. Its
  answer gives those amounts, and just its own matches.
- A cancel counts as canceled just what it took out of the queue, in the index and in its answer.
- A level's quantity changes by just what joined or left its queue. A level is removed when its only
  page is emptied, and not before.
- An offer is placed if, and only if, the index says that its id is new. A request that's refused or
  `unchanged` doesn't match, queue, cancel or index anything.

Of owners:
- An offer is queued and indexed under its owner. An incoming offer takes nothing that's queued under
  its own owner, or behind that on the page. The rest of it is canceled only when such an offer is
  next, and then none of it waits. That a waiting offer keeps its owner when part of it is taken is
  only tested.
- A withdrawal cancels each offer that's listed as waiting for its owner, and no other, and its answer
  names just those. That each one really is that owner's is checked on every withdrawal.

Of repricing:
- An offer moves if, and only if, the price is a different one and the offer is found waiting where the
  index says. It keeps its side, owner and offered quantity, in the index and in its answer.
- Only what it had waiting comes in at the new price, under the rules above for an incoming offer. Its
  new matches, and what it then queues or has canceled, add up to that quantity.
- What's left joins the back of the queue at its new price, once.
- It writes over no earlier match or trade, and its answer has just the new matches.

Of commits and recovery:
- A commit applies its requests in order, once each. Those that changed the book, and no others, are
  added to the log in that order, once each. Nothing is printed for them until the log is synced.
- In `run`, an offer never shares a commit with an earlier withdrawal of its owner, or an earlier cancel
  of its id. A reprice never shares one with a `buy`, a `sell` or another `reprice` of the same id.
  Nothing that a commit prints is held back until the next.
- Recovery replays the log's blocks in order, once each, up to the first that it can't read. It
  fails if that's fewer than `log_end` counts. It applies none from before the last checkpoint, and
  prints no answers.
- Recovery copies no checkpoint, applies no request and removes no file until its checks of the pages
  and the log have passed. What those checks find is only tested.
- A checkpoint keeps its steps in order: it syncs `staging`, renames it, and marks `pages` as half
  copied. It syncs that mark before it copies a page, syncs the other pages before it copies the
  header, and syncs again. It removes the log only if those succeeded.

Only tested:
- That the trees, the cache and the files keep what they're given, that a tree's first level has its
  best price, and that a step leaves the rest of the book alone. So these rules, over an offer's whole
  life, rest on comparisons with a plain book:
  - Better prices and earlier offers match first, and a repriced offer comes after those that were
    already at its new price.
  - A waiting offer trades at its own price, and never with its own owner.
  - What was matched, canceled and left waiting adds up to what was offered, and is what `show` prints.
    `check` also verifies that sum for every offer in a real book.
  - Earlier matches read back the same after a reprice.
- That an offer that's sent again is `unchanged` if its terms are the same, and refused if they aren't.
- That an owner's lists have just their waiting offers and their trades, and so that a withdrawal
  misses none. `check` verifies both lists in a real book, and that no match has one owner on both
  sides. A script tests that an owner's past doesn't slow `waiting`, `trades` or `withdraw`.
- That a book from before owners opens, with full pages and after a kill, and its offers can be
  repriced.
- That recovery finds the log, that a block reads back as it was written, and that recovery applies
  all of the requests in it.
- That a checkpoint has every changed page, and copies each to its place.
- That damage is reported, and that a refusal leaves the files as they were. Tests harm each block
  after a kill at each step, and lose `checkpoint` after a kill or a power cut at each step.
- That `pages`, a log and a checkpoint are recovered if they belong together, and refused if they
  don't. Tests mix those of generated books and histories.
- That books from before seals recover from a kill at each write of a checkpoint's copy, and are refused
  if it was half copied and lost.
- That a command keeps to its own book when the folder is renamed.
- That recovery restores everything that was announced, repeats no match, keeps each offer's place
  and leaves no withdrawal or reprice half done. Tests try a kill, a power cut and a disk error at each
  file operation of sample runs. They also tear a commit of several blocks, and put generated histories
  through series of power cuts and disk errors.
- That a caller who follows the steps under "After a kill" sees each match exactly once. A script
  kills the built program at random, follows them, and then compares the place of every waiting offer,
  and each owner's offers and trades.
- That the rule for output that was lost unread never has a cancel or a withdrawal meet a later offer,
  and ends with the book of an unbroken run unless an offer was moved back. That's tested on a plain
  book with generated requests, and on the program with a closed pipe.
- That the command line and `run` take the same numbers.
- Reading requests, passing each to a commit, printing every answer, and two commands at once.

## Damage

Recovery reads all of `pages`, `checkpoint` and the log before it changes a file. If it finds damage, it
leaves them byte for byte as they were. So if `checkpoint` is damaged and its copy hadn't begun,
removing it gives the whole book. If it's lost once the copy has begun, every request reports damage.

Checksums are checked whenever a page or the log is read. A log that's damaged, cut short or missing
after a kill is reported, with a code of 4, as long as `log_end` is intact. If both files are lost, the
book goes back to its last checkpoint, with no message. And `log_end` isn't synced, so after a power
cut it may not count the latest commits. Damage to those can then look like a torn write, which drops
them from there on, also with no message. A log that's lost or whose first block can't be read has no
id, so a `pages` from elsewhere that has had more checkpoints then opens as it is.

**Files from earlier versions,** before seals, still open and recover, and a book gets its seal with its
next change. But they carry no ids, so an old log, or an old checkpoint, is judged by what it and
`pages` hold, with all that `check` verifies. That has two limits, with no message for either:
- An old log or checkpoint can pass for one that follows an old `pages` from another book or history,
  if both have had as many checkpoints. It can then give matches that nobody made. So empty the folder
  before you put back an old backup.
- An old `pages` that's half copied isn't refused if its log was lost along with `checkpoint`. `check`
  will usually find it.
