# Reviews

## 2027-01-07, at 2228a05 (after `reprice`)
One small bug, in the steps for output that was lost. I found none in matching, repricing or recovery.

### Bug: the steps after a code of 141 can cancel an offer that should be waiting
**Input.** A cancel arrives before its offer, and the reader of the output goes away without reading:

    $ offers c create
    $ (printf 'cancel 9\nsell 9 100 5\n'; sleep 2; echo 'sell 10 100 1') | offers c run | sleep 1

`run` exits with 141. No answer was seen, and there's no withdrawal or reprice, so README.md's steps
say to ask for `matches 0` and then send all three lines again.

**Right answer.** Offer 9 waits with 5, as it does in an unbroken run. NOTES.md says that a refused
cancel doesn't stop a later offer with that id, and its rule 9 says that the steps end with the book
that there would have been. README.md gives those steps for 141 and for output that was lost unread.

**What happened.** The offer is canceled for good, and the exit code is 0:

    canceled 9 sell price=100 offered=5 matched=0 canceled=5 waiting=0
    unchanged 9 sell price=100 offered=5 matched=0 canceled=5 waiting=0
    unchanged 10 sell price=100 offered=1 matched=0 canceled=0 waiting=1

A caller that reads all that was printed isn't affected.

### For the owner to decide
README.md or NOTES.md names each of these gaps. I tried them, and each could hurt a user.
1. **A reprice that reaches its owner's own offer cancels the whole lot.** After `buy 1 90 1 7` and
   `sell 2 120 50 7`, `reprice 2 90` answers `repriced … canceled=50 waiting=0`, with a code of 0.
   `reprice 2 120` can't bring it back. The ticket says that the rest joins the queue, and that a move
   isn't counted as canceled. This is NOTES.md's first open question.
2. **After lost output, a resent reprice can cost an offer its place.** With offer 1 selling at 120,
   send `reprice 1 110`, `reprice 1 100`, `sell 3 110 1`, `reprice 1 110` and `sell 4 110 1`, and lose
   the answers. `show 1` can't tell which reprice gave it 110. Resending from the second line puts it
   behind offer 4, which came later.
3. **The line that placed an offer is refused once the offer is repriced.** After `sell 1 120 5` and
   `reprice 1 110`, sending the first again gets `a different offer has this id`. A caller that
   believes that, and posts under a new id, sells the lot twice. This is part of the second open
   question.
4. **If `log_end` is lost along with the log, announced matches vanish without a word.** After a kill,
   `rm BOOK/log*` left an empty book that passed `check`. Emptying `log_end` and cutting off the log's
   last block undid an announced reprice and its match, with a code of 0.
5. **The version before `reprice` can drop a reprice for good.** It reports a log that has one as
   damaged only if `log_end` counts that block. With `log_end` emptied, as a power cut may leave it, it
   exited with 0, and the reprice and its match were then gone for this version too.
6. **Piping a book into itself works only some of the time.** The obvious way to mark down all of an
   owner's offers is `offers b waiting 7 | awk '{print "reprice", $2, 100}' | offers b run`. In 3 of 6
   tries `run` got the book first, so `waiting` gave up after 10 seconds and nothing was repriced.
   There's a message, but `run`, and so the pipeline, exits with 0.

### What I tried, and found right
- 240 random histories of up to 40,000 requests, against a model of my own, comparing every line and
  exit code. They had ties, full pages, pages with and without owners, numbers near 2^63, and restarts.
- A kill, an I/O error and a full disk at each file call of four runs with reprices, 1,689 tries in
  all. After README.md's steps, each match was seen once, and every offer had its place.
- The steps for lost output, on the model alone, for every series of up to four requests from a set of
  ten. They went wrong only as in the bug and in item 2.
- Odd numbers and lines, closed and full standard streams, signals, a log or `pages` cut short, a book
  behind a link, 80 commands at once, and a killed book from the previous version. The command line
  takes `+5` and `-0`, which `run` refuses. That does no harm.
- A million random reprices among a million offers took 7.6 s and 91 MB. One reprice took 1.1 million
  offers in 1.9 s. 100,000 offers that were each repriced on the next line took 6.8 s, since each
  costs a sync.

I didn't try a real power cut.
