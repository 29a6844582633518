# Reviews

## 2027-01-08, at 09ea8df (a second look: recovery, damage and backups)
Two bugs. Each needs a kill and then a second mishap, a restored backup or a damaged file. I found none
in matching, or in recovery from kills and disk errors alone. The code is the same as at the review
below, so its bug is still open.

### Bug 1: a log is replayed on a backup that it doesn't follow from, and an announced match changes
**Input.** Put back one backup, go on trading, have a kill, and then put back a later backup:

    $ offers h create
    $ offers h sell 1 100 5; cp -r h monday
    $ offers h sell 2 90 5;  cp -r h tuesday
    $ cp monday/* h/
    $ offers h sell 3 120 5
    $ (echo 'buy 4 100 5'; sleep 2) | timeout 1 offers h run
    match 1 buyer=4 seller=1 price=100 quantity=5
    placed 4 buy price=100 offered=5 matched=5 canceled=0 waiting=0
    $ cp tuesday/* h/
    $ offers h matches

**Right answer.** The book is reported as damaged, with a code of 4. README.md says that if you put
back an older `pages`, any files that are too new for it are reported as damage. This log is newer than
Tuesday's backup, and follows an offer that the backup never had.

**What happened.** The code is 0, `check` passes, and match 1 has another seller and another price. It's
neither Tuesday's book nor the latest one, and nobody was ever told of this trade:

    match 1 buyer=4 seller=2 price=90 quantity=5

I saw it where as many commands had changed the book since Monday in both histories. A `checkpoint`
that a kill left was accepted in the same way, and was copied over the restored `pages`.

### Bug 2: refusing a damaged `checkpoint` spoils `pages`, which was intact
**Input.** A kill comes just before a checkpoint is copied, and that file is then cut short. One changed
byte in it, at offset 8300, does the same.

    $ offers c create
    $ offers c sell 1 100 5
    $ strace -f -o /dev/null -e inject=ftruncate:signal=KILL offers c buy 2 100 5
    match 1 buyer=2 seller=1 price=100 quantity=5
    placed 2 buy price=100 offered=5 matched=5 canceled=0 waiting=0
    $ truncate -s 8192 c/checkpoint
    $ offers c levels
    offers: the book is damaged: its checkpoint can't be read

**Right answer.** That refusal, with the files as they were. NOTES.md says that a damaged book is
refused, and its files are kept. Here `pages` and `log` still held everything: a copy of the folder from
before `levels` recovered in full once its `checkpoint` was removed.

**What happened.** `levels` exited with 4, but had overwritten part of `pages`, so the same rescue no
longer works. With `checkpoint` removed, the next command drops the log and sells offer 1 a second
time, with a code of 0:

    $ offers c buy 3 100 5
    match 1 buyer=3 seller=1 price=100 quantity=5

### For the owner to decide
1. **Putting back the latest backup after a kill doesn't undo the killed run.** Copy the book, start a
   `run` with the wrong input, stop it, and `cp -r backup/. BOOK/`. The next command replays that run's
   log, with a code of 0 and no message. An exit of 141 leaves such a log too. A test expects this, but
   README.md reads as if the log would be reported. It could say to empty the folder first.
2. **If `checkpoint` is lost after a kill, a lot can be sold twice without a word.** README.md says not
   to delete it, but names only the loss of both log files as going unreported. I killed bug 2's `buy 2`
   at each of the five writes of the copy, and removed `checkpoint`. In three, `buy 3 100 5` then took
   offer 1 again, with a code of 0. `log` and `log_end` were intact.
3. **A book piped into itself can't work once the output outgrows the pipes.** This adds to item 6
   below. With 20,000 offers, `waiting 7 | awk … | run` repriced nothing whichever command got the book
   first. Also, `offers b run < f >> f` refuses its own answers without end, and wrote 548 MB in 3 s.

### What I tried, and found right
- A kill, an I/O error and an interrupted call at each file call of the recovery itself, from nine
  states that a kill leaves, 3,879 tries in all. The next command always gave the same book.
- In those states, each file removed, and each block changed, zeroed or cut short, 1,139 tries. No
  wrong answer came of it, except that a commit that was never announced could be dropped. That was
  with `check` among the requests, and it didn't reach the cases in item 2.
- 1.5 million mixed requests on a book four times the size of the cache, with five kills, four of them
  in a checkpoint, and two more in recovery. After README.md's steps, the matches, queues and owners'
  lists were those of an unbroken run.
- Odd names and paths for BOOK, a book inside another, odd numbers on the command line, CRLF and
  control characters, non-blocking streams, a sync that took 70 s, and 16 callers posting for 40 s.
- A million offers with falling ids, ids that are multiples of 2^20 to 2^43, or an owner each. No run
  took over 5 s. Five million with random ids and 100,000 owners took 88 s and 104 MB, and `check`
  took 25 s on that book of 1.2 GB.

I didn't try a real power cut, or a user who lacks permission for the folder.

## 2027-01-07, at 2228a05 (after `reprice`)
One small bug, in the steps for output that was lost. I found none in matching, repricing or recovery.

### Bug: the steps after a code of 141 can cancel an offer that should be waiting
**Input.** A cancel arrives before its offer, and the reader of the output goes away without reading:

    $ offers c create
    $ (printf 'cancel 9\nsell 9 100 5\n'; sleep 2; echo 'sell 10 100 1') | offers c run | sleep 1

`run` exits with 141. No answer was seen, and there's no withdrawal or reprice, so README.md's steps
say to ask for `matches 0` and then send all three lines again.

**Right answer.** Offer 9 waits with 5, as it does in an unbroken run. NOTES.md says that a refused
cancel doesn't stop a later offer with that id, and its rule 9 says that the steps end with the book
that there would have been. README.md gives those steps for 141 and for output that was lost unread.

**What happened.** The offer is canceled for good, and the exit code is 0:

    canceled 9 sell price=100 offered=5 matched=0 canceled=5 waiting=0
    unchanged 9 sell price=100 offered=5 matched=0 canceled=5 waiting=0
    unchanged 10 sell price=100 offered=1 matched=0 canceled=0 waiting=1

A caller that reads all that was printed isn't affected.

### For the owner to decide
README.md or NOTES.md names each of these gaps. I tried them, and each could hurt a user.
1. **A reprice that reaches its owner's own offer cancels the whole lot.** After `buy 1 90 1 7` and
   `sell 2 120 50 7`, `reprice 2 90` answers `repriced … canceled=50 waiting=0`, with a code of 0.
   `reprice 2 120` can't bring it back. The ticket says that the rest joins the queue, and that a move
   isn't counted as canceled. This is NOTES.md's first open question.
2. **After lost output, a resent reprice can cost an offer its place.** With offer 1 selling at 120,
   send `reprice 1 110`, `reprice 1 100`, `sell 3 110 1`, `reprice 1 110` and `sell 4 110 1`, and lose
   the answers. `show 1` can't tell which reprice gave it 110. Resending from the second line puts it
   behind offer 4, which came later.
3. **The line that placed an offer is refused once the offer is repriced.** After `sell 1 120 5` and
   `reprice 1 110`, sending the first again gets `a different offer has this id`. A caller that
   believes that, and posts under a new id, sells the lot twice. This is part of the second open
   question.
4. **If `log_end` is lost along with the log, announced matches vanish without a word.** After a kill,
   `rm BOOK/log*` left an empty book that passed `check`. Emptying `log_end` and cutting off the log's
   last block undid an announced reprice and its match, with a code of 0.
5. **The version before `reprice` can drop a reprice for good.** It reports a log that has one as
   damaged only if `log_end` counts that block. With `log_end` emptied, as a power cut may leave it, it
   exited with 0, and the reprice and its match were then gone for this version too.
6. **Piping a book into itself works only some of the time.** The obvious way to mark down all of an
   owner's offers is `offers b waiting 7 | awk '{print "reprice", $2, 100}' | offers b run`. In 3 of 6
   tries `run` got the book first, so `waiting` gave up after 10 seconds and nothing was repriced.
   There's a message, but `run`, and so the pipeline, exits with 0.

### What I tried, and found right
- 240 random histories of up to 40,000 requests, against a model of my own, comparing every line and
  exit code. They had ties, full pages, pages with and without owners, numbers near 2^63, and restarts.
- A kill, an I/O error and a full disk at each file call of four runs with reprices, 1,689 tries in
  all. After README.md's steps, each match was seen once, and every offer had its place.
- The steps for lost output, on the model alone, for every series of up to four requests from a set of
  ten. They went wrong only as in the bug and in item 2.
- Odd numbers and lines, closed and full standard streams, signals, a log or `pages` cut short, a book
  behind a link, 80 commands at once, and a killed book from the previous version. The command line
  takes `+5` and `-0`, which `run` refuses. That does no harm.
- A million random reprices among a million offers took 7.6 s and 91 MB. One reprice took 1.1 million
  offers in 1.9 s. 100,000 offers that were each repriced on the next line took 6.8 s, since each
  costs a sync.

I didn't try a real power cut.
