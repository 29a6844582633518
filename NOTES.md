# Notes

## Open questions about the spec
None.

## Rules that must always hold
1. A better price matches first, and at the same price the offer that came to it earlier does. So a
   repriced offer never gets ahead of one that was already waiting at its new price.
2. Nobody pays more, or gets less, than the price that their offer has at the time of the match.
3. What I offered is exactly what was matched, plus what was canceled, plus what is waiting. Changing
   my price never changes how much I've offered, or any match that I've already made.
4. I never trade with myself, and nobody is passed over to avoid it.
5. A withdrawal cancels all of my waiting offers or, after a kill, possibly none, and never anyone
   else's.
6. Once I've been told of an offer, a match, a new price or a cancellation, no kill or power cut
   undoes it. A kill never costs an offer its place, or leaves it half matched, however many pages it
   consumes.
7. A kill never repeats a match that was announced, even if I send my offer again. If I follow
   README.md's steps after a kill, I end with the book that I'd have had without it, so a resent
   reprice never moves an offer a second time. If I follow them after a kill or lost output, a resent
   cancel or withdrawal never cancels an offer that I sent after it.
8. Recovery gives me a book that I really had, or says that it's damaged. It never invents a match, or
   trades on a half-copied checkpoint, and being told that a file is damaged never costs me what the
   others still held.

## Other rules

### Offers
- An id is taken for good, and the book never forgets an offer.
- A resent offer's terms are its side, price, quantity and owner, and are compared even if the first has
  been filled or canceled. The price that counts is the one that it has now, so after a reprice the line
  that first placed it is refused. A caller who then posts it under a new id offers the same goods twice.
- Canceling an offer that has nothing waiting is `unchanged`. Canceling or repricing an unknown id is
  refused and isn't remembered, so it doesn't affect a later offer with that id.
- Only an offer's price can be changed. One that's moved away and back has lost its place, and a
  reprice can't bring back what was canceled.
- An offer without an owner can match any other. It's in nobody's `waiting`, `trades` or withdrawal,
  and can't be given an owner later.
- An owner is just a number that the caller gives. Any caller may list, cancel or withdraw any owner's
  offers.

### `run`
- It skips blank lines, and goes on after a line that it refuses. It refuses a last line that has no
  line end, since that may have been cut short.
- Each request is all or nothing, but a crash may keep just the first few of those that arrived
  together.
- Requests that arrive together share one sync, except for the pairs that README.md says are kept
  apart. Each such pair costs another.
- If its output is added to the file that it's reading, it refuses its own answers without end.

### The folder
- `run` has its book until its input ends. Another command waits for up to 10 seconds, and then gives
  up. If that one was piped into `run`, nothing is done, but the pipeline still exits with 0.
- A command keeps to the book that it opened, even if the folder is renamed or a link to it is
  changed. BOOK may be a link, but the files in it may not be symbolic links.
- A book takes every file in its folder that has one of its names for its own, so recovery deletes a
  stranger's `log`. It doesn't notice a `pages` that's overwritten during a run, or that two folders
  share by a hard link. Either can lose announced offers.
- There's no limit to the disk or the memory that a caller may use. Each price that has offers takes at
  least 4 KB, so 200,000 offers at different prices take 800 MB. Freed pages are reused, but the file
  never shrinks. `run` holds a line of any length in memory.

### Recovery
- Any command may have to recover the book, so each needs permission to write it, and after a crash,
  room on the disk for a checkpoint.
- After a crash, damage to any page makes every request fail, even one that doesn't need that page.
- There's no command to repair a damaged book, to salvage one or to back one up.
- Files belong together only if they come from the same runs. A log from a copy of the book that was
  sent the same requests is refused, and so is one from before the run that made `pages`.

### Earlier versions
- Once this version has made or changed a book, those from before seals report it as damaged. Nor can
  they read its log, and they may drop what's in it with no message. So don't go back to one after a
  crash.
- The first change to a book from before seals reads every page, and is refused if any is damaged.
