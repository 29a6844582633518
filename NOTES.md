# Notes

## Open questions about the spec
None.

### Decided by the project's owner
- A match is at the price of the offer that was waiting.
- Recovery prints nothing, since that could repeat a match. Matches are numbered and kept, and after
  a kill the caller asks for the ones after the last that it saw.
- The caller names an offer, so that it can send it again without placing it twice. An id is taken
  for good, and the book never forgets an offer.
- A book is for one kind of goods. Use a folder for each.
- A commit has one sync. So after a power cut, damage to the latest commits can pass for a torn write,
  and drop matches that were announced.
- A damaged book isn't repaired. It's refused, and its files are kept. There's no command to salvage
  a book or to back one up.
- A book doesn't defend its folder. It takes every file there with one of its names for its own, so
  recovery deletes a stranger's `log`. Nor does it notice a `pages` that's overwritten during a run, or
  that two folders share by a hard link. Either can lose announced offers.
- There's no limit to the disk or the memory that a caller may use. 200,000 offers at different prices
  take 800 MB of disk, and `run` holds a line of any length in memory.
- A withdrawal has no id, so a resent one cancels whatever its owner has waiting by then. One `run`
  keeps it apart from that owner's later offers. Across commands, README.md's steps have the caller
  wait for `withdrawn` before posting for that owner.
- A repriced offer that reaches one of its owner's stops there, as a new one would, and the rest of it
  is canceled. Its `repriced` line shows that.
- A reprice has no id either, so a resent one would move the offer back, and a resent `buy` or `sell`
  would be refused for its old price. One `run` keeps them apart, and README.md's steps have any other
  caller wait for the answer. A caller that loses output unread has to `show` the offer before it
  resends.

## Rules that must always hold
1. A better price matches first, and at the same price the offer that came to it earlier does.
2. Nobody pays more, or gets less, than the price that their offer has at the time of the match.
3. What I offered is exactly what was matched, plus what was canceled, plus what is waiting.
4. Once I've been told of an offer, a match, a new price or a cancellation, no kill or power cut
   undoes it.
5. A kill never repeats a match that was announced, even if I send my offer again.
6. A kill never costs an offer its place, or leaves an offer half matched, however many pages it
   consumes.
7. I never trade with myself, and nobody is passed over to avoid it.
8. A withdrawal cancels all of my waiting offers or, after a kill, possibly none, and never anyone
   else's.
9. If I follow README.md's steps after a kill, I end with the book that I'd have had without it. So a
   resent withdrawal never cancels an offer that I sent after it, and a resent reprice never moves an
   offer a second time.
10. Changing my price never changes how much I've offered, or any match that I've already made.
11. A repriced offer never gets ahead of one that was already waiting at its new price.
12. Being told that a file is damaged never costs me what the others still held.
13. Recovery gives me a book that I really had, or says that it's damaged. It never invents a match, or
    trades on a half-copied checkpoint.
14. If I follow README.md's steps after losing output, a resent cancel never cancels an offer that I
    sent after it.

## Other rules
- An offer that's sent again is `unchanged` only if its side, price, quantity and owner are the same.
  Otherwise it's refused, even if the first has been filled or canceled. The price that counts is the
  one that it has now, so after a reprice the line that first placed it is refused.
- Canceling an offer that has nothing waiting is `unchanged`. Canceling an unknown id is refused and
  isn't remembered, so it doesn't stop a later offer with that id. `run` prints that refusal before
  it commits such an offer, so that a caller never has to send the cancel again once it would succeed.
- Only an offer's price can be changed. One that's moved away and back has lost its place.
- Repricing an unknown id is refused and isn't remembered, as for a cancel.
- `run` never commits a reprice together with another reprice, `buy` or `sell` of the same id. It
  answers the earlier one first, so each such pair costs a sync.
- A price may be 0.
- An offer without an owner can match any other. It's in nobody's `waiting`, `trades` or withdrawal,
  and can't be given an owner later.
- An owner is just a number that the caller gives. Any caller may list, cancel or withdraw any owner's
  offers.
- `run` answers a withdrawal before it commits a later offer of that owner's, so the two never share
  a sync.
- Once this version has made or changed a book, earlier versions report it as damaged. Nor can they
  read its log, so don't go back to one after a crash.
- The first change to a book from before seals reads every page, and is refused if any is damaged.
- Files belong together only if they come from the same runs. A log from a copy of the book that was
  sent the same requests is refused, and so is one from before the run that made `pages`.
- `run` skips blank lines, and goes on after a line that it refuses. It refuses a last line that has
  no line end, since that may have been cut short.
- Each request in `run` is all or nothing, but a crash may keep just the first few of those that
  arrived together.
- One command has a book at a time, and `run` has it until its input ends. Another waits for up to
  10 seconds, and then gives up.
- A command keeps to the book that it opened, even if the folder is renamed or a link to it is
  changed. BOOK may be a link, but the files in it may not be symbolic links.
- Any command may have to recover the book, so each needs permission to write it, and after a crash,
  room on the disk for a checkpoint.
- Recovery reads every page before it changes a file, so it takes longer on a larger book. After a
  crash, damage to any page makes every request fail, even one that doesn't need that page.
- Freed pages are reused, but the file never shrinks. Each price that has offers takes at least 4 KB.
