# Notes

## Open questions about the spec
- **Which price does a match use?** The spec doesn't say. It's the price of the offer that was
  waiting, as on an exchange.
- **What if a kill comes after a commit, but before its matches are printed?** To print them at
  recovery could repeat them, so recovery prints nothing. Matches are numbered and kept, and the
  caller asks for the ones after the last that it saw.
- **Who names an offer?** The caller does, so that it can send an offer again after a kill without
  placing it twice. An id is therefore taken for good, and the book never forgets an offer.
- **Is there more than one kind of goods?** A book is for one kind. Use a folder for each.
- **Is a second sync for each commit worth it?** A commit has one. So after a power cut, damage to the
  latest commits can pass for a torn write, and drop matches that were announced. Syncing `log_end`
  would narrow that, but about double the wait for each answer.
- **Should a damaged book be repairable?** It's refused, and its files are kept. There's no command to
  salvage one or to back one up, so copy a book only while no command has it.
- **Does a book have to defend its folder?** It takes every file there with one of its names for its
  own, so recovery deletes a stranger's `log`. Nor does it notice a `pages` that's overwritten during
  a run, or that two folders share by a hard link, as after `cp -al`. Either can lose announced offers.
- **Is there a limit to the disk or the memory that a caller may use?** There's none. 200,000 offers
  at different prices take 800 MB of disk, and `run` holds a line of any length in memory.

## Rules that must always hold
1. A better price matches first, and at the same price the earlier offer does.
2. Nobody pays more, or gets less, than the price that they posted.
3. What I offered is exactly what was matched, plus what was canceled, plus what is waiting.
4. Once I've been told of an offer, a match or a cancellation, no kill or power cut undoes it.
5. A kill never repeats a match that was announced, even if I send my offer again.
6. A kill never costs an offer its place, or leaves an offer half matched, however many pages it
   consumes.

## Other rules
- An offer that's sent again is `unchanged` only if its side, price and quantity are the same.
  Otherwise it's refused, even if the first has been filled or canceled.
- Canceling an offer that has nothing waiting is `unchanged`. Canceling an unknown id is refused and
  isn't remembered, so it doesn't stop a later offer with that id. `run` prints that refusal before
  it commits such an offer, so that a caller never has to send the cancel again once it would succeed.
- An offer can't be edited. Cancel it and place another, which joins the back of the queue.
- A price may be 0. Offers have no owners, so nothing stops someone from matching their own.
- `run` skips blank lines, and goes on after a line that it refuses. It refuses a last line that has
  no line end, since that may have been cut short.
- Each request in `run` is all or nothing, but a crash may keep just the first few of those that
  arrived together.
- One command has a book at a time, and `run` has it until its input ends. Another waits for up to
  10 seconds, and then gives up.
- A command keeps to the book that it opened, even if the folder is renamed or a link to it is
  changed. BOOK may be a link, but the files in it may not be symbolic links.
- Any command may have to recover the book, so each needs permission to write it, and after a crash,
  room on the disk for a checkpoint.
- Freed pages are reused, but the file never shrinks. Each price that has offers takes at least 4 KB.
