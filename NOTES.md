# Notes

## Open questions about the spec
- **Which price does a match use?** The spec doesn't say. It's the price of the offer that was
  waiting, as on an exchange.
- **What if a kill comes after a commit, but before its matches are printed?** To print them at
  recovery could repeat them, so recovery prints nothing. Matches are numbered and kept, and the
  caller asks for the ones after the last that it saw.
- **Who names an offer?** The caller does, so that it can send an offer again after a kill without
  placing it twice. An id is therefore taken for good, and the book never forgets an offer.
- **Is there more than one kind of goods?** A book is for one kind. Use a folder for each.

## Rules that must always hold
1. A better price matches first, and at the same price the earlier offer does.
2. Nobody pays more, or gets less, than the price that they posted.
3. What I offered is exactly what was matched, plus what was canceled, plus what is waiting.
4. Once I've been told of an offer, a match or a cancellation, no kill or power cut undoes it.
5. A kill never repeats a match that was announced, even if I send my offer again.
6. A kill never costs an offer its place, or leaves an offer half matched, however many pages it
   consumes.
