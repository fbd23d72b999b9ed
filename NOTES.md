# Notes

## Open questions about the spec
- **Does the link do anything but lose things?** The spec gives it a delay and losses, so here it
  never reorders, duplicates or damages anything. It loses receipts as well as envelopes.
- **Which timers does "resending everything" use?** Textbooks differ. Here every piece has its own
  timer under all three strategies, so that they differ only in what a timeout sends again.
- **How large may a lesson be?** The spec sets no limit. The two in README.md are only there to keep
  the memory near a gigabyte. A browser gives up much sooner, so should the command warn, or refuse
  a smaller picture?
- **Should a second `--lose` add to the first?** As with every option, the last one wins, so
  `--lose 2 --lose r5` loses only r5. The heading says which script was used.
- **Must right-to-left messages be drawn right to left?** Each line of the text is laid out from the
  left. Hebrew and Arabic words read properly, but a final "?" is at the wrong end, and the words on
  either side of a Latin one change places.

## Rules that must always hold
1. The delivered text is always an exact beginning of the original, with nothing doubled or out of
   order.
2. Neither side acts on information that hasn't reached it.
3. Unconfirmed pieces never outnumber the sender's allowed window.
4. A run isn't over until the whole message has been delivered.
5. Every resend gets a caption, and the caption is true.
6. The comparison is fair: all three strategies meet the same losses, on the same clock.

## Other rules that a user would notice
- "The same losses" means that the nth envelope or receipt with a given number has the same fate
  under every strategy. One that sends more copies can meet losses that the others never reach.
- The receiver answers every envelope at once, even a duplicate or one that it throws away.
- Only a timer causes a resend. Repeated receipts don't, and the timeout never backs off.
- A receipt that arrives right at the deadline is in time. Repeats leave before new pieces, oldest
  first, and one that's confirmed while it waits to leave isn't sent.
- The window starts at the oldest unconfirmed piece, so confirmed pieces beyond that one still take
  up room in it. Piece numbers never wrap around.
- A wait is dull when nothing is in flight in any lane, and it then plays for at most a second. Once
  only one strategy is left, play goes at double speed. The heading says when either happens.
- A lost parcel is drawn as far as the middle of the link. Until it gets there, a caption says that
  it's "about to be lost".
- A piece never splits a character that a reader sees as one. Cells and envelopes show up to five
  columns of it, with ␣ for a space. Control characters are drawn as signs, such as ↵.
- A viewer that can't animate shows the last frame.
- Times are from 1us to 100h. With the limit on repeats, that keeps the clock far from overflowing.
  A seed loses at most 99%, since at 100% no run would end.
- A mistake on the command line exits with 2, as does a lesson that's too large, and nothing is
  written. Output that can't be written exits with 1.
