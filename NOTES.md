# Notes

## Open questions about the spec
None.

## Rules that must always hold
1. The delivered text is always an exact beginning of the original, with nothing doubled or out of
   order.
2. Neither side acts on information that hasn't reached it.
3. Unconfirmed pieces never outnumber the sender's allowed window.
4. A run isn't over until the whole message has been delivered.
5. Every resend gets a caption, and the caption is true.
6. The comparison is fair: all three strategies meet the same losses, on the same clock.
7. The ladder shows everything that happened, once each and at its true time, and nothing else. Its
   picture, its text and the animation agree.
8. A cut ladder is exactly the beginning of the whole one.
9. Leaving a strategy out never changes what happens to the others.
10. Every number that an envelope or a receipt carries fits in the bits given, and the pictures and
    the answer key agree on it.
11. The receiver's text, as drawn, has just the letters that have been delivered.
12. With a gap of at least a tenth of the delay, every number in flight can be read whole.
13. Every lesson is answered or refused within 1.5 GB of memory.

## Other rules that a user would notice
- "The same losses" means that the nth envelope or receipt for a given piece has the same fate under
  every strategy, whatever number it carries. One that sends more copies can meet losses that the
  others never reach.
- The receiver answers every envelope at once, even a duplicate or one that it throws away.
- Only a timer causes a resend. Repeated receipts don't, and the timeout never backs off.
- A receipt that arrives right at the deadline is in time. Repeats leave before new pieces, oldest
  first, and one that's confirmed while it waits to leave isn't sent.
- The window starts at the oldest unconfirmed piece, so confirmed pieces beyond that one still take
  up room in it.
- With `--bits N`, piece 1 travels as #0, and the numbers start again after 2^N. A receipt carries the
  number of the last piece that it names, and "got none" the highest. Only the labels of envelopes and
  receipts show these numbers. All else counts pieces from 1.
- N bits are enough for go-back-N if the window or the count of pieces is under 2^N, and for selective
  repeat if the window is at most half of 2^N or there are at most 2^N pieces. One bit is enough for
  stop-and-wait. Too few for a strategy that's shown is a mistake on the command line.
- A wait is dull when nothing is in flight in any lane, and it then plays for at most a second. Once
  only one of several strategies is left, play goes at double speed. The heading says when either
  happens.
- A lost parcel is drawn as far as the middle of the link. Until it gets there, a caption says that
  it's "about to be lost".
- A piece never splits a character that a reader sees as one. Cells and envelopes show up to five
  columns of it, with ␣ for a space. Control characters are drawn as signs, such as ↵.
- The receiver's text is drawn as if it ended at the last piece delivered. So an Arabic letter can
  change its form when the next one comes, and right-to-left words move over to make room.
- A viewer that can't animate shows the last frame.
- Within an instant, a ladder's order is: an envelope is lost, a receipt is lost, an envelope arrives,
  its receipt leaves, a receipt arrives, a piece times out, an envelope leaves.
- Only a piece whose own timer ran out "times out", and it does so even if it's confirmed before it
  can leave again. A ladder goes on after the last confirmation, until the link is empty.
- On a ladder, a lost parcel ends in a cross half a delay after it left, rounded up to a microsecond.
  It slopes like any other, so at a delay of a few microseconds the cross is past the middle.
- A ladder's scale skips where nothing happens and nothing is in flight, in any strategy shown, for
  over four delays.
- A cut ladder has all that happens at the instant of the cut, and never the comparison, even if the
  cut is after the end. Standard error and the limit on repeats go by the whole run.
- Captions are lettered A, B and C by strategy, whichever are shown. A ladder ignores `--speed`, but
  one that's out of range is still a mistake.
- `--only` takes no spaces around its names. A strategy that it leaves out isn't run.
- Times are from 1us to 100h. With the limit on repeats, that keeps the clock far from overflowing.
  A seed loses at most 99%, since at 100% no run would end.
- A megabyte is a million bytes, and output of exactly 250 MB is written.
- A mistake on the command line exits with 2, as does a lesson that's too large, and nothing is
  written. Output that can't be written exits with 1.
