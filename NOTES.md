# Notes

## Open questions about the spec
None.

## Rules that must always hold
1. The receiver's text, as it's kept and as it's drawn, is just the pieces delivered so far. That's
   always an exact beginning of the original, and a run isn't over until it's all of it.
2. Neither side acts on information that hasn't reached it.
3. Unconfirmed pieces never outnumber the sender's allowed window.
4. Every resend gets a caption, and the caption is true.
5. The comparison is fair. Each strategy meets the same losses on the same clock, whichever others
   are shown. That is, the nth envelope or receipt for a given piece has the same fate under all of
   them, though one that sends more copies can meet losses that the others never reach.
6. A ladder shows everything that happened, once each and at its true time, and nothing else. A cut
   one is exactly the beginning of the whole.
7. The animation, the ladder and the answer key agree on what happened, and on the number that each
   envelope or receipt carries, which fits in the bits given.
8. With a gap of at least a tenth of the delay, every number in flight can be read whole.
9. Every lesson is answered or refused within 1.5 GB of memory.

## Other rules that a user would notice

### The two ends
- The receiver answers every envelope at once, even a duplicate or one that it throws away.
- Only a timer causes a resend. Repeated receipts don't, and the timeout never backs off.
- A receipt that arrives right at the deadline is in time. Repeats leave before new pieces, oldest
  first, and one that's confirmed while it waits to leave isn't sent.
- The window starts at the oldest unconfirmed piece, so confirmed pieces beyond that one still take
  up room in it.
- A piece never splits a character that a reader sees as one.
- A lost parcel is seen to fly for half a delay, rounded up to a microsecond. Until then, a caption
  says that it's "about to be lost".

### The animation
- A wait is dull when nothing is in flight in any lane, and it then plays for at most a second. Once
  only one of several strategies is left, play goes at double speed. The heading says when either
  happens.
- A lost parcel stops in the middle of the link.
- Cells and envelopes show up to five columns of a piece, with ␣ for a space. Control characters are
  drawn as signs, such as ↵.
- The receiver's text is drawn as if it ended at the last piece delivered. So an Arabic letter can
  change its form when the next one comes, and right-to-left words move over to make room.
- A viewer that can't animate shows the last frame.

### The ladder
- Within an instant, the order is: an envelope is lost, a receipt is lost, an envelope arrives, its
  receipt leaves, a receipt arrives, a piece times out, an envelope leaves.
- Only a piece whose own timer ran out "times out", and it does so even if it's confirmed before it
  can leave again.
- A ladder goes on after the last confirmation, until the link is empty.
- A lost parcel's arrow slopes like any other, so at a delay of a few microseconds its cross is past
  the middle.
- The scale skips where nothing happens and nothing is in flight, in any strategy shown, for over
  four delays.
- Captions are lettered A, B and C by strategy, whichever are shown.
- A cut leaves out the comparison even if it's after the end. The one on standard error is still for
  the whole run.

### The command line
- A script's entry for a copy that's never sent loses nothing, and stays in the heading.
- With stop-and-wait alone, the heading says "window 1" whatever `--window` is.
- A ladder ignores `--speed`. An option that's out of range is a mistake even where it isn't used.
- `--only` takes no spaces around its names.
- A mistake on the command line exits with 2, as does a lesson that's refused, and nothing is
  written. Output that can't be written exits with 1.
