# Lost messages and retries

`retries` sends a message over a link that loses things, under three strategies side by side: one
piece at a time (stop-and-wait), resending everything after a loss (go-back-N), and resending only
what is missing (selective repeat). It writes an SVG that plays in a loop in a browser, with
envelopes and receipts in flight, timers draining, early pieces waiting and the text assembling. It
pauses on each resend to say what the sender knew, and what it couldn't see.

## Running it

Build it with `stet release -o out/retries`. Then:

    out/retries "Meet me by the old oak." --lose "2 r5 7" -o lesson.svg
    out/retries "Meet me by the old oak." --delay 250ms --seed 4 --loss 25 > random.svg
    out/retries "Too hasty" --timeout 150ms --text

The first also prints this, on standard error:

    8 pieces, delay 100 ms, timeout 300 ms, window 4, losing 2 r5 7

    Strategy                Delivered  Confirmed  Envelopes  Repeats  Wasted
    One piece at a time      2,400 ms   2,500 ms         11        3       1
    Resend everything          850 ms     950 ms         15        7       5
    Resend what is missing     950 ms   1,050 ms         11        3       1

*Delivered* is when the text was complete, and *Confirmed* is when the sender knew it. *Wasted*
envelopes arrived, but were duplicates or were thrown away. `--text` writes this table and every
caption in place of the SVG. `--help` has the other options, for the window, the size of a piece,
the gap between envelopes and the speed of play.

A script lists what to lose, with spaces or commas between its entries. Pieces are numbered from 1.

| Entry | Loses |
|-|-|
| `3` | the first envelope that carries piece 3 |
| `3x2` | the first two |
| `3@2` | only the second |
| `r3`, `r3x2`, `r3@2` | the same, for receipts that say "got 3" or "got 1–3" |
| `r0` | the first receipt that says "got none" |

With neither a script nor a seed, nothing is lost. The file grows with the number of envelopes: the
first example is under 0.5 MB and plays for a minute, while 2,000 pieces make about 50 MB.

## What's proved

These hold of the simulation, for every message, setting and pattern of losses.
- The pieces join up to exactly the message. The receiver's text is always an exact beginning of
  them, and a run that ends has delivered them all.
- Unconfirmed pieces never outnumber the window, which is 1 for one piece at a time.
- The sender never counts a piece as confirmed unless the receiver has it.
- The link hands a parcel over only once, and only after the whole delay. It never hands over a
  lost one. An envelope's arrival changes nothing in the sender, and gives the receiver no piece
  but the one that it carries.

## What's only tested

- Runs end, and send just what a separate, plain model of the three strategies sends.
- Neither end reacts to a loss before news of it could have got there.
- Every resend has a caption, whose facts agree with what crossed the link.
- The pacing and the picture. test/frames.py plays the SVG, and checks the text, the window, the
  captions, and that nothing is received or confirmed without a parcel that brought it.
- Reading the options and the script, a seed's share of losses, and the comparison's figures.
