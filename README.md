# Lost messages and retries

`retries` sends a message over a link that loses things, under three strategies side by side: one
piece at a time (stop-and-wait), resending everything after a loss (go-back-N), and resending only
what is missing (selective repeat). It writes an SVG that plays in a loop in a browser, with
envelopes and receipts in flight, timers draining, early pieces waiting and the text assembling. It
pauses on each resend to say what the sender knew, and what it couldn't see. It also draws the same
lesson as a still ladder diagram, for slides, handouts and exercises.

## Running it

Build it with `stet release -o out/retries`. Then:

    out/retries "Meet me by the old oak." --lose "2 r5 7" -o lesson.svg
    out/retries "Meet me by the old oak." --delay 250ms --seed 4 --loss 25 > random.svg
    out/retries "Too hasty" --timeout 150ms --text

The first also prints this, on standard error:

    8 pieces, delay 100 ms, timeout 300 ms, window 4, losing 2 r5 7

    Strategy                Delivered  Confirmed  Envelopes  Repeats  Wasted
    One piece at a time      2,400 ms   2,500 ms         11        3       1
    Resend everything          850 ms     950 ms         15        7       5
    Resend what is missing     950 ms   1,050 ms         11        3       1

*Delivered* is when the text was complete, and *Confirmed* is when the sender knew it. *Wasted*
envelopes arrived, but were duplicates or were thrown away. `--text` writes this table and every
caption in place of the SVG. `--help` has the other options, for the window, the size of a piece,
the gap between envelopes and the speed of play.

Envelopes or receipts that would touch fly in separate rows, each at its true distance along the link.
So if the gap is at least a tenth of the delay, none covers another's number, though one may pass
over a crossed-out one. With a smaller gap, they may overlap.

`--only stop-and-wait,go-back-N` shows just those strategies, and the third is `selective-repeat`.
The names can be in any order and letter case. One that's left out takes no room or playing time,
and can't get a lesson refused. With stop-and-wait alone, the heading says "window 1" whatever
`--window` is, though a bad one is still a mistake.

A script lists what to lose, with spaces or commas between its entries. Pieces are numbered from 1.

| Entry | Loses |
|-|-|
| `3` | the first envelope that carries piece 3 |
| `3x2` | the first two |
| `3@2` | only the second |
| `r3`, `r3x2`, `r3@2` | the same, for receipts that say "got 3" or "got 1–3" |
| `r0` | the first receipt that says "got none" |

An entry for a copy that's never sent loses nothing, and stays in the heading.

With neither a script nor a seed, nothing is lost. The file grows with the number of envelopes, and
faster if many are in flight during each pause. The first example is under 0.5 MB and plays for a
minute, while 2,000 pieces make about 50 MB, which can be more than a browser will open. A lesson is
refused if any strategy that's shown would take more than 250,000 repeats, or if what would be
written is over 250 MB, whether it's a picture or text.

## Ladder diagrams

    out/retries "Meet me by the old oak." --lose "2 r5 7" --ladder -o handout.svg
    out/retries "Meet me by the old oak." --lose "2 r5 7" --ladder --until 300ms -o exercise.svg
    out/retries "Meet me by the old oak." --lose "2 r5 7" --ladder --text > answers.txt

`--ladder` writes a still SVG in black and white, and ignores `--speed`. Each strategy has a sender's
line and a receiver's line, and time runs down one scale, with a tick for each delay and a break for
each long wait. An arrow is labelled beside its tail, and a lost one ends in a cross. Symbols mark the
timeouts and what the receiver did with each envelope, as the key at the top explains. A repeat has a
reference such as [B2] to its caption, and the captions and the comparison go underneath. This lesson
fits an A4 or Letter page, with its words at about 7 points. A longer or more crowded one makes a
taller or wider picture. A browser shows it with type of at least 10 pixels, and scrolls where it
doesn't fit, but still prints it on one page. (Chromium shrinks anything over 33 million pixels tall,
which takes tens of thousands of repeats.)

`--ladder --text` is the answer key, with a line for each happening, in order of time.

`--until TIME` cuts either form after that instant, and leaves out the comparison and the captions
of later repeats. The picture keeps its size and positions, so a series of cuts makes slides that
build up. An arrow that's in flight stops at the cut, with no sign of its fate. A caption
before the cut stays whole, even if it tells the fate of such an arrow. The limit of 250 MB goes by
what's written, so a cut ladder, in either form, may be saved when the whole one is refused.

## Short numbers

    out/retries "Meet me by the old oak." --bits 1 --only stop-and-wait --lose "2 r5" --ladder -o abp.svg
    out/retries "Meet me by the old oak." --piece 2 --bits 3 --lose "2 r5 10" -o three-bits.svg

`--bits N`, from 1 to 16, gives envelopes and receipts numbers of that many bits, which wrap around.
The first example is the alternating-bit protocol, whose envelopes go #0, #1, #0, #1. Piece 1 travels
as #0. A receipt carries the number of the last piece that it names, and "got none" the highest.

The pictures label an envelope "#2" and a receipt "got #2", and the answer key has both names, as in
`envelope 3 (#2) leaves`. Everything else still counts pieces from 1, including `--lose`, and the same
copies are lost as without the option.

An end can only tell which piece is meant if there are enough numbers, so a lesson is refused if a
strategy that's shown has too few, whatever the losses. The window is never narrowed to fit, but the
message says what window would do.

| Strategy | Widest window | With 3 bits | Any window will do for |
|-|-|-|-|
| stop-and-wait | any, since it uses 1 | any | any message |
| go-back-N | 2^N − 1 | 7 | fewer than 2^N pieces |
| selective repeat | half of 2^N | 4 | up to 2^N pieces |

Go-back-N's receiver may only know that an envelope isn't the next one, and it does the same either
way. "Duplicate" and "thrown away" say what really happened, even where the receiver couldn't tell.

## What it assumes

- The link only loses things, both envelopes and receipts. It never reorders, duplicates or damages
  them.
- Every piece has its own timer under all three strategies, so they differ only in what a timeout
  sends again.
- The limits of 250,000 repeats and 250 MB are only there to keep the memory within 1.5 GB. That
  counts on a message of at most 128 KiB, which is the most that Linux lets an argument hold. There's
  no warning below them, though a browser gives up much sooner, and a window of 100,000 takes minutes.
- The last `--lose` wins, as with every option, so `--lose 2 --lose r5` loses only r5.
- Text is laid out from the left. Hebrew and Arabic words read properly, but a final "?" is at the
  wrong end, and the words on either side of a Latin one change places.

## What's proved

These hold for every message, setting and pattern of losses, in any run that ends without a panic
and isn't refused.

Of the two ends and the link:
- The pieces join up to exactly the message. The receiver's text is always an exact beginning of
  them, and a run that ends has delivered them all.
- Unconfirmed pieces never outnumber the window, which is 1 for one piece at a time.
- At each instant, the receiver changes and answers only by an envelope that has just arrived. The
  sender changes and sends only by its own clock and a receipt that has just arrived.
- The sender counts a piece as confirmed exactly when a receipt for it has arrived, so the receiver
  has every confirmed piece.
- The link hands each parcel over once, exactly one delay after it left, unless it's lost.
- It loses just the copies that the script's entries name, or that the seed picks. The same copy of
  the same parcel has the same fate under all three strategies.
- Leaving a strategy out changes nothing in the others' runs, and it isn't run itself.
- With `--bits`, the number that a parcel carries fits in the bits. The numbers count up from #0 for
  piece 1, and only start again when the bits run out. "Got none" carries the highest.
- That number is all that an end is told of which piece is meant. The sender never misreads it, and
  the receiver never keeps a wrong piece or refuses a right one because of it. A strategy is never run
  with too few numbers for that.

Of the recorded events, from which the picture, the table and the captions are made:
- After each instant, they add up to the true state: what has been sent and lost, which pieces the
  receiver has, how many are in the text, which are confirmed or overdue, and where the window is.
- They're in order of time. Pieces join the text once and in order, and none leaves outside the window.
- Nothing arrives or is confirmed without a parcel that left one delay before and wasn't lost.
- A piece only becomes overdue when its own timer runs out, or under go-back-N, an earlier piece's.
- Every repeat has one caption, and no first copy has any.
- The facts that a caption is worded from are true: which piece went a whole timeout without a receipt,
  which receipts had reached the sender, and what had really become of the repeated piece.
- The words after "The sender knew:" never give away what had really become of it.

Of a ladder's list of happenings, from which both its picture and its answer key are made:
- It's in order of time. It has each departure, loss, arrival and timeout that the events give, once
  and at its true time, and nothing else. A piece only times out when its own timer ran out.
- An arrival lists just the pieces that were delivered, or confirmed, at its instant.
- A cut list is exactly the beginning of the whole one, up to and at the cut, with just the captions
  up to then. A flight that would end after the cut stops at it, whatever its fate.

The proofs start from the settings and the script, once those have been read. They don't rule out
an arrival or a timeout being recorded twice, or a ladder being made from only some of a run's events.
So it's only tested that a ladder shows all that really happened exactly once. All that's drawn or
printed from the events and that list is only tested too, including the short numbers on the labels.

src/onlooker.stet has the rules for events, and src/promises.stet proves what follows from them.
src/ladder/audit.stet has the rules for happenings.

## What's only tested

- Runs end without a panic, and send just what a separate, plain model of the three strategies
  sends, such as which piece goes next. A run is only refused if that model has too many repeats.
- With `--bits`, a run has just the same events as without. A lesson only has too few numbers if
  two scripts could show an end the same ones for different pieces, which is tried for up to 3 bits.
- A caption's words say what its facts do, and agree with what's drawn on the link, as in whether a
  parcel "is lost" or "is about to be lost".
- The picture and its pacing. For some thirty lessons, test/frames.py plays the program's SVG, and
  compares every frame with a second model, at the time on the picture's own clock: each parcel's
  place and label, the cells, timers, window and counts, the text, the captions, the race, and the
  notes on the pace. It uses a small player of its own and not a browser.
- No number in flight is covered. test/crowding.py measures that in Chromium, for some fifteen crowded
  lessons, with the fonts that it has. Nothing checks whether the animation's other words overlap.
- The receiver's text has just the delivered letters. test/letters.py compares Chromium's pixels
  with those of the delivered pieces alone, in Arabic, Persian, Hebrew, N'Ko and Latin letters.
- The ladder's picture and the words and order of its answer key, whole and cut. For some sixty
  lessons, test/ladders.py reads each arrow, label and symbol by the picture's own scale and key, and
  compares them and each line of the text with the model that the animation is held to. It checks the
  breaks, that a cut moves nothing, and, by Helvetica's widths, that no label covers another.
- A ladder's size in a browser. test/legibility.py opens some in Chromium, whole and cut, measures
  their type, scrolls to their corners, and prints the first one above.
- The short numbers that the pictures and the answer key show. Both scripts hold them to that model.
- The comparison's figures, against that model.
- A picture or text is only refused if it's over the limit, and one far over it isn't made in full first.
- The memory. test/memory.py and test/wide_window.py measure it for very large lessons, in every form.
- The window in the heading, against how many envelopes a sender really lets go.
- Reading the options and the script, and a seed's share of losses.

## What's checked as it runs

Options are checked as they're read, the number of repeats after each instant of a run, and the
output's size before it's written. Where the compiler can't rule out an overflow or an index out of
range, it leaves a test that stops the program. None of the proved rules above rests on a check of
the program's own answer.
