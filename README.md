# Lost messages and retries

`retries` is a command for people who teach networking. It shows a class how a message gets across a
link that loses things, and why each repeat was sent. You give it a message and say what to lose, and
it compares three strategies side by side:

- **One piece at a time** (stop-and-wait) waits for each piece's receipt before it sends the next.
- **Resend everything** (go-back-N) sends several pieces at once. After a loss, it sends all the
  unconfirmed ones again.
- **Resend what is missing** (selective repeat) also sends several, but only repeats the one that
  timed out.

It writes an animated SVG that plays in a loop in a browser, with envelopes and receipts in flight,
timers draining, early pieces waiting and the text assembling. The animation pauses on each repeat to
say what the sender knew, and what it couldn't see. The same lesson can also be drawn as a still
ladder diagram, for slides, handouts and exercises.

## Your first animation

The message is cut into pieces, which are numbered from 1. Each piece crosses the link in an envelope,
and the receiver answers each envelope with a receipt. A script lists which of these to lose, with
spaces or commas between its entries.

| Entry | What it loses |
|-|-|
| `3` | the first envelope that carries piece 3 |
| `3x2` | the first two envelopes that carry it |
| `3@2` | only the second |
| `r3`, `r3x2`, `r3@2` | the same, for receipts that say "got 3" or "got 1–3" |
| `r0` | the first receipt that says "got none" |

From this folder, build the program with Stet. Then make a lesson that loses envelope 2, receipt 5 and
envelope 7:

    stet release -o out/retries
    out/retries "Meet me by the old oak." --lose "2 r5 7" -o lesson.svg

Open lesson.svg in a browser, where it plays for about a minute. The command also prints this
comparison, on standard error:

    8 pieces, delay 100 ms, timeout 300 ms, window 4, losing 2 r5 7

    Strategy                Delivered  Confirmed  Envelopes  Repeats  Wasted
    One piece at a time      2,400 ms   2,500 ms         11        3       1
    Resend everything          850 ms     950 ms         15        7       5
    Resend what is missing     950 ms   1,050 ms         11        3       1

The *window* is how many pieces may be unconfirmed at once. *Delivered* is when the text was complete,
and *Confirmed* is when the sender knew it. *Wasted* envelopes arrived, but were duplicates or were
thrown away.

## Changing the lesson

    out/retries "Meet me by the old oak." --delay 250ms --seed 4 --loss 25 > random.svg
    out/retries "Meet me by the old oak." --lose 2 --only stop-and-wait,go-back-N -o two.svg
    out/retries "Too hasty" --timeout 150ms --text

- `--seed` loses envelopes and receipts at random, in place of a script, and `--loss` is the
  percentage to lose. With neither a script nor a seed, nothing is lost.
- `--only` shows just the strategies that it names, which are `stop-and-wait`, `go-back-N` and
  `selective-repeat`, in any order and letter case. One that's left out takes no room or playing time.
- `--text` writes the comparison and every caption in place of the SVG.
- `--help` has the other options, such as the window, the size of a piece, the gap between envelopes
  and the speed of play.

If an option is given twice, the last one wins, so `--lose 2 --lose r5` loses only r5.

## Ladder diagrams

    out/retries "Meet me by the old oak." --lose "2 r5 7" --ladder -o handout.svg
    out/retries "Meet me by the old oak." --lose "2 r5 7" --ladder --until 300ms -o exercise.svg
    out/retries "Meet me by the old oak." --lose "2 r5 7" --ladder --text > answers.txt

`--ladder` writes a still SVG in black and white. Each strategy has a sender's line and a receiver's
line, and time runs down one scale, with a tick for each delay and a break for each long wait. An arrow
is labelled beside its tail, and a lost one ends in a cross. Symbols mark the timeouts and what the
receiver did with each envelope, as the key at the top explains. A repeat has a reference such as [B2]
to its caption, and the captions and the comparison go underneath.

This lesson fits an A4 or Letter page, with its words at about 7 points. A longer or more crowded one
makes a taller or wider picture. A browser shows it with type of at least 10 pixels, and scrolls where
it doesn't fit, but still prints it on one page.

`--ladder --text` writes the answer key, which has a line for each happening, in order of time.

`--until TIME` cuts the ladder or its answer key after that instant, and leaves out the comparison and
the captions of later repeats. The picture keeps its size and positions, so a series of cuts makes
slides that build up. An arrow that's in flight stops at the cut, with no sign of its fate. A caption
before the cut stays whole, even if it tells the fate of such an arrow.

## Short numbers

    out/retries "Meet me by the old oak." --bits 1 --only stop-and-wait --lose "2 r5" --ladder -o abp.svg
    out/retries "Meet me by the old oak." --piece 2 --bits 3 --lose "2 r5 10" -o three-bits.svg

`--bits N`, from 1 to 16, gives envelopes and receipts numbers of that many bits, which wrap around.
The first example is the alternating-bit protocol, whose envelopes go #0, #1, #0, #1. Piece 1 travels
as #0. A receipt carries the number of the last piece that it names, and "got none" carries the highest.

The pictures label an envelope "#2" and a receipt "got #2", and the answer key has both names, as in
`envelope 3 (#2) leaves`. Everything else still counts pieces from 1, including `--lose`, and the same
copies are lost as without the option.

An end can only tell which piece is meant if there are enough numbers, so a lesson is refused if a
strategy that's shown has too few, whatever the losses. The window is never narrowed to fit, but the
refusal says what window would do.

| Strategy | Widest window | With 3 bits | Any window will do for |
|-|-|-|-|
| stop-and-wait | any, since it uses 1 | any | any message |
| go-back-N | 2^N − 1 | 7 | fewer than 2^N pieces |
| selective repeat | half of 2^N | 4 | up to 2^N pieces |

Go-back-N's receiver may only know that an envelope isn't the next one, and it does the same either
way. "Duplicate" and "thrown away" say what really happened, even where the receiver couldn't tell.

## Limits

The simulation is simpler than a real network.
- The link only loses things. It never reorders, duplicates or damages them.
- Every piece has its own timer under all three strategies, so they differ only in what a timeout
  sends again.

A lesson can be far larger than a class would watch, but not of any size.
- Each time that you give has to be from 1us to 100h. A seed can lose at most 99%, since at 100% no
  run would end.
- A lesson is refused if a strategy that's shown would take more than 250,000 repeats. That goes by
  the whole run, even for a ladder that's cut.
- It's also refused if the picture or the text would be over 250 MB, which is 250,000,000 bytes. That
  goes by what's written, so a cut ladder or answer key may be saved when the whole one is refused.
- Those two limits are only there to keep the memory within 1.5 GB. That counts on a message of at most
  128 KiB, which is the most that Linux lets an argument hold.
- There's no warning below them. The first example is under 0.5 MB, but 2,000 pieces make about 50 MB,
  which can be more than a browser will open. The file grows faster if many envelopes are in flight
  during each pause, and a window of 100,000 takes minutes to work out.

Some lessons are harder to read.
- Envelopes or receipts that would touch fly in separate rows, each at its true distance along the
  link. If the gap is at least a tenth of the delay, none covers another's number, though one may pass
  over a crossed-out one. With a smaller gap, they may overlap.
- A tall animation shrinks to fit the browser's window. A ladder doesn't, except that Chromium shrinks
  one that's over 33 million pixels tall, which takes tens of thousands of repeats.
- Text is laid out from the left. Hebrew and Arabic words read properly, but a final "?" is at the
  wrong end, and the words on either side of a Latin one change places.

## What's proved

Stet's compiler proves these for every message, setting and pattern of losses. They start from the
options and the script once those have been read, and they cover any run that isn't refused and ends
without a crash.

**The message gets there intact.** The pieces join up to exactly the message. The receiver's text is
always an exact beginning of it, and is all of it by the end.

**Neither end knows more than it could.** The receiver only acts on an envelope that has just arrived,
and the sender on its own clock and a receipt that has just arrived. The sender counts a piece as
confirmed exactly when a receipt for it has arrived, and the receiver really has that piece.

**The sender keeps to its window and its timers.** Unconfirmed pieces never outnumber the window, which
is 1 for stop-and-wait. A piece is only sent again after its own timer has run out, or under go-back-N,
an earlier piece's.

**The comparison is fair.** The link loses just the copies that the script names or the seed picks, and
hands over each of the others once, exactly one delay after it left. The same copy has the same fate
under all three strategies. A strategy that's left out isn't run, and changes nothing for the others.

**Short numbers are never misread.** They fit in the bits, and count round as described above. They're
all that an end is told of which piece is meant. Even so, the sender never confirms a wrong piece, and
the receiver never keeps a wrong one or refuses a right one. No strategy is run with too few numbers.

**The record of a run is true.** All the output is made from this record, which is in order of time.
After each instant, it gives what had really been sent, lost, received, delivered and confirmed, which
pieces were overdue and where the window was. Nothing in it arrives or is confirmed without an envelope
or a receipt that left one delay before and wasn't lost.

**Every repeat has one caption, whose facts are true.** Those are which piece went a whole timeout
without a receipt, which receipts had reached the sender, and what had really become of the repeated
piece. The words after "The sender knew:" never give that last fact away. No first copy has a caption.

**A ladder's list of happenings matches the record.** The picture and the answer key are both made from
this list. It has each departure, loss, arrival and timeout that the record gives, once, in order and at
its true time, and nothing else. An arrival names just the pieces that were delivered or confirmed at
its instant, and a piece only "times out" when its own timer ran out. A cut list is exactly the beginning
of the whole one, with just the captions up to then, and a flight that would end after the cut stops
there, whatever its fate.

## What's only tested

Nothing is proved about what's drawn or printed from that record and that list. These are tested.

- **Every run ends, and sends the right things.** Random lessons send just what a separate, plain model
  of the strategies does, and are only refused if that model has too many repeats. Short numbers change
  nothing that happens. For up to 3 bits, a lesson only has too few if an end could really be misled.
- **The words and figures are right.** A caption says what its facts do, and agrees with the picture on
  whether something "is lost" or "is about to be lost". The comparison's figures are a model's, and the
  heading's window is the one that a sender really fills.
- **The animation shows what happened, at the pace that it says.** For some thirty lessons, a small
  player of our own compares every frame with a model, from each envelope's place and number to the
  timers and the captions.
- **A ladder shows all that really happened exactly once.** The proofs don't rule out an arrival or a
  timeout being recorded twice, or a ladder being made from only part of the record. For some sixty
  lessons, whole and cut, each arrow, label, symbol and caption, and each line of the answer key, is
  compared with that same model. A cut moves nothing, and by Helvetica's widths no label covers another.
- **The pictures can be read in Chromium,** with the fonts that the test machine has. No number in
  flight is covered in some fifteen crowded lessons, though nothing checks whether the animation's other
  words overlap. The receiver's text has just the delivered letters, in Arabic, Persian, Hebrew, N'Ko
  and Latin script. Ladders open with type of at least 10 pixels, and the first one above prints on one
  page.
- **Very large lessons stay within 1.5 GB,** in every form. Output is only refused if it's over the
  limit, and output that's far over it isn't made in full first.
- **The options and the script are read as described,** and a seed loses about its share.

The limits on repeats and on size are checked on every run. Where the compiler can't rule out an
overflow or an index out of range, it leaves a check that stops the program. None of the proved rules
rests on the program checking its own answer.

## Working on it

AGENTS.md says where things are, and NOTES.md has the rules that must always hold and the finer points
of behavior. `stet prove --thorough` and `stet test --thorough --scripts` run all the checks. The
scripts need Python 3, and those that use Chromium are skipped without it.
