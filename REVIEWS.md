# Reviews

## 2027-01-09, after "Short numbers that wrap around"

### Bugs, worst first

**1. With `--bits`, receipts in the animation hide each other's numbers, where they're clear without it.**

    retries "Meet me by the old oak." --piece 2 --window 8 --gap 10ms --only selective-repeat --bits 4 -o a.svg

- *Right:* the receipts read "got #0" to "got #7". The ticket says, of both pictures, "Labels stay as
  clear of each other as today", and without `--bits` all of "got 1" to "got 8" can be read. These are
  the crowded settings that the ladder's ticket names.
- *Seen,* in Chromium, 4.4 s into play: seven of the eight read just "got #", with the whole digit
  under the next receipt. They move together, so the numbers stay hidden as they cross.
- It can also show a wrong number. With `--lose 1 --gap 16ms --only go-back-N --bits 16` as the
  options, two of the three "got #65535" read "got #655" and half a digit. Without `--bits`, all three
  "got none" are clear.

**2. A wide window under selective repeat takes many gigabytes, inside both limits.** This needs a
far larger lesson than a class would watch.

    retries "$(yes 'lorem ipsum' | tr '\n' ' ' | head -c 30000)" --piece 1 --bits 16 --window 32768 \
      --gap 1us --seed 1 --only selective-repeat --text -o a.txt

- *Right:* an answer or a refusal in about a gigabyte, since README.md says that the limits are there
  "to keep the memory near a gigabyte".
- *Seen:* 6.4 GB and 38 s, for 1.1 GB of text. Without `--text` it takes 4.4 GB and 20 s to refuse the
  picture. With 70,000 characters, I stopped it at about 10 GB, after a minute.
- It needs neither `--bits` nor a large output. 2,000 characters with
  `--piece 1 --window 2000 --lose 1x200000 --only selective-repeat --text` take 3.4 GB, for 46 MB.

### For the owner to decide

These gaps are named in README.md or NOTES.md, and the program does as they say.

- **Too few bits are refused.** `retries abcdefgh --bits 1` exits with 2, as does `--bits 2`, though
  the ticket allows 1 to 16. The window that the message advises does work. This is the open question
  in NOTES.md.
- **An exercise with short numbers can credit go-back-N's receiver with more than it knows.** In
  `abcdef --bits 2 --window 3 --only go-back-N --ladder --text`, it gets #0, #1, #2, #0 under both
  `--lose "r1 r2 r3"` and `--lose 4`. The last "is a duplicate" in one, and "is thrown away" in the
  other. Both are true, but a student may think that the receiver can tell.
- **A cut can give away its answer,** which you've already settled.
  `abc --lose 1 --timeout 20ms --ladder --text --until 30ms` says "The last copy is about to be lost"
  of an envelope that's still in flight.

### What I tried, and found sound

- About 3,800 random ladders, whole and cut, and 2,700 random animations, through the checks of
  test/ladders.py and test/frames.py. They mixed 1 to 4 bits, `--only`, scripts, seeds, ties in time,
  and hasty or slow timers. Two tripped a check, and in both the picture was right: frames.py allows a
  race's tick to be 0.5 off, and its own arithmetic made that 0.50000000000003. One is
  `abcdefg --window 6 --lose r6x3,r1`.
- Messages with markup, control characters, noncharacters, flags, lone accents and only spaces. Every
  picture was well-formed XML.
- The edges of `--bits`, times, scripts, seeds, `--window` and `--only`. None panicked.
- `-o` through a link, a dangling link and /dev/stdout, a missing folder, a full standard output, a
  refusal over an existing file, and the program's own SVG as its message.
- 120,000 pieces, a loss of 99% and both limits. With the usual window, each took at most 7 s and 0.6 GB.
- Both of README.md's examples of short numbers, and a crowded 16-bit ladder, by eye in Chromium.

## 2027-01-09, a second look at the same program

The code hasn't changed since the review above, so its two bugs still stand.

### Bug

**An Arabic message's text can show a letter that hasn't reached the receiver.** It's a small one: a
single letter, in the animation alone, where one piece ends in lam (ل) and the next begins with alef (ا).

    retries "سلام" --lose 3 -o a.svg

- *Right:* until piece 3 arrives, the receiver's text has two letters, سل. SPEC.md says "Neither side
  acts on information that hasn't reached it". README.md's limits on Arabic are only about the order of
  words and punctuation.
- *Seen,* in Chromium with DejaVu Sans Mono, 8.5 s into play: all three lanes have three letters, سلا.
  The third is piece 3's alef, though the receiver's cell 3 is empty. Two lanes' captions say "The last
  copy is lost, so this repeat is needed", and stop-and-wait hasn't sent it yet.
- It needs no loss, and the everyday greeting السلام عليكم does it too, after piece 2. With "سلام"
  and no loss, the text doesn't change when piece 3 arrives.

### For the owner to decide

The program does as README.md or a ticket says in each of these.

- **A longer ladder opens too small to read.** README.md says that it "makes a taller or wider picture",
  but Chromium shrinks that to the window, with nothing to scroll. The first lesson with the ticket's
  `--piece 2 --window 8 --gap 10ms` has words 4 pixels high in a window of 1920 by 1080, and still prints
  as a single A4 page. The message alone with `--piece 1 --seed 1 --ladder` has them under 3 pixels.
- **The alternating-bit handout is headed "window 4, 1-bit numbers".** Stop-and-wait uses a window of 1,
  and the other two strategies are refused with that pair. The ticket's first case asks for this heading,
  but a student may take it as the protocol's window.
- **The heading can name a loss that never happens.** `abc --lose 2@2` is headed "losing 2@2" and loses
  nothing, since no second copy is sent. `--lose "2 2"` is headed "losing 2 2" and loses one copy.
  Neither gives a warning.

### What I tried, and found sound

- Chromium against test/player.py, which the tests trust in its place: 900 frames of 60 random
  animations, at speeds from 0.01 to 100, some in the second loop. Words, their places across the picture,
  colors and bars' widths all agreed. Leaving parcels aside, no words overlapped or ran off the right.
- About 300 random ladders by Chromium's own text boxes, with delays from 1us to 1h. No words overlapped
  or left the page. README.md's first ladder prints as one page, on A4 and on Letter.
- "Every output is as before": 1,000 random lessons, half against a build from before `--bits` and half
  against one from before `--ladder`, were the same to the byte. All 15 given cases pass.
- 500 messages that mixed Hindi, Thai, Korean, emoji, joiners, line ends and markup. Each had as many
  pieces as ICU counts characters, and the SVG held exactly the message, with its signs for control
  characters. I looked at Hebrew, Persian and emoji in Chromium, but had no fonts for the Asian scripts.
- `-o` onto a folder, a named pipe, a private file and a name of 255 bytes, and six runs onto one file
  at once. A write that's cut short exits with 1 and leaves the old file whole.
- Times with fractions and mixed units, and messages that look like options. Seeds lose about their
  share of both envelopes and receipts, and neighboring seeds share no more losses than chance.
- Large go-back-N windows, hasty timers, exactly 250,000 repeats and pictures near 250 MB. The most memory
  was 1.2 GB. The slowest was 25 s, for 120,000 pieces with `--window 65535 --gap 1us`, and the rest took
  under 3 s.
