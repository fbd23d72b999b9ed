# Reviews

## 2027-01-09, after "Short numbers that wrap around"

### Bugs, worst first

**1. With `--bits`, receipts in the animation hide each other's numbers, where they're clear without it.**

    retries "Meet me by the old oak." --piece 2 --window 8 --gap 10ms --only selective-repeat --bits 4 -o a.svg

- *Right:* the receipts read "got #0" to "got #7". The ticket says, of both pictures, "Labels stay as
  clear of each other as today", and without `--bits` all of "got 1" to "got 8" can be read. These are
  the crowded settings that the ladder's ticket names.
- *Seen,* in Chromium, 4.4 s into play: seven of the eight read just "got #", with the whole digit
  under the next receipt. They move together, so the numbers stay hidden as they cross.
- It can also show a wrong number. With `--lose 1 --gap 16ms --only go-back-N --bits 16` as the
  options, two of the three "got #65535" read "got #655" and half a digit. Without `--bits`, all three
  "got none" are clear.

**2. A wide window under selective repeat takes many gigabytes, inside both limits.** This needs a
far larger lesson than a class would watch.

    retries "$(yes 'lorem ipsum' | tr '\n' ' ' | head -c 30000)" --piece 1 --bits 16 --window 32768 \
      --gap 1us --seed 1 --only selective-repeat --text -o a.txt

- *Right:* an answer or a refusal in about a gigabyte, since README.md says that the limits are there
  "to keep the memory near a gigabyte".
- *Seen:* 6.4 GB and 38 s, for 1.1 GB of text. Without `--text` it takes 4.4 GB and 20 s to refuse the
  picture. With 70,000 characters, I stopped it at about 10 GB, after a minute.
- It needs neither `--bits` nor a large output. 2,000 characters with
  `--piece 1 --window 2000 --lose 1x200000 --only selective-repeat --text` take 3.4 GB, for 46 MB.

### For the owner to decide

These gaps are named in README.md or NOTES.md, and the program does as they say.

- **Too few bits are refused.** `retries abcdefgh --bits 1` exits with 2, as does `--bits 2`, though
  the ticket allows 1 to 16. The window that the message advises does work. This is the open question
  in NOTES.md.
- **An exercise with short numbers can credit go-back-N's receiver with more than it knows.** In
  `abcdef --bits 2 --window 3 --only go-back-N --ladder --text`, it gets #0, #1, #2, #0 under both
  `--lose "r1 r2 r3"` and `--lose 4`. The last "is a duplicate" in one, and "is thrown away" in the
  other. Both are true, but a student may think that the receiver can tell.
- **A cut can give away its answer,** which you've already settled.
  `abc --lose 1 --timeout 20ms --ladder --text --until 30ms` says "The last copy is about to be lost"
  of an envelope that's still in flight.

### What I tried, and found sound

- About 3,800 random ladders, whole and cut, and 2,700 random animations, through the checks of
  test/ladders.py and test/frames.py. They mixed 1 to 4 bits, `--only`, scripts, seeds, ties in time,
  and hasty or slow timers. Two tripped a check, and in both the picture was right: frames.py allows a
  race's tick to be 0.5 off, and its own arithmetic made that 0.50000000000003. One is
  `abcdefg --window 6 --lose r6x3,r1`.
- Messages with markup, control characters, noncharacters, flags, lone accents and only spaces. Every
  picture was well-formed XML.
- The edges of `--bits`, times, scripts, seeds, `--window` and `--only`. None panicked.
- `-o` through a link, a dangling link and /dev/stdout, a missing folder, a full standard output, a
  refusal over an existing file, and the program's own SVG as its message.
- 120,000 pieces, a loss of 99% and both limits. With the usual window, each took at most 7 s and 0.6 GB.
- Both of README.md's examples of short numbers, and a crowded 16-bit ladder, by eye in Chromium.
