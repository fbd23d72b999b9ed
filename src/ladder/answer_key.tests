import server/scenarios { CommandResult, run_command }
import ../command { check_output, with_tool }
import ../helpers { Sample }
import ../simulation
import ../size_limit { TooLarge }

// Whole answer keys.

test "the answer key has the comparison, and then each strategy's happenings" with scenarios {
  expected = """
    3 pieces, delay 100 ms, timeout 300 ms, window 4, losing 1

    Strategy                Delivered  Confirmed  Envelopes  Repeats  Wasted
    One piece at a time        800 ms     900 ms          4        1       0
    Resend everything          450 ms     550 ms          6        3       2
    Resend what is missing     400 ms     500 ms          4        1       0

    One piece at a time (stop-and-wait)
      0 ms: envelope 1 leaves
      50 ms: envelope 1 is lost
      300 ms: piece 1 times out
      300 ms: envelope 1 leaves again
        The sender knew: No receipt for piece 1 came within 300 ms. Nothing was confirmed yet.
        It couldn't see: The last copy is lost, so this repeat is needed.
      400 ms: envelope 1 arrives and delivers 1
      400 ms: receipt "got 1" leaves
      500 ms: receipt "got 1" arrives and confirms 1
      500 ms: envelope 2 leaves
      600 ms: envelope 2 arrives and delivers 2
      600 ms: receipt "got 1–2" leaves
      700 ms: receipt "got 1–2" arrives and confirms 2
      700 ms: envelope 3 leaves
      800 ms: envelope 3 arrives and delivers 3
      800 ms: receipt "got 1–3" leaves
      900 ms: receipt "got 1–3" arrives and confirms 3

    Resend everything (go-back-N)
      0 ms: envelope 1 leaves
      25 ms: envelope 2 leaves
      50 ms: envelope 1 is lost
      50 ms: envelope 3 leaves
      125 ms: envelope 2 arrives and is thrown away
      125 ms: receipt "got none" leaves
      150 ms: envelope 3 arrives and is thrown away
      150 ms: receipt "got none" leaves
      225 ms: receipt "got none" arrives and confirms nothing new
      250 ms: receipt "got none" arrives and confirms nothing new
      300 ms: piece 1 times out
      300 ms: envelope 1 leaves again
        The sender knew: No receipt for piece 1 came within 300 ms, so it starts again from there. Nothing was confirmed yet.
        It couldn't see: The last copy is lost, so this repeat is needed.
      325 ms: envelope 2 leaves again
        The sender knew: Piece 1 timed out, so every unconfirmed piece after it goes again too. Nothing was confirmed yet.
        It couldn't see: The last copy arrived out of order, and the receiver threw it away.
      350 ms: envelope 3 leaves again
        The sender knew: Piece 1 timed out, so every unconfirmed piece after it goes again too. Nothing was confirmed yet.
        It couldn't see: The last copy arrived out of order, and the receiver threw it away.
      400 ms: envelope 1 arrives and delivers 1
      400 ms: receipt "got 1" leaves
      425 ms: envelope 2 arrives and delivers 2
      425 ms: receipt "got 1–2" leaves
      450 ms: envelope 3 arrives and delivers 3
      450 ms: receipt "got 1–3" leaves
      500 ms: receipt "got 1" arrives and confirms 1
      525 ms: receipt "got 1–2" arrives and confirms 2
      550 ms: receipt "got 1–3" arrives and confirms 3

    Resend what is missing (selective repeat)
      0 ms: envelope 1 leaves
      25 ms: envelope 2 leaves
      50 ms: envelope 1 is lost
      50 ms: envelope 3 leaves
      125 ms: envelope 2 arrives and waits
      125 ms: receipt "got 2" leaves
      150 ms: envelope 3 arrives and waits
      150 ms: receipt "got 3" leaves
      225 ms: receipt "got 2" arrives and confirms 2
      250 ms: receipt "got 3" arrives and confirms 3
      300 ms: piece 1 times out
      300 ms: envelope 1 leaves again
        The sender knew: No receipt for piece 1 came within 300 ms, so it repeats just that one. Pieces 2–3 were confirmed.
        It couldn't see: The last copy is lost, so this repeat is needed.
      400 ms: envelope 1 arrives and delivers 1–3
      400 ms: receipt "got 1" leaves
      500 ms: receipt "got 1" arrives and confirms 1

    """

  check_output("Hi! --lose 1 --ladder --text", expected)
}

test "a later receipt confirms what a lost one would have" with scenarios {
  expected = """
    2 pieces, delay 100 ms, timeout 300 ms, window 4, losing r1

    Strategy             Delivered  Confirmed  Envelopes  Repeats  Wasted
    One piece at a time     600 ms     700 ms          3        1       1
    Resend everything       125 ms     225 ms          2        0       0

    One piece at a time (stop-and-wait)
      0 ms: envelope 1 leaves
      100 ms: envelope 1 arrives and delivers 1
      100 ms: receipt "got 1" leaves
      150 ms: receipt "got 1" is lost
      300 ms: piece 1 times out
      300 ms: envelope 1 leaves again
        The sender knew: No receipt for piece 1 came within 300 ms. Nothing was confirmed yet.
        It couldn't see: The piece did arrive. It's the receipt that is lost.
      400 ms: envelope 1 arrives and is a duplicate
      400 ms: receipt "got 1" leaves
      500 ms: receipt "got 1" arrives and confirms 1
      500 ms: envelope 2 leaves
      600 ms: envelope 2 arrives and delivers 2
      600 ms: receipt "got 1–2" leaves
      700 ms: receipt "got 1–2" arrives and confirms 2

    Resend everything (go-back-N)
      0 ms: envelope 1 leaves
      25 ms: envelope 2 leaves
      100 ms: envelope 1 arrives and delivers 1
      100 ms: receipt "got 1" leaves
      125 ms: envelope 2 arrives and delivers 2
      125 ms: receipt "got 1–2" leaves
      150 ms: receipt "got 1" is lost
      225 ms: receipt "got 1–2" arrives and confirms 1–2

    """

  check_output("ab --lose r1 --only GO-BACK-N,stop-and-wait --ladder --text", expected)
}

test "each letter of an Arabic word is a piece, and waits or is delivered like any other"
    with scenarios {
  expected = """
    4 pieces, delay 100 ms, timeout 300 ms, window 4, losing 3

    Strategy                Delivered  Confirmed  Envelopes  Repeats  Wasted
    Resend what is missing     450 ms     550 ms          5        1       0

    Resend what is missing (selective repeat)
      0 ms: envelope 1 leaves
      25 ms: envelope 2 leaves
      50 ms: envelope 3 leaves
      75 ms: envelope 4 leaves
      100 ms: envelope 3 is lost
      100 ms: envelope 1 arrives and delivers 1
      100 ms: receipt "got 1" leaves
      125 ms: envelope 2 arrives and delivers 2
      125 ms: receipt "got 2" leaves
      175 ms: envelope 4 arrives and waits
      175 ms: receipt "got 4" leaves
      200 ms: receipt "got 1" arrives and confirms 1
      225 ms: receipt "got 2" arrives and confirms 2
      275 ms: receipt "got 4" arrives and confirms 4
      350 ms: piece 3 times out
      350 ms: envelope 3 leaves again
        The sender knew: No receipt for piece 3 came within 300 ms, so it repeats just that one. Pieces 1–2 and 4 were confirmed.
        It couldn't see: The last copy is lost, so this repeat is needed.
      450 ms: envelope 3 arrives and delivers 3–4
      450 ms: receipt "got 3" leaves
      550 ms: receipt "got 3" arrives and confirms 3

    """

  check_output("سلام --lose 3 --only selective-repeat --ladder --text", expected)
}

test "happenings at one instant have a fixed order" with scenarios {
  expected = """
    4 pieces, delay 100 ms, timeout 250 ms, window 4, losing 1 r3

    Strategy                Delivered  Confirmed  Envelopes  Repeats  Wasted
    Resend what is missing     350 ms     550 ms          6        2       1

    Resend what is missing (selective repeat)
      0 ms: envelope 1 leaves
      50 ms: envelope 1 is lost
      50 ms: envelope 2 leaves
      100 ms: envelope 3 leaves
      150 ms: envelope 2 arrives and waits
      150 ms: receipt "got 2" leaves
      150 ms: envelope 4 leaves
      200 ms: envelope 3 arrives and waits
      200 ms: receipt "got 3" leaves
      250 ms: receipt "got 3" is lost
      250 ms: envelope 4 arrives and waits
      250 ms: receipt "got 4" leaves
      250 ms: receipt "got 2" arrives and confirms 2
      250 ms: piece 1 times out
      250 ms: envelope 1 leaves again
        The sender knew: No receipt for piece 1 came within 250 ms, so it repeats just that one. Piece 2 was confirmed.
        It couldn't see: The last copy is lost, so this repeat is needed.
      350 ms: envelope 1 arrives and delivers 1–4
      350 ms: receipt "got 1" leaves
      350 ms: receipt "got 4" arrives and confirms 4
      350 ms: piece 3 times out
      350 ms: envelope 3 leaves again
        The sender knew: No receipt for piece 3 came within 250 ms, so it repeats just that one. Pieces 2 and 4 were confirmed.
        It couldn't see: The piece did arrive. It's the receipt that is lost.
      450 ms: envelope 3 arrives and is a duplicate
      450 ms: receipt "got 3" leaves
      450 ms: receipt "got 1" arrives and confirms 1
      550 ms: receipt "got 3" arrives and confirms 3

    """

  check_output(
    "abcd --timeout 250ms --gap 50ms --lose '1 r3' --only selective-repeat --ladder --text",
    expected,
  )
}

test "a loss is rounded up to a microsecond, and is shown even after the last confirmation"
    with scenarios {
  expected = """
    1 piece, delay 0.005 ms, timeout 0.009 ms, window 1, losing r1@2

    Strategy             Delivered  Confirmed  Envelopes  Repeats  Wasted
    One piece at a time   0.005 ms    0.01 ms          2        1       1

    One piece at a time (stop-and-wait)
      0 ms: envelope 1 leaves
      0.005 ms: envelope 1 arrives and delivers 1
      0.005 ms: receipt "got 1" leaves
      0.009 ms: piece 1 times out
      0.009 ms: envelope 1 leaves again
        The sender knew: No receipt for piece 1 came within 0.009 ms. Nothing was confirmed yet.
        It couldn't see: The piece did arrive, and a receipt for it was still on its way.
      0.01 ms: receipt "got 1" arrives and confirms 1
      0.014 ms: envelope 1 arrives and is a duplicate
      0.014 ms: receipt "got 1" leaves
      0.017 ms: receipt "got 1" is lost

    """

  check_output(
    "a --delay 5us --timeout 9us --lose r1@2 --only stop-and-wait --ladder --text",
    expected,
  )
}

test "long times are in seconds, and the last --lose wins" with scenarios {
  expected = """
    2 pieces, delay 40,000 ms, timeout 120 s, window 4, losing r2

    Strategy           Delivered  Confirmed  Envelopes  Repeats  Wasted
    Resend everything  50,000 ms      210 s          3        1       1

    Resend everything (go-back-N)
      0 ms: envelope 1 leaves
      10,000 ms: envelope 2 leaves
      40,000 ms: envelope 1 arrives and delivers 1
      40,000 ms: receipt "got 1" leaves
      50,000 ms: envelope 2 arrives and delivers 2
      50,000 ms: receipt "got 1–2" leaves
      70,000 ms: receipt "got 1–2" is lost
      80,000 ms: receipt "got 1" arrives and confirms 1
      130 s: piece 2 times out
      130 s: envelope 2 leaves again
        The sender knew: No receipt for piece 2 came within 120 s, so it starts again from there. Piece 1 was confirmed.
        It couldn't see: The piece did arrive. It's the receipt that is lost.
      170 s: envelope 2 arrives and is a duplicate
      170 s: receipt "got 1–2" leaves
      210 s: receipt "got 1–2" arrives and confirms 2

    """

  check_output("ab --delay 40s --lose 1 --lose r2 --only go-back-N --ladder --text", expected)
}

// Short numbers.

test "one bit makes stop-and-wait the alternating-bit protocol" with scenarios {
  expected = """
    3 pieces, delay 100 ms, timeout 300 ms, window 1, 1-bit numbers, losing r2

    Strategy             Delivered  Confirmed  Envelopes  Repeats  Wasted
    One piece at a time     800 ms     900 ms          4        1       1

    One piece at a time (stop-and-wait)
      0 ms: envelope 1 (#0) leaves
      100 ms: envelope 1 (#0) arrives and delivers 1
      100 ms: receipt "got 1" (#0) leaves
      200 ms: receipt "got 1" (#0) arrives and confirms 1
      200 ms: envelope 2 (#1) leaves
      300 ms: envelope 2 (#1) arrives and delivers 2
      300 ms: receipt "got 1–2" (#1) leaves
      350 ms: receipt "got 1–2" (#1) is lost
      500 ms: piece 2 times out
      500 ms: envelope 2 (#1) leaves again
        The sender knew: No receipt for piece 2 came within 300 ms. Piece 1 was confirmed.
        It couldn't see: The piece did arrive. It's the receipt that is lost.
      600 ms: envelope 2 (#1) arrives and is a duplicate
      600 ms: receipt "got 1–2" (#1) leaves
      700 ms: receipt "got 1–2" (#1) arrives and confirms 2
      700 ms: envelope 3 (#0) leaves
      800 ms: envelope 3 (#0) arrives and delivers 3
      800 ms: receipt "got 1–3" (#0) leaves
      900 ms: receipt "got 1–3" (#0) arrives and confirms 3

    """

  check_output("abc --bits 1 --only stop-and-wait --lose r2 --ladder --text", expected)
}

test "short numbers start again at #0, and \"got none\" has the highest" with scenarios {
  expected = """
    5 pieces, delay 100 ms, timeout 300 ms, window 2, 2-bit numbers, losing 1

    Strategy           Delivered  Confirmed  Envelopes  Repeats  Wasted
    Resend everything     800 ms     900 ms          7        2       1

    Resend everything (go-back-N)
      0 ms: envelope 1 (#0) leaves
      25 ms: envelope 2 (#1) leaves
      50 ms: envelope 1 (#0) is lost
      125 ms: envelope 2 (#1) arrives and is thrown away
      125 ms: receipt "got none" (#3) leaves
      225 ms: receipt "got none" (#3) arrives and confirms nothing new
      300 ms: piece 1 times out
      300 ms: envelope 1 (#0) leaves again
        The sender knew: No receipt for piece 1 came within 300 ms, so it starts again from there. Nothing was confirmed yet.
        It couldn't see: The last copy is lost, so this repeat is needed.
      325 ms: envelope 2 (#1) leaves again
        The sender knew: Piece 1 timed out, so every unconfirmed piece after it goes again too. Nothing was confirmed yet.
        It couldn't see: The last copy arrived out of order, and the receiver threw it away.
      400 ms: envelope 1 (#0) arrives and delivers 1
      400 ms: receipt "got 1" (#0) leaves
      425 ms: envelope 2 (#1) arrives and delivers 2
      425 ms: receipt "got 1–2" (#1) leaves
      500 ms: receipt "got 1" (#0) arrives and confirms 1
      500 ms: envelope 3 (#2) leaves
      525 ms: receipt "got 1–2" (#1) arrives and confirms 2
      525 ms: envelope 4 (#3) leaves
      600 ms: envelope 3 (#2) arrives and delivers 3
      600 ms: receipt "got 1–3" (#2) leaves
      625 ms: envelope 4 (#3) arrives and delivers 4
      625 ms: receipt "got 1–4" (#3) leaves
      700 ms: receipt "got 1–3" (#2) arrives and confirms 3
      700 ms: envelope 5 (#0) leaves
      725 ms: receipt "got 1–4" (#3) arrives and confirms 4
      800 ms: envelope 5 (#0) arrives and delivers 5
      800 ms: receipt "got 1–5" (#0) leaves
      900 ms: receipt "got 1–5" (#0) arrives and confirms 5

    """

  check_output("abcde --bits 2 --window 2 --lose 1 --only go-back-N --ladder --text", expected)
}

test "a selective receipt has its own piece's short number" with scenarios {
  expected = """
    6 pieces, delay 100 ms, timeout 300 ms, window 2, 2-bit numbers, losing 5 r4

    Strategy                Delivered  Confirmed  Envelopes  Repeats  Wasted
    Resend what is missing     825 ms     925 ms          8        2       1

    Resend what is missing (selective repeat)
      0 ms: envelope 1 (#0) leaves
      25 ms: envelope 2 (#1) leaves
      100 ms: envelope 1 (#0) arrives and delivers 1
      100 ms: receipt "got 1" (#0) leaves
      125 ms: envelope 2 (#1) arrives and delivers 2
      125 ms: receipt "got 2" (#1) leaves
      200 ms: receipt "got 1" (#0) arrives and confirms 1
      200 ms: envelope 3 (#2) leaves
      225 ms: receipt "got 2" (#1) arrives and confirms 2
      225 ms: envelope 4 (#3) leaves
      300 ms: envelope 3 (#2) arrives and delivers 3
      300 ms: receipt "got 3" (#2) leaves
      325 ms: envelope 4 (#3) arrives and delivers 4
      325 ms: receipt "got 4" (#3) leaves
      375 ms: receipt "got 4" (#3) is lost
      400 ms: receipt "got 3" (#2) arrives and confirms 3
      400 ms: envelope 5 (#0) leaves
      450 ms: envelope 5 (#0) is lost
      525 ms: piece 4 times out
      525 ms: envelope 4 (#3) leaves again
        The sender knew: No receipt for piece 4 came within 300 ms, so it repeats just that one. Pieces 1–3 were confirmed.
        It couldn't see: The piece did arrive. It's the receipt that is lost.
      625 ms: envelope 4 (#3) arrives and is a duplicate
      625 ms: receipt "got 4" (#3) leaves
      700 ms: piece 5 times out
      700 ms: envelope 5 (#0) leaves again
        The sender knew: No receipt for piece 5 came within 300 ms, so it repeats just that one. Pieces 1–3 were confirmed.
        It couldn't see: The last copy is lost, so this repeat is needed.
      725 ms: receipt "got 4" (#3) arrives and confirms 4
      725 ms: envelope 6 (#1) leaves
      800 ms: envelope 5 (#0) arrives and delivers 5
      800 ms: receipt "got 5" (#0) leaves
      825 ms: envelope 6 (#1) arrives and delivers 6
      825 ms: receipt "got 6" (#1) leaves
      900 ms: receipt "got 5" (#0) arrives and confirms 5
      925 ms: receipt "got 6" (#1) arrives and confirms 6

    """

  check_output(
    "abcdef --bits 2 --window 2 --lose '5 r4' --only selective-repeat --ladder --text",
    expected,
  )
}

// Cuts.

test "a cut keeps its own instant, and leaves out the comparison" with scenarios {
  expected = """
    3 pieces, delay 100 ms, timeout 300 ms, window 4, losing 1 3

    One piece at a time (stop-and-wait)
      0 ms: envelope 1 leaves
      50 ms: envelope 1 is lost

    Resend everything (go-back-N)
      0 ms: envelope 1 leaves
      25 ms: envelope 2 leaves
      50 ms: envelope 1 is lost
      50 ms: envelope 3 leaves

    Resend what is missing (selective repeat)
      0 ms: envelope 1 leaves
      25 ms: envelope 2 leaves
      50 ms: envelope 1 is lost
      50 ms: envelope 3 leaves

    """

  check_output("Hi! --lose '1 3' --until 50ms --ladder --text", expected)
}

test "a cut in the middle of a burst has each receipt that has left so far" with scenarios {
  expected = """
    12 pieces, delay 100 ms, timeout 300 ms, window 8, no losses

    Resend everything (go-back-N)
      0 ms: envelope 1 leaves
      10 ms: envelope 2 leaves
      20 ms: envelope 3 leaves
      30 ms: envelope 4 leaves
      40 ms: envelope 5 leaves
      50 ms: envelope 6 leaves
      60 ms: envelope 7 leaves
      70 ms: envelope 8 leaves
      100 ms: envelope 1 arrives and delivers 1
      100 ms: receipt "got 1" leaves
      110 ms: envelope 2 arrives and delivers 2
      110 ms: receipt "got 1–2" leaves
      120 ms: envelope 3 arrives and delivers 3
      120 ms: receipt "got 1–3" leaves
      130 ms: envelope 4 arrives and delivers 4
      130 ms: receipt "got 1–4" leaves

    """

  options = "--piece 2 --window 8 --gap 10ms --only go-back-N --until 130ms"
  check_output("'Meet me by the old oak.' {options} --ladder --text", expected)
}

test "a cut keeps the captions so far, and a strategy that's left out can't get it refused"
    with scenarios {
  set_time_limit(120s)
  expected = """
    8 pieces, delay 100 ms, timeout 300 ms, window 4, losing 1x100000

    Resend what is missing (selective repeat)
      0 ms: envelope 1 leaves
      25 ms: envelope 2 leaves
      50 ms: envelope 1 is lost
      50 ms: envelope 3 leaves
      75 ms: envelope 4 leaves
      125 ms: envelope 2 arrives and waits
      125 ms: receipt "got 2" leaves
      150 ms: envelope 3 arrives and waits
      150 ms: receipt "got 3" leaves
      175 ms: envelope 4 arrives and waits
      175 ms: receipt "got 4" leaves
      225 ms: receipt "got 2" arrives and confirms 2
      250 ms: receipt "got 3" arrives and confirms 3
      275 ms: receipt "got 4" arrives and confirms 4
      300 ms: piece 1 times out
      300 ms: envelope 1 leaves again
        The sender knew: No receipt for piece 1 came within 300 ms, so it repeats just that one. Pieces 2–4 were confirmed.
        It couldn't see: The last copy is lost, so this repeat is needed.

    """

  check_output(
    "abcdefgh --lose 1x100000 --only selective-repeat --until 300ms --ladder --text",
    expected,
  )
}

test "a cut of stop-and-wait alone is headed with its window of 1" with scenarios {
  expected = """
    2 pieces, delay 100 ms, timeout 300 ms, window 1, losing 2

    One piece at a time (stop-and-wait)
      0 ms: envelope 1 leaves
      100 ms: envelope 1 arrives and delivers 1
      100 ms: receipt "got 1" leaves
      200 ms: receipt "got 1" arrives and confirms 1
      200 ms: envelope 2 leaves
      250 ms: envelope 2 is lost

    """

  check_output(
    "ab --window 9 --lose 2 --only Stop-And-Wait,stop-and-wait --until 250ms --ladder --text",
    expected,
  )
}

test "a cut answer key has short numbers too" with scenarios {
  expected = """
    2 pieces, delay 100 ms, timeout 300 ms, window 4, 16-bit numbers, losing 1

    One piece at a time (stop-and-wait)
      0 ms: envelope 1 (#0) leaves
      50 ms: envelope 1 (#0) is lost

    Resend everything (go-back-N)
      0 ms: envelope 1 (#0) leaves
      25 ms: envelope 2 (#1) leaves
      50 ms: envelope 1 (#0) is lost
      125 ms: envelope 2 (#1) arrives and is thrown away
      125 ms: receipt "got none" (#65535) leaves
      225 ms: receipt "got none" (#65535) arrives and confirms nothing new

    Resend what is missing (selective repeat)
      0 ms: envelope 1 (#0) leaves
      25 ms: envelope 2 (#1) leaves
      50 ms: envelope 1 (#0) is lost
      125 ms: envelope 2 (#1) arrives and waits
      125 ms: receipt "got 2" (#1) leaves
      225 ms: receipt "got 2" (#1) arrives and confirms 2

    """

  check_output("ab --bits 16 --lose 1 --until 250ms --ladder --text", expected)
}

test "a cut of a lesson with a wide window and many repeats has just its beginning" with scenarios {
  set_time_limit(120s)
  expected = """
    2,000 pieces, delay 100 ms, timeout 300 ms, window 2000, losing 1x50000

    Resend what is missing (selective repeat)
      0 ms: envelope 1 leaves
      25 ms: envelope 2 leaves
      50 ms: envelope 1 is lost
      50 ms: envelope 3 leaves

    """

  message = "lorem ipsum ".repeat(200)[..2000]
  options = "--piece 1 --window 2000 --lose 1x50000 --only selective-repeat --until 50ms"
  check_output("'{message}' {options} --ladder --text", expected)
}

test "the limit on repeats goes by the whole run, however early the cut" with scenarios {
  set_time_limit(120s)
  expected = """
    1 piece, delay 100 ms, timeout 300 ms, window 1, losing 1x250000

    One piece at a time (stop-and-wait)
      0 ms: envelope 1 leaves
      50 ms: envelope 1 is lost

    """

  options = "--only stop-and-wait --ladder --text --until 50ms"
  check_output("a --lose 1x250000 {options}", expected)

  problem = "One piece at a time would take more than 250,000 repeats"
  advice = "Lose less, or give a longer --timeout"
  with_tool(() => {
    expect run_command("a --lose 1x250001 {options}")
      == CommandResult { exit_code: 2, stderr: "retries: {problem}. {advice} (see --help)\n" }
  })
}

type Cut = Int where 1 <= it <= 200

fn time_of(line: Str) -> Micros? {
  (time, some(_)) = line.cut_text(" ms: ") else return none
  ((try time.trim().to_float()) * 1000.0).round().to_int()
}

test "a cut answer key is the beginning of the whole one" (
  sample: Sample,
  strategy: Strategy,
  cut: Cut,
) {
  scenario = sample.scenario()
  runs = simulation.simulate_all(scenario, [strategy])
  whole = write(scenario, runs, none).lines()
  kept = write(scenario, runs, cut).lines()

  // The table and the blank line above it take three lines.
  rest = whole[kept.size + 3..]
  expect whole == [kept[0]] + whole[1..4] + kept[1..] + rest
  expect kept.all(line => time_of(line) is none or time_of(line) is some(at) and at <= cut)
  expect rest.is_empty() or time_of(rest[0]) is some(at) and at > cut
}

// The limit on size.

test "an answer key is refused just if what would be written is over the limit" (
  sample: Sample,
  strategy: Strategy,
  cut: Cut?,
) {
  scenario = sample.scenario()
  runs = simulation.simulate_all(scenario, [strategy])
  text = write(scenario, runs, cut)
  expect write(scenario, runs, cut, text.size) == text
  expect write(scenario, runs, cut, text.size - 1) fails TooLarge {}
}
