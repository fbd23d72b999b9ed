// These tests run the real main on a simulated machine.
import server/scenarios { CommandResult, read_file, run_command }
import ./command { check_output, with_tool }

const comparison = """
  4 pieces, delay 100 ms, timeout 300 ms, window 3, losing 2

  Strategy                Delivered  Confirmed  Envelopes  Repeats  Wasted
  One piece at a time      1,000 ms   1,100 ms          5        1       0
  Resend everything          475 ms     575 ms          7        3       2
  Resend what is missing     425 ms     525 ms          5        1       0

  """

test "the transcript has the comparison, and then each strategy's captions" with scenarios {
  ending = """
    Resend what is missing (selective repeat)
      Piece 2 goes again at 325 ms
        The sender knew: No receipt for piece 2 came within 300 ms, so it repeats just that one. Pieces 1 and 3 were confirmed.
        It couldn't see: The last copy is lost, so this repeat is needed.

    """

  with_tool(() => {
    result = run_command("abcd --window 3 --lose 2 --text")
    expect result.exit_code == 0 and result.stderr == ""
    expect result.stdout.starts_with(comparison) and result.stdout.ends_with(ending)
    expect result.stdout.count("goes again at") == 5
  })
}

// The receipt leaves at 100 ms, and is drawn on its way until 150 ms.
test "a caption doesn't call a receipt lost while it's still seen flying" with scenarios {
  with_tool(() => {
    result = run_command("a --lose r1 --timeout 120ms --text")
    expect result.stdout.lines()[8..11] == [
      "  Piece 1 goes again at 120 ms",
      "    The sender knew: No receipt for piece 1 came within 120 ms. Nothing was confirmed yet.",
      "    It couldn't see: The piece did arrive, but its receipt is about to be lost.",
    ]
  })
}

test "a hasty timer's captions follow a piece and its receipt across the link" with scenarios {
  expected = """
    1 piece, delay 100 ms, timeout 40 ms, window 1, losing 1 r1

    Strategy             Delivered  Confirmed  Envelopes  Repeats  Wasted
    One piece at a time     140 ms     280 ms          7        6       5

    One piece at a time (stop-and-wait)
      Piece 1 goes again at 40 ms
        The sender knew: No receipt for piece 1 came within 40 ms. Nothing was confirmed yet.
        It couldn't see: The last copy is about to be lost, so this repeat is needed.
      Piece 1 goes again at 80 ms
        The sender knew: No receipt for piece 1 came within 40 ms. Nothing was confirmed yet.
        It couldn't see: An earlier copy was still on its way.
      Piece 1 goes again at 120 ms
        The sender knew: No receipt for piece 1 came within 40 ms. Nothing was confirmed yet.
        It couldn't see: An earlier copy was still on its way.
      Piece 1 goes again at 160 ms
        The sender knew: No receipt for piece 1 came within 40 ms. Nothing was confirmed yet.
        It couldn't see: The piece did arrive, but its receipt is about to be lost.
      Piece 1 goes again at 200 ms
        The sender knew: No receipt for piece 1 came within 40 ms. Nothing was confirmed yet.
        It couldn't see: The piece did arrive, and a receipt for it was still on its way.
      Piece 1 goes again at 240 ms
        The sender knew: No receipt for piece 1 came within 40 ms. Nothing was confirmed yet.
        It couldn't see: The piece did arrive, and a receipt for it was still on its way.

    """

  check_output("a --lose '1 r1' --timeout 40ms --only stop-and-wait --text", expected)
}

test "a caption lists the confirmed pieces around several gaps" with scenarios {
  expected = """
    8 pieces, delay 100 ms, timeout 300 ms, window 8, losing 2 4 7

    Strategy                Delivered  Confirmed  Envelopes  Repeats  Wasted
    Resend what is missing     460 ms     560 ms         11        3       0

    Resend what is missing (selective repeat)
      Piece 2 goes again at 310 ms
        The sender knew: No receipt for piece 2 came within 300 ms, so it repeats just that one. Pieces 1, 3, 5–6 and 8 were confirmed.
        It couldn't see: The last copy is lost, so this repeat is needed.
      Piece 4 goes again at 330 ms
        The sender knew: No receipt for piece 4 came within 300 ms, so it repeats just that one. Pieces 1, 3, 5–6 and 8 were confirmed.
        It couldn't see: The last copy is lost, so this repeat is needed.
      Piece 7 goes again at 360 ms
        The sender knew: No receipt for piece 7 came within 300 ms, so it repeats just that one. Pieces 1, 3, 5–6 and 8 were confirmed.
        It couldn't see: The last copy is lost, so this repeat is needed.

    """

  check_output(
    "abcdefgh --window 8 --gap 10ms --lose '2 4 7' --only selective-repeat --text",
    expected,
  )
}

test "a piece is a whole character as a reader sees it, and a seed can lose nothing"
    with scenarios {
  expected = """
    3 pieces, delay 100 ms, timeout 300 ms, window 4, losing 0% by seed 7

    Strategy                Delivered  Confirmed  Envelopes  Repeats  Wasted
    One piece at a time        500 ms     600 ms          3        0       0
    Resend everything          150 ms     250 ms          3        0       0
    Resend what is missing     150 ms     250 ms          3        0       0

    One piece at a time (stop-and-wait)
      Nothing is sent twice.

    Resend everything (go-back-N)
      Nothing is sent twice.

    Resend what is missing (selective repeat)
      Nothing is sent twice.

    """

  check_output("é👩‍🚀x --seed 7 --loss 0 --text", expected)
}

test "the picture is printed or saved, and the comparison goes beside it" with scenarios {
  with_tool(() => {
    printed = run_command("abcd --window 3 --lose 2")
    expect printed.exit_code == 0 and printed.stderr == comparison
    expect printed.stdout.starts_with("<svg ") and printed.stdout.ends_with("</svg>\n")
    expect printed.stdout.count("class='envelope'") == 5 + 7 + 5
    expect printed.stdout.count("goes again at") == 1 + 3 + 1

    expect run_command("abcd --window 3 --lose 2 -o a.svg") == CommandResult { stderr: comparison }
    expect read_file("a.svg") == printed.stdout
  })
}

test "a picture that can't be saved is an error" with scenarios {
  with_tool(() => {
    expect run_command("abcd -o missing/a.svg") == CommandResult {
      exit_code: 1,
      stderr: "retries: \"missing/a.svg\": no such file or folder\n",
    }
  })
}

test "--only shows each strategy that it names once, in the usual order" with scenarios {
  expected = """
    3 pieces, delay 100 ms, timeout 300 ms, window 4, losing 2

    Strategy                Delivered  Confirmed  Envelopes  Repeats  Wasted
    One piece at a time        800 ms     900 ms          4        1       0
    Resend what is missing     425 ms     525 ms          4        1       0

    One piece at a time (stop-and-wait)
      Piece 2 goes again at 500 ms
        The sender knew: No receipt for piece 2 came within 300 ms. Piece 1 was confirmed.
        It couldn't see: The last copy is lost, so this repeat is needed.

    Resend what is missing (selective repeat)
      Piece 2 goes again at 325 ms
        The sender knew: No receipt for piece 2 came within 300 ms, so it repeats just that one. Pieces 1 and 3 were confirmed.
        It couldn't see: The last copy is lost, so this repeat is needed.

    """

  names = each("selective-repeat,stop-and-wait,selective-repeat", "Stop-And-Wait,SELECTIVE-REPEAT")
  check_output("abc --lose 2 --only {names} --text", expected)
}

test "stop-and-wait by itself is headed with its window of 1" with scenarios {
  expected = """
    3 pieces, delay 100 ms, timeout 300 ms, window 1, 1-bit numbers, no losses

    Strategy             Delivered  Confirmed  Envelopes  Repeats  Wasted
    One piece at a time     500 ms     600 ms          3        0       0

    One piece at a time (stop-and-wait)
      Nothing is sent twice.

    """

  check_output("abc --bits 1 --only stop-and-wait --text", expected)
}

// The answer key shows how many envelopes a sender lets go before it has to wait for a receipt.
fn widest_burst(answer_key: Str) -> Int? {
  answer_key.split_text("\n\n").map(section => section.cut_text("arrives").0.count("leaves")).max()
}

test "in every form, the heading names the widest window that a sender shown really fills"
    with scenarios {
  names = each("stop-and-wait", "go-back-N", "selective-repeat")
  more = each("", ",stop-and-wait", ",go-back-N", ",selective-repeat")
  lesson = "abcdef --gap 1ms --window {each(1, 2, 5)} --only {names}{more}"
  with_tool(() => {
    window = widest_burst(run_command("{lesson} --ladder --text").stdout) else panic("it's sent")
    for form in ["", "--ladder", "--ladder --until 1ms"] {
      for text in ["", "--text"] {
        result = run_command("{lesson} {form} {text}")
        output = result.stdout + result.stderr
        expect output.count(", window {window}, ") == output.count(", window ")
        expect result.stdout.contains(", window ")
        expect result.stderr.contains(", window ") == text.is_empty()
      }
    }
  })
}

test "the heading keeps a window that's used, and a loss that never happens" with scenarios {
  expected = """
    2 pieces, delay 100 ms, timeout 300 ms, window 9, losing 2@2

    Strategy                Delivered  Confirmed  Envelopes  Repeats  Wasted
    One piece at a time        300 ms     400 ms          2        0       0
    Resend what is missing     125 ms     225 ms          2        0       0

    One piece at a time (stop-and-wait)
      Nothing is sent twice.

    Resend what is missing (selective repeat)
      Nothing is sent twice.

    """

  check_output("ab --window 9 --lose 2@2 --only stop-and-wait,selective-repeat --text", expected)
}

test "with --bits, the script and the captions still count pieces from 1" with scenarios {
  expected = """
    12 pieces, delay 100 ms, timeout 300 ms, window 4, 3-bit numbers, losing 2 r5 10

    Strategy                Delivered  Confirmed  Envelopes  Repeats  Wasted
    One piece at a time      3,200 ms   3,300 ms         15        3       1
    Resend everything        1,250 ms   1,350 ms         22       10       8
    Resend what is missing   1,125 ms   1,225 ms         15        3       1

    One piece at a time (stop-and-wait)
      Piece 2 goes again at 500 ms
        The sender knew: No receipt for piece 2 came within 300 ms. Piece 1 was confirmed.
        It couldn't see: The last copy is lost, so this repeat is needed.
      Piece 5 goes again at 1,400 ms
        The sender knew: No receipt for piece 5 came within 300 ms. Pieces 1–4 were confirmed.
        It couldn't see: The piece did arrive. It's the receipt that is lost.
      Piece 10 goes again at 2,700 ms
        The sender knew: No receipt for piece 10 came within 300 ms. Pieces 1–9 were confirmed.
        It couldn't see: The last copy is lost, so this repeat is needed.

    Resend everything (go-back-N)
      Piece 2 goes again at 325 ms
        The sender knew: No receipt for piece 2 came within 300 ms, so it starts again from there. Piece 1 was confirmed.
        It couldn't see: The last copy is lost, so this repeat is needed.
      Piece 3 goes again at 350 ms
        The sender knew: Piece 2 timed out, so every unconfirmed piece after it goes again too. Piece 1 was confirmed.
        It couldn't see: The last copy arrived out of order, and the receiver threw it away.
      Piece 4 goes again at 375 ms
        The sender knew: Piece 2 timed out, so every unconfirmed piece after it goes again too. Piece 1 was confirmed.
        It couldn't see: The last copy arrived out of order, and the receiver threw it away.
      Piece 5 goes again at 400 ms
        The sender knew: Piece 2 timed out, so every unconfirmed piece after it goes again too. Piece 1 was confirmed.
        It couldn't see: The last copy arrived out of order, and the receiver threw it away.
      Piece 5 goes again at 700 ms
        The sender knew: No receipt for piece 5 came within 300 ms, so it starts again from there. Pieces 1–4 were confirmed.
        It couldn't see: The piece did arrive, and a receipt for it was still on its way.
      Piece 7 goes again at 725 ms
        The sender knew: Piece 5 timed out, so every unconfirmed piece after it goes again too. Pieces 1–6 were confirmed.
        It couldn't see: The piece did arrive, and a receipt for it was still on its way.
      Piece 8 goes again at 750 ms
        The sender knew: Piece 5 timed out, so every unconfirmed piece after it goes again too. Pieces 1–7 were confirmed.
        It couldn't see: The piece did arrive, and a receipt for it was still on its way.
      Piece 10 goes again at 1,100 ms
        The sender knew: No receipt for piece 10 came within 300 ms, so it starts again from there. Pieces 1–9 were confirmed.
        It couldn't see: The last copy is lost, so this repeat is needed.
      Piece 11 goes again at 1,125 ms
        The sender knew: Piece 10 timed out, so every unconfirmed piece after it goes again too. Pieces 1–9 were confirmed.
        It couldn't see: The last copy arrived out of order, and the receiver threw it away.
      Piece 12 goes again at 1,150 ms
        The sender knew: Piece 10 timed out, so every unconfirmed piece after it goes again too. Pieces 1–9 were confirmed.
        It couldn't see: The last copy arrived out of order, and the receiver threw it away.

    Resend what is missing (selective repeat)
      Piece 2 goes again at 325 ms
        The sender knew: No receipt for piece 2 came within 300 ms, so it repeats just that one. Pieces 1 and 3–4 were confirmed.
        It couldn't see: The last copy is lost, so this repeat is needed.
      Piece 5 goes again at 500 ms
        The sender knew: No receipt for piece 5 came within 300 ms, so it repeats just that one. Pieces 1 and 3–4 were confirmed.
        It couldn't see: The piece did arrive. It's the receipt that is lost.
      Piece 10 goes again at 1,025 ms
        The sender knew: No receipt for piece 10 came within 300 ms, so it repeats just that one. Pieces 1–9 and 11–12 were confirmed.
        It couldn't see: The last copy is lost, so this repeat is needed.

    """

  check_output("'Meet me by the old oak.' --piece 2 --bits 3 --lose '2 r5 10' --text", expected)
}

test "--bits is allowed right up to where an end would have to guess" with scenarios {
  with_tool(() => {
    for arguments in [
      "abcdefgh --bits 1 --window 1",
      "abcdefgh --bits 1 --only stop-and-wait",
      "abcdefgh --bits 2 --window 2",
      "abcdefgh --bits 2 --window 3 --only go-back-N,stop-and-wait",
      "abc --bits 2 --window 9223372036854775807",
      "abcd --bits 2 --only selective-repeat",
    ] {
      expect run_command("{arguments} --seed 1 --text").exit_code == 0
    }
  })
}

test "too few bits are refused, with a window that would do for all that are shown" with scenarios {
  with_tool(() => {
    for (arguments, strategy, window) in [
      ("abcdefgh --bits 1", "selective repeat", 1),
      ("abcdefgh --bits 2 --only selective-repeat,go-back-N", "selective repeat", 2),
      ("abcdefgh --bits 2 --text", "selective repeat", 2),
      ("abcde --bits 2 --window 3", "selective repeat", 2),
      ("abcdefgh --bits 2 --only go-back-N --ladder --until 1ms", "go-back-N", 3),
      ("abcd --bits 2 --window 9223372036854775807 --text", "go-back-N", 3),
    ] {
      problem = "--bits: too few to tell the pieces apart under {strategy}"
      advice = "Give more, or a --window of at most {window}"
      expect run_command(arguments)
        == CommandResult { exit_code: 2, stderr: "retries: {problem}. {advice} (see --help)\n" }
      expect run_command("{arguments} --window {window} --text").exit_code == 0
    }
  })
}

const unknown_name = "--only: each name has to be stop-and-wait, go-back-N or selective-repeat"

table Mistake     | arguments: Str                        | complaint: Str {
  empty_message   | "''"                                  | "MESSAGE: can't be empty"
  no_delay        | "abc --delay 0s"                      | "--delay: has to be from 1us to 100h"
  long_timeout    | "abc --timeout 101h"                  | "--timeout: has to be from 1us to 100h"
  no_speed        | "abc --speed 0"                       | "--speed: has to be from 0.01 to 100"
  unused_speed    | "abc --ladder --text --speed 101"     | "--speed: has to be from 0.01 to 100"
  no_window       | "abc --window 0"                      | "--window: has to be at least 1"
  unused_window   | "abc --window 0 --only stop-and-wait" | "--window: has to be at least 1"
  no_bits         | "abc --bits 0 --text"                 | "--bits: has to be from 1 to 16"
  many_bits       | "abc --bits 17 --text"                | "--bits: has to be from 1 to 16"
  empty_piece     | "abc --piece 0"                       | "--piece: has to be at least 1"
  total_loss      | "abc --seed 1 --loss 100"             | "--loss: has to be from 0 to 99"
  loss_alone      | "abc --loss 5"                        | "--loss needs a --seed"
  script_and_seed | "abc --seed 1 --lose 1"               | "give --lose or --seed, but not both"
  bad_script      | "abc --lose two"                      | "--lose: can't read two. Write entries such as 3, r3, 3x2 or 3@2"
  no_such_piece   | "abc --lose r4"                       | "--lose: \"r4\" names no piece, since they're numbered from 1 to 3"
  cut_alone       | "abc --until 300ms --text"            | "--until needs --ladder"
  early_cut       | "abc --ladder --until 0s"             | "--until: has to be from 1us to 100h"
  no_names        | "abc --only ''"                       | unknown_name
  empty_name      | "abc --only go-back-N,"               | unknown_name
  other_name      | "abc --only go-back-N,tcp"            | unknown_name
}

test "a mistake on the command line is explained" with scenarios {
  with_tool(() => {
    for mistake in Mistake.all {
      expect run_command(mistake.arguments)
        == CommandResult { exit_code: 2, stderr: "retries: {mistake.complaint} (see --help)\n" }
    }
  })
}
