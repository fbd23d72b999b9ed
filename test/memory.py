#!/usr/bin/env python3
"""Checks that the largest lessons are answered or refused within 1.5 GB. The slowest are in wide_window.py, only so
that the two scripts can run side by side, and neither takes a minute."""
from gauge import answer_or_refuse, words

# Each thing that can grow with a lesson, near a limit, in every form. A cut can be small when the whole is vast.
LESSONS = [
    (words(125_000), "--piece 1 --window 1 --timeout 70ms"),  # pieces and repeats, under every strategy
    (words(55_000), "--piece 1 --only go-back-N"),  # pieces
    ("a", "--lose 1x120000 --only stop-and-wait"),  # captions
    ("a", "--lose 1x250000 --timeout 450ms --window 9 --gap 1us"),  # ticks on the scale
    ("a", "--delay 2200ms --timeout 1ms --gap 1ms --only go-back-N"),  # parcels in flight during each pause
    (words(16_000), "--piece 1 --window 16000 --gap 1us --seed 1 --only selective-repeat"),  # pieces in each caption
    ("e" + "\u0301" * 60_000, "--lose 1x2000"),  # bytes on each envelope
]

for message, options in LESSONS:
    for form in ["", "--ladder", "--ladder --until 1s"]:
        for text in ["", "--text"]:
            answer_or_refuse(message, f"{options} {form} {text}")
