#!/usr/bin/env python3
"""Plays the built program's SVG, and checks the rules in every frame that a viewer would see."""
import os
import re
import subprocess

from player import Film

WHITE, BLUE, RED, GREEN = "#ffffff", "#dbeafe", "#ffd9d4", "#d3f3dd"


def run(*arguments):
    return subprocess.run([os.environ["PROGRAM"], *arguments], check=True, capture_output=True).stdout


class Lane:
    """What one lane shows in one frame."""

    def __init__(self, lane):
        self.text = "".join(line.words for line in lane.of_kind("delivered"))
        self.sender = [cell.fill for cell in lane.of_kind("sender")]
        self.receiver = [cell.fill for cell in lane.of_kind("receiver")]
        self.timers = [timer.width for timer in lane.of_kind("timer")]
        self.window = len(lane.of_kind("window"))
        self.headings = [caption.texts()[0] for caption in lane.of_kind("caption")]
        self.envelopes = {int(envelope.texts()[0]) for envelope in lane.of_kind("envelope")}
        self.receipts = [receipt.texts()[0] for receipt in lane.of_kind("receipt")]


def covers(receipt, number):
    numbers = [int(digits) for digits in re.findall(r"\d+", receipt)]
    return bool(numbers) and numbers[0] <= number <= numbers[-1]


def check_rules(frames, still, message, window, headings):
    for frame in frames:
        assert message.startswith(frame.text), frame.text
        assert frame.sender.count(BLUE) + frame.sender.count(RED) <= frame.window <= window
        assert len(frame.timers) == frame.sender.count(BLUE)
        assert all(0 <= width <= 50 for width in frame.timers)
        assert len(frame.headings) == 1

    for before, after in zip(frames, frames[1:]):
        assert after.text.startswith(before.text)
        for at in range(len(after.sender)):
            if after.sender[at] == GREEN != before.sender[at]:
                assert any(covers(receipt, at + 1) for receipt in before.receipts), "confirmed by nothing"
                assert before.receiver[at] != WHITE
            if after.receiver[at] != WHITE == before.receiver[at]:
                assert at + 1 in before.envelopes, "received from nowhere"

    seen = list(dict.fromkeys(frame.headings[0] for frame in frames))
    assert seen == ["How it works", *headings, "Done"], seen
    assert frames[0].text == "" and frames[-1].text == message
    assert vars(still) == vars(frames[-1])


def check(message, options, shown=None):
    arguments = [*options.split(), "--", message]
    print(arguments)
    svg = run(*arguments)
    assert svg == run(*arguments)
    film = Film(svg)
    pictures = [film.at((start + end) / 2) for start, end in film.intervals]

    heading, _, *sections = run("--text", *arguments).decode().split("\n\n")
    window = int(re.search(r"window (\d+)", heading)[1])
    lanes = list(zip(*(map(Lane, picture.of_kind("lane")) for picture in [*pictures, film.still()])))
    assert len(lanes) == len(sections) == 3
    for (*frames, still), allowed, section in zip(lanes, [1, window, window], sections):
        check_rules(frames, still, shown or message, allowed, re.findall(r"Piece \d+ goes again at .*", section))


check("x", "")
check("Meet me by the old oak.", "--lose 2,r5,7")
check("Meet me by the old oak.", "--lose 1x3,2@2,r0,r8 --timeout 1h --window 2")
check("Too hasty", "--timeout 70ms --lose 2 --piece 3")
check("Slow sender", "--gap 1s --lose 2,r3")
check("abcdef", "--delay 1us --seed 5 --window 9223372036854775807")
check("A longer message takes several rows of cells, and two lines.", "--piece 3 --seed 1 --window 6")
check("</text><script>&\"'é👩‍🚀\t\n\x01", "--lose 1", shown="</text><script>&\"'é👩‍🚀␉↵␁")
for seed in range(3):
    check("Random losses", f"--seed {seed} --loss 30")
