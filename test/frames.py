#!/usr/bin/env python3
"""Plays the built program's SVG, and checks the rules in every frame that a viewer would see."""
import bisect
import os
import re
import subprocess
import xml.etree.ElementTree as tree

SVG = "{http://www.w3.org/2000/svg}"
WHITE, BLUE, RED, GREEN = "#ffffff", "#dbeafe", "#ffd9d4", "#d3f3dd"


def run(*arguments):
    return subprocess.run([os.environ["PROGRAM"], *arguments], check=True, capture_output=True).stdout


def keys(animation):
    times = [float(time) for time in animation.get("keyTimes").split(";")]
    return times, animation.get("values").split(";")


def animations(root):
    return [element for element in root.iter() if element.get("keyTimes")]


def value(element, attribute, now):
    """An attribute's value at a share of the way through, or in a still picture if `now` is None."""
    for child in element:
        if now is not None and child.get("attributeName") == attribute:
            times, values = keys(child)
            at = bisect.bisect_right(times, now) - 1
            if child.get("calcMode") == "discrete":
                return values[at]
            share = (now - times[at]) / (times[at + 1] - times[at])
            return float(values[at]) + share * (float(values[at + 1]) - float(values[at]))
    return element.get(attribute)


def in_view(element, now):
    if value(element, "visibility", now) != "hidden":
        yield element
        for child in element:
            yield from in_view(child, now)


def words(element):
    return "".join(element.itertext())


class Frame:
    def __init__(self, lane, now):
        elements = list(in_view(lane, now))

        def of_class(name):
            return [element for element in elements if element.get("class") == name]

        self.text = "".join(words(each) for line in of_class("delivered") for each in line if each in elements)
        self.sender = [value(cell, "fill", now) for cell in of_class("sender")]
        self.receiver = [value(cell, "fill", now) for cell in of_class("receiver")]
        self.timers = [value(timer, "width", now) for timer in of_class("timer")]
        self.window = len(of_class("window"))
        self.headings = [words(caption[0]) for caption in of_class("caption")]
        self.envelopes = {int(words(next(each.iter(SVG + "text")))) for each in of_class("envelope")}
        self.receipts = [words(each) for each in of_class("receipt")]


def covers(receipt, number):
    numbers = [int(digits) for digits in re.findall(r"\d+", receipt)]
    return bool(numbers) and numbers[0] <= number <= numbers[-1]


def check_lane(lane, message, window, headings):
    # Nothing switches between two key times, so one frame from each interval shows it all.
    times = sorted({time for each in animations(lane) for time in keys(each)[0]} | {1.0})
    frames = [Frame(lane, (start + end) / 2) for start, end in zip(times, times[1:])]
    for frame in frames:
        assert message.startswith(frame.text), frame.text
        assert frame.sender.count(BLUE) + frame.sender.count(RED) <= frame.window <= window
        assert len(frame.timers) == frame.sender.count(BLUE)
        assert all(0 <= width <= 50 for width in frame.timers)
        assert len(frame.headings) == 1

    for before, after in zip(frames, frames[1:]):
        assert after.text.startswith(before.text)
        for at in range(len(after.sender)):
            if after.sender[at] == GREEN != before.sender[at]:
                assert any(covers(receipt, at + 1) for receipt in before.receipts), "confirmed by nothing"
                assert before.receiver[at] != WHITE
            if after.receiver[at] != WHITE == before.receiver[at]:
                assert at + 1 in before.envelopes, "received from nowhere"

    seen = list(dict.fromkeys(frame.headings[0] for frame in frames))
    assert seen == ["How it works", *headings, "Done"], seen
    assert frames[0].text == "" and frames[-1].text == message
    assert vars(Frame(lane, None)) == vars(frames[-1])


def check(message, options, shown=None):
    arguments = [*options.split(), "--", message]
    print(arguments)
    svg = run(*arguments)
    assert svg == run(*arguments)
    root = tree.fromstring(svg)
    assert not list(root.iter(SVG + "script"))
    for animation in animations(root):
        times, values = keys(animation)
        assert len(times) == len(values) and times == sorted(times) and times[0] == 0 and times[-1] <= 1
        assert animation.get("calcMode") == "discrete" or times[-1] == 1

    heading, _, *sections = run("--text", *arguments).decode().split("\n\n")
    window = int(re.search(r"window (\d+)", heading)[1])
    lanes = [element for element in root if element.get("class") == "lane"]
    assert len(lanes) == len(sections) == 3
    for lane, allowed, section in zip(lanes, [1, window, window], sections):
        check_lane(lane, shown or message, allowed, re.findall(r"Piece \d+ goes again at .*", section))


check("x", "")
check("Meet me by the old oak.", "--lose 2,r5,7")
check("Meet me by the old oak.", "--lose 1x3,2@2,r0,r8 --timeout 1h --window 2")
check("Too hasty", "--timeout 70ms --lose 2 --piece 3")
check("Slow sender", "--gap 1s --lose 2,r3")
check("abcdef", "--delay 1us --seed 5 --window 9223372036854775807")
check("A longer message takes several rows of cells, and two lines.", "--piece 3 --seed 1 --window 6")
check("</text><script>&\"'é👩‍🚀\t\n\x01", "--lose 1", shown="</text><script>&\"'é👩‍🚀␉↵␁")
for seed in range(3):
    check("Random losses", f"--seed {seed} --loss 30")
