#!/usr/bin/env python3
"""Reads the built program's ladders as a student would, by the picture's own scale and key, and checks that they and
their answer keys have just what a plain model has. frames.py holds the animation to the same model."""
import itertools
import math
import random
import re
import xml.etree.ElementTree as tree

import model
from lesson import Lesson

FIRST_LESSON = "Meet me by the old oak.", "--lose 2,r5,7"
LONGEST = model.micros("100h")
OUTCOMES = {"delivered": "delivered", "held": "waits", "discarded": "thrown away", "duplicate": "duplicate"}

# Helvetica's widths, in thousandths of the font's size. Any other character is taken as a digit's.
WIDTHS = {"'": 191, "ijl": 222, " ,.:ftI[]": 278, "r-": 333, "cksvxyz": 500, "LT": 611, "ABEPS": 667, "wCDNR": 722}
WIDTHS |= {"O": 778, "m": 833, "%": 889, "W": 944, "@": 1015}


class Shape:
    """An element, with its x and y measured from the picture's corner."""

    def __init__(self, element, x=0.0, y=0.0, size=None, is_bold=False):
        self.tag, self.kind, self.get = element.tag.rpartition("}")[2], element.get("class"), element.get
        right, down = re.match(r"(?:translate\((\S+) (\S+)\))?", self.get("transform", "")).groups("0")
        x, y = x + float(right), y + float(down)
        self.x, self.y = x + float(self.get("x", 0)), y + float(self.get("y", 0))
        self.size, self.is_bold = float(self.get("font-size", size)), is_bold or self.get("font-weight") == "bold"
        self.words, self.attributes = element.text, element.attrib
        self.children = [Shape(each, x, y, self.size, self.is_bold) for each in element]
        self.inside = [shape for child in self.children for shape in [child, *child.inside]]

    def of_kind(self, *kinds):
        return [shape for shape in self.children if shape.kind in kinds]

    def texts(self):
        return [shape for shape in self.inside if shape.tag == "text"]

    def reading(self):
        return " ".join(text.words for text in self.texts())

    def look(self):
        """What tells a mark from the others, wherever it is and whichever way it points."""
        strokes = [each for each in self.inside if each.tag in ("path", "circle", "line")]
        ignored = ("transform", "x2", "y2")
        return str([{name: value for name, value in each.attributes.items() if name not in ignored} for each in strokes])

    def box(self):
        widths = [next((width for chars, width in WIDTHS.items() if char in chars), 556) for char in self.words]
        width = sum(widths) * self.size / 1000 * (1.08 if self.is_bold else 1)
        left = self.x - width * {"start": 0, "middle": 0.5, "end": 1}[self.get("text-anchor")]
        return left, self.y - 0.91 * self.size, left + width, self.y + 0.22 * self.size


class Picture(Shape):
    def __init__(self, svg):
        super().__init__(tree.fromstring(svg))
        self.width, self.height = map(float, self.get("viewBox").split()[2:])
        self.ticks = [(model.micros(tick.reading()), tick.y) for tick in self.of_kind("tick")]
        self.breaks = sorted({each.y for each in self.of_kind("break")})
        self.axis, *lines = sorted({float(line.get("x1")) for line in self.of_kind("upright")})
        self.lanes = list(zip(lines[::2], lines[1::2], strict=True))
        self.meanings = {entry.look(): entry.reading() for entry in self.of_kind("key")}
        assert len(self.meanings) == len(self.of_kind("key")), "two entries in the key look alike"

    def depth(self, time):
        """Where a time is by the scale, which mustn't have skipped it."""
        if time in dict(self.ticks):
            return dict(self.ticks)[time]
        (before, top), (after, bottom) = next(pair for pair in zip(self.ticks, self.ticks[1:]) if pair[1][0] > time)
        assert not any(top < y < bottom for y in self.breaks)
        return top + (bottom - top) * (time - before) / (after - before)

    def on_line(self, x, *kinds):
        return [shape for shape in self.of_kind(*kinds) if shape.x == x]


def is_near(a, b):
    return abs(a - b) < 0.02


def listed(numbers):
    first, last = min(numbers), max(numbers)
    assert len(numbers) == last - first + 1
    return str(first) if first == last else f"{first}–{last}"


def receipt_words(run, number):
    return f"got {listed([number] if run.is_selective else range(1, number + 1))}" if number else "got none"


def happenings(run):
    """Each line of the answer key, as its time and its words."""
    lines = [(at, 6, f"piece {number} times out") for at, number in run.timeouts]
    outcomes = {at: outcome for at, _, outcome in run.states[-1].arrivals}
    for parcel in run.parcels:
        is_envelope = parcel.kind == "envelope"
        name = f"envelope {parcel.number}" if is_envelope else f'receipt "{receipt_words(run, parcel.number)}"'
        if stamp := run.settings.stamp(parcel.number):
            name += f" ({stamp})"
        lines.append((parcel.left_at, 7 if is_envelope else 4, f"{name} leaves" + " again" * (parcel in run.repeats)))
        before, after = run.state_at(parcel.gone_at - 1), run.state_at(parcel.gone_at)
        if parcel.is_lost:
            lines.append((parcel.gone_at, 1 if is_envelope else 2, f"{name} is lost"))
        elif is_envelope:
            effects = {"held": "waits", "discarded": "is thrown away", "duplicate": "is a duplicate"}
            joined = range(before.delivered + 1, after.delivered + 1)
            effect = f"delivers {listed(joined)}" if joined else effects[outcomes[parcel.gone_at]]
            lines.append((parcel.gone_at, 3, f"{name} arrives and {effect}"))
        else:
            news = after.confirmed - before.confirmed
            lines.append((parcel.gone_at, 5, f"{name} arrives and confirms {listed(news) if news else 'nothing new'}"))
    return [(at, words) for at, _, words in sorted(lines)]


def check_answer_key(section, run, captions):
    title, *lines = section.splitlines()
    assert title.startswith(run.title)
    repeats = iter(captions)
    for at, words in happenings(run):
        time, said = lines.pop(0).split(": ")
        assert (model.micros(time.strip()), said) == (at, words), (time, said, at, words)
        if words.endswith("again"):
            assert [lines.pop(0), lines.pop(0)] == next(repeats).splitlines()[1:]
    assert not lines


def check_scale(picture, runs):
    """It runs evenly, and has one break for each long wait, in every upright line."""
    delay, parcels = runs[0].settings.delay, [parcel for run in runs for parcel in run.parcels]
    times = sorted({at for run in runs for at, _ in happenings(run)})
    waits = [(start, end) for start, end in zip(times, times[1:]) if end - start > 4 * delay]
    for (start, end), y in zip(waits, picture.breaks, strict=True):
        assert not any(each.left_at <= start < each.gone_at for each in parcels)
        assert picture.depth(start) < y < picture.depth(end)
    assert len(picture.of_kind("break")) == len(waits) * (1 + 2 * len(runs))

    steps = [(after - before, top, bottom) for (before, top), (after, bottom) in zip(picture.ticks, picture.ticks[1:])]
    even = {(time, bottom - top) for time, top, bottom in steps if not any(top < y < bottom for y in picture.breaks)}
    assert len(even) == 1 and all(time > 0 and top < bottom for time, top, bottom in steps)


def check_arrows(picture, lane, run):
    for kind, (start, end) in [("envelope", lane), ("receipt", lane[::-1])]:
        parcels = [parcel for parcel in run.parcels if parcel.kind == kind]
        for arrow, parcel in zip(picture.on_line(start, kind), parcels, strict=True):
            shaft, *ends = arrow.children
            x, y = arrow.x + float(shaft.get("x2")), arrow.y + float(shaft.get("y2"))
            assert is_near(arrow.y, picture.depth(parcel.left_at)) and is_near(y, picture.depth(parcel.gone_at))
            assert is_near(x, start + (end - start) * (parcel.gone_at - parcel.left_at) / run.settings.delay)
            name = "repeat" if parcel in run.repeats else kind
            sample = next(entry for entry in picture.of_kind("key") if entry.reading().startswith(name))
            assert sample.children[0].look()[1:-1] in arrow.look()

            (tip,) = ends
            assert is_near(tip.x, x) and is_near(tip.y, y)
            assert (picture.meanings.get(tip.look()) == "lost") == parcel.is_lost
            if not parcel.is_lost:
                angle = float(re.fullmatch(r"rotate\((.*)\)", tip.children[0].get("transform"))[1])
                assert abs(angle - math.degrees(math.atan2(y - arrow.y, x - arrow.x))) < 0.1


def check_labels(picture, lane, run, captions):
    """Returns the captions that the lane refers to."""
    sender, receiver = lane
    for label, (at, number) in zip(picture.on_line(sender, "timeout"), run.timeouts, strict=True):
        assert is_near(label.y, picture.depth(at)) and label.reading() == str(number)
        assert picture.meanings[label.look()] == "piece times out"

    receipts = [parcel for parcel in run.parcels if parcel.kind == "receipt"]
    answers = zip(run.states[-1].arrivals, receipts, strict=True)
    for label, ((at, _, outcome), receipt) in zip(picture.on_line(receiver, "answer"), answers, strict=True):
        stamp = run.settings.stamp(receipt.number)
        assert is_near(label.y, picture.depth(at))
        assert label.reading() == (f"got {stamp}" if stamp else receipt_words(run, receipt.number))
        assert picture.meanings[label.look()] == OUTCOMES[outcome]

    referred, repeats = [], iter(captions)
    for label, envelope in zip(picture.on_line(sender, "departure"), run.envelopes, strict=True):
        number, *references = label.reading().split()
        assert is_near(label.y, picture.depth(envelope.left_at))
        assert number == (run.settings.stamp(envelope.number) or str(envelope.number))
        assert len(references) == (envelope.copy > 1)
        for reference in references:
            heading, *body = map(str.strip, next(repeats).splitlines())
            referred.append(" ".join([reference, heading + ".", *body]))
    return referred


def check_page(picture):
    """It's black and gray, all its words are on the page, and none covers another."""
    for shape in picture.inside:
        assert all(re.fullmatch(r"black|white|none|#(.)\1\1", shape.get(paint, "none")) for paint in ("fill", "stroke"))

    boxes = [text.box() for text in picture.texts()]
    symbols = [each for label in picture.of_kind("timeout", "answer") for each in label.children if each.get("transform")]
    boxes += [(each.x - 4, each.y - 4, each.x + 4, each.y + 4) for each in symbols]
    assert all(0 < left and right < picture.width and 0 < top and end < picture.height for left, top, right, end in boxes)
    for a, b in itertools.combinations(boxes, 2):
        assert a[2] <= b[0] or b[2] <= a[0] or a[3] <= b[1] or b[3] <= a[1], (a, b)


def outline(shape):
    return shape.tag, shape.attributes, shape.words, [outline(child) for child in shape.children]


def check_cut(lesson, until, whole, key):
    """Holds a cut ladder, in both forms, to the whole one."""
    options = f"--ladder --until {until}us"
    heading, table, *sections = key.split("\n\n")
    kept = [heading]
    for section in sections:
        title, *entries = re.split(r"\n(?=  \d)", section.rstrip())
        kept.append("\n".join([title, *(each for each in entries if model.micros(each.split(":")[0].strip()) <= until)]))
    assert lesson.run(f"{options} --text") == ("\n\n".join(kept) + "\n", "")

    svg, error = lesson.run(options)
    cut = Picture(svg)
    assert error == f"{heading}\n\n{table}\n" and cut.attributes == whole.attributes

    # A cut in the skipped time, or after the end, shows as much as one at the tick before it.
    _, top = max(tick for tick in whole.ticks if tick[0] <= until)
    after = next((y for time, y in whole.ticks if time > until), None)
    depth = top if after is None or any(top < y < after for y in whole.breaks) else whole.depth(until)

    def stays(shape):
        if shape.kind == "caption":
            return model.micros(re.search(r"again at (.*? m?s)\.", shape.reading())[1]) <= until
        if shape.kind in ("envelope", "receipt", "leader", "timeout", "departure", "answer"):
            return shape.y < depth + 0.02
        return shape.kind != "row"

    for shape, original in zip(cut.children, filter(stays, whole.children), strict=True):
        if original.kind in ("envelope", "receipt") and original.children[1].y > depth + 0.02:
            (shaft,), full = shape.children, original.children[0]
            x, y = float(shaft.get("x2")), float(shaft.get("y2"))
            assert shape.attributes == original.attributes and is_near(shape.y + y, depth)
            assert shaft.attributes | {"x2": full.get("x2"), "y2": full.get("y2")} == full.attributes
            assert abs(x - y * float(full.get("x2")) / float(full.get("y2"))) < 0.1
        else:
            assert outline(shape) == outline(original)


def check(message, options):
    lesson = Lesson(message, options)
    settings, runs, captions = lesson.settings, lesson.runs, lesson.captions
    _, comparison = lesson.run()

    key, error = lesson.run("--ladder --text")
    assert key.startswith(comparison + "\n") and error == ""
    for section, run, explained in zip(key.split("\n\n")[2:], runs, captions, strict=True):
        check_answer_key(section, run, explained)

    svg, error = lesson.run("--ladder")
    assert error == comparison and lesson.output("--ladder --speed 7") == svg
    assert "<animate" not in svg
    picture, referred = Picture(svg), []
    assert " ".join(each.reading() for each in picture.of_kind("settings")) == lesson.heading
    check_scale(picture, runs)
    check_page(picture)
    for lane, titles, run, explained in zip(picture.lanes, picture.of_kind("titles"), runs, captions, strict=True):
        title, _, sender, receiver = titles.texts()
        assert title.words.endswith(run.title)
        assert [(each.words, each.x) for each in (sender, receiver)] == list(zip(["Sender", "Receiver"], lane))
        check_arrows(picture, lane, run)
        referred += check_labels(picture, lane, run, explained)

    # Nothing is drawn away from the lanes' lines, where the checks above wouldn't have counted it.
    lines = [x for lane in picture.lanes for x in lane]
    assert all(each.x in lines for each in picture.of_kind("envelope", "receipt", "timeout", "departure", "answer"))
    assert [caption.reading() for caption in picture.of_kind("caption")] == referred
    assert len({caption.split()[0] for caption in referred}) == len(referred)
    rows = [row.split() for row in lesson.table.splitlines()]
    assert [row.reading().split() for row in picture.of_kind("row")] == rows
    assert all(text.y > picture.ticks[-1][1] for each in picture.of_kind("caption", "row") for text in each.texts())

    # Cuts at, and just either side of, some happenings, and long after the last.
    times = [at for run in runs for at, _ in happenings(run)]
    chosen = random.Random(options).sample(times, 2)
    for until in [1, *(at + shift * max(1, settings.delay // 9) for at in chosen for shift in (-1, 0, 1)), LONGEST]:
        if 1 <= until <= LONGEST:
            check_cut(lesson, until, picture, key)
    return picture


# On A4 or Letter paper, in points, the smallest words are no smaller than a footnote's.
page = check(*FIRST_LESSON)
for width, height in [(595, 842), (612, 792)]:
    assert min(text.size for text in page.texts()) * min(width / page.width, height / page.height) > 6.9

check(FIRST_LESSON[0], FIRST_LESSON[1] + " --piece 2 --window 8 --gap 10ms")
assert check(FIRST_LESSON[0], FIRST_LESSON[1] + " --only go-back-N,stop-and-wait").width < page.width
check("x", "")
check("Meet me by the old oak.", "--lose 1x3,2@2,r0,r8 --timeout 1h --window 2")
check("Too hasty", "--timeout 70ms --lose 2 --piece 3")
check("Slow sender", "--gap 1s --timeout 190ms --lose 2,r3")
check("Timeouts in the quiet", "--gap 2s --timeout 1s --lose 2,r3 --piece 7")
check("A burst of many pieces", "--piece 1 --window 20 --gap 1ms --seed 2")
check("abcdef", "--delay 1us --seed 5")
check("ab", "--delay 359999999999us --timeout 100h --lose 1x30,r2 --only selective-repeat")
check("abcdefgh", "--only stop-and-wait --lose " + ",".join(f"{n}@{nth}" for n in range(1, 9) for nth in range(2, 7)))
for timeout in (450, 451):
    check("ab", f"--lose 1 --timeout {timeout}ms --only stop-and-wait")

# Short numbers, with the widest windows that they allow.
check(FIRST_LESSON[0], FIRST_LESSON[1] + " --bits 1 --only stop-and-wait")
check(FIRST_LESSON[0], "--piece 2 --bits 3 --window 7 --gap 10ms --lose 1,r0,r7,9 --only go-back-N")
check(FIRST_LESSON[0], "--piece 1 --bits 4 --window 8 --gap 10ms --seed 2")
check("abcd", "--bits 16 --gap 5ms --lose 1x2")
for seed in range(4):
    check("abcdefg", f"--bits 2 --window 2 --delay 4us --timeout {3 + 3 * seed}us --seed {seed} --loss 35")

# At a few microseconds, many things happen at once.
for seed in range(40):
    check("abcde", f"--delay {2 + seed % 4}us --gap {1 + seed % 3}us --timeout {1 + seed * 7 % 29}us --seed {seed} --loss 35")
