#!/usr/bin/env python3
"""Plays the built program's SVG, and checks every frame that a viewer would see: that it keeps the
rules, and that it shows just what a plain model has at the time on the picture's own clock."""
import itertools
import re
from fractions import Fraction

import model
from lesson import Lesson
from player import Film

WHITE, BLUE, RED, AMBER, GREEN = "#ffffff", "#dbeafe", "#ffd9d4", "#ffe9b0", "#d3f3dd"
GLOW = "#fff3cf"
NEAR_END, FAR_END = 520, 920
OPENING_SECONDS, CROSSING_SECONDS = 1.5, 1.6


class Frame:
    """The whole picture, midway between two key times. Its seconds are those of play at --speed 1."""

    def __init__(self, film, interval, speed):
        self.start, self.end = (share * film.seconds * speed for share in interval)
        self.seconds = (self.start + self.end) / 2
        self.picture = film.at(sum(interval) / 2)
        self.lanes = self.picture.of_kind("lane")
        self.race = self.picture.children[self.picture.children.index(self.lanes[-1]) + 1].children[1:]
        heading = [text.words for text in self.picture.of_tag("text") if text.y < self.lanes[0].y]
        _, self.settings, clock, *self.notes = heading
        self.clock = model.micros(clock)
        self.is_paused = self.seconds < OPENING_SECONDS or self.notes == ["Paused for a resend"]
        self.time, self.step = self.clock, 0


def play(film, speed):
    """Returns the frames. Between two readings of the clock, the link's time runs evenly unless it's paused."""
    frames = [Frame(film, interval, speed) for interval in film.intervals]
    readings = [list(group) for _, group in itertools.groupby(frames, lambda frame: frame.clock)]
    reached = {group[0].clock: group[0].start for group in readings}
    for frame in frames:
        frame.reached = reached  # when the clock first shows each time

    for group, following in zip(readings, readings[1:]):
        moving = [frame for frame in group if not frame.is_paused]
        start, end, step = moving[0].start, moving[-1].end, following[0].clock - group[0].clock
        assert step > 0 and moving == group[-len(moving) :]
        for frame in moving:
            frame.time += step * (frame.seconds - start) / (end - start)
            frame.step, frame.step_seconds = step, end - start
    return frames


class Lane:
    """What one lane shows in one frame."""

    def __init__(self, lane):
        self.text = "".join(line.words for line in lane.of_kind("delivered"))
        self.sender = [cell.fill for cell in lane.of_kind("sender")]
        self.receiver = [cell.fill for cell in lane.of_kind("receiver")]
        self.timers = [timer.width for timer in lane.of_kind("timer")]
        self.window = len(lane.of_kind("window"))
        self.headings = [caption.texts()[0] for caption in lane.of_kind("caption")]
        self.envelopes = {envelope.texts()[0] for envelope in lane.of_kind("envelope")}
        self.receipts = [receipt.texts()[0] for receipt in lane.of_kind("receipt")]


def covers(receipt, number, stamps):
    """`stamps` are those of the pieces whose receipt would do for this one, if numbers are short."""
    if "#" in receipt:
        return receipt.removeprefix("got ") in stamps
    numbers = [int(digits) for digits in re.findall(r"\d+", receipt)]
    return bool(numbers) and numbers[0] <= number <= numbers[-1]


def check_rules(frames, still, message, window, headings, stamp):
    for frame in frames:
        assert message.startswith(frame.text), frame.text
        assert frame.sender.count(BLUE) + frame.sender.count(RED) <= frame.window <= window
        assert len(frame.timers) == frame.sender.count(BLUE)
        assert all(0 <= width <= 50 for width in frame.timers)
        assert len(frame.headings) == 1

    for before, after in zip(frames, frames[1:]):
        assert after.text.startswith(before.text)
        for at in range(len(after.sender)):
            if after.sender[at] == GREEN != before.sender[at]:
                stamps = [stamp(n) for n, fill in enumerate(after.sender, 1) if n > at and fill == GREEN]
                assert any(covers(receipt, at + 1, stamps) for receipt in before.receipts), "confirmed by nothing"
                assert before.receiver[at] != WHITE
            if after.receiver[at] != WHITE == before.receiver[at]:
                assert (stamp(at + 1) or str(at + 1)) in before.envelopes, "received from nowhere"

    seen = list(dict.fromkeys(frame.headings[0] for frame in frames))
    assert seen == ["How it works", *headings, "Done"], seen
    assert frames[0].text == "" and frames[-1].text == message
    assert vars(still) == vars(frames[-1])


def labels(piece, label):
    """Whether a label is a piece, or as much of a long one as fits."""
    whole = piece.replace(" ", "␣")
    return label == whole or (len(whole) > 5 and label == whole[:4] + "…")


def check_parcel(shape, parcel, run):
    fill, words = shape.of_tag("rect")[0].fill, shape.texts()
    stamp = run.settings.stamp(parcel.number)
    if parcel.kind == "envelope":
        assert words[0] == (stamp or str(parcel.number)) and labels(run.settings.pieces[parcel.number - 1], words[1])
        assert fill == (BLUE if parcel.copy == 1 else RED)
    elif stamp:
        assert words == [f"got {stamp}"]
    else:
        span = parcel.number if run.is_selective or parcel.number == 1 else f"1–{parcel.number}"
        assert words == [f"got {span}" if parcel.number else "got none"]


def check_link(lane, frame, run):
    assert all(cell.x + cell.width < NEAR_END for cell in lane.of_kind("sender"))
    assert all(cell.x > FAR_END for cell in lane.of_kind("receiver"))
    arrows = re.findall(r"M(\d+) (\d+)H(\d+)", " ".join(shape.path for shape in lane.of_tag("path")))
    shapes = [shape for shape in lane.inside if shape.kind in ("envelope", "receipt")]
    for shape, parcel in zip(shapes, run.on_link_at(frame.time), strict=True):
        assert shape.kind == parcel.kind
        check_parcel(shape, parcel, run)
        start, end = (NEAR_END, FAR_END) if parcel.kind == "envelope" else (FAR_END, NEAR_END)
        share = (frame.time - parcel.left_at) / (parcel.gone_at - parcel.left_at) / (2 if parcel.is_lost else 1)
        assert abs(shape.x - (start + share * (end - start))) < 0.1, (shape.x, parcel)

        # It follows an arrow that points its way.
        tail, _, head = map(int, next(each for each in arrows if lane.y + int(each[1]) == shape.y))
        assert (head > tail) == (end > start)


def check_wrecks(lanes, frames, run):
    """Each lost parcel, and no other, is crossed out in the middle of the link as it gets there."""
    lost = [parcel for parcel in run.parcels if parcel.is_lost]
    stopped = [next(frame.start for frame in frames if frame.time >= parcel.gone_at) for parcel in lost]
    for lane, frame in zip(lanes, frames):
        wrecks = [shape for shape in lane.of_tag("g") if [each.tag for each in shape.children] == ["g", "path"]]
        fading = [parcel for parcel, at in zip(lost, stopped) if at <= frame.seconds < at + 1.4]
        for wreck, parcel in zip(wrecks, fading, strict=True):
            assert wreck.x == (NEAR_END + FAR_END) / 2
            check_parcel(wreck, parcel, run)


def texts_in(lane, cell):
    return [text.words for text in lane.of_tag("text") if 0 < text.x - cell.x < cell.width and 0 < text.y - cell.y < 42]


def texts_like(lane, pattern):
    return [text for text in lane.texts() if re.fullmatch(pattern, text)]


def check_sender(lane, frame, run):
    state, cells = run.state_at(frame.time), lane.of_kind("sender")
    timers = {(timer.x, timer.y): timer.width for timer in lane.of_kind("timer")}
    for number, (cell, piece) in enumerate(zip(cells, run.settings.pieces, strict=True), 1):
        name, label = texts_in(lane, cell)
        assert name == str(number) and labels(piece, label)

        # A piece that goes again stays red while its caption is read.
        latest = state.sent.get(number)
        is_timed = number in state.deadlines and not (latest.copy > 1 and latest.left_at == frame.time)
        assert cell.fill == (GREEN if number in state.confirmed else BLUE if is_timed else RED if latest else WHITE)
        if is_timed:
            share_left = (state.deadlines[number] - frame.time) / run.settings.timeout
            assert abs(timers.pop((cell.x, cell.y + 46)) - cell.width * share_left) < 0.1
    assert not timers

    band = [(segment.x + 3, segment.y + 5) for segment in lane.of_kind("window")]
    assert band == [(cells[number - 1].x, cells[number - 1].y) for number in run.in_window(state)]
    unconfirmed = len(state.sent.keys() - state.confirmed)
    assert texts_like(lane, r".* in a window .*") == [f"{unconfirmed} unconfirmed, in a window of {run.window}"]


REMARKS = {
    "delivered": "is next in order, so it joins the text",
    "held": "is early, so it waits in the buffer",
    "duplicate": "is a duplicate, so it's ignored",
    "discarded": "is early, so it's thrown away",
}


def check_receiver(lane, frame, run):
    state, cells, pieces = run.state_at(frame.time), lane.of_kind("receiver"), run.settings.pieces
    assert Lane(lane).text == "".join(pieces[: state.delivered])
    for number, (cell, piece) in enumerate(zip(cells, pieces, strict=True), 1):
        assert cell.fill == (GREEN if number <= state.delivered else AMBER if number in state.kept else WHITE)
        name, *label = texts_in(lane, cell)
        assert name == str(number) and [labels(piece, each) for each in label] == [True] * (number in state.kept)

    # The latest envelope's fate is told for a moment.
    told = [(n, outcome) for at, n, outcome in state.arrivals[-1:] if frame.seconds < frame.reached[at] + 2.5]
    assert texts_like(lane, r"\d+ is .*") == [f"{number} {REMARKS[outcome]}" for number, outcome in told]
    crosses = [path for path in lane.of_tag("path") if path.x > cells[0].x]
    crossed = [n for n, cell in enumerate(cells, 1) for x in crosses if (x.x - 25, x.y - 29) == (cell.x, cell.y)]
    assert crossed == [number for number, outcome in told if outcome == "discarded"] and len(crosses) == len(crossed)


def figures(text):
    """The times and counts in some text."""
    found = re.findall(r"(\d[\d,]*(?:\.\d+)?)( m?s\b)?", text)
    return [model.micros(number + unit) if unit else int(number.replace(",", "")) for number, unit in found]


def check_hidden(words, repeat, run):
    """What the sender couldn't see is what the viewer can, during the pause for this repeat."""
    has_arrived = repeat.number in run.state_at(repeat.left_at).kept
    if has_arrived:
        told_of = [each for each in run.parcels if each.kind == "receipt" and run.covers(each.number, repeat.number)]
    else:
        told_of = [each for each in run.envelopes if each.number == repeat.number and each.copy < repeat.copy]
    in_view = [each for each in told_of if each in run.on_link_at(repeat.left_at)]
    if in_view:
        fate = "about to be lost" if all(each.is_lost for each in in_view) else "still on its way"
    else:
        fate = "is lost" if has_arrived or told_of[-1].is_lost else "threw it away"
    assert fate in words and ("did arrive" in words) == ("receipt" in words) == has_arrived, (words, fate)


def check_caption(lane, frame, run, captions):
    (card,) = lane.of_kind("caption")
    heading, *lines = card.texts()
    body = " ".join(" ".join(lines).split())
    repeats = [each for each in run.repeats if each.left_at <= frame.time]
    if frame.time >= run.confirmed_at:
        assert heading == "Done" and re.fullmatch(r"Time: The text was complete at .* the sender knew it at .*", body)
        assert figures(body) == [run.delivered_at, run.confirmed_at, len(run.envelopes), len(run.settings.pieces)]
    elif repeats:
        assert figures(heading) == [repeats[-1].number, repeats[-1].left_at]
        assert f"{heading} {body}" == captions[len(repeats) - 1]
        check_hidden(body.partition("It couldn't see:")[2], repeats[-1], run)
    else:
        assert heading == "How it works"
        assert ("in a buffer" in body, "only that piece" in body) == (run.is_selective, run.is_selective)
        assert ("every unconfirmed piece" in body) == (run.title == "Resend everything")

    is_resending = any(each.left_at == frame.time for each in repeats)
    assert [rect.fill for rect in lane.of_tag("rect")].count(GLOW) == is_resending
    assert frame.is_paused or not is_resending


def check_race(row, frame, run, last_time):
    bar, *ticks = row.of_tag("rect")
    title, *finish, counts = row.texts()
    is_done, scale = frame.time >= run.confirmed_at, Fraction(780, last_time)
    assert title == run.title and figures(counts) == run.counts_at(frame.time)
    assert re.fullmatch(r"\d+ envelopes?, \d+ repeats?, \d+ wasted", counts)
    assert abs(bar.width - scale * min(frame.time, run.confirmed_at)) < 0.1 and bar.fill == (GREEN if is_done else BLUE)
    assert [model.micros(each) for each in finish] == [run.confirmed_at] * is_done
    for tick, repeat in zip(ticks, [each for each in run.repeats if each.left_at <= frame.time], strict=True):
        # This is in fractions, since a float's rounding could add to the half unit that a tick may be off.
        drawn_at = Fraction(tick.x + tick.width / 2 - bar.x)
        assert abs(drawn_at - scale * repeat.left_at) <= Fraction(1, 2)


def is_quiet(runs, time):
    return not any(run.on_link_at(time) for run in runs)


def check_pace(frame, runs):
    """The note in the heading is true, and with no note, play is at the usual speed."""
    if frame.step == 0:
        is_resending = any(each.left_at == frame.time for run in runs for each in run.repeats)
        assert frame.notes == ["Paused for a resend"] * is_resending
        return

    is_hurried = sum(run.ended_at > frame.time for run in runs) == 1 < len(runs)
    usual = CROSSING_SECONDS * frame.step / runs[0].settings.delay / (2 if is_hurried else 1)
    if frame.notes and frame.notes[0].startswith("Nothing in flight"):
        assert is_quiet(runs, frame.time) and frame.step_seconds < usual
        parcels = [parcel for run in runs for parcel in run.parcels]
        since = max(parcel.gone_at for parcel in parcels if parcel.left_at < frame.time)
        until = min(parcel.left_at for parcel in parcels if parcel.left_at > frame.time)
        assert figures(frame.notes[0]) == [until - since]
    else:
        assert frame.notes == ["Double speed: only one is left"] * is_hurried
        assert abs(frame.step_seconds - usual) < 0.001


def check_dull_waits(frames, runs):
    for is_dull, group in itertools.groupby(frames, lambda frame: frame.step > 0 and is_quiet(runs, frame.time)):
        assert not is_dull or sum(frame.end - frame.start for frame in group) < 1.001


def check_legend(picture):
    pairs = zip(picture.children, picture.children[1:])
    meanings = {key.fill: text.words for key, text in pairs if (key.tag, text.tag) == ("rect", "text")}
    for fill, word in [(WHITE, "not yet"), (BLUE, "timer"), (RED, "overdue"), (AMBER, "buffer"), (GREEN, "confirmed")]:
        assert word in meanings[fill]


def check_against_model(film, frames, lesson):
    settings, runs, heading = lesson.settings, lesson.runs, lesson.heading
    window = 1 if settings.strategies == [model.ONE_AT_A_TIME] else settings.window
    assert figures(heading)[:4] == [len(settings.pieces), settings.delay, settings.timeout, window]
    assert re.findall(r"window \d+, (\d+)-bit numbers, ", heading) == ([str(settings.bits)] if settings.bits else [])
    assert frames[-1].time == max(run.ended_at for run in runs)
    assert film.still().texts() == frames[-1].picture.texts()
    check_dull_waits(frames, runs)
    for frame in frames:
        assert frame.settings == heading
        check_pace(frame, runs)

    for at, (run, row, section) in enumerate(zip(runs, lesson.table.splitlines()[1:], lesson.sections, strict=True)):
        assert row.startswith(run.title) and section.startswith(run.title)
        assert figures(row) == [run.delivered_at, run.confirmed_at, *run.counts_at(run.ended_at)]
        captions = [" ".join(each.split()) for each in lesson.captions[at]]
        assert len(captions) == len(run.repeats)
        lanes = [frame.lanes[at] for frame in frames]
        check_wrecks(lanes, frames, run)
        for lane, frame in zip(lanes, frames):
            try:
                assert lane.texts()[0].startswith(run.title)
                check_link(lane, frame, run)
                check_sender(lane, frame, run)
                check_receiver(lane, frame, run)
                check_caption(lane, frame, run, captions)
                check_race(frame.race[at], frame, run, frames[-1].time)
            except Exception as error:
                raise AssertionError(f"{run.title} is wrong at {frame.time} us") from error


def check(message, options, shown=None):
    lesson = Lesson(message, options, shown)
    settings, svg = lesson.settings, lesson.output()
    assert svg == lesson.output()
    film = Film(svg)
    frames = play(film, settings.speed)
    check_against_model(film, frames, lesson)
    check_legend(film.still())

    window = int(re.search(r"window (\d+)", lesson.heading)[1])
    pictures = [frame.picture for frame in frames] + [film.still()]
    lanes = list(zip(*(map(Lane, picture.of_kind("lane")) for picture in pictures)))
    assert len(lanes) == len(lesson.sections) == len(frames[0].race) == len(settings.strategies)
    windows = [1 if strategy == model.ONE_AT_A_TIME else window for strategy in settings.strategies]
    for (*played, still), allowed, captions in zip(lanes, windows, lesson.captions):
        headings = [caption.splitlines()[0] for caption in captions]
        check_rules(played, still, shown or message, allowed, headings, settings.stamp)


check("x", "")
check("Meet me by the old oak.", "--lose 2,r5,7")
check("Meet me by the old oak.", "--lose 1x3,2@2,r0,r8 --timeout 1h --window 2")
check("Too hasty", "--timeout 70ms --lose 2 --piece 3")
check("Slow sender", "--gap 1s --lose 2,r3")
check("abcdef", "--delay 1us --seed 5 --window 9223372036854775807")
check("A longer message takes several rows of cells, and two lines.", "--piece 3 --seed 1 --window 6")
check("Long pieces are cut short in a cell.", "--piece 12 --lose 1,r2x2 --delay 3ms --speed 2.5")
check("</text><script>&\"'é👩‍🚀\t\n\x01", "--lose 1", shown="</text><script>&\"'é👩‍🚀␉↵␁")
for names in [*model.NAMES, "selective-repeat,Go-Back-N", "selective-repeat,stop-and-wait"]:
    check("Only some", f"--lose 2,r4 --timeout 1s --only {names}")
for seed in range(3):
    check("Random losses", f"--seed {seed} --loss 30")

# Short numbers, with the widest windows that they allow.
check("Alternate", "--bits 1 --only stop-and-wait --lose 2,r3 --timeout 150ms")
check("Meet me by the old oak.", "--bits 2 --window 3 --only go-back-N --lose 1,r3,r4,6")
check("abcdef", "--bits 2 --window 2 --seed 3 --loss 30")
check("ab", "--bits 16 --lose 1,r0")

# A repeat's time falls exactly between two units of the race, so its tick is half a unit off.
check("abcdefg", "--window 6 --lose r6x3,r1")

# Repeats leave at each stage of a lost parcel's way, and just as it gets to the middle.
for timeout in range(1, 11):
    check("abc", f"--delay 4us --timeout {timeout}us --seed {timeout} --loss 40")
