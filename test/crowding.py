#!/usr/bin/env python3
"""Plays crowded lessons in Chromium, and checks that each number in flight can be read whole."""
import random

import chromium
import program
from player import Film

MESSAGE = "Meet me by the old oak."

# Each number in flight, and whether it's on its own parcel, and clear of the others and of all that's drawn over it.
NUMBERS = """
    const shown = all('.lane :is(rect, path, text)').filter(shape => shape.checkVisibility({visibilityProperty: true}))
    const shapes = shown.map(shape => {
        const rim = getComputedStyle(shape).stroke == 'none' ? 0 : 1.5
        return {shape, rim, parcel: shape.closest('.envelope, .receipt'), box: shape.getBoundingClientRect()}
    })
    const meets = (a, b, rim) =>
        a.left < b.right + rim && b.left - rim < a.right && a.top < b.bottom + rim && b.top - rim < a.bottom
    return shapes.flatMap(({shape, parcel, box}, order) => {
        if (shape != parcel?.querySelector('text')) return []
        const others = shapes.filter((other, at) => other.parcel != parcel && (other.parcel || at > order))
        const own = parcel.querySelector('rect').getBoundingClientRect()
        const fits = own.left < box.left && box.right < own.right
        return [[shape.textContent, fits && !others.some(other => meets(box, other.box, other.rim))]]
    })"""


def open_lesson(tab, message, options):
    svg = program.output(message, options)
    tab.open(svg)

    # Measure it at a pixel to a unit, since a tall one is shrunk to the window.
    tab.run("for (const side of ['width', 'height']) svg.setAttribute(side, svg.viewBox.baseVal[side])")
    return svg


def read_numbers(tab, moments):
    """Returns the numbers at these moments. It asks for them all at once, or Chromium would paint every frame."""
    script = f"svg.pauseAnimations(); {moments}.map(seconds => {{ svg.setCurrentTime(seconds); {NUMBERS} }})"
    readings = tab.run(script)
    for seconds, numbers in zip(moments, readings, strict=True):
        covered = [words for words, is_clear in numbers if not is_clear]
        assert not covered, f"at {seconds:.3f} s, these are covered: {covered}"
    return [words for numbers in readings for words, _ in numbers]


def check(tab, message, options, frames=slice(None)):
    """Between two key times all moves evenly, so two parcels are nearest at one end or the other."""
    film = Film(open_lesson(tab, message, options))
    shares = [start + share * (end - start) for start, end in film.intervals[frames] for share in (0.01, 0.99)]
    seen = set(read_numbers(tab, [share * film.seconds for share in shares]))
    assert seen
    return seen


with chromium.tab() as tab:
    crowded = "--piece 2 --window 8 --gap 10ms"
    open_lesson(tab, MESSAGE, f"{crowded} --only go-back-N")
    assert read_numbers(tab, [4.4]) == ["got 1", *(f"got 1–{number}" for number in range(2, 9))]
    open_lesson(tab, MESSAGE, f"{crowded} --only selective-repeat --bits 4")
    assert read_numbers(tab, [4.4]) == [f"got #{stamp}" for stamp in range(8)]
    open_lesson(tab, MESSAGE, "--lose 1 --gap 16ms --only go-back-N --bits 16")
    assert read_numbers(tab, [4.4]) == ["got #65535"] * 3

    # Gaps from a tenth of the delay up. At an odd number of microseconds, a lost parcel falls behind a little.
    for seed, delay in enumerate([3, 9, 10, 11, 19, 29, 1000, 1000, 1001, 100_000]):
        draw = random.Random(seed)
        gap = -(-delay * draw.choice([10, 10, 10, 13, 18, 22]) // 100)
        bits = ["", "--bits 16", "--bits 5"][seed % 3]
        only = ["go-back-N", "selective-repeat"][seed // 2 % 2]
        timing = f"--delay {delay}us --gap {gap}us --timeout {draw.randint(delay, 3 * delay)}us"
        check(tab, MESSAGE, f"--piece 2 --window {draw.randint(6, 12)} {timing} {bits} --only {only} --seed {seed}")

    # Rows of parcels take more room than one row of cells, and long numbers more than short ones.
    check(tab, "abcdefgh", "--window 8 --delay 9us --gap 1us --bits 16 --lose 1,r0@2,r0@5 --only go-back-N")
    long = "--piece 1 --window 20 --gap 10ms --only go-back-N"
    assert {"#1009", "got #1009"} <= check(tab, "a" * 1010, f"{long} --bits 16", slice(-40, None, 8))
    assert {"1010", "got 1–1010"} <= check(tab, "a" * 1010, long, slice(-40, None, 8))
