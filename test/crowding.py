#!/usr/bin/env python3
"""Plays crowded lessons in Chromium, and checks that each number in flight can be read whole."""
import os
import subprocess

import chromium

MESSAGE = "Meet me by the old oak."

# Each number in flight, and whether it's clear of other parcels in flight and of all that's drawn over it.
NUMBERS = """
    const shown = all('.lane :is(rect, path, text)').filter(shape => shape.checkVisibility({visibilityProperty: true}))
    const shapes = shown.map(shape => {
        const rim = getComputedStyle(shape).stroke == 'none' ? 0 : 1.5
        return {shape, rim, parcel: shape.closest('.envelope, .receipt'), box: shape.getBoundingClientRect()}
    })
    const meets = (a, b, rim) =>
        a.left < b.right + rim && b.left - rim < a.right && a.top < b.bottom + rim && b.top - rim < a.bottom
    shapes.flatMap(({shape, parcel, box}, order) => {
        if (shape != parcel?.querySelector('text')) return []
        const others = shapes.filter((other, at) => other.parcel != parcel && (other.parcel || at > order))
        return [[shape.textContent, !others.some(other => meets(box, other.box, other.rim))]]
    })"""


def open_lesson(tab, message, options):
    arguments = [*options.split(), "--", message]
    print(options)
    svg = subprocess.run([os.environ["PROGRAM"], *arguments], check=True, capture_output=True).stdout
    tab.open(svg)
    return svg


def read_numbers(tab, seconds):
    tab.play_to(seconds)
    numbers = tab.run(NUMBERS)
    covered = [words for words, is_clear in numbers if not is_clear]
    assert not covered, f"at {seconds:.3f} s, these are covered: {covered}"
    return [words for words, _ in numbers]


with chromium.tab() as tab:
    crowded = "--piece 2 --window 8 --gap 10ms"
    open_lesson(tab, MESSAGE, f"{crowded} --only go-back-N")
    assert read_numbers(tab, 4.4) == ["got 1", *(f"got 1–{number}" for number in range(2, 9))]
    open_lesson(tab, MESSAGE, f"{crowded} --only selective-repeat --bits 4")
    assert read_numbers(tab, 4.4) == [f"got #{stamp}" for stamp in range(8)]
    open_lesson(tab, MESSAGE, "--lose 1 --gap 16ms --only go-back-N --bits 16")
    assert read_numbers(tab, 4.4) == ["got #65535"] * 3
