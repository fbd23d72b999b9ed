#!/usr/bin/env python3
"""Checks the receiver's text as Chromium draws it, since a font may join letters that the file keeps apart."""
import itertools
import json
import random

import chromium
import program
from player import Film

GREEN = "#d3f3dd"


def open_lesson(tab, message, options):
    svg = program.output(message, options)
    tab.open(svg, 1440, 1200)
    return Film(svg)


def check_reads(tab, lane, delivered):
    """A lane's text has just the pixels that it would if these parts were written there, with no others in the file.
    Each has its own span, since Chromium rounds a span's width, which can shift a gray edge."""
    lines = f"all('.delivered', all('.lane')[{lane}])"
    box = tab.run(f"{lines}[0].parentNode.previousElementSibling.getBoundingClientRect().toJSON()")
    drawn = tab.photograph(box)
    tab.run(f"""
        const parts = {json.dumps(delivered)}
        globalThis.swaps = {lines}.map(line => {{
            const plain = line.cloneNode()
            for (let room; parts.length && (room = line.textContent.length - plain.textContent.length); ) {{
                const part = parts.shift()
                plain.appendChild(document.createElementNS(svg.namespaceURI, 'tspan')).append(part.slice(0, room))
                if (part.length > room) parts.unshift(part.slice(room))
            }}
            line.style.display = 'none'
            line.after(plain)
            return [line, plain]
        }})""")
    plain = tab.photograph(box)
    tab.run("for (const [line, plain] of swaps) { plain.remove(); line.removeAttribute('style') }")
    assert drawn == plain, f"lane {lane + 1} doesn't read {''.join(delivered)}"


def check(tab, letters, piece, options):
    """From just after each delivery until just before the next, the text is that of the green cells."""
    pieces = ["".join(letters[at : at + piece]) for at in range(0, len(letters), piece)]
    film = open_lesson(tab, "".join(pieces), f"--piece {piece} {options}")

    def count_delivered(now):
        return [cell.fill for cell in film.at(now).of_kind("receiver")].count(GREEN)

    for count, group in itertools.groupby((sum(interval) / 2 for interval in film.intervals), count_delivered):
        moments = list(group)
        for now in (moments[0], moments[-1]):
            tab.play_to(now * film.seconds)
            check_reads(tab, 0, pieces[:count])


# Letters that join, merge or change places with their neighbors.
ALPHABETS = [
    ["ل", "ل", "ا", "أ", "س", "ه", "لَ", " "],
    ["ل", "آ", "پ", "ی", "۱", "ه\u200c"],
    ["ש", "ל", "ם", "(", ")", "1", "a", " "],
    ["ߒ", "ߞ", "ߏ", "ߟ"],
    ["f", "f", "i", "l", "e\u0301", "👩‍🚀", "=", ">"],
]

with chromium.tab() as tab:
    open_lesson(tab, "سلام", "--lose 3")
    for seconds, delivered in [(8.5, "سل"), (29, "سلام")]:
        tab.play_to(seconds)
        for lane in range(3):
            check_reads(tab, lane, [delivered])

    check(tab, "السلام عليكم", 2, "--only stop-and-wait")
    check(tab, "السلام عليكم " * 5, 9, "--only go-back-N --lose 2")
    for seed, alphabet in enumerate(ALPHABETS):
        piece = 1 + seed % 2
        check(tab, random.Random(seed).choices(alphabet, k=8 * piece), piece, f"--only selective-repeat --seed {seed}")
