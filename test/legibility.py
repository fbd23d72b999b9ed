#!/usr/bin/env python3
"""Opens ladders in Chromium, and checks that they can be read there."""
import base64
import random
import re

import chromium
import program

MESSAGE = "Meet me by the old oak."


def ladder(message, options):
    return program.output(message, f"{options} --ladder")


def check_type(tab):
    sizes = tab.run("all('text').map(text => parseFloat(getComputedStyle(text).fontSize) * text.getScreenCTM().d)")
    assert min(sizes) >= 10, f"its type is {min(sizes):.1f} pixels"


def check_reach(tab):
    """Scrolling brings each corner of the page into the window. Returns the page's place and size."""
    page = "svg.querySelector(':scope > rect').getBoundingClientRect().toJSON()"
    first, last = tab.run(page), tab.run(f"scrollTo(1e9, 1e9); {page}")
    width, height = tab.run("[visualViewport.width, visualViewport.height]")
    assert first["left"] > -1 and first["top"] > -1 and last["right"] < width + 1 and last["bottom"] < height + 1
    return first


def check(tab, message, options):
    """In any window it can all be read, and a cut opens just where the whole does."""
    whole, cut = ladder(message, options), ladder(message, f"{options} --until 150ms")
    for window in [(1920, 1080), (500, 400), (1080, 3840)]:
        places = []
        for svg in (whole, cut):
            tab.open(svg, *window)
            check_type(tab)
            places.append(check_reach(tab))
        assert places[0] == places[1]


def count_pages(tab, width, height):
    pdf = base64.b64decode(tab.call("Page.printToPDF", paperWidth=width, paperHeight=height)["data"])
    return len(re.findall(rb"/Type /Page\b", pdf))


with chromium.tab() as tab:
    # README.md's first ladder prints as one page, on A4 and on Letter.
    tab.open(ladder(MESSAGE, "--lose 2,r5,7"))
    assert count_pages(tab, 8.27, 11.69) == count_pages(tab, 8.5, 11) == 1

    tab.open(ladder(MESSAGE, "--piece 2 --window 8 --gap 10ms --lose 2,r5,7"))
    check_type(tab)

    check(tab, "x", "--only go-back-N")
    check(tab, MESSAGE, "--lose 2,r5,7")
    check(tab, MESSAGE * 2, "--piece 1 --window 46 --gap 1us")
    for seed in range(4):
        draw = random.Random(seed)
        sizes = f"--piece {draw.randint(1, 4)} --window {draw.randint(1, 20)} --gap {draw.randint(1, 60)}ms"
        check(tab, MESSAGE, f"{sizes} --seed {seed}")
