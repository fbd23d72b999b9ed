#!/usr/bin/env python3
"""Opens ladders in Chromium, and checks that they can be read there."""
import base64
import os
import re
import subprocess

import chromium

MESSAGE = "Meet me by the old oak."


def ladder(message, options):
    arguments = [*options.split(), "--ladder", "--", message]
    print(arguments)
    return subprocess.run([os.environ["PROGRAM"], *arguments], check=True, capture_output=True).stdout


def check_type(tab):
    sizes = tab.run("all('text').map(text => parseFloat(getComputedStyle(text).fontSize) * text.getScreenCTM().d)")
    assert min(sizes) >= 10, f"its type is {min(sizes):.1f} pixels"


def count_pages(tab, width, height):
    pdf = base64.b64decode(tab.call("Page.printToPDF", paperWidth=width, paperHeight=height)["data"])
    return len(re.findall(rb"/Type /Page\b", pdf))


with chromium.tab() as tab:
    # README.md's first ladder prints as one page, on A4 and on Letter.
    tab.open(ladder(MESSAGE, "--lose 2,r5,7"))
    assert count_pages(tab, 8.27, 11.69) == count_pages(tab, 8.5, 11) == 1

    tab.open(ladder(MESSAGE, "--piece 2 --window 8 --gap 10ms --lose 2,r5,7"))
    check_type(tab)
