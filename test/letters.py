#!/usr/bin/env python3
"""Checks the receiver's text as Chromium draws it, since a font may join letters that the file keeps apart."""
import json
import os
import subprocess

import chromium


def open_lesson(tab, message, options):
    arguments = [*options.split(), "--", message]
    print(arguments)
    tab.open(subprocess.run([os.environ["PROGRAM"], *arguments], check=True, capture_output=True).stdout, 1440, 1200)


def check_reads(tab, lane, delivered):
    """A lane's text has just the pixels that it would if these letters were written there plainly."""
    lines = f"all('.delivered', all('.lane')[{lane}])"
    box = tab.run(f"{lines}[0].parentNode.previousElementSibling.getBoundingClientRect().toJSON()")
    drawn = tab.photograph(box)
    tab.run(f"""
        let rest = {json.dumps(delivered)}
        globalThis.swaps = {lines}.map(line => {{
            const plain = line.cloneNode()
            plain.textContent = rest.slice(0, line.textContent.length)
            rest = rest.slice(line.textContent.length)
            line.style.display = 'none'
            line.after(plain)
            return [line, plain]
        }})""")
    plain = tab.photograph(box)
    tab.run("for (const [line, plain] of swaps) { plain.remove(); line.removeAttribute('style') }")
    assert drawn == plain, f"lane {lane + 1} doesn't read {delivered}"


with chromium.tab() as tab:
    open_lesson(tab, "سلام", "--lose 3")
    for seconds, delivered in [(8.5, "سل"), (29, "سلام")]:
        tab.play_to(seconds)
        for lane in range(3):
            check_reads(tab, lane, delivered)
