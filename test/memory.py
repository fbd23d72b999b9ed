#!/usr/bin/env python3
"""Checks that the largest lessons are answered or refused within 1.5 GB."""
import hashlib
import os
import pathlib
import subprocess
import time

MOST_MEMORY = 1_500_000_000
MOST_OUTPUT = 250_000_000


def words(count):
    return ("lorem ipsum " * count)[:count]


def run(message, options):
    """Returns the exit code, the output and standard error. A run that takes too much memory is stopped."""
    print(len(message), options, end=": ", flush=True)
    with open("output", "wb") as output, open("error", "wb") as error:
        child = subprocess.Popen([os.environ["PROGRAM"], *options.split(), "--", message], stdout=output, stderr=error)
    while not (ended := os.wait4(child.pid, os.WNOHANG))[0]:
        resident_pages = int(pathlib.Path(f"/proc/{child.pid}/statm").read_text().split()[1])
        if resident_pages * os.sysconf("SC_PAGE_SIZE") > MOST_MEMORY:
            child.kill()
            raise AssertionError("it took over 1.5 GB")
        time.sleep(0.02)

    _, status, usage = ended
    print(usage.ru_maxrss * 1024 // 1_000_000, "MB")
    assert usage.ru_maxrss * 1024 <= MOST_MEMORY, "it took over 1.5 GB"
    return os.waitstatus_to_exitcode(status), pathlib.Path("output"), pathlib.Path("error").read_text()


def answer_or_refuse(message, options):
    """Returns the output's file, or None if it's refused."""
    code, output, error = run(message, options)
    if code == 0:
        assert 0 < output.stat().st_size <= MOST_OUTPUT
        return output

    form = "text" if "--text" in options else "picture"
    assert code == 2 and output.stat().st_size == 0 and f"the {form} would be over 250 MB" in error, error


# Each of 200,000 captions says that 1,999 pieces were confirmed.
output = answer_or_refuse(words(2000), "--piece 1 --window 2000 --lose 1x200000 --only selective-repeat --text")
assert hashlib.sha256(output.read_bytes()).hexdigest().startswith("dfc52922dc91690e")

# Here the captions list thousands of separate pieces each, and come to 1.1 GB.
message, options = words(30_000), "--piece 1 --window 32768 --gap 1us --seed 1 --only selective-repeat"
assert not answer_or_refuse(message, f"{options} --text")
assert not answer_or_refuse(message, options)
assert answer_or_refuse(message, f"{options} --ladder --text --until 1us").read_text().count("leaves") == 2

# Each thing that can grow with a lesson, near a limit, in every form. A cut can be small when the whole is vast.
LESSONS = [
    (words(125_000), "--piece 1 --window 1 --timeout 70ms"),  # pieces and repeats, under every strategy
    (words(55_000), "--piece 1 --only go-back-N"),  # pieces
    ("a", "--lose 1x120000 --only stop-and-wait"),  # captions
    ("a", "--lose 1x250000 --timeout 450ms --window 9 --gap 1us"),  # ticks on the scale
    ("a", "--delay 2200ms --timeout 1ms --gap 1ms --only go-back-N"),  # parcels in flight during each pause
    (words(16_000), "--piece 1 --window 16000 --gap 1us --seed 1 --only selective-repeat"),  # pieces in each caption
    ("e" + "\u0301" * 60_000, "--lose 1x2000"),  # bytes on each envelope
]

for message, options in LESSONS:
    for form in ["", "--ladder", "--ladder --until 1s"]:
        for text in ["", "--text"]:
            answer_or_refuse(message, f"{options} {form} {text}")
