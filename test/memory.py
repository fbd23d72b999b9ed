#!/usr/bin/env python3
"""Checks that the largest lessons are answered or refused within 1.5 GB."""
import hashlib
import os
import pathlib
import subprocess
import time

MOST_MEMORY = 1_500_000_000
MOST_OUTPUT = 250_000_000


def words(count):
    return ("lorem ipsum " * count)[:count]


def run(message, options):
    """Returns the exit code, the output and standard error. A run that takes too much memory is stopped."""
    print(len(message), options, end=": ", flush=True)
    with open("output", "wb") as output, open("error", "wb") as error:
        child = subprocess.Popen([os.environ["PROGRAM"], *options.split(), "--", message], stdout=output, stderr=error)
    while not (ended := os.wait4(child.pid, os.WNOHANG))[0]:
        resident_pages = int(pathlib.Path(f"/proc/{child.pid}/statm").read_text().split()[1])
        if resident_pages * os.sysconf("SC_PAGE_SIZE") > MOST_MEMORY:
            child.kill()
            raise AssertionError("it took over 1.5 GB")
        time.sleep(0.02)

    _, status, usage = ended
    print(usage.ru_maxrss * 1024 // 1_000_000, "MB")
    assert usage.ru_maxrss * 1024 <= MOST_MEMORY, "it took over 1.5 GB"
    return os.waitstatus_to_exitcode(status), pathlib.Path("output"), pathlib.Path("error").read_text()


def answer(message, options):
    code, output, error = run(message, options)
    assert code == 0 and 0 < output.stat().st_size <= MOST_OUTPUT, error
    return output


def refuse(message, options):
    code, output, error = run(message, options)
    form = "text" if "--text" in options else "picture"
    assert code == 2 and output.stat().st_size == 0 and f"the {form} would be over 250 MB" in error, error


# Each of 200,000 captions says that 1,999 pieces were confirmed.
output = answer(words(2000), "--piece 1 --window 2000 --lose 1x200000 --only selective-repeat --text")
assert hashlib.sha256(output.read_bytes()).hexdigest().startswith("dfc52922dc91690e")

# Here the captions list thousands of separate pieces each, and come to 1.1 GB.
scattered = words(30_000), "--piece 1 --window 32768 --gap 1us --seed 1 --only selective-repeat"
refuse(scattered[0], f"{scattered[1]} --text")
refuse(*scattered)
assert answer(scattered[0], f"{scattered[1]} --ladder --text --until 1us").read_text().count("leaves") == 2
