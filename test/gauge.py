"""Runs the built program, and holds it to the limits on memory and output."""
import os
import pathlib
import subprocess
import time

import program

MOST_MEMORY = 1_500_000_000
MOST_OUTPUT = 250_000_000


def words(count):
    return ("lorem ipsum " * count)[:count]


def run(message, options):
    """Returns the exit code, the output and standard error. A run that takes too much memory is stopped."""
    print(len(message), options, end=": ", flush=True)
    with open("output", "wb") as output, open("error", "wb") as error:
        child = subprocess.Popen(program.command(message, options), stdout=output, stderr=error)
    while not (ended := os.wait4(child.pid, os.WNOHANG))[0]:
        resident_pages = int(pathlib.Path(f"/proc/{child.pid}/statm").read_text().split()[1])
        if resident_pages * os.sysconf("SC_PAGE_SIZE") > MOST_MEMORY:
            child.kill()
            raise AssertionError("it took over 1.5 GB")
        time.sleep(0.02)

    _, status, usage = ended
    print(usage.ru_maxrss * 1024 // 1_000_000, "MB")
    assert usage.ru_maxrss * 1024 <= MOST_MEMORY, "it took over 1.5 GB"
    return os.waitstatus_to_exitcode(status), pathlib.Path("output"), pathlib.Path("error").read_text()


def answer_or_refuse(message, options):
    """Returns the output's file, or None if it's refused."""
    code, output, error = run(message, options)
    if code == 0:
        assert 0 < output.stat().st_size <= MOST_OUTPUT
        return output

    form = "text" if "--text" in options else "picture"
    assert code == 2 and output.stat().st_size == 0 and f"the {form} would be over 250 MB" in error, error
