"""Runs the built program on a message, with options that have spaces between them."""
import os
import subprocess


def command(message, options):
    return [os.environ["PROGRAM"], *options.split(), "--", message]


def run(message, options):
    """Returns the output and standard error of a run that has to succeed. If a check fails, the log ends with it."""
    print(repr(message), options)
    done = subprocess.run(command(message, options), check=True, capture_output=True)
    return done.stdout.decode(), done.stderr.decode()


def output(message, options):
    return run(message, options)[0]
