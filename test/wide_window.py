#!/usr/bin/env python3
"""Checks that lessons with very wide windows are answered or refused within 1.5 GB. They're apart from memory.py's
only so that the two scripts can run side by side, and neither takes a minute."""
import hashlib

from gauge import answer_or_refuse, words

# Each of 200,000 captions says that 1,999 pieces were confirmed.
output = answer_or_refuse(words(2000), "--piece 1 --window 2000 --lose 1x200000 --only selective-repeat --text")
assert hashlib.sha256(output.read_bytes()).hexdigest().startswith("dfc52922dc91690e")

# Here the captions list thousands of separate pieces each, and come to 1.1 GB.
message, options = words(30_000), "--piece 1 --window 32768 --gap 1us --seed 1 --only selective-repeat"
assert not answer_or_refuse(message, f"{options} --text")
assert not answer_or_refuse(message, options)
assert answer_or_refuse(message, f"{options} --ladder --text --until 1us").read_text().count("leaves") == 2
