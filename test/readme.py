#!/usr/bin/env python3
"""Runs the example in README.md, and checks that it prints what's shown there."""
import pathlib
import re
import subprocess

from harness import PROGRAM

README = (pathlib.Path(__file__).parent.parent / "README.md").read_text()


def blocks(language):
    return re.findall(rf"```{language}\n(.*?)```", README, re.DOTALL)


def steady_words(text):
    """Returns each line's words, without the session numbers, delays and dates, which vary."""
    varying = r"^ *\d+(?= .* eligible )|(?<=session )\d+|\b\d+s\b|\d{4}-\d\d-\d\d"
    return [re.sub(varying, "_", line).split() for line in text.splitlines()]


pathlib.Path("out").mkdir()
pathlib.Path("out/pileup").symlink_to(PROGRAM)
[example] = blocks("sh")
ran = subprocess.run(["sh", "-ec", example], capture_output=True, text=True, timeout=60)
assert ran.returncode == 0, ran

[status, log, digest] = blocks("text")
assert steady_words(ran.stdout) == steady_words(status + digest), ran.stdout

[before, after] = ran.stderr.split("ERROR:  canceling statement due to user request\n")
assert steady_words(before + after) == steady_words(log), ran.stderr
