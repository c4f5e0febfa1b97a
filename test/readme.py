#!/usr/bin/env python3
"""Runs README.md's first interview in $PROGRAM, just as it's shown there."""
import os
import re
import subprocess
from pathlib import Path

from keys import ENTER, UP
from terminal import Terminal

NAMED_KEYS = {"Enter": ENTER, "Up": UP}


def without_time(record):
    return re.sub(r'"finished":"[^"]+"', "", record)


readme = (Path(__file__).parent.parent / "README.md").read_text(encoding="utf-8")
example = readme.split("## A first interview")[1].split("\n## ")[0]
questionnaire, *_, record = re.findall(r"(?:^    .*\n)+", example, re.MULTILINE)
Path("cars.survey").write_text(questionnaire)

# Each row of a table has some keys, and ends by quoting the screen.
terminal = Terminal("run", "cars.survey", "data")
for keys, expected in re.findall(r'^\| (.+) \| .*"(.+)" \|$', example, re.MULTILINE):
    typed = "".join(NAMED_KEYS.get(key, key.strip("`")) for key in keys.split(", "))
    terminal.press(typed, expected)
terminal.quit()

printed = subprocess.check_output([os.environ["PROGRAM"], "export", "data"], text=True)
shown = "".join(line.strip() for line in record.splitlines()) + "\n"
assert without_time(printed) == without_time(shown), printed
