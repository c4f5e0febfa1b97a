#!/usr/bin/env python3
"""Renames the folder under a run of $PROGRAM, and then removes it, while another has its name."""
import os
import shutil
import subprocess
from pathlib import Path

from keys import ENTER, REFUSE
from terminal import Terminal

Path("city.survey").write_text('survey "S" text name "Name?" text city "City?"')


def files_in(folder):
    return {path.name: path.read_text() for path in Path(folder).iterdir()}


first = Terminal("run", "city.survey", "data")
first.press(f"nAnn{ENTER}", "Ann")
Path("data").rename("monday")
second = Terminal("run", "city.survey", "data")
second.press(f"nBo{ENTER}Oslo{ENTER}{ENTER}", "Finished")
left = files_in("data")

first.press(f"Rome{ENTER}{ENTER}e", "in the folder that was data")
assert "Rome" in files_in("monday")["records.jsonl"]
first.press("n", "interview 2")
assert "interview-2.json" in files_in("monday")
third = subprocess.run([os.environ["PROGRAM"], "run", "city.survey", "monday"], capture_output=True)
assert b"in use by another run" in third.stderr

shutil.rmtree("monday")
first.press(REFUSE, "Not recorded")
first.suspend()
first.quit()
second.quit()
assert files_in("data") == left
