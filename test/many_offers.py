#!/usr/bin/env python3
"""Unticks the answer to 3,000 choices, which each offer 3,000 ticks, in $PROGRAM, and exports them."""
import json
import os
import subprocess
import time

from terminal import Terminal

CODES = [f"c{n}" for n in range(1, 3001)]
PLACES = "".join(f' {code} "Place {code}"' for code in CODES)
SURVEY = f"""survey "Many" multi places "Where?" {{{PLACES} }}
for place in places {{ choice next "Where after {{place}}?" from places }}"""


def exported():
    started = time.monotonic()
    record = json.loads(subprocess.check_output([os.environ["PROGRAM"], "export", "data"]))
    print(f"export: {time.monotonic() - started:.2f} s")
    return [answer.get("value", answer["status"]) for answer in record["answers"]]


with open("many.survey", "w") as file:
    file.write(SURVEY)

terminal = Terminal("run", "many.survey", "data")
terminal.press("n\x1b[Z \r1", "That was the last question.")
terminal.suspend()
terminal.quit()

# Typing them all would take too long, so the answers are put straight in the file. Each is the last
# choice, which takes longest to find.
with open("data/interview-1.json") as file:
    saved = json.load(file)
[ticks, [slot, reply]] = saved["sheet"]["entries"]
ticks[1]["reply"]["answered"]["ticked"] = CODES
saved["sheet"]["entries"] = [ticks] + [[{**slot, "about": [code]}, reply] for code in CODES]
with open("data/interview-1.json", "w") as file:
    json.dump(saved, file)

TOGGLE_LAST = "\r" + "\x1b[5~" * 301 + "\x1b[Z \r"
started = time.monotonic()
terminal = Terminal("run", "many.survey", "data")
terminal.press(TOGGLE_LAST, "3,000 answers shelved.")
terminal.press("place\r", "Several choices match that.")
terminal.press(" c3000\r", "No choice matches that.")
terminal.press("\x15place c2998\r\x1b[A", "2991 to 2998 of 2999")
terminal.press("\x1b[Z\r\x06\ry", "Finished")
print(f"a correction and 300 moves: {time.monotonic() - started:.2f} s")
assert exported() == [CODES[:-1], "c2999"] + ["unanswered"] * 2998

terminal.press(TOGGLE_LAST, "2,999 answers brought back.")
terminal.press("\r", "Finished")
terminal.quit()
assert exported() == [CODES, "c2999"] + ["c3000"] * 2999
