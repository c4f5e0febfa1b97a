#!/usr/bin/env python3
"""Corrects a multi of 3,000 ticked choices in $PROGRAM, with a kill in between, and exports it."""
import json
import os
import subprocess
import time

from terminal import Terminal

CODES = [f"c{n}" for n in range(1, 3001)]

with open("many.survey", "w") as file:
    file.write('survey "Many" multi places "Where?" { none "Nowhere" (exclusive)\n')
    file.writelines(f'{code} "Place {code}"\n' for code in CODES)
    file.write('} for place in places { number days "Days in {place}?"\n')
    file.write('if place = c1 and not places has c3000 { text why "Why?" } }')

terminal = Terminal("run", "many.survey", "data")
terminal.press("n\x1b[Z \r", "Days in Place c3000?")
terminal.suspend()
terminal.quit()

# Typing them all would take too long, so the answers are put straight in the file.
with open("data/interview-1.json") as file:
    saved = json.load(file)
entries = saved["sheet"]["entries"]
[[slot, entry]] = entries
entry["reply"]["answered"]["ticked"] = CODES
for days, code in enumerate(CODES):
    reply = {"answered": {"number": days}}
    entries.append([{**slot, "question": "days", "about": [code]}, {"reply": reply}])
with open("data/interview-1.json", "w") as file:
    json.dump(saved, file)

TO_TOP = "\x1b[5~" * 301
started = time.monotonic()
terminal = Terminal("run", "many.survey", "data")
terminal.press("\r" + TO_TOP + "23\r", "2 answers shelved.")
terminal.program.kill()
terminal.program.wait()

terminal = Terminal("run", "many.survey", "data")
terminal.press("\r" + TO_TOP + "32\r", "2 answers brought back.")
terminal.press("\r", "Finished")
terminal.quit()
print(f"two corrections and 600 moves: {time.monotonic() - started:.2f} s")

started = time.monotonic()
record = json.loads(subprocess.check_output([os.environ["PROGRAM"], "export", "data"]))
print(f"export: {time.monotonic() - started:.2f} s")
assert record["answers"][0]["value"] == CODES
assert [(answer["about"], answer["value"]) for answer in record["answers"][1::2]] == [
    ([{"item": code, "number": days + 2}], days) for days, code in enumerate(CODES)
]
