#!/usr/bin/env python3
"""Runs $PROGRAM on an interview of 6,000 questions, and then exports 50 copies of it."""
import json
import os
import shutil
import subprocess
import time

from terminal import Terminal

PLAIN, REPEATED, ITEMS, COPIES = 1000, 50, 100, 50

with open("large.survey", "w") as file:
    file.write('survey "Large" yesno gate "Anything to list?" if gate = yes {\n')
    file.write('list things "What?" for thing in things {\n')
    file.writelines(f'yesno r{n} "Is {{thing}} number {n}?"\n' for n in range(REPEATED))
    file.write("} }\n")
    file.writelines(f'yesno p{n} "Plain question {n}?"\n' for n in range(PLAIN))

terminal = Terminal("run", "large.survey", "data")
terminal.press("ny" + "".join(f"thing {n}\r" for n in range(ITEMS)) + "\r", "Is thing 0 number 0?")
terminal.suspend()
terminal.quit()

# Typing them all would take too long, so the other answers are put straight in the file.
with open("data/interview-1.json") as file:
    saved = json.load(file)
slots = [{"question": f"r{n}", "items": [item]} for item in range(ITEMS) for n in range(REPEATED)]
slots += [{"question": f"p{n}", "items": []} for n in range(PLAIN)]
saved["sheet"]["entries"] += [[slot, {"reply": {"answered": {"choice": "no"}}}] for slot in slots]
with open("data/interview-1.json", "w") as file:
    json.dump(saved, file)

terminal = Terminal("run", "large.survey", "data")
terminal.press("\r" + "\x1b[5~" * 601, "gate")
started = time.monotonic()
terminal.press("n", "5,001 answers shelved.")
terminal.press("\x1b[5~" * 101 + "y", "5,001 answers brought back.")
terminal.press("\r", "Finished")
print(f"two corrections and 100 moves: {time.monotonic() - started:.2f} s")
terminal.quit()

for number in range(2, COPIES + 1):
    shutil.copy("data/interview-1.json", f"data/interview-{number}.json")
started = time.monotonic()
lines = subprocess.check_output([os.environ["PROGRAM"], "export", "data"]).splitlines()
print(f"export: {time.monotonic() - started:.2f} s")
assert len(lines) == COPIES
answers = json.loads(lines[-1])["answers"]
assert len(answers) == 2 + ITEMS * REPEATED + PLAIN
assert all(answer["status"] == "answered" for answer in answers)
