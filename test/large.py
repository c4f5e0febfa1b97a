#!/usr/bin/env python3
"""Runs $PROGRAM on an interview of 6,000 questions, and then exports 50 copies of it."""
import shutil

from big_interview import exported_answers, saved_entries, timed
from keys import ENTER, PAGE_UP
from terminal import Terminal

PLAIN, REPEATED, ITEMS, COPIES = 1000, 50, 100, 50

with open("large.survey", "w") as file:
    file.write('survey "Large" yesno gate "Anything to list?" if gate = yes {\n')
    file.write('list things "What?" for thing in things {\n')
    file.writelines(f'yesno r{n} "Is {{thing}} number {n}?"\n' for n in range(REPEATED))
    file.write("} }\n")
    file.writelines(f'yesno p{n} "Plain question {n}?"\n' for n in range(PLAIN))

terminal = Terminal("run", "large.survey", "data")
things = "".join(f"thing {n}{ENTER}" for n in range(ITEMS))
terminal.press(f"ny{things}{ENTER}", "Is thing 0 number 0?")
terminal.suspend()
terminal.quit()

slots = [{"question": f"r{n}", "items": [item]} for item in range(ITEMS) for n in range(REPEATED)]
slots += [{"question": f"p{n}", "items": []} for n in range(PLAIN)]
with saved_entries() as entries:
    entries.extend([slot, {"reply": {"answered": {"choice": "no"}}}] for slot in slots)

terminal = Terminal("run", "large.survey", "data")
terminal.press(ENTER + PAGE_UP * 601, "gate")
with timed("two corrections and 100 moves"):
    terminal.press("n", "5,001 answers shelved.")
    terminal.press(PAGE_UP * 101 + "y", "5,001 answers brought back.")
    terminal.press(ENTER, "Finished")
terminal.quit()

for number in range(2, COPIES + 1):
    shutil.copy("data/interview-1.json", f"data/interview-{number}.json")
exported = exported_answers()
assert len(exported) == COPIES
answers = exported[-1]
assert len(answers) == 2 + ITEMS * REPEATED + PLAIN
assert all(answer["status"] == "answered" for answer in answers)
