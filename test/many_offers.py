#!/usr/bin/env python3
"""Unticks the answer to 3,000 choices, which each offer 3,000 ticks, in $PROGRAM, and exports them."""
from big_interview import exported_answers, saved_entries, timed
from keys import BACK_TAB, ENTER, ERASE_LINE, PAGE_UP, TO_FINISH, UP
from terminal import Terminal

CODES = [f"c{n}" for n in range(1, 3001)]
PLACES = "".join(f' {code} "Place {code}"' for code in CODES)
SURVEY = f"""survey "Many" multi places "Where?" {{{PLACES} }}
for place in places {{ choice next "Where after {{place}}?" from places }}"""


def exported():
    [answers] = exported_answers()
    return [answer.get("value", answer["status"]) for answer in answers]


with open("many.survey", "w") as file:
    file.write(SURVEY)

terminal = Terminal("run", "many.survey", "data")
terminal.press(f"n{BACK_TAB} {ENTER}1", "That was the last question.")
terminal.suspend()
terminal.quit()

# Each answer is the last choice, which takes longest to find.
with saved_entries() as entries:
    [[_, ticks], [slot, reply]] = entries
    ticks["reply"]["answered"]["ticked"] = CODES
    entries[1:] = [[{**slot, "about": [code]}, reply] for code in CODES]

TOGGLE_LAST = f"{ENTER}{PAGE_UP * 301}{BACK_TAB} {ENTER}"
with timed("a correction and 300 moves"):
    terminal = Terminal("run", "many.survey", "data")
    terminal.press(TOGGLE_LAST, "3,000 answers shelved.")
    terminal.press(f"place{ENTER}", "Several choices match that.")
    terminal.press(f" c3000{ENTER}", "No choice matches that.")
    terminal.press(f"{ERASE_LINE}place c2998{ENTER}{UP}", "2991 to 2998 of 2999")
    terminal.press(f"{BACK_TAB}{ENTER}{TO_FINISH}{ENTER}y", "Finished")
assert exported() == [CODES[:-1], "c2999"] + ["unanswered"] * 2998

terminal.press(TOGGLE_LAST, "2,999 answers brought back.")
terminal.press(ENTER, "Finished")
terminal.quit()
assert exported() == [CODES, "c2999"] + ["c3000"] * 2999
