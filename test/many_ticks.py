#!/usr/bin/env python3
"""Corrects a multi of 3,000 ticked choices in $PROGRAM, with a kill in between, and exports it."""
from big_interview import exported_answers, saved_entries, timed
from keys import BACK_TAB, ENTER, PAGE_UP
from terminal import Terminal

CODES = [f"c{n}" for n in range(1, 3001)]

with open("many.survey", "w") as file:
    file.write('survey "Many" multi places "Where?" { none "Nowhere" (exclusive)\n')
    file.writelines(f'{code} "Place {code}"\n' for code in CODES)
    file.write('} for place in places { number days "Days in {place}?"\n')
    file.write('if place = c1 and not places has c3000 { text why "Why?" } }')

terminal = Terminal("run", "many.survey", "data")
terminal.press(f"n{BACK_TAB} {ENTER}", "Days in Place c3000?")
terminal.suspend()
terminal.quit()

with saved_entries() as entries:
    [[slot, ticks]] = entries
    ticks["reply"]["answered"]["ticked"] = CODES
    for days, code in enumerate(CODES):
        reply = {"answered": {"number": days}}
        entries.append([{**slot, "question": "days", "about": [code]}, {"reply": reply}])

TO_TOP = PAGE_UP * 301
with timed("two corrections and 600 moves"):
    terminal = Terminal("run", "many.survey", "data")
    terminal.press(f"{ENTER}{TO_TOP}23{ENTER}", "2 answers shelved.")
    terminal.program.kill()
    terminal.program.wait()

    terminal = Terminal("run", "many.survey", "data")
    terminal.press(f"{ENTER}{TO_TOP}32{ENTER}", "2 answers brought back.")
    terminal.press(ENTER, "Finished")
    terminal.quit()

[answers] = exported_answers()
assert answers[0]["value"] == CODES
assert [(answer["about"], answer["value"]) for answer in answers[1::2]] == [
    ([{"item": code, "number": days + 2}], days) for days, code in enumerate(CODES)
]
