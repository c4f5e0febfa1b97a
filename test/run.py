#!/usr/bin/env python3
"""Types a short interview into the built program, $PROGRAM, on a pseudo-terminal."""
import json

from keys import DELETE_ITEM, ENTER, PAGE_UP, TAB, UP
from terminal import Terminal

with open("cars.survey", "w") as file:
    file.write("""survey "Cars"
        yesno has_car "Do you have a car?"
        if has_car = yes {
          list cars "Which ones?"
          for car in cars { number year "When was the {car} built?" }
        }""")

terminal = Terminal("run", "cars.survey", "data")
terminal.press("", "There are none yet")
terminal.press(f"nyFiat{ENTER}Saab{ENTER}{ENTER}", "Fiat built?")
terminal.press(f"1999{ENTER}2011{ENTER}", "last question")
terminal.press(f"{PAGE_UP}n", "3 answers shelved.")
terminal.press(f"{UP}y", "brought back.")
terminal.press(f"{UP}{UP}{UP}{TAB}{DELETE_ITEM}", "Delete Fiat?")
terminal.press(f"y{ENTER}{ENTER}", "Finished")
terminal.press("e", "Exported 1 record")
terminal.quit()

with open("data/records.jsonl") as file:
    answers = json.load(file)["answers"]
assert [answer["value"] for answer in answers] == ["yes", ["Saab"], 2011], answers
assert answers[2]["about"] == [{"item": "Saab", "number": 1}], answers
