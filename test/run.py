#!/usr/bin/env python3
"""Types a short interview into the built program, $PROGRAM, on a pseudo-terminal."""
import json

from terminal import Terminal

with open("cars.survey", "w") as file:
    file.write("""survey "Cars"
        yesno has_car "Do you have a car?"
        if has_car = yes {
          list cars "Which ones?"
          for car in cars { number year "When was the {car} built?" }
        }""")

terminal = Terminal("run", "cars.survey", "data")
terminal.press("", "There are none yet")
terminal.press("nyFiat\rSaab\r\r", "Fiat built?")
terminal.press("1999\r2011\r", "last question")
terminal.press("\x1b[5~n", "3 answers shelved.")
terminal.press("\x1b[Ay", "brought back.")
terminal.press("\x1b[A\x1b[A\x1b[A\t\x04", "Delete Fiat?")
terminal.press("y\r\r", "Finished")
terminal.press("e", "Exported 1 record")
terminal.quit()

with open("data/records.jsonl") as file:
    answers = json.load(file)["answers"]
assert [answer["value"] for answer in answers] == ["yes", ["Saab"], 2011], answers
assert answers[2]["about"] == [{"item": "Saab", "number": 1}], answers
