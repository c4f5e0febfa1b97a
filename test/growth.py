#!/usr/bin/env python3
"""Times $PROGRAM's export of interviews with large questionnaires."""
import json
import os
import resource
import subprocess
import tempfile


def export_seconds(questions, interviews):
    """Returns the processor time, which a busy machine hardly changes."""
    folder = tempfile.mkdtemp(dir=".")
    saved = {
        "questionnaire": f'survey "Large" {questions}',
        "sheet": {"entries": [], "next_id": 0},
        "finished_at": "2027-01-06T09:30:00Z",
    }
    for number in range(1, interviews + 1):
        with open(f"{folder}/interview-{number}.json", "w") as file:
            json.dump(saved, file)

    before = resource.getrusage(resource.RUSAGE_CHILDREN)
    records = subprocess.check_output([os.environ["PROGRAM"], "export", folder])
    after = resource.getrusage(resource.RUSAGE_CHILDREN)
    assert len(records.splitlines()) == interviews
    return after.ru_utime + after.ru_stime - before.ru_utime - before.ru_stime


def choices(count, kind="choice"):
    places = "".join(f' c{n:05} "Place {n}"' for n in range(count))
    return f'{kind} place "Where?" {{{places} }}'


def conditions(count):
    places = " or ".join(f"place = c{n:05}" for n in range(count))
    return choices(count) + f' if {places} {{ text why "Why?" }}'


seconds = export_seconds(conditions(3000), 20)
assert seconds < 2, f"20 interviews that branch on 3,000 places took {seconds:.1f} s"

# Each part of a questionnaire has to take time in proportion to its size. So 100 small ones take
# about as long as 5 that are 20 times the size, and a square law would take 20 times as long.
SHAPES = {
    "choices": choices,
    "conditions": conditions,
    "branches": lambda count: choices(count) + " if place = c00000 { }" * count,
    "outcomes": lambda count: choices(count) + " if place is refused { }" * count,
    "quotations": lambda count: choices(count) + ' text why "' + "{place}" * count + '"',
    "questions": lambda count: "".join(f' text q{n} "Why?"' for n in range(count)),
    "sections": lambda count: 'list cars "Which?"' + " for car in cars { }" * count,
    "multis": lambda count: choices(count, "multi")
    + " for one in place { if one = c00000 or place has c00001 { } }" * count,
    "offers": lambda count: choices(count, "multi")
    + "".join(f' choice q{n} "Which?" from place if q{n} = c00000 {{ }}' for n in range(count)),
}
slow = []
for name, shape in SHAPES.items():
    small, large = export_seconds(shape(400), 100), export_seconds(shape(8000), 5)
    print(f"{name}: {small:.2f} s, and {large:.2f} s")
    if large > 4 * small + 0.1:
        slow.append(name)
assert not slow, f"these take far longer as they grow: {slow}"
