"""Fills in a large interview in data/, and times $PROGRAM on it."""
import json
import os
import subprocess
import time
from contextlib import contextmanager
from pathlib import Path


@contextmanager
def saved_entries():
    """Lends the first interview's entries to be changed, since typing them would take too long."""
    path = Path("data/interview-1.json")
    saved = json.loads(path.read_text())
    yield saved["sheet"]["entries"]
    path.write_text(json.dumps(saved))


@contextmanager
def timed(job):
    started = time.monotonic()
    yield
    print(f"{job}: {time.monotonic() - started:.2f} s")


def exported_answers():
    """Returns the list of answers in each record."""
    with timed("export"):
        records = subprocess.check_output([os.environ["PROGRAM"], "export", "data"])
    return [json.loads(line)["answers"] for line in records.splitlines()]
