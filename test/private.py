#!/usr/bin/env python3
"""Checks that all that $PROGRAM creates is private, and that what exists keeps its permissions."""
import os
import stat
from pathlib import Path

from keys import ENTER, UP
from terminal import Terminal

Path("name.survey").write_text('survey "Names" text name "Your name?"')


def modes(top):
    return {path: stat.S_IMODE(path.stat().st_mode) for path in [top, *top.rglob("*")]}


def run(folder, keys, expected):
    terminal = Terminal("run", "name.survey", folder)
    terminal.press(keys, expected)
    terminal.quit()


for umask in [0o022, 0o000]:
    os.umask(umask)
    top = Path(f"umask-{umask:o}")
    folder = top / "data"
    run(folder, f"nAnn{ENTER}{ENTER}e", "Exported 1 record")
    created = modes(top)
    assert folder / "interview-1.json" in created and folder / "records.jsonl" in created
    for path, mode in created.items():
        assert mode == (0o700 if path.is_dir() else 0o600), f"{path} has mode {mode:o}"

    # A team shares it all. Then every file is saved again, and a second interview is added.
    for path in created:
        path.chmod(0o750 if path.is_dir() else 0o640)
    shared = modes(top)
    run(folder, f"{ENTER}{UP}Anna{ENTER}{ENTER}nBo{ENTER}{ENTER}e", "Exported 2 records")
    assert "Anna" in (folder / "records.jsonl").read_text()
    assert modes(top) == {**shared, folder / "interview-2.json": 0o600}, modes(top)
