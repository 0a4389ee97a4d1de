#!/usr/bin/env python3
"""Has the built program save through links. Only it has the limits of package.stet."""
import os
import tempfile
from pathlib import Path

from pty_program import Program

TOP = Path.cwd()


def enter_new_folder():
    """Makes a working folder with a script and links, and returns a folder that's outside it."""
    top = Path(tempfile.mkdtemp(dir=TOP))
    for name in ["work", "outside"]:
        (top / name).mkdir()
    os.chdir(top / "work")
    Path("script.txt").write_text("0 Good\n0 evening\n")
    Path("reports").symlink_to(top / "outside")
    return top / "outside"


def caption_and_save(program):
    program.press("\x10Good evening \x10\x18\x13\x11")
    program.wait_for("Costliest")
    assert program.process.wait() == 0


for below in ["", "/june"]:
    outside = enter_new_folder()
    caption_and_save(Program("script.txt", "--out", f"reports{below}"))
    assert "2 matched" in Path(f"{outside}{below}/caption-report-1.txt").read_text()
