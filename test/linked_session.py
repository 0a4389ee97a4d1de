#!/usr/bin/env python3
"""Gives the built program links and other odd paths. Only it has the limits of package.stet."""
import os
import subprocess
import tempfile
from pathlib import Path

from pty_program import Program

TOP = Path.cwd()
LINKS = {
    "inner": "here",
    "reports": "../outside",
    "chain": "reports",
    "here/deep": "../../outside",
    "here/up": "../script.txt",
    "../beside": "outside",
    "file": "../outside/script.txt",
    "dangling": "../nowhere",
    "loop": "loop",
}


def enter_new_folder():
    """Makes a working folder, one that's outside it, and the links."""
    top = Path(tempfile.mkdtemp(dir=TOP))
    (top / "work/here").mkdir(parents=True)
    (top / "outside").mkdir()
    os.chdir(top / "work")
    for script in ["script.txt", "../outside/script.txt"]:
        Path(script).write_text("0 Good\n0 evening\n")
    for name, target in LINKS.items():
        Path(name).symlink_to(target)
    Path("absolute").symlink_to(top / "outside")


def every_name():
    return sorted(Path("..").rglob("*"))


def open_meter(*arguments):
    before = every_name()
    program = Program(*arguments)
    assert every_name() == before, arguments
    return program


def finish_and_save(program, folder):
    program.press("\x10\x18\x13")
    program.wait_for("Saved")
    program.quit()
    assert "2 matched" in Path(folder, "caption-report-1.txt").read_text(), folder


# A report is saved in any folder that the user names, however it's reached.
places = [".", "..", "here", "../outside", "inner", "reports", "absolute", "chain", "here/deep", "../beside"]
for out in [None] + [place + below for place in places for below in ["", "/", "/june", "/new/june"]]:
    enter_new_folder()
    program = open_meter("script.txt", *(["--out", out] if out else []))
    program.press("\x10Good evening ")
    finish_and_save(program, out or ".")

# The script and the captions can be reached by links too.
for script, follow, out in [
    ("file", "reports/live.txt", "reports"),
    ("reports/script.txt", "here/deep/live.txt", "reports"),
    ("here/up", "inner/live.txt", "here"),
]:
    enter_new_folder()
    program = open_meter(script, "--follow", follow, "--out", out)
    program.press("\x10")
    program.wait_for("LIVE")
    Path(follow).write_text("Good evening ")
    finish_and_save(program, out)

# Where there can't be a folder, it says so before it takes the terminal.
for out in ["script.txt", "script.txt/june", "file", "file/june", "dangling", "loop", "/dev/null"]:
    enter_new_folder()
    before = every_name()
    command = [os.environ["PROGRAM"], "script.txt", "--out", out]
    run = subprocess.run(command, stdin=subprocess.DEVNULL, capture_output=True, text=True, timeout=30)
    assert run.returncode == 1 and "can't save reports" in run.stderr, (out, run)
    assert every_name() == before, out
