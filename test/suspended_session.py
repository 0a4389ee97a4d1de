#!/usr/bin/env python3
"""Suspends the built program with Ctrl-Z for longer than the allowed delay, which mustn't count."""
import sys
from pathlib import Path

from pty_program import Program

ALLOWED = 10

# Only a terminal's foreground job can suspend itself, so this does what a shell would, and then fg.
SHELL = f"""
import fcntl, os, signal, sys, termios, time
os.setsid()
fcntl.ioctl(0, termios.TIOCSCTTY, 0)
job = os.fork()
if job == 0:
    os.setpgid(0, 0)
    signal.signal(signal.SIGTTOU, signal.SIG_IGN)
    os.tcsetpgrp(0, os.getpid())
    signal.signal(signal.SIGTTOU, signal.SIG_DFL)
    os.execv(sys.argv[1], sys.argv[1:])
assert os.WIFSTOPPED(os.waitpid(job, os.WUNTRACED)[1])
time.sleep({ALLOWED + 1})
print("RESUMING", flush=True)
os.kill(job, signal.SIGCONT)
sys.exit(os.waitstatus_to_exitcode(os.waitpid(job, 0)[1]))
"""

Path("script.txt").write_text("0 Good\n0 evening\n")
program = Program("script.txt", "--allowed", f"{ALLOWED}s", launcher=[sys.executable, "-c", SHELL])
program.press("\x10")
program.wait_for("LIVE")
program.press("\x1a")
program.wait_for("RESUMING")
program.output = program.output.split(b"RESUMING")[1]
program.wait_for("allowed")  # It has drawn its screen again.
program.press("Good \x13")
program.wait_for("Saved")
program.quit()

report = Path("caption-report-1.txt").read_text()
assert "1 matched (0 late), 0 missing" in report, report
