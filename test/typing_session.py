#!/usr/bin/env python3
"""Types captions into the built program, pauses, excuses a paraphrase and saves."""
from pathlib import Path

from pty_program import Program

Path("script.txt").write_text("0 A\n0 big\n0 storm\n0 is\n0 coming\n0 tonight.\n")
program = Program("script.txt", "--allowed", "200ms", "--out", "reports")
program.press("\x10")
program.wait_for("ENDED")
program.press("A huge strom\x7f\x7f\x7form is tonight.\x10\x1b[H\x05\x13")
program.wait_for("Saved")
program.quit()
assert b"Captioned: A huge storm is tonight." in program.output, program.output

report = Path("reports/caption-report-1.txt").read_text()
# All four are late, but "A" and "tonight." are alone.
assert "4 matched (2 late), 1 missing, 0 changed, 0 added, 1 excused" in report, report
assert "0:00 changed: big -> huge (excused)\n0:00 missing: coming\n" in report, report
