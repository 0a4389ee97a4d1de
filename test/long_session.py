#!/usr/bin/env python3
"""Has the built program follow three hours' worth of words, which are squeezed into 20 seconds."""
import random
import time
from pathlib import Path

from pty_program import Program

COUNT, SECONDS, GRADED = 30_000, 20, 20

# As in real speech, a few words are very common.
rng = random.Random(1)
words = rng.choices([f"w{rank}" for rank in range(5000)], [1 / (rank + 5) for rank in range(5000)], k=COUNT)
times = [at * SECONDS / COUNT for at in range(COUNT)]
Path("script.txt").write_text("".join(f"{when:.6f} {word}\n" for when, word in zip(times, words)))


def caption(at):
    if at % 100 == 25:
        return ""
    if at % 100 == 50:
        return "wrong "
    return ("oops\b\b\b\b" if at % 10 == 0 else "") + words[at] + " "


with open("live.txt", "w", encoding="utf-8", buffering=1 << 16) as live:
    program = Program("script.txt", "--follow", "live.txt", "--allowed", "1s", "--grace", "2s")
    program.press("\x10")
    program.wait_for("LIVE")
    start = time.monotonic()
    for at in range(COUNT):
        while time.monotonic() - start < times[at]:
            live.flush()
            program.read(0.01)
        live.write(caption(at))
    live.write("♪")  # This isn't a word, but it shows when the whole file has been read.

program.wait_for("♪")
program.wait_for("ENDED")
pressed = time.monotonic()
program.press("\x13")
program.wait_for("Saved")
print(f"saving took {time.monotonic() - pressed:.3f}s")
program.press("\x0e\x07\x07" * GRADED + "\x13")  # Each of these is made standard.
program.press("\x10\x18")
program.wait_for("FINISHED")
Path("live.txt").write_text("Hello ")
program.press("\x13")
program.quit()

report = Path("caption-report-1.txt").read_text()
print(report[:200])
assert "Words: 29400 matched" in report and "300 missing, 300 changed, 0 added" in report
assert "oops" not in report

graded = Path("caption-report-2.txt").read_text()
print(graded[:300])
assert "29700 words, 0 minor, 20 standard, 0 serious, 580 ungraded" in graded
assert "Accuracy: 98.01% to 99.96%, pass." in graded

finished = Path("caption-report-3.txt").read_text()
assert finished == "Finished at" + graded.removeprefix("Played"), finished[:300]
