# Live Caption Delay Meter

Lines up live captions with a timed script, to show how late they are and which words were lost.
It's a full-screen terminal program for captioners who are practicing, and for their trainers.

```
 PAUSED  0:32 / 0:52            delay 2.7s  mean 3.4s  worst 5.0s  allowed 4.0s
 49 matched (9 late)  3 missing  3 changed  1 added  2 excused
╭ Delay ───────────────────────────────────────────╮╭ Furthest behind ─────────╮
│ 8.0s                                             ││ 5.0s 0:19 Winds could gu…│
│                             ▁                    ││ 4.3s 0:25 If you live ne…│
│ 4.0s ┄┄┄┄▂┄┄▂▂▃┄┄┄▁▂▁▄▅┄┄┄▂▅█┄▆▅▄▂┄┄┄┄┄┄┄┄┄┄┄┄┄┄┄││ 4.1s 0:11 It should reac…│
│       ▇▇▇█▃████ ▆▇█████ ▆████ █████              ││ 3.8s 0:05 A very big sto…│
│       █████████ ███████ █████ █████              ││ 3.5s 0:01 Good evening, …│
│ lost          ×   ~  ~××           ~             ││                          │
│      ╵0:00          ╵0:15          ╵0:30         ││                          │
╰──────────────────────────────────────────────────╯╰──────────────────────────╯
╭ Said, and > captioned ───────────────────────────────────────────────────────╮
│ 0:05  A very big storm is moving in from the west  tonight.                  │
│     > A huge ≈≈≈ storm is moving in from the west. ········                  │
│ 0:11  It should reach the coast by nine o'clock, and ·· it will bring heavy  │
│     > It should reach the coast by 9    o'clock  and um it will bring hevy   │
╰──────────────────────────────────────────────────────────────────────────────╯
```

Missing words are red (× in the chart), changed ones yellow (~), added ones cyan, late ones magenta
and excused ones blue.

## Running it

    stet build
    tmp/main examples/forecast.txt

Press Ctrl-P as the program that's being captioned starts, and type the captions. The meter plays no
sound, but each word appears as it's spoken, so you can try it by typing along.

To take captions from other software, follow a file that it adds to. A backspace or DEL byte in the
file erases one character.

    tmp/main examples/forecast.txt --follow live.txt --allowed 3s --out reports
    printf 'Good evenign\b\bng ' >> live.txt      # in another terminal, after Ctrl-P

| Key | What it does |
|-|-|
| Ctrl-P | Starts, pauses and resumes the clock |
| ← → | Chooses a difference. Page Up and Page Down move by ten, Home goes to the first, and Esc goes back to the present |
| Ctrl-E | Excuses the chosen difference, or takes the excuse back |
| ↑ ↓ | Switches the chart between a second for each column and the whole program |
| Ctrl-S | Saves the worst passages, every difference and the final captions in a new caption-report-N.txt |
| Ctrl-Q | Quits, and prints the totals and the worst passages |

A script has a time and a word on each line, in order of time. A time is written as `83.5`, `1:23.5`
or `0:01:23.5`, and a line that begins with `#` is a comment. `--help` lists the options.

## What's proved
These hold after every key and every tick of the clock:
- Matched words keep their order, and each spoken or captioned word is counted at most once.
- A word is only called matched if the caption has the same spelling, and its delay is the time
  between the two, or zero if the caption came first.
- No word is called missing until the allowed delay has passed, and none is still left waiting
  after that.
- A backspace removes the last character, and every captioned word that's judged is read from its
  own part of the text that's left. So erased text never counts.
- The program's time stands still during a pause.

When words are divided into passages, each passage gets the longest delay of its words. When
passages are ranked, none that's left out was further behind than one that's listed. Getting that
list onto the screen and into a report is only tested.

The compiler checks that the program only reads files and makes new ones, so a save never replaces
one.

## What's only tested
- That the matches are the best ones, and that any are found at all. They're compared with a search
  through every alignment of small random sessions.
- Where words and passages begin and end, which spellings count as the same, and which unmatched
  words are paired as changed.
- Excuses, the totals, reading scripts and followed files, the keys, the screen and the report.
- Size: the built program follows 30,000 words, which is about three hours of speech.

Indexes, and that the clock never goes back, are checked at run time. If a check fails, that one
key or tick is undone, and the screen says so.

## Where things are
| In src/ | What it has |
|-|-|
| words, script, captions | Reading words from the script, and from captions with backspaces |
| timing, alignment, review | Matching words, and saying what became of each |
| excuses, passages, tally | What's worked out from that |
| stopwatch, session | One session, with no input or output |
| app, view, chart, transcript, palette, wording | The keys and the screen |
| feed, report, report_files, main | Files, the report and the command line |
