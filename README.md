# Live Caption Delay Meter

This is a full-screen terminal program for live captioners who are practicing, and for their
trainers. You give it a script that says when each word of a program is spoken. It lines up the
captions with that script as they arrive, to show how late they are and which words were lost. The
trainer can then grade the errors, and save a report with an accuracy score.

## A first session
Build the meter, and open it on a script of two sentences:

    stet build
    tmp/main examples/greeting.txt

1. Press Ctrl-P to start the clock. In a real session, you'd start the program that's being
   captioned at the same moment. The meter plays no sound, but each word appears as it's spoken.
2. Type along, with "huge" as a mistake for "big":

       Good evening, and welcome to the weather. A huge storm is coming tonight.

3. Press Ctrl-P to pause, and Ctrl-X to finish the session.
4. Press Ctrl-N to choose the mistake, and Ctrl-G to grade it as minor.
5. Press Ctrl-S to save a report, and Ctrl-Q to quit.

The report is in caption-report-1.txt. This one comes from typing each word 2 s after it's spoken,
so your delays will differ.

```
Finished at 0:08 of 0:08, with 4.0s of delay allowed.
Words: 12 matched (0 late), 0 missing, 1 changed, 0 added, 0 excused, 0 not yet due.
Accuracy: 98.07%, pass. 13 words, 1 minor, 0 standard, 0 serious, 0 ungraded, 98% to pass.
Delay: 2.0s mean, 2.0s worst.

Furthest behind
1. At 0:01, 2.0s behind
   Said:      Good evening, and welcome to the weather.
   Captioned: Good evening, and welcome to the weather.
2. At 0:06, 2.0s behind
   Said:      A big storm is coming tonight.
   Captioned: A huge storm is coming tonight.

Costliest errors
0.25 0:06 changed: big -> huge (minor)

Differences
0:06 changed: big -> huge (minor)

Final captions
Good evening, and welcome to the weather. A huge storm is coming tonight.
```

## The keys
| Key | What it does |
|-|-|
| Ctrl-P | Starts, pauses and resumes the clock |
| Ctrl-X | Finishes a paused session where it stands, for a final verdict. This can't be undone |
| ← → | Chooses a difference, which is a run of errors. Page Up and Page Down move by ten |
| Home | Chooses the first difference |
| End, Esc | Leaves the chosen difference, and goes back to the present |
| Ctrl-N | Chooses the next ungraded difference, going round to the first |
| Ctrl-G | Grades the chosen difference as minor, then standard, then serious, and then makes it ungraded again |
| Ctrl-E | Excuses the chosen difference in place of any grade, or takes the excuse back |
| ↑ ↓ | Switches the chart between a second for each column and the whole program |
| Ctrl-S | Saves the totals, the score, the worst passages, the costliest errors, every difference and the final captions in a new caption-report-N.txt |
| Ctrl-Q | Quits without saving. If the session was started, it prints a summary, which has the totals, the score, the worst passages and the costliest errors |
| Ctrl-C | Quits at once in the same way, but with exit code 130 |
| Ctrl-Z | Suspends the meter until you type `fg`. Its clock stands still meanwhile |

## Scripts and options
A script has a time and a word on each line, in order of time. A time is written as `83.5`, `1:23.5`
or `0:01:23.5`, and several words on one line share it. A line that begins with `#` is a comment.

    # The evening news
    0:01.00 Good
    0:01.44 evening,

Forced aligners write an end time too, as in `0.2 0.5 Good`. If every line has a time, a second time
that's no earlier, and then more text, the second times are ignored.

`--help` lists the options. `--allowed` sets the delay after which a word is late or missing, which
is 4 s by default. Reports are saved in the working folder, or in the one that `--out` names, which
is made at the first Ctrl-S. The meter refuses to open if `--out` names a file. That folder, the
script and a followed file can each be reached by a link.

## The screen
This is a longer session, on examples/forecast.txt.

```
 PAUSED  0:32 / 0:52            delay 2.9s  mean 3.7s  worst 5.0s  allowed 4.0s
 46 matched (11 late)  3 missing  2 changed  1 added  3 excused
 accuracy 92.50% to 98.50%, undecided  3 ungraded  2 graded
╭ Delay ───────────────────────────────────────────╮╭ Furthest behind ─────────╮
│ 8.0s                                             ││ 5.0s 0:19 Winds could gu…│
│                          ▁                       ││ 4.3s 0:05 A very big sto…│
│ 4.0s ┄┄▁▂▃┄▆▄┄┄┄▃▅▆▄┄▁▂┄██▇▃▅┄▄▅▅▁┄┄┄┄┄┄┄┄┄┄┄┄┄┄┄││ 4.3s 0:11 It should reac…│
│       ▇███ ████ ███████ █████ ████▇              ││ 4.2s 0:25 If you live ne…│
│       ████ ████ ███████ █████ █████              ││ 3.7s 0:01 Good evening, …│
│ lost          ×      ~××  ~                      ││                          │
│      ╵0:00          ╵0:15          ╵0:30         ││                          │
╰──────────────────────────────────────────────────╯╰──────────────────────────╯
╭ Said, and > captioned ───────────────────────────────────────────────────────╮
│ 0:05  A very big storm is moving in from the west  tonight.                  │
│     > A huge ≈≈≈ storm is moving in from the west. ········                  │
│ 0:11  It should reach the coast by nine o'clock, and ·· it will bring heavy  │
│     > It should reach the coast by 9    o'clock  and um it will bring hevy   │
╰──────────────────────────────────────────────────────────────────────────────╯
```

Missing words are red (× in the chart), changed ones yellow (~), added ones cyan, late ones magenta
and excused ones blue. In the transcript, ungraded errors are bold, and graded ones are on gray.

## Following a file
To take captions from other software, follow a file that it adds to. Typed text is then ignored, and
a backspace or DEL byte in the file erases one character. The file is read every 50 ms and before
each key, and it doesn't have to exist yet.

    tmp/main examples/forecast.txt --follow live.txt --allowed 3s --out reports
    printf 'Good evenign\b\bng ' >> live.txt      # in another terminal, after Ctrl-P

**Before the start,** whatever the file holds is a warm-up, and isn't scored. The first Ctrl-P is
refused while the file is there but can't be read, since a warm-up in it couldn't be skipped. A file
that's seen to be gone is as though it had never been there, so a warm-up can be deleted.

**If the file is cut or rewritten,** no words are erased, and the screen warns of it. If that
happens between the start and any finish, the verdict is "undecided" for good. Reports and the
summary then have a warning just after the totals, with the program's time when it was first
noticed. If a file that held text is seen to be gone during the session, its return is a rewrite,
whatever it then holds.

**While the file is missing or can't be read** after the start, reports and the summary warn of
that, and the verdict is "undecided". Both last until it's read again. If it's unread at Ctrl-X, the
session still finishes, and they stay for good.

## How words are scored
Each word is *matched*, *missing* from the captions, *changed* into another word or *added* to them.
Words are parted by spaces, dashes and ellipses, which are "…" or two or more full stops. An amount
has to be written as the script has it, so "$50" isn't "50 dollars", though the trainer can excuse
that.

A *passage* ends with a sentence once it has 4 words, at a gap of 2 s between words, or at 30 words.
An ellipsis ends a sentence, and so does a full stop, question mark or exclamation mark of any
writing system, such as 。？！؟ and ।. It does so whatever quotation marks or closing brackets follow,
and even after a space or on its own line of the script.

No sentence ends at the full stop of Mr., Mrs., Ms., Dr., Prof. or St., in any case, or of initials.
Those are one or more single letters from A to Z, each with its full stop, as in "F.", "U.S." and
"a.m.".

A matched word is *alone* if its passage has other spoken words, and neither of those next to it in
the passage is matched. It may have been meant for some other word, as when "The mayor spoke" is
dropped and "A storm" is captioned "The storm". So if it would be late, it's still matched but has
no delay, and plays no part in the late count, the delays, the chart or "Furthest behind".

A word isn't matched if it's over 1 s early, or comes after the allowed delay and `--grace`, 34 s by
default. If a difference has the same words on both sides, the report calls it "mistimed". It counts
in the totals and can be excused like any other, but it has no delay, so it isn't ranked.

An omission or an addition can be excused as well as a rewording. Erasing the captioned words that
an excuse covers withdraws it. The excuse for an omission covers none, so no backspace withdraws it.
The same goes for a grade.

## The accuracy score
    Accuracy: 92.18% to 98.43%, pass. 16 words, 1 minor, 0 standard, 0 serious, 1 ungraded, 90% to pass.

The score follows the NER method for live captions, which weighs each error by its harm.

The trainer grades each difference, or excuses it. Minor weighs 0.25, standard 0.5, serious 1 and
excused nothing. A difference costs its weight once for each passage in which it has a spoken word,
and at least once. Graded errors still count as missing, changed or added.

N, which is 16 above, is the number of captioned words that are matched or changed, excused or not.
Added words don't count. Accuracy is (N − total cost) / N, never below zero, and is rounded down to
two decimals. It's a range, whose low end takes every ungraded difference as serious, and whose high
end takes it as excused.

The verdict is "pass" if the low end reaches the mark, which is 98% unless `--pass` sets another.
It's "fail" if the high end is below the mark, and otherwise "undecided". So the trainer can stop
grading once there's a verdict, unless it says "so far", which means that some of the script is
unspoken or not yet due, and the session isn't finished. Once the followed file has been rewritten,
or while it's missing or can't be read, it's always "undecided".

"Costliest errors" lists the graded differences that cost the most, up to `--passages` of them.

## Finishing early
To score just part of a program, pause and press Ctrl-X. The screen says FINISHED, a pass or a fail
has no "so far", and reports and the summary begin "Finished at" in place of "Played". Finishing
saves nothing, so press Ctrl-S for a report.

Words that were dropped count as missing if they had the allowed delay before the pause. More recent
ones with no caption count for nothing, like the rest of the script, even if the captioner had
passed over them. Captions that came during the pause are kept, so let the captioner catch up first.

From then on, only grading and excusing change the report. Captions and backspaces are ignored, and
a followed file is no longer read, so it can be reused or removed. An earlier warning stays, and so
does its "undecided".

## Known limits
- **Followed files.** Captions that are written while the file can't be read are timed from when
  it's read again, and no warning remains. A file that's replaced between two reads is taken to have
  been added to, if it begins as the old one did.
- **Saving.** An `--out` that can't be written only fails at Ctrl-S, and Ctrl-C saves no report.
- **Keys.** With no shell to suspend to, each Ctrl-Z takes a second off later delays. In a shell,
  they're wrong unless the program being captioned is stopped too. Ctrl-W and Ctrl-U erase nothing.
- **Words.** "$-5" and "low:-5" lose their minus, and "C#" matches "C++". A soft hyphen makes a word
  differ, "ILIK" isn't "ılık", and "Hi,there" is one word. Chinese or Japanese needs spaces between
  its words, in the script and in the captions.
- **Sentences.** One that really ends in a title or initials runs on, and other abbreviations, such
  as "Gov.", end one.
- **Scripts.** An aligner's durations, silences and "\<sil>" are taken as speech, and one line with
  no end time makes all the other end times count as words. If the speech on every line begins with
  a number that could be an end time, as in just `0.2 9 lives`, those numbers are lost.
- **Delays.** Calling a word alone is a guess. One that really was late goes uncounted if both its
  neighbors were lost. Two stray words side by side, or one that isn't late, still give a dropped
  sentence a delay.
- **The score.** It only approximates NER done by hand, since punctuation isn't scored and one
  difference may hold several errors. A wholly wrong passage can cost just 1.
- **Finishing.** A finish can score a word that the pause cut off, and up to 1 s of script that
  wasn't played.
- **Long sessions.** Each key takes longer as a session grows, and that time counts in the delay,
  with no warning. False delays were only seen after 30,000 typed words that were all squeezed into
  one matching window, the 34 s in which a word can be matched. With a window of real speech's size,
  the delays were right. No real session of three hours has been run.

## What's proved
`stet prove` shows that these rules hold for every input, apart from those that are called tested.

The proofs start from the script's words, and from the characters, commands and clock readings that
reach the session. They end at the values that the screen and reports show. So a caption's time is
when the meter got to it, which can be later than it was typed, and nothing is proved of captions
that the meter never read.

These hold after every key and every tick of the clock:
- **Words.** A backspace removes the last character. The captioned words are just the words of the
  text that's left, each of them whole, with the time of its last letter. So erased text never
  counts, and no word of that text is lost or cut short.
- **Matches.** Matched words keep their order, and each word that has been spoken or captioned is
  judged once. Only the last captioned word can wait to be judged, for under 2 s, and not once a
  space has followed it or the trainer has paused. A matched word has the same spelling on both
  sides, and its delay is the time between the two, or zero if the caption came first. It has no
  delay just when it's both late and alone.
- **Missing words.** No word is called missing until the allowed delay has passed, and none is still
  "not yet due" after that. The differences have every error once, and no word that's matched or
  not yet due.
- **Totals.** Each match and error is counted once, as what it is, or as excused. So is each word
  that's not yet due, until a finish leaves those out. The count of late words, and the latest, mean
  and worst delay, are those of the words that have a delay.
- **Grades and excuses.** An error's grade or excuse is the latest one that its words still have.
  None is kept once the captioned words that it was given for are gone or different. Giving one
  changes no match and no delay.
- **The score.** Given the differences and how many passages each is in, N and both ends of the
  range are as described above. There's only a pass or a fail if the range calls for it, and never
  after the meter has noticed a rewrite. Grading or excusing the ungraded differences can only
  narrow the range, so it overturns no pass or fail. That the differences stay the same as they're
  graded, and that a pass or a fail is given whenever it's due, are only tested.
- **Costliest errors.** Those that are picked are graded and in order of cost, there are as many as
  the limit allows, and none that's left out cost more. Writing them in a report is only tested.
- **Pauses.** Pausing stops the program's time, and resuming doesn't make up for the pause.
  Otherwise it keeps pace with the clock, from the start until any finish.
- **Finishing.** A session can be finished just while it's paused, and that changes no match, delay,
  grade or difference. After it, only grading and excusing change what a report is made from. That
  only Ctrl-G and Ctrl-E grade and excuse is only tested.
- **Passages.** Each has the longest delay of its words as they now stand. The worst are listed
  worst first, and no word outside them has a longer delay than a passage that's listed. The list is
  only short if no other passage has a delay. Words that were reworded, dropped, too late to be
  matched, or late and alone have no delay, and don't count here.
- **Reports.** A report lists just the worst passages, in that order, and ends with the final
  captions. A save writes that report, and only succeeds once its file has been written.
- **Rewrites.** Once the meter notices, between the start and any finish, that the followed file was
  rewritten, every report and summary warns of it, with the first such time. Noticing is only
  tested.
- **Unread files.** After the start, while the last read of the followed file failed, there's no
  pass or fail, and every report and summary warns of it. If that's so at a finish, it stays so.
  That the file is read before each key, that a read fails when it's missing or unreadable, and that
  the warning goes once it's read again, are only tested.

The compiler checks that the program only reads files and makes new ones, so a save never replaces
one.

## What's only tested
The rest is checked on examples and random inputs, when you run `stet test --scripts`.

- **Matching.** Tests check that the matches are the best ones, that their words are near enough in
  time, and that any are found at all. They're compared with a search through every alignment of
  small random sessions, and their number with a plain model of longer ones.
- **Text.** Tests check which characters are letters, dashes, ellipses or a number's signs, which
  spellings count as the same, where sentences and passages end, and which unmatched words are
  paired as changed.
- **Grading.** Tests check that Ctrl-G and Ctrl-E give a grade or an excuse and take it back, for
  the chosen difference and no other, and that one is withdrawn when its words are erased and put
  back, but not while they're left alone. Random keys are given in groups and one at a time, and
  have to leave the same session.
- **Differences.** Tests check which errors make one difference, how many passages that's in, the
  counts of each grade, when a verdict is "so far", and that the earlier of two equally costly
  errors comes first.
- **Output.** Tests check how the screen and the report word and draw what's proved, including the
  label beside each total, "Finished at", the text of each passage and which differences are called
  mistimed.
- **Input.** Tests check the reading of scripts with or without end times, options and followed
  files, and what each key does, including when Ctrl-P or Ctrl-X is refused.
- **Deleted files.** Tests check that deleting the followed file before the start costs nothing, and
  that its return after a later deletion is a rewrite. Random writes, deletions and denials are
  compared with a plain model.
- **The built program.** Scripts check that it saves reports through links, and that its clock
  stands still under Ctrl-Z. It also has to follow, score and finish 30,000 words, which is about
  three hours of speech, squeezed into 20 s.

It isn't proved that every key and tick completes. Indexes, that a word has a letter, and that the
clock never goes back are checked at run time. If a check fails, that one key or tick is undone, and
the screen says so.

## Where things are
| In src/ | What it has |
|-|-|
| words, sentences, script, captions | Reading the script's words and where its passages end, and captions with backspaces |
| timing, alignment, review | Matching words, and saying what became of each |
| differences, passages, tally, accuracy | Runs of errors and their costs, the worst passages, the totals and the score |
| grades, rulings | The trainer's grades and excuses |
| stopwatch, session | One session, with no input or output |
| feed | The followed file, and what it means when that's missing, unreadable or rewritten |
| app, view, chart, transcript, palette | The keys and the screen |
| report, report_files, time_text | The report, saving it, and how times are written there and on the screen |
| main | The command line and the terminal |

| Tests | What they have |
|-|-|
| src/*.tests | The tests of the module with the same name |
| src/end_to_end/ | Tests of the whole program, with a file for each subject |
| src/main.fakes | `run_meter`, which those tests use to run it on a fake terminal and disk |
| src/testing/ | The keys, scripts, sessions and report reader that tests share |
| test/ | Scripts that run the built program |
