# Live Caption Delay Meter

Lines up live captions with a timed script, to show how late they are and which words were lost.
It's a full-screen terminal program for captioners who are practicing, and for their trainers.

```
 PAUSED  0:32 / 0:52            delay 2.9s  mean 3.7s  worst 5.0s  allowed 4.0s
 46 matched (11 late)  3 missing  2 changed  1 added  3 excused
 accuracy 92.50% to 98.50%, undecided  3 ungraded  2 graded
╭ Delay ───────────────────────────────────────────╮╭ Furthest behind ─────────╮
│ 8.0s                                             ││ 5.0s 0:19 Winds could gu…│
│                          ▁                       ││ 4.3s 0:05 A very big sto…│
│ 4.0s ┄┄▁▂▃┄▆▄┄┄┄▃▅▆▄┄▁▂┄██▇▃▅┄▄▅▅▁┄┄┄┄┄┄┄┄┄┄┄┄┄┄┄││ 4.3s 0:11 It should reac…│
│       ▇███ ████ ███████ █████ ████▇              ││ 4.2s 0:25 If you live ne…│
│       ████ ████ ███████ █████ █████              ││ 3.7s 0:01 Good evening, …│
│ lost          ×      ~××  ~                      ││                          │
│      ╵0:00          ╵0:15          ╵0:30         ││                          │
╰──────────────────────────────────────────────────╯╰──────────────────────────╯
╭ Said, and > captioned ───────────────────────────────────────────────────────╮
│ 0:05  A very big storm is moving in from the west  tonight.                  │
│     > A huge ≈≈≈ storm is moving in from the west. ········                  │
│ 0:11  It should reach the coast by nine o'clock, and ·· it will bring heavy  │
│     > It should reach the coast by 9    o'clock  and um it will bring hevy   │
╰──────────────────────────────────────────────────────────────────────────────╯
```

Missing words are red (× in the chart), changed ones yellow (~), added ones cyan, late ones magenta
and excused ones blue. In the transcript, ungraded errors are bold, and graded ones are on gray.

## Running it

    stet build
    tmp/main examples/forecast.txt

Press Ctrl-P as the program that's being captioned starts, and type the captions. The meter plays no
sound, but each word appears as it's spoken, so you can try it by typing along.

To take captions from other software, follow a file that it adds to. A backspace or DEL byte in the
file erases one character. Cutting or rewriting the file erases nothing, and the screen warns of it.
If that happens between the first Ctrl-P and any finish, reports and the summary at quitting have a
warning just after the totals, with the program's time when it was first noticed. The first Ctrl-P
is refused while the file can't be read, so that a warm-up in it isn't scored. It doesn't have to
exist yet.

After the start, while the file is missing or can't be read, reports and the summary warn of that
too, and the verdict is "undecided". Both last until it's read again. If it's unread at Ctrl-X, the
session still finishes, and they stay for good.

A file that's seen to be gone before the start is as though it had never been there, so a warm-up
can be deleted. If one that held text is seen to be gone during the session, its return is a
rewrite, whatever it then holds. A file that's replaced between two reads, which are 50 ms apart, is
known only by its text. If it begins as the old one did, the rest is taken to have been added.

    tmp/main examples/forecast.txt --follow live.txt --allowed 3s --out reports
    printf 'Good evenign\b\bng ' >> live.txt      # in another terminal, after Ctrl-P

Reports are saved in the working folder, or in the one that `--out` names, which is made at the
first Ctrl-S. That folder, the script and the followed file can each be reached by a link. The meter
refuses to open if `--out` names a file, but only a save shows whether the folder can be written.

| Key | What it does |
|-|-|
| Ctrl-P | Starts, pauses and resumes the clock |
| Ctrl-X | Finishes a paused session where it stands, for a final verdict. This can't be undone |
| ← → | Chooses a difference. Page Up and Page Down move by ten, Home goes to the first, and Esc goes back to the present |
| Ctrl-N | Chooses the next ungraded difference, going round to the first |
| Ctrl-G | Grades the chosen difference as minor, then standard, then serious, and then makes it ungraded again |
| Ctrl-E | Excuses the chosen difference in place of any grade, or takes the excuse back |
| ↑ ↓ | Switches the chart between a second for each column and the whole program |
| Ctrl-S | Saves the totals, the score, the worst passages, the costliest errors, every difference and the final captions in a new caption-report-N.txt |
| Ctrl-Q | Quits, and prints the totals, the score, the worst passages and the costliest errors |

A script has a time and a word on each line, in order of time. A time is written as `83.5`, `1:23.5`
or `0:01:23.5`, and a line that begins with `#` is a comment. `--help` lists the options.

Forced aligners write an end time too, as in `0.2 0.5 Good`. If every line has a time, a second time
that's no earlier, and then more text, the second times are ignored. So one line without an end time
makes all the others count as words. And if the speech on every line begins with a number that could
be such a time, as in a script of just `0.2 9 lives`, those numbers are lost.

## How words are scored
Words are parted by spaces, dashes and ellipses, which are "…" or two or more full stops. So Chinese
or Japanese needs spaces between its words, in the script and in the captions. An amount has to be
written as the script has it, so "$50" isn't "50 dollars", though the trainer can excuse that.

A *passage* ends with a sentence once it has 4 words, at a gap of 2 s between words, or at 30 words.
An ellipsis ends a sentence, and so does a full stop, question mark or exclamation mark of any
writing system, such as 。？！؟ and ।. It does so whatever quotation marks or closing brackets follow,
and even after a space or on its own line of the script.

No sentence ends at the full stop of Mr., Mrs., Ms., Dr., Prof. or St., in any case, or of initials.
Those are one or more single letters from A to Z, each with its full stop, as in "F.", "U.S." and
"a.m.". So a sentence that really ends so runs on, and other abbreviations, such as "Gov.", still
end one.

A matched word is *alone* if its passage has other spoken words, and neither of those next to it in
the passage is matched. It may have been meant for some other word, as when "The mayor spoke" is
dropped and "A storm" is captioned "The storm". So if it would be late, it's still matched but has
no delay, and plays no part in the late count, the delays, the chart or "Furthest behind". This is
only a guess. A word that really was late goes uncounted if both its neighbors were lost, and two
stray words side by side, or one that isn't late, still give a dropped sentence a delay.

A word isn't matched if it's over 1 s early, or comes after the allowed delay and `--grace`, 34 s by
default. If a difference has the same words on both sides, the report calls it "mistimed". It counts
in the totals and can be excused like any other, but it has no delay, so it isn't ranked.

An omission or an addition can be excused as well as a rewording. Erasing the captioned words that
an excuse covers withdraws it. The excuse for an omission covers none, so no backspace withdraws it.
The same goes for a grade.

## The accuracy score
    Accuracy: 92.18% to 98.43%, pass. 16 words, 1 minor, 0 standard, 0 serious, 1 ungraded, 90% to pass.

The score follows the NER method, which weighs each error by its harm. It only approximates NER done
by hand, since punctuation isn't scored and one difference may hold several errors.

The trainer grades each difference, or excuses it. Minor weighs 0.25, standard 0.5, serious 1 and
excused nothing. A difference costs its weight once for each passage in which it has a spoken word,
and at least once. Graded errors still count as missing, changed or added.

N, which is 16 above, is the number of captioned words that are matched or changed, excused or not.
Added words don't count. Accuracy is (N − total cost) / N, never below zero, and is rounded down to
two decimals. It's a range, whose low end takes every ungraded difference as serious, and whose high
end takes it as excused.

The verdict is "pass" if the low end reaches the mark, which is 98% unless `--pass` sets another.
It's "fail" if the high end is below the mark, and otherwise "undecided". So the trainer can stop
grading once there's a verdict, unless it says "so far", which means that some of the script is
unspoken or not yet due, and the session isn't finished. Once the followed file has been rewritten,
or while it's missing or can't be read, it's always "undecided".

"Costliest errors" lists the graded differences that cost the most, up to `--passages` of them.

## Finishing early
To score just part of a program, pause and press Ctrl-X. The screen says FINISHED, a pass or a fail
has no "so far", and reports and the summary begin "Finished at" in place of "Played". Finishing
saves nothing, so press Ctrl-S for a report.

Words that were dropped count as missing if they had the allowed delay before the pause. More recent
ones with no caption count for nothing, like the rest of the script, even if the captioner had
passed over them. Captions that came during the pause are kept, so let the captioner catch up first.

From then on, only grading and excusing change the report. Captions and backspaces are ignored, and
a followed file is no longer read, so it can be reused or removed. An earlier warning stays, and so
does its "undecided".

## What's proved
The proofs start from the script's words, and from the characters, commands and clock readings that
reach the session. They end at the values that the screen and reports show. So a caption's time is
when the meter got to it, which can be later than it was typed, and nothing is proved of captions
that the meter never read.

These hold after every key and every tick of the clock:
- **Words.** A backspace removes the last character. The captioned words are just the words of the
  text that's left, each of them whole, with the time of its last letter. So erased text never
  counts, and no word of that text is lost or cut short.
- **Matches.** Matched words keep their order, and each word that has been spoken or captioned is
  judged once. Only the last captioned word can wait to be judged, for under 2 s, and not once a
  space has followed it or the trainer has paused. A matched word has the same spelling on both
  sides, and its delay is the time between the two, or zero if the caption came first. It has no
  delay just when it's both late and alone.
- **Missing words.** No word is called missing until the allowed delay has passed, and none is still
  "not yet due" after that. The differences have every error once, and no word that's matched or
  not yet due.
- **Totals.** Each match and error is counted once, as what it is, or as excused. So is each word
  that's not yet due, until a finish leaves those out. The count of late words, and the latest, mean
  and worst delay, are those of the words that have a delay.
- **Grades and excuses.** An error's grade or excuse is the latest one that its words still have.
  None is kept once the captioned words that it was given for are gone or different. Giving one
  changes no match and no delay.
- **The score.** Given the differences and how many passages each is in, N and both ends of the
  range are as described above. There's only a pass or a fail if the range calls for it, and never
  after the meter has noticed a rewrite. Grading or excusing the ungraded differences can only
  narrow the range, so it overturns no pass or fail. That the differences stay the same as they're
  graded, and that a pass or a fail is given whenever it's due, are only tested.
- **Costliest errors.** Those that are picked are graded and in order of cost, there are as many as
  the limit allows, and none that's left out cost more. Writing them in a report is only tested.
- **Pauses.** Pausing stops the program's time, and resuming doesn't make up for the pause.
  Otherwise it keeps pace with the clock, from the start until any finish.
- **Finishing.** A session can be finished just while it's paused, and that changes no match, delay,
  grade or difference. After it, only grading and excusing change what a report is made from. That
  only Ctrl-G and Ctrl-E grade and excuse is only tested.
- **Passages.** Each has the longest delay of its words as they now stand. The worst are listed
  worst first, and no word outside them has a longer delay than a passage that's listed. The list is
  only short if no other passage has a delay. Words that were reworded, dropped, too late to be
  matched, or late and alone have no delay, and don't count here.
- **Reports.** A report lists just the worst passages, in that order, and ends with the final
  captions. A save writes that report, and only succeeds once its file has been written.
- **Rewrites.** Once the meter notices, between the start and any finish, that the followed file was
  rewritten, every report and summary warns of it, with the first such time. Noticing is only
  tested.
- **Unread files.** After the start, while the last read of the followed file failed, there's no
  pass or fail, and every report and summary warns of it. If that's so at a finish, it stays so.
  That the file is read before each key, that a read fails when it's missing or unreadable, and that
  the warning goes once it's read again, are only tested.

The compiler checks that the program only reads files and makes new ones, so a save never replaces
one.

## What's only tested
- That the matches are the best ones, that their words are near enough in time, and that any are
  found at all. They're compared with a search through every alignment of small random sessions, and
  their number with a plain model of longer ones.
- Which characters are letters, dashes, ellipses or a number's signs, which spellings count as the
  same, where sentences and passages end, and which unmatched words are paired as changed.
- That Ctrl-G and Ctrl-E give a grade or an excuse and take it back, for the chosen difference and
  no other, and that one is withdrawn when its words are erased and put back, but not while they're
  left alone. Random keys are given in groups and one at a time, and have to leave the same session.
- Which errors make one difference, how many passages that's in, the counts of each grade, when a
  verdict is "so far", and that the earlier of two equally costly errors comes first.
- How the screen and the report word and draw what's proved, including the label beside each total,
  "Finished at", the text of each passage and which differences are called mistimed.
- Reading scripts with or without end times, options and followed files, and what each key does,
  including when Ctrl-P or Ctrl-X is refused.
- That deleting the followed file before the start costs nothing, and that its return after a later
  deletion is a rewrite. Random writes, deletions and denials are compared with a plain model.
- On the built program: that reports are saved through links, that the clock stands still under
  Ctrl-Z, and that it follows, scores and finishes 30,000 words, which is about three hours of
  speech.

Each key takes longer as a session grows, and that time counts in the delay, with no warning. Typing
at 200 words a minute was timed rightly after 20,000 words. After 30,000, the meter fell further and
further behind, and within half a minute showed a delay of 1 s as 10 s. A followed file was still
timed rightly then.

It isn't proved that every key and tick completes. Indexes, that a word has a letter, and that the
clock never goes back are checked at run time. If a check fails, that one key or tick is undone, and
the screen says so.

## Where things are
| In src/ | What it has |
|-|-|
| words, sentences, script, captions | Reading the script's words and where its passages end, and captions with backspaces |
| timing, alignment, review | Matching words, and saying what became of each |
| grades, rulings, passages, tally, accuracy | The trainer's grades and excuses, and what's worked out from all that |
| stopwatch, session | One session, with no input or output |
| app, view, chart, transcript, palette, wording | The keys and the screen |
| feed, report, report_files, main | Files, the report and the command line |
