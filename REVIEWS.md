# Reviews

## 2027-01-07, at 99cf67e
I ran the built program on a pseudo-terminal, in real time. I tried finishing with keys sent
together, with a half-typed word, and with the followed file added to, cut, moved or removed just
before and after Ctrl-X. I also tried links, a report as the followed file, odd text and encodings,
tiny screens, and sessions of up to 40,000 words. In 300 random sessions, typed and followed,
finishing changed no judgment, only grading changed a finished report, no grading overturned a
verdict, and the costs and the final captions were right. I didn't try Ctrl-Z.

Script T below is the ticket's: "Good evening to you." from 0.2, "The mayor spoke today." from 1.0
and "A storm is coming." from 20.0, with words 0.1 apart.

### Bugs
**1. Late in a long typed session, the meter falls behind and blames the captioner.**
- Input: no `--follow`, and the default limits. The script has 30,000 words in its first 20 s, drawn
  as in test/long_session.py, with a full stop after every 12th. They're pasted in once a second,
  with 2% wrong, to stand for the first hours. A save at 33 s is answered within a second, and has
  0 late. From 35 s, the script has 100 five-character words, 0.3 s apart, which is 200 a minute,
  with a full stop after every 10th. Each is typed with its space, 1.0 s after it's spoken.
- Right answer: each of those ten passages is about 1 s behind, and no word is late. The same
  captions through `--follow` give 1.0s or 1.1s, and typed after 20,000 words they give 1.1s.
  README.md gives 30,000 words as a tested size, at which it said that ten keys add a quarter of a
  second.
- What it did: the passages were 2.0, 2.9, 3.7, 4.7, 5.9, 4.7, 7.9, 5.8, 10.6 and 9.4 s behind, and
  37 words were late, with no warning. A second run gave up to 8.6 s, and 32 late. So half a minute
  of steady typing is enough to put false delays in "Furthest behind". The size at which this
  starts will depend on the machine.

**2. No report can be saved if `--out` is a link from the working folder to one outside it.**
- Input: `ln -s` a writable folder from outside the working folder as `reports`, and run script T
  with `--out reports`. Start, caption, and press Ctrl-P, Ctrl-X and Ctrl-S.
- Right answer: caption-report-1.txt is saved there. The user named the folder, and the save works
  by its real path, or through a link that's itself outside the working folder.
- What it did: it opened with no complaint, and only at Ctrl-S said `Not saved: "reports": access is
  denied`. The folder can't be changed during a session, so quitting lost the list of differences
  and the final captions. `--out shared/reports`, where `shared` is such a link, fails too.
- A script or a followed file that's reached through such a link, as in `scripts/s.txt`, is refused
  at launch with "access is denied", and with advice to edit package.stet. If the followed link is
  made after the start, none of its captions are read.

### For the owner to decide
These follow README.md, NOTES.md or a ticket, but could hurt a user. Unless one says otherwise, it
has script T and `--allowed 2s --pass 90`, and ends with a pause and Ctrl-X.
1. **Words that were just dropped escape the final verdict.** This is the open question in NOTES.md.
   With no options, "Good evening to you. " at 1.0, "today. " at 2.0 and a pause at 4.8 give
   "100.00%, pass" and no differences. With the pause at 5.5, "The mayor spoke" is missing, and
   even as minor it gives "95.00%, fail".
2. **A final report doesn't say that the caption file couldn't be read.** The followed file is
   renamed at 1.5, and the second sentence is added to it under its new name. The screen warns, but
   once the omission is graded serious, the report has "75.00%, fail" and no warning. A rewrite
   would have given a warning and "undecided".
3. **Removing the last session's file before the start spoils the next.** The meter is opened on a
   file that holds "warm up", which is removed before Ctrl-P. "Good " then makes a new file at 1.0.
   That word is skipped and called missing, and the verdict is "undecided" for good.
4. **Captions with no right word can pass.** Twelve words "x" for a sentence of twelve give "91.66%
   to 100.00%, pass", since the one difference costs at most 1. Likewise, 30,000 wrong words graded
   as standard score 95.83%.
5. **A finished session can score up to 1 s of script that wasn't played.** With both sentences
   right, "The storm " at 19.4 and a pause at 19.5 give "Finished at 0:19", 10 words and "0:20
   changed: A -> The". A stray "is " instead is matched, and isn't an error. The ticket says that
   the rest of the script counts for nothing, but also that finishing changes no match.
6. **A word that the pause cuts off is an error in the final score.** "Good evening to you. The may"
   at 2.0 and a pause at 2.1 give "changed: mayor -> may", though "mayor" wasn't yet due.
7. **Gaps that the owner has accepted now reach a final report with no warning.** In a script with
   end times, one line without one makes the others' count as missing words. So do durations in
   the second column, and perfect captions then scored "0.00% to 100.00%". Two stray words side by
   side put a dropped sentence first, "6.1s behind". A sentence that came after the grace was left
   out of "Furthest behind".

## 2027-01-07, at 3d0bd57
A second review of the same code, which looked where the first didn't. I ran the built program in
real time, on a pseudo-terminal and in tmux. I tried sentence ends, signs and spaces in several
languages, Ctrl-Z with and without a shell, signals, and the same captions twice in a followed file.
I found no bug with folders moved or made mid-session, links pointed elsewhere, a save that fails
partway, keys sent with Ctrl-S, extreme options and times, control characters in a script,
resizing, or a terminal that isn't read for 90 s.

The first review's bug 1 came back, at up to 15.5 s. But its input squeezes all 30,000 words into
the 34 s in which a word can be matched. When I let a word repeat only within its own block of 110,
about 34 s of real speech, the worst delay was 1.1s, and memory was 73 MB in place of 529 MB. So a
real three hours may not show it, and README.md may overstate it. I didn't run for three hours.

Words below are 0.1 s apart, and script T is as above. To "finish and grade" is to press Ctrl-P,
Ctrl-X, Home and then Ctrl-G three times, which makes the first difference serious.

### Bugs
**1. Many sentence ends are missed, so dropped sentences cost too little, and a fail passes.**
- Input: `--pass 90`. From 0.2, the script is "皆さん こんばんは ニュース の 時間 です。 今夜 は 寒く
  なる でしょう。 市長 が 今日 話しました。 大きな 嵐 が 来ます。 家 に いて ください。". The first two
  sentences are captioned at 2.0. Finish and grade at 7.5.
- Right answer: the omission costs 3.00, for "72.72%, fail", as it does with "." in place of "。".
  NOTES.md says that a passage ends with a sentence once it has 4 words, and README.md allows
  Japanese with spaces.
- What it did: it cost 1.00, for "90.90%, pass", and "Furthest behind" had all five sentences as one.
- English has it too, if the mark follows a space, as in French or a tokenized script. With "Good
  evening to you. Here is the news for this cold night." captioned, dropping "Did the mayor speak ?
  Is a storm coming ? Stay in your homes !" gave "91.66%, pass". Without those spaces it's "75.00%,
  fail". Sentences that end in ` .`, `.»`, `.“`, `؟`, `।` or `…` are missed too, though `...` isn't.

**2. "Mr." or "U.S." ends a passage mid-sentence, so one error costs double, and a pass fails.**
- Input: `--pass 90`. From 0.2, the script is "Good evening to you. The mayor spoke with Mr. Smith
  about the storm today.". It's captioned at 2.0, with "Mrs. Jones" for "Mr. Smith". Finish and
  grade at 7.5.
- Right answer: the error is in one sentence, so it costs 1.00, for "92.85%, pass". That's what it
  gives if the script has "Mr Smith". No sentence, gap or 30th word ends a passage there.
- What it did: it cost 2.00, for "85.71%, fail", and "The mayor spoke with Mr." was ranked as a
  passage. "city council" for "U.S. Senate" did the same.

**3. A followed file that's deleted and made afresh with the same beginning loses captions, with no
warning.**
- Input: script T, `--allowed 2s --pass 90 --follow live.txt`. The file holds a warm-up, "Good
  evening to you. ". It's deleted at 0.3, and the screen says that it's gone. Writing "Good evening
  to you. " makes it afresh at 1.5, and "The mayor spoke today. " is added at 2.0. Finish and grade
  at 5.5.
- Right answer: a warning and "undecided", as when the warm-up is "warm up ". NOTES.md says that
  deleting the file and making it afresh counts as a rewrite.
- What it did: the first sentence was skipped and called missing, for "75.00%, fail", and neither
  the screen nor the report warned of a rewrite. It's the same if the file is deleted just before
  the start. The new file's first write has to begin with all of the old one, so this is rare.

**4. With no shell to suspend to, each Ctrl-Z takes a second off every later delay.**
- Input: run the meter as tmux's own command, as in `tmux new-session 'tmp/main s.txt --allowed
  2s'`. The script has "Good evening to you." from 0.2, captioned at 1.0, and "The mayor spoke
  today." from 6.0, captioned at 8.8. Press Ctrl-Z at 2.0, as a typist might for undo.
- Right answer: 4 late and 2.9s worst, as without the key. The clock should only stand still while
  the meter is suspended, and here it can't be, and goes on with no `fg`.
- What it did: 0 late and 1.9s worst, with no warning. Under `setsid -c`, three presses showed the
  second sentence as "0.0s behind".

**5. A minus sign after a currency sign or a colon is lost, so the wrong amount is matched.**
- Input: from 0.2, the script is "The balance is $-5 today. Tonight's low:-5 degrees.". The captions
  at 2.0 are "The balance is 5 today. Tonight's low: 5 degrees. ".
- Right answer: two errors. NOTES.md says that a minus sign that begins a number is part of it, and
  that "-5" and "$5" aren't "5".
- What it did: "100.00%, pass", and the report quotes the speech as "The balance is 5 today.". The
  correct captions "-$5" and "low: -5" were called changed.

### For the owner to decide
1. **Ctrl-Z in a shell spoils the session, unless the program being captioned is stopped too.** The
   clock stands still, as NOTES.md says, and then runs again with no warning in the report. After
   3 s away, all 12 later words of a followed file, each about 0.5 s behind, were "mistimed", for
   "25.00% to 100.00%". The keys in README.md don't list Ctrl-Z.
2. **Ctrl-C quits at once,** with the summary but no report, so the differences and the final
   captions are lost. It's beside Ctrl-X, and a typist may press it to copy.
3. **Symbols around a word are dropped like punctuation.** "A-" matches "A+", "C#" matches "C++",
   ">5" matches "<5" and "€ 5" matches "$ 5". A match can't be graded.
4. **Some right captions are errors.** A soft hyphen in the script gives what looks like "changed:
   coming -> coming". Turkish "ILIK" isn't "ılık", and "Hi,there" is one word.
5. **Keys that erase more than a character don't.** Ctrl-W and Ctrl-U do nothing, and Alt-Backspace
   erases one character, so "oops", Ctrl-W and "x" leave "oopsx".
6. **More of what aligners write is taken as speech.** One line with a start, an end and no word, as
   for a silence, makes every end time a word. A confidence column and "<sil>" are words too.
