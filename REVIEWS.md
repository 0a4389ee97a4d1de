# Reviews

## 2027-01-07, at 99cf67e
I ran the built program on a pseudo-terminal, in real time. I tried finishing with keys sent
together, with a half-typed word, and with the followed file added to, cut, moved or removed just
before and after Ctrl-X. I also tried links, a report as the followed file, odd text and encodings,
tiny screens, and sessions of up to 40,000 words. In 300 random sessions, typed and followed,
finishing changed no judgment, only grading changed a finished report, no grading overturned a
verdict, and the costs and the final captions were right. I didn't try Ctrl-Z.

Script T below is the ticket's: "Good evening to you." from 0.2, "The mayor spoke today." from 1.0
and "A storm is coming." from 20.0, with words 0.1 apart.

### Bugs
**1. Late in a long typed session, the meter falls behind and blames the captioner.**
- Input: no `--follow`, and the default limits. The script has 30,000 words in its first 20 s, drawn
  as in test/long_session.py, with a full stop after every 12th. They're pasted in once a second,
  with 2% wrong, to stand for the first hours. A save at 33 s is answered within a second, and has
  0 late. From 35 s, the script has 100 five-character words, 0.3 s apart, which is 200 a minute,
  with a full stop after every 10th. Each is typed with its space, 1.0 s after it's spoken.
- Right answer: each of those ten passages is about 1 s behind, and no word is late. The same
  captions through `--follow` give 1.0s or 1.1s, and typed after 20,000 words they give 1.1s.
  README.md gives 30,000 words as a tested size, at which it said that ten keys add a quarter of a
  second.
- What it did: the passages were 2.0, 2.9, 3.7, 4.7, 5.9, 4.7, 7.9, 5.8, 10.6 and 9.4 s behind, and
  37 words were late, with no warning. A second run gave up to 8.6 s, and 32 late. So half a minute
  of steady typing is enough to put false delays in "Furthest behind". The size at which this
  starts will depend on the machine.

**2. No report can be saved if `--out` is a link from the working folder to one outside it.**
- Input: `ln -s` a writable folder from outside the working folder as `reports`, and run script T
  with `--out reports`. Start, caption, and press Ctrl-P, Ctrl-X and Ctrl-S.
- Right answer: caption-report-1.txt is saved there. The user named the folder, and the save works
  by its real path, or through a link that's itself outside the working folder.
- What it did: it opened with no complaint, and only at Ctrl-S said `Not saved: "reports": access is
  denied`. The folder can't be changed during a session, so quitting lost the list of differences
  and the final captions. `--out shared/reports`, where `shared` is such a link, fails too.
- A script or a followed file that's reached through such a link, as in `scripts/s.txt`, is refused
  at launch with "access is denied", and with advice to edit package.stet. If the followed link is
  made after the start, none of its captions are read.

### For the owner to decide
These follow README.md, NOTES.md or a ticket, but could hurt a user. Unless one says otherwise, it
has script T and `--allowed 2s --pass 90`, and ends with a pause and Ctrl-X.
1. **Words that were just dropped escape the final verdict.** This is the open question in NOTES.md.
   With no options, "Good evening to you. " at 1.0, "today. " at 2.0 and a pause at 4.8 give
   "100.00%, pass" and no differences. With the pause at 5.5, "The mayor spoke" is missing, and
   even as minor it gives "95.00%, fail".
2. **A final report doesn't say that the caption file couldn't be read.** The followed file is
   renamed at 1.5, and the second sentence is added to it under its new name. The screen warns, but
   once the omission is graded serious, the report has "75.00%, fail" and no warning. A rewrite
   would have given a warning and "undecided".
3. **Removing the last session's file before the start spoils the next.** The meter is opened on a
   file that holds "warm up", which is removed before Ctrl-P. "Good " then makes a new file at 1.0.
   That word is skipped and called missing, and the verdict is "undecided" for good.
4. **Captions with no right word can pass.** Twelve words "x" for a sentence of twelve give "91.66%
   to 100.00%, pass", since the one difference costs at most 1. Likewise, 30,000 wrong words graded
   as standard score 95.83%.
5. **A finished session can score up to 1 s of script that wasn't played.** With both sentences
   right, "The storm " at 19.4 and a pause at 19.5 give "Finished at 0:19", 10 words and "0:20
   changed: A -> The". A stray "is " instead is matched, and isn't an error. The ticket says that
   the rest of the script counts for nothing, but also that finishing changes no match.
6. **A word that the pause cuts off is an error in the final score.** "Good evening to you. The may"
   at 2.0 and a pause at 2.1 give "changed: mayor -> may", though "mayor" wasn't yet due.
7. **Gaps that the owner has accepted now reach a final report with no warning.** In a script with
   end times, one line without one makes the others' count as missing words. So do durations in
   the second column, and perfect captions then scored "0.00% to 100.00%". Two stray words side by
   side put a dropped sentence first, "6.1s behind". A sentence that came after the grace was left
   out of "Furthest behind".
