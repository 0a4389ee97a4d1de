# Notes

## Open questions
None.

## Rules that must always hold
1. Matched words keep their order, and each is matched at most once.
2. A word is only called matched if the captioner wrote that very word.
3. Recent speech isn't called missing until the allowed delay has passed.
4. Erased text never counts as a word in the final captions.
5. Time spent paused never counts against the captioner.
6. The passages that are saved are the ones where the captioner fell furthest behind.
7. Saving never replaces a file.
8. A late word that's alone never raises any delay that's shown or saved, and every other matched
   word has its real delay.
9. No grading or excusing of the ungraded differences could overturn a verdict of pass or fail.
10. A grade never outlives the captioned words that it was given for.
11. Neither grading nor finishing changes a match or a delay, and finishing changes no grade.
12. Once a session is finished, only grading and excusing change its report.
13. A report never hides that the meter saw its caption file rewritten during the session.
14. There's no pass or fail while the followed file is missing or can't be read, or if it was so at
    the finish.
15. Deleting the followed file before the start costs the captioner nothing.

## Other rules
These are the ones that neither SPEC.md nor README.md gives.

### Words and sentences
- Case, and punctuation around a word, don't matter. Accents and punctuation inside it do, so "were"
  isn't "we're", and "9" isn't "nine". Marks with no letter or digit, such as >> and ♪, aren't
  words.
- A currency sign or % that touches a word is part of it, and so is a minus sign or a decimal point
  that begins a number. So "-5", ".5", "$5" and "5%" aren't "5", and a minus sign parts no words.
- Closing marks after an ellipsis, as in "really…?", stay with its word, and the next word is read
  as if a space came before it. So "to...-5" has minus five.
- A title or initials have to be a whole word, so "1st.", "Q&A." and "Ph.D." end a sentence. So does
  another mark after their full stop, as in "U.S.?", or a full stop after a space, as in "Mr .".
- A sentence goes on if a comma, colon, semicolon or dash is joined to its end mark, as in "etc.,"
  or "Calif.-based". No sentence ends inside a word, or at a full stop that begins one, as in ".5".
  After a word with Greek letters, ";" is a question mark.

### Time and matching
- Captions that are typed before the first Ctrl-P are ignored. Any that come during a pause count as
  arriving at the moment of the pause.
- The clock runs on after the last word, so that the captioner can finish.
- Keys that arrive together do just what they would have done one at a time.
- As many words as possible are matched. A tie goes to matches that are neighbors, and then to the
  least delay. So later captions can change which words were matched, and a word that's called
  missing is matched if it comes within the grace.
- Between two matches, spoken and captioned words are paired as changed, those that look alike
  first. The rest are missing or added.
- A passage only has the words that have been spoken so far, so its first word isn't alone until the
  second is spoken. An added word between two matched neighbors doesn't make them alone.
- A word that's not yet due at a finish is shown as said, parts the differences on each side of it,
  and can make its neighbor alone.

### Grades and excuses
- A grade or an excuse covers one run of errors as it stood then. It's withdrawn if the captioned
  words that it was given for are erased or respelled, even if they're put back at once. If later
  captions have split the run, it's withdrawn from every piece that still has it.
- Differences that were graded or excused separately stay separate. Ungraded errors that are next to
  each other are one difference, so one that goes back to ungraded joins its ungraded neighbors.
- A wrong word that's later written for a graded or excused omission is ungraded. If it's graded or
  excused and then erased, the omission has its old grade or excuse again. Making a difference
  ungraded clears all that its words were ever given.
- If later captions pair a spoken and a captioned word from different differences, the pair keeps a
  grade or an excuse only if both had the same one. It goes with the spoken word's difference.

### What's shown and saved
- Delays are shown rounded up to a tenth of a second.
- The score has one figure if its two ends are the same once they're rounded down.
- A word that's matched early is unspoken until its time, which keeps "so far" in the verdict. A
  word is "not yet due" if the "Words:" line counts it so.
- The "Accuracy:" line says "1 words" when N is 1, for programs that read it.
- `--pass` takes only digits and a point with one or two after it, so not "98%", "+98", "1e2" or
  "98.120". It's shown without trailing zeros.

### Files
- If the file to follow is there but can't be read when the meter is opened, it says so and exits.
  Later, that never stops a pause, a resume or a finish. If it couldn't be read at the finish, the
  screen goes on saying so.
- After a rewrite, the file is followed from its new end, so what the rewrite put there is skipped.
  Of what it held when the meter was opened, only the last 4 KB is watched for a rewrite.
- The return of a file that went with text in it is a rewrite at the time when it's read, even if it
  was only moved away and back. One that was empty when it went is read from its start.
- The meter refuses to open if `--out` is below a file, is a link to nothing or can't be looked at.
- A script or a followed file that's reached by a link inside the `--out` folder can only be read if
  the link stays in that folder or the working folder.
