# Notes

## Open questions
- **How do captions arrive?** SPEC.md doesn't say. They can be typed at this screen, which is also
  how steno software usually sends them, or be added to a file that the screen follows.
- **What happens to captions during a pause?** They're kept, and count as arriving at the moment of
  the pause. So a captioner can finish a sentence, but those words look less late than they were.
- **Is a word that comes after the allowed delay late, or lost?** It's called missing until it
  comes, and is then matched, with its real delay.
- **Can an omission or an addition be excused, as well as a rewording?** Yes, since a paraphrase
  that keeps a few of the speaker's words leaves some of each around them.

## Rules that must always hold
1. Matched words keep their order, and each is matched at most once.
2. A word is only called matched if the captioner wrote that very word.
3. Recent speech isn't called missing until the allowed delay has passed.
4. Erased text never counts as a word in the final captions.
5. Time spent paused never counts against the captioner.
6. The passages that are saved are the ones where the captioner fell furthest behind.
7. Saving never replaces a file.
