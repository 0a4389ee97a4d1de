// Cuts a report or a summary into its parts, and fails the test if it isn't laid out as one.
import ../report
import ../session { Session }

// A list that says "None." is empty here. A summary has no differences or captions.
pub data Report {
  text: Text,
  opening: Text,
  words: Text,
  accuracy: Text,
  delay: Text?,
  warnings: List<Text>,
  passages: List<RankedPassage>,
  costliest: List<Text>,
  differences: List<Text>?,
  captions: Text?,
}

// The heading is as in "1. At 0:01, 2.0s behind".
pub data RankedPassage { heading: Text, said: Text, captioned: Text }

// The two warnings, as `warnings` has them.
pub const unread_warning = "the caption file couldn't be read."

pub fn rewrite_warning(first_at: Str) -> Text {
  "the caption file was cut or rewritten, first at {first_at}."
}

pub fn Report.of(text: Str) -> Report {
  (lists, captions) = without_last_break(text).cut_text("\n\nFinal captions\n")
  sections = lists.split_text("\n\n").map(section => section.lines())
  expect sections.size == if captions is none { 3 } else { 4 }

  totals = sections[0]
  delay = totals.get(3)?.strip_prefix("Delay: ")
  warnings = totals[if delay is none { 3 } else { 4 }..]
  expect text.count("Warning") == warnings.size

  Report {
    text,
    opening: totals[0],
    words: after_label("Words: ", totals[1]),
    accuracy: after_label("Accuracy: ", totals[2]),
    delay,
    warnings: warnings.map(line => after_label("Warning: ", line)),
    passages: listed("Furthest behind", sections[1]).chunks(3).map(lines => RankedPassage {
      heading: lines[0],
      said: after_label("   Said:      ", lines[1]),
      captioned: after_label("   Captioned: ", lines[2]),
    }),
    costliest: listed("Costliest errors", sections[2]),
    differences: sections.get(3).map(lines => listed("Differences", lines)),
    captions,
  }
}

// What Ctrl-S would save.
pub fn report_of(session: Session, passage_count: Size = 5) -> Report {
  Report.of(report.full(session, passage_count))
}

// The score and its verdict, as in "100.00%, pass so far".
pub fn Report.outcome(self) -> Text { @accuracy.cut_text(". ").0 }

pub fn Report.ranking(self) -> List<Text> { @passages.map(passage => passage.heading) }

fn without_last_break(text: Str) -> Str {
  text.strip_suffix("\n") else panic("a report ends with a line break")
}

fn after_label(label: Str, line: Str) -> Text {
  expect line.starts_with(label)
  line.trim_prefix(label)
}

fn listed(title: Str, lines: [Str]) -> List<Text> {
  expect lines[0] == title and lines.size > 1
  if lines[1..] == ["None."] { [] } else { lines[1..].map(line => copy line) }
}
