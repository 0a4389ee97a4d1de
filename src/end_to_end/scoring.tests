// The accuracy score and its verdict, as the trainer grades.
import ../main { Run, run_meter }
import ../testing/keys { backspace, ctrl_e, ctrl_g, ctrl_n, ctrl_p, ctrl_q, ctrl_s, home }
import ../testing/scripts { first_sentence, four_sentences, whole_bulletin }

with main

test "perfect captions pass at any mark" {
  (options, mark) = each(
    ("", "98"),
    ("--pass 100", "100"),
    ("--pass 97.5", "97.5"),
    ("--pass 90.00", "90"),
    ("--pass .05", "0.05"),
    ("--pass 0", "0"),
  )

  run = run_meter("news.txt {options}", whole_bulletin, meter => {
    meter.press(0s, ctrl_p)
    meter.press(3s, ctrl_s)
    meter.press(3500ms, four_sentences)
    meter.press(8s, ctrl_s + ctrl_n)
    meter.press(9s, ctrl_q)
  })

  expect run.reports[0].accuracy == "no words to score."
  for report in run.last_report_and_summary() {
    expect report.accuracy
      == "100.00%, pass. 16 words, 0 minor, 0 standard, 0 serious, 0 ungraded, {mark}% to pass."
    expect report.costliest == []
  }

  expect run.last_screen.contains("Nothing is ungraded.")
}

// The captions come at 3.5s. At 8s a report is saved, and another after each of the steps.
fn graded(captions: Str, steps: [Str], options: Str = "--pass 90") -> Run {
  run_meter("news.txt {options}", whole_bulletin, meter => {
    meter.press(0s, ctrl_p)
    meter.press(3500ms, captions)
    meter.press(8s, ctrl_s + steps.map(keys => keys + ctrl_s).join(""))
    meter.press(9s, ctrl_q)
  })
}

test "grading two changed words narrows the score" {
  (options, verdicts) =
    each(("--pass 90", ["undecided", "pass", "pass"]), ("", ["undecided", "undecided", "fail"]))

  captions = four_sentences.replace(" to ", " too ").replace("mayor", "major")
  run = graded(captions, [home + ctrl_g, ctrl_n + ctrl_g + ctrl_g], options)
  expect run.outcomes() == [
    "87.50% to 100.00%, {verdicts[0]}",
    "92.18% to 98.43%, {verdicts[1]}",
    "95.31%, {verdicts[2]}",
  ]
  expect options == ""
    or run.reports[1].accuracy
      == "92.18% to 98.43%, pass. 16 words, 1 minor, 0 standard, 0 serious, 1 ungraded, 90% to pass."
  for report in run.last_report_and_summary() {
    expect report.words.contains("2 changed")
    expect report.costliest
      == ["0.50 0:01 changed: mayor -> major (standard)", "0.25 0:00 changed: to -> too (minor)"]
  }
}

test "a difference in two passages costs twice its weight" {
  run = graded(first_sentence + "Stay safe out there. ", [home + ctrl_g, ctrl_g, ctrl_g, ctrl_g])
  expect run.outcomes() == [
    "75.00% to 100.00%, undecided",
    "93.75%, pass",
    "87.50%, fail",
    "75.00%, fail",
    "75.00% to 100.00%, undecided",
  ]
  expect run.reports[3].accuracy.contains(" 8 words, 0 minor, 0 standard, 1 serious, 0 ungraded,")
}

test "a pass is only so far until the rest of the script is due" {
  (captions, first_save, at_end): (Str, Duration, Str) = each(
    (first_sentence, 4500ms, "25.00% to 100.00%, undecided"),
    ("Good evening ", 4s, "0.00% to 100.00%, undecided"),
  )

  run = run_meter("news.txt --pass 90", whole_bulletin, meter => {
    meter.press(0s, ctrl_p)
    meter.press(3500ms, captions)
    meter.press(first_save, ctrl_s)
    meter.press(8s, ctrl_s + ctrl_q)
  })

  expect run.outcomes() == ["100.00%, pass so far", at_end]
}

test "added words cost once, and aren't among the words that are scored" {
  run = graded(four_sentences.replace(" to ", " um uh to "), [home + ctrl_g, ctrl_e, ctrl_e])
  expect run.outcomes()
    == ["93.75% to 100.00%, pass", "98.43%, pass", "100.00%, pass", "93.75% to 100.00%, pass"]
  expect run.reports[2].accuracy.contains(" 16 words, 0 minor, 0 standard, 0 serious, 0 ungraded,")
  expect run.reports[2].words.contains("2 excused")
  expect run.reports[3].accuracy.contains("1 ungraded")
}

test "a grade is withdrawn when its word is erased and written again" {
  run = graded(four_sentences.replace("there", "their"), [
    home + ctrl_g,
    backspace.repeat(7) + "their. ",
    home + ctrl_e,
  ])

  expect run.outcomes()[1..] == ["98.43%, pass", "93.75% to 100.00%, pass", "100.00%, pass"]
  expect run.reports[2].accuracy.contains("0 minor, 0 standard, 0 serious, 1 ungraded")
  expect run.reports[3].accuracy.contains(" 16 words")
}

// Presses a key on each of two sentences as it goes missing, and then again on the second.
fn after_two_omissions(key: Str) -> Run {
  run_meter("news.txt --pass 90 --allowed 1s", whole_bulletin, meter => {
    meter.press(0s, ctrl_p)
    meter.press(600ms, first_sentence)
    meter.press(2500ms, ctrl_p + ctrl_n + key + ctrl_p)
    meter.press(3500ms, ctrl_p + ctrl_n + key + ctrl_s + key + ctrl_s + ctrl_q)
  })
}

test "omissions that are graded one after the other stay separate" {
  run = after_two_omissions(ctrl_g)
  expect run.outcomes() == ["87.50%, fail so far", "81.25%, fail so far"]
  first = "0.25 0:01 missing: The mayor spoke today. (minor)"
  expect run.reports[0].costliest == [first, "0.25 0:02 missing: A storm is coming. (minor)"]
  expect run.reports[1].costliest == ["0.50 0:02 missing: A storm is coming. (standard)", first]
}

test "omissions that are excused one after the other stay separate" {
  saved = after_two_omissions(ctrl_e).reports[1]
  expect saved.outcome() == "75.00% to 100.00%, undecided"
  expect saved.differences
    == ["0:01 missing: The mayor spoke today. (excused)", "0:02 missing: A storm is coming."]
}
