// Saving reports with Ctrl-S.
import io
import ../main { run_meter, typing }
import ../testing/keys { backspace, ctrl_j, ctrl_p, ctrl_q, ctrl_s }
import ../testing/reports { Report }
import ../testing/scripts { late_storm, two_sentences, welcome }

with main

test "Ctrl-S saves a new report each time" {
  run = run_meter("news.txt --out reports", welcome, meter => {
    meter.press(0s, ctrl_p)
    meter.press(6s, "good morning " + ctrl_s)
    meter.press(7s, backspace.repeat(8) + "evening " + ctrl_s)
    meter.press(8s, ctrl_q)
  })

  expect run.last_screen.contains("Saved as caption-report-2.txt.")
  expect io.read_text("reports/caption-report-1.txt").contains("evening -> morning")
  expect Report.of(io.read_text("reports/caption-report-2.txt")).captions == "good evening "
}

test "a save that fails is reported, and the passages are still printed at the end" {
  Fs.free_bytes = 0
  run = run_meter("news.txt", welcome, meter => {
    meter.press(0s, ctrl_p)
    meter.press(6s, "good evening " + ctrl_s)
    meter.press(7s, ctrl_q)
  })

  expect run.last_screen.contains("Not saved: ") and Fs.files.size == 1
  expect run.summary?.ranking() == ["1. At 0:01, 5.0s behind"]
}

test "the folders for reports are only made by a save" {
  saves = each(false, true)
  _ = run_meter("news.txt --out new/june", welcome, meter => {
    meter.press(0s, if saves { ctrl_s + ctrl_q } else { ctrl_q })
  })

  expect io.exists("new") == saves and io.exists("new/june/caption-report-1.txt") == saves
}

test "Ctrl-J is a line break in the final captions" {
  run = run_meter(typing, late_storm, meter => {
    meter.press(0s, ctrl_p)
    meter.press(2s, "Good evening" + ctrl_j + "to you. ")
    meter.press(3s, ctrl_s + ctrl_q)
  })

  expect run.reports[0].words.starts_with("4 matched")
  expect run.reports[0].captions == "Good evening\nto you. "
}

test "a report from before the start has nothing in it" {
  run = run_meter(typing, late_storm, meter => {
    meter.press(2s, two_sentences)
    meter.press(3s, ctrl_s + ctrl_q)
  })

  saved = run.reports[0]
  expect saved.opening.starts_with("Played 0:00 of 0:20")
  expect saved.words
    == "0 matched (0 late), 0 missing, 0 changed, 0 added, 0 excused, 0 not yet due."
  expect saved.accuracy == "no words to score." and saved.delay is none
  expect saved.passages == [] and saved.costliest == [] and saved.differences == []
  expect saved.captions == ""
}
