// Finishing a session with Ctrl-X.
import io
import ../main { Meter, Run, run_meter, typing }
import ../testing/keys { backspace, ctrl_g, ctrl_p, ctrl_q, ctrl_s, ctrl_x, home }
import ../testing/scripts { finished_totals, late_storm, third_sentence, two_sentences }

with main

// The captions are typed at 2s, and the trainer pauses at 5.5s.
fn after_pause(captions: Str, act: fn(Meter) fails io.Error) -> Run {
  run_meter(typing, late_storm, meter => {
    meter.press(0s, ctrl_p)
    meter.press(2s, captions)
    meter.press(5500ms, ctrl_p)
    act(meter)
  })
}

test "a finish makes the verdict final, and saves nothing by itself" {
  run = after_pause(two_sentences, meter => {
    paused = meter.screen(5800ms)
    expect paused.contains("PAUSED") and paused.contains("100.00%, pass so far")
    meter.press(6s, ctrl_x)
    finished = meter.screen(7s)
    expect finished.contains("FINISHED") and finished.contains("100.00%, pass  0 ungraded")
    meter.press(8s, ctrl_s + ctrl_q)
  })

  expect run.reports.size == 1
  for report in run.last_report_and_summary() { expect report.text.starts_with(finished_totals) }
}

test "what was dropped before a finish is missing, and can be graded after it" {
  run = after_pause("Good evening to you. The mayor ", meter => {
    meter.press(6s, ctrl_x + ctrl_s + home + (ctrl_g + ctrl_s).repeat(3) + ctrl_q)
  })

  expect run.reports[0].words.starts_with("6 matched (0 late), 2 missing")
  expect run.reports[0].differences == ["0:01 missing: spoke today."]
  expect run.outcomes()
    == ["83.33% to 100.00%, undecided", "95.83%, pass", "91.66%, pass", "83.33%, fail"]
}

test "a finish keeps the captions that came during the pause" {
  run = after_pause("Good evening to you. The mayor ", meter => {
    meter.press(6s, "spoke today. " + ctrl_x + ctrl_s + ctrl_q)
  })

  expect run.reports[0].words.starts_with("8 matched (2 late)")
  expect run.outcomes() == ["100.00%, pass"]
}

test "a grade outlasts a finish, and any backspaces that come after it" {
  run = after_pause(two_sentences.replace("mayor", "major"), meter => {
    meter.press(6s, home + ctrl_g + ctrl_s + ctrl_x + ctrl_s)
    meter.press(7s, backspace.repeat(20) + "um " + ctrl_p)
    expect meter.screen(8s).contains("The session is finished.")
    expect not meter.screen(12500ms).contains("The session is finished.")
    meter.press(13s, ctrl_x)
    expect meter.screen(14s).contains("The session is finished.")
    meter.press(16s, ctrl_s + ctrl_q)
  })

  expect run.outcomes()[..2] == ["96.87%, pass so far", "96.87%, pass"]
  expect run.reports[2] == run.reports[1]
  expect run.reports[2].differences == ["0:01 changed: mayor -> major (minor)"]
}

test "a session isn't finished by a Ctrl-X from before its pause" {
  run = run_meter(typing, late_storm, meter => {
    meter.press(-800ms, ctrl_x)
    expect meter.screen(-500ms).contains("pause first")
    meter.press(0s, ctrl_p)
    meter.press(2s, two_sentences)
    expect not meter.screen(2500ms).contains("pause first")
    meter.press(3s, ctrl_x)
    expect meter.screen(3500ms).contains("pause first")
    meter.press(5500ms, ctrl_p + ctrl_s + ctrl_q)
  })

  expect run.reports[0].opening.starts_with("Played 0:05 of 0:20")
  expect run.outcomes() == ["100.00%, pass so far"]
}

test "finishing after the whole program changes only the report's opening" {
  run = run_meter(typing, late_storm, meter => {
    meter.press(0s, ctrl_p)
    meter.press(2s, two_sentences)
    meter.press(20500ms, third_sentence)
    meter.press(23s, ctrl_p + ctrl_s + ctrl_x + ctrl_s + ctrl_q)
  })

  (played, finished) = (run.reports[0], run.reports[1])
  expect played.opening.starts_with("Played 0:20 of 0:20")
  expect played.accuracy.starts_with("100.00%, pass. 12 words")
  expect finished.text == "Finished at" + played.text.trim_prefix("Played")
}
