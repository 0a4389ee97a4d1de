// A followed file that's missing or can't be read.
import ../main { Obstacle, following, run_meter }
import ../testing/keys { ctrl_p, ctrl_q, ctrl_s, ctrl_x, make_first_serious }
import ../testing/reports { Report, rewrite_warning, unread_warning }
import ../testing/scripts {
  finished_totals, first_sentence, greeting, late_storm, second_sentence, two_sentences, welcome,
}

with main

test "the screen says so while the caption file isn't there" {
  run = run_meter(following, welcome, meter => meter.press(0s, ctrl_q))
  expect run.last_screen.contains("Can't follow the captions")
  expect run.last_screen.contains("^Q quit")
}

test "the clock doesn't start while the caption file can't be read, so no warm-up is scored" {
  run = run_meter(following, greeting, opened_at: -4s, meter => {
    meter.change_file(-3s, :add("warm up "))
    meter.change_file(-3s, :block(:denied))
    meter.press(-2s, ctrl_p)
    refused = meter.screen(-1s)
    expect refused.contains("READY") and refused.contains("Not started")
    expect refused.contains(`"live.txt": access is denied`)

    meter.change_file(-1s, :unblock(:denied))
    meter.press(0s, ctrl_p)
    meter.change_file(1s, :add(first_sentence))
    meter.press(2500ms, ctrl_q)
  })

  expect run.summary is some(summary)
    and summary.words.starts_with("4 matched (0 late), 0 missing, 0 changed, 0 added")
  expect run.last_screen.contains("LIVE  0:02") and not run.last_screen.contains("Not started")
}

test "whatever keeps the caption file from being read, only the start is refused" {
  obstacle = each(Obstacle.all)
  run = run_meter(following, greeting, opened_at: -4s, meter => {
    meter.change_file(-3s, :add("warm up "))
    meter.change_file(-3s, :block(obstacle))
    meter.press(-2s, ctrl_p)
    refused = meter.screen(-1s)
    expect refused.contains("READY") and refused.contains("Not started")

    meter.change_file(-1s, :unblock(obstacle))
    meter.press(0s, ctrl_p)
    meter.change_file(1s, :add("Good "))
    meter.change_file(1s, :block(obstacle))
    meter.press(2s, ctrl_p)
    expect meter.screen(3s).contains("PAUSED")
    meter.press(4s, ctrl_p)
    expect meter.screen(5s).contains("^P pause")

    meter.change_file(5s, :unblock(obstacle))
    meter.press(6s, ctrl_s + ctrl_q)
  })

  expect run.reports[0].captions == "Good " and run.reports[0].warnings == []
}

test "a session whose caption file was moved away warns of it and is undecided, for good" {
  run = run_meter(following, late_storm, meter => {
    meter.press(0s, ctrl_p)
    meter.change_file(1s, :add(first_sentence))
    meter.change_file(1500ms, :move_away)
    meter.press(5s, ctrl_s)
    meter.press(5500ms, ctrl_p)
    meter.press(6s, ctrl_x + make_first_serious + ctrl_s)
    meter.change_file(7s, :move_back)
    meter.press(8s, ctrl_s + ctrl_q)
  })

  expect run.reports[0].warnings == [unread_warning] and run.reports[0].delay is not none
  expect run.reports[2] == run.reports[1]
  for report in run.last_report_and_summary() {
    expect report.words.starts_with("4 matched (0 late), 4 missing")
    expect report.outcome() == "75.00%, undecided"
    expect report.warnings == [unread_warning] and report.delay is not none
  }
}

test "a session can be finished while its file can't be read, and the screen goes on saying so" {
  run = run_meter(following, late_storm, meter => {
    meter.press(0s, ctrl_p)
    meter.change_file(1980ms, :add(two_sentences))
    meter.change_file(5s, :block(:denied))
    meter.press(5500ms, ctrl_p)
    meter.press(6s, ctrl_x)
    meter.change_file(7s, :unblock(:denied))
    meter.press(8500ms, ctrl_s)
    meter.press(9s, ctrl_q)
  })

  expect run.reports[0].text.starts_with(finished_totals.replace("%, pass", "%, undecided"))
  expect run.reports[0].warnings == [unread_warning] and run.last_screen.contains("Can't follow")
}

test "a caption file that can be read again leaves no warning" {
  run = run_meter(following, late_storm, meter => {
    meter.press(0s, ctrl_p)
    meter.change_file(1s, :add(first_sentence))
    meter.change_file(1500ms, :block(:denied))
    meter.change_file(2s, :unblock(:denied))
    meter.change_file(2500ms, :add(second_sentence))
    meter.press(5500ms, ctrl_p)
    meter.press(6s, ctrl_x + ctrl_s + ctrl_q)
  })

  expect run.reports[0].text.starts_with(finished_totals) and run.reports[0].warnings == []
}

test "captions that were written while the file couldn't be read are timed from its return" {
  run = run_meter(following, late_storm, meter => {
    meter.press(0s, ctrl_p)
    meter.change_file(1s, :add(first_sentence))
    meter.change_file(1500ms, :block(:denied))
    meter.change_file(2s, :add(second_sentence))
    meter.change_file(4500ms, :unblock(:denied))
    meter.press(5500ms, ctrl_p + ctrl_x + ctrl_s + ctrl_q)
  })

  saved = run.reports[0]
  expect saved.words.starts_with("8 matched (4 late)")
  expect saved.outcome() == "100.00%, pass" and saved.warnings == []
}

test "a file that's moved away and back is a rewrite, and deleting it adds a second warning" {
  run = run_meter(following, late_storm, meter => {
    meter.press(0s, ctrl_p)
    meter.change_file(1s, :add(first_sentence))
    meter.change_file(1500ms, :move_away)
    meter.change_file(2500ms, :move_back)
    meter.change_file(3s, :add(second_sentence))
    meter.press(3500ms, ctrl_s)
    meter.change_file(4s, :delete)
    meter.press(5500ms, ctrl_p + ctrl_x + ctrl_s + ctrl_q)
  })

  (moved, deleted) = (run.reports[0], run.reports[1])
  expect moved.words.starts_with("8 matched") and moved.outcome() == "100.00%, undecided"
  expect moved.warnings == [rewrite_warning("0:02")]
  expect deleted.warnings == [rewrite_warning("0:02"), unread_warning]
}

// The final report, if a warm-up is deleted at `time` and the file is made afresh at 1.5s.
fn after_deleting(warm_up: Str, time: Duration) -> Report {
  run = run_meter(following, late_storm, warm_up, meter => {
    if time < 0s { meter.change_file(time, :delete) }
    meter.press(0s, ctrl_p)
    if time >= 0s { meter.change_file(time, :delete) }
    meter.change_file(1500ms, :add(first_sentence))
    meter.change_file(2s, :add(second_sentence))
    meter.press(5500ms, ctrl_p)
    meter.press(6s, ctrl_x + ctrl_s + ctrl_q)
  })

  run.reports[0]
}

test "deleting a warm-up before the start costs nothing" {
  saved = after_deleting(each("warm up ", first_sentence), -500ms)
  expect saved.text.starts_with(finished_totals) and saved.warnings == []
}

test "a warm-up that's deleted in the session comes back as a rewrite, however it begins" {
  saved = after_deleting(each("warm up ", first_sentence), 300ms)
  expect saved.words.starts_with("4 matched (0 late), 4 missing")
  expect saved.outcome() == "75.00% to 100.00%, undecided"
  expect saved.warnings == [rewrite_warning("0:01")]
}
