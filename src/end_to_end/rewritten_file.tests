// A followed file that's cut or rewritten.
import ../main { FileChange, following, run_meter }
import ../testing/keys { ctrl_g, ctrl_n, ctrl_p, ctrl_q, ctrl_s, ctrl_x }
import ../testing/reports { rewrite_warning }
import ../testing/scripts {
  finished_totals, first_sentence, four_sentences, greeting, late_storm, two_sentences, welcome,
  whole_bulletin,
}
import ../time_text

with main

test "a caption file that's emptied doesn't take the session's words with it" {
  run = run_meter("news.txt --follow live.txt", welcome, meter => {
    meter.press(0s, ctrl_p)
    meter.change_file(2s, :add("Good "))
    meter.change_file(3s, :rewrite(""))
    meter.change_file(4s, :add("evening"))
    meter.press(5s, ctrl_q)
  })

  expect run.last_screen.contains("got shorter")
  expect run.last_screen.contains("2 matched") and not run.last_screen.contains("Can't follow")
}

test "a caption file that's rewritten isn't taken for one that was added to" {
  run = run_meter("news.txt --follow live.txt", welcome, warm_up: "testing ", meter => {
    meter.press(0s, ctrl_p)
    meter.change_file(3s, :rewrite("Good evening "))
    meter.change_file(4s, :add("and welcome "))
    meter.press(5s, ctrl_q)
  })

  expect run.summary is some(summary) and summary.passages[0].captioned == "and welcome"
  expect run.last_screen.contains("was rewritten")
}

test "the report and the summary say when the caption file was first rewritten" {
  run = run_meter(following, greeting, meter => {
    meter.press(0s, ctrl_p)
    meter.change_file(600ms, :add("Good evening too "))
    meter.change_file(1500ms, :rewrite(first_sentence))
    meter.change_file(2500ms, :rewrite("Hello "))
    meter.press(4s, ctrl_s + ctrl_q)
  })

  expect run.reports[0].captions == "Good evening too "
  for report in run.last_report_and_summary() {
    expect report.delay is not none and report.warnings == [rewrite_warning("0:01")]
  }
}

test "a caption file that's only rewritten before the start gets no warning" {
  time = each(-520ms, -10ms)
  run = run_meter(following, greeting, warm_up: "testing ", opened_at: -1020ms, meter => {
    meter.change_file(time, :rewrite("Hello "))
    meter.press(0s, ctrl_p)
    meter.press(4s, ctrl_s + ctrl_q)
  })

  for report in run.last_report_and_summary() { expect report.warnings == [] }
}

test "once the caption file has been rewritten, neither a pass nor a fail is given" {
  (captions, grading, expected): (Str, Text, Str) = each(
    (four_sentences, "", "100.00%, undecided"),
    (first_sentence, ctrl_n + ctrl_g, "81.25%, undecided"),
  )

  run = run_meter("news.txt --pass 90 --follow live.txt", whole_bulletin, meter => {
    meter.press(0s, ctrl_p)
    meter.change_file(3500ms, :add(captions))
    meter.change_file(5s, :rewrite("Hello "))
    meter.press(8s, grading + ctrl_s + ctrl_q)
  })

  for report in run.last_report_and_summary() {
    expect report.outcome() == expected
    expect report.delay is not none and report.warnings.size == 1
  }
}

test "a rewrite from before the finish keeps its warning, and leaves the verdict undecided" {
  (is_paused, shown) = each((false, "0:04"), (true, "0:05"))
  run = run_meter(following, late_storm, meter => {
    meter.press(0s, ctrl_p)
    meter.change_file(1980ms, :add(two_sentences))
    if not is_paused { meter.change_file(4500ms, :rewrite("Hello ")) }
    meter.press(5500ms, ctrl_p)
    if is_paused { meter.change_file(5990ms, :rewrite("Hello ")) }
    meter.press(6s, ctrl_x)
    meter.press(8500ms, ctrl_s + ctrl_q)
  })

  for report in run.last_report_and_summary() {
    expect report.opening.starts_with("Finished at 0:05")
    expect report.outcome() == "100.00%, undecided"
    expect report.delay is not none and report.warnings == [rewrite_warning(shown)]
  }
}

test "after a finish, the followed file can be added to, rewritten or removed with no warning" {
  changes: List<FileChange> = [:rewrite("Hello "), :rewrite("Hello"), :delete]
  run = run_meter(following, late_storm, meter => {
    meter.press(0s, ctrl_p)
    meter.change_file(1980ms, :add(two_sentences))
    meter.press(5500ms, ctrl_p)
    meter.press(6s, ctrl_x)
    meter.change_file(6200ms, :add("um "))
    for at, change in changes {
      time = 6400ms + 200ms * at
      meter.change_file(time, change)
      screen = meter.screen(time + 200ms)
      expect screen.contains("FINISHED") and screen.contains("^Q quit")
      expect not screen.contains("Can't follow")
    }

    meter.press(8500ms, ctrl_s + ctrl_q)
  })

  expect run.reports[0].captions == two_sentences
  for report in run.last_report_and_summary() {
    expect report.text.starts_with(finished_totals) and report.warnings == []
  }
}

type Happening = pause | save | add | cut | rewrite

// One thing happens each second. A key is pressed on the second, and a file is changed just after.
test "every report from a session's first rewrite on has the warning, and no other does" (
  happenings: [Happening; 8],
) {
  warm_up = "testing testing "
  run = run_meter(following, greeting, warm_up, meter => {
    var file: Text = warm_up
    for at, happening in happenings {
      match happening {
        :pause => meter.press(1s * at, ctrl_p)
        :save => meter.press(1s * at, ctrl_s)
        :add => file.add("Good evening ")
        :cut => _ = file.pop()
        :rewrite => file.insert(0, "{at}")
      }

      meter.change_file(1s * at + 200ms, :rewrite(file))
    }

    meter.press(9s, ctrl_q)
  })

  var is_started = false, is_running = false, time = 0s
  var warnings = List<Text>(), in_reports = List<List<Text>>()
  for happening in happenings {
    if is_running { time += 1s }
    match happening {
      :pause => (is_started, is_running) = (true, not is_running)
      :save => in_reports.push(warnings)
      :cut | :rewrite if is_started and warnings.is_empty() =>
        warnings.push(rewrite_warning(time_text.clock(time)))
      else => {}
    }
  }

  expect run.reports.map(report => report.warnings) == in_reports
  expect (run.summary?.warnings else []) == warnings
}
