// Captions that come through a followed file, which is only added to.
import ../main { following, run_meter }
import ../testing/keys { ctrl_e, ctrl_p, ctrl_q, ctrl_s, ctrl_x, home }
import ../testing/scripts { late_storm, two_sentences, welcome, word_a_second }

with main

test "captions are followed in a file while another program writes it" {
  warm_up = "good evening from yesterday "
  run = run_meter("news.txt --follow live.txt", welcome, warm_up, meter => {
    meter.press(0s, ctrl_p)
    meter.press(1s, "stray keys")
    meter.change_file(2920ms, :add("Good evenign"))
    meter.change_file(7920ms, :add("\x08\x08ng\r\nwelcome"))
    meter.press(19s, ctrl_s + ctrl_q)
  })

  saved = run.reports[0]
  expect saved.ranking() == ["1. At 0:01, 6.0s behind"]
  expect saved.differences == ["0:03 missing: and"] and saved.captions == "Good evening\nwelcome"
}

// The file is also read every 50ms from the opening, but never between these changes and keys.
test "a followed file is up to date at each key, however lately it was written" {
  run = run_meter("news.txt --follow live.txt", welcome, opened_at: -1020ms, meter => {
    meter.change_file(-10ms, :add("testing "))
    meter.press(0s, ctrl_p)
    meter.change_file(1990ms, :add("Good morning"))
    meter.change_file(3990ms, :add("\x08".repeat(7)))
    meter.press(4s, ctrl_s + ctrl_q)
  })

  expect run.reports[0].captions == "Good "
}

test "a finish keeps what was written to the followed file just before it" {
  run = run_meter(following, late_storm, meter => {
    meter.press(0s, ctrl_p)
    meter.change_file(1980ms, :add(two_sentences))
    meter.press(5500ms, ctrl_p)
    meter.change_file(5990ms, :add("um "))
    meter.press(6s, ctrl_x)
    meter.press(8500ms, ctrl_s + ctrl_q)
  })

  expect run.reports[0].captions == two_sentences + "um "
}

test "an excuse is withdrawn when a followed file erases its word and writes it again" {
  run = run_meter("news.txt --follow live.txt", word_a_second("one two three four"), meter => {
    meter.press(0s, ctrl_p)
    meter.change_file(5s, :add("one deux three four "))
    meter.press(6s, home + ctrl_e + ctrl_s)
    meter.change_file(7s, :add("\x08".repeat(16) + "deux three four "))
    meter.press(8s, ctrl_s + ctrl_q)
  })

  expect run.reports[0].differences == ["0:02 changed: two -> deux (excused)"]
  expect run.reports[1].differences == ["0:02 changed: two -> deux"]
}
