// The session that README.md begins with.
import ../main { run_meter }
import ../script { Script }
import ../testing/keys { ctrl_g, ctrl_n, ctrl_p, ctrl_q, ctrl_s, ctrl_x }

with main

const readme: [u8] = embed "../../README.md"
const example: [u8] = embed "../../examples/greeting.txt"

test "the first session in README.md saves the report that's shown there" {
  lines = example.utf8_lossy()
  spoken = Script.parse(lines).words
  run = run_meter("news.txt", lines, meter => {
    meter.press(0s, ctrl_p)
    for at, word in spoken {
      typed = (if at > 0 { " " } else { "" }) + word.text.replace("big", "huge")
      meter.press(word.time + 1950ms, typed)  // A delay is rounded up, so this is shown as 2.0s.
    }

    meter.press(12s, ctrl_p + ctrl_x + ctrl_n + ctrl_g + ctrl_s + ctrl_q)
  })

  expect readme.contains("```\n{run.reports[0].text}```\n")
}
