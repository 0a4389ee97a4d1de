// What the whole program shows. view.tests has more of the screen, without the rest of the program.
import ../main { run_meter, typing }
import ../testing/keys { ctrl_p, ctrl_q, down, end, home }
import ../testing/scripts { late_storm, two_sentences }

with main

test "End leaves the chosen difference, and Down zooms the chart out and back" {
  _ = run_meter(typing, late_storm, meter => {
    meter.press(0s, ctrl_p)
    meter.press(2s, two_sentences.replace("mayor", "major"))
    meter.press(3s, home)
    expect meter.screen(3500ms).contains("chosen ungraded")
    meter.press(4s, end)
    expect not meter.screen(4500ms).contains("chosen")
    meter.press(5s, down)
    expect meter.screen(5500ms).contains("╭ Delay, whole program ─")
    meter.press(6s, down)
    expect meter.screen(6500ms).contains("╭ Delay ─")
    meter.press(7s, ctrl_q)
  })
}

// The screen once two sentences have been typed.
fn screen_of_size(columns: Int, rows: Int) -> Text {
  Terminal.columns = columns
  Terminal.rows = rows
  run = run_meter(typing, late_storm, meter => {
    meter.press(0s, ctrl_p)
    meter.press(2s, two_sentences)
    meter.press(3s, ctrl_q)
  })

  run.last_screen
}

test "the worst passages are only listed on a screen of 72 columns or more" {
  (columns, is_listed) = each((72, true), (71, false))
  expect screen_of_size(columns, 24).contains("Furthest behind") == is_listed
}

test "a tall screen has a blank row between passages" {
  (rows, between) = each((40, "\n\n"), (24, "\n"))
  lines = screen_of_size(80, rows).lines().map(line => copy line.replace("│", "").trim())
  expect lines.join("\n").contains("> Good evening to you.{between}0:01  The mayor spoke today.")
}
