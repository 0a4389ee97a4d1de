// What the ends of sentences do to the passages and the costs in a report.
import ../main { run_meter, typing }
import ../testing/keys { ctrl_p, ctrl_q, ctrl_s, ctrl_x, make_first_serious }
import ../testing/reports { Report }
import ../testing/scripts { lines_saying }

with main

// The report once the session is finished, and its first difference is serious.
fn final_report(said: Str, captions: Str) -> Report {
  run = run_meter(typing, lines_saying(said), meter => {
    meter.press(0s, ctrl_p)
    meter.press(2s, captions)
    meter.press(5500ms, ctrl_p)
    meter.press(6s, ctrl_x + make_first_serious + ctrl_s + ctrl_q)
  })

  run.reports[0]
}

test "an error across a title or initials is in one passage, and costs its weight once" {
  (name, captioned, expected) = each(
    ("Mr. Smith", "Mrs. Jones", "92.85%, pass"),
    ("the U.S. Senate", "the city council", "93.33%, pass"),
    ("John F. Kennedy", "John Paul Jones", "93.33%, pass"),
  )

  said = "Good evening to you. The mayor spoke with {name} about the storm today."
  saved = final_report(each(said, said.upper_ascii()), said.replace(name, captioned))
  expect saved.costliest[0].starts_with("1.00 ") and saved.outcome() == expected
  expect saved.passages.size == 2
}

test "a sentence that ends in initials runs on, and other abbreviations end one" {
  (country, passages) = each(("U.S.", 1), ("USA.", 2))
  said = "They flew to the {country} It was cold there."
  expect final_report(said, said).passages.size == passages
}

test "three dropped sentences cost three times the weight, however they end" {
  heard = "Good evening to you. Here is the news for this cold night. "
  (asking, telling) = each((" ?", " !"), ("…", "…"), (".»", ".»"), (" .", " ."))
  dropped = "Did the mayor speak{asking} Is a storm coming{asking} Stay in your homes{telling}"
  saved = final_report(heard + dropped, heard)
  expect saved.words.contains("12 missing") and saved.costliest[0].starts_with("3.00 ")
  expect saved.outcome() == "75.00%, fail"
}

test "Japanese sentences are passages" {
  heard: List<Text> = ["皆さん こんばんは ニュース の 時間 です。", "今夜 は 寒く なる でしょう。"]
  dropped = " 市長 が 今日 話しました。 大きな 嵐 が 来ます。 家 に いて ください。"
  saved = final_report(heard.join(" ") + dropped, heard.join(" "))
  expect saved.costliest[0].starts_with("3.00 ") and saved.outcome() == "72.72%, fail"
  expect saved.passages.map(passage => passage.said) == heard
}
