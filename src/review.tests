import ./testing/sessions { script_of, usual_limits }

// Writes the entries as in "same old>new -missing +added waiting?".
fn reviewed(said: Str, written: Str, written_at: Duration, now: Duration) -> Text {
  var aligned = Alignment.new(script_of(said), usual_limits)
  aligned.update_to(words.words_at(written, written_at))
  spoken = aligned.script.words
  entries(aligned, now)
    .map(entry => match entry.kind {
      :matched => "{spoken[entry.spoken].text}"
      :changed => "{spoken[entry.spoken].text}>{aligned.captioned[entry.captioned].text}"
      :missing => "-{spoken[entry.spoken].text}"
      :waiting => "{spoken[entry.spoken].text}?"
      :added => "+{aligned.captioned[entry.captioned].text}"
    })
    .join(" ")
}

test "words are missing, changed and added" {
  expect reviewed("so we have a big storm", "we um have a large storm", 7s, 20s)
    == "-so we +um have a big>large storm"
}

test "speech appears as it's spoken, and is missing only after the allowed delay" {
  expect reviewed("a b c", "", 0s, 0s) == ""
  expect reviewed("a b c", "", 0s, 2s) == "a? b?"
  expect reviewed("a b c", "", 0s, 5s) == "a? b? c?"
  expect reviewed("a b c", "", 0s, 5s + 1us) == "-a b? c?"
}

test "a word that the captioner has passed over still gets the allowed delay" {
  expect reviewed("a b c", "a c", 3s, 6s) == "a b? c"
  expect reviewed("a b c", "a c", 3s, 7s) == "a -b c"
}

test "a late word stops being missing when it comes" {
  expect reviewed("a b", "a", 20s, 20s) == "a -b"
}

test "a word that's captioned just before it's spoken is matched" {
  expect reviewed("a b c", "a b", 1500ms, 1500ms) == "a b"
}

test "a misspelling goes with the word that it resembles" {
  expect reviewed("the big brown dog ran", "the dgo ran", 6s, 20s) == "the -big -brown dog>dgo ran"
  expect reviewed("over there now", "over uh um their now", 6s, 20s)
    == "over +uh +um there>their now"
}

test "a caption isn't a change of a word that was spoken long after it, or long before" {
  expect reviewed("a b", "a x", 1s, 20s) == "a b>x"
  expect reviewed("a b", "a x", 999ms, 20s) == "a +x -b"
  expect reviewed("a b", "x", 40s, 40s) == "-a -b +x"
}
