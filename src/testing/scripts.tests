// Scripts for tests, as the text of their files.

// Each word, or lone mark, is on a line of its own.
pub fn lines_saying(text: Str, from: Duration = 200ms, apart: Duration = 100ms) -> Text {
  var lines = ""
  for at, word in text.words().list() {
    ms = (from + apart * at).ms()
    lines.add("{ms / 1000}.{(ms % 1000).zero_pad(3)} {word}\n")
  }

  lines
}

// The first word is spoken at 1s, and the others follow a second apart.
pub fn word_a_second(text: Str) -> Text { lines_saying(text, from: 1s, apart: 1s) }

// Joins sentences whose words are single letters. They're parted by "!", since "d." would be an
// initial, which ends no sentence.
pub fn letter_sentences(sentences: [Str]) -> Text { sentences.join("! ") }

// Each has a space after it, as when it's captioned.
pub const first_sentence = "Good evening to you. "
pub const second_sentence = "The mayor spoke today. "
pub const third_sentence = "A storm is coming. "
const fourth_sentence = "Stay safe out there. "
pub const two_sentences = first_sentence + second_sentence
pub const four_sentences = two_sentences + third_sentence + fourth_sentence

pub const greeting = lines_saying(first_sentence)

// The three sentences, from 0.2s, 1s and `storm_at`.
pub fn bulletin(storm_at: Duration) -> Text {
  greeting + lines_saying(second_sentence, from: 1s) + lines_saying(third_sentence, from: storm_at)
}

// Its last sentence is still a long way off when most tests end.
pub const late_storm = bulletin(storm_at: 20s)

// How a report on that begins, if two sentences are captioned in time and it's finished at 5.5s.
pub const finished_totals = """
  Finished at 0:05 of 0:20, with 2.0s of delay allowed.
  Words: 8 matched (0 late), 0 missing, 0 changed, 0 added, 0 excused, 0 not yet due.
  Accuracy: 100.00%, pass. 8 words, 0 minor, 0 standard, 0 serious, 0 ungraded, 90% to pass.

  """

pub const whole_bulletin = bulletin(storm_at: 2s) + lines_saying(fourth_sentence, from: 3s)

pub const welcome = word_a_second("Good evening and welcome.")
