// Scripts for tests, as the text of their files.

// Each word, or lone mark, is on a line of its own.
pub fn lines_saying(text: Str, from: Duration = 200ms, apart: Duration = 100ms) -> Text {
  var lines = ""
  for at, word in text.words().list() {
    ms = (from + apart * at).ms()
    lines.add("{ms / 1000}.{(ms % 1000).zero_pad(3)} {word}\n")
  }

  lines
}

// The first word is spoken at 1s, and the others follow a second apart.
pub fn word_a_second(text: Str) -> Text { lines_saying(text, from: 1s, apart: 1s) }

// Joins sentences whose words are single letters. They're parted by "!", since "d." would be an
// initial, which ends no sentence.
pub fn letter_sentences(sentences: [Str]) -> Text { sentences.join("! ") }

// Each has a space after it, as when it's captioned.
pub const first_sentence = "Good evening to you. "
pub const second_sentence = "The mayor spoke today. "
pub const third_sentence = "A storm is coming. "
const fourth_sentence = "Stay safe out there. "
pub const two_sentences = first_sentence + second_sentence
pub const four_sentences = two_sentences + third_sentence + fourth_sentence

pub const greeting = lines_saying(first_sentence)

// The three sentences, from 0.2s, 1s and `storm_at`.
pub fn bulletin(storm_at: Duration) -> Text {
  greeting + lines_saying(second_sentence, from: 1s) + lines_saying(third_sentence, from: storm_at)
}

pub const whole_bulletin = bulletin(storm_at: 2s) + lines_saying(fourth_sentence, from: 3s)

pub const welcome = word_a_second("Good evening and welcome.")
