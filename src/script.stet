// The reference script: every word that's spoken, and when.
import ./sentences
import ./words { Span, TimedChar, Word }

// The words are in the order of their times, and there's at least one.
pub type Script {
  pub readonly words: List<Word>,
  pub readonly breaks_before: List<Bool>,  // for each word, whether a passage ends just before it
}
  claim @words.size > 0 and is_in_order(@words)
  claim @breaks_before.size == @words.size

spec fn is_in_order(spoken: [Word]) -> Bool {
  every i in 0..spoken.size {
    every j in 0..i { spoken[j].time <= spoken[i].time }
  }
}

spec fn has_times_in_order(speech: [TimedChar]) -> Bool {
  every i in 0..speech.size {
    every j in 0..i { speech[j].time <= speech[i].time }
  }
}

pub table Problem | message: LogLine {
  bad_time        | "expected a time, such as 83.5 or 1:23.5, and then a word"
  no_word         | "the time has no word after it"
  out_of_order    | "the time is earlier than the one before it"
}

pub type ScriptError = bad_line(number: Size, problem: Problem) | empty

ScriptError is Shown {
  fn text(self) -> LogLine {
    match self {
      :bad_line(number, problem) => "line {number}: {problem.message}"
      :empty => "it has no words"
    }
  }
}

// Reads lines such as "1:23.5 Hello,". Blank lines and those that begin with # are skipped. If all
// of the rest have an end time too, as in "83.5 83.9 Hello,", those times are ignored.
pub fn Script.parse(text: Str) -> Script {
  speech = speech_in(text)
  spans = words.find_words(speech, 0)
  if spans.is_empty() { fail ScriptError.empty }
  spoken = words_in(speech, spans)
  breaks_before = find_breaks(spoken, spans, speech)
  Script { words: spoken, breaks_before }
}

// The time of the last word.
pub fn Script.length(self) -> Duration { @words[@words.size - 1].time }

// How many words have been spoken by this time.
pub fn Script.spoken_by(self, now: Duration) -> Size {
  claim result <= @words.size and every at, word in @words { (at < result) == (word.time <= now) }

  @words.partition_point(word => word.time <= now)
}

// All that's said, with each character at the time of its line, and a line break after each line.
fn speech_in(text: Str) -> List<TimedChar> {
  claim if succeeds { has_times_in_order(result) }

  plain = text.trim_prefix("\u{feff}").replace("\r\n", "\n").replace("\r", "\n")
  lines = plain.lines()
  has_end_times = lines.all(line => is_skipped(line) or has_end_time(line))
  var speech = List<TimedChar>(), latest = 0s
  for index, line in lines {
    invariant every each in speech { each.time <= latest }

    if is_skipped(line) { continue }
    (stamp, rest) = cut_field(line)
    time = parse_time(stamp) else fail ScriptError.bad_line(index + 1, :bad_time)
    said = if has_end_times { cut_field(rest).1 } else { rest }
    if said.is_empty() { fail ScriptError.bad_line(index + 1, :no_word) }
    if time < latest { fail ScriptError.bad_line(index + 1, :out_of_order) }
    latest = time
    for char in said.chars { speech.push(TimedChar { char, time }) }
    speech.push(TimedChar { char: '\n', time })
  }

  speech
}

fn words_in(speech: [TimedChar], spans: [Span]) -> List<Word> {
  proved require has_times_in_order(speech)
  proved require every at in 1..spans.size { spans[at - 1].end <= spans[at].start }
  claim result.size == spans.size and is_in_order(result)

  var spoken = List<Word>()
  for at, span in spans {
    // No word so far is later than any of the speech that's left.
    invariant every word in spoken {
      every i in spans[at - 1].end..speech.size { word.time <= speech[i].time }
    }

    spoken.push(words.read_word(speech[span.start..span.end]))
  }

  spoken
}

fn is_skipped(line: Str) -> Bool { line.trim().is_empty() or line.trim().starts_with("#") }

// Whether a line has a time, a second that's no earlier, and then more text.
fn has_end_time(line: Str) -> Bool {
  (first, rest) = cut_field(line)
  (second, said) = cut_field(rest)
  parse_time(first) is some(start)
    and parse_time(second) is some(end)
    and start <= end
    and not said.is_empty()
}

// Returns what comes before the first space or tab in a line, and the rest of it.
fn cut_field(line: Str) -> (Str, Str) {
  trimmed = line.trim()
  field = trimmed.words().first() else ""
  (field, trimmed.trim_prefix(field))
}

// Reads [[HOURS:]MINUTES:]SECONDS[.FRACTION], to the microsecond.
fn parse_time(stamp: Str) -> Duration? {
  (whole, fraction) = stamp.cut('.')
  fields = whole.split(':').list()
  if fields.size > 3 { return none }

  var seconds = 0
  for at, field in fields {
    value = try Int.of(try field.parse_digits(10))
    if at > 0 and value >= 60 { return none }
    seconds = try (try seconds.checked_mul(60)).checked_add(value)
  }

  digits = fraction else "0"
  if digits.is_empty() or not digits.bytes.all(byte => byte.is_digit()) { return none }
  micros = try digits.first_bytes(6).pad_end(6, '0').to_int()
  Duration.checked_from_micros(try (try seconds.checked_mul(1_000_000)).checked_add(micros))
}

// A very short sentence joins the next.
const min_words = 4

// These divide a script that has no punctuation.
const max_words = 30
const long_silence = 2s

// Each word was read from its span of the speech.
fn find_breaks(spoken: [Word], spans: [Span], speech: [TimedChar]) -> List<Bool> {
  require spans.size == spoken.size > 0
  claim result.size == spoken.size

  var breaks: List<Bool> = [false], start = 0
  for at in 1..spoken.size {
    gap = speech[spans[at - 1].end..spans[at].start]
    is_break = ends_passage(spoken[start..at], gap, spoken[at])
    breaks.push(is_break)
    if is_break { start = at }
  }

  breaks
}

fn ends_passage(so_far: [Word], gap: [TimedChar], next: Word) -> Bool {
  last = so_far[so_far.size - 1]
  so_far.size >= max_words
    or next.time - last.time >= long_silence
    or (so_far.size >= min_words
      and sentences.end_between(last.text, words.text_of(gap), next.text))
}
