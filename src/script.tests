import unicode

test "a script has a time and a word on each line" {
  script = Script.parse("\u{feff}# The news\r\n0.5 Good\r\n\r\n  1\tevening,  \r\n1:02.25 New York")
  expect script.words.map(word => word.text) == ["Good", "evening,", "New", "York"]
  expect script.words.map(word => word.time) == [500ms, 1s, 62250ms, 62250ms]
  expect script.length() == 62250ms
}

test "a line can end with a carriage return alone" {
  script = Script.parse("1 Good\r2 evening\r")
  expect script.words.map(word => (word.text, word.time)) == [("Good", 1s), ("evening", 2s)]
}

test "a word has been spoken once its time has come" {
  script = Script.parse("1 a\n2 b\n2 c")
  expect [999ms, 1s, 2s, 1h].map(now => script.spoken_by(now)) == [0, 1, 3, 3]
}

test "times" {
  expect parse_time("1:02:03.004") == 1h + 2m + 3s + 4ms
  expect parse_time("90:00") == 90m and parse_time("0.30000000000000004") == 300ms
  expect parse_time(each("", "-1", "1.", ".5", "1.-5", "1:60", "1:2:3:4", "1e3", "1.5s")) is none
  expect parse_time(each("9999999999999", "9223372036854775807:00", "99999999999999999999")) is none
}

test "a mistake is reported with its line" {
  expect Script.parse("1 a\n\nb 2") fails :bad_line(3, :bad_time)
  expect Script.parse("1 a\n2") fails :bad_line(2, :no_word)
  expect Script.parse("2 a\n1.9 b") fails :bad_line(2, :out_of_order)
  expect Script.parse(each("", "# nothing", "1 ♪")) fails :empty
}

test "lines are counted the same however they end" (ending: Ending) {
  expect Script.parse("1 a\n\nb 2".replace("\n", ending.text)) fails :bad_line(3, :bad_time)
}

test "any text is either refused or read in order" (lines: List<(u16, Text)>, rest: Text) {
  text = lines.map(((seconds, said)) => "{seconds} {said}\n").join("") + rest
  script = Script.parse(text) catch _ { return }
  expect script.words.size > 0 and script.words.map(word => word.time).is_sorted()
}

type Said = one | two | three

table Ending | text: Str {
  lf         | "\n"
  cr_lf      | "\r\n"
  cr         | "\r"
}

test "a script has all of its words, each at the time of its line" (
  lines: List<(u16, Said, List<Said>, Ending)>,
) {
  var text = "0 first\n", expected: List<(Text, Duration)> = [("first", 0s)], ms = 0
  for (gap, first, rest, ending) in lines {
    ms += gap
    names = ([first] + rest).map(said => "{said.name}")
    text.add("{ms / 60_000}:{ms / 1000 % 60}.{(ms % 1000).zero_pad(3)} {names.join(" ")}")
    text.add(ending.text)
    expected.append(names.map(name => (name, 1ms * ms)))
  }

  expect Script.parse(text).words.map(word => (word.text, word.time)) == expected
}

fn timed_words(text: Str) -> List<(Text, Duration)> {
  Script.parse(text).words.map(word => (word.text, word.time))
}

test "the end times that a forced aligner writes aren't words" {
  text = "0.2 0.5 Good\n0.5 0.9 evening\n0.9 1.2 all.\n".replace(" ", each(" ", "\t"))
  expect timed_words(text) == [("Good", 200ms), ("evening", 500ms), ("all.", 900ms)]
}

test "a number is a word unless every line has an end time" {
  expect timed_words("0.2 9 lives\n0.5 left") == [("9", 200ms), ("lives", 200ms), ("left", 500ms)]
}

// What follows a time of 1:00, and the words that it has if the script is read with end times.
table Rest    | text: Str    | after_end: Str? {
  later       | "61.5 a b"   | "a b"
  same_time   | "0:01:00\ta" | "a"
  then_number | "1:01  70"   | "70"
  then_mark   | "61 ♪"       | "♪"
  earlier     | "59.999 a"   | none
  only_number | "61 "        | none
  not_a_time  | "61s a"      | none
  word_first  | "a 61 b"     | none
}

test "second times are ignored just when every line has one that's no earlier, and more text" {
  var rests: List<Rest> = [each(Rest.all), each(Rest.all)]
  rests.insert(each(0..3), :later)
  text = rests.map(rest => "1:00 {rest.text}").join(each("\n", "\r\n\r\n # 1 note\r\n"))
  has_end_times = rests.all(rest => rest.after_end is not none)
  said = rests.map(rest => if has_end_times { rest.after_end else "" } else { rest.text })
  expect Script.parse(text).words == words.words_at(said.join(" "), 1m)
}

test "only start times have to be in order" {
  expect timed_words("1 9 a\n2 3 b") == [("a", 1s), ("b", 2s)]
  expect Script.parse("2 3 a\n1 4 b") fails :bad_line(2, :out_of_order)
}

// The rest of this file writes scripts whose sentences are known, and looks for their passages.

// Takes the words, each with its marks and whether it ends a sentence. They're all spoken at once.
fn expect_passages(speech: [(Text, Bool)]) {
  var expected: List<Bool> = [false], length = 0
  for (_, is_last) in speech {
    length += 1
    is_break = (is_last and length >= 4) or length == 30
    expected.push(is_break)
    if is_break { length = 0 }
  }

  lines = speech.map(((text, _)) => text).join(" ").lines() + ["end"]
  expect Script.parse(lines.map(line => "1 {line}\n").join("")).breaks_before == expected
}

type Letter = u8 where 'a' <= it <= 'z'
type Title = mr | mrs | ms | dr | prof | st

// Each of these is a little like a title or initials.
table Lookalike | text: Str {
  plural        | "drs"
  longer        | "first"
  ordinal       | "1st"
  no_stops      | "usa"
  two_letters   | "ph.d"
  ends_in_two   | "b.sc"
  contraction   | "don't"
  joined        | "q&a"
  accented      | "é"
  digit         | "5"
  other         | "etc"
}

type Stem = title(Title) | initials(Letter, List<Letter>) | lookalike(Lookalike)

fn Stem.spelled(self, capitals: u8) -> Text {
  text: Text = match self {
    :title(title) => title.name
    :initials(first, rest) => ([first] + rest).map(letter => "{Char(letter)}").join(".")
    :lookalike(lookalike) => lookalike.text
  }

  var spelled = ""
  for at, char in text.char_list() {
    spelled.push_char(if (capitals >> (at % 8)) & 1 == 1 { unicode.upper_char(char) } else { char })
  }

  spelled
}

table Around | before: Str | after: Str {
  nothing    | ""          | ""
  quotes     | "\""        | "\""
  nested     | "(“"        | "”)"
}

type Stop = bare | full_stop | question | ellipsis

test "a full stop ends a sentence just when it isn't that of a title or initials" (
  speech: [(Stem, u8, Stop, Around); 12],
) {
  expect_passages(speech.map(((stem, capitals, stop, around)) => {
    (marks, is_last): (Str, Bool) = match stop {
      :bare => ("", false)
      :full_stop => (".", stem is :lookalike(_))
      :question => (".?", true)
      :ellipsis => ("...", true)
    }

    ("{around.before}{stem.spelled(capitals)}{marks}{around.after}", is_last)
  }))
}

fn parted(marks: Str) -> List<Text> { marks.words().map(mark => copy mark) }

// The last two are the Greek question mark, and the Arabic one with a mark for its direction.
const end_marks =
  parted(". ? ! ?! .. ... … ⋯ 。 ｡ ． ？ ！ ؟ ۔ । ॥ ։ ። ፧ ။ ។ ། ‼ ‽ \u{37e} ؟\u{200f}")

const closing_marks = parted("\" ' ” ’ “ ‘ » « › ‹ \u{ff02} 」 』 ) ] } > ） 】 》")
const other_marks = parted(", ; : 、 ， ، - — ♪ >> % ¿ ¡ ., ?\", .; .-")

table Space | text: Str {
  touching  | ""
  usual     | " "
  no_break  | "\u{202f}"
  new_line  | "\n"
}

// What can begin a word without ending the sentence before it.
table Opening | text: Str {
  letters     | "so"
  quoted      | "«so"
  asked       | "¿so"
  decimal     | ".5"
}

// A number picks one of the marks, however many there are.
type Marked { opening: Opening, space: Space, is_last: Bool, mark: u8, closing: List<(Space, u8)> }

fn Marked.text(self) -> Text {
  marks = if @is_last { end_marks } else { other_marks }
  closing = @closing.map(((space, mark)) => space.text + closing_marks[mark % closing_marks.size])
  @opening.text + @space.text + marks[@mark % marks.size] + closing.join("")
}

test "a sentence ends just at an end mark, however it's spaced, quoted or bracketed" (
  speech: [Marked; 12],
) {
  expect_passages(speech.map(word => (word.text(), word.is_last)))
}

test "each end mark ends a sentence, even after a title" {
  marks = each(Space.all).text + each(end_marks) + each("", "”)")
  expect_passages([("a", false), ("b", false), ("c", false), (each("so", "Mr.") + marks, true)])
}

test "a mark can be joined to the next word, and a semicolon only asks in Greek" {
  (text, is_break) = each(
    ("so ?Is", true),
    ("so 。家", true),
    ("so ...and", true),
    ("so…(and", true),
    ("so .NET", false),
    ("πού; Εδώ", true),
    ("πού ;» Εδώ", true),
    ("so; Εδώ", false),
  )

  expect Script.parse("0 ?\n1 a b c {text}").breaks_before == [false, false, false, false, is_break]
}
