// Returns the words of a text that has one time throughout.
pub fn words_at(text: Str, time: Duration) -> List<Word> {
  chars = text.char_list().map(char => TimedChar { char, time })
  find_words(chars, 0).map(span => read_word(chars[span.start..span.end]))
}

fn keys(text: Str) -> List<Text> { words_at(text, 0s).map(word => word.key) }

test "case and the punctuation around a word don't matter" {
  expect keys(`"Hello," she SAID.`) == ["hello", "she", "said"]
  expect words_at("Hello, you", 2s)[0] == Word { text: "Hello,", key: "hello", time: 2s }
}

test "punctuation inside a word does" {
  expect keys("we're were 3.5 35") == ["we're", "were", "3.5", "35"]
  expect keys("we’re") == keys("we're")
}

test "a dash ends a word" { expect keys("well-known—yes") == ["well", "known", "yes"] }

test "an ellipsis ends a word, and one full stop doesn't" {
  expect keys("Well...maybe not…today..so") == ["well", "maybe", "not", "today", "so"]
  expect keys("U.S. 3.5") == ["u.s", "3.5"]
  expect keys("wait...5") == keys("wait 5") and keys("wait...5") != keys("wait .5")
}

test "a dash or dots beside a number aren't always part of it" {
  expect keys("3-5 5%-10% so--5 - 5 -Yes") == ["3", "5", "5%", "10%", "so", "5", "5", "yes"]
  expect keys("...5 .yes -...and") == ["5", "yes", "and"]
}

test "marks that nobody says aren't words" {
  expect keys(">> -- ♪ ♪\u{fe0f} ...\n\t").is_empty()
  expect keys("").is_empty()
}

test "an accent matters, but not how it's encoded" {
  expect keys("CAFÉ") == keys("cafe\u{301}") and keys("café") != keys("cafe")
}

test "every word of any text has a key" (text: Text) {
  expect keys(text).all(key => not key.is_empty())
}

type Letter = u8 where 'a' <= it <= 'z'

test "every letter of a word counts, however long it is" (first: Letter, rest: List<Letter>) {
  word = concat([[first], rest]).utf8_lossy()
  expect keys("({word.upper_ascii()}),") == [word]
}

table Currency | sign: Str {
  plain        | ""
  dollars      | "$"
  pounds       | "£"
}

table Unit | sign: Str {
  plain    | ""
  percent  | "%"
  euros    | "€"
}

table Minus | sign: Str {
  hyphen    | "-"
  en_dash   | "–"
  proper    | "−"
}

type Amount { is_negative: Bool, currency: Currency, has_point: Bool, unit: Unit }

// What can stand around an amount without changing it.
table Setting | before: Str | after: Str {
  alone       | ""          | ""
  ending      | "so "       | "."
  bracketed   | "("         | "),"
  quoted      | "\""        | "\""
  curly       | "“"         | "!”"
  trailing    | "... "      | "..."
  interrupted | "so-- "     | "--"
}

fn Amount.key(self, minus: Minus, setting: Setting) -> Text? {
  sign = if @is_negative { minus.sign } else { "" }
  point = if @has_point { "." } else { "" }
  keys("{setting.before}{sign}{@currency.sign}{point}5{@unit.sign}{setting.after}").last()
}

test "two amounts agree just when they're the same, whatever is around them" (
  said: Amount,
  written: Amount,
  minus: Minus,
  setting: Setting,
) {
  key = said.key(:hyphen, :alone)
  expect said.key(minus, setting) == key
  expect (written.key(minus, setting) == key) == (written == said)
}

test "an ellipsis parts any two words as a space after it would, and keeps its closing marks" {
  first = each("so", "3.5", "9%", "(U.S")
    + each("…", "..", "...", "....", "……")
    + each("", "?", "!”", "\")", ",")
  second = each("yes", "5", "-5", "$5", "−.5", "(yes)", "“5%")
  expect words_at(first + second, 0s) == words_at("{first} {second}", 0s)
  expect words_at(first + second, 0s).map(word => word.text) == [first, second]
}

test "a full stop after an ellipsis closes it, unless it's a decimal point" {
  expect words_at("so….yes so….5", 0s).map(word => word.text) == ["so….", "yes", "so…", ".5"]
}
