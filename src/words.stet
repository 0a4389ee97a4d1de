// What counts as a word. The script and the captions are both read by these rules.
import unicode

// `text` is the word as it was written, and `key` is the part that has to agree for a match. `time`
// counts from the start of the program.
pub data Word { text: Text, key: Text, time: Duration }

pub data TimedChar { char: Char, time: Duration }

// The positions from `start` up to `end`, in a list of characters or of words.
pub data Span { start: Size, end: Size }

pub fn Span.has(self, at: Int) -> Bool { @start <= at < @end }

pub fn Span.positions(self) -> List<Int> { List.filled_by(@end - @start, at => @start + at) }

pub fn Span.overlaps(self, other: Span) -> Bool { max(@start, other.start) < min(@end, other.end) }

// Whether a word can't run on from the character before this position to the one at it. It ends
// before a space or after a dash or an ellipsis, so "well-known" agrees with "well known".
pub spec fn is_boundary(chars: [TimedChar], at: Int) -> Bool {
  at <= 0
    or at >= chars.size
    or chars[at].char.is_space()
    or chars[at - 1].char.is_space()
    or ends_word(chars, at - 1)
}

// A word is all that lies between two boundaries. Punctuation by itself, such as >>, isn't one.
pub spec fn is_whole_word(chars: [TimedChar], span: Span) -> Bool {
  span.start < span.end <= chars.size
    and is_boundary(chars, span.start)
    and is_boundary(chars, span.end)
    and (every at in span.start + 1..span.end { not is_boundary(chars, at) })
    and any at in span.start..span.end { is_spoken(chars[at].char) }
}

// A word stays whole whatever happens beyond the two characters that follow it.
pub proof fn stays_whole(before: [TimedChar], after: [TimedChar], span: Span) {
  require is_whole_word(before, span) and span.end + 1 < min(before.size, after.size)
  require every at in 0..=span.end + 1 { after[at] == before[at] }
  claim is_whole_word(after, span)

  prove every at in 0..span.end { ends_word(after, at) == ends_word(before, at) }
}

// Whether each letter and digit from `start` up to `end` is in one of the spans.
pub spec fn covers_letters(spans: [Span], chars: [TimedChar], start: Int, end: Int) -> Bool {
  every at, each in chars {
    if start <= at < end and is_spoken(each.char) {
      any span in spans { span.start <= at < span.end }
    }
  }
}

// Finds all of the words that begin at `from` or later.
pub fn find_words(chars: [TimedChar], from: Size) -> List<Span> {
  require from <= chars.size
  proved require is_boundary(chars, from)
  claim every span in result { from <= span.start and is_whole_word(chars, span) }
  claim every at in 1..result.size { result[at - 1].end <= result[at].start }
  claim covers_letters(result, chars, from, chars.size)

  var spans = List<Span>(), start = from, has_letter = false
  for at in from..chars.size {
    invariant from <= start <= at and is_boundary(chars, start)
    invariant every i in start..at { not chars[i].char.is_space() and not ends_word(chars, i) }
    invariant has_letter == any i in start..at { is_spoken(chars[i].char) }
    invariant every span in spans {
      from <= span.start and span.end <= start and is_whole_word(chars, span)
    }

    invariant covers_letters(spans, chars, from, start)

    char = chars[at].char
    if is_spoken(char) { has_letter = true }
    if char.is_space() or ends_word(chars, at) {
      if has_letter {
        spans.push(Span { start, end: if char.is_space() { at } else { at + 1 } })
      }

      (start, has_letter) = (at + 1, false)
    }
  }

  if has_letter { spans.push(Span { start, end: chars.size }) }
  spans
}

// Reads one of the spans from `find_words`. A word is there once its last letter is, so punctuation
// that comes afterward doesn't make it later.
pub fn read_word(chars: [TimedChar]) -> Word {
  claim spells(result.text, chars)
  claim any at, each in chars {
    each.time == result.time
      and is_spoken(each.char)
      and every later in chars[at + 1..] { not is_spoken(later.char) }
  }

  last = chars.last_where(each => is_spoken(each.char)) else panic("a word has a letter or a digit")
  text = text_of(chars)
  Word { text, key: key_of(text), time: last.time }
}

// A word with the marks at each end taken off, so that "(U.S.)" has "(", "U.S" and ".)".
pub data Parts { opening: Str, bare: Str, closing: Str }

pub fn parts_of(word: Str) -> Parts {
  (opening, rest) = unicode.split_prefix_where(word, char => not is_spoken(char))
  (bare, closing) = unicode.split_suffix_where(rest, char => not is_spoken(char))
  Parts { opening, bare, closing }
}

// Drops case, and the punctuation around a word, but not the signs that make it another amount.
fn key_of(text: Str) -> Text {
  Parts { opening, bare, closing } = parts_of(text)
  var key = ""
  if bare.chars.first() is some(first) and unicode.is_digit(first) {
    if opening.chars.any(char => is_like_minus(char)) { key.push('-') }
    if opening.ends_with(".") { key.push('.') }
  }

  key.add(units_in(opening) + bare.replace("’", "'") + units_in(closing))
  unicode.nfc(unicode.fold_full(key))
}

fn units_in(marks: Str) -> Text {
  var units = ""
  for char in marks.chars {
    if is_currency(char) or char == '%' { units.push_char(char) }
  }

  units
}

pub spec fn spells(text: Str, chars: [TimedChar]) -> Bool {
  utf8_chars(text) == chars.map(each => Int(each.char))
}

pub fn text_of(chars: [TimedChar]) -> Text {
  claim spells(result, chars)

  var text = ""
  for each in chars { text.push_char(each.char) }
  text
}

// Letters, digits and the accents that combine with them. A variation selector is a mark too, but
// it only styles a symbol.
pub fn is_spoken(char: Char) -> Bool {
  unicode.category(char).label[0] is 'L' | 'N' | 'M' and not unicode.is_default_ignorable(char)
}

fn ends_word(chars: [TimedChar], at: Int) -> Bool { is_dash(chars, at) or ends_ellipsis(chars, at) }

// An ellipsis takes in the marks that close it, so that "really…?" is still the end of a sentence.
fn ends_ellipsis(chars: [TimedChar], at: Int) -> Bool {
  is_closing(chars, at) and not is_closing(chars, at + 1) and trails_off(chars[..at + 1])
}

// Whether there's an ellipsis among the closing marks that a text ends with.
fn trails_off(chars: [TimedChar]) -> Bool {
  start = (chars.find_last_where(each => not can_close(each.char)) else -1) + 1
  marks = text_of(chars[start..])
  marks.contains("…") or marks.contains("..")
}

fn is_closing(chars: [TimedChar], at: Int) -> Bool {
  chars.get(at) is some(each) and can_close(each.char) and not is_decimal_point(chars, at)
}

// It's a decimal point in "so….5", but part of the ellipsis in "so...5".
fn is_decimal_point(chars: [TimedChar], at: Int) -> Bool {
  next = chars.get(at + 1)?.char else return false
  chars[at].char == '.' and chars.get(at - 1)?.char != '.' and unicode.is_digit(next)
}

fn is_dash(chars: [TimedChar], at: Int) -> Bool {
  unicode.category(chars[at].char) is :dash_punctuation and not is_minus(chars, at)
}

// It's a minus sign in "-5" and "(-$5)", but a dash in "3-5" and "-Yes".
fn is_minus(chars: [TimedChar], at: Int) -> Bool {
  next = chars.get(at + 1)?.char else return false
  is_like_minus(chars[at].char)
    and (at == 0 or can_precede_word(chars[at - 1].char) or ends_ellipsis(chars, at - 1))
    and (unicode.is_digit(next) or is_currency(next) or next == '.')
}

fn is_like_minus(char: Char) -> Bool { char is '-' | '–' | '−' }

fn is_currency(char: Char) -> Bool { unicode.category(char) is :currency_symbol }

fn can_precede_word(char: Char) -> Bool {
  char.is_space()
    or char is '"' | '\''
    or unicode.category(char) is :open_punctuation | :initial_punctuation
}

fn can_close(char: Char) -> Bool {
  char is '.' | '…' | '?' | '!' | ',' | ';' | ':' | '"' | '\''
    or unicode.category(char) is :close_punctuation | :final_punctuation
}
