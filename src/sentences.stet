// Where the script's sentences end. Text can't always show that, so these are only simple rules.
import unicode
import ./words { Parts }

// Takes two words as they're written in the script, and the spaces and lone marks between them. The
// end mark can close the first word, stand by itself, or be joined to the front of the second.
pub fn end_between(word: Str, gap: Str, next: Str) -> Bool {
  parts = words.parts_of(word)
  is_greek = parts.bare.chars.any(char => unicode.script(char) is :greek)
  is_final(marks_closing(parts), is_greek)
    or unicode.words(gap).any(marks => is_final(marks.char_list(), is_greek))
    or is_final(marks_opening(words.parts_of(next)), is_greek)
}

// The full stop of a title or initials is part of the word, as in "Mr." and "U.S.".
fn marks_closing(word: Parts) -> List<Char> {
  marks = if is_title_or_initials(word.bare) { word.closing.trim_prefix(".") } else { word.closing }
  marks.char_list()
}

// So is a full stop that begins a word, as in ".5".
fn marks_opening(word: Parts) -> List<Char> { word.opening.char_list().filter(char => char != '.') }

// Takes a word without its last full stop, as in "Mr" or "U.S".
fn is_title_or_initials(bare: Str) -> Bool {
  bare.lower_ascii() is "mr" | "mrs" | "ms" | "dr" | "prof" | "st"
    or bare.split('.').all(part => part.size == 1 and part[0].is_letter())
}

// Whether marks with no space among them end a sentence. The last end mark or pause mark decides,
// so it goes on after "etc.," or "Calif.-", and quotation marks and brackets make no difference.
fn is_final(marks: [Char], is_greek: Bool) -> Bool {
  for mark in reverse marks {
    // Greek's question mark is nearly always typed as a semicolon.
    if is_end_mark(mark) or (is_greek and mark == ';') { return true }
    if is_pause_mark(mark) { return false }
  }

  false
}

const sentence_terminals = ranges_of("Sentence_Terminal")
const terminal_punctuation = ranges_of("Terminal_Punctuation")

// Unicode's list leaves out ellipses, the Greek question mark, and Tibetan and Coptic full stops.
fn is_end_mark(char: Char) -> Bool {
  is_among(char, sentence_terminals) or char is '…' | '⋯' | '︙' | '᠁' | '\u{37e}' | '།' | '༎' | '⳾'
}

// Commas, colons and dashes, in any writing system.
fn is_pause_mark(char: Char) -> Bool {
  is_among(char, terminal_punctuation) or unicode.category(char) is :dash_punctuation
}

fn ranges_of(property: Str) -> List<Int> {
  unicode.property_ranges(property) else panic("Unicode has this property")
}

fn is_among(char: Char, ranges: [Int]) -> Bool {
  ranges.chunks(2).any(range => range[0] <= Int(char) <= range[1])
}
