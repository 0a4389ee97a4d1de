// Where the script's sentences end. Text can't always show that, so these are only simple rules.
import unicode
import ./words

// Takes two words as they're written in the script, and the spaces and lone marks between them.
pub fn end_between(word: Str, gap: Str, next: Str) -> Bool {
  (bare, touching) = unicode.split_suffix_where(split_opening(word).1, char => is_mark(char))
  closing = if is_title_or_initials(bare) { touching.trim_prefix(".") } else { touching }

  // A full stop that begins a word is part of it, as in ".5".
  var marks = "{closing} {gap} {split_opening(next).0.replace(".", "")}"

  // Greek's question mark is nearly always typed as a semicolon.
  if bare.chars.any(char => unicode.script(char) is :greek) { marks = marks.replace(";", "?") }
  unicode.words(marks).any(run => is_final(run))
}

// Returns the marks that a word begins with, and the rest of it.
fn split_opening(word: Str) -> (Str, Str) {
  unicode.split_prefix_where(word, char => is_mark(char))
}

fn is_mark(char: Char) -> Bool { not words.is_spoken(char) }

// Takes a word without its last full stop, as in "Mr" or "U.S".
fn is_title_or_initials(bare: Str) -> Bool {
  bare.lower_ascii() is "mr" | "mrs" | "ms" | "dr" | "prof" | "st"
    or bare.split('.').all(part => part.size == 1 and part[0].is_letter())
}

// Whether a run of marks ends a sentence. It goes on after "etc.," or "Calif.-", but quotation
// marks, brackets and the like make no difference.
fn is_final(run: Str) -> Bool {
  run.char_list().last_where(char => is_end_mark(char) or is_pause_mark(char)) is some(last)
    and is_end_mark(last)
}

const sentence_terminals = ranges_of("Sentence_Terminal")
const terminal_punctuation = ranges_of("Terminal_Punctuation")

// Unicode's list leaves out ellipses, the Greek question mark, and Tibetan and Coptic full stops.
fn is_end_mark(char: Char) -> Bool {
  is_among(char, sentence_terminals) or char is '…' | '⋯' | '︙' | '᠁' | '\u{37e}' | '།' | '༎' | '⳾'
}

// Commas, colons and dashes, in any writing system.
fn is_pause_mark(char: Char) -> Bool {
  is_among(char, terminal_punctuation) or unicode.category(char) is :dash_punctuation
}

fn ranges_of(property: Str) -> List<Int> {
  unicode.property_ranges(property) else panic("Unicode has this property")
}

fn is_among(char: Char, ranges: [Int]) -> Bool {
  ranges.chunks(2).any(range => range[0] <= Int(char) <= range[1])
}
