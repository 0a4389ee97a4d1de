// Where the script's sentences end. Text can't always show that, so these are only simple rules.
import unicode
import ./words

// Whether a sentence ends with this word, as it's written in the script.
pub fn ends_with(word: Str) -> Bool {
  (_, rest) = unicode.split_prefix_where(word, char => not words.is_spoken(char))
  (bare, marks) = unicode.split_suffix_where(rest, char => not words.is_spoken(char))
  are_final(if is_title_or_initials(bare) { marks.trim_prefix(".") } else { marks })
}

// Takes a word without its last full stop, as in "Mr" or "U.S".
fn is_title_or_initials(bare: Str) -> Bool {
  bare.lower_ascii() is "mr" | "mrs" | "ms" | "dr" | "prof" | "st"
    or bare.split('.').all(part => part.size == 1 and part[0].is_letter())
}

fn are_final(marks: Str) -> Bool {
  bare = unicode.trim_where(marks, char => char is '"' | '\'' | '”' | '’' | ')' | ']')
  bare.ends_with(".") or bare.ends_with("?") or bare.ends_with("!")
}
