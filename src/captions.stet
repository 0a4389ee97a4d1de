// The captioner's output as it stands, after every backspace so far.
import ./words { Span, TimedChar, Word }

pub const backspace = '\u{8}'

// `chars` holds only what hasn't been erased, and `spans` says where in it each of `words` is.
pub type Captions {
  pub readonly chars: List<TimedChar> = [],
  pub readonly words: List<Word> = [],
  spans: List<Span> = [],
}
  // Each word is read from its own part of the text that's left, which is the whole of a word.
  claim @spans.size == @words.size
  claim every at, span in @spans { is_read_from(@words[at], span, @chars) }
  claim every span in @spans { words.is_whole_word(@chars, span) }
  claim every i in 0..@spans.size {
    every j in 0..i { @spans[j].end <= @spans[i].start }
  }

  // No word of that text is left out.
  claim words.covers_letters(@spans, @chars, 0, @chars.size)

spec fn is_read_from(word: Word, span: Span, chars: [TimedChar]) -> Bool {
  span.start < span.end <= chars.size and word == words.read_word(chars[span.start..span.end])
}

// What's left of a text after these keys.
pub spec fn after_keys(chars: [TimedChar], keys: [Char], time: Duration) -> [TimedChar] {
  char = keys.last() else return chars
  before = after_keys(chars, keys[..keys.size - 1], time)
  if char == '\u{8}' {
    before[..max(before.size - 1, 0)]
  } else {
    before + [TimedChar { char, time }]
  }
}

// The same text is left whether keys come together or apart.
pub proof fn grouping_is_ignored(
  chars: [TimedChar],
  first: [Char],
  second: [Char],
  time: Duration,
) {
  claim after_keys(chars, first + second, time)
    == after_keys(after_keys(chars, first, time), second, time)
}

pub fn Captions.new() -> Captions { Captions {} }

// Takes characters and backspaces that arrived together.
pub fn Captions.receive(edit self, keys: [Char], time: Duration) {
  claim @chars == after_keys(old @chars, keys, time)

  var untouched = @chars.size
  for char in keys {
    invariant untouched <= min(@chars.size, (old @chars).size)
      and @chars[..untouched] == (old @chars)[..untouched]

    if char == backspace { _ = @chars.pop() } else { @chars.push(TimedChar { char, time }) }
    untouched = min(untouched, @chars.size)
  }

  // A word is only sure to be the same if the two characters after it are untouched too.
  while @spans.last() is some(span) and span.end + 1 >= untouched {
    invariant @spans == (old @spans)[..@spans.size] and @words == (old @words)[..@words.size]

    _ = @spans.pop()
    _ = @words.pop()
  }

  prove every span in @spans { words.is_whole_word(@chars, span) } by {
    words.stays_whole(old @chars, @chars, span)
  }

  fresh = words.find_words(@chars, @spans.last()?.end else 0)
  for index, span in fresh {
    invariant index == fresh.size or every each in @spans { each.end <= fresh[index].start }

    @words.push(words.read_word(@chars[span.start..span.end]))
    @spans.push(span)
  }
}

// Whether nothing has come after the last word yet, so that more of it may be on its way.
pub fn Captions.ends_in_word(self) -> Bool { @spans.last()?.end == @chars.size }

pub fn Captions.text(self) -> Text {
  claim words.spells(result, @chars)

  words.text_of(@chars)
}

// Turns text into keys for `receive`. A line or page break is one key however it's written, DEL is
// a backspace too, and other control characters are dropped.
pub fn keys_of(text: Str) -> List<Char> {
  text.replace("\r\n", "\n").char_list().filter_map(char => match char {
    '\r' | '\n' | '\u{b}' | '\u{c}' | '\u{85}' => some('\n')
    '\u{8}' | '\u{7f}' => some(backspace)
    '\t' => some(char)
    '\u{0}'..='\u{1f}' | '\u{80}'..='\u{9f}' | '\u{feff}' => none
    else => some(char)
  })
}
