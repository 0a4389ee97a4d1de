// Each group of keys arrives a second after the one before it. A < stands for a backspace.
fn after_typing(groups: [Str]) -> Captions {
  var captions = Captions.new()
  for second, keys in groups {
    captions.receive(keys.replace("<", "\u{8}").char_list(), 1s * second)
  }

  captions
}

fn Captions.timed_keys(self) -> List<(Text, Duration)> { @words.map(word => (word.key, word.time)) }

test "a word arrives with its last letter" {
  expect after_typing(["go", "od", ", ", "day"]).timed_keys() == [("good", 1s), ("day", 3s)]
}

test "a corrected word arrives with its correction" {
  captions = after_typing(["the cta ", "<<<", "at"])
  expect captions.timed_keys() == [("the", 0s), ("cat", 2s)] and captions.text() == "the cat"
}

test "erasing a space joins two words" {
  expect after_typing(["any ", "<", "one"]).timed_keys() == [("anyone", 2s)]
}

test "a full stop after an ellipsis goes to the next word once a digit follows it" {
  expect after_typing(["so…", ".", "5"]).timed_keys() == [("so", 0s), (".5", 2s)]
  expect after_typing(["so….5", "<", "a"]).words.map(word => word.text) == ["so….", "a"]
}

test "backspaces can erase lines, whole characters and more than there is" {
  expect after_typing(["a\nné", "<<<<<<", "b"]).timed_keys() == [("b", 2s)]
}

test "a page break parts two words" {
  var captions = Captions.new()
  captions.receive(keys_of("Good\u{c}evening"), 1s)
  expect captions.timed_keys() == [("good", 1s), ("evening", 1s)]
}

test "every kind of space in a file or a paste is one key, which is a space" {
  for code in 0..=0x10ffff {
    char = Char.of(u32(code)) else continue
    if char.is_space() {
      expect keys_of("{char}").map(key => key.is_space()) == [true]
    }
  }
}

test "the last word is open until something follows it" {
  expect after_typing(["so fa"]).ends_in_word()
  expect not after_typing([each("", "so ", ">>")]).ends_in_word()
}

table Key | char: Char {
  a       | 'a'
  b       | 'B'
  space   | ' '
  dash    | '-'
  period  | '.'
  dots    | '…'
  digit   | '5'
  quote   | '"'
  erase   | '\u{8}'
}

test "the words are those of the text that's left, read afresh" (groups: List<List<Key>>) {
  var captions = Captions.new(), left = List<TimedChar>()
  for second, keys in groups {
    captions.receive(keys.map(key => key.char), 1s * second)
    for key in keys {
      if key is :erase {
        _ = left.pop()
      } else {
        left.push(TimedChar { char: key.char, time: 1s * second })
      }
    }

    expect captions.chars == left
    expect captions.words
      == words.find_words(left, 0).map(span => words.read_word(left[span.start..span.end]))
  }
}
