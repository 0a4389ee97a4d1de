import ./testing/sessions { script_of, usual_limits }

// Returns the position in the script of each word that's matched.
fn matched(said: Str, captioned: Str, time: Duration) -> List<Int> {
  var alignment = Alignment.new(script_of(said), usual_limits)
  alignment.update_to(words.words_at(captioned, time))
  alignment.matches().map(pair => pair.spoken)
}

test "words are matched around omissions, additions and rewording" {
  expect matched("we have a very big storm tonight", "We um have a large storm.", 9s)
    == [0, 1, 2, 5]
}

test "a word is matched once, and swapped words aren't both matched" {
  expect matched("no", "no no", 2s) == [0]
  expect matched("no no", "no", 2s).size == 1
  expect matched("cats chase dogs", "dogs chase cats", 4s).size == 1
}

test "a common word goes with its neighbors" {
  expect matched("feed the dog and the cat", "feed the", 7s) == [0, 1]
  expect matched("the dog barked at the cat", "the cat", 7s) == [4, 5]
  expect matched("feed the dog and the cat", "feed um the", 7s) == [0, 1]
  expect matched("feed the dog and the cat", "feed the pup plus a cat", 7s) == [0, 1, 5]
  expect matched("so that that is", "so that thta is", 7s) == [0, 1, 3]
}

test "a word that could be either of two is the less late one" {
  expect matched("yes well yes", "yes", 5s) == [2]
}

test "a caption can't be long before or long after its word" {
  expect matched("a b c", "c", 2s) == [2] and matched("a b c", "c", 1999ms) == []
  expect matched("a b c", "a", 35s) == [0] and matched("a b c", "a", 35001ms) == []
}

test "erasing a word takes its match back" {
  var alignment = Alignment.new(script_of("one two three"), usual_limits)
  alignment.update_to(words.words_at("three", 4s))
  alignment.update_to(words.words_at("one two", 5s))
  expect alignment.matches()
    == [Match { spoken: 0, captioned: 0 }, Match { spoken: 1, captioned: 1 }]
  alignment.update_to([])
  expect alignment.matches().is_empty()
}

// The rest of this file compares the alignment with a search through every possible one.

type Sound = a | b | c
type Gap = Int where 0 <= it <= 3
type Step = write(Sound, Gap) | erase

const short_limits = Limits { allowed: 2s, grace: 2s }

fn can_match(said: Word, written: Word) -> Bool {
  said.key == written.key and -1s <= written.time - said.time <= 4s
}

// Larger is better: the matches, the joins and the negated delay.
fn rank(spoken: [Word], captioned: [Word], pairs: [Match]) -> (Int, Int, Int) {
  var joins = 0, delay_ms = 0
  for at, pair in pairs {
    if at > 0 and pairs[at - 1].spoken + 1 == pair.spoken {
      joins += if pairs[at - 1].captioned + 1 == pair.captioned { 2 } else { 1 }
    }

    delay_ms += max((captioned[pair.captioned].time - spoken[pair.spoken].time).ms(), 0)
  }

  (pairs.size, joins, -delay_ms)
}

fn best_rank(spoken: [Word], captioned: [Word], pairs: List<Match>) -> (Int, Int, Int) {
  var best = rank(spoken, captioned, pairs)
  (first_spoken, first_captioned) = if pairs.last() is some(last) {
    (last.spoken + 1, last.captioned + 1)
  } else {
    (0, 0)
  }

  for i in first_spoken..spoken.size {
    for j in first_captioned..captioned.size {
      if not can_match(spoken[i], captioned[j]) { continue }
      best = max(best, best_rank(spoken, captioned, pairs + [Match { spoken: i, captioned: j }]))
    }
  }

  best
}

test "after every edit, no alignment is better" (speech: [(Sound, Gap); 7], steps: [Step; 9]) {
  var lines = "", seconds = 0
  for (sound, gap) in speech {
    seconds += gap
    lines.add("{seconds} {sound.name}\n")
  }

  script = Script.parse(lines)
  var alignment = Alignment.new(script, short_limits), captioned = List<Word>(), now = 0s
  for step in steps {
    match step {
      :write(sound, gap) => {
        now += 1s * gap
        captioned.append(words.words_at(sound.name, now))
      }
      :erase => _ = captioned.pop()
    }

    alignment.update_to(captioned)
    pairs = alignment.matches()
    expect pairs.all(pair => can_match(script.words[pair.spoken], captioned[pair.captioned]))
    expect rank(script.words, captioned, pairs) == best_rank(script.words, captioned, [])
  }
}
