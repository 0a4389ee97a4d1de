// Decides which captioned word is which spoken word.
//
// This is the usual dynamic program for a longest common subsequence, kept sparse: there's a link
// for a pair of equal words that are close enough in time, and it points back to the best chain of
// links that it can extend. Links form a stack, so a word is added or erased by looking only at
// the speech near it, however long the session has run.
import ./script { Script }
import ./timing { Limits }
import ./words { Word }

// A spoken word and the captioned word that it's matched with, by their positions.
pub data Match { spoken: Size, captioned: Size }

// The best chain has the most matches. Of those, it has the most joins, so that a stray "the" isn't
// found in a sentence that was dropped. A match that's the next word after the match before it in
// the speech is one join, or two if it's also the next in the captions. If there's still a tie, the
// captioner gets the benefit of the doubt, and the best chain has the least delay.
type Merit { matches: Int = 0, joins: Int = 0, delay: Duration = 0s }

fn Merit.beats(self, other: Merit) -> Bool {
  (@matches, @joins, other.delay) > (other.matches, other.joins, @delay)
}

// A chain is named by the position of its last link, and is none if it's empty. `replaced` is the
// chain that was the best to end at this spoken word when this one came.
type Link { pair: Match, merit: Merit, previous: Size?, replaced: Size? }

// Where the search stood after a captioned word. No later word can match the speech before
// `window_start`, and `settled` is the best chain that ends in that speech.
type Progress { window_start: Size = 0, settled: Size? = none, best: Size? = none }

pub type Alignment {
  pub readonly script: Frozen<Script>,
  pub readonly limits: Limits,
  pub readonly captioned: List<Word> = [],
  progress: List<Progress> = [],  // one for each captioned word
  links: List<Link> = [],         // in order of captioned word, and then of spoken word
  best_ending_at: List<Size?>,    // one for each spoken word
}
  claim @progress.size == @captioned.size and @best_ending_at.size == @script.words.size
  claim every at in 0..@links.size { is_sound(@links, at, @script.words, @captioned) }
  claim every i in 0..@links.size {
    every j in 0..i { @links[j].pair.captioned <= @links[i].pair.captioned }
  }

  claim every spoken, chain in @best_ending_at { ends_at(@links, chain, spoken) }
  claim every at, progress in @progress {
    progress.window_start <= @script.words.size
      and ends_before(@links, progress.settled, progress.window_start, at + 1)
      and ends_before(@links, progress.best, @script.words.size, at + 1)
  }

pub spec fn is_same_word(pair: Match, spoken: [Word], captioned: [Word]) -> Bool {
  pair.spoken < spoken.size
    and pair.captioned < captioned.size
    and spoken[pair.spoken].key == captioned[pair.captioned].key
}

spec fn is_sound(links: [Link], at: Int, spoken: [Word], captioned: [Word]) -> Bool {
  link = links[at]
  is_same_word(link.pair, spoken, captioned)
    and ends_before(links, link.previous, link.pair.spoken, link.pair.captioned)
    and ends_at(links, link.replaced, link.pair.spoken)
    and (link.replaced else -1) < at
}

spec fn ends_before(links: [Link], chain: Size?, spoken: Int, captioned: Int) -> Bool {
  at = chain else return true
  at < links.size and links[at].pair.spoken < spoken and links[at].pair.captioned < captioned
}

spec fn ends_at(links: [Link], chain: Size?, spoken: Int) -> Bool {
  at = chain else return true
  at < links.size and links[at].pair.spoken == spoken
}

pub fn Alignment.new(take script: Script, limits: Limits) -> Alignment {
  best_ending_at: List<Size?> = List.filled(script.words.size, none)
  Alignment { script: Frozen.of(script), limits, best_ending_at }
}

// Brings the alignment up to date with the captions, whose times have to be in order.
pub fn Alignment.update_to(edit self, captioned: [Word]) {
  claim @captioned == captioned

  var same = 0
  while same < min(captioned.size, @captioned.size) and captioned[same] == @captioned[same] {
    same += 1
  }

  while @captioned.size > same {
    invariant @captioned.size >= same and @captioned[..same] == captioned[..same]

    @remove_last_word()
  }

  for at in same..captioned.size {
    invariant @captioned == captioned[..at]

    @add_word(captioned[at])
  }
}

pub fn Alignment.matches(self) -> List<Match> {
  claim every pair in result { is_same_word(pair, @script.words, @captioned) }
  claim every at in 1..result.size {
    result[at - 1].spoken < result[at].spoken and result[at - 1].captioned < result[at].captioned
  }

  var found = List<Match>(), chain = @progress.last()?.best
  while chain is some(at) {
    invariant ends_before(
      @links,
      chain,
      found.last()?.spoken else @script.words.size,
      found.last()?.captioned else @captioned.size,
    )
    invariant every pair in found { is_same_word(pair, @script.words, @captioned) }
    invariant every i in 1..found.size {
      found[i].spoken < found[i - 1].spoken and found[i].captioned < found[i - 1].captioned
    }

    found.push(@links[at].pair)
    chain = @links[at].previous
  }

  found.reversed()
}

fn Alignment.add_word(edit self, word: Word) {
  claim @captioned == old @captioned + [word]

  var progress = @advance_window(word.time)

  // These are the best chains that end before `spoken`, and just before it. Neither has a link for
  // this word, since it can only be matched once.
  var earlier = progress.settled
  var adjacent = if progress.window_start > 0 {
    @best_ending_at[progress.window_start - 1]
  } else {
    none
  }

  for spoken in progress.window_start..@script.words.size {
    // The new links are all for this word, which isn't among the captioned words until the end.
    invariant every at in (old @links).size..@links.size {
      @links[at].pair.captioned == @captioned.size
        and is_sound(@links, at, @script.words, @captioned + [word])
    }

    invariant ends_before(old @links, earlier, spoken, @captioned.size)
    invariant ends_before(old @links, adjacent, spoken, @captioned.size)

    said = @script.words[spoken]
    if timing.is_too_new(said.time, word.time) { break }

    replaced = @best_ending_at[spoken]
    if said.key == word.key {
      pair = Match { spoken, captioned: @captioned.size }
      (previous, before) = best_start(@links, earlier, adjacent, link_just_before(@links, pair))
      delay = before.delay + timing.delay_of(said.time, word.time)
      merit = Merit { matches: before.matches + 1, joins: before.joins, delay }
      @links.push(Link { pair, merit, previous, replaced })
      @best_ending_at[spoken] = better(@links, replaced, @links.size - 1)
      progress.best = better(@links, progress.best, @links.size - 1)
    }

    (earlier, adjacent) = (better(@links, earlier, replaced), replaced)
  }

  @captioned.push(word)
  @progress.push(progress)
}

// Moves past the speech that's too old for a word that was captioned at this time.
fn Alignment.advance_window(self, time: Duration) -> Progress {
  claim result.window_start <= @script.words.size
  claim ends_before(@links, result.settled, result.window_start, @captioned.size)
  claim ends_before(@links, result.best, @script.words.size, @captioned.size)

  var progress = @progress.last() else Progress {}
  while @script.words.get(progress.window_start) is some(said)
      and @limits.is_too_old(said.time, time) {
    progress.settled = better(@links, progress.settled, @best_ending_at[progress.window_start])
    progress.window_start += 1
  }

  progress
}

fn Alignment.remove_last_word(edit self) {
  require not @captioned.is_empty()
  claim @captioned == (old @captioned)[..(old @captioned).size - 1]

  _ = @captioned.pop()
  _ = @progress.pop()
  while @links.last() is some(link) and link.pair.captioned == @captioned.size {
    invariant @links.size <= (old @links).size and @links == (old @links)[..@links.size]

    @best_ending_at[link.pair.spoken] = link.replaced
    _ = @links.pop()
  }
}

// Finds the link between the words that come just before both words of this pair.
fn link_just_before(links: [Link], pair: Match) -> Size? {
  wanted = (pair.captioned - 1, pair.spoken - 1)
  at = links.partition_point(link => (link.pair.captioned, link.pair.spoken) < wanted)
  found = (try links.get(at)).pair
  if (found.captioned, found.spoken) == wanted { at } else { none }
}

// Chooses the chain that a new link extends, and adds the joins that the link would make.
fn best_start(
  links: [Link],
  earlier: Size?,
  adjacent: Size?,
  just_before: Size?,
) -> (Size?, Merit) {
  apart = (earlier, merit_of(links, earlier))
  or_joined(links, or_joined(links, apart, adjacent, 1), just_before, 2)
}

fn or_joined(links: [Link], best: (Size?, Merit), chain: Size?, joins: Int) -> (Size?, Merit) {
  merit = links[chain else return best].merit
  joined = Merit { ..merit, joins: merit.joins + joins }
  if joined.beats(best.1) { (chain, joined) } else { best }
}

fn better(links: [Link], first: Size?, second: Size?) -> Size? {
  if merit_of(links, second).beats(merit_of(links, first)) { second } else { first }
}

fn merit_of(links: [Link], chain: Size?) -> Merit {
  if chain is some(at) { links[at].merit } else { Merit {} }
}
