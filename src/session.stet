// One practice session. There are no ports here, so the caller passes in the clock.
import io
import ./accuracy { Accuracy, Percent, Verdict }
import ./alignment { Alignment }
import ./captions { Captions }
import ./differences { Difference }
import ./grades { Grade }
import ./passages { Passage }
import ./review { Entry }
import ./rulings { Rulings }
import ./script { Script }
import ./stopwatch { Stopwatch }
import ./tally { Tally }
import ./timing { Limits }
import ./words { Word }

// After this long with no new letter, a word is judged even though no space has followed it.
const typing_pause = 2s

pub type Session {
  pub readonly stopwatch: Stopwatch,
  pub readonly captions: Captions,
  pub readonly alignment: Alignment,
  pub readonly pass_mark: Percent,
  rulings: Rulings,
  // The program's time when a followed file was first found to have been cut or rewritten.
  pub readonly rewritten_at: Duration? = none,
  // Why a followed file couldn't be read, if it couldn't at the last try.
  pub readonly read_error: io.Error? = none,
  // These follow from the fields above, by `refresh`.
  pub readonly entries: List<Entry> = [],
  pub readonly passages: List<Passage> = [],
  pub readonly differences: List<Difference> = [],
}
  // Only the words of the captions as they now stand are ever judged.
  claim @alignment.captioned == @captions.words
  claim every entry in @entries { (entry.delay else 0s) >= 0s }
  claim every method { @is_judged_truly() }
  claim every method { @is_up_to_date() }

  // The differences and the passages are never out of date.
  claim differences.are_differences_of(@differences, @entries)
  claim @differences == differences.find(@entries, @alignment.script)
  claim @passages == passages.split(@entries, @alignment.script)
  claim passages.are_passages_of(@passages, @entries)

  // The totals have every match, and never more missing words than have had the allowed delay.
  claim every method { @tally().matched == @alignment.matches().size }
  claim every method {
    @tally().missing
      <= review.overdue_count(@alignment.script.words, @alignment.limits.allowed, @stopwatch.time)
  }

  // Each error has the grade that the rulings give its words, and no ruling has outlived its words.
  claim every method { @rulings.are_marked(@entries) }
  claim @rulings.all_stand(@captions.words)

  // No time passes in the program while it's paused, or as it's resumed.
  claim every method {
    if old @stopwatch.phase is not :running { @stopwatch.time == old @stopwatch.time }
  }

  // The script, the allowed delay and the pass mark stay as they were given.
  claim every method {
    @alignment.script == old @alignment.script
      and @alignment.limits == old @alignment.limits
      and @pass_mark == old @pass_mark
  }

  // Only the trainer pauses, resumes or finishes, and only the captioner changes the captions.
  claim every method except [toggle_pause, finish] { @stopwatch.phase == old @stopwatch.phase }
  claim every method except [receive] { @captions == old @captions }

  // Nothing else records a rewrite or a failed read, or forgets one.
  claim every method except [note_rewrite] { @rewritten_at == old @rewritten_at }
  claim every method except [note_read] { @read_error == old @read_error }

  // Once it's finished, only grading and excusing change anything that a report could be made from.
  claim every method except [set_grade, toggle_excuse] {
    if old @stopwatch.phase is :finished and (old self).is_refreshed() { self == old self }
  }

// Every word that has been spoken or captioned, apart from one that's being typed, has one entry,
// and what that says is true. Those that are called matched are just the alignment's matches.
spec fn Session.is_judged_truly(self) -> Bool {
  review.is_in_sequence(@entries)
    and review.are_true(@entries, @alignment, @stopwatch.time)
    and review.matched_pairs(@entries) == @alignment.matches()
    and review.lack_only_lone_delays(@entries, @alignment, review.spoken_count(@entries))
    and review.captioned_count(@entries)
      >= @captions.words.size - if @may_be_typing() { 1 } else { 0 }
    and every at, word in @alignment.script.words {
      if word.time <= @stopwatch.time { at < review.spoken_count(@entries) }
    }
}

// Apart from their grades, the entries follow from the words and the time alone.
spec fn Session.is_up_to_date(self) -> Bool {
  review.differ_only_in_grades(review.entries(@alignment, @stopwatch.time, @is_typing()), @entries)
}

// Every method leaves a session like this, by the claims above.
spec fn Session.is_refreshed(self) -> Bool { @is_up_to_date() and @rulings.are_marked(@entries) }

// No word goes unjudged once a space has followed it, 2 s have passed or the trainer has paused.
spec fn Session.may_be_typing(self) -> Bool {
  @stopwatch.phase is :running
    and @captions.chars.last() is some(key)
    and not key.char.is_space()
    and @captions.words.last() is some(word)
    and @stopwatch.time - word.time < 2s
}

pub fn Session.new(
  take script: Script,
  limits: Limits,
  pass_mark: Percent = accuracy.usual_pass_mark,
) -> Session {
  claim result.alignment.script == old script and result.alignment.limits == limits
  claim result.pass_mark == pass_mark

  Session {
    stopwatch: Stopwatch.new(),
    captions: Captions.new(),
    alignment: Alignment.new(script, limits),
    pass_mark,
    rulings: Rulings.new(),
  }
}

pub fn Session.tick(edit self, clock: Duration) {
  claim @stopwatch.has_caught_up(old @stopwatch, clock)

  @stopwatch.tick(clock)
  @refresh()
}

pub fn Session.toggle_pause(edit self, clock: Duration) {
  claim @stopwatch.has_caught_up(old @stopwatch, clock)
  claim @stopwatch.phase == match old @stopwatch.phase {
    :ready | :paused => :running
    :running => :paused
    :finished => :finished
  }

  @stopwatch.toggle(clock)
  @refresh()
}

// Ends the session where it stands, if it's paused.
pub fn Session.finish(edit self) {
  claim @stopwatch.phase
    == if old @stopwatch.phase is :paused { :finished } else { old @stopwatch.phase }

  // Finishing changes no match, delay or grade, and calls no more words missing.
  claim if (old self).is_refreshed() {
    @entries == old @entries and @differences == old @differences
  }

  @stopwatch.finish()
  @refresh()
}

pub fn Session.has_started(self) -> Bool { @stopwatch.phase is not :ready }

pub fn Session.is_finished(self) -> Bool { @stopwatch.phase is :finished }

// Takes the captioner's characters and backspaces. Any from before the start are only a warm-up,
// and any from after the finish are too late.
pub fn Session.receive(edit self, keys: [Char], clock: Duration) {
  claim @stopwatch.has_caught_up(old @stopwatch, clock)
  claim if @stopwatch.phase is :ready | :finished {
    @captions == old @captions
  } else {
    @captions.chars == captions.after_keys(old @captions.chars, keys, @stopwatch.time)
  }

  @stopwatch.tick(clock)
  if @is_under_way() {
    apply_keys(edit @captions, edit @rulings, keys, @stopwatch.time)
  }

  @alignment.update_to(@captions.words)
  @refresh()
}

// One write can erase a graded word and put it back, so the rulings are checked wherever the keys
// turn from writing to erasing, or back. That finds all that a check after each key would, since a
// word only grows or only shrinks in between, and it doesn't read a long word again for each
// letter.
fn apply_keys(edit written: Captions, edit ruled: Rulings, keys: [Char], time: Duration) {
  proved require ruled.all_stand(written.words)
  claim ruled.all_stand(written.words)
  claim written.chars == captions.after_keys(old written.chars, keys, time)

  runs = keys.chunks_by(key => key == captions.backspace)
  for at, run in runs {
    invariant written.chars
      == captions.after_keys(old written.chars, runs[..at].flat_map(each => each), time)

    spec done = runs[..at].flat_map(each => each)
    proof captions.grouping_is_ignored(old written.chars, done, run, time)
    written.receive(run, time)
    ruled.withdraw_erased(written.words)
  }
}

// Records that the captions' file has been cut or rewritten. Before the start or after the finish,
// that does no harm.
pub fn Session.note_rewrite(edit self, clock: Duration) {
  claim @stopwatch.has_caught_up(old @stopwatch, clock)
  claim @rewritten_at
    == if @stopwatch.phase is :ready | :finished {
      old @rewritten_at
    } else {
      some((old @rewritten_at) else @stopwatch.time)
    }

  @tick(clock)
  if @is_under_way() and @rewritten_at is none { @rewritten_at = @stopwatch.time }
}

// Records why the captions' file couldn't be read, or none if it could. After the finish, that no
// longer matters.
pub fn Session.note_read(edit self, error: io.Error?) {
  claim @stopwatch == old @stopwatch
  claim @read_error == if @stopwatch.phase is :finished { old @read_error } else { error }

  if not @is_finished() { @read_error = error }

  // This changes no entry. But every method has to leave the words judged, and this may be the
  // first to be called on a new session, where none is yet.
  @refresh()
}

// Whether there may be captions that the meter couldn't read. None count before the start.
pub fn Session.has_unread_file(self) -> Bool { @read_error is not none and @has_started() }

// Takes one of `differences`.
pub fn Session.set_grade(edit self, difference: Difference, grade: Grade) {
  claim @stopwatch == old @stopwatch

  // Grading changes no match and no delay.
  claim if (old self).is_up_to_date() { review.differ_only_in_grades(old @entries, @entries) }

  @rulings.give(difference, grade, @captions.words)
  @refresh()
}

// Excuses one of `differences`, or takes its excuse back.
pub fn Session.toggle_excuse(edit self, difference: Difference) {
  claim @stopwatch == old @stopwatch

  @set_grade(difference, if difference.grade is :excused { :ungraded } else { :excused })
}

// A word that was waiting at the finish never had its allowed delay, so it can't be called missing.
// It will never be due either, and counts for nothing.
pub fn Session.tally(self) -> Tally {
  spec waiting = @entries.count(entry => entry.kind is :waiting and not entry.is_excused())
  claim result.waiting == if @stopwatch.phase is :finished { 0 } else { waiting }
  claim Tally { ..result, waiting } == Tally.of(@entries, @alignment.limits)

  totals = Tally.of(@entries, @alignment.limits)
  if @is_finished() { Tally { ..totals, waiting: 0 } } else { totals }
}

pub fn Session.score(self) -> Accuracy? { Accuracy.of(@entries, @differences) }

// Takes the session's `score`. What a rewrite put in the captions' file was never scored, and nor
// was what couldn't be read.
pub fn Session.verdict(self, score: Accuracy) -> Verdict {
  claim result is :undecided or (@rewritten_at is none and result == score.verdict(@pass_mark))
  claim if @read_error is not none and @stopwatch.phase is not :ready { result is :undecided }

  if @rewritten_at is not none or @has_unread_file() { return :undecided }
  score.verdict(@pass_mark)
}

// Whether any word of the script is unspoken or not yet due, and can still be scored.
pub fn Session.has_words_to_come(self) -> Bool {
  if @is_finished() { return false }
  @stopwatch.time < @alignment.script.length() or @entries.any(entry => entry.kind is :waiting)
}

pub fn Session.count_with(self, grade: Grade) -> Size {
  @differences.count(difference => difference.grade == grade)
}

// Returns at most `count` passages, with the longest delay first.
pub fn Session.furthest_behind(self, count: Size) -> List<Passage> {
  claim result == passages.furthest_behind(passages.split(@entries, @alignment.script), count)
  claim passages.have_worst_words(result, @entries, count)

  prove every at in 0..@entries.size {
    any passage in @passages { passage.start <= at < passage.end }
  } by {
    passages.is_in_a_passage(@passages, @entries, at)
  }

  passages.furthest_behind(@passages, count)
}

pub fn Session.said(self, entry: Entry) -> read Word? {
  if entry.kind.has_spoken { @alignment.script.words[entry.spoken] } else { none }
}

pub fn Session.written(self, entry: Entry) -> read Word? {
  if entry.kind.has_captioned { @alignment.captioned[entry.captioned] } else { none }
}

// Where the entry is in the program. An added word goes with the speech just before it.
pub fn Session.time_of(self, entry: Entry) -> Duration {
  at = if entry.kind.has_spoken or entry.spoken == 0 { entry.spoken } else { entry.spoken - 1 }
  @alignment.script.words[at].time
}

fn Session.refresh(edit self) {
  @entries = review.entries(@alignment, @stopwatch.time, is_typing: @is_typing())
  @rulings.mark(edit @entries)
  proof review.missing_are_overdue(@entries, @alignment, @stopwatch.time)
  prove @entries.count(entry => entry.kind == :matched and not entry.is_excused())
    == @entries.count(entry => entry.kind is :matched)
  prove @entries.count(entry => entry.kind == :missing and not entry.is_excused())
    <= @entries.count(entry => entry.kind is :missing)
  @differences = differences.find(@entries, @alignment.script)
  @passages = passages.split(@entries, @alignment.script)
}

fn Session.is_under_way(self) -> Bool { @stopwatch.phase is :running | :paused }

fn Session.is_typing(self) -> Bool {
  claim if result { @may_be_typing() }

  last = @captions.words.last() else return false
  @stopwatch.phase is :running
    and @captions.ends_in_word()
    and @stopwatch.time - last.time < typing_pause
}
