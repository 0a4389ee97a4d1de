// Follows a file that captioning software adds to, backspaces included, and decides what it means
// when that file is missing, unreadable or rewritten.
import io
import ./accuracy { Accuracy }
import ./captions
import ./session { Session }

// `seen` is what the file held from `start` on, when it was last read. `pending` is the start of a
// character whose other bytes haven't been written yet.
pub type Feed {
  path: Path,
  start: Size = 0,
  seen: List<u8> = [],
  pending: List<u8> = [],
  ends_in_return: Bool = false,
  is_lost: Bool = false,  // whether the file that held `seen` has been found to be gone
}

// The file has been changed in some other way than by adding to it.
type FileRewritten {}

// A file may hold years of old captions, so only this much of their end is watched for changes.
const watched_bytes = 4096

// What it means that the file can't be read.
type Outage =
  | no_warm_up       // It's as though the file had never been there.
  | hidden_warm_up   // It can't be skipped until it has been read, so the session can't start.
  | lost_captions    // Whatever comes back is a rewrite, unless the file was empty.
  | hidden_captions  // They arrive when it's read again.

table outage_of(is_missing: Bool, has_started: Bool) -> Outage {
  true  | false => :no_warm_up
  false | false => :hidden_warm_up
  true  | true  => :lost_captions
  false | true  => :hidden_captions
}

// Whether starting now could score a warm-up as captions.
pub fn may_hide_warm_up(session: Session) -> Bool {
  session.read_error is some(error)
    and outage_of(error.reason is :missing, session.has_started()) is :hidden_warm_up
}

// Skips what the file already holds. It doesn't have to exist yet.
pub fn Feed.open(path: Path) -> Feed {
  file = io.open(path) catch io.Error { reason: :missing, .. } { return Feed { path } }
  Feed.at_end_of(path, file, watched_from: file.size())
}

// Gives the session what has been added to the file, or tells it what went wrong. Returns whether
// the file was rewritten. After a failure, the next call picks up whatever this one missed.
pub fn Feed.update(edit self, edit session: Session, clock: Duration) -> Bool {
  claim if Feed.read failed FileRewritten and session.stopwatch.phase is not :ready {
    session.rewritten_at is not none
  }

  // No score passes or fails once a read has failed in the session.
  claim if Feed.read failed io.Error and session.stopwatch.phase is not :ready {
    every score: Accuracy { session.verdict(score) is :undecided }
  }

  // A failed read is remembered just until one works.
  claim if Feed.read called {
    (session.read_error is not none) == (Feed.read failed io.Error)
  }

  claim if old session.stopwatch.phase is :finished {
    not result and identical(self, old self) and identical(session, old session)
  }

  if session.is_finished() { return false }
  var error: io.Error? = none, is_rewritten = false
  keys = @read(session.has_started()) catch e {
    match e {
      io.Error(failure) => error = failure
      FileRewritten(_) => is_rewritten = true
    }

    []
  }

  if is_rewritten { session.note_rewrite(clock) }

  // Both of these judge the whole session again, which is too slow to do at every read.
  if error != session.read_error { session.note_read(error) }
  if not keys.is_empty() { session.receive(keys, clock) }
  is_rewritten
}

// Returns the keys that have been added since the last call. If the file has been rewritten, this
// fails, and the next call goes on from its new end.
fn Feed.read(edit self, has_started: Bool) -> List<Char> {
  // The file is read just once, so that no later failure can hide a rewrite that has been seen.
  latest = Feed.at_end_of(@path, io.open(@path), watched_from: @start) catch e {
    match outage_of(e.reason is :missing, has_started) {
      :no_warm_up => self = Feed { path: @path }
      :lost_captions => @is_lost = not @seen.is_empty()
      :hidden_warm_up | :hidden_captions => {}
    }

    fail e
  }

  if @is_lost or latest.start != @start or not latest.seen.starts_with(@seen) {
    self = latest
    fail FileRewritten {}
  }

  added = latest.seen[@seen.size..]
  @seen.extend(added)
  @decode(added)
}

// Skips all of the file, but watches at least its end, and all that comes from `watched_from` on.
fn Feed.at_end_of(path: Path, file: io.File, watched_from: Size) -> Feed {
  stat = file.stat()
  if stat.kind is :folder { fail file.error(:is_folder) }
  if stat.kind is not :file { fail file.error(:not_file) }

  start = (stat.size - watched_bytes).clamp(0, watched_from)
  seen = file.read_exact(start, stat.size - start) else fail file.error(:changed)
  Feed { path, start, seen }
}

// A read can end inside a character, or between the CR and the LF of one line break.
fn Feed.decode(edit self, added: [u8]) -> List<Char> {
  bytes = concat([@pending, added])
  whole = bytes.trim_partial_char()
  @pending = copy bytes[whole.size..]
  if whole.is_empty() { return [] }

  fresh = if @ends_in_return { whole.strip_prefix("\n") else whole } else { whole }
  @ends_in_return = whole.ends_with("\r")
  captions.keys_of(fresh.utf8_lossy())
}
