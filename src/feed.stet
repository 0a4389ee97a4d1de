// Follows a file that captioning software adds to, backspaces included.
import io
import ./captions

// `seen` is what the file held from `start` on, when it was last read. `pending` is the start of a
// character whose other bytes haven't been written yet.
pub type Feed {
  start: Size = 0,
  seen: List<u8> = [],
  pending: List<u8> = [],
  ends_in_return: Bool = false,
  is_lost: Bool = false,  // whether the file that held `seen` has been found to be gone
}

// The file has been changed in some other way than by adding to it.
pub type FileRewritten {}

// A file may hold years of old captions, so only this much of their end is watched for changes.
const watched_bytes = 4096

// For a file that has never been there.
pub fn Feed.new() -> Feed { Feed {} }

// Skips what the file already holds. It doesn't have to exist yet.
pub fn Feed.open(path: Path) -> Feed {
  file = io.open(path) catch io.Error { reason: :missing, .. } { return Feed.new() }
  Feed.at_end_of(file, watched_from: file.size())
}

// Returns the keys that have been added since the last call. If the file has been rewritten, or
// is back after it went with text in it, this fails, and the next call goes on from its new end.
pub fn Feed.read(edit self, path: Path) -> List<Char> {
  file = io.open(path) catch e {
    if e.reason is :missing and not @seen.is_empty() { @is_lost = true }
    fail e
  }

  // The file is read just once, so that no later failure can hide a rewrite that has been seen.
  latest = Feed.at_end_of(file, watched_from: @start)
  if @is_lost or latest.start != @start or not latest.seen.starts_with(@seen) {
    self = latest
    fail FileRewritten {}
  }

  added = latest.seen[@seen.size..]
  @seen.extend(added)
  @decode(added)
}

// Skips all of the file, but watches at least its end, and all that comes from `watched_from` on.
fn Feed.at_end_of(file: io.File, watched_from: Size) -> Feed {
  stat = file.stat()
  if stat.kind is :folder { fail file.error(:is_folder) }
  if stat.kind is not :file { fail file.error(:not_file) }

  start = (stat.size - watched_bytes).clamp(0, watched_from)
  seen = file.read_exact(start, stat.size - start) else fail file.error(:changed)
  Feed { start, seen }
}

// A read can end inside a character, or between the CR and the LF of one line break.
fn Feed.decode(edit self, added: [u8]) -> List<Char> {
  bytes = concat([@pending, added])
  whole = bytes.trim_partial_char()
  @pending = copy bytes[whole.size..]
  if whole.is_empty() { return [] }

  fresh = if @ends_in_return { whole.strip_prefix("\n") else whole } else { whole }
  @ends_in_return = whole.ends_with("\r")
  captions.keys_of(fresh.utf8_lossy())
}
