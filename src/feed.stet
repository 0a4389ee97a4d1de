// Follows a file that captioning software adds to, backspaces included.
import io
import ./captions

// `pending` is the start of a character whose other bytes haven't been written yet.
pub type Feed { offset: Size, pending: List<u8> = [], ends_in_return: Bool = false }

pub type FileShrank {}

// Skips what the file already holds. It doesn't have to exist yet.
pub fn Feed.open(path: Path) -> Feed {
  file = io.open(path) catch io.Error { reason: :missing, .. } { return Feed { offset: 0 } }
  stat = file.stat()
  if stat.kind is :folder { fail file.error(:is_folder) }
  if stat.kind is not :file { fail file.error(:not_file) }
  Feed { offset: stat.size }
}

// Returns the keys that have been added since the last call.
pub fn Feed.read(edit self, path: Path) -> List<Char> {
  file = io.open(path)
  size = file.size()
  if size < @offset {
    self = Feed { offset: size }
    fail FileShrank {}
  }

  added = file.read_exact(@offset, size - @offset) else fail file.error(:changed)
  @offset = size
  @decode(added)
}

// A read can end inside a character, or between the CR and the LF of one line break.
fn Feed.decode(edit self, added: [u8]) -> List<Char> {
  bytes = concat([@pending, added])
  whole = bytes.trim_partial_char()
  @pending = copy bytes[whole.size..]
  if whole.is_empty() { return [] }

  fresh = if @ends_in_return { whole.strip_prefix("\n") else whole } else { whole }
  @ends_in_return = whole.ends_with("\r")
  captions.keys_of(fresh.utf8_lossy())
}
