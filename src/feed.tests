import system { FakeDisk }

with Fs, Disk, FileInfo, FileControl = FakeDisk.new()

fn append(text: Str) { Fs.files.get_or_insert("live.txt", []).extend(text) }

test "only what's added is read, and only once" {
  append("yesterday")
  var feed = Feed.open("live.txt")
  append("hi\x7f\r\n")
  expect feed.read(has_started: true) == ['h', 'i', captions.backspace, '\n']
  expect feed.read(has_started: true).is_empty()
}

test "a file that comes later is read from its start" {
  var feed = Feed.open("live.txt")
  expect feed.read(has_started: true) fails io.Error { reason: :missing, .. }
  append("a")
  expect feed.read(has_started: true) == ['a']
}

test "a file that went with text in it is reported when it's back, whatever it holds" {
  append("abc".repeat(each(1, 2000)))
  var feed = Feed.open("live.txt")
  before = io.read_text("live.txt")
  io.remove("live.txt")
  expect feed.read(has_started: true) fails io.Error { reason: :missing, .. }
  append(each("", before, before + "d"))
  expect feed.read(has_started: true) fails FileRewritten {}
  append("z")
  expect feed.read(has_started: true) == ['z']
}

test "an empty file can go and come back, and is then read from its start" {
  append("")
  var feed = Feed.open("live.txt")
  io.remove("live.txt")
  expect feed.read(has_started: true) fails io.Error { reason: :missing, .. }
  append("a")
  expect feed.read(has_started: true) == ['a']
}

test "a file that's gone before the start is forgotten, and is then read from its start" {
  append("abc")
  var feed = Feed.open("live.txt")
  io.remove("live.txt")
  expect feed.read(has_started: false) fails io.Error { reason: :missing, .. }
  append("abc")
  expect feed.read(has_started: true) == ['a', 'b', 'c']
}

test "a file that shrinks is reported, and followed from its new end" {
  append("abc")
  var feed = Feed.open("live.txt")
  Fs.files["live.txt"] = ['a']
  expect feed.read(has_started: true) fails FileRewritten {}
  append("z")
  expect feed.read(has_started: true) == ['z']
}

test "a long file that's rewritten before anything is added to it is reported too" {
  append("yesterday ".repeat(1000))
  var feed = Feed.open("live.txt")
  Fs.files["live.txt"] = "today ".repeat(each(0, 1000, 2000)).into_bytes()
  expect feed.read(has_started: true) fails FileRewritten {}
  append("z")
  expect feed.read(has_started: true) == ['z']
}

test "every correction is reported, however far back it is" {
  var feed = Feed.open("live.txt")
  append("a".repeat(10_000))
  _ = feed.read(has_started: true)
  for at in 0..2 {
    Fs.files["live.txt"][at] = 'b'
    expect feed.read(has_started: true) fails FileRewritten {}
  }
}

test "once a rewrite has been read it's reported, whichever call to the disk fails" {
  append("before")
  var feed = Feed.open("live.txt")
  Fs.files["live.txt"] = copy "and after".bytes
  reads = Disk.read_at.calls.size
  Fs.failing_calls = [each(0..20)]
  _ = feed.read(has_started: true) catch e {
    expect (e is FileRewritten(_)) == Disk.read_at.calls[reads..].any(call => call.result is :ok(_))
    return
  }

  expect false
}

test "a folder can't be followed" {
  io.make_folders("folder")
  expect Feed.open("folder") fails io.Error { reason: :is_folder, .. }
}

test "it doesn't matter where a write is split" {
  bytes = concat(["é\r\n♪😀\r\r\n\n\x08", [0xff, 0xe2], "x"])
  first = each(0..bytes.size)
  second = each(first..bytes.size)
  var feed = Feed { path: "live.txt" }
  keys =
    feed.decode(bytes[..first]) + feed.decode(bytes[first..second]) + feed.decode(bytes[second..])
  expect keys == "é\n♪😀\n\n\n\x08\u{fffd}\u{fffd}x".char_list()
}

table Piece | text: Str {
  a         | "a"
  b         | "b"
  long      | "a".repeat(5000)
}

// Before a read, the file can lose its last pieces, gain others, and have an early one corrected.
type Write { removed: Few, added: List<Piece>, corrected: (Few, Piece)? }
type Few = Int where 0 <= it <= 2

fn text_of(pieces: [Piece]) -> Text { pieces.map(piece => piece.text).join("") }

test "a read gives just what was added, or else says that more than that has changed" (
  writes: [Write; 6],
) {
  var feed = Feed.open("live.txt"), pieces = List<Piece>()
  for write in writes {
    before = text_of(pieces)
    pieces.truncate(max(pieces.size - write.removed, 0))
    if write.corrected is some((at, piece)) and at < pieces.size { pieces[at] = piece }
    pieces.extend(write.added)
    Fs.files["live.txt"] = text_of(pieces).into_bytes()
    if text_of(pieces).strip_prefix(before) is some(added) {
      expect feed.read(has_started: true) == added.char_list()
    } else {
      expect feed.read(has_started: true) fails FileRewritten {}
    }
  }
}
