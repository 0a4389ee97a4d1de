import system { FakeDisk }

with Fs, Disk, FileInfo, FileControl = FakeDisk.new()

fn append(text: Str) { Fs.files.get_or_insert("live.txt", []).extend(text) }

test "only what's added is read, and only once" {
  append("yesterday")
  var feed = Feed.open("live.txt")
  append("hi\x7f\r\n")
  expect feed.read("live.txt") == ['h', 'i', captions.backspace, '\n']
  expect feed.read("live.txt").is_empty()
}

test "a file that comes later is read from its start" {
  var feed = Feed.open("live.txt")
  expect feed.read("live.txt") fails io.Error { reason: :missing, .. }
  append("a")
  expect feed.read("live.txt") == ['a']
}

test "a file that shrinks is reported, and followed from its new end" {
  append("abc")
  var feed = Feed.open("live.txt")
  Fs.files["live.txt"] = ['a']
  expect feed.read("live.txt") fails FileShrank {}
  append("z")
  expect feed.read("live.txt") == ['z']
}

test "a folder can't be followed" {
  io.make_folders("folder")
  expect Feed.open("folder") fails io.Error { reason: :is_folder, .. }
}

test "it doesn't matter where a write is split" {
  bytes = concat(["é\r\n♪😀\r\r\n\n\x08", [0xff, 0xe2], "x"])
  first = each(0..bytes.size)
  second = each(first..bytes.size)
  var feed = Feed { offset: 0 }
  keys =
    feed.decode(bytes[..first]) + feed.decode(bytes[first..second]) + feed.decode(bytes[second..])
  expect keys == "é\n♪😀\n\n\n\x08\u{fffd}\u{fffd}x".char_list()
}
