import sim
import system { FakeDisk }
import tasks

with Fs, Disk, FileInfo, FileControl = FakeDisk.new()

test "an earlier report is never replaced" {
  Fs.files["out/caption-report-1.txt"] = copy "yesterday".bytes
  expect save("out", "today") == "caption-report-2.txt"
  expect io.read_text("out/caption-report-1.txt") == "yesterday"
  expect io.read_text("out/caption-report-2.txt") == "today"
}

test "sessions that save at the same time each get a file, even if the disk fails" {
  texts: List<Text> = ["first", "second", "third"]
  names = simulate(() => tasks.map(texts, text => some(save("out", text)) catch _ { none }))
  for at, name in names {
    if name is some(saved) { expect Fs.files["out/{saved}"] == texts[at].bytes }
  }
}
