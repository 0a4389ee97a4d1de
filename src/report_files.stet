// Saves reports, each in a new file.
import io

// Saves under the first number that's free, and returns the file's name.
pub fn save(folder: Path, text: Str) -> Text {
  claim before io.save_new(_, bytes) { bytes == text.bytes }
  claim if succeeds { last io.save_new returned _ }

  io.make_folders(folder)
  var number = 0
  loop {
    number += 1
    name = "caption-report-{number}.txt"
    path: Path = "{folder}/{name}"
    if io.exists(path) { continue }

    // Another session may take the name first.
    io.save_new(path, text) catch io.Error { reason: :exists, .. } { continue }
    return name
  }
}
