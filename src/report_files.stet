// Saves reports, each in a new file.
import io

// Fails unless this is a folder, or nothing is there yet. It makes nothing.
pub fn check_folder(folder: Path) {
  if io.stat_no_follow(folder) is none { return }
  target = io.stat(folder) else fail io.error(folder, :missing)  // It's a link to nothing.
  if target.kind is not :folder { fail io.error(folder, :not_folder) }
}

// Saves under the first number that's free, and returns the file's name.
pub fn save(folder: Path, text: Str) -> Text {
  claim before io.save_new(_, bytes) { bytes == text.bytes }
  claim if succeeds { last io.save_new returned _ }

  io.make_folders(folder)
  var number = 0
  loop {
    number += 1
    name = "caption-report-{number}.txt"
    path: Path = "{folder}/{name}"
    if io.exists(path) { continue }

    // Another session may take the name first.
    io.save_new(path, text) catch io.Error { reason: :exists, .. } { continue }
    return name
  }
}
