// What the screen shows, and what each key does.
import extra/term_ui as ui
import ./script { Script }

pub fn show(script: Script) {
  ui.label("{script.words.size.with_noun("word", "words")} in {script.length()}")
  ui.spacer()
  if ui.is_pressed(:char('q'), mods: :ctrl, help: "quit") { ui.quit() }
  ui.key_help()
}
