// The style of each kind of word, which the counts at the top of the screen also act as a key to.
import extra/tui { Style }
import ./timing { Limits }

pub const plain = Style {}
pub const muted = Style { dim: true }
pub const strong = Style { bold: true }
const on_time = Style { color: :green }
pub const late = Style { color: :magenta }
pub const changed = Style { color: :yellow, bold: true }
pub const missing = Style { color: :red, bold: true }
pub const added = Style { color: :cyan, bold: true }
pub const excused = Style { color: :numbered(12), italic: true }

// A graded error keeps its color, on gray. It isn't bold, which tells it apart without colors too.
pub fn graded(style: Style) -> Style { Style { ..style, background: :numbered(236), bold: false } }

pub fn for_delay(delay: Duration, limits: Limits) -> Style {
  if limits.is_late(delay) { late } else { on_time }
}
