// Styles, and helpers for building rows of styled text. Color only repeats what the text says, so
// the game can be played without it.
import extra/tui { Color, Run, Style }
import ./guides { Guide }

pub const plain = Style {}
pub const faint = Style { dim: true }
pub const strong = Style { bold: true }
pub const gold = Style { color: :yellow, bold: true }
pub const good = Style { color: :green, bold: true }
pub const bad = Style { color: :red, bold: true }

table guide_color(guide: Guide) -> Color {
  :a => :cyan
  :b => :magenta
  :c => :numbered(208)
  :d => :numbered(75)
}

pub fn of_guide(guide: Guide) -> Style { Style { color: guide_color(guide) } }

pub fn run(text: Str, style: Style = plain) -> Run { Run { text, style } }

// A key and what it does.
pub fn key(name: Str, meaning: Str) -> List<Run> { [run(name, gold), run(" {meaning}  ")] }
