// The colors that the screen's parts share. Each warning is in words too, for a plain terminal.
import extra/tui { Style }
import ./ranges { Level }

pub const plain = Style {}
pub const strong = Style { bold: true }
pub const muted = Style { dim: true }
pub const good = Style { color: :green }
pub const caution = Style { color: :yellow, bold: true }
pub const alarm = Style { color: :red, bold: true }
pub const banner = Style { color: :red, bold: true, reverse: true }

pub table for_level(level: Level) -> Style {
  :two_sigma => Style { color: :blue }
  :one_sigma => Style { color: :cyan }
}
