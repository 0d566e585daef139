// The screen's colors. Each goes with a mark or a word too, for terminals that have no color.
import extra/tui { Style }

pub const plain = Style {}
pub const muted = Style { dim: true }
pub const good = Style { color: :green }
pub const bad = Style { color: :red, bold: true }
pub const caution = Style { color: :yellow }
