// The colors that the panels share. None of them carries a meaning that a mark or a word doesn't.
import extra/tui { Style }

pub const muted = Style { dim: true }
pub const key = Style { color: :cyan, bold: true }
pub const selected = Style { color: :cyan, bold: true }
pub const good = Style { color: :green }
pub const lossy = Style { color: :yellow }
pub const bad = Style { color: :red }
