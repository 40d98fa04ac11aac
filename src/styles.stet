// What the colors mean. Each state is also given in words or numbers, for a screen without color.
import extra/tui { Style }

pub const plain = Style {}
pub const muted = Style { dim: true }
pub const good = Style { color: :green, bold: true }
pub const caution = Style { color: :yellow }
pub const alarm = Style { color: :red, bold: true }
