// The program's colors. They're the terminal's own, so they suit a light or a dark one.
import extra/tui { Style }

pub const muted = Style { dim: true }
pub const tag = Style { color: :magenta }
pub const warning = Style { color: :yellow }
