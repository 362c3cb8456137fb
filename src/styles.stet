// The styles that the screens share.
import extra/tui { Style }

pub const muted = Style { dim: true }
pub const warning = Style { color: :magenta, bold: true }
