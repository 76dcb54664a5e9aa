// The colors, and what each means.
import extra/tui { Style }
import ../problems { Effect }

pub const plain = Style {}
pub const good = Style { color: :green }
pub const agreed = Style { color: :green, reverse: true }
pub const bad = Style { color: :red }
pub const alarm = Style { color: :red, reverse: true }
pub const lossy = Style { color: :yellow }
pub const strong = Style { bold: true }
pub const current = Style { color: :cyan, bold: true, reverse: true }
pub const muted = Style { dim: true }

pub fn of_effect(effect: Effect) -> Style {
  match effect {
    :blocks_approval | :rejects => bad
    :loses | :warns => lossy
  }
}
