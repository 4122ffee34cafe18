// A shape says what state a machine was in, and a color says which machine is to blame for it.
import extra/tui { Color, Style }
import ./blame { Loss }
import ./shift { Halt }

pub const running = "─"
pub const brief = "╂"
pub const cursor_on_stop = "◆"
pub const cursor_on_clear = "◇"
pub const band_down = "\u{2572}"  // These two are the box-drawing diagonals.
pub const band_up = "\u{2571}"
pub const muted = Style { dim: true }

pub table shape(halt: Halt) -> Str {
  :faulted => "█"
  :starved => "░"
  :blocked => "▒"
  :planned => "▚"
}

// A terminal of 16 colors shows the nearest that it has, which is a different one for each. It has
// only six hues, so those come first. A longer line uses them all again.
const palette: [u8; 10] = [33, 208, 34, 170, 197, 63, 136, 113, 91, 131]

// No machine has this one.
pub const planned_color: Color = :numbered(109)

pub fn machine_color(machine: Size) -> Color { :numbered(palette[machine % palette.size]) }

// Planned time is underlined too, since a terminal with few colors may not keep its color apart.
pub fn blame_style(loss: Loss) -> Style {
  origin = loss.origin else return Style {}
  if origin.window is not none { return Style { color: planned_color, underline: true } }
  Style { color: machine_color(origin.machine) }
}
