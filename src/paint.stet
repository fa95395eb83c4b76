// The colours and marks that several parts of the screen share.
import extra/tui { Color, Frame, Run, Style }
import ./job { Room }

pub const muted = Style { dim: true }
pub const strong = Style { bold: true }
pub const key = Style { color: :cyan, bold: true }
pub const warning = Style { color: :numbered(209), bold: true }

// Each tap's water carries a dye of its own.
pub table dye(room: Room) -> (u8, u8, u8) {
  :kitchen  => (95, 215, 95)
  :bathroom => (95, 175, 255)
  :laundry  => (255, 135, 215)
}

pub fn dye_color(room: Room) -> Color {
  (red, green, blue) = dye(room)
  :rgb(red, green, blue)
}

// Draws a bar with its first `cells` filled. Each gauge has its own way of counting those.
pub fn bar(cells: Int, width: Int) -> Text { "█".repeat(cells) + "░".repeat(width - cells) }

// Wraps the text to the width of the frame, starting at `row`.
pub fn paragraph(edit frame: Frame, row: Int, text: Str, style: Style = Style {}) {
  for i, line in tui.wrap([Run { text, style }], frame.columns) { frame.put_row(0, row + i, line) }
}
