// What's drawn in ink on paper: the cards, and the sheets that are laid on the table.
import extra/tui { Color, Frame, Run, Style }
import ./cards { Card }
import ./look { signed }

// These are from the 256 fixed colors, so that a terminal's theme can't make a card unreadable.
const ink: Color = :numbered(16)
const faint_ink: Color = :numbered(244)
const red_ink: Color = :numbered(160)
const green_ink: Color = :numbered(28)

pub const on_sheet = Style { color: ink, background: :numbered(230) }
pub const faint_on_sheet = Style { ..on_sheet, color: faint_ink }

pub table Face | paper: Color {
  plain        | :numbered(231)
  lit          | :numbered(229)
  dull         | :numbered(248)
}

pub data Extent { width: Int, height: Int }

pub fn inked(points: Int, paper: Style) -> Style {
  Style {
    ..paper,
    color: if points > 0 { green_ink } else if points < 0 { red_ink } else { faint_ink },
  }
}

fn draw_box(edit frame: Frame, left: Int, top: Int, size: Extent, style: Style) {
  Extent { width, height } = size
  frame.put(left, top, "╭{"─".repeat(width - 2)}╮", style)
  for row in 1..height - 1 {
    frame.put(left, top + row, "│{" ".repeat(width - 2)}│", style)
  }

  frame.put(left, top + height - 1, "╰{"─".repeat(width - 2)}╯", style)
}

// The bottom corner shows `points`, which is what the card is worth.
pub fn draw_card(
  edit frame: Frame,
  left: Int,
  top: Int,
  size: Extent,
  card: Card,
  face: Face,
  points: Int,
) {
  paper = Style { color: faint_ink, background: face.paper }
  draw_box(edit frame, left, top, size, paper)

  suit_style = Style { ..paper, color: if card.suit.is_red { red_ink } else { ink } }
  frame.put(left + 1, top + 1, card.label(), Style { ..suit_style, bold: true })
  if size.height > 4 {
    frame.put(left + size.width / 2, top + size.height / 2, card.suit.symbol, suit_style)
  }

  if points != 0 {
    text = signed(points)
    frame.put(left + size.width - 1 - text.size, top + size.height - 2, text, inked(points, paper))
  }
}

pub data Sheet { title: Text, lines: List<List<Run>> }

// Lays the sheet across the middle of the frame, with its border on row `top`.
pub fn Sheet.draw(self, edit frame: Frame, top: Int) {
  widest = @lines.map(line => tui.row_width(line)).max() else 0
  size = Extent { width: max(widest, @title.char_count()) + 6, height: @lines.size + 2 }
  left = (frame.columns - size.width) / 2
  draw_box(edit frame, left, top, size, faint_on_sheet)
  frame.put(left + 2, top, " {@title} ", Style { ..on_sheet, bold: true })
  for at, line in @lines { frame.put_row(left + 3, top + 1 + at, line) }
}
