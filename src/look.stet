// The wording and colors that several parts of the screen share.
import extra/tui { Color }
import ./cards { Seat }

pub fn signed(points: Int) -> Text {
  if points > 0 { "+{points}" } else { "{points}" }
}

pub table seat_color(seat: Seat) -> Color {
  :south => :cyan
  :west  => :yellow
  :north => :blue
  :east  => :magenta
}
