// Draws the card table: the three opponents, the trick and the player's hand.
import extra/tui { Color, Frame, Style }
import ./app { App }
import ./board { Board, winning_play }
import ./cards { Card, Seat, Suit, hand_size }
import ./game { player_name, temperament_at, you }
import ./look { seat_color, signed }
import ./rules { Rules, worth }
import ./scoring { scores }

// These are from the 256 fixed colors, so that a terminal's theme can't make a card unreadable.
const cloth: Color = :numbered(22)
const ink: Color = :numbered(16)
const red_ink: Color = :numbered(160)
const gain_ink: Color = :numbered(28)
const on_cloth = Style { color: :numbered(151), background: cloth }
const gold_on_cloth = Style { color: :numbered(220), background: cloth, bold: true }
const rail = Style { color: :numbered(94), background: cloth }
const card_back = Style { color: :numbered(153), background: :numbered(25) }

table Face | paper: Color {
  plain    | :numbered(231)
  lit      | :numbered(229)
  dull     | :numbered(248)
}

data CardSize { width: Int, height: Int }

// From largest to smallest.
const card_sizes = [
  CardSize { width: 11, height: 9 },
  CardSize { width: 9, height: 7 },
  CardSize { width: 7, height: 5 },
  CardSize { width: 5, height: 4 },
]

const seat_width = 14
const seat_height = 4

// The rail, North's seat, the player's name, and the rows above and below the hand.
const rows_around_cards = 2 + seat_height + 3

fn card_size(frame: Frame) -> CardSize {
  card_sizes.first_where(size => {
    hand_size * (size.width + 1) + 2 <= frame.columns
      and 3 * size.height + rows_around_cards <= frame.rows
  }) else card_sizes[card_sizes.size - 1]
}

pub fn draw(edit frame: Frame, app: App) {
  board = app.game.board()
  size = card_size(frame)
  hand_top = frame.rows - size.height - 3
  middle = (seat_height + hand_top) / 2
  center = frame.columns / 2
  side = 1 + seat_width / 2 + frame.columns / 25

  draw_cloth(edit frame)
  draw_opponent(edit frame, center, 1, :north, board)
  draw_opponent(edit frame, side, middle - seat_height / 2, :west, board)
  draw_opponent(edit frame, frame.columns - side, middle - seat_height / 2, :east, board)
  draw_trick(edit frame, middle, size, app)
  draw_hand(edit frame, hand_top, size, app, board.rules)
  draw_name(edit frame, center, frame.rows - 2, you, board)
}

fn put_centered(edit frame: Frame, center: Int, row: Int, text: Str, style: Style) {
  frame.put(center - (text.char_count() + 1) / 2, row, text, style)
}

fn draw_cloth(edit frame: Frame) {
  for row in 0..frame.rows {
    fill = if row == 0 { "▀" } else if row == frame.rows - 1 { "▄" } else { " " }
    frame.put(0, row, fill.repeat(frame.columns), rail)
    frame.put(0, row, "█", rail)
    frame.put(frame.columns - 1, row, "█", rail)
  }
}

fn draw_name(edit frame: Frame, center: Int, row: Int, seat: Seat, board: Board) {
  plate = " {player_name(seat)} {signed(scores(board)[Int(seat)])} "
  if board.turn() is :play(mover) | :rewrite(mover) and mover == seat {
    put_centered(edit frame, center, row, "▸{plate}◂", gold_on_cloth)
  }

  style = Style { color: seat_color(seat), bold: true, reverse: true }
  put_centered(edit frame, center, row, plate, style)
}

fn draw_opponent(edit frame: Frame, center: Int, top: Int, seat: Seat, board: Board) {
  draw_name(edit frame, center, top, seat, board)
  if temperament_at(seat) is some(temperament) {
    put_centered(edit frame, center, top + 1, temperament.name, Style { ..on_cloth, italic: true })
  }

  put_centered(edit frame, center, top + 2, "▞".repeat(board.cards_held_by(seat)), card_back)
  voids = Suit.all.filter(suit => board.shows_void(seat, suit)).map(suit => suit.symbol)
  if not voids.is_empty() {
    put_centered(edit frame, center, top + 3, "no {voids.join(" ")}", on_cloth)
  }
}

// Each card lies on its player's side, and the one that's winning is lit.
fn draw_trick(edit frame: Frame, middle: Int, size: CardSize, app: App) {
  board = app.game.board()
  plays = match (board.turn(), board.tricks.last()) {
    (:rewrite(_), some(finished)) => copy finished.plays[..]
    else => board.current
  }

  left = (frame.columns - size.width) / 2
  for play in plays {
    (column, row) = match play.seat {
      :south => (left, middle)
      :west => (left - size.width - 1, middle - size.height / 2)
      :north => (left, middle - size.height)
      :east => (left + size.width + 1, middle - size.height / 2)
    }

    face = if play == winning_play(plays) { Face.lit } else { Face.plain }
    draw_card(edit frame, column, row, size, play.card, face, board.rules)
  }
}

// The selected card is raised, and each that may be played has its key below it.
fn draw_hand(edit frame: Frame, top: Int, size: CardSize, app: App, rules: Rules) {
  hand = app.game.your_sight().hand
  playable = app.playable()
  left = (frame.columns - hand.size * (size.width + 1) + 1) / 2
  for at, card in hand {
    column = left + at * (size.width + 1)
    is_selected = app.selected_card() == card
    is_barred = not playable.is_empty() and not playable.has(card)
    face = if is_selected { Face.lit } else if is_barred { Face.dull } else { Face.plain }
    draw_card(edit frame, column, if is_selected { top - 1 } else { top }, size, card, face, rules)
    if playable.has(card) {
      style = if is_selected { gold_on_cloth } else { on_cloth }
      frame.put(column + size.width / 2, top + size.height, "{at + 1}", style)
    }
  }
}

fn draw_box(edit frame: Frame, left: Int, top: Int, width: Int, height: Int, style: Style) {
  frame.put(left, top, "╭{"─".repeat(width - 2)}╮", style)
  for row in 1..height - 1 {
    frame.put(left, top + row, "│{" ".repeat(width - 2)}│", style)
  }

  frame.put(left, top + height - 1, "╰{"─".repeat(width - 2)}╯", style)
}

// The bottom corner says what the card is worth under `rules`.
fn draw_card(
  edit frame: Frame,
  left: Int,
  top: Int,
  size: CardSize,
  card: Card,
  face: Face,
  rules: Rules,
) {
  paper = Style { color: :numbered(244), background: face.paper }
  draw_box(edit frame, left, top, size.width, size.height, paper)

  suit_style = Style { ..paper, color: if card.suit.is_red { red_ink } else { ink } }
  frame.put(left + 1, top + 1, card.label(), Style { ..suit_style, bold: true })
  if size.height > 4 {
    frame.put(left + size.width / 2, top + size.height / 2, card.suit.symbol, suit_style)
  }

  points = worth(rules, card)
  if points != 0 {
    text = signed(points)
    frame.put(left + size.width - 1 - text.size, top + size.height - 2, text, inked(points, paper))
  }
}

fn inked(points: Int, paper: Style) -> Style {
  if points == 0 { return paper }
  Style { ..paper, color: if points > 0 { gain_ink } else { red_ink } }
}
