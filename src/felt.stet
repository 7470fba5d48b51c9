// Draws the card table: the three opponents, the trick and the player's hand.
import extra/tui { Color, Frame, Style }
import ./app { App }
import ./board { Board, winning_play }
import ./cards { Seat, Suit, hand_size }
import ./game { player_name, temperament_at, you }
import ./look { seat_color, signed }
import ./paper { Extent, Face, draw_card }
import ./rules { Rules, worth }
import ./scoring { scores }
import ./sheets

const cloth: Color = :numbered(22)
const on_cloth = Style { color: :numbered(151), background: cloth }
const gold_on_cloth = Style { color: :numbered(220), background: cloth, bold: true }
const rail = Style { color: :numbered(94), background: cloth }
const card_back = Style { color: :numbered(25), background: :numbered(153) }

// From largest to smallest.
const card_sizes = [
  Extent { width: 11, height: 9 },
  Extent { width: 9, height: 7 },
  Extent { width: 7, height: 5 },
  Extent { width: 5, height: 4 },
]

const seat_width = 14
const seat_height = 4

// The rail, North's seat, the player's name, and the rows above and below the hand.
const rows_around_cards = 2 + seat_height + 3

// A single card's rule has 13 rewrites, which come with tabs, a heading and a border.
const tallest_menu = 17

fn card_size(frame: Frame) -> Extent {
  card_sizes.first_where(size => {
    hand_size * (size.width + 1) + 2 <= frame.columns
      and 3 * size.height + rows_around_cards <= frame.rows
  }) else card_sizes[card_sizes.size - 1]
}

pub fn draw(edit frame: Frame, app: App) {
  board = app.game.board()
  size = card_size(frame)
  hand_top = frame.rows - size.height - 3
  middle = (seat_height + hand_top) / 2
  center = frame.columns / 2
  side = 1 + seat_width / 2 + frame.columns / 25

  draw_cloth(edit frame)
  draw_opponent(edit frame, center, 1, :north, board)
  draw_opponent(edit frame, side, middle - seat_height / 2, :west, board)
  draw_opponent(edit frame, frame.columns - side, middle - seat_height / 2, :east, board)

  if app.shown_slot() is some(slot) {
    // The hand slides down to make room, and shows what its cards would be worth.
    lower_top = hand_top + 2
    selected = app.selected_rewrite()
    rules = selected.map(rewrite => rewrite.applied_to(board.rules)) else board.rules
    draw_hand(edit frame, lower_top, size, app, rules)
    sheets.rewrite_menu(board, slot, selected).draw(edit frame, (lower_top - tallest_menu) / 2)
    return
  }

  draw_trick(edit frame, middle, size, board)
  draw_hand(edit frame, hand_top, size, app, board.rules)
  draw_name(edit frame, center, frame.rows - 2, you, board)
  if app.stage() == :showing_rewrite {
    sheet = sheets.announcement(board)
    sheet.draw(edit frame, middle - sheet.lines.size / 2 - 1)
  }
}

fn put_centered(edit frame: Frame, center: Int, row: Int, text: Str, style: Style) {
  frame.put(center - (text.char_count() + 1) / 2, row, text, style)
}

fn draw_cloth(edit frame: Frame) {
  for row in 0..frame.rows {
    fill = if row == 0 { "▀" } else if row == frame.rows - 1 { "▄" } else { " " }
    frame.put(0, row, fill.repeat(frame.columns), rail)
    frame.put(0, row, "█", rail)
    frame.put(frame.columns - 1, row, "█", rail)
  }
}

fn draw_name(edit frame: Frame, center: Int, row: Int, seat: Seat, board: Board) {
  plate = " {player_name(seat)} {signed(scores(board)[Int(seat)])} "
  if board.turn() is :play(mover) | :rewrite(mover) and mover == seat {
    put_centered(edit frame, center, row, "▸{plate}◂", gold_on_cloth)
  }

  style = Style { color: seat_color(seat), bold: true, reverse: true }
  put_centered(edit frame, center, row, plate, style)
}

fn draw_opponent(edit frame: Frame, center: Int, top: Int, seat: Seat, board: Board) {
  draw_name(edit frame, center, top, seat, board)
  if temperament_at(seat) is some(temperament) {
    put_centered(edit frame, center, top + 1, temperament.name, Style { ..on_cloth, italic: true })
  }

  put_centered(edit frame, center, top + 2, "▊".repeat(board.cards_held_by(seat)), card_back)
  voids = Suit.all.filter(suit => board.shows_void(seat, suit)).map(suit => suit.symbol)
  if not voids.is_empty() {
    put_centered(edit frame, center, top + 3, "no {voids.join(" ")}", on_cloth)
  }
}

// Each card lies on its player's side, and the one that's winning is lit.
fn draw_trick(edit frame: Frame, middle: Int, size: Extent, board: Board) {
  // The table is cleared for the next lead once a rewrite is made, unlike the replay.
  plays = if board.turn() is :rewrite(_) { board.latest_trick() } else { board.current }
  left = (frame.columns - size.width) / 2
  for play in plays {
    (column, row) = match play.seat {
      :south => (left, middle)
      :west => (left - size.width - 1, middle - size.height / 2)
      :north => (left, middle - size.height)
      :east => (left + size.width + 1, middle - size.height / 2)
    }

    face = if play == winning_play(plays) { Face.lit } else { Face.plain }
    draw_card(edit frame, column, row, size, play.card, face, worth(board.rules, play.card))
  }
}

// The selected card is raised, and each that may be played has its key below it.
fn draw_hand(edit frame: Frame, top: Int, size: Extent, app: App, rules: Rules) {
  hand = app.game.your_sight().hand
  (playable, selected) = (app.playable(), app.selected_card())
  left = (frame.columns - hand.size * (size.width + 1) + 1) / 2
  for at, card in hand {
    column = left + at * (size.width + 1)
    is_selected = selected == card
    is_barred = not playable.is_empty() and not playable.has(card)
    face = if is_selected { Face.lit } else if is_barred { Face.dull } else { Face.plain }
    row = if is_selected { top - 1 } else { top }
    draw_card(edit frame, column, row, size, card, face, worth(rules, card))
    if playable.has(card) {
      style = if is_selected { gold_on_cloth } else { on_cloth }
      frame.put(column + size.width / 2, top + size.height, "{at + 1}", style)
    }
  }
}
