// One step of a replay: everyone's cards, the trick, and any remark on the player's move.
import extra/term_ui as ui
import extra/tui { Frame, Style }
import ./board { Board, winning_play }
import ./cards { Card, Seat }
import ./game { player_name, you }
import ./look { in_words, muted, run, seat_style, suit_style }
import ./paper { Extent, Face, draw_card }
import ./replay { Replay, latest_move }
import ./rules { worth }

const card_size = Extent { width: 7, height: 5 }

pub fn show(replay: Replay) {
  step = replay.step()
  title = "Step {replay.at} of {replay.steps.size - 1}"
  ui.panel(title, width: :fill, height: :fill, padding: (2, 1), () => {
    for seat in Seat.all {
      show_hand(seat, replay.hand(seat), replay.hidden_count(seat))
    }

    ui.separator()
    ui.canvas(
      height: :fixed(card_size.height + 1),
      (edit frame) => draw_trick(edit frame, step.board),
    )
    ui.separator()
    if step.remark is some(remark) {
      ui.text(
        "The hint was to {in_words(remark.hint)}, about {remark.points} better.",
        style: Style { color: :yellow, bold: true },
      )
    }
  })
}

// The cards that the player hasn't seen lie face down, after the rest.
fn show_hand(seat: Seat, hand: [Card], hidden_count: Int) {
  labels = hand.map(card => run(card.label().pad_start(4), suit_style(card.suit)))
  name = run(player_name(seat).pad_end(5), seat_style(seat))
  backs = run("  ▊▊".repeat(hidden_count), muted)
  ui.styled_text([name] + labels + [backs], wraps: false)
}

// The cards lie in the order they were played, each below its player's name. The best is lit.
fn draw_trick(edit frame: Frame, board: Board) {
  // Unlike at the table, a trick is still in view after its rewrite, so that a rewrite's step shows
  // the trick that earned it.
  plays = board.latest_trick()
  for at, play in plays {
    left = at * (card_size.width + 2)
    face = if play == winning_play(plays) { Face.lit } else { Face.plain }
    frame.put(left + 1, 0, player_name(play.seat), seat_style(play.seat))
    draw_card(edit frame, left, 1, card_size, play.card, face, worth(board.rules, play.card))
  }
}

// Says what happened in the step that left the board like this.
pub fn caption(board: Board) -> Text {
  (seat, move) = latest_move(board) else return "The deal."
  trick_number = board.tricks.size + Int(not board.current.is_empty())
  deed = in_words(move, ending: if seat == you { "" } else { "s" })
  "Trick {trick_number}: {player_name(seat)} {deed}."
}
