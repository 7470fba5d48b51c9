// What's posted beside the table: the rules, the scores, who has taken each card, and the rewrites.
import extra/term_ui as ui
import extra/tui { Run, Style }
import ./app { App }
import ./board { Board }
import ./cards { Card, Rank, Seat, Suit, seat_count }
import ./game { Game, hand_count, player_name }
import ./look { muted, points_style, run, seat_style, shorthand, signed, suit_style }
import ./rules { Rewrite }
import ./scoring { preview, scores }

const width = 29

// The list of rewrites is left out if there's no room for a few of them.
const rows_for_history = 25

pub fn show(app: App) {
  replay = app.replay()
  board = if replay is some(open) { open.step().board } else { app.game.board() }
  previewed = if replay is none { app.selected_rewrite() } else { none }
  ui.with_size(width: :fixed(width), (_, rows) => {
    ui.panel("Points per card taken", () => posted_rules(board))
    ui.panel(
      "Hand {app.game.hand_number()} of {hand_count}",
      () => standings(app.game, board, previewed),
    )
    if rows < rows_for_history {
      ui.panel("Taken by", height: :fill, () => taken_cards(board))
    } else {
      ui.panel("Taken by", () => taken_cards(board))
      ui.panel("Rewrites", height: :fill, () => history(board))
    }
  })
}

fn line(take runs: List<Run>) { ui.styled_text(runs, wraps: false) }

fn posted_rules(board: Board) {
  for slot, rule in board.rules {
    is_wet = board.wet_slot() == slot and board.turn() != :over
    line([
      run(" {slot + 1} ", muted),
      run(rule.subject().pad_end(11), Style { bold: true }),
      run(signed(rule.value).pad_start(3), Style { ..points_style(rule.value), bold: true }),
      run(if is_wet { "  wet ink" } else { "" }, Style { color: :yellow, italic: true }),
    ])
  }
}

// This also shows the scores that the `previewed` rewrite would leave.
fn standings(game: Game, board: Board, previewed: Rewrite?) {
  current = scores(board)
  totals = game.totals_at(board)
  shifts = previewed.map(rewrite => preview(board, rewrite)) else [0; seat_count]
  ui.label("     this hand        game", style: muted)
  for at, seat in Seat.all {
    after = current[at] + shifts[at]
    line([
      run(" {player_name(seat)}".pad_end(6), seat_style(seat)),
      run(signed(current[at]).pad_start(8), points_style(current[at])),
      run(
        (if shifts[at] == 0 { "" } else { " → {signed(after)}" }).pad_end(7),
        points_style(after),
      ),
      run(signed(totals[at]).pad_start(5)),
    ])
  }
}

// A grid of the whole deck, with the initial of whoever has captured each card.
fn taken_cards(board: Board) {
  ui.label("  " + Rank.all.map(rank => rank.symbol.pad_start(3)).join(""), style: muted)
  for suit in Suit.all {
    symbol = run(" {suit.symbol}", suit_style(suit))
    line(
      [symbol] + Rank.all.map(rank => match board.taker_of(Card { suit, rank }) {
        some(seat) => run("  {player_name(seat).first_bytes(1)}", seat_style(seat))
        none => run("  ·", muted)
      })
    )
  }
}

// The latest comes first, so that it's the oldest that are cut off.
fn history(board: Board) {
  for amendment in reverse board.amendments {
    line([
      run(" {player_name(amendment.seat)}".pad_end(7), seat_style(amendment.seat)),
      run("{shorthand(amendment.before).pad_start(6)} → ", muted),
      run(shorthand(amendment.after)),
    ])
  }
}
