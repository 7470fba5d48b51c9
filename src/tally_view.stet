// The tally, which shows what each rule gives each card that a player has captured.
import extra/term_ui as ui
import extra/tui { Style }
import ./app { App }
import ./cards { Seat }
import ./game { Game, leaders, player_name, you }
import ./look { muted, points_style, run, seat_style, shorthand, signed, suit_style }
import ./rules { rule_count }
import ./scoring { Scores, TallyLine, scores, tally }

// The trick's number and the card come before the rules.
const first_rule_column = 2

pub fn show(edit app: App) {
  board = app.game.board()
  place = app.tally_place
  seat = place.seat
  lines = tally(board, seat)
  title = if board.turn() == :over { "Final tally" } else { "Tally if the hand ended now" }
  name = "cards of {seat}"
  var row = place.row, top = place.top
  ui.panel(title, width: :fill, height: :fill, padding: (1, 0), () => {
    if board.turn() == :over { ui.label(outcome(app.game), style: Style { bold: true }) }
    player_tabs(scores(board), seat)
    ui.separator()

    rule_titles = board.rules.map(rule => shorthand(rule))
    columns = [narrow_column("Trick"), narrow_column("Card")]
      + rule_titles.map(text => ui.TableColumn { title: text, align: :right })
      + [narrow_column("Sum")]
    row = ui.table_list(name, columns, lines.size, place.row, (at, column) => {
      (text, style) = cell(lines[at], column)

      // The selected row is drawn in reverse, which would turn its colors into patches.
      ui.label(text, style: if at == place.row { Style {} } else { style }, align: :right)
    })

    top = keep_scrolled(name, place.top)
    ui.separator()
    total = signed(lines.sum(line => line.total))
    summary = "{player_name(seat)}: {lines.size} cards, worth {total}"
    ui.label(summary, style: seat_style(seat), align: :right)
  })

  // The list takes its own keys, so there's no handler to do this in. Doing it again changes
  // nothing.
  app.scroll_tally(row, top)
}

// A list forgets how far it was scrolled whenever it isn't drawn. So this puts `top` back at its
// top as it comes into view, and from then on returns the row that's there.
fn keep_scrolled(list: Str, top: Size) -> Size {
  (first, end) = ui.visible_items(list)
  is_in_view = end > 0

  // Scrolling in every pass until it's in view would hold up its layout, and lose the next key.
  has_appeared = ui.has_changed("{list} in view", "{is_in_view}")
  if has_appeared { ui.scroll_to(list, top) }
  if is_in_view and not has_appeared { first } else { top }
}

fn player_tabs(hand_scores: Scores, selected: Seat) {
  tabs = Seat.all.map(seat => {
    style = Style { ..seat_style(seat), reverse: seat == selected }
    run(" {player_name(seat)} {signed(hand_scores[Int(seat)])} ", style)
  })

  ui.styled_text(tabs, wraps: false)
}

fn narrow_column(title: Str) -> ui.TableColumn {
  ui.TableColumn { title, width: :fixed(5), align: :right }
}

fn cell(line: TallyLine, column: Int) -> (Text, Style) {
  slot = column - first_rule_column
  match column {
    0 => ("{line.trick_number}", muted)
    1 => (line.card.label(), suit_style(line.card.suit))
    _ if slot == rule_count =>
      (signed(line.total), Style { ..points_style(line.total), bold: true })
    _ if line.points[slot] == 0 => ("·", muted)
    else => (signed(line.points[slot]), points_style(line.points[slot]))
  }
}

fn outcome(game: Game) -> Text {
  // The game goes to the highest total, whoever did best in its last hand.
  claim if game.is_over() { result == victory(game.totals(), "the game") }

  if game.is_over() {
    victory(game.totals(), "the game")
  } else {
    victory(scores(game.board()), "hand {game.hand_number()}")
  }
}

fn victory(points: Scores, prize: Str) -> Text {
  winners = leaders(points)
  names = winners.map(seat => player_name(seat)).join(", ")
  verb = if winners.size > 1 { "share" } else if winners[0] == you { "win" } else { "wins" }
  "{names} {verb} {prize} with {signed(points[Int(winners[0])])}."
}

expect victory([9, 1, 2, 3], "hand 1") == "You win hand 1 with +9."
expect victory([-4, -1, -2, -3], "the game") == "Mags wins the game with -1."
expect victory([0, 5, 5, 3], "the game") == "Mags, Otto share the game with +5."
