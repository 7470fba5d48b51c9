// What the screen shows, and what each key does.
import extra/term_ui as ui
import extra/tui { Run, Style }
import ./app { App, Refusal, Stage }
import ./board { Board }
import ./cards { Seat, Suit }
import ./felt
import ./game { player_name, you }
import ./help
import ./look { in_words, signed }
import ./replay_view
import ./rules { worth }
import ./sidebar
import ./tally_view

// How long the game waits before it goes on by itself.
table pause_for(stage: Stage) -> Duration? {
  :opponent_thinking                        => 600ms
  :showing_trick                            => 1400ms
  :showing_rewrite                          => 3s
  :your_play or :your_rewrite or :hand_over => none
}

// Weighing a whole hand's moves at r could take most of a second, so it's done along the way, a
// step at a time, while the game is waiting anyway.
const preparing_beat = 20ms

const min_columns = 80
const min_rows = 24

// This runs several times for each key or timer, so it changes the state only inside a handler. The
// one exception is `tally_view.show`, which notes its list's place in every pass.
pub fn show(edit app: App) {
  ui.with_size((columns, rows) => {
    if columns >= min_columns and rows >= min_rows {
      show_game(edit app)
    } else {
      ui.text(
        "The table needs {min_columns} columns and {min_rows} rows, and this terminal has "
          + "{columns} and {rows}. Enlarge it to carry on, or press q to quit."
      )
    }
  })

  if ui.is_pressed(:char('q')) { ui.quit() }
}

fn show_game(edit app: App) {
  ui.row(height: :fill, () => {
    match app.page {
      :card_table => ui.canvas((edit frame) => felt.draw(edit frame, app))
      :tally | :final_tally => tally_view.show(edit app)
      :replay(_) => replay_view.show(app.replay() else panic("the replay is open"))
      :help(_) => help.show()
    }

    sidebar.show(app)
  })

  ui.label(" {status(app)}", style: Style { bold: true })
  line_of_keys(app)
  match app.page {
    :card_table => table_keys(edit app)
    :tally => tally_keys(edit app)
    :final_tally => final_tally_keys(edit app)
    :replay(_) => replay_keys(edit app)
    :help(_) => if ui.is_pressed(:enter) or ui.is_pressed(:escape) { app.close_page() }
  }

  if app.has_step_to_prepare() and ui.every("prepare", preparing_beat) { app.prepare_step() }
  if ui.is_pressed(:char('?')) {
    if app.page is :help(_) { app.close_page() } else { app.open_help() }
  }
}

fn table_keys(edit app: App) {
  if app.stage() == :your_play { card_keys(edit app) }
  if app.stage() == :your_rewrite { rewrite_keys(edit app) }
  if ui.is_pressed(:char('h')) { app.choose_hint() }
  if ui.is_pressed(:char('t')) { app.open_tally() }

  // Hurrying has a key of its own, so that one press too many can't play a card.
  if pause_for(app.stage()) is some(pause) {
    is_due = ui.after("beat {app.beat}", pause)
    if ui.is_pressed(:char(' ')) or is_due { app.advance() }
  }

  // This comes last, since the game mustn't move on once the replay is open.
  if ui.is_pressed(:char('r')) { app.open_replay() }
}

fn card_keys(edit app: App) {
  if ui.is_pressed(:left) { app.cycle_card(:back) }
  if ui.is_pressed(:right) { app.cycle_card(:forward) }
  for position, digit in "12345678".char_list() {
    if ui.is_pressed(:char(digit)) { app.choose_card(position) }
  }

  if ui.is_pressed(:enter) { app.make_selected_move() }
}

fn rewrite_keys(edit app: App) {
  if ui.is_pressed(:left) { app.cycle_rule(:back) }
  if ui.is_pressed(:right) { app.cycle_rule(:forward) }
  for slot, digit in "1234".char_list() {
    if ui.is_pressed(:char(digit)) { app.choose_rule(slot) }
  }

  if ui.is_pressed(:up) { app.cycle_rewrite(:back) }
  if ui.is_pressed(:down) { app.cycle_rewrite(:forward) }
  if ui.is_pressed(:enter) { app.make_selected_move() }
}

fn tally_player_keys(edit app: App) {
  if ui.is_pressed(:left) { app.cycle_tally(:back) }
  if ui.is_pressed(:right) { app.cycle_tally(:forward) }
  for at, digit in "1234".char_list() {
    if ui.is_pressed(:char(digit)) { app.inspect(Seat.all[at]) }
  }
}

fn tally_keys(edit app: App) {
  tally_player_keys(edit app)
  if ui.is_pressed(:char('t')) or ui.is_pressed(:escape) { app.close_page() }
}

// Dealing again isn't on Enter, so that one press too many can't sweep the tally away.
fn final_tally_keys(edit app: App) {
  tally_player_keys(edit app)
  if ui.is_pressed(:char('n')) { app.deal_again() }
  if ui.is_pressed(:char('r')) { app.open_replay() }
}

fn replay_keys(edit app: App) {
  if ui.is_pressed(:left) { app.step_replay(:back) }
  if ui.is_pressed(:right) { app.step_replay(:forward) }
  if ui.is_pressed(:up) { app.seek_remark(:back) }
  if ui.is_pressed(:down) { app.seek_remark(:forward) }
  if ui.is_pressed(:char('r')) or ui.is_pressed(:escape) { app.close_page() }
}

// Returns the keys that work now, each with what it does.
fn working_keys(app: App) -> List<(Str, Str)> {
  browsing = [("←→ 1-4", "player"), ("↑↓", "scroll")]
  match app.page {
    :card_table => working_keys_at_table(app.stage()) + [("t", "tally"), ("r", "replay")]
    :tally => browsing + [("t", "back")]
    :final_tally =>
      browsing + [("r", "replay"), ("n", if app.game.is_over() { "new game" } else { "next hand" })]
    :replay(_) => [("←→", "step"), ("↑↓", "remark"), ("r", "back")]
    :help(some(_)) => [("Enter", "to the replay")]
    :help(none) => [("Enter", "to the table")]
  }
}

fn working_keys_at_table(stage: Stage) -> List<(Str, Str)> {
  match stage {
    :your_play => [("←→ 1-8", "choose"), ("Enter", "play"), ("h", "hint")]
    :your_rewrite => [("←→ 1-4", "rule"), ("↑↓", "line"), ("Enter", "rewrite"), ("h", "hint")]
    :opponent_thinking | :showing_trick | :showing_rewrite => [("Space", "hurry")]
    :hand_over => panic("the final tally has taken the table's place")
  }
}

fn line_of_keys(app: App) {
  var runs = List<Run>()
  for (keys, action) in working_keys(app) + [("?", "help"), ("q", "quit")] {
    runs.push(Run { text: " {keys} ", style: Style { color: :cyan, bold: true } })
    runs.push(Run { text: "{action} ", style: Style { dim: true } })
  }

  ui.styled_text(runs, wraps: false)
}

fn named(suit: Suit) -> Text { "{suit.name} {suit.symbol}" }

fn reason(refusal: Refusal, board: Board) -> Text {
  match refusal {
    :barred_card(card) => {
      led = board.led_suit() else panic("any card may be led")
      "You can't play the {card.label()}. Follow {named(led)}."
    }
    :no_card(position) => "You have no card {position + 1}."
    :wet_rule(slot, _) => "Rule {slot + 1} is wet ink. Pick another."
  }
}

fn status(app: App) -> Text {
  if app.page is :help(_) { return "Press Enter when you're ready." }
  if app.page == :tally { return "The game is paused." }
  if app.replay() is some(replay) { return replay_view.caption(replay.step().board) }

  board = app.game.board()
  if app.refusal() is some(refusal) { return reason(refusal, board) }
  if app.hinted_move() is some(move) { return "Hint: {in_words(move)}." }
  match app.stage() {
    :your_play => {
      led = board.led_suit() else return "Your lead."
      suit = named(led)
      can_follow = app.playable().any(card => card.suit == led)
      if can_follow { "Your turn. Follow {suit}." } else { "You have no {suit}, so play any card." }
    }
    :your_rewrite => "You rewrite one rule. Each line shows how it would move everyone's score."
    :opponent_thinking => match board.turn() {
      :play(seat) => "{player_name(seat)} is thinking…"
      :rewrite(seat) => "{player_name(seat)} is eyeing the rules…"
      :over => panic("nobody thinks once the hand is over")
    }
    :showing_trick => {
      trick = board.tricks.last() else panic("a trick has just ended")
      points = trick.plays.sum(play => worth(board.rules, play.card))
      verb = if trick.winner == you { "take" } else { "takes" }
      "{player_name(trick.winner)} {verb} the trick. It's worth {signed(points)}, for now."
    }
    :showing_rewrite => "The rules have changed."
    :hand_over => "The {if app.game.is_over() { "game" } else { "hand" }} is over."
  }
}
