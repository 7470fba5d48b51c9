// A player who presses keys and looks at the screen, with no terminal. The other tests in this
// folder share it, and the ways to bring a game to a position.
import extra/term_ui as ui
import ../app { App }
import ../board { Board }
import ../cards { Card }
import ../game { Game }
import ../helpers { counted_scores }
import ../view
import ./screen { Screen }
import ../search { Effort, full_effort }

pub const up = "\x1b[A"
pub const down = "\x1b[B"
pub const right = "\x1b[C"
pub const left = "\x1b[D"
pub const escape = "\x1b"

pub type Player { pub app: App, pub session: ui.Session, pub screen: Screen = Screen {} }

// With seed 1, the player is dealt J♠ Q♠ 8♥ 10♥ Q♥ K♥ 8♦ 9♦.
pub fn Player.new(seed: u64 = 1, size: (Int, Int) = (80, 24), effort: Effort = 1) -> Player {
  var player = Player { app: App.new(Game.new(seed), effort), session: ui.Session.new(size) }
  player.press("\r")  // This closes the help that a game opens with.
  player
}

pub fn Player.redraw(edit self) {
  frame = @session.render((edit provider) => with ui.View = edit provider { view.show(edit @app) })
  @screen = Screen(frame)
}

pub fn Player.press(edit self, keys: Str) {
  @session.send_keys(keys, uses_alt: false)
  @redraw()
}

// Presses each key after the screen has shown the one before.
pub fn Player.press_each(edit self, keys: [Str]) {
  for key in keys { @press(key) }
}

pub fn Player.wait(edit self, time: Duration) {
  @session.advance(time)
  @redraw()
}

pub fn Player.sees(self, words: Str) -> Bool { @screen.shows(words) }

// Returns the cards that stand above the rest of the hand, on a table of the smallest size.
pub fn Player.raised_cards(self) -> List<Card> {
  label_row = if @app.stage() == :your_rewrite { 18 } else { 16 }
  @app.game.your_sight().hand.filter(card => @screen.place_of_card(card).0 != label_row)
}

pub fn Player.hand_scores(self) -> List<Int> {
  counted_scores(@app.game.board(), @app.game.board().rules)
}

pub fn move_count(board: Board) -> Int {
  4 * board.tricks.size + board.current.size + board.amendments.size
}

// Does what Enter, Space or n would do now, but more quickly, since it draws nothing. Someone who
// does only this plays *plainly*.
pub fn Player.move_on(edit self) {
  if @app.refusal() is not none { panic("nothing is selected") }
  match @app.stage() {
    :your_play | :your_rewrite => @app.make_selected_move()
    :hand_over => @app.deal_again()
    :opponent_thinking | :showing_trick | :showing_rewrite => @app.advance()
  }
}

pub fn Player.play_plainly_until(edit self, is_there: fn(App) -> Bool) {
  while not is_there(@app) { @move_on() }
  @redraw()
}

pub fn Player.play_to_tally(edit self) { @play_plainly_until(app => app.stage() == :hand_over) }

// Plays plainly against the opponents of a real game, until this hand has had this many moves and
// the pause after them. So its callers depend on how those opponents play.
pub fn real_game_at(seed: u64, hand: Int, moves: Int) -> Player {
  var player = Player(seed, effort: full_effort)
  player.play_plainly_until(app => {
    app.game.hand_number() == hand
      and move_count(app.game.board()) == moves
      and app.stage() is not :showing_trick | :showing_rewrite
  })

  player
}

// This deals the player J♠ Q♠ 8♥ 10♥ Q♥ K♥ A♥ 10♣, and each opponent just one heart. So however
// they think, a lead of the K♥ takes the J♥, 9♥ and 7♥.
pub const forced_trick_seed: u64 = 1619694

// Takes that trick, which brings up the rewrite menu.
pub fn at_first_menu() -> Player {
  var player = Player(forced_trick_seed)
  player.press("6\r    ")
  player
}
