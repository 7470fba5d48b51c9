// Choosing a card or a rewrite, and having a choice refused.
import random
import ../cards { Card }
import ../deal { Move }
import ../helpers { card, cards_of }
import ../rules { Rewrite }
import ./checks {
  check_cards, check_idle_enter, check_menu, check_prompt, check_sidebar, check_trick, worded,
}
import ./chooser { Arrow, Chooser }
import ./player { Player, at_first_menu, down, left, real_game_at, right, up }
import ../search { full_effort }

// Plays on until the player has to follow suit, and also holds a card of another suit.
fn Player.play_to_barred_card(edit self) {
  @play_plainly_until(app => 0 < app.playable().size < app.game.your_sight().hand.size)
}

// This meets the opponents of a real game, so it depends on how they play.
fn following_hearts() -> Player {
  var player = Player(seed: 3, effort: full_effort)
  player.press("{left}\r")
  player.play_plainly_until(app => app.game.board().current.first()?.card == card("8♥"))
  expect player.app.game.your_sight().hand == cards_of("Q♠ 7♥ 10♥ 7♣ K♣ 8♦")
  expect player.sees("Your turn. Follow hearts ♥.")
  player
}

// Takes the game on to the player's next turn, and returns a model of it.
fn Player.start_turn(edit self) -> Chooser {
  @play_plainly_until(app => app.stage() is :your_play | :your_rewrite)
  Chooser(@app.game.your_sight().hand, @app.game.board())
}

// Words a move as a hint or a remark should.
fn advised(move: Move) -> Text {
  match move {
    :play(card) => "play the {card.label()}"
    :rewrite(rewrite) => "make rule {rewrite.slot + 1} {worded(rewrite.rule)}"
  }
}

// The screen shows the model's selection and no other, or else the reason that there's none.
fn Player.check_choice(self, model: Chooser) {
  card: Card? = if model.selected is some(:play(chosen)) { chosen } else { none }
  rewrite: Rewrite? = if model.selected is some(:rewrite(chosen)) { chosen } else { none }
  expect @app.selected_card() == card and @app.selected_rewrite() == rewrite
  expect @raised_cards() == model.hand.filter(held => held == card)
  expect @screen.marked_line_count() == Int(rewrite is not none)
  if model.is_rewriting() { check_menu(self, model.shown_slot) }
  check_sidebar(self)
  check_cards(self)
  check_trick(self)
  match (model.reason, model.selected) {
    (some(reason), _) => { expect @screen.status_line() == reason }
    (_, some(move)) if model.is_hinted => {
      expect @screen.status_line() == "Hint: {advised(move)}."
    }
    else => check_prompt(self)
  }
}

test "a digit or the arrows choose a card, and Enter plays it" {
  (keys, label) = each(("", "J♠"), ("5", "Q♥"), (right, "Q♠"), (left, "9♦"), ("3{right}", "10♥"))
  var player = Player()
  player.press("{keys}\r")
  expect player.app.game.board().current.map(play => play.card.label()) == [label]
}

test "Enter does nothing out of turn, and Space never plays a card" {
  var player = Player()
  player.press("  ")
  expect player.app.game.board().current.is_empty()
  player.press("\r\r\r")
  expect player.app.game.board().current.size == 1
}

test "a digit that's pressed out of turn is ignored" {
  var player = Player()
  player.press("\r")
  while player.app.stage() is not :your_play | :your_rewrite {
    screen = player.screen
    player.press("12345678")
    expect player.screen == screen
    player.press(" ")
  }

  model = player.start_turn()
  player.check_choice(model)
}

test "a card that doesn't follow suit can't be chosen" {
  var player = Player()
  player.play_to_barred_card()
  led = player.app.game.board().led_suit() else panic("any card may be led")
  expect player.app.game.your_sight().hand.any(card => card.suit == led)
  key = each("1", "2", "3", "4", "5", "6", "7", "8", left, right)
  player.press(key)
  is_refused =
    key.to_int() is some(digit) and player.app.game.your_sight().hand.get(digit - 1)?.suit != led
  expect player.app.selected_card()?.suit == if is_refused { none } else { led }
}

test "Enter plays no other card after the digit of one that can't be played" {
  var player = following_hearts()
  player.press("1")
  expect player.screen.status_line() == "You can't play the Q♠. Follow hearts ♥."
  expect player.raised_cards().is_empty()
  for _ in 0..2 { check_idle_enter(edit player) }
  expect player.app.game.your_sight().hand == cards_of("Q♠ 7♥ 10♥ 7♣ K♣ 8♦")
  expect player.app.stage() == :your_play
  player.press("3\r")
  expect player.app.game.your_sight().hand == cards_of("Q♠ 7♥ 7♣ K♣ 8♦")
}

test "a digit beyond the last card is refused, and an arrow then starts from its end" {
  var player = following_hearts()
  player.press("37")
  expect player.screen.status_line() == "You have no card 7."
  check_idle_enter(edit player)
  (arrow, raised) = each((right, "7♥"), (left, "10♥"))
  player.press(arrow)
  expect player.raised_cards() == cards_of(raised)
  expect player.screen.status_line() == "Your turn. Follow hearts ♥."
}

test "the hand can be played to its end after a refused digit" {
  var player = Player()
  player.play_to_barred_card()
  hand = player.app.game.your_sight().hand
  barred = hand.find_where(held => not player.app.playable().has(held)) else panic("one is barred")
  player.press("{barred + 1}{right}")
  player.play_to_tally()
  expect player.sees("Final tally") and player.screen.status_line() == "The hand is over."
}

test "the latest reason is still there after the tally or the help" {
  var player = following_hearts()
  player.press("14")
  for visit in ["tt", "??", "?\r"] {
    player.press(visit)
    expect player.screen.status_line() == "You can't play the 7♣. Follow hearts ♥."
    check_idle_enter(edit player)
  }
}

test "every legal rewrite can be reached, and does what its line says" {
  var player = Player(seed: each(1, 2, 3))
  player.play_plainly_until(
    app => app.stage() == :your_rewrite and app.game.board().tricks.size >= 2
  )
  before = player.app.game.totals()
  var reached = List<Rewrite>()
  for _ in 0..3 {
    while player.app.selected_rewrite() is some(rewrite) and not reached.has(rewrite) {
      reached.push(rewrite)
      var trial = copy player.app
      trial.make_selected_move()
      expect player.screen.previewed_shifts()
        == List.filled_by(4, at => trial.game.totals()[at] - before[at])
      player.press(down)
    }

    player.press(right)
  }

  expect reached == player.app.game.board().rewrites()
}

test "the sidebar keeps the selected rewrite's effect while the tally or the help is open" {
  var player = at_first_menu()
  player.press(each("t", "?"))
  expect player.sees("You +14 → +10") and not player.sees("Rewrite rule")
}

test "Enter rewrites no other rule after the wet rule's digit, and nothing is previewed" {
  var player = real_game_at(seed: 11, hand: 1, moves: 9)
  expect player.sees("4 The Q♠ +10 wet ink") and player.sees("Rewrite rule 1: Hearts ♥ +3")
  player.press(up)
  expect player.sees("▸ Diamonds ♦ +3") and player.sees("You -1 → +8")
  expect player.screen.face_up_cards()[card("A♦")] == 3
  player.press("4")
  expect player.screen.status_line() == "Rule 4 is wet ink. Pick another."
  expect player.screen.marked_line_count() == 0 and player.sees("│ You -1 -1 │")
  expect player.screen.face_up_cards()[card("A♥")] == 3
    and player.screen.face_up_cards()[card("A♦")] == 0
  check_idle_enter(edit player)
  player.press("{down}\r")
  expect player.sees("1 Hearts ♥ +2 wet ink")
}

test "a digit that's no rule's leaves the reason, and an arrow goes on from the rule that's shown" {
  var player = real_game_at(seed: 11, hand: 1, moves: 9)
  player.press("45")
  expect player.screen.status_line() == "Rule 4 is wet ink. Pick another."
  player.press(left)
  expect player.sees("Rewrite rule 3: Jacks +2") and player.sees("▸ Jacks +4")
}

test "the first rule is refused too when it's wet, and another digit then selects as usual" {
  var player = real_game_at(seed: 7, hand: 1, moves: 9)
  expect player.sees("Rewrite rule 2") and player.sees("You -11 →")
  player.press("1")
  check_idle_enter(edit player)
  expect player.screen.status_line() == "Rule 1 is wet ink. Pick another."
  player.press("2\r")
  expect player.sees("2 Clubs ♣ +3 wet ink") and player.sees("│ You -7 -7 │")
}

// Random presses seldom reach the wet rule, so this tries it from each of the others.
test "the menu stays on its rule when the wet one is refused, and each arrow goes on from there" {
  var player = Player()
  player.play_plainly_until(
    app => app.stage() == :your_rewrite and not app.game.board().amendments.is_empty()
  )
  var model = player.start_turn()
  wet = model.board.wet_slot() else panic("a rule has been rewritten")
  for slot in model.dry_slots() {
    for arrow in Arrow.all {
      for digit in [slot + 1, wet + 1, wet + 1] {
        player.press("{digit}")
        model.press_digit(digit)
        player.check_choice(model)
      }

      player.press(arrow.keys)
      model.press_arrow(arrow)
      player.check_choice(model)
    }
  }
}

// None of these may change the choice, even with the keys that are pressed on the other pages.
type Detour = tally | replay | help | hurry | wait | shrink

type Press = digit(Int) | arrow(Arrow) | hint | enter | detour(Detour)

fn random_press(edit rng: random.Rng) -> Press {
  match rng.below(11) {
    0..=3 => :digit(rng.below(10))
    4..=6 => :arrow(Arrow.all[rng.below(Arrow.all.size)])
    7 | 8 => :enter
    9 => :hint
    else => :detour(Detour.all[rng.below(Detour.all.size)])
  }
}

fn Player.take_detour(edit self, detour: Detour) {
  match detour {
    :tally => @press("t2{right}{down}h\rt")
    :replay => @press("r2{left}{up}{right}{down}htn\r r")
    :help => @press("?2{right}{down}h\r")
    :hurry => @press(" ")
    :wait => @wait(1m)
    :shrink => {
      @session.resize((79, 24))
      @press("2{right}h\r")
      @session.resize((80, 24))
      @redraw()
    }
  }
}

// A generated list of presses would seldom be long enough to meet a refusal, so these are drawn
// from the seed, until the first hand has been played.
test "whatever is pressed, Enter makes the move that was asked for and is shown, or none" (
  seed: u64,
) {
  set_time_limit(120s)
  var player = Player(seed), model = player.start_turn(), rng = random.new(seed)
  while player.app.game.hand_number() == 1 {
    press = random_press(edit rng)
    var expected = copy player.app.game
    match press {
      :digit(digit) => {
        player.press("{digit}")
        model.press_digit(digit)
      }
      :arrow(arrow) => {
        player.press(arrow.keys)
        model.press_arrow(arrow)
      }
      :hint => {
        player.press("h")
        model.take_hint(expected.hint(1))
      }
      :enter => {
        player.press("\r")
        if model.selected is some(move) { expect expected.make_your_move(move) }
      }
      :detour(detour) => player.take_detour(detour)
    }

    expect player.app.game.board() == expected.board()
    if press == :enter and model.selected is not none { model = player.start_turn() }
    player.check_choice(model)
  }
}
