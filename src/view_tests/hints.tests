// The hint that h gives, and the remarks that compare a move with it.
import ../helpers { cards_of }
import ./player { Player, down, move_count, real_game_at, right, up }

// Plays to the final tally, following every hint.
fn Player.follow_hints(edit self) {
  while @app.stage() != :hand_over { @press(" h\r") }
}

// Selects the rewrite with these words, from the rule with this digit.
fn Player.select_rewrite(edit self, digit: Int, words: Str) {
  @press("{digit}")
  for _ in 0..13 {
    if not @sees("▸ {words} ") { @press(down) }
  }

  expect @sees("▸ {words} ")
}

test "h does nothing out of turn, and the line of keys tells of it just when it works" {
  var player = Player()
  while player.app.game.hand_number() == 1 {
    is_your_turn = player.app.stage() is :your_play | :your_rewrite
    expect player.sees("h hint") == is_your_turn and player.sees("? help q quit")
    screen = player.screen
    player.press("h")
    expect (player.screen.text != screen.text) == is_your_turn
    player.move_on()
    player.redraw()
  }
}

test "a hint ends a refusal, stays through the tally, and is a selection like any other" {
  set_time_limit(120s)
  var player = real_game_at(seed: 13, hand: 1, moves: 32)
  player.press("2")
  expect player.screen.status_line() == "You can't play the A♦. Follow clubs ♣."
  for keys in ["h", "tht"] {
    player.press(keys)
    expect player.raised_cards() == cards_of("8♣")
      and player.screen.status_line() == "Hint: play the 8♣."
    expect player.app.game.your_sight().hand == cards_of("8♣ A♦")
  }

  player.press("\r")
  expect player.app.game.your_sight().hand == cards_of("A♦") and not player.sees("Hint")

  player.play_plainly_until(app => move_count(app.game.board()) == 39)
  player.press(" ")
  expect player.hand_scores() == [0, 0, -3, 8]
  player.press("h")
  expect player.screen.status_line() == "Hint: make rule 2 Diamonds ♦ +2."
  expect ["▸ Diamonds ♦ +2", "You 0 → +10", "Vex +8 → 0"].all(text => player.sees(text))
  player.press(up)
  expect player.sees("▸ Hearts ♥ +2")
    and player.screen.status_line().starts_with("You rewrite one rule.")
  player.press("h\r ")
  expect player.sees("Final tally") and player.hand_scores() == [10, 0, -5, 0]
}

test "a hint counts the earlier hands, even if it gives up this one" {
  set_time_limit(120s)
  var player = real_game_at(seed: 35, hand: 2, moves: 39)
  expect player.app.game.earlier_hands == [[12, 54, 0, 0]]
  player.press("h")
  expect player.screen.status_line() == "Hint: make rule 1 Clubs ♣ +3."
  player.press("\r")
  expect player.app.game.totals()[1] - player.app.game.totals()[0] == 32
}

test "a tie between hints goes to the lowest rule" {
  set_time_limit(120s)
  var player = real_game_at(seed: 28, hand: 1, moves: 39)
  player.press("h")
  expect player.screen.status_line() == "Hint: make rule 1 Clubs ♣ -2."
}

// In both of these hands, the player's last card is sure to take the last trick.
test "the hint for the seventh rewrite counts on the hint for the eighth" {
  set_time_limit(120s)
  (seed, hand, hint, totals) = each(
    (u64(233), 2, "make rule 4 The Q♣ +10", [23, 24, 12, 49]),
    (u64(227), 1, "make rule 2 Clubs ♣ +3", [20, 8, 1, 8]),
  )

  var player = real_game_at(seed, hand, moves: 34)
  player.press("h")
  expect player.screen.status_line() == "Hint: {hint}."
  player.follow_hints()
  expect player.app.game.totals() == totals
  player.press("r{right.repeat(35)}")
  expect player.screen.status_line() == "Trick 7: You {hint}." and player.screen.remark() == ""
}

test "a move that was the hint has no remark" {
  set_time_limit(120s)
  var player = real_game_at(seed: 42, hand: 1, moves: 40)
  player.press("r{right.repeat(40)}")
  expect player.screen.status_line() == "Trick 8: You make rule 2 Spades ♠ +3."
    and player.screen.remark() == ""
}

test "a remark on the seventh rewrite counts on the hint for the eighth" {
  set_time_limit(120s)
  (seed, hand, digit, made, totals, advice) = each(
    (u64(233), 2, 2, "Spades ♠ -1", [23, 15, 12, 58], "make rule 4 The Q♣ +10, about 9 better"),
    (u64(227), 1, 4, "The 8♦ +5", [7, -4, 1, 1], "make rule 2 Clubs ♣ +3, about 6 better"),
  )

  var player = real_game_at(seed, hand, moves: 34)
  player.select_rewrite(digit, made)
  player.press("\r")
  player.follow_hints()
  expect player.app.game.totals() == totals
  player.press("r{right.repeat(35)}")
  expect player.screen.remark() == "The hint was to {advice}."
}
