// The replay and its keys, at chosen points of a game.
import ../board { Play }
import ../cards { Seat }
import ../game { player_name, you }
import ../helpers { card }
import ../look { signed }
import ../rules { Rules }
import ./checks { check_idle_enter, trick_on_table }
import ./player {
  Player, down, escape, forced_trick_seed, left, move_count, real_game_at, right, up,
}

// Says whether the sidebar has these scores for the hand and the game, with no arrow beside any.
fn Player.sees_standings(self, hand: [Int], game: [Int]) -> Bool {
  Seat.all.all(seat => {
    @sees("│ {player_name(seat)} {signed(hand[Int(seat)])} {signed(game[Int(seat)])} │")
  })
}

// Stops in the pause after the first hand's last trick, which Vex takes.
fn last_trick_lost() -> Player {
  var player = real_game_at(seed: 2, hand: 1, moves: 38)
  player.press("\r")
  expect player.screen.status_line() == "Vex takes the trick. It's worth +9, for now."
  player
}

test "the replay goes from the deal to the last rewrite, and back to the tally" {
  set_time_limit(120s)
  var player = real_game_at(seed: 13, hand: 1, moves: 40)
  expect player.hand_scores() == [3, 0, -2, 12]
    and player.sees("r replay n next hand ? help q quit")
  player.press("r")
  at_deal = player.screen
  expect player.sees("Step 0 of 40") and player.screen.status_line() == "The deal."
  expect player.sees("←→ step ↑↓ remark r back ? help q quit")
  expect ["1 Hearts ♥ +3 │", "2 Clubs ♣ -1 │", "3 Jacks +2 │", "4 The Q♠ -10 │"].all(
    text => player.sees(text)
  )
  expect Seat.all.all(seat => player.sees("│ {player_name(seat)} 0 0 │"))
  expect player.screen.replayed_hands() == [
    "You 9♠ K♠ A♠ 10♥ J♥ 8♣ J♦ A♦",
    "Mags 7♠ 8♠ 7♥ K♥ Q♣ K♣ 7♦ 9♦",
    "Otto 10♠ J♠ Q♠ 8♥ A♥ 10♣ J♣ 10♦",
    "Vex 9♥ Q♥ 7♣ 9♣ A♣ 8♦ Q♦ K♦",
  ]
  player.press(left + up)
  expect player.screen == at_deal

  player.press(right)
  expect player.screen.status_line() == "Trick 1: You play the 9♠."
  player.press(right.repeat(3))
  expect player.sees("Step 4 of 40") and player.screen.status_line() == "Trick 1: Vex plays the 7♣."
  expect player.screen.replayed_trick() == ["You 9♠", "Mags 7♠", "Otto Q♠", "Vex 7♣"]
  expect player.screen.replayed_hands().all(row => row.words().count() == 1 + 7)
  expect player.sees("│ Otto -11 -11 │")
  player.press(right)
  expect player.screen.status_line() == "Trick 1: Otto makes rule 3 Nines +2."
  expect player.sees("3 Nines +2 wet ink") and player.sees("│ Otto -9 -9 │")

  for (keys, step) in [(right.repeat(28), 33), (right.repeat(4), 37)] {
    player.press(keys)
    expect player.sees("Step {step} of 40") and player.screen.status_line().contains("You play")
    expect player.screen.remark() == ""
  }

  player.press(left.repeat(37) + down.repeat(16))
  expect player.sees("Step 40 of 40")
  expect player.screen.status_line() == "Trick 8: You make rule 2 Clubs ♣ +3."
  expect player.screen.remark() == "The hint was to make rule 2 Diamonds ♦ +2, about 19 better."
  at_end = player.screen
  for keys in [down, right, "n", "\r", "?\r"] {
    player.press(keys)
    expect player.screen == at_end
  }

  player.press(escape)
  expect player.sees("Vex wins hand 1 with +12.")
  player.press("r")
  expect player.screen == at_deal
}

test "r in the rewrite menu opens the replay at the latest step, with no preview" {
  set_time_limit(120s)
  var player = real_game_at(seed: 13, hand: 1, moves: 39)
  player.press("r")
  expect player.sees("Step 39 of 39")
    and player.screen.status_line() == "Trick 8: Otto plays the J♣."
  expect player.sees_standings([0, 0, -3, 8], [0, 0, -3, 8])
  latest = player.screen
  for key in [right, down, "\r", " ", "h", "t", "n", "2"] {
    player.press(key)
    expect player.screen == latest
  }

  player.press(up)
  expect player.sees("Step 26 of 39") and player.screen.status_line() == "Trick 6: You play the J♥."
  expect player.screen.remark() == "The hint was to play the 8♣, about 3 better."
  player.press(left.repeat(21))
  expect player.sees("Step 5 of 39") and player.sees("│ Otto -9 -9 │")
  expect player.screen.status_line() == "Trick 1: Otto makes rule 3 Nines +2."
}

test "r on your turn shows the card that you still hold, and always opens at the latest step" {
  set_time_limit(120s)
  var player = real_game_at(seed: 2, hand: 1, moves: 38)
  player.press("r")
  expect player.sees("Step 38 of 38")
    and player.screen.status_line() == "Trick 8: Vex plays the Q♥."
  expect player.screen.replayed_hands() == ["You A♦", "Mags", "Otto", "Vex"]
  player.press(left.repeat(3))
  expect player.sees("Step 35 of 38")
  expect player.screen.status_line() == "Trick 7: Mags makes rule 2 Clubs ♣ +3."
  player.press("rr")
  expect player.sees("Step 38 of 38")
  player.press(escape)
  player.press("\r")
  expect trick_on_table(player).last() == Play { seat: you, card: card("A♦") }
}

test "r opens at the last step in the hand's last pause, and at the deal from the final tally" {
  set_time_limit(120s)
  var player = last_trick_lost()
  player.press("  r")
  expect player.sees("Step 40 of 40")
  player.press(escape)
  expect player.screen.status_line() == "The rules have changed."
    and player.sees("Vex rewrites rule 1")
  player.wait(3s)
  player.press("r")
  expect player.sees("Step 0 of 40")
  player.press(escape)
  expect player.sees("Mags wins hand 1 with +25.")
}

test "r at the very moment that a pause ends opens a replay that's up to date" {
  var player = Player(forced_trick_seed)
  player.press("6\r{" ".repeat(each(0..=3))}")
  player.session.advance(3s)
  player.press("r")
  latest = move_count(player.app.game.board())
  player.wait(1m)
  expect player.sees("Step {latest} of {latest}") and move_count(player.app.game.board()) == latest
}

test "looking back in a later hand stops at its deal, and counts the earlier hands" {
  set_time_limit(120s)
  var player = real_game_at(seed: 35, hand: 2, moves: 39)
  player.press("r")
  expect player.sees("Step 39 of 39")
  player.press(left.repeat(39))
  expect player.sees("Step 0 of 39") and player.screen.status_line() == "The deal."
  expect player.sees_standings([0, 0, 0, 0], [12, 54, 0, 0])
  at_deal = player.screen
  player.press(left)
  expect player.screen == at_deal
}

test "looking back shows an opponent's card only once it's been played" {
  var player = Player(forced_trick_seed)
  dealt = "You J♠ Q♠ 8♥ 10♥ Q♥ K♥ A♥ 10♣"
  (seven, eight) = (" ▊▊".repeat(7), " ▊▊".repeat(8))
  player.press("r")
  expect player.sees("Step 0 of 0") and player.screen.status_line() == "The deal."
  expect player.screen.replayed_hands() == [dealt, "Mags{eight}", "Otto{eight}", "Vex{eight}"]
  player.press("r6\r r{left}{left}")
  expect player.sees("Step 0 of 2")
  expect player.screen.replayed_hands() == [dealt, "Mags J♥{seven}", "Otto{eight}", "Vex{eight}"]
}

test "the sidebar stays at the replay's step while the help is open" {
  var player = Player()
  player.play_to_tally()
  player.press("r{right.repeat(12)}")
  sidebar = player.screen.sidebar()
  player.press("?")
  expect player.screen.sidebar() == sidebar and player.sees("Enter to the replay")
}

test "a hint is still selected after the replay, and the help that's opened from it" {
  set_time_limit(120s)
  var player = real_game_at(seed: 13, hand: 1, moves: 39)
  player.press("hr{left}")
  sidebar = player.screen.sidebar()
  player.press("?")
  expect player.screen.sidebar() == sidebar
  player.press("\r")
  expect player.sees("Step 38 of 39")
  player.press(escape)
  expect player.screen.status_line() == "Hint: make rule 2 Diamonds ♦ +2."
  expect player.sees("▸ Diamonds ♦ +2") and player.sees("You 0 → +10")
  player.press("\r ")
  expect player.sees("Final tally") and player.hand_scores() == [10, 0, -5, 0]
}

test "a refusal is still there after the replay, and r does nothing in the tally or the help" {
  set_time_limit(120s)
  var player = real_game_at(seed: 13, hand: 1, moves: 39)
  player.press("1rr")
  expect player.screen.status_line() == "Rule 1 is wet ink. Pick another."
  expect player.screen.marked_line_count() == 0
  check_idle_enter(edit player)
  menu = player.screen
  for (key, title) in [("t", "Tally if the hand ended now"), ("?", "Winner Rewrites the Rules")] {
    player.press("{key}r")
    expect player.sees(title)
    player.press(key)
    expect player.screen == menu
  }
}

test "the game waits for the replay, and then carries on by itself" {
  set_time_limit(120s)
  var player = last_trick_lost()
  player.press("r")
  player.wait(10s)
  expect player.sees("Step 39 of 39")
  player.press(escape)
  for pause in [1400ms, 600ms, 3s] { player.wait(pause) }
  expect player.sees("1 Hearts ♥ -3") and player.sees("Final tally")
  expect player.hand_scores() == [4, 25, 0, -3]
}

test "no key moves an opponent while the replay is open, and the hand can then be finished" {
  var player = Player(seed: 0)
  player.press("\rr \r")
  expect player.sees("Step 1 of 1") and move_count(player.app.game.board()) == 1
  player.press("r")
  player.play_to_tally()
  expect player.sees("Final tally")
}
