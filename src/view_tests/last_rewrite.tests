// What an opponent does with a hand's last rewrite, in real games.
import ../replay_view
import ./player { Player, real_game_at }

// Plays plainly to this hand's final tally, and checks the last rewrite and the game's totals.
fn check_last_rewrite(seed: u64, hand: Int, deed: Str, totals: [Int]) -> Player {
  var player = real_game_at(seed, hand, moves: 40)
  expect replay_view.caption(player.app.game.board()) == "Trick 8: {deed}."
  expect player.app.game.totals()[..] == totals
  player
}

test "an opponent takes a last rewrite that wins the game, over one that scores more" {
  set_time_limit(240s)
  player = check_last_rewrite(49, hand: 4, "Mags makes rule 1 Diamonds ♦ +2", [-12, 46, 37, 45])
  expect player.sees("Mags wins the game with +46.")
}

test "an opponent would rather win the game alone than share it" {
  set_time_limit(240s)
  _ = check_last_rewrite(125, hand: 4, "Mags makes rule 4 The 7♠ -10", [4, 102, 97, 25])
}

test "of the rewrites that win the game, an opponent takes the one that suits it best" {
  set_time_limit(240s)
  _ = check_last_rewrite(148, hand: 4, "Mags makes rule 2 Hearts ♥ +1", [-4, 35, 31, 34])
}

test "an opponent who can't win the game goes by its temperament" {
  set_time_limit(240s)
  _ = check_last_rewrite(4, hand: 4, "Vex makes rule 2 Hearts ♥ +3", [-1, 58, 67, 44])
}

test "an opponent goes by its temperament in an earlier hand, even if it could win that hand" {
  set_time_limit(120s)
  _ = check_last_rewrite(17, hand: 1, "Mags makes rule 2 Clubs ♣ +3", [0, 22, 29, 0])
}
