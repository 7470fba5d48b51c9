// Follows every hint in whole games against the built program, and counts the wins for README.md.
// It takes about ten minutes on four cores:
//
//     stet build && PROGRAM=tmp/main stet run slow/hinted_games.stet
import tasks
import /test/driver { Driver, steps_per_hand }

const game_count = 400

// Returns whether the player won the game outright.
fn wins_by_hints(seed: Int) -> Bool {
  var driver = Driver(seed)
  for hand in 1..=4 {
    if hand > 1 { _ = driver.press("n", until: "Hand {hand} of 4") }

    // h comes between the Space that may begin a turn and the Enter that ends it.
    ending = if hand < 4 { "hand {hand} with" } else { "the game with" }
    _ = driver.press(" h\r".repeat(steps_per_hand), until: ending)
  }

  has_won = driver.text().contains("You win the game")
  driver.quit()
  has_won
}

fn main() {
  results = tasks.map(List.filled_by(game_count, seed => seed), max_tasks: 4, wins_by_hints)
  wins = results.count(has_won => has_won)
  Console.print("following every hint won {wins} of {game_count} games")
  if 5 * wins < game_count { panic("that's less than one game in five") }
}
