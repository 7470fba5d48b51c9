// Plays a whole game against the built program, and checks that the opponents keep it moving when
// they think at full effort.
import ./driver { Driver, steps_per_hand, thinking_limit }

fn main() {
  var driver = Driver()
  _ = driver.press("\r", until: "Mags is thinking")
  for hand in 1..=4 {
    // Space skips a pause and Enter makes the selected move.
    ending = if hand < 4 { "hand {hand} with" } else { "the game with" }
    taken = driver.press(" \r".repeat(steps_per_hand), until: ending)
    Console.print("hand {hand} took {taken}")
    if taken > thinking_limit { panic("the opponents were too slow") }
    _ = driver.press("n", until: "Hand {hand % 4 + 1} of 4")
  }

  driver.quit()
}
