// Times h and the replay's keys in the built program, on the hand that has the most to weigh.
import ./driver { Driver }

// This deals the player all eight diamonds and the lead, so they take every trick however the
// opponents play. That's seven choices of a card and eight of a rewrite.
const every_trick_seed = 2128600

// No key may take more than a second, and the build under test is about five times slower than the
// one that people play.
const key_limit = 5s

// Sends a hand's keys all at once, which leaves r all of its moves to weigh.
fn hasty_look_back() -> Duration {
  var driver = Driver(every_trick_seed)
  _ = driver.press("{"\r    \r ".repeat(7)}\r    t", until: "You: 32 cards")
  wait = driver.press("tr", until: "Step 39 of 39")
  driver.quit()
  wait
}

fn main() {
  var driver = Driver(every_trick_seed), waits = List<(Str, Duration)>()
  for trick in 1..=8 {
    waits.push(("h", driver.press("h", until: "Hint: play")))
    _ = driver.press("\r    ", until: "You rewrite one rule")
    waits.push(("h", driver.press("h", until: "Hint: make")))
    waits.push(("r at the table", driver.press("r", until: "r back")))
    waits.push(("r to the table", driver.press("r", until: "h hint")))
    _ = driver.press("\r ", until: if trick < 8 { "Your lead" } else { "Final tally" })
  }

  waits.push(("r", driver.press("r", until: "Step 0 of 40")))

  // Every move was the hint, so ↓ finds no remark in the whole hand, and → goes on from the deal.
  waits.push(("↓", driver.press("\x1b[B\x1b[C", until: "Step 1 of 40")))
  waits.push(("r again", driver.press("rr", until: "Step 0 of 40")))
  driver.quit()
  waits.push(("r in haste", hasty_look_back()))

  for (key, wait) in waits {
    Console.print("{key} took {wait}")
    if wait > key_limit { panic("{key} was too slow") }
  }
}
