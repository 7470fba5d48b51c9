// Plays a whole game against the built program, PROGRAM, on a terminal of its own, and checks that
// the opponents keep it moving when they think at full effort.
import exec
import net
import settings
import tasks
import extra/tui

// Opponents make about 30 moves in a hand, so this allows a second for each. The build under test
// may be unoptimized, which is about five times slower than the one that people play.
const thinking_limit = 30s

// Space skips a pause and Enter makes the selected move. A hand has 40 moves and 16 pauses.
const steps_per_hand = 56

// Plays the program's output on `screen`, which is a terminal emulator, until that shows `text`.
fn wait_for(terminal: net.Conn, edit screen: tui.Pane, text: Str) {
  while not screen.frame(0).text().contains(text) {
    output = tasks.limit_waits(thinking_limit, () => terminal.next()) catch _ { none }
    _ = screen.push(output else panic("it didn't show {text}, but {screen.frame(0).text()}"))
  }
}

fn main() {
  program = settings.program("PROGRAM") else panic("PROGRAM isn't set")
  options = exec.Start {
    input: :terminal,
    output: :terminal,
    rows: 24,
    columns: 80,
    input_permit: exec.any_input(),
  }

  :started(child) = exec.start(program, options) else panic("it didn't start")
  terminal = Exec.stream(child, :input) else panic("it has no terminal")
  var screen = tui.Pane.new(80, 24, 0)
  wait_for(terminal, edit screen, "Winner Rewrites the Rules")
  terminal.add("\r".bytes)
  wait_for(terminal, edit screen, "Your lead")
  terminal.add("\r".bytes)
  wait_for(terminal, edit screen, "Mags is thinking")

  for hand in 1..=4 {
    wait_for(terminal, edit screen, "Hand {hand} of 4")
    start = Clock.monotonic()
    terminal.add(" \r".repeat(steps_per_hand).bytes)
    wait_for(terminal, edit screen, if hand < 4 { "hand {hand} with" } else { "the game with" })
    taken = Clock.monotonic() - start
    Console.print("hand {hand} took {taken}")
    if taken > thinking_limit { panic("the opponents were too slow") }
    terminal.add("n".bytes)
  }

  wait_for(terminal, edit screen, "Hand 1 of 4")
  terminal.add("q".bytes)

  // Read to the end, since it can't end while the terminal's buffer is full.
  while tasks.limit_waits(10s, () => terminal.next()) is not none {}
  if not exec.wait_for_end(child) is :exited(0) { panic("it didn't end cleanly") }
}
