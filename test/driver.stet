// Runs the built program, PROGRAM, on a terminal of its own, for the scripts here and in slow/.
import exec
import tasks
import extra/tui

// Opponents make about 30 moves in a hand, so this allows a second for each. The build under test
// may be unoptimized, which is about five times slower than the one that people play.
pub const thinking_limit = 30s

// A hand has 40 moves and 16 pauses.
pub const steps_per_hand = 56

pub type Driver { child: exec.Child, screen: tui.Pane }

// Starts the program, and leaves the help that it opens with.
pub fn Driver.new(seed: Int? = none) -> Driver {
  program = Env.get("PROGRAM") else panic("PROGRAM isn't set")
  command: exec.Command = if seed is some(number) {
    "{program} --seed {number}"
  } else {
    "{program}"
  }

  options = exec.Start {
    input: :terminal,
    output: :terminal,
    rows: 24,
    columns: 80,
    input_permit: exec.any_input(),
  }

  :started(child) = exec.start(command, options) else panic("it didn't start")
  var driver = Driver { child, screen: tui.Pane.new(80, 24, 0) }
  _ = driver.press("", until: "Winner Rewrites the Rules")
  _ = driver.press("\r", until: "Your lead")
  driver
}

pub fn Driver.text(self) -> Text { @screen.frame(0).text() }

// Sends the keys, and returns how long the screen took to show `until`.
pub fn Driver.press(edit self, keys: Str, until: Str) -> Duration {
  start = Clock.monotonic()
  terminal = Exec.stream(@child, :input) else panic("it has no terminal")
  terminal.add(keys.bytes)
  while not @text().contains(until) {
    output = tasks.limit_waits(thinking_limit, () => terminal.next()) catch _ { none }
    _ = @screen.push(output else panic("it didn't show {until}, but {@text()}"))
  }

  Clock.monotonic() - start
}

pub fn Driver.quit(take self) {
  terminal = Exec.stream(@child, :input) else panic("it has no terminal")
  terminal.add("q".bytes)

  // Read to the end, since it can't end while the terminal's buffer is full.
  while tasks.limit_waits(10s, () => terminal.next()) is not none {}
  if not exec.wait_for_end(@child) is :exited(0) { panic("it didn't end cleanly") }
}
