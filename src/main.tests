// These tests run the real main on a fake terminal. Time is simulated, so waiting takes no time.
import sockets { FakeSignals }
import system { FakeEnv, FakeLog, FakeStdin, FakeStdout }
import unix { FakeTerminal }
import extra/tui

with Env = FakeEnv.new(),
  Log = FakeLog.new(),
  Signals = FakeSignals.new(),
  Stdin = FakeStdin { input: [], stays_open: true },
  Stdout, Console = FakeStdout.new(),
  Terminal = FakeTerminal.new()

test "q quits, and the terminal is put back" {
  // If the q were lost, the program would rightly keep running.
  run_as_written()
  Stdin.after(1s, "\r")
  Stdin.after(2s, "q")
  expect main() == 0 and Terminal.mode is :normal
  expect Stdout.out.contains("Mags")
}

test "Ctrl-C isn't a success" {
  run_as_written()
  Stdin.after(1s, "\x03")
  expect main() == 130
}

test "the terminal is put back after SIGTERM" {
  run_as_written()  // If the signal were lost, the program would rightly keep running.
  Signals.after(1s, :term)
  _ = main()
  expect Terminal.mode is :normal and Signals.exit_signal == :term
}

test "it says so if there's no terminal" {
  Terminal.attached = false
  expect main() == 1 and Log.lines.any(line => line.contains("can't use the terminal"))
}

test "--seed chooses the cards" {
  run_as_written()
  Env.arguments = ["--seed", "1619694"]  // Nobody can beat the sixth card, which is the K♥.
  Stdin.after(1s, "\r6\r")
  Stdin.after(5s, "q")
  expect main() == 0 and Stdout.out.contains("You take the trick. It's worth +14")
}

test "without a seed, each run deals other cards" {
  run_as_written()
  var shown = List<List<u8>>()
  for _ in 0..2 {
    start = Stdout.out.size
    Stdin.after(1s, "\r")
    Stdin.after(2s, "q")
    expect main() == 0
    shown.push(Stdout.out[start..])
  }

  expect shown.all(output => output.contains("Your lead")) and shown[0] != shown[1]
}

test "a seed that isn't a whole number in range is refused" {
  Env.arguments = ["--seed", each("-1", "x", "18446744073709551616")]
  expect main() == 2
}

// Plays with this seed, and returns the screen just after the last of the keys. A minute between
// them is time enough for the opponents to play on to your turn.
fn screen_after(seed: Int, keys: [Str], gap: Duration = 1m) -> Text {
  Env.arguments = ["--seed", "{seed}"]
  start = Stdout.out.size
  for at, key in keys { Stdin.after(gap * (at + 1), key) }
  Stdin.after(gap * keys.size + 200ms, "q")
  expect main() == 0

  // The last thing that the program does is to leave its screen.
  (drawn, _) = Stdout.out[start..].cut_bytes("\x1b[?1049l")
  var pane = tui.Pane.new(80, 24, 0)
  _ = pane.push(drawn)
  pane.frame(0).text()
}

test "the first trick in README.md runs as shown" {
  run_as_written()
  dealt = screen_after(1619694, ["\r"])
  expect dealt.contains("│J♠ │") and dealt.contains("│Q♠ │ │8♥ │ │10♥│ │Q♥ │ │K♥ │ │A♥ │ │10♣│")
  expect dealt.contains("Your lead.")

  // The empty key leaves time for the others to play.
  taken = screen_after(1619694, ["\r", "6\r", ""], gap: 2s)
  expect ["│J♥ │", "│9♥ │", "│7♥ │", "You take the trick. It's worth +14, for now."].all(
    text => taken.contains(text)
  )

  menu = screen_after(1619694, ["\r", "6\r", ""])
  expect [
    "╭─ Rewrite rule 1: Hearts ♥ +3 ───────────────╮",
    "│   1 ♥+3  2 ♣-1  3 J+2  4 Q♠-10              │",
    "│    becomes           You  Mags  Otto   Vex  │",
    "│  ▸ Hearts ♥ +2        -4     ·     ·     ·  │",
    "│    Hearts ♥ +1        -8     ·     ·     ·  │",
    "│    Hearts ♥ -1       -16     ·     ·     ·  │",
  ].all(line => menu.contains(line))

  rewritten = screen_after(1619694, ["\r", "6\r", "3\r", ""])
  expect ["3 Jacks       +4", "▸ You +16 ◂", "Your lead."].all(text => rewritten.contains(text))
}

test "a terminal that has shrunk too far is told so, and q still quits" {
  run_as_written()
  Terminal.after(90s, 79, 24)
  Signals.after(90s, :winch)
  screen = screen_after(1, ["\r", "\r"])
  expect screen.words().list().join(" ")
    == "The table needs 80 columns and 24 rows, and this terminal has 79 and 24. "
      + "Enlarge it to carry on, or press q to quit."
}

test "Esc and Enter together leave the replay, and play the card" {
  run_as_written()
  set_time_limit(120s)
  screen = screen_after(2, List.filled(10, "\r"[..]) + ["r", "\x1b\r"])
  expect screen.contains("Vex takes the trick. It's worth +9, for now.") and screen.contains("A♦")
}

test "Esc and an arrow together leave the replay, and turn the final tally" {
  run_as_written()
  set_time_limit(120s)
  screen = screen_after(13, List.filled(17, "\r"[..]) + ["3", "r", "\x1b\x1b[C"])
  expect screen.contains("Vex: 4 cards, worth +12")
}

// The arrows come in both of their codings, and are followed by Home, End, Page Up and Page Down.
const game_keys: List<Text> = "\r \x1b?hnrt12345678".char_list().map(key => "{key}")
  + "[A [B [C [D OA OB OC OD [H [F [5~ [6~".words().map(code => "\x1b{code}")

test "on any page, Esc and any key do together just what they do slowly" {
  run_as_written()
  set_time_limit(120s)
  page = each("", "\r", "\rt", "\rr", "\rr?")
  for key in game_keys {
    together = screen_after(1, [page, "\x1b{key}"], gap: 200ms)
    expect together == screen_after(1, [page, "\x1b", key], gap: 200ms)
  }
}

test "Esc doesn't swallow a key that quits" {
  run_as_written()
  (key, code) = each(("q", 0), ("\x03", 130))
  Stdin.after(1s, "\x1b{key}")
  Stdin.after(1m, "q")
  start = Clock.monotonic()
  expect main() == code and Clock.monotonic() - start < 2s
}
