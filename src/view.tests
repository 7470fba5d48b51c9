// Tests of the view as a whole. Each feature's tests are in view_tests/.
import ./view_tests/player { Player, at_first_menu, down, left, right, up }

test "all of the help fits on the smallest screen, and the game waits for it" {
  var player = Player()
  player.press("\r?")
  player.wait(1m)
  expect player.sees("Winner Rewrites the Rules") and player.sees("your cards.")
  player.press(each("?", "\r"))
  expect player.sees("Mags is thinking")
}

test "the help tells of the hint and the replay" {
  var player = Player()
  player.press("?")
  expect player.sees("Press h on your turn for a hint") and player.sees("press r to replay it")
  expect player.sees("During a") and player.sees("None of them can see your cards.")
}

test "hearts and diamonds are red in the replay, the tally and the sidebar" {
  var player = at_first_menu()
  player.press("r")
  expect ["8♥", "10♥", "Q♥", "A♥"].all(label => player.screen.color_of(label) == :red)
  expect ["J♠", "Q♠", "10♣"].all(label => player.screen.color_of(label) == :usual)
  player.press("rt")
  expect player.screen.color_of("J♥") == :red
  expect ["│ ♥", "│ ♦"].all(row => player.screen.color_of(row) == :red)
  expect ["│ ♠", "│ ♣"].all(row => player.screen.color_of(row) == :usual)
}

test "the game waits while the terminal is too small" {
  var player = Player()
  player.session.resize(each((79, 24), (80, 23), (30, 10)))
  player.redraw()
  player.press("\r")
  expect player.sees("needs 80 columns and 24 rows")
  player.session.resize((80, 24))
  player.redraw()
  expect player.sees("Your lead.")
}

test "opponents wait too while the terminal is too small" {
  var player = Player()
  player.press("\r")
  player.session.resize((79, 24))
  player.redraw()
  player.wait(1m)
  expect player.app.game.board().current.size == 1
  player.session.resize((80, 24))
  player.redraw()
  player.wait(600ms)
  expect player.app.game.board().current.size == 2
}

test "the replay is prepared while the game waits, unseen, and is the same as one made at r" {
  seed: u64 = each(1, 2)
  var patient = Player(seed), hasty = Player(seed)
  for _ in 0..2 {
    while patient.app.stage() != :hand_over {
      patient.press(if patient.app.stage() is :your_play | :your_rewrite { "\r" } else { " " })
      screen = patient.screen
      for _ in 0..2 { patient.wait(preparing_beat) }
      expect not patient.app.has_step_to_prepare() and patient.screen == screen
    }

    hasty.play_to_tally()
    expect hasty.app.has_step_to_prepare()
    patient.press("r")
    hasty.press("r")
    expect patient.app.replay()?.steps.size == 41 and patient.app.replay() == hasty.app.replay()
    patient.press("rn")
    hasty.press("rn")
  }
}

const key_choices: List<Text> = [
  up,
  down,
  left,
  right,
  "1",
  "4",
  "8",
  "t",
  "n",
  "h",
  "r",
  "?",
  "\x1b[F",
]

type Action = key(u8) | hurry | enter | finish_hand | wait | resize(u8, u8)

// The game can't go on while the replay is open, or while nothing is selected. This uses no keys,
// since the terminal may be too small for them to work.
fn Player.leave_replay_and_refusal(edit self) {
  while @app.page.replay_at() is not none { @app.close_page() }
  if @app.refusal() is none { return }
  if @app.stage() == :your_play { @app.cycle_card(:forward) } else { @app.cycle_rewrite(:forward) }
}

test "no keys or sizes can break the game" (seed: u64, actions: List<Action>) {
  var player = Player(seed)
  for action in actions {
    match action {
      :key(choice) => player.press(key_choices[choice % key_choices.size])
      :hurry => player.press("    ")
      :enter => player.press("\r")
      :finish_hand => {
        player.leave_replay_and_refusal()
        player.play_to_tally()
      }
      :wait => player.wait(3s)
      :resize(columns, rows) => player.session.resize((columns, rows / 4))
    }

    player.redraw()
  }

  player.session.resize((80, 24))
  player.redraw()
  expect player.sees("Points per card taken")
}
