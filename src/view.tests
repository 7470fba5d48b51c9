import random
import ./board { Play }
import ./cards { deck }
import ./helpers { card }
import ./opponent { full_effort }
import ./view_tests/checks { check_idle_enter, trick_on_table, worded }
import ./view_tests/chooser { Chooser }
import ./view_tests/player {
  Player, down, escape, forced_trick_seed, left, move_count, real_game_at, right, up,
}

test "all of the help fits on the smallest screen, and the game waits for it" {
  var player = Player()
  player.press("\r?")
  player.wait(1m)
  expect player.sees("Winner Rewrites the Rules") and player.sees("your cards.")
  player.press(each("?", "\r"))
  expect player.sees("Mags is thinking")
}

test "the game waits while the terminal is too small" {
  var player = Player()
  player.session.resize(each((79, 24), (80, 23), (30, 10)))
  player.redraw()
  player.press("\r")
  expect player.sees("needs 80 columns and 24 rows")
  player.session.resize((80, 24))
  player.redraw()
  expect player.sees("Your lead.")
}

test "opponents wait too while the terminal is too small" {
  var player = Player()
  player.press("\r")
  player.session.resize((79, 24))
  player.redraw()
  player.wait(1m)
  expect player.app.game.board().current.size == 1
  player.session.resize((80, 24))
  player.redraw()
  player.wait(600ms)
  expect player.app.game.board().current.size == 2
}

const key_choices: List<Text> = [
  up,
  down,
  left,
  right,
  "1",
  "4",
  "8",
  "t",
  "n",
  "h",
  "r",
  "?",
  "\x1b[F",
]

type Action = key(u8) | hurry | enter | finish_hand | wait | resize(u8, u8)

// The game can't go on while the replay is open, or while nothing is selected. This uses no keys,
// since the terminal may be too small for them to work.
fn Player.leave_replay_and_refusal(edit self) {
  @app.close_replay()
  if @app.refusal() is none { return }
  if @app.stage() == :your_play { @app.step_card(1) } else { @app.step_rewrite(1) }
}

test "no keys or sizes can break the game" (seed: u64, actions: List<Action>) {
  var player = Player(seed)
  for action in actions {
    match action {
      :key(choice) => player.press(key_choices[choice % key_choices.size])
      :hurry => player.press("    ")
      :enter => player.press("\r")
      :finish_hand => {
        player.leave_replay_and_refusal()
        player.play_to_tally()
      }
      :wait => player.wait(3s)
      :resize(columns, rows) => player.session.resize((columns, rows / 4))
    }

    player.redraw()
  }

  player.session.resize((80, 24))
  player.redraw()
  expect player.sees("Points per card taken")
}

test "the help tells of the hint and the replay" {
  var player = Player()
  player.press("?")
  expect player.sees("Press h on your turn for a hint") and player.sees("press r to replay it")
  expect player.sees("During a") and player.sees("None of them can see your cards.")
}

test "the replay goes from the deal to the last rewrite, and back to the tally" {
  set_time_limit(120s)
  var player = real_game_at(seed: 13, hand: 1, moves: 40)
  expect player.hand_scores() == [3, 0, -2, 12]
    and player.sees("r replay n next hand ? help q quit")
  player.press("r")
  at_deal = player.screen
  expect player.sees("Step 0 of 40") and player.screen.status_line() == "The deal."
  expect player.sees("←→ step ↑↓ remark r back ? help q quit")
  expect ["1 Hearts ♥ +3 │", "2 Clubs ♣ -1 │", "3 Jacks +2 │", "4 The Q♠ -10 │"].all(
    text => player.sees(text)
  )
  expect Seat.all.all(seat => player.sees("│ {player_name(seat)} 0 0 │"))
  expect player.screen.replayed_hands() == [
    "You 9♠ K♠ A♠ 10♥ J♥ 8♣ J♦ A♦",
    "Mags 7♠ 8♠ 7♥ K♥ Q♣ K♣ 7♦ 9♦",
    "Otto 10♠ J♠ Q♠ 8♥ A♥ 10♣ J♣ 10♦",
    "Vex 9♥ Q♥ 7♣ 9♣ A♣ 8♦ Q♦ K♦",
  ]
  player.press(left + up)
  expect player.screen == at_deal

  player.press(right)
  expect player.screen.status_line() == "Trick 1: You play the 9♠."
  player.press(right.repeat(3))
  expect player.sees("Step 4 of 40") and player.screen.status_line() == "Trick 1: Vex plays the 7♣."
  expect player.screen.replayed_trick() == ["You 9♠", "Mags 7♠", "Otto Q♠", "Vex 7♣"]
  expect player.screen.replayed_hands().all(row => row.words().count() == 1 + 7)
  expect player.sees("│ Otto -11 -11 │")
  player.press(right)
  expect player.screen.status_line() == "Trick 1: Otto makes rule 3 Nines +2."
  expect player.sees("3 Nines +2 wet ink") and player.sees("│ Otto -9 -9 │")

  for (keys, step) in [(right.repeat(28), 33), (right.repeat(4), 37)] {
    player.press(keys)
    expect player.sees("Step {step} of 40") and player.screen.status_line().contains("You play")
    expect player.screen.remark() == ""
  }

  player.press(left.repeat(37) + down.repeat(16))
  expect player.sees("Step 40 of 40")
  expect player.screen.status_line() == "Trick 8: You make rule 2 Clubs ♣ +3."
  expect player.screen.remark() == "The hint was to make rule 2 Diamonds ♦ +2, about 19 better."
  at_end = player.screen
  for keys in [down, right, "n", "\r", "?\r"] {
    player.press(keys)
    expect player.screen == at_end
  }

  player.press(escape)
  expect player.sees("Vex wins hand 1 with +12.")
  player.press("r")
  expect player.screen == at_deal
}

// What a replay should show of one step, as noted down while the hand was being played.
data Moment { sidebar: List<Text>, status: Text, trick: List<Play>, hint: Text? = none }

// Plays a hand with the first choice at each turn, and returns the deal and then each move. It
// presses h twice before each choice, and once in each pause, where it also looks back.
fn Player.watch_hand(edit self) -> List<Moment> {
  var moments: List<Moment> = [
    Moment { sidebar: @screen.sidebar(), status: "The deal.", trick: [] },
  ]
  while @app.game.board().turn() is :play(seat) | :rewrite(seat) {
    (screen, count) = (@screen, move_count(@app.game.board()))
    var hint: Text? = none
    @press("h")
    if seat == you {
      hinted = @screen
      hint = @screen.status_line().trim_prefix("Hint: ").trim_suffix(".")
      @press("h")
      expect @screen == hinted
      @press("{@first_choice_digit()}\r")
    } else {
      expect @screen == screen
      @press(" ")
    }

    board = copy @app.game.board()
    trick = if count % 5 < 3 { board.current } else { copy board.tricks[count / 5].plays[..] }
    deed = if count % 5 < 4 {
      "{if seat == you { "play" } else { "plays" }} the {trick[count % 5].card.label()}"
    } else {
      slot = board.amendments[count / 5].slot
      "{if seat == you { "make" } else { "makes" }} rule {slot + 1} {worded(board.rules[slot])}"
    }

    status = "Trick {count / 5 + 1}: {player_name(seat)} {deed}."
    moments.push(Moment { sidebar: @screen.sidebar(), status, trick, hint })
    if count % 5 >= 3 {
      pause = @screen
      @press("hrr")
      expect @screen == pause
      @press(" ")
    }
  }

  moments
}

fn Player.first_choice_digit(self) -> Int {
  model = Chooser(@app.game.your_sight().hand, @app.game.board())
  if model.is_rewriting() { return model.dry_slots()[0] + 1 }
  1 + (model.hand.find_where(card => model.plays().has(:play(card))) else panic("there's a play"))
}

// `moments` has the hand so far.
fn Player.check_step(self, moments: [Moment], at: Int) {
  moment = moments[at]
  expect @sees("Step {at} of {moments.size - 1} ") and @screen.status_line() == moment.status
  expect @screen.sidebar() == moment.sidebar
  expect @screen.replayed_trick()
    == moment.trick.map(play => "{player_name(play.seat)} {play.card.label()}")

  // A card is held until the step that plays it. If none does, an opponent's is face down.
  later = moments[at..].flat_map(next => next.trick).filter(play => not moment.trick.has(play))
  (plays, unplayed) = (moments.flat_map(next => next.trick), @app.game.your_sight().hand)
  expect @screen.replayed_hands() == Seat.all.map(seat => {
    held = deck.filter(card => {
      later.has(Play { seat, card }) or (seat == you and unplayed.has(card))
    })

    hidden = if seat == you { 0 } else { 8 - deck.count(card => plays.has(Play { seat, card })) }
    (["{player_name(seat)}"] + held.map(card => card.label())).join(" ") + " ▊▊".repeat(hidden)
  })

  if @screen.remark() == "" { return }
  hint = moment.hint else panic("only the player's moves have remarks")
  expect @screen.remark().starts_with("The hint was to {hint}, about ")
    and @screen.remark().ends_with(" better.")
}

// Goes from the deal to the last step, and returns the steps that have a remark.
fn Player.check_replay(edit self, moments: [Moment]) -> List<Int> {
  var remarked = List<Int>()
  for at in 0..=40 {
    @check_step(moments, at)
    if @screen.remark() != "" { remarked.push(at) }
    @press(right)
  }

  remarked
}

test "hints and a replay change nothing, and each remark names the hint that was shown" {
  set_time_limit(120s)
  var player = Player(seed: 13, effort: full_effort), unaided = Player(seed: 13)
  moments = player.watch_hand()
  expect player.hand_scores() == [3, 0, -2, 12]
  player.press("r")
  expect player.check_replay(moments).size > 1
  player.press("rn")
  unaided.play_to_tally()
  unaided.press("n")
  expect player.app.game.your_sight() == unaided.app.game.your_sight()
}

// The taller screen has the list of rewrites.
test "every step of every hand is replayed as it was seen, in this game and the next" {
  set_time_limit(120s)
  var player = Player(seed: each(1, 2), size: (80, each(24, 36)))
  for _ in 0..5 {
    expect player.sees("r replay")
    screen = player.screen
    player.press("rr")
    expect player.screen == screen
    moments = player.watch_hand()
    (sight, tally) = (player.app.game.your_sight(), player.screen)
    player.press("r")
    _ = player.check_replay(moments)
    player.press("r")
    expect player.screen == tally and player.app.game.your_sight() == sight
    player.press("n")
  }
}

const idle_keys: List<Text> = ["n", "\r", " ", "h", "t", "2", "9"]

test "whatever is pressed in the replay, it's at the step that the arrows have led to" (seed: u64) {
  set_time_limit(120s)
  var player = Player(seed), rng = random.new(seed), at = 40
  moments = player.watch_hand()
  sight = player.app.game.your_sight()
  player.press("r")
  remarked = player.check_replay(moments)
  for _ in 0..40 {
    (keys, to) = match rng.below(10) {
      0 => (left, max(at - 1, 0))
      1 => (right, min(at + 1, 40))
      2 | 3 => (up, remarked.last_where(step => step < at) else at)
      4 | 5 => (down, remarked.first_where(step => step > at) else at)
      6 => ("?{right}{down}rn{["?", "\r", escape][rng.below(3)]}", at)
      7 => ("rr", 0)
      else => ("{idle_keys[rng.below(idle_keys.size)]}", at)
    }

    player.press(keys)
    player.wait(1m)
    at = to
    player.check_step(moments, at)
    expect player.app.game.your_sight() == sight
  }
}

test "the sidebar stays at the replay's step while the help is open" {
  var player = Player()
  player.play_to_tally()
  player.press("r{right.repeat(12)}")
  sidebar = player.screen.sidebar()
  player.press("?")
  expect player.screen.sidebar() == sidebar and player.sees("Enter to the replay")
}

test "the replay is prepared while the game waits, unseen, and is the same as one made at r" {
  seed: u64 = each(1, 2)
  var patient = Player(seed), hasty = Player(seed)
  for _ in 0..2 {
    while patient.app.stage() != :hand_over {
      patient.press(if patient.app.stage() is :your_play | :your_rewrite { "\r" } else { " " })
      screen = patient.screen
      for _ in 0..2 { patient.wait(preparing_beat) }
      expect not patient.app.has_step_to_prepare() and patient.screen == screen
    }

    hasty.play_to_tally()
    expect hasty.app.has_step_to_prepare()
    patient.press("r")
    hasty.press("r")
    expect patient.app.replay?.steps.size == 41 and patient.app.replay == hasty.app.replay
    patient.press("rn")
    hasty.press("rn")
  }
}

// Says whether the sidebar has these scores for the hand and the game, with no arrow beside any.
fn Player.sees_standings(self, hand: [Int], game: [Int]) -> Bool {
  Seat.all.all(seat => {
    @sees("│ {player_name(seat)} {signed(hand[Int(seat)])} {signed(game[Int(seat)])} │")
  })
}

test "r in the rewrite menu opens the replay at the latest step, with no preview" {
  set_time_limit(120s)
  var player = real_game_at(seed: 13, hand: 1, moves: 39)
  player.press("r")
  expect player.sees("Step 39 of 39")
    and player.screen.status_line() == "Trick 8: Otto plays the J♣."
  expect player.sees_standings([0, 0, -3, 8], [0, 0, -3, 8])
  latest = player.screen
  for key in [right, down, "\r", " ", "h", "t", "n", "2"] {
    player.press(key)
    expect player.screen == latest
  }

  player.press(up)
  expect player.sees("Step 26 of 39") and player.screen.status_line() == "Trick 6: You play the J♥."
  expect player.screen.remark() == "The hint was to play the 8♣, about 3 better."
  player.press(left.repeat(21))
  expect player.sees("Step 5 of 39") and player.sees("│ Otto -9 -9 │")
  expect player.screen.status_line() == "Trick 1: Otto makes rule 3 Nines +2."
}

test "a hint is still selected after the replay, and the help that's opened from it" {
  set_time_limit(120s)
  var player = real_game_at(seed: 13, hand: 1, moves: 39)
  player.press("hr{left}")
  sidebar = player.screen.sidebar()
  player.press("?")
  expect player.screen.sidebar() == sidebar
  player.press("\r")
  expect player.sees("Step 38 of 39")
  player.press(escape)
  expect player.screen.status_line() == "Hint: make rule 2 Diamonds ♦ +2."
  expect player.sees("▸ Diamonds ♦ +2") and player.sees("You 0 → +10")
  player.press("\r ")
  expect player.sees("Final tally") and player.hand_scores() == [10, 0, -5, 0]
}

test "a refusal is still there after the replay, and r does nothing in the tally or the help" {
  set_time_limit(120s)
  var player = real_game_at(seed: 13, hand: 1, moves: 39)
  player.press("1rr")
  expect player.screen.status_line() == "Rule 1 is wet ink. Pick another."
  expect player.screen.marked_line_count() == 0
  check_idle_enter(edit player)
  menu = player.screen
  for (key, title) in [("t", "Tally if the hand ended now"), ("?", "Winner Rewrites the Rules")] {
    player.press("{key}r")
    expect player.sees(title)
    player.press(key)
    expect player.screen == menu
  }
}

test "r on your turn shows the card that you still hold, and always opens at the latest step" {
  set_time_limit(120s)
  var player = real_game_at(seed: 2, hand: 1, moves: 38)
  player.press("r")
  expect player.sees("Step 38 of 38")
    and player.screen.status_line() == "Trick 8: Vex plays the Q♥."
  expect player.screen.replayed_hands() == ["You A♦", "Mags", "Otto", "Vex"]
  player.press(left.repeat(3))
  expect player.sees("Step 35 of 38")
  expect player.screen.status_line() == "Trick 7: Mags makes rule 2 Clubs ♣ +3."
  player.press("rr")
  expect player.sees("Step 38 of 38")
  player.press(escape)
  player.press("\r")
  expect trick_on_table(player).last() == Play { seat: you, card: card("A♦") }
}

// Stops in the pause after the first hand's last trick, which Vex takes.
fn last_trick_lost() -> Player {
  var player = real_game_at(seed: 2, hand: 1, moves: 38)
  player.press("\r")
  expect player.screen.status_line() == "Vex takes the trick. It's worth +9, for now."
  player
}

test "the game waits for the replay, and then carries on by itself" {
  set_time_limit(120s)
  var player = last_trick_lost()
  player.press("r")
  player.wait(10s)
  expect player.sees("Step 39 of 39")
  player.press(escape)
  for pause in [1400ms, 600ms, 3s] { player.wait(pause) }
  expect player.sees("1 Hearts ♥ -3") and player.sees("Final tally")
  expect player.hand_scores() == [4, 25, 0, -3]
}

test "r opens at the last step in the hand's last pause, and at the deal from the final tally" {
  set_time_limit(120s)
  var player = last_trick_lost()
  player.press("  r")
  expect player.sees("Step 40 of 40")
  player.press(escape)
  expect player.screen.status_line() == "The rules have changed."
    and player.sees("Vex rewrites rule 1")
  player.wait(3s)
  player.press("r")
  expect player.sees("Step 0 of 40")
  player.press(escape)
  expect player.sees("Mags wins hand 1 with +25.")
}

test "looking back in a later hand stops at its deal, and counts the earlier hands" {
  set_time_limit(120s)
  var player = real_game_at(seed: 35, hand: 2, moves: 39)
  player.press("r")
  expect player.sees("Step 39 of 39")
  player.press(left.repeat(39))
  expect player.sees("Step 0 of 39") and player.screen.status_line() == "The deal."
  expect player.sees_standings([0, 0, 0, 0], [12, 54, 0, 0])
  at_deal = player.screen
  player.press(left)
  expect player.screen == at_deal
}

test "looking back shows an opponent's card only once it's been played" {
  var player = Player(forced_trick_seed)
  dealt = "You J♠ Q♠ 8♥ 10♥ Q♥ K♥ A♥ 10♣"
  (seven, eight) = (" ▊▊".repeat(7), " ▊▊".repeat(8))
  player.press("r")
  expect player.sees("Step 0 of 0") and player.screen.status_line() == "The deal."
  expect player.screen.replayed_hands() == [dealt, "Mags{eight}", "Otto{eight}", "Vex{eight}"]
  player.press("r6\r r{left}{left}")
  expect player.sees("Step 0 of 2")
  expect player.screen.replayed_hands() == [dealt, "Mags J♥{seven}", "Otto{eight}", "Vex{eight}"]
}

test "looking back at every turn and pause shows the hand so far, and changes nothing" {
  set_time_limit(120s)
  (seed, rows) = each((u64(1), 24), (u64(2), 36))
  var plain = Player(seed, size: (80, rows)), curious = Player(seed, size: (80, rows))
  var watcher = Player(seed, size: (80, rows)), rng = random.new(seed)
  for _ in 0..2 {
    moments = watcher.watch_hand()
    while curious.app.stage() != :hand_over {
      latest = move_count(curious.app.game.board())
      curious.press("r")
      curious.wait(1m)
      curious.check_step(moments[..latest + 1], latest)
      earlier = rng.below(latest + 1)
      curious.press(left.repeat(latest - earlier))
      curious.check_step(moments[..latest + 1], earlier)
      curious.press(["r", escape][rng.below(2)])
      expect curious.screen == plain.screen

      // The game has to carry on with no key, unless it's the player's turn.
      if plain.app.stage() is :your_play | :your_rewrite {
        curious.press("\r")
      } else {
        curious.wait(3s)
      }

      plain.move_on()
      plain.redraw()
      expect curious.screen == plain.screen
    }

    plain.press("n")
    curious.press("n")
    watcher.press("n")
  }
}

test "r at the very moment that a pause ends opens a replay that's up to date" {
  var player = Player(forced_trick_seed)
  player.press("6\r{" ".repeat(each(0..=3))}")
  player.session.advance(3s)
  player.press("r")
  latest = move_count(player.app.game.board())
  player.wait(1m)
  expect player.sees("Step {latest} of {latest}") and move_count(player.app.game.board()) == latest
}

test "no key moves an opponent while the replay is open, and the hand can then be finished" {
  var player = Player(seed: 0)
  player.press("\rr \r")
  expect player.sees("Step 1 of 1") and move_count(player.app.game.board()) == 1
  player.press("r")
  player.play_to_tally()
  expect player.sees("Final tally")
}
