// Notes down what the screen shows as whole hands are played, and compares their replays with that.
import random
import ../board { Play }
import ../cards { Seat, deck }
import ../game { player_name, you }
import ./checks { worded }
import ./chooser { Chooser }
import ./player { Player, down, escape, left, move_count, right, up }
import ../search { full_effort }

// What a replay should show of one step, as noted down while the hand was being played.
data Moment { sidebar: List<Text>, status: Text, trick: List<Play>, hint: Text? = none }

// Plays a hand with the first choice at each turn, and returns the deal and then each move. It
// presses h twice before each choice, and once in each pause, where it also looks back.
fn Player.watch_hand(edit self) -> List<Moment> {
  var moments: List<Moment> = [
    Moment { sidebar: @screen.sidebar(), status: "The deal.", trick: [] },
  ]
  while @app.game.board().turn() is :play(seat) | :rewrite(seat) {
    (screen, count) = (@screen, move_count(@app.game.board()))
    var hint: Text? = none
    @press("h")
    if seat == you {
      hinted = @screen
      hint = @screen.status_line().trim_prefix("Hint: ").trim_suffix(".")
      @press("h")
      expect @screen == hinted
      @press("{@first_choice_digit()}\r")
    } else {
      expect @screen == screen
      @press(" ")
    }

    board = copy @app.game.board()
    trick = if count % 5 < 3 { board.current } else { copy board.tricks[count / 5].plays[..] }
    deed = if count % 5 < 4 {
      "{if seat == you { "play" } else { "plays" }} the {trick[count % 5].card.label()}"
    } else {
      slot = board.amendments[count / 5].slot
      "{if seat == you { "make" } else { "makes" }} rule {slot + 1} {worded(board.rules[slot])}"
    }

    status = "Trick {count / 5 + 1}: {player_name(seat)} {deed}."
    moments.push(Moment { sidebar: @screen.sidebar(), status, trick, hint })
    if count % 5 >= 3 {
      pause = @screen
      @press("hrr")
      expect @screen == pause
      @press(" ")
    }
  }

  moments
}

fn Player.first_choice_digit(self) -> Int {
  model = Chooser(@app.game.your_sight().hand, @app.game.board())
  if model.is_rewriting() { return model.dry_slots()[0] + 1 }
  1 + (model.hand.find_where(card => model.plays().has(:play(card))) else panic("there's a play"))
}

// `moments` has the hand so far.
fn Player.check_step(self, moments: [Moment], at: Int) {
  moment = moments[at]
  expect @sees("Step {at} of {moments.size - 1} ") and @screen.status_line() == moment.status
  expect @screen.sidebar() == moment.sidebar
  expect @screen.replayed_trick()
    == moment.trick.map(play => "{player_name(play.seat)} {play.card.label()}")

  // A card is held until the step that plays it. If none does, an opponent's is face down.
  later = moments[at..].flat_map(next => next.trick).filter(play => not moment.trick.has(play))
  (plays, unplayed) = (moments.flat_map(next => next.trick), @app.game.your_sight().hand)
  expect @screen.replayed_hands() == Seat.all.map(seat => {
    held = deck.filter(card => {
      later.has(Play { seat, card }) or (seat == you and unplayed.has(card))
    })

    hidden = if seat == you { 0 } else { 8 - deck.count(card => plays.has(Play { seat, card })) }
    (["{player_name(seat)}"] + held.map(card => card.label())).join(" ") + " ▊▊".repeat(hidden)
  })

  if @screen.remark() == "" { return }
  hint = moment.hint else panic("only the player's moves have remarks")
  expect @screen.remark().starts_with("The hint was to {hint}, about ")
    and @screen.remark().ends_with(" better.")
}

// Goes from the deal to the last step, and returns the steps that have a remark.
fn Player.check_replay(edit self, moments: [Moment]) -> List<Int> {
  var remarked = List<Int>()
  for at in 0..=40 {
    @check_step(moments, at)
    if @screen.remark() != "" { remarked.push(at) }
    @press(right)
  }

  remarked
}

const idle_keys: List<Text> = ["n", "\r", " ", "h", "t", "2", "9"]

test "hints and a replay change nothing, and each remark names the hint that was shown" {
  set_time_limit(120s)
  var player = Player(seed: 13, effort: full_effort), unaided = Player(seed: 13)
  moments = player.watch_hand()
  expect player.hand_scores() == [3, 0, -2, 12]
  player.press("r")
  expect player.check_replay(moments).size > 1
  player.press("rn")
  unaided.play_to_tally()
  unaided.press("n")
  expect player.app.game.your_sight() == unaided.app.game.your_sight()
}

// The taller screen has the list of rewrites.
test "every step of every hand is replayed as it was seen, in this game and the next" {
  set_time_limit(120s)
  var player = Player(seed: each(1, 2), size: (80, each(24, 36)))
  for _ in 0..5 {
    expect player.sees("r replay")
    screen = player.screen
    player.press("rr")
    expect player.screen == screen
    moments = player.watch_hand()
    (sight, tally) = (player.app.game.your_sight(), player.screen)
    player.press("r")
    _ = player.check_replay(moments)
    player.press("r")
    expect player.screen == tally and player.app.game.your_sight() == sight
    player.press("n")
  }
}

test "whatever is pressed in the replay, it's at the step that the arrows have led to" (seed: u64) {
  set_time_limit(120s)
  var player = Player(seed), rng = random.new(seed), at = 40
  moments = player.watch_hand()
  sight = player.app.game.your_sight()
  player.press("r")
  remarked = player.check_replay(moments)
  for _ in 0..40 {
    (keys, to) = match rng.below(10) {
      0 => (left, max(at - 1, 0))
      1 => (right, min(at + 1, 40))
      2 | 3 => (up, remarked.last_where(step => step < at) else at)
      4 | 5 => (down, remarked.first_where(step => step > at) else at)
      6 => ("?{right}{down}rn{["?", "\r", escape][rng.below(3)]}", at)
      7 => ("rr", 0)
      else => ("{idle_keys[rng.below(idle_keys.size)]}", at)
    }

    player.press(keys)
    player.wait(1m)
    at = to
    player.check_step(moments, at)
    expect player.app.game.your_sight() == sight
  }
}

test "looking back at every turn and pause shows the hand so far, and changes nothing" {
  set_time_limit(120s)
  (seed, rows) = each((u64(1), 24), (u64(2), 36))
  var plain = Player(seed, size: (80, rows)), curious = Player(seed, size: (80, rows))
  var watcher = Player(seed, size: (80, rows)), rng = random.new(seed)
  for _ in 0..2 {
    moments = watcher.watch_hand()
    while curious.app.stage() != :hand_over {
      latest = move_count(curious.app.game.board())
      curious.press("r")
      curious.wait(1m)
      curious.check_step(moments[..latest + 1], latest)
      earlier = rng.below(latest + 1)
      curious.press(left.repeat(latest - earlier))
      curious.check_step(moments[..latest + 1], earlier)
      curious.press(["r", escape][rng.below(2)])
      expect curious.screen == plain.screen

      // The game has to carry on with no key, unless it's the player's turn.
      if plain.app.stage() is :your_play | :your_rewrite {
        curious.press("\r")
      } else {
        curious.wait(3s)
      }

      plain.move_on()
      plain.redraw()
      expect curious.screen == plain.screen
    }

    plain.press("n")
    curious.press("n")
    watcher.press("n")
  }
}
