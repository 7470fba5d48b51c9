// The tally during a hand and after it, and the player's place in it.
import random
import ../board { Play }
import ../cards { Card, Seat }
import ../game { player_name }
import ../helpers { cards_of, counted_scores }
import ../look { signed }
import ../scoring
import ./player {
  Player, at_first_menu, down, escape, forced_trick_seed, left, real_game_at, right, up,
}

fn Player.finish_hand_by_keys(edit self) {
  while @app.stage() != :hand_over { @press(" \r") }
}

// Words the result as the tally should, from each player's points.
fn verdict(points: [Int], prize: Str) -> Text {
  best = points.max() else panic("there are players")
  names = Seat.all.filter(seat => points[Int(seat)] == best).map(seat => player_name(seat))
  verb = if names.size > 1 { "share" } else if names[0] == "You" { "win" } else { "wins" }
  "│ {names.join(", ")} {verb} {prize} with {signed(best)}."
}

const tally_moves: List<Text> = [
  up,
  up.repeat(4),
  down,
  down.repeat(9),
  "\x1b[5~",
  "\x1b[6~",
  "\x1b[H",
  "\x1b[F",
]

// Leaves the final tally in one of the ways that there are, and comes back.
fn Player.look_away(edit self, size: (Int, Int), edit rng: random.Rng) {
  visits: List<List<Str>> = [
    ["r", right, down, "2", "r"],
    ["r", escape],
    ["r", "?", "\r", escape],
    ["?", down, "3", "?"],
    ["?", "\r"],
    ["?", escape],
  ]

  if visits.get(rng.below(visits.size + 1)) is some(visit) {
    @press_each(visit)
  } else {
    for next in [(79, 24), size] {
      @session.resize(next)
      @redraw()
    }
  }
}

test "the tally can be opened at any time, and the game waits" {
  var player = Player(forced_trick_seed)
  player.press("6\r   t")
  expect player.sees("Tally if the hand ended now") and player.sees("♥+3 ♣-1 J+2 Q♠-10 Sum")
  expect player.sees("1 J♥ +3 · +2 · +5") and player.sees("1 9♥ +3 · · · +3")
  expect player.sees("You: 4 cards, worth +14")
  player.wait(1m)
  player.press(right)
  expect player.sees("Mags: 0 cards, worth 0")
  player.press("nt")
  expect player.sees("You take the trick.")
}

test "the tally pauses the rewrite menu, its arrows go around the table, and Esc goes back" {
  var player = at_first_menu()
  player.press("t")
  expect player.screen.status_line() == "The game is paused."
  expect player.screen.line_of_keys().contains("t back")
  player.press(left)
  expect player.sees("Vex: 0 cards, worth 0")
  player.press(right)
  expect player.sees("You: 4 cards, worth +14")
  player.press(escape)
  expect player.sees("Rewrite rule 1") and player.sees("▸ Hearts ♥ +2")
}

test "the help that's opened from the tally goes back to the table" {
  var player = at_first_menu()
  menu = player.screen
  player.press("t3?")
  expect player.screen.line_of_keys().contains("Enter to the table")
  player.press("\r")
  expect player.screen == menu
  player.press("t")
  expect player.sees("You: 4 cards, worth +14")
}

test "the tally has room for the longest rule" {
  var player = at_first_menu()
  player.press("4{down.repeat(9)}\rt")
  expect player.sees("Trick Card ♥+3 ♣-1 J+2 10♠-10 Sum")
}

test "the tally's tabs show each score, and a digit turns to that player" {
  var player = Player(seed: 2)
  player.play_to_tally()
  board = copy player.app.game.board()
  points = counted_scores(board, board.rules)
  tabs = Seat.all.map(seat => "{player_name(seat)} {signed(points[Int(seat)])}").join(" ")
  for at, seat in reverse Seat.all {
    player.press("{at + 1}")
    expect player.sees("│ {tabs} │") and player.sees("{player_name(seat)}: ")
  }
}

test "the final tally shows every card, at what the posted rules make it worth" {
  var player = Player(seed: each(1, 2, 3, 4)), seen = 0
  for _ in 0..each(0, 3) {
    player.play_to_tally()
    player.press("n")
  }

  player.finish_hand_by_keys()
  expect player.sees("Final tally")
  board = copy player.app.game.board()
  for seat in Seat.all {
    var cards = List<Card>(), total = 0
    for at, trick in board.tricks {
      if trick.winner != seat { continue }
      for Play { card, .. } in trick.plays {
        points = board.rules.map(rule => Int(rule.points(card)))
        shown = points.map(each => if each == 0 { "·" } else { signed(each) }).join(" ")
        expect player.sees("{at + 1} {card.label()} {shown} {signed(points.sum())}")
        cards.push(card)
        total += points.sum()
        player.press(down)
      }
    }

    expect player.sees("{player_name(seat)}: {cards.size} cards, worth {signed(total)}")
    seen += cards.size
    player.press(right)
  }

  expect seen == 32
}

test "End reaches the last row of a tally that has all 32 cards" {
  set_time_limit(120s)
  var player = real_game_at(seed: 2128600, hand: 1, moves: 40)
  expect player.sees("You win hand 1 with +38.") and player.sees("You: 32 cards, worth +38")
  player.press("\x1b[F")
  expect player.screen.top_tally_row() == "5 K♥"
  last = player.screen.bottom_tally_line()
  expect last.starts_with("8 J♣ ") and last.ends_with(" +4")
}

test "each hand goes to its highest score, and the game to the highest total" {
  var upsets = 0
  for seed in 1..=4 {
    var player = Player(seed: u64(seed)), totals = [0; 4]
    for hand in 1..=4 {
      if hand > 1 { player.press("n") }
      player.play_to_tally()
      board = player.app.game.board()
      points = counted_scores(board, board.rules)
      for at, seat in Seat.all {
        totals[at] += points[at]
        expect player.sees("│ {player_name(seat)} {signed(points[at])} {signed(totals[at])} │")
      }

      expect player.sees(
        if hand < 4 { verdict(points, "hand {hand}") } else { verdict(totals, "the game") }
      )
      if hand == 4 and points.find_max_by(n => n) != totals.find_max_by(n => n) { upsets += 1 }
    }
  }

  // Some of these games have to go to a player who didn't win the last hand.
  expect upsets > 0
}

test "n deals the next hand, and a new game after the fourth" {
  var player = Player()
  for hand in 1..=4 {
    expect player.sees("Hand {hand} of 4") and player.sees("1 Hearts ♥ +3")
    player.finish_hand_by_keys()
    player.press("\r")
    expect player.sees(if hand < 4 { "hand {hand} with" } else { "the game with" })
    player.press("n")
  }

  expect player.sees("Hand 1 of 4") and player.app.game.totals() == [0; 4]
}

test "nothing closes the game's last tally, and a new game keeps nothing of the old one" {
  set_time_limit(240s)
  var player = real_game_at(seed: 49, hand: 4, moves: 40)
  expect player.screen.status_line() == "The game is over."
  expect player.screen.line_of_keys().contains("n new game")
  tally = player.screen
  for key in ["t", escape] {
    player.press(key)
    expect player.screen == tally
  }

  player.press("3r{right.repeat(5)}rn")
  expect player.sees("Hand 1 of 4")
  expect Seat.all.all(seat => player.sees("│ {player_name(seat)} 0 0 │"))
  expect player.screen.face_up_cards().keys() == cards_of("9♠ J♠ 8♥ 10♥ K♥ 9♣ J♣ Q♦")
  player.press("r")
  expect player.sees("Step 0 of 0")
}

test "the tally that t opens, and each final tally, start at the top of your own cards" {
  set_time_limit(120s)
  var player = real_game_at(seed: 13, hand: 1, moves: 40)
  player.press("{down.repeat(20)}rr4n")
  player.play_plainly_until(app => app.stage() == :your_play)
  player.press("t")
  expect player.sees("You: 0 cards")
  player.press("3t")
  player.play_to_tally()
  opened = player.screen
  player.press("21")
  expect player.sees("Final tally") and player.sees("You: ") and player.screen == opened
}

test "a place in the tally that t opens in the hand's last pause isn't kept for the final tally" {
  var player = Player()
  player.play_plainly_until(app => app.game.board().turn() == :over)
  player.press_each(["t", "3", down, each("t", "??"), " "])
  expect player.screen.status_line() == "The hand is over." and player.sees("You: ")
}

test "t at the very moment that a hand ends leaves the final tally showing" {
  var player = Player()
  player.play_plainly_until(app => app.game.board().turn() == :over)
  player.session.advance(3s)
  player.press("t")
  expect player.screen.status_line() == "The hand is over."
  player.press("n")
  expect player.sees("Hand 2 of 4") and player.sees("Mags is thinking")
}

test "the final tally shows the same player and row after the replay or the help" {
  set_time_limit(120s)
  var player = real_game_at(seed: 13, hand: 1, moves: 40)
  player.press("4")
  visits: List<List<Str>> = [["r", "r"], ["?", "\r"], ["r", "?", "\r", escape]]
  for visit in visits {
    player.press_each(visit)
    expect player.sees("Vex: 4 cards, worth +12")
  }

  player.press("1{down.repeat(20)}")
  expect player.screen.top_tally_row() == "3 J♠"

  // The list doesn't move while the selection goes back up through the rows that are in view.
  for _ in 0..2 {
    for visit in [["r", escape], ["?", "?"]] {
      player.press_each(visit)
      expect player.screen.top_tally_row() == "3 J♠"
    }

    player.press(up.repeat(5))
  }
}

// A screen has its styles too, so it tells which row is selected.
test "a player who looks away from the final tally sees just what one who stays does" (seed: u64) {
  set_time_limit(120s)
  var rng = random.new(seed)
  size = (80, 24 + rng.below(6))
  var steady = Player(seed, size), restless = Player(seed, size)
  steady.play_to_tally()
  restless.play_to_tally()

  // Only a long list scrolls, so this keeps coming back to the longest.
  longest = Seat.all.find_max_by(seat => scoring.tally(steady.app.game.board(), seat).size)
    else panic("there are players")
  for round in 0..24 {
    keys = match round % 8 {
      0 => "{longest + 1}"
      7 => "{rng.below(4) + 1}"
      else => tally_moves[rng.below(tally_moves.size)]
    }

    steady.press(keys)
    restless.press(keys)
    expect restless.screen == steady.screen
    restless.look_away(size, edit rng)
    expect restless.screen == steady.screen
  }
}

test "the final tally keeps its place, and every key, when they all arrive at once" {
  var slow = Player(), quick = Player()
  slow.play_to_tally()
  quick.play_to_tally()
  for digit in ["1", "2", "3", "4"] {
    keys: List<Str> = [digit, "\x1b[F", up, up, "r", "r", up, "?", "\r", up, "r", escape, up]
    slow.press_each(keys)
    quick.press(keys.join(""))
    expect quick.screen == slow.screen
  }
}

test "the final tally's selected row is in view after the terminal has shrunk behind the replay" {
  set_time_limit(120s)
  var player = real_game_at(seed: 13, hand: 1, moves: 40)
  player.session.resize((80, 28))
  player.press("\x1b[Fr")
  player.session.resize((80, 24))
  player.press("r")
  expect player.screen.top_tally_row() == "3 J♠" and player.sees("8 J♣")
}
