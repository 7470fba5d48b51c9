import ./board { Board, Play }
import ./cards { Card }
import ./game { Game }
import ./rules { Rewrite, Rules }

// Runs the view with no terminal.
type Player { app: App, session: ui.Session, screen: Text = "" }

// With seed 1, the player is dealt J♠ Q♠ 8♥ 10♥ Q♥ K♥ 8♦ 9♦.
fn Player.new(seed: u64 = 1, size: (Int, Int) = (80, 24)) -> Player {
  var player = Player { app: App.new(Game.new(seed), 1), session: ui.Session.new(size) }
  player.press("\r")  // This closes the help that a game opens with.
  player
}

fn Player.redraw(edit self) {
  frame = @session.render((edit provider) => with ui.View = edit provider { show(edit @app) })
  @screen = frame.text()
}

fn Player.press(edit self, keys: Str) {
  @session.send_keys(keys)
  @redraw()
}

fn Player.wait(edit self, time: Duration) {
  @session.advance(time)
  @redraw()
}

// Ignores the spacing between words.
fn Player.sees(self, text: Str) -> Bool { @screen.words().list().join(" ").contains(text) }

const right = "\x1b[C"
const left = "\x1b[D"

test "the table shows the opponents, and your cards with their worth" {
  player = Player(size: each((80, 24), (120, 40), (200, 60)))
  expect ["Mags 0", "Otto 0", "Vex 0", "10♥", "Q♠", "-10", "Your lead."].all(
    text => player.sees(text)
  )
}

// Returns the row and the middle column of the first `word` on the screen.
fn Player.place_of(self, word: Str) -> (Int, Int) {
  for row, line in @screen.lines() {
    (before, some(_)) = line.cut_text(word) else continue
    return (row, before.char_count() + word.char_count() / 2)
  }

  panic("{word} isn't on the screen")
}

test "the table and the help give each opponent its temperament" {
  (name, temperament) = each(("Mags", "greedy"), ("Otto", "cautious"), ("Vex", "spiteful"))
  var player = Player()
  (row, column) = player.place_of("{name} 0")
  (label_row, label_column) = player.place_of(temperament)
  expect label_row == row + 1 and (label_column - column).abs() <= 1
  player.press("?")
  expect player.sees("{name} is {temperament}")
}

test "a digit or the arrows choose a card, and Enter plays it" {
  (keys, label) = each(("", "J♠"), ("5", "Q♥"), (right, "Q♠"), (left, "9♦"), ("3{right}", "10♥"))
  var player = Player()
  player.press("{keys}\r")
  expect player.app.game.board().current.map(play => play.card.label()) == [label]
}

test "opponents play by themselves, and the finished trick stays in view for a moment" {
  var player = Player()
  player.press("6\r")
  for name in ["Mags", "Otto", "Vex"] {
    expect player.sees("{name} is thinking")
    player.wait(600ms)
  }

  expect player.sees("the trick. It's worth") and player.sees("no ♥")
  player.wait(1400ms)
  expect player.app.stage() != :showing_trick
}

test "Enter does nothing out of turn, and Space never plays a card" {
  var player = Player()
  player.press("  ")
  expect player.app.game.board().current.is_empty()
  player.press("\r\r\r")
  expect player.app.game.board().current.size == 1
}

test "a card that doesn't follow suit can't be chosen" {
  var player = Player()
  player.press("7\r")
  while player.app.stage() != :your_play { player.press(" ") }
  led = player.app.game.board().led_suit() else panic("an opponent won with a higher diamond")
  expect player.app.game.your_sight().hand.any(card => card.suit == led)
  player.press(each("1", "2", "3", "4", "5", "6", "7", "8", left, right))
  expect player.app.selected_card()?.suit == led
}

test "the rules are posted beside the table" {
  player = Player()
  expect ["1 Hearts ♥ +3", "2 Clubs ♣ -1", "3 Jacks +2", "4 The Q♠ -10", "Hand 1 of 4"].all(
    text => player.sees(text)
  )
}

test "the sidebar shows who has taken each card, and what that scores" {
  var player = Player()
  player.press("6\r   ")
  expect player.sees("♥ Y · · · Y · Y ·") and player.sees("♣ · · · Y · · · ·")
  expect player.sees("You +10 +10")
}

test "an opponent's rewrite is posted as wet, and a tall screen lists it" {
  var player = Player(size: (100, 40))
  player.press("7\r     ")
  [amendment] = player.app.game.board().amendments else panic("there's been one rewrite")
  expect player.sees("{amendment.after.subject()} {signed(amendment.after.value)} wet ink")
  expect player.sees("{look.shorthand(amendment.before)} → {look.shorthand(amendment.after)}")
}

const up = "\x1b[A"
const down = "\x1b[B"

// Takes the first trick, which is K♥ J♥ 10♣ 7♥.
fn first_winner() -> Player {
  var player = Player()
  player.press("6\r    ")
  player
}

test "the preview lists each rewrite of a rule with its effect on everyone" {
  var player = first_winner()
  expect ["Rewrite rule 1: Hearts ♥ +3", "▸ Hearts ♥ +2 -3 · · ·", "Hearts ♥ -3 -18 · · ·"].all(
    text => player.sees(text)
  )
  expect player.sees("Clubs ♣ +3 -6 · · ·") and player.sees("You +10 → +7")
  player.press("3")
  expect player.sees("Rewrite rule 3: Jacks +2") and player.sees("Jacks -4 -6 · · ·")
}

test "the longest menu fits on the smallest screen, along with the hand" {
  var player = first_winner()
  player.press("{left}{up}")
  expect player.sees("The Q♠ +10 · · · ·") and player.sees("▸ The A♠ -10 · · · ·")
  expect player.sees("│J♠ │ │Q♠ │ │8♥ │ │10♥│")
}

test "a rewrite is announced, and the new rule is posted" {
  var player = first_winner()
  player.press("{down.repeat(4)}\r")
  expect player.sees("You rewrite rule 1") and player.sees("Hearts ♥ +3 → Hearts ♥ -3")
  expect player.sees("-18 · · ·") and player.sees("You -8 -8")
  expect player.sees("1 Hearts ♥ -3 wet ink")
  player.wait(3s)
  expect player.sees("Your lead.")
}

// Returns the four numbers on the menu's selected line.
fn Player.previewed_shifts(self) -> List<Int> {
  selected = @screen.lines().first_where(line => line.contains("│  ▸ ")) else panic("no menu")
  words = (selected.split_text("│").get(1) else panic("no border")).words().list()
  words.last_items(4).map(word => if word == "·" { 0 } else { word.to_int() else panic("{word}") })
}

test "every legal rewrite can be reached, and does what its line says" {
  var player = Player(seed: each(1, 2, 3))
  while player.app.stage() != :your_rewrite or player.app.game.board().tricks.size < 2 {
    player.press(if player.app.stage() is :your_play | :your_rewrite { "{left}\r" } else { " " })
  }

  before = player.app.game.totals()
  var reached = List<Rewrite>()
  for _ in 0..3 {
    while player.app.selected_rewrite() is some(rewrite) and not reached.has(rewrite) {
      reached.push(rewrite)
      var trial = copy player.app
      trial.make_selected_rewrite()
      expect player.previewed_shifts()
        == List.filled_by(4, at => trial.game.totals()[at] - before[at])
      player.press(down)
    }

    player.press(right)
  }

  expect reached == player.app.game.board().rewrites()
}

fn Player.finish_hand(edit self) {
  while @app.stage() != :hand_over { @press(" \r") }
}

// Finishes the hand more quickly, by not drawing each move.
fn Player.skip_to_tally(edit self) {
  while @app.stage() != :hand_over {
    @app.advance()
    @app.play_selected()
    @app.make_selected_rewrite()
  }

  @redraw()
}

test "the tally can be opened at any time, and the game waits" {
  var player = Player()
  player.press("6\r   t")
  expect player.sees("Tally if the hand ended now") and player.sees("♥+3 ♣-1 J+2 Q♠-10 Sum")
  expect player.sees("1 J♥ +3 · +2 · +5") and player.sees("1 10♣ · -1 · · -1")
  expect player.sees("You: 4 cards, worth +10")
  player.wait(1m)
  player.press(right)
  expect player.sees("Mags: 0 cards, worth 0")
  player.press("nt")
  expect player.sees("You take the trick.")
}

test "the final tally shows every card, at what the posted rules make it worth" {
  var player = Player(seed: each(1, 2, 3, 4)), seen = 0
  player.finish_hand()
  expect player.sees("Final tally")
  board = copy player.app.game.board()
  for seat in Seat.all {
    var cards = List<Card>(), total = 0
    for at, trick in board.tricks {
      if trick.winner != seat { continue }
      for Play { card, .. } in trick.plays {
        points = board.rules.map(rule => Int(rule.points(card)))
        shown = points.map(each => if each == 0 { "·" } else { signed(each) }).join(" ")
        expect player.sees("{at + 1} {card.label()} {shown} {signed(points.sum())}")
        cards.push(card)
        total += points.sum()
        player.press(down)
      }
    }

    expect player.sees("{player_name(seat)}: {cards.size} cards, worth {signed(total)}")
    seen += cards.size
    player.press(right)
  }

  expect seen == 32
}

test "n deals the next hand, and a new game after the fourth" {
  var player = Player()
  for hand in 1..=4 {
    expect player.sees("Hand {hand} of 4") and player.sees("1 Hearts ♥ +3")
    player.finish_hand()
    player.press("\r")
    expect player.sees(if hand < 4 { "hand {hand} with" } else { "the game with" })
    player.press("n")
  }

  expect player.sees("Hand 1 of 4") and player.app.game.totals() == [0; 4]
}

// Words the result as the tally should, from each player's points.
fn verdict(points: [Int], prize: Str) -> Text {
  best = points.max() else panic("there are players")
  names = Seat.all.filter(seat => points[Int(seat)] == best).map(seat => player_name(seat))
  verb = if names.size > 1 { "share" } else if names[0] == "You" { "win" } else { "wins" }
  "│ {names.join(", ")} {verb} {prize} with {signed(best)}."
}

// Returns what each player's captured cards are worth, without the code that keeps score.
fn counted_scores(board: Board) -> List<Int> {
  var points = List.filled(4, 0)
  for trick in board.tricks {
    for play in trick.plays {
      points[Int(trick.winner)] += counted_worth(board.rules, play.card)
    }
  }

  points
}

fn counted_worth(rules: Rules, card: Card) -> Int {
  rules.sum(rule => {
    is_covered = (rule.suit else card.suit) == card.suit and (rule.rank else card.rank) == card.rank
    if is_covered { Int(rule.value) } else { 0 }
  })
}

test "each hand goes to its highest score, and the game to the highest total" {
  var upsets = 0
  for seed in 1..=4 {
    var player = Player(seed: u64(seed)), totals = [0; 4]
    for hand in 1..=4 {
      if hand > 1 { player.press("n") }
      player.skip_to_tally()
      points = counted_scores(player.app.game.board())
      for at, seat in Seat.all {
        totals[at] += points[at]
        expect player.sees("│ {player_name(seat)} {signed(points[at])} {signed(totals[at])} │")
      }

      expect player.sees(
        if hand < 4 { verdict(points, "hand {hand}") } else { verdict(totals, "the game") }
      )
      if hand == 4 and points.find_max_by(n => n) != totals.find_max_by(n => n) { upsets += 1 }
    }
  }

  // Some of these games have to go to a player who didn't win the last hand.
  expect upsets > 0
}

test "all of the help fits on the smallest screen, and the game waits for it" {
  var player = Player()
  player.press("\r?")
  player.wait(1m)
  expect player.sees("Winner Rewrites the Rules") and player.sees("your cards.")
  player.press(each("?", "\r"))
  expect player.sees("Mags is thinking")
}

test "the game waits while the terminal is too small" {
  var player = Player()
  player.session.resize(each((79, 24), (80, 23), (30, 10)))
  player.redraw()
  player.press("\r")
  expect player.sees("needs 80 columns and 24 rows")
  player.session.resize((80, 24))
  player.redraw()
  expect player.sees("Your lead.")
}

const key_choices: List<Text> = [up, down, left, right, "1", "4", "8", "t", "n", "?", "\x1b[F"]

type Action = key(u8) | hurry | enter | finish_hand | wait | resize(u8, u8)

test "no keys or sizes can break the game" (seed: u64, actions: List<Action>) {
  var player = Player(seed)
  for action in actions {
    match action {
      :key(choice) => player.press(key_choices[choice % key_choices.size])
      :hurry => player.press("    ")
      :enter => player.press("\r")
      :finish_hand => player.skip_to_tally()
      :wait => player.wait(3s)
      :resize(columns, rows) => player.session.resize((columns, rows / 4))
    }

    player.redraw()
  }

  player.session.resize((80, 24))
  player.redraw()
  expect player.sees("Points per card taken")
}

test "the tally has room for the longest rule" {
  var player = first_winner()
  player.press("4{down.repeat(9)}\rt")
  expect player.sees("Trick Card ♥+3 ♣-1 J+2 10♠-10 Sum")
}
