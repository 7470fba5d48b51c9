// Each check compares one part of the screen with the game, on a terminal of the smallest size.
// They count the cards for themselves, and share none of the game's code for keeping score.
import ../board { Board, Play }
import ../cards { Card, Rank, Seat, Suit, deck }
import ../game { player_name, you }
import ../helpers { counted_scores, counted_worth, with_rule }
import ../look { signed }
import ../paper { Face }
import ../rules { Rewrite, Rule, Rules }
import ./player { Player }

pub fn worded(rule: Rule) -> Text { "{rule.subject()} {signed(rule.value)}" }

// Words how each score moves between two sets of rules, as a sheet should.
fn worded_shifts(board: Board, from: Rules, to: Rules) -> Text {
  (before, after) = (counted_scores(board, from), counted_scores(board, to))
  List
    .filled_by(4, at => {
      if after[at] == before[at] { "·" } else { signed(after[at] - before[at]) }
    })
    .join(" ")
}

// Returns the rules as they'd be if the player pressed Enter on the menu.
fn previewed_rules(player: Player) -> Rules {
  rules = player.app.game.board().rules
  rewrite = player.app.selected_rewrite() else return rules
  with_rule(rules, rewrite.slot, rewrite.rule)
}

// Returns the plays that should be on the table, which is none while the menu covers them.
pub fn trick_on_table(player: Player) -> List<Play> {
  board = player.app.game.board()
  match (player.app.stage(), board.turn(), board.tricks.last()) {
    (:your_rewrite, _, _) => []
    (_, :rewrite(_), some(finished)) => copy finished.plays[..]
    else => board.current
  }
}

pub fn check_sidebar(player: Player) {
  board = player.app.game.board()
  for slot, rule in board.rules {
    is_wet = board.amendments.last()?.slot == slot and board.amendments.size < 8
    expect player.sees("│ {slot + 1} {worded(rule)} {if is_wet { "wet ink │" } else { "│" }}")
  }

  (now, next) = (counted_scores(board, board.rules), counted_scores(board, previewed_rules(player)))
  for at, seat in Seat.all {
    change = if next[at] == now[at] { "" } else { " → {signed(next[at])}" }
    total = now[at] + player.app.game.earlier_hands.sum(hand => hand[at])
    expect player.sees("│ {player_name(seat)} {signed(now[at])}{change} {signed(total)} │")
  }

  for suit in Suit.all {
    takers = Rank.all.map(rank => {
      won = board.tricks.first_where(trick => {
        trick.plays.any(play => play.card == Card { suit, rank })
      })

      if won is some(trick) { player_name(trick.winner).first_bytes(1) } else { "·" }
    })

    expect player.sees("│ {suit.symbol} {takers.join(" ")} │")
  }
}

// Only the player's hand and the trick are face up.
pub fn check_cards(player: Player) {
  visible = player.app.game.your_sight().hand + trick_on_table(player).map(play => play.card)
  expect player.screen.face_up_cards()
    == Map.of(visible, card => (card, counted_worth(previewed_rules(player), card)))
}

// Each card lies on its player's side, and the highest of the suit led is lit, as is the selection.
pub fn check_trick(player: Player) {
  trick = trick_on_table(player)
  for play in trick {
    (row, column) = player.screen.place_of_card(play.card)
    (middle_row, center) =
      (player.screen.place_of("greedy").0, player.screen.place_of("cautious").1)
    expect match play.seat {
      :west => column < center - 2
      :east => column > center + 2
      :north => row < middle_row and (column - center).abs() <= 2
      :south => row > middle_row and (column - center).abs() <= 2
    }
  }

  followers = trick.filter(play => play.card.suit == trick[0].card.suit)
  best = followers.max_by(play => Int(play.card.rank))?.card
  lit = player.screen.runs
    .flat_map(row => row)
    .filter(run => run.style.background == Face.lit.paper)
    .map(run => run.text)
  for card in deck {
    expect lit.has(card.label()) == (card == best or card == player.app.selected_card())
  }
}

// The line below the table says what the player has to do.
pub fn check_prompt(player: Player) {
  if player.app.stage() == :your_rewrite { expect player.sees("You rewrite one rule.") }
  if player.app.stage() != :your_play { return }
  prompt = match player.app.game.board().current.first()?.card.suit {
    none => "Your lead."
    some(led) if player.app.game.your_sight().hand.any(card => card.suit == led) =>
      "Your turn. Follow {led.name}"
    some(led) => "You have no {led.name}"
  }

  expect player.sees(prompt)
}

// Each seat shows its score, how many cards it has left, and the suits that it's failed to follow.
pub fn check_seats(player: Player) {
  if player.app.stage() is :your_rewrite | :showing_rewrite { return }
  board = player.app.game.board()
  points = counted_scores(board, board.rules)
  tricks = board.tricks.map(trick => copy trick.plays[..]) + [board.current]
  for seat in Seat.all {
    plate = "{player_name(seat)} {signed(points[Int(seat)])}"
    (row, column) = player.screen.place_of(plate)
    if seat == you { continue }
    played = tricks.count(plays => plays.any(play => play.seat == seat))
    expect player.screen.text_around(row + 2, column) == "▊".repeat(8 - played)

    missed = Suit.all.filter(suit => tricks.any(plays => {
      plays.first()?.card.suit == suit
        and plays.any(play => play.seat == seat and play.card.suit != suit)
    }))

    symbols = missed.map(suit => suit.symbol).join(" ")
    expect player.screen.text_around(row + 3, column)
      == if missed.is_empty() { "" } else { "no {symbols}" }
  }

  if player.app.stage() == :showing_trick and board.tricks.last() is some(trick) {
    taker = if trick.winner == you { "You take" } else { "{player_name(trick.winner)} takes" }
    prize = trick.plays.sum(play => counted_worth(board.rules, play.card))
    expect player.sees("{taker} the trick. It's worth {signed(prize)}, for now.")
  }
}

// The menu lists each rewrite of this rule with its shifts, and marks the one that's selected.
pub fn check_menu(player: Player, slot: Int) {
  board = player.app.game.board()
  expect player.sees("Rewrite rule {slot + 1}: {worded(board.rules[slot])}")
  for rule in board.rules[slot].alternatives() {
    marker = if player.app.selected_rewrite() == Rewrite { slot, rule } { "▸ " } else { "" }
    shifts = worded_shifts(board, board.rules, with_rule(board.rules, slot, rule))
    expect player.sees("│ {marker}{worded(rule)} {shifts} │")
  }
}

pub fn check_sheet(player: Player) {
  board = player.app.game.board()
  if player.app.selected_rewrite() is some(selected) {
    check_menu(player, selected.slot)
  } else if player.app.stage() == :showing_rewrite and board.amendments.last() is some(latest) {
    author = if latest.seat == you { "You rewrite" } else { "{player_name(latest.seat)} rewrites" }
    expect player.sees("{author} rule {latest.slot + 1}")
    earlier = with_rule(board.rules, latest.slot, latest.before)
    expect player.sees("│ {worded(latest.before)} → {worded(board.rules[latest.slot])} │")
    expect player.sees("Scores move by {worded_shifts(board, earlier, board.rules)} │")
  } else {
    return
  }

  expect player.sees("You Mags Otto Vex │")
}

// The digit that's printed below a card or on a rule's tab is the key that chooses it.
pub fn check_digits(edit player: Player) {
  for card in player.app.playable() {
    (_, column) = player.screen.place_of_card(card)
    player.press(
      player.screen.area(
        top: player.screen.place_of("▸ You").0 - 1,
        left: column,
        rows: 1,
        columns: 1,
      )[0]
    )
    expect player.app.selected_card() == card
  }

  if player.app.stage() != :your_rewrite { return }
  board = copy player.app.game.board()
  for slot, rule in board.rules {
    if board.amendments.last()?.slot == slot { continue }
    expect player.sees("{slot + 1} {look.shorthand(rule)}")
    player.press("{slot + 1}")
    expect player.sees("Rewrite rule {slot + 1}: {worded(rule)}")
  }
}

// Enter makes the move that's selected, and nothing else happens to the rules.
pub fn check_enter(edit player: Player) {
  (card, rules) = (player.app.selected_card(), previewed_rules(player))
  hand = player.app.game.your_sight().hand
  player.press("\r")
  expect player.app.game.board().rules == rules
  expect player.app.game.your_sight().hand == hand.filter(held => held != card)
}

// Presses Enter, which has to leave the game and the screen as they were.
pub fn check_idle_enter(edit player: Player) {
  board = copy player.app.game.board()
  screen = player.screen
  player.press("\r")
  expect player.app.game.board() == board and player.screen == screen
}
