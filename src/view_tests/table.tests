// What the table and the sidebar show as a hand is played.
import random
import ../cards { Seat }
import ../game { player_name }
import ../look { signed }
import ./checks {
  check_cards, check_digits, check_enter, check_prompt, check_seats, check_sheet, check_sidebar,
  check_trick, trick_on_table,
}
import ./player { Player, at_first_menu, down, forced_trick_seed, left, real_game_at, right, up }

test "the table shows the opponents, and your cards with their worth" {
  player = Player(size: each((80, 24), (120, 40), (200, 60)))
  expect ["Mags 0", "Otto 0", "Vex 0", "10♥", "Q♠", "-10", "Your lead."].all(
    text => player.sees(text)
  )
}

test "the table and the help give each opponent its temperament" {
  (name, temperament) = each(("Mags", "greedy"), ("Otto", "cautious"), ("Vex", "spiteful"))
  var player = Player()
  (row, column) = player.screen.place_of("{name} 0")
  (label_row, label_column) = player.screen.place_of(temperament)
  expect label_row == row + 1 and (label_column - column).abs() <= 1
  player.press("?")
  expect player.sees("{name} is {temperament}")
}

test "the rules are posted beside the table" {
  player = Player()
  expect ["1 Hearts ♥ +3", "2 Clubs ♣ -1", "3 Jacks +2", "4 The Q♠ -10", "Hand 1 of 4"].all(
    text => player.sees(text)
  )
}

test "the sidebar shows who has taken each card, and what that scores" {
  var player = Player(forced_trick_seed)
  player.press("6\r   ")
  expect player.sees("♥ Y · Y · Y · Y ·") and player.sees("♣ · · · · · · · ·")
  expect player.sees("You +14 +14")
}

test "opponents play by themselves, and the finished trick stays in view for a moment" {
  var player = Player()
  player.press("6\r")
  for name in ["Mags", "Otto", "Vex"] {
    expect player.sees("{name} is thinking")
    player.wait(600ms)
  }

  expect player.sees("the trick. It's worth") and player.sees("no ♥")
  player.wait(1400ms)
  expect player.app.stage() != :showing_trick
}

test "you may play any card if you can't follow, and an opponent's seat is marked as it rewrites" {
  set_time_limit(120s)
  var player = real_game_at(seed: 2, hand: 1, moves: 38)
  expect player.screen.status_line() == "You have no hearts ♥, so play any card."
  player.press("\r ")
  expect player.screen.status_line() == "Vex is eyeing the rules…" and player.sees("▸ Vex +9 ◂")
  expect player.screen.line_of_keys().contains("Space hurry")
}

test "the preview lists each rewrite of a rule with its effect on everyone" {
  var player = at_first_menu()
  expect ["Rewrite rule 1: Hearts ♥ +3", "▸ Hearts ♥ +2 -4 · · ·", "Hearts ♥ -3 -24 · · ·"].all(
    text => player.sees(text)
  )
  expect player.sees("Clubs ♣ +3 -12 · · ·") and player.sees("You +14 → +10")
  player.press("3")
  expect player.sees("Rewrite rule 3: Jacks +2") and player.sees("Jacks -4 -6 · · ·")
}

test "a rewrite is announced, and the new rule is posted" {
  var player = at_first_menu()
  player.press("{down.repeat(4)}\r")
  expect player.sees("You rewrite rule 1") and player.sees("Hearts ♥ +3 → Hearts ♥ -3")
  expect player.sees("-24 · · ·") and player.sees("You -10 -10")
  expect player.sees("1 Hearts ♥ -3 wet ink")
  player.wait(3s)
  expect player.sees("Your lead.")
}

test "an opponent's rewrite is posted as wet, and a tall screen lists it" {
  var player = Player(size: (100, 40))
  player.press("7\r     ")
  [amendment] = player.app.game.board().amendments else panic("there's been one rewrite")
  expect player.sees("{amendment.after.subject()} {signed(amendment.after.value)} wet ink")
  expect player.sees("{look.shorthand(amendment.before)} → {look.shorthand(amendment.after)}")
}

test "every screen of a game tells the truth, and opponents need no key to move" {
  set_time_limit(120s)
  seed: u64 = each(1, 2)
  var player = Player(seed), rng = random.new(seed)
  for _ in 0..4 {
    // A hand has 40 moves and 16 pauses.
    for _ in 0..56 {
      is_your_turn = player.app.stage() is :your_play | :your_rewrite
      if is_your_turn {
        check_digits(edit player)
        player.press(right.repeat(rng.below(8)) + down.repeat(rng.below(13)))
      }

      check_sidebar(player)
      check_cards(player)
      check_trick(player)
      check_prompt(player)
      check_seats(player)
      check_sheet(player)
      if is_your_turn { check_enter(edit player) } else { player.wait(3s) }
    }

    expect player.sees("Final tally")
    check_sidebar(player)
    player.press("n")
  }
}

test "the table's line of keys always tells of r, and fits the smallest screen" {
  var player = Player(forced_trick_seed)
  player.press("6")  // This takes the trick, so the rewrite menu comes up too.
  while player.app.stage() != :hand_over {
    expect player.sees("t tally r replay ? help q quit")
    player.move_on()
    player.redraw()
  }
}

test "the longest menu fits on the smallest screen, along with the hand" {
  var player = at_first_menu()
  player.press("{left}{up}")
  expect player.sees("The Q♠ +10 · · · ·") and player.sees("▸ The A♠ -10 · · · ·")
  expect player.sees("│J♠ │ │Q♠ │ │8♥ │ │10♥│")
}

// The widths are on each side of every change in the cards' size.
test "nothing covers a card or a seat, at any size" {
  var player = Player()
  player.play_to_tally()
  player.press("n   ")  // Mags leads the second hand, so the table is as full as it gets.
  columns = each(80, 94, 95, 110, 111, 126, 127, 200)
  for rows in 24..=42 {
    player.session.resize((columns, rows))
    player.redraw()
    expect player.screen.corner_counts() == [8 + 3; 4]
    expect player.screen.text.count("▊") == 3 * 7
    cards = player.app.game.your_sight().hand + trick_on_table(player).map(play => play.card)
    expect cards.all(card => player.sees("│{card.label()}"))
    expect Seat.all.all(seat => player.screen.text.count(" {player_name(seat)} 0 ") == 1)
  }
}

test "a full trick, and then the longest menu, fit with the hand at any size" {
  var player = Player(forced_trick_seed)
  player.press("6\r   ")
  columns = each(80, 94, 95, 110, 111, 126, 127, 200)
  for (keys, boxes) in [("", 7 + 4), (" 4", 7 + 1)] {
    player.press(keys)
    for rows in 24..=42 {
      player.session.resize((columns, rows))
      player.redraw()
      expect player.screen.corner_counts() == [boxes; 4]
    }
  }
}
