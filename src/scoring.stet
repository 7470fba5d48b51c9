// Scores, the tally that explains them, and the preview of a rewrite. No score is ever stored, so
// each comes from the rules that are posted when it's asked for.
import ./board { Board, Trick }
import ./cards { Card, Seat, per_seat, seat_count }
import ./rules { Rewrite, Rules, Value, posted_points, posted_worth, rule_count, worth }

// A number for each player, by `Int(seat)`.
pub type Scores = [Int; seat_count]

// What the posted rules say that a player's captured cards are worth.
pub spec fn posted_score(rules: Rules, tricks: [Trick], seat: Seat) -> Int {
  tricks.sum(trick => {
    if trick.winner == seat { trick.plays.sum(play => posted_worth(rules, play.card)) } else { 0 }
  })
}

// Returns what each player would score if the hand ended now.
pub fn scores(board: Board) -> Scores {
  claim every seat: Seat {
    result[Int(seat)] == posted_score(board.rules, board.tricks, seat)
  }

  var totals: Scores = [0; seat_count]
  for trick in board.tricks {
    totals[Int(trick.winner)] += trick.plays.sum(play => worth(board.rules, play.card))
  }

  totals
}

// A player's lead if the hand ends with `outcome`: their game total less the highest of the other
// three.
pub spec fn game_lead(seat: Seat, outcome: Scores, banked: Scores) -> Int {
  (own, left, across, right) =
    (Int(seat), Int(seat.next()), Int(seat.next().next()), Int(seat.next().next().next()))
  banked[own]
    + outcome[own]
    - max(
      banked[left] + outcome[left],
      max(banked[across] + outcome[across], banked[right] + outcome[right]),
    )
}

pub fn added(a: Scores, b: Scores) -> Scores { per_seat(seat => a[Int(seat)] + b[Int(seat)]) }

// Returns the highest of the other three players' totals.
pub fn best_rival_total(seat: Seat, totals: Scores) -> Int {
  var best = Int.min_value()
  for rival in Seat.all {
    if rival != seat { best = max(best, totals[Int(rival)]) }
  }

  best
}

// In scores, a player's lead always means how far they're ahead of their best rival.
pub fn lead(seat: Seat, totals: Scores) -> Int {
  claim every rival: Seat {
    if rival != seat { result <= totals[Int(seat)] - totals[Int(rival)] }
  }

  claim any rival: Seat {
    rival != seat and result == totals[Int(seat)] - totals[Int(rival)]
  }

  totals[Int(seat)] - best_rival_total(seat, totals)
}

// Returns each player's game total if the hand ended now. `banked` holds the earlier hands' points.
pub fn game_totals(board: Board, banked: Scores) -> Scores {
  claim every seat: Seat {
    result[Int(seat)] == banked[Int(seat)] + posted_score(board.rules, board.tricks, seat)
  }

  added(banked, scores(board))
}

// A player's game total if the hand ends with this rewrite.
pub spec fn final_total(rewrite: Rewrite, seat: Seat, board: Board, banked: Scores) -> Int {
  banked[Int(seat)] + posted_score(rewrite.applied_to(board.rules), board.tricks, seat)
}

// Their lead if the hand ends with this rewrite: that total less the highest of the other three.
pub spec fn final_lead(rewrite: Rewrite, seat: Seat, board: Board, banked: Scores) -> Int {
  final_total(rewrite, seat, board, banked) - max(
    final_total(rewrite, seat.next(), board, banked),
    max(
      final_total(rewrite, seat.next().next(), board, banked),
      final_total(rewrite, seat.next().next().next(), board, banked),
    ),
  )
}

// One captured card, with the points that each rule gives it.
pub data TallyLine { trick_number: Int, card: Card, points: [Value; rule_count], total: Int }

spec fn captured_cards(tricks: [Trick], seat: Seat) -> [Card] {
  tricks.flat_map(trick => if trick.winner == seat {
    trick.plays.map(play => play.card)
  } else {
    []
  })
}

// Returns a line for each card that this player has captured, in the order they were played.
pub fn tally(board: Board, seat: Seat) -> List<TallyLine> {
  claim result.sum(line => line.total) == posted_score(board.rules, board.tricks, seat)
  claim every line in result {
    line.total == posted_worth(board.rules, line.card) and line.total == line.points.sum()
  }

  // Each rule's points are in that rule's own column.
  claim every line in result {
    every slot, rule in board.rules { line.points[slot] == posted_points(rule, line.card) }
  }

  // It lists the cards that the player took and no others, each beside the number of its trick.
  claim result.map(line => line.card) == captured_cards(board.tricks, seat)
  claim every line in result {
    board.tricks.get(line.trick_number - 1) is some(trick)
      and trick.winner == seat
      and trick.plays.any(play => play.card == line.card)
  }

  var lines = List<TallyLine>()
  for at, trick in board.tricks {
    if trick.winner != seat { continue }
    lines.extend(trick.plays.map(play => tally_line(board.rules, at + 1, play.card)))
  }

  lines
}

fn tally_line(rules: Rules, trick_number: Int, card: Card) -> TallyLine {
  claim result.trick_number == trick_number and result.card == card
  claim result.total == posted_worth(rules, card) and result.total == result.points.sum()
  claim every slot, rule in rules { result.points[slot] == posted_points(rule, card) }

  var points: [Value; rule_count] = [0; rule_count]
  for slot, rule in rules { points[slot] = rule.points(card) }
  TallyLine { trick_number, card, points, total: worth(rules, card) }
}

// Returns how far the rewrite would move each player's score.
pub fn preview(board: Board, rewrite: Rewrite) -> Scores {
  claim every seat: Seat {
    result[Int(seat)]
      == posted_score(rewrite.applied_to(board.rules), board.tricks, seat)
        - posted_score(board.rules, board.tricks, seat)
  }

  var shifts: Scores = [0; seat_count]
  for trick in board.tricks {
    shifts[Int(trick.winner)] += trick_shift(board.rules, rewrite, trick)
  }

  shifts
}

fn trick_shift(rules: Rules, rewrite: Rewrite, trick: Trick) -> Int {
  claim result
    == trick.plays.sum(play => posted_worth(rewrite.applied_to(rules), play.card))
      - trick.plays.sum(play => posted_worth(rules, play.card))

  trick.plays.sum(play => rewrite.shift(rules, play.card))
}

// Making a rewrite moves each score by just what its preview said.
pub fn preview_comes_true(board: Board, winner: Seat, rewrite: Rewrite, seat: Seat) -> Bool {
  require board.turn() == :rewrite(winner) and board.allows(rewrite)
  claim result

  var after = copy board
  after.rewrite(winner, rewrite)
  at = Int(seat)
  scores(after)[at] == scores(board)[at] + preview(board, rewrite)[at]
}
