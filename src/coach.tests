import ./deal { Deal }
import ./helpers { MoveCount, counted_scores, mover, moves_per_hand, random_deal }

expect lead(:south, [10, 0, -5, 0], [0; 4]) == 10
expect lead(:south, [9, 2, 0, 0], [12, 54, 0, 0]) == -35
expect lead(:north, [-1, -2, -9, -3], [0, 0, 0, 5]) == -11

test "a hint is a legal move" (seed: u32, moves: MoveCount) {
  var deal = random_deal(seed, moves)
  seat = mover(deal) else return
  expect deal.apply(seat, hint(deal.sight(seat), [0; 4], 1))
}

// Returns this player's lead once the hand is over, without the coach's code.
fn counted_lead(ended: Deal, seat: Seat, banked: Scores) -> Int {
  points = counted_scores(ended.board, ended.board.rules)
  var totals = List.filled_by(4, at => banked[at] + points[at])
  own = totals.remove(Int(seat))
  own - (totals.max() else panic("there are rivals"))
}

// Nothing is left to guess by then, so the best move is known.
test "the last rewrite's hint is the first that leaves the greatest lead" (
  seed: u32,
  earlier: [i8; 4],
) {
  banked: Scores = [earlier[0], earlier[1], earlier[2], earlier[3]]
  deal = random_deal(seed, moves_per_hand - 1)
  seat = mover(deal) else panic("a rewrite is due")
  moves = deal.moves(seat)
  leads = moves.map(move => counted_lead(deal.after(seat, move), seat, banked))
  first = leads.find_where(ahead => ahead == leads.max()) else panic("one is the greatest")
  expect hint(deal.sight(seat), banked, 50) == moves[first]
}
