import ./deal { Deal }
import ./helpers { MoveCount, counted_scores, mover, moves_per_hand, random_deal }

test "a hint is a legal move" (seed: u32, moves: MoveCount) {
  var deal = random_deal(seed, moves)
  seat = mover(deal) else return
  expect deal.apply(seat, hint(deal.sight(seat), [0; 4], 1))
}

// Returns this player's lead once the hand is over, without the coach's code.
fn counted_lead(ended: Deal, seat: Seat, banked: Scores) -> Int {
  points = counted_scores(ended.board, ended.board.rules)
  var totals = List.filled_by(4, at => banked[at] + points[at])
  own = totals.remove(Int(seat))
  own - (totals.max() else panic("there are rivals"))
}

// Nothing is left to guess by then, so the best move is known.
test "the last rewrite's hint is the first that leaves the greatest lead" (
  seed: u32,
  earlier: [i8; 4],
) {
  banked: Scores = [earlier[0], earlier[1], earlier[2], earlier[3]]
  deal = random_deal(seed, moves_per_hand - 1)
  seat = mover(deal) else panic("a rewrite is due")
  moves = deal.moves(seat)
  leads = moves.map(move => counted_lead(deal.after(seat, move), seat, banked))
  first = leads.find_where(ahead => ahead == leads.max()) else panic("one is the greatest")
  expect hint(deal.sight(seat), banked, 50) == moves[first]
}

expect [0, 50, 99].all(total => average_gap(total, 100) is none)
expect [100, 149, 150, 249, 250].filter_map(total => average_gap(total, 100)) == [1, 1, 2, 2, 3]

test "a last rewrite has a remark if it leaves a smaller lead than the hint, and by just that much" (
  seed: u32,
  earlier: [i8; 4],
) {
  banked: Scores = [earlier[0], earlier[1], earlier[2], earlier[3]]
  deal = random_deal(seed, moves_per_hand - 1)
  seat = mover(deal) else panic("a rewrite is due")
  best = hint(deal.sight(seat), banked, 50)
  for made in deal.moves(seat) {
    points = counted_lead(deal.after(seat, best), seat, banked)
      - counted_lead(deal.after(seat, made), seat, banked)
    expect remark_on(made, deal.sight(seat), banked, 50)
      == if points > 0 { Remark { hint: best, points } } else { none }
  }
}

// Returns a deal whose seventh rewrite is due, from a player whose last card nobody can beat.
fn sure_of_last_trick(seed: u32) -> (Deal, Seat) {
  var next = seed
  loop {
    deal = random_deal(next, moves_per_hand - 6)
    seat = mover(deal) else panic("a rewrite is due")
    last = deal.sight(seat).hand[0]
    if not Seat.all.any(other => deal.sight(other).hand[0].beats(last)) { return (deal, seat) }
    next = next +% 1
  }
}

// Plays the real deal to its end. Everyone else has just one card left.
fn after_hints(take deal: Deal, seat: Seat, banked: Scores) -> Deal {
  while mover(deal) is some(next) {
    move = if next == seat { hint(deal.sight(seat), banked, 1) } else { deal.moves(next)[0] }
    expect deal.apply(next, move)
  }

  deal
}

test "with the last trick sure, the seventh rewrite's hint ends best, and a remark is exact" (
  seed: u32,
  earlier: [i8; 4],
) {
  set_time_limit(120s)
  banked: Scores = [earlier[0], earlier[1], earlier[2], earlier[3]]
  (deal, seat) = sure_of_last_trick(seed)
  (sight, moves) = (deal.sight(seat), deal.moves(seat))
  leads = moves.map(move => {
    counted_lead(after_hints(deal.after(seat, move), seat, banked), seat, banked)
  })

  best = leads.find_where(ahead => ahead == leads.max()) else panic("one is the greatest")
  expect hint(sight, banked, 50) == moves[best]
  for at, made in moves {
    points = leads[best] - leads[at]
    expect remark_on(made, sight, banked, 50)
      == if points > 0 { Remark { hint: moves[best], points } } else { none }
  }
}

test "a remark at any point names the hint, and its average gap over the imagined endings" (
  seed: u32,
  move_count: MoveCount,
  choice: u8,
) {
  deal = random_deal(seed, move_count)
  seat = mover(deal) else return
  (sight, moves, banked) = (deal.sight(seat), deal.moves(seat), [3, -8, 12, 0])
  leads = coached_endings(sight, banked, 30)
    .map(outcomes => outcomes.map(outcome => lead(seat, added(banked, outcome))))
  at = choice % moves.size
  best = leads.map(per_deal => per_deal.sum()).max() else panic("there's a move")
  gap = F64(best - leads[at].sum()) / F64(leads[at].size)
  remark = remark_on(moves[at], sight, banked, 30)
  expect (remark is not none) == (gap >= 1.0)
  if remark is some(Remark { hint: named, points }) {
    expect named == hint(sight, banked, 30) and F64(points) == gap.round()
  }
}

test "a tie between cards goes to the leftmost" {
  var ties = 0
  for seed in 0..200 {
    deal = random_deal(u32(seed), 30 + seed % 4)
    seat = mover(deal) else panic("a card is due")
    sight = deal.sight(seat)
    [one, other] = weigh(sight, [0; 4], 4).totals else continue
    if one != other { continue }
    expect hint(sight, [0; 4], 4) == :play(sight.hand[0])
    ties += 1
  }

  expect ties >= 10
}
