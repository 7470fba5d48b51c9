import random
import ./cards { per_seat }
import ./deal { Deal }
import ./helpers { MoveCount, mover, moves_per_hand, random_deal }
import ./scoring { preview, scores }
import ./search { full_effort }

const nothing_banked: Scores = [0; 4]

fn quick_choice(deal: Deal, seat: Seat, temperament: Temperament, effort: Effort) -> Move {
  choose(deal.sight(seat), temperament, nothing_banked, is_last_hand: false, effort)
}

test "there's always a legal move" (seed: u32, moves: MoveCount, temperament: Temperament) {
  var deal = random_deal(seed, moves)
  seat = mover(deal) else return
  expect deal.apply(seat, quick_choice(deal, seat, temperament, 1))
}

test "the temperaments want different endings" {
  favorite = Temperament.all.map(temperament => {
    // South's score after each of two equally likely endings, and then West's.
    gambles = [("gamble", [30, -10], 0), ("sure thing", [9, 9], 0), ("sabotage", [2, 2], -12)]
    gambles.max_by(((_, endings, rival)) => {
      endings.sum(own => temperament.satisfaction(:south, [own, rival, 0, 0], [0, 40, 0, 0]))
    })?.0
  })

  expect favorite == ["gamble", "sure thing", "sabotage"]
}

test "the last rewrite is the best one, since nothing is left to guess" (
  seed: u32,
  temperament: Temperament,
) {
  deal = random_deal(seed, moves_per_hand - 1)
  seat = mover(deal) else panic("a rewrite is due")
  :rewrite(chosen) = quick_choice(deal, seat, temperament, 1) else panic("it played a card")
  for other in deal.board.rewrites() {
    [got, passed_up] = [chosen, other].map(rewrite => {
      outcome = per_seat(player => {
        scores(deal.board)[Int(player)] + preview(deal.board, rewrite)[Int(player)]
      })

      temperament.satisfaction(seat, outcome, nothing_banked)
    }) else panic("there are two")

    expect got >= passed_up
  }
}

// Returns each way to deal the three cards that are hidden from this player before the last trick.
fn last_deals(sight: Sight) -> List<Deal> {
  var rng = random.new(1), found = List<Deal>()
  possible = Possibilities(sight)
  while found.size < possible.count() { found.push_unique(possible.imagine(edit rng)) }
  found
}

// The last trick plays itself, so each move's average over every deal that fits can be worked out.
test "the seventh rewrite is chosen for all the deals that fit, and not for one guess" {
  set_time_limit(120s)
  var rng = random.new(1), shortfall = 0.0, one_guess_shortfall = 0.0
  for seed in 0..120 {
    temperament = Temperament.all[seed % 3]
    deal = random_deal(u32(seed), moves_per_hand - 6)
    seat = mover(deal) else panic("a rewrite is due")
    (moves, deals) = (deal.moves(seat), last_deals(deal.sight(seat)))
    averages = Map.of(moves, move => {
      total = deals.sum(imagined => {
        outcome = playout.final_scores(imagined.after(seat, move), edit rng)
        temperament.satisfaction(seat, outcome, nothing_banked)
      })

      (move, F64(total) / F64(deals.size))
    })

    best = averages.values().max() else panic("there's a move")
    shortfall += best - averages[quick_choice(deal, seat, temperament, full_effort)]
    one_guess_shortfall += best - averages[quick_choice(deal, seat, temperament, 1)]
  }

  expect 5.0 * shortfall < one_guess_shortfall
}

test "each temperament outscores players who only go by rules of thumb" {
  set_time_limit(120s)
  temperament = each(Temperament.all)
  var rng = random.new(7), totals = [0; 4]
  for hand in 0..24 {
    var deal = Deal.shuffled(Seat.all[hand % 4], edit rng)
    while mover(deal) is some(seat) {
      move = if seat == :south {
        quick_choice(deal, seat, temperament, 200)
      } else {
        playout.rule_of_thumb(deal.moves(seat), seat, deal.board, edit rng)
      }

      expect deal.apply(seat, move)
    }

    for at, score in scores(deal.board) { totals[at] += score }
  }

  expect totals[1..].all(rival => totals[0] > rival)
}
