// Advice for the player. Like an opponent, the coach is given a Sight and never a real Deal, so it
// has nothing to peek at.
import ./cards { Seat }
import ./deal { Move, Sight, is_legal }
import ./playout { Coached }
import ./scoring { Scores, added, game_lead, lead }
import ./search { Effort, endings }

// Every move is tried on as many deals, so these totals rank the moves as their averages do.
spec fn total_lead(seat: Seat, outcomes: [Scores], banked: Scores) -> Int {
  outcomes.sum(outcome => game_lead(seat, outcome, banked))
}

fn summed_lead(seat: Seat, outcomes: [Scores], banked: Scores) -> Int {
  claim result == total_lead(seat, outcomes, banked)

  outcomes.sum(outcome => lead(seat, added(banked, outcome)))
}

// Returns the endings that an opponent would imagine for each move, except that a last rewrite of
// this player's is the one that they'd be advised to make.
fn coached_endings(sight: Sight, banked: Scores, effort: Effort) -> List<List<Scores>> {
  require not sight.moves().is_empty()
  claim before playout.final_scores(_, _, coached) {
    coached == Coached { seat: sight.seat, banked }
  }

  endings(sight, effort, Coached { seat: sight.seat, banked })
}

// How the moves on offer compare.
type Weighing {
  totals: List<Int>,  // the player's lead after each move, added up over the imagined deals
  deal_count: Int,
  best: Int,  // the position of the highest total, or of the first of those that tie
}

fn weigh(sight: Sight, banked: Scores, effort: Effort) -> Weighing {
  require not sight.moves().is_empty()
  claim result.totals.size == sight.moves().size
  claim every at, outcomes in coached_endings(sight, banked, effort) {
    result.totals[at] == total_lead(sight.seat, outcomes, banked)
      and result.deal_count == outcomes.size
  }

  imagined = coached_endings(sight, banked, effort)
  totals = imagined.map(outcomes => summed_lead(sight.seat, outcomes, banked))
  best = totals.find_max_by(total => total) else panic("there's a move")
  Weighing { totals, deal_count: imagined[0].size, best }
}

// Returns the move that leaves the greatest lead on average. It has to be this player's turn.
// `banked` holds the points from earlier hands.
pub fn hint(sight: Sight, banked: Scores, effort: Effort) -> Move {
  claim is_legal(result, sight.seat, sight.hand, sight.board)

  // No move does better in the endings that are imagined, and none before it as well.
  claim if sight.moves().size > 1 {
    any best, chosen in coached_endings(sight, banked, effort) {
      sight.moves()[best] == result and every at, other in coached_endings(sight, banked, effort) {
        total_lead(sight.seat, other, banked) + Int(at < best)
          <= total_lead(sight.seat, chosen, banked)
      }
    }
  }

  moves = sight.moves()
  if moves is [only] { return only }
  moves[weigh(sight, banked, effort).best]
}

// Says that the hint would have left a greater lead than the move that was made, by about `points`.
pub data Remark { hint: Move, points: Int }

// Compares a legal move with the hint for the same position.
pub fn remark_on(made: Move, sight: Sight, banked: Scores, effort: Effort) -> Remark? {
  require sight.moves().has(made)
  claim if result is some(remark) { remark.hint == hint(sight, banked, effort) }

  // Nobody is faulted for following the hint, or for the only move that they had.
  claim if result is some(remark) {
    remark.hint != made and sight.moves().size > 1 and remark.points >= 1
  }

  // The gap is between the two moves' leads, over the same imagined deals.
  claim if sight.moves().size > 1 {
    any at, outcomes in coached_endings(sight, banked, effort) {
      sight.moves()[at] == made and any best, hinted in coached_endings(sight, banked, effort) {
        sight.moves()[best] == hint(sight, banked, effort)
          and tells_gap(
            result?.points,
            total_lead(sight.seat, hinted, banked) - total_lead(sight.seat, outcomes, banked),
            outcomes.size,
          )
      }
    }
  }

  moves = sight.moves()
  if moves.size == 1 { return none }
  Weighing { totals, deal_count, best } = weigh(sight, banked, effort)
  if moves[best] == made { return none }
  gap = totals[best] - totals[moves.find(made) else panic("the move was legal")]
  Remark { hint: moves[best], points: try average_gap(gap, deal_count) }
}

// Says whether `points` is the average gap to the nearest point, a half up, or none if it's
// below 1.
spec fn tells_gap(points: Int?, total: Int, deals: Int) -> Bool {
  match points {
    some(near) => total >= deals and (2 * near - 1) * deals <= 2 * total < (2 * near + 1) * deals
    none => total < deals
  }
}

// Returns the rounded average of a gap that was added up over some deals, if it's worth a remark.
fn average_gap(total: Int, deals: Int) -> Int? {
  require deals > 0
  claim tells_gap(result, total, deals)

  if total < deals { none } else { (2 * total + deals) / (2 * deals) }
}
