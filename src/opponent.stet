// How a computer player chooses a card or a rewrite. It's given a Sight and never a real Deal, so
// it has nothing to peek at.
import ./board { is_on_menu, moves_left }
import ./cards { Seat }
import ./deal { Move, Sight, is_legal }
import ./guessing { Possibilities }
import ./playout
import ./rules { Rewrite }
import ./scoring { Scores, added, best_rival_total, final_lead, game_totals, lead, preview }
import ./search { Effort, endings }

// How much each temperament cares about a point won, a point lost, and a point for its best rival.
pub table Temperament | gain_weight: Int | loss_weight: Int | rival_weight: Int {
  greedy              | 6                | 3                | 1
  cautious            | 2                | 8                | 1
  spiteful            | 2                | 2                | 4
}

// Returns how pleased a player would be if the hand ended with `outcome`. `banked` holds the points
// from earlier hands, which count toward who the best rival is.
fn Temperament.satisfaction(self, seat: Seat, outcome: Scores, banked: Scores) -> Int {
  own = outcome[Int(seat)]
  best_rival = best_rival_total(seat, added(banked, outcome))
  own * (if own > 0 { @gain_weight } else { @loss_weight }) - best_rival * @rival_weight
}

// How the game ends for a player, from worst to best.
type Finish = loss | shared_win | sole_win

// Returns how the game would end for this player, if `move` were its last rewrite.
fn finish_after(move: Move, sight: Sight, banked: Scores) -> Finish {
  claim if move is :rewrite(last) {
    match result {
      :loss => final_lead(last, sight.seat, sight.board, banked) < 0
      :shared_win => final_lead(last, sight.seat, sight.board, banked) == 0
      :sole_win => final_lead(last, sight.seat, sight.board, banked) > 0
    }
  }

  :rewrite(rewrite) = move else panic("a game ends with a rewrite")
  totals = added(game_totals(sight.board, banked), preview(sight.board, rewrite))
  ahead = lead(sight.seat, totals)
  if ahead > 0 { :sole_win } else if ahead == 0 { :shared_win } else { :loss }
}

// Returns the position of the move that finishes the game best. Only among those that finish it
// alike do the ratings count.
fn best_last_move(moves: [Move], ratings: [Int], sight: Sight, banked: Scores) -> Int {
  ranks =
    List.filled_by(moves.size, at => (Int(finish_after(moves[at], sight, banked)), ratings[at]))
  ranks.find_max_by(rank => rank) else panic("there's a move")
}

// Returns the move that turns out best over many imagined deals. It has to be this player's turn.
pub fn choose(
  sight: Sight,
  temperament: Temperament,
  banked: Scores,
  is_last_hand: Bool,
  effort: Effort,
) -> Move {
  claim is_legal(result, sight.seat, sight.hand, sight.board)

  claim terminates

  // Given a choice, it plays out all the endings that it's asked to, each deal for every move.
  claim if sight.moves().size > 1 {
    playout.final_scores.calls.size >= effort
      and playout.final_scores.calls.size == Possibilities.imagine.calls.size * sight.moves().size
  }

  // At the game's last rewrite, winning alone comes first, and then sharing the win.
  claim if is_last_hand and moves_left(sight.board) == 1 and result is :rewrite(chosen) {
    every other: Rewrite {
      if is_on_menu(sight.board, other) {
        final_lead(other, sight.seat, sight.board, banked).sign()
          <= final_lead(chosen, sight.seat, sight.board, banked).sign()
      }
    }
  }

  // An opponent imagines everyone going by rules of thumb, itself included.
  claim before playout.final_scores(_, _, coached) { coached is none }

  // Each ending is judged for this player, by this temperament and these earlier scores.
  claim before Temperament.satisfaction(judge, seat, _, earlier) {
    judge == temperament and seat == sight.seat and earlier == banked
  }

  moves = sight.moves()
  if moves is [only] { return only }

  ratings = endings(sight, effort, coached: none).map(outcomes => {
    outcomes.sum(outcome => temperament.satisfaction(sight.seat, outcome, banked))
  })

  best = if is_last_hand and sight.board.awaits_last_rewrite() {
    best_last_move(moves, ratings, sight, banked)
  } else {
    ratings.find_max_by(rating => rating) else panic("there's a move")
  }

  prove every other: Rewrite {
    if moves[best] is :rewrite(_) and is_on_menu(sight.board, other) { moves.has(:rewrite(other)) }
  }

  moves[best]
}
