// Plays an imagined hand to its end by rules of thumb, to see where a move might lead.
import random { Rng }
import ./board { Board, is_on_menu, moves_left, winning_play }
import ./cards { Card, Seat }
import ./deal { Deal, Move }
import ./rules { Rewrite, worth }
import ./scoring { Scores, added, final_lead, game_totals, lead, posted_score, preview, scores }

// One card in this many is played at random, so that a plan can't count on one line of play.
const whim_odds = 5

// A trick is usually worth taking for its rewrite, unless it costs at least this much.
const ducking_cost = 6

// A player who follows the coach's hints, with everyone's points from earlier hands.
pub data Coached { seat: Seat, banked: Scores }

// How far the rewrite would leave this player ahead of each of the other three, added up. That's
// their advantage, whereas their lead is over just the best rival. The rewrite that gains the most
// on all three is the one that makes this highest.
spec fn advantage_after(rewrite: Rewrite, seat: Seat, board: Board) -> Int {
  rules = rewrite.applied_to(board.rules)
  own = posted_score(rules, board.tricks, seat)
  (own - posted_score(rules, board.tricks, seat.next()))
    + (own - posted_score(rules, board.tricks, seat.next().next()))
    + (own - posted_score(rules, board.tricks, seat.next().next().next()))
}

pub fn final_scores(take imagined: Deal, edit rng: Rng, coached: Coached? = none) -> Scores {
  claim terminates

  // Nobody passes up a rewrite that gains them more on the other three, except that a coached
  // player ends the hand with the greatest lead that they can.
  claim before Deal.apply(deal, seat, move) {
    if move is :rewrite(chosen) {
      every other: Rewrite {
        if is_on_menu(deal.board, other) {
          if coached is some(player) and player.seat == seat and moves_left(deal.board) == 1 {
            final_lead(other, seat, deal.board, player.banked)
              <= final_lead(chosen, seat, deal.board, player.banked)
          } else {
            advantage_after(other, seat, deal.board) <= advantage_after(chosen, seat, deal.board)
          }
        }
      }
    }
  }

  while imagined.board.turn() is :play(seat) | :rewrite(seat) {
    decreases moves_left(imagined.board)

    move = match coached {
      some(player) if player.seat == seat and imagined.board.awaits_last_rewrite() =>
        Move.rewrite(greatest_lead(seat, imagined.board, player.banked))
      else => rule_of_thumb(imagined.moves(seat), seat, imagined.board, edit rng)
    }

    if not imagined.apply(seat, move) { panic("a move that's on offer is legal") }
  }

  scores(imagined.board)
}

// Returns the rewrite that ends the hand with this player's greatest lead, as a hint would advise.
fn greatest_lead(seat: Seat, board: Board, banked: Scores) -> Rewrite {
  claim every other: Rewrite {
    if is_on_menu(board, other) {
      final_lead(other, seat, board, banked) <= final_lead(result, seat, board, banked)
    }
  }

  totals = game_totals(board, banked)
  best = board.rewrites().max_by(rewrite => lead(seat, added(totals, preview(board, rewrite))))
  best else panic("there's a rewrite")
}

pub fn rule_of_thumb(moves: [Move], seat: Seat, board: Board, edit rng: Rng) -> Move {
  require not moves.is_empty()
  claim moves.has(result)
  claim if moves[0] is :rewrite(_) and result is :rewrite(chosen) {
    every move in moves {
      if move is :rewrite(other) {
        advantage_after(other, seat, board) <= advantage_after(chosen, seat, board)
      }
    }
  }

  if moves[0] is :play(_) and rng.below(whim_odds) == 0 { return moves[rng.below(moves.size)] }
  best = moves.max_by(move => match move {
    :play(card) => card_appeal(card, board)
    :rewrite(rewrite) => advantage(seat, preview(board, rewrite))
  })

  best else panic("there's a move")
}

// Tries to take the trick with a high card, or else to lose it with a low one.
fn card_appeal(card: Card, board: Board) -> Int {
  height = Int(card.rank) + 1
  if board.current.is_empty() { return height }
  if not card.beats(winning_play(board.current).card) { return -height }

  prize = worth(board.rules, card) + board.current.sum(play => worth(board.rules, play.card))
  if prize <= -ducking_cost { -100 - height } else { height }
}

// Returns how much this player gains on the other three together.
fn advantage(seat: Seat, shifts: Scores) -> Int { shifts.size * shifts[Int(seat)] - shifts.sum() }
