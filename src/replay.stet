// A finished hand, step by step. It's made from what the player saw, so it needs no real Deal: by
// the end, everyone has seen who played each card.
import ./board { Board, Play, all_plays, plays_are_in_tricks }
import ./cards { Card, Seat, deck, deck_has_each_card_once }
import ./coach { Remark, remark_on }
import ./deal { Deal, Move, Sight }
import ./opponent { Effort }
import ./rules { Rewrite }
import ./scoring { Scores }

// The hand as it stood at the deal or just after a move, with any remark on that move.
pub data Step { board: Board, remark: Remark? }

pub type Replay { pub readonly steps: List<Step>, pub readonly at: Size = 0 }
  claim @at < @steps.size

  // Moving through a replay never changes what it shows.
  claim every method { @steps == old @steps }

// Starts at the deal, which is the first of `steps`.
pub fn Replay.new(take steps: List<Step>) -> Replay {
  require not steps.is_empty()

  Replay { steps }
}

// Remarks on the move that led to `after`, if it was this player's, by what they knew before it.
pub fn review(before: Sight, after: Board, banked: Scores, effort: Effort) -> Remark? {
  claim if result is some(remark) { remark.hint == coach.hint(before, banked, effort) }

  (seat, move) = latest_move(after) else panic("a move has been made")
  if seat == before.seat { remark_on(move, before, banked, effort) } else { none }
}

// Returns the trick that's being played, or else the one that has just been finished.
pub fn trick_in_view(board: Board) -> List<Play> {
  if board.current.is_empty() and board.tricks.last() is some(finished) {
    copy finished.plays[..]
  } else {
    board.current
  }
}

// Returns the latest card or rewrite and whose it was, or none at the deal.
pub fn latest_move(board: Board) -> (Seat, Move)? {
  if board.current.is_empty() and board.amendments.size == board.tricks.size {
    latest = try board.amendments.last()
    return (latest.seat, :rewrite(Rewrite { slot: latest.slot, rule: latest.after }))
  }

  play = try trick_in_view(board).last()
  (play.seat, :play(play.card))
}

// A step is told as the move that was made, by the player who made it.
pub fn latest_move_is_true(take deal: Deal, seat: Seat, move: Move) -> Bool {
  claim result

  not deal.apply(seat, move) or latest_move(deal.board) == (seat, move)
}

pub fn Replay.step(self) -> read Step { @steps[@at] }

// Returns the cards that this player still holds, in the order of a dealt hand.
pub fn Replay.hand(self, seat: Seat) -> List<Card> {
  still_to_play(seat, @step().board, @steps[@steps.size - 1].board)
}

// Returns the cards that this player went on to play, between `board` and the end of the hand.
fn still_to_play(seat: Seat, board: Board, ended: Board) -> List<Card> {
  claim every card: Card {
    result.has(card)
      == (not board.was_played(card)
        and ended.tricks.any(trick => trick.plays.has(Play { seat, card })))
  }

  proof deck_has_each_card_once()
  deck.filter(card => {
    not board.was_played(card) and ended.tricks.any(trick => trick.plays.has(Play { seat, card }))
  })
}

// However a hand goes on to its end, a replay gives each player just the cards that they held.
pub fn replayed_hands_are_true(deal: Deal, moves: [(Seat, Move)], seat: Seat, card: Card) -> Bool {
  claim result

  spec was_held = deal.sight(seat).hand.has(card)
  prove if was_held { not deal.board.was_played(card) }
  var later = copy deal
  for (mover, move) in moves {
    invariant if not deal.board.was_played(card) {
      was_held
        == (later.sight(seat).hand.has(card) or all_plays(later.board).has(Play { seat, card }))
    }

    _ = later.apply(mover, move)
  }

  if later.board.turn() != :over { return true }
  prove later.board.current.is_empty() and later.board.cards_held_by(seat) == 0
  prove later.sight(seat).hand.is_empty()
  proof plays_are_in_tricks(later.board, Play { seat, card })
  still_to_play(seat, deal.board, later.board).has(card) == deal.sight(seat).hand.has(card)
}

// Goes to the next step or the previous one, if there is one.
pub fn Replay.turn(edit self, goes_back: Bool) {
  to = if goes_back { @at - 1 } else { @at + 1 }
  if 0 <= to < @steps.size { @at = to }
}

// Goes to the next step that has a remark or the previous one, if there is one.
pub fn Replay.seek_remark(edit self, goes_back: Bool) {
  if goes_back {
    @at = @steps[..@at].find_last_where(step => step.remark is not none) else return
  } else {
    @at += 1 + (@steps[@at + 1..].find_where(step => step.remark is not none) else return)
  }
}
