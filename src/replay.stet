// A hand so far, step by step. It's made from what the player has seen and never from a real Deal,
// so it can't give away a card that an opponent has yet to play.
import ./board { Board, Play, all_plays, plays_are_in_tricks }
import ./cards { Card, Seat, deck, deck_has_each_card_once }
import ./coach { Remark, remark_on }
import ./deal { Deal, Move, Sight }
import ./direction { Direction }
import ./rules { Rewrite }
import ./scoring { Scores }
import ./search { Effort }

// The hand as it stood at the deal or just after a move, with any remark on that move.
pub data Step { board: Board, remark: Remark? }

// One place in a hand's steps, which it only borrows.
pub type Replay {
  pub readonly steps: [Step],
  pub readonly viewer: Sight,  // what the player knows at the last step
  pub readonly at: Size,
}
  claim @at < @steps.size

  // Moving through a replay never changes what it shows.
  claim every method { @steps == old @steps and @viewer == old @viewer }

// The first of `steps` is the deal.
pub fn Replay.new(steps: [Step], take viewer: Sight, at: Size) -> Replay {
  require at < steps.size

  Replay { steps, viewer, at }
}

// Remarks on the move that led to `after`, if it was this player's, by what they knew before it.
pub fn review(before: Sight, after: Board, banked: Scores, effort: Effort) -> Remark? {
  claim if result is some(remark) { remark.hint == coach.hint(before, banked, effort) }

  (seat, move) = latest_move(after) else panic("a move has been made")
  if seat == before.seat { remark_on(move, before, banked, effort) } else { none }
}

// Returns the latest card or rewrite and whose it was, or none at the deal.
pub fn latest_move(board: Board) -> (Seat, Move)? {
  if board.current.is_empty() and board.amendments.size == board.tricks.size {
    latest = try board.amendments.last()
    return (latest.seat, :rewrite(Rewrite { slot: latest.slot, rule: latest.after }))
  }

  play = try board.latest_trick().last()
  (play.seat, :play(play.card))
}

// A step is told as the move that was made, by the player who made it.
pub fn latest_move_is_true(take deal: Deal, seat: Seat, move: Move) -> Bool {
  claim result

  not deal.apply(seat, move) or latest_move(deal.board) == (seat, move)
}

pub fn Replay.step(self) -> read Step { @steps[@at] }

// Returns the cards that this player is known to hold at this step, in the order of a dealt hand.
pub fn Replay.hand(self, seat: Seat) -> List<Card> {
  // No card is given away: each is the viewer's own, or has been played for all to see.
  claim every card in result { @viewer.hand.has(card) or @viewer.board.was_played(card) }

  known_cards(seat, @step().board, @viewer)
}

// Returns how many more cards this player holds, which the viewer hasn't seen.
pub fn Replay.hidden_count(self, seat: Seat) -> Int {
  if seat == @viewer.seat { 0 } else { @viewer.board.cards_held_by(seat) }
}

// Returns the cards that the viewer now knows this player to have held at an earlier `board`.
fn known_cards(seat: Seat, board: Board, viewer: Sight) -> List<Card> {
  claim every card: Card {
    result.has(card) == (not board.was_played(card) and knows_owner(viewer, seat, card))
  }

  proof deck_has_each_card_once()
  deck.filter(card => not board.was_played(card) and knows_owner(viewer, seat, card))
}

// Says whether the viewer has seen that this card was dealt to this player.
fn knows_owner(viewer: Sight, seat: Seat, card: Card) -> Bool {
  (seat == viewer.seat and viewer.hand.has(card))
    or viewer.board.current.has(Play { seat, card })
    or viewer.board.tricks.any(trick => trick.plays.has(Play { seat, card }))
}

// However far a hand has gone on, a replay gives each player just the cards that they held, less
// those that the viewer's opponents have yet to play. Once it's over, that leaves none out.
pub fn replayed_hands_are_true(
  deal: Deal,
  moves: [(Seat, Move)],
  viewer: Seat,
  seat: Seat,
  card: Card,
) -> Bool {
  claim result

  was_held = deal.sight(seat).hand.has(card)
  prove if was_held { not deal.board.was_played(card) }
  var later = copy deal
  for (mover, move) in moves {
    invariant if not deal.board.was_played(card) {
      was_held
        == (later.sight(seat).hand.has(card) or all_plays(later.board).has(Play { seat, card }))
    }

    _ = later.apply(mover, move)
  }

  proof plays_are_in_tricks(later.board, Play { seat, card })
  is_still_held = later.sight(seat).hand.has(card)
  prove if is_still_held { not later.board.was_played(card) }
  is_shown = known_cards(seat, deal.board, later.sight(viewer)).has(card)
  if later.board.turn() != :over {
    return is_shown == (was_held and (seat == viewer or not is_still_held))
  }

  prove later.board.current.is_empty() and later.board.cards_held_by(seat) == 0
  prove later.sight(seat).hand.is_empty()
  is_shown == was_held
}

// Goes to the next step or the previous one, if there is one.
pub fn Replay.go(edit self, direction: Direction) {
  to = if direction == :back { @at - 1 } else { @at + 1 }
  if 0 <= to < @steps.size { @at = to }
}

// Goes to the next step that has a remark or the previous one, if there is one.
pub fn Replay.seek_remark(edit self, direction: Direction) {
  if direction == :back {
    @at = @steps[..@at].find_last_where(step => step.remark is not none) else return
  } else {
    @at += 1 + (@steps[@at + 1..].find_where(step => step.remark is not none) else return)
  }
}
