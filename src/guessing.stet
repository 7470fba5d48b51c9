// Imagines the hands that a player can't see.
//
// Shuffling until the cards happen to fit could take thousands of tries late in a hand, and
// mending a bad shuffle would favor some deals. So this counts the deals that fit what's been seen,
// numbers them, and draws a number. Each is equally likely, and no draw is wasted.
import random { Rng }
import ./board { Board, has_failed_to_follow, played_cards, unplayed_cards_are_held }
import ./cards { Card, Seat, deck, deck_has_each_card_once, hand_size, per_seat, seat_count }
import ./deal { Deal, Hands, Sight, is_whole_deal, times_held }

// How many more cards each seat has to be dealt, by `Int(seat)`.
type Needs = [Int; seat_count]

// Every deal that fits one player's Sight.
pub type Possibilities {
  pub readonly sight: Sight,
  unseen: List<Card>,
  // The ways to finish a deal from each point. The unseen cards are dealt from the last to the
  // first, so the needs alone say which are left.
  counts: Map<Needs, Int>,
}
  claim every card in @unseen {
    not @sight.hand.has(card) and not @sight.board.was_played(card)
  }

  // The unseen cards are all the rest, and are just enough to fill the other hands.
  claim every card: Card {
    @unseen.count_of(card) + @sight.hand.count_of(card) + played_cards(@sight.board).count_of(card)
      == 1
  }
  claim @unseen.size + @sight.hand.size + played_cards(@sight.board).size == seat_count * hand_size

pub fn Possibilities.new(sight: Sight) -> Possibilities {
  claim result.sight == sight

  unseen = deck.filter(card => not sight.hand.has(card) and not sight.board.was_played(card))

  // The unseen cards, the hand and the played cards make up the deck, so their sizes add up too.
  proof deck_has_each_card_once()
  prove every card: Card {
    unseen.count_of(card) + sight.hand.count_of(card) + played_cards(sight.board).count_of(card)
      == 1
  }

  prove is_permutation(unseen + sight.hand + played_cards(sight.board), deck)
  var counts = Map<Needs, Int>()
  _ = count_deals(sight.board, unseen, starting_needs(sight), edit counts)
  Possibilities { sight, unseen, counts }
}

fn starting_needs(sight: Sight) -> Needs {
  claim every seat: Seat {
    result[Int(seat)] == if seat == sight.seat { 0 } else { sight.board.cards_held_by(seat) }
  }

  claim result.sum() + sight.hand.size + played_cards(sight.board).size == seat_count * hand_size

  proof unplayed_cards_are_held(sight.board)
  per_seat(seat => if seat == sight.seat { 0 } else { sight.board.cards_held_by(seat) })
}

// Returns the needs that are left once `seat` has this card, or none if they can't have it.
fn after_giving(card: Card, seat: Seat, needs: Needs, board: Board) -> Needs? {
  if needs[Int(seat)] == 0 or board.shows_void(seat, card.suit) { return none }
  var rest = needs
  rest[Int(seat)] -= 1
  rest
}

fn count_deals(board: Board, unseen: [Card], needs: Needs, edit counts: Map<Needs, Int>) -> Int {
  if counts.get(needs) is some(known) { return known }

  var count = 0
  if unseen.last() is some(card) {
    for seat in Seat.all {
      rest = after_giving(card, seat, needs, board) else continue
      count += count_deals(board, unseen[..unseen.size - 1], rest, edit counts)
    }
  } else {
    count = 1
  }

  counts[needs] = count
  count
}

fn Possibilities.count_from(self, needs: Needs) -> Int {
  @counts.get(needs) else panic("every point of a deal has been counted")
}

// This is at least 1, since the real deal fits.
pub fn Possibilities.count(self) -> Int { @count_from(starting_needs(@sight)) }

// Says whether `seat` could hold these cards, for all that the player with this Sight knows.
pub spec fn fits(sight: Sight, seat: Seat, hand: [Card]) -> Bool {
  if seat == sight.seat { return hand == sight.hand }
  every card in hand {
    not has_failed_to_follow(sight.board, seat, card.suit)
      and not sight.hand.has(card)
      and not sight.board.was_played(card)
  }
}

// Returns the deal that has this number.
fn Possibilities.hands(self, number: Int) -> Hands {
  require 0 <= number < @count()
  claim every seat: Seat { fits(@sight, seat, result[Int(seat)]) }
  claim is_whole_deal(result, @sight.board)

  var hands: Hands = [[], [], [], []]
  hands[Int(@sight.seat)] = @sight.hand
  var rest = Remainder { needs: starting_needs(@sight), number }
  for at, card in reverse @unseen {
    // The hands fit at each step, since `deal_card` never picks a seat that can't hold the card.
    invariant every seat: Seat { fits(@sight, seat, hands[Int(seat)]) }
    invariant rest.needs.sum() == at and every seat: Seat {
      rest.needs[Int(seat)] >= 0
        and hands[Int(seat)].size + rest.needs[Int(seat)] == @sight.board.cards_held_by(seat)
    }

    invariant every other: Card {
      times_held(hands, other) == @sight.hand.count_of(other) + @unseen[at..].count_of(other)
    }

    holder = @deal_card(card, edit rest)
    hands[Int(holder)].push(card)
  }

  hands
}

// One of the ways to finish a deal.
type Remainder { needs: Needs, number: Int }

// Returns who gets the next card. The deals in which the first seat gets it are numbered first,
// and so on.
fn Possibilities.deal_card(self, card: Card, edit rest: Remainder) -> Seat {
  require rest.needs[Int(@sight.seat)] == 0
  claim result != @sight.seat and rest.needs[Int(@sight.seat)] == 0
  claim not has_failed_to_follow(@sight.board, result, card.suit)
  claim (old rest.needs)[Int(result)] != 0 and every seat: Seat {
    rest.needs[Int(seat)] == (old rest.needs)[Int(seat)] - Int(seat == result)
  }

  for seat in Seat.all {
    needs = after_giving(card, seat, rest.needs, @sight.board) else continue
    count = @count_from(needs)
    if rest.number < count {
      rest.needs = needs
      return seat
    }

    rest.number -= count
  }

  panic("a deal's number is below the count of deals")
}

// Like any Deal, the result has each card in just one place, and hands of the right size.
pub fn Possibilities.imagine(self, edit rng: Rng) -> Deal {
  claim result.board == @sight.board
  claim every seat: Seat { fits(@sight, seat, result.sight(seat).hand) }

  Deal.new(@hands(rng.below(@count())), @sight.board)
}
