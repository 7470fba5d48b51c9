// Sets up hands for the other tests, which write cards as they're shown, as in "10♥ Q♠".
import random { Rng }
import ./board { Board }
import ./cards { Card, Seat, deck }
import ./deal { Deal }

pub fn card(label: Str) -> Card {
  deck.first_where(candidate => candidate.label() == label) else panic("{label} isn't a card")
}

pub fn cards_of(labels: Str) -> List<Card> { labels.words().map(label => card(label)) }

// South leads. West has no hearts, and East has no spades.
pub fn sample_deal() -> Deal {
  hands = [
    cards_of("7♠ K♠ 9♥ Q♥ A♥ 7♣ 7♦ 8♦"),
    cards_of("8♠ 9♠ Q♠ A♠ 8♣ 9♣ 9♦ A♦"),
    cards_of("10♠ J♠ 7♥ J♥ 10♣ J♣ 10♦ J♦"),
    cards_of("8♥ 10♥ K♥ Q♣ K♣ A♣ Q♦ K♦"),
  ]
  Deal.new(hands, Board.new(:south))
}

pub fn mover(deal: Deal) -> Seat? {
  match deal.board.turn() {
    :play(seat) | :rewrite(seat) => seat
    :over => none
  }
}

// Plays each card for the player whose turn it is.
pub fn play(edit deal: Deal, labels: Str) {
  for next in cards_of(labels) {
    seat = mover(deal) else panic("the hand is over")
    if not deal.apply(seat, :play(next)) { panic("{seat} can't play {next.label()}") }
  }
}

// Eight tricks, each of four cards and a rewrite.
pub const moves_per_hand = 40
pub type MoveCount = Int where 0 <= it <= moves_per_hand

pub fn move_at_random(edit deal: Deal, edit rng: Rng) {
  seat = mover(deal) else panic("the hand is over")
  move = rng.choice(deal.sight(seat).moves()) else panic("{seat} has no move")
  if not deal.apply(seat, move) { panic("{move} was refused") }
}

pub fn random_deal(seed: u32, move_count: MoveCount) -> Deal {
  var rng = random.new(seed)
  var deal = Deal.shuffled(Seat.all[seed % 4], edit rng)
  for _ in 0..move_count { move_at_random(edit deal, edit rng) }
  deal
}
