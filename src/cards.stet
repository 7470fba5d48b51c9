// The deck of 32 cards, and the four seats at the table.

pub const seat_count = 4
pub const hand_size = 8

// The colors alternate, so that a sorted hand is easy to read.
pub table Suit | symbol: Str | plural: Str | is_red: Bool {
  spades       | "♠"         | "Spades"    | false
  hearts       | "♥"         | "Hearts"    | true
  clubs        | "♣"         | "Clubs"     | false
  diamonds     | "♦"         | "Diamonds"  | true
}

// From lowest to highest.
pub table Rank | symbol: Str | plural: Str {
  seven        | "7"         | "Sevens"
  eight        | "8"         | "Eights"
  nine         | "9"         | "Nines"
  ten          | "10"        | "Tens"
  jack         | "J"         | "Jacks"
  queen        | "Q"         | "Queens"
  king         | "K"         | "Kings"
  ace          | "A"         | "Aces"
}

pub data Card { suit: Suit, rank: Rank }

pub fn Card.label(self) -> Text { "{@rank.symbol}{@suit.symbol}" }

// There are no trumps, so a card only beats lower cards of its own suit.
pub fn Card.beats(self, other: Card) -> Bool {
  @suit == other.suit and Int(@rank) > Int(other.rank)
}

// Every card, by suit and then by rank.
pub const deck: List<Card> = Suit.all.flat_map(suit => Rank.all.map(rank => Card { suit, rank }))

pub proof fn deck_has_each_card_once() {
  claim deck.size == seat_count * hand_size
  claim every card: Card { deck.count_of(card) == 1 }
}

// In the order of play, which is clockwise.
pub type Seat = south | west | north | east

pub fn Seat.next(self) -> Seat {
  match self {
    :south => :west
    :west => :north
    :north => :east
    :east => :south
  }
}

// Returns a value for each seat, by `Int(seat)`.
pub fn per_seat<T>(value: fn(Seat) -> T) -> [T; seat_count] {
  [value(:south), value(:west), value(:north), value(:east)]
}

expect per_seat(seat => Int(seat)) == [0, 1, 2, 3]
expect Card { suit: :hearts, rank: :ten }.label() == "10♥"
expect Rank.all.map(rank => rank.symbol).join(" ") == "7 8 9 10 J Q K A"
