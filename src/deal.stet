// One hand in progress, with the cards that each player holds. The hands are private to this
// module, which gives a player only a Sight.
import random { Rng }
import ./board {
  Board, Play, all_plays, has_failed_to_follow, is_on_menu, moves_left, played_cards,
  some_rewrite_is_on_menu,
}
import ./cards { Card, Seat, deck, deck_has_each_card_once, hand_size, seat_count }
import ./rules { Rewrite }

// What each seat holds, by `Int(seat)`.
pub type Hands = [List<Card>; seat_count]

pub type Deal { hands: Hands, pub readonly board: Board }
  claim is_whole_deal(@hands, @board)

// All that one player knows.
pub type Sight { pub readonly seat: Seat, pub readonly hand: List<Card>, pub readonly board: Board }
  claim could_hold(@seat, @hand, @board)
  claim every card: Card {
    @hand.count_of(card) + played_cards(@board).count_of(card) <= 1
  }

// Says whether each card is in just one place, and each hand squares with what's been played.
pub spec fn is_whole_deal(hands: Hands, board: Board) -> Bool {
  every card: Card {
    times_held(hands, card) + played_cards(board).count_of(card) == 1
  } and every seat: Seat { could_hold(seat, hands[Int(seat)], board) }
}

pub spec fn times_held(hands: Hands, card: Card) -> Int {
  hands[0].count_of(card)
    + hands[1].count_of(card)
    + hands[2].count_of(card)
    + hands[3].count_of(card)
}

// Says whether the hand is the right size, and has no suit that its player has failed to follow.
pub spec fn could_hold(seat: Seat, hand: [Card], board: Board) -> Bool {
  hand.size == board.cards_held_by(seat)
    and every card in hand { not has_failed_to_follow(board, seat, card.suit) }
}

pub type Move = play(Card) | rewrite(Rewrite)

// Sets up a hand, real or imagined, at the point that `board` has reached.
pub fn Deal.new(take hands: Hands, take board: Board) -> Deal {
  proved require is_whole_deal(hands, board)

  Deal { hands, board }
}

pub fn Deal.shuffled(first_leader: Seat, edit rng: Rng) -> Deal {
  var owners = Seat.all.flat_map(seat => List.filled(hand_size, seat))
  prove every seat: Seat { owners.count_of(seat) == hand_size }
  prove owners.size == seat_count * hand_size
  rng.shuffle(edit owners)
  prove every seat: Seat { owners.count_of(seat) == hand_size }

  // Going through the deck in order leaves each hand sorted.
  var hands: Hands = [[], [], [], []]
  for at, card in deck {
    invariant every seat: Seat { hands[Int(seat)].size == owners[..at].count_of(seat) }
    invariant every other: Card { times_held(hands, other) == deck[..at].count_of(other) }

    hands[Int(owners[at])].push(card)
  }

  proof deck_has_each_card_once()
  Deal.new(hands, Board.new(first_leader))
}

pub fn Deal.sight(self, seat: Seat) -> Sight {
  claim result.seat == seat and result.hand == @hands[Int(seat)] and result.board == @board

  Sight { seat, hand: @hands[Int(seat)], board: @board }
}

// Says whether `card` may be played from `hand` to the current trick.
pub fn is_playable(card: Card, hand: [Card], board: Board) -> Bool {
  if not hand.has(card) { return false }
  led = board.led_suit() else return true
  card.suit == led or not hand.any(other => other.suit == led)
}

// A card has to be played in turn, from the hand, and follow suit if it can. Only a trick's winner
// may rewrite.
pub spec fn is_legal(move: Move, seat: Seat, hand: [Card], board: Board) -> Bool {
  match move {
    :play(card) => board.turn() == :play(seat)
      and hand.has(card)
      and if board.current.first() is some(lead) and card.suit != lead.card.suit {
        every other in hand { other.suit != lead.card.suit }
      }
    :rewrite(rewrite) => board.turn() == :rewrite(seat) and is_on_menu(board, rewrite)
  }
}

// Returns the moves that this player may make now, which is none unless it's their turn.
fn legal_moves(seat: Seat, hand: [Card], board: Board) -> List<Move> {
  claim every move: Move { result.has(move) == is_legal(move, seat, hand, board) }

  match board.turn() {
    :play(player) if player == seat =>
      hand.filter(card => is_playable(card, hand, board)).map(card => Move.play(card))
    :rewrite(winner) if winner == seat => board.rewrites().map(rewrite => Move.rewrite(rewrite))
    else => []
  }
}

pub fn Sight.moves(self) -> List<Move> {
  claim every move: Move { result.has(move) == is_legal(move, @seat, @hand, @board) }

  // A player is never left without a move.
  claim if @board.turn() is :play(seat) | :rewrite(seat) and seat == @seat { not result.is_empty() }

  proof some_rewrite_is_on_menu(@board)
  legal_moves(@seat, @hand, @board)
}

// This saves copying the board into a Sight at each step of a playout.
pub fn Deal.moves(self, seat: Seat) -> List<Move> { legal_moves(seat, @hands[Int(seat)], @board) }

// Makes the move if it's legal, and returns whether it was.
pub fn Deal.apply(edit self, seat: Seat, move: Move) -> Bool {
  claim result == is_legal(move, seat, (old @hands)[Int(seat)], old @board)
  claim if not result { identical(self, old self) }
  claim if result { moves_left(@board) == moves_left(old @board) - 1 }
  claim if move is :play(_) { @board.rules == (old @board).rules }
  claim if result and move is :play(card) {
    all_plays(@board) == all_plays(old @board) + [Play { seat, card }]
  }

  // A player keeps every card that they were dealt until they play it.
  claim if result and move is :play(card) {
    every holder: Seat {
      @hands[Int(holder)]
        == if holder == seat {
          (old @hands)[Int(seat)].filter(other => other != card)
        } else {
          (old @hands)[Int(holder)]
        }
    }
  }

  claim if result and move is :rewrite(rewrite) {
    @board.rules == rewrite.applied_to((old @board).rules)
      and @board.tricks == (old @board).tricks
      and @hands == old @hands
  }

  match (move, @board.turn()) {
    (:play(card), :play(player)) if player == seat => {
      edit hand = @hands[Int(seat)]
      if not is_playable(card, hand, @board) { return false }
      spec held = hand
      hand.retain(other => other != card)
      prove hand.size == held.size - 1 by { removing_every_copy(held, card) }
      @board.add_play(Play { seat, card })
      prove could_hold(seat, @hands[Int(seat)], @board)
    }
    (:rewrite(rewrite), :rewrite(winner)) if winner == seat and @board.allows(rewrite) =>
      @board.rewrite(seat, rewrite)
    else => return false
  }

  true
}

proof fn removing_every_copy(hand: [Card], card: Card) {
  claim hand.filter(other => other != card).size == hand.size - hand.count_of(card)
}

// Returns the deal as `apply` would leave it, for claims to use.
pub fn Deal.after(self, seat: Seat, move: Move) -> Deal {
  var next = copy self
  _ = next.apply(seat, move)
  next
}
