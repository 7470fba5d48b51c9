// One hand in progress, with the cards that each player holds. The hands are private to this
// module, which gives a player only a Sight.
import random { Rng }
import ./board { Board, Play, all_plays, is_on_menu }
import ./cards { Card, Seat, deck, hand_size, seat_count }
import ./rules { Rewrite }

// What each seat holds, by `Int(seat)`.
pub type Hands = [List<Card>; seat_count]

pub type Deal { hands: Hands, pub readonly board: Board }

// All that one player knows.
pub data Sight { seat: Seat, hand: List<Card>, board: Board }

pub type Move = play(Card) | rewrite(Rewrite)

// Sets up a hand, real or imagined, at the point that `board` has reached.
pub fn Deal.new(take hands: Hands, take board: Board) -> Deal { Deal { hands, board } }

pub fn Deal.shuffled(first_leader: Seat, edit rng: Rng) -> Deal {
  var owners = Seat.all.flat_map(seat => List.filled(hand_size, seat))
  rng.shuffle(edit owners)

  // Going through the deck in order leaves each hand sorted.
  var hands: Hands = [[], [], [], []]
  for at, card in deck { hands[Int(owners[at])].push(card) }
  Deal.new(hands, Board.new(first_leader))
}

pub fn Deal.sight(self, seat: Seat) -> Sight {
  claim result.seat == seat and result.hand == @hands[Int(seat)] and result.board == @board

  Sight { seat, hand: @hands[Int(seat)], board: @board }
}

// Says whether `card` may be played from `hand` to the current trick.
pub fn is_playable(card: Card, hand: [Card], board: Board) -> Bool {
  if not hand.has(card) { return false }
  led = board.led_suit() else return true
  card.suit == led or not hand.any(other => other.suit == led)
}

// A card has to be played in turn, from the hand, and follow suit if it can. Only a trick's winner
// may rewrite.
pub spec fn is_legal(move: Move, seat: Seat, hand: [Card], board: Board) -> Bool {
  match move {
    :play(card) => board.turn() == :play(seat)
      and hand.has(card)
      and if board.current.first() is some(lead) and card.suit != lead.card.suit {
        every other in hand { other.suit != lead.card.suit }
      }
    :rewrite(rewrite) => board.turn() == :rewrite(seat) and is_on_menu(board, rewrite)
  }
}

// Returns the moves that this player may make now, which is none unless it's their turn.
fn legal_moves(seat: Seat, hand: [Card], board: Board) -> List<Move> {
  claim every move: Move { result.has(move) == is_legal(move, seat, hand, board) }

  match board.turn() {
    :play(player) if player == seat =>
      hand.filter(card => is_playable(card, hand, board)).map(card => Move.play(card))
    :rewrite(winner) if winner == seat => board.rewrites().map(rewrite => Move.rewrite(rewrite))
    else => []
  }
}

pub fn Sight.moves(self) -> List<Move> {
  claim every move: Move { result.has(move) == is_legal(move, @seat, @hand, @board) }

  legal_moves(@seat, @hand, @board)
}

// This saves copying the board into a Sight at each step of a playout.
pub fn Deal.moves(self, seat: Seat) -> List<Move> { legal_moves(seat, @hands[Int(seat)], @board) }

// Makes the move if it's legal, and returns whether it was.
pub fn Deal.apply(edit self, seat: Seat, move: Move) -> Bool {
  claim result == is_legal(move, seat, (old @hands)[Int(seat)], old @board)
  claim if not result { identical(self, old self) }
  claim if move is :play(_) { @board.rules == (old @board).rules }
  claim if result and move is :play(card) {
    all_plays(@board) == all_plays(old @board) + [Play { seat, card }]
  }

  claim if result and move is :rewrite(rewrite) {
    @board.rules == rewrite.applied_to((old @board).rules)
      and @board.tricks == (old @board).tricks
      and @hands == old @hands
  }

  match (move, @board.turn()) {
    (:play(card), :play(player)) if player == seat => {
      edit hand = @hands[Int(seat)]
      if not is_playable(card, hand, @board) { return false }
      hand.retain(other => other != card)
      @board.add_play(Play { seat, card })
    }
    (:rewrite(rewrite), :rewrite(winner)) if winner == seat and @board.allows(rewrite) =>
      @board.rewrite(seat, rewrite)
    else => return false
  }

  true
}

// Returns the deal as `apply` would leave it, for claims to use.
pub fn Deal.after(self, seat: Seat, move: Move) -> Deal {
  var next = copy self
  _ = next.apply(seat, move)
  next
}
