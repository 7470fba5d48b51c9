// Sets up hands for the other tests, which write cards as they're shown, as in "10♥ Q♠".
// It also keeps score without the game's own code.
import random { Rng }
import ./board { Board }
import ./cards { Card, Seat, deck }
import ./deal { Deal }
import ./rules { Rule, Rules }

pub fn card(label: Str) -> Card {
  deck.first_where(candidate => candidate.label() == label) else panic("{label} isn't a card")
}

pub fn cards_of(labels: Str) -> List<Card> { labels.words().map(label => card(label)) }

// South leads. West has no hearts, and East has no spades.
pub fn sample_deal() -> Deal {
  hands = [
    cards_of("7♠ K♠ 9♥ Q♥ A♥ 7♣ 7♦ 8♦"),
    cards_of("8♠ 9♠ Q♠ A♠ 8♣ 9♣ 9♦ A♦"),
    cards_of("10♠ J♠ 7♥ J♥ 10♣ J♣ 10♦ J♦"),
    cards_of("8♥ 10♥ K♥ Q♣ K♣ A♣ Q♦ K♦"),
  ]
  Deal.new(hands, Board.new(:south))
}

pub fn mover(deal: Deal) -> Seat? {
  match deal.board.turn() {
    :play(seat) | :rewrite(seat) => seat
    :over => none
  }
}

// Plays each card for the player whose turn it is.
pub fn play(edit deal: Deal, labels: Str) {
  for next in cards_of(labels) {
    seat = mover(deal) else panic("the hand is over")
    if not deal.apply(seat, :play(next)) { panic("{seat} can't play {next.label()}") }
  }
}

// Eight tricks, each of four cards and a rewrite.
pub const moves_per_hand = 40
pub type MoveCount = Int where 0 <= it <= moves_per_hand

pub fn move_at_random(edit deal: Deal, edit rng: Rng) {
  seat = mover(deal) else panic("the hand is over")
  move = rng.choice(deal.sight(seat).moves()) else panic("{seat} has no move")
  if not deal.apply(seat, move) { panic("{move} was refused") }
}

pub fn random_deal(seed: u32, move_count: MoveCount) -> Deal {
  var rng = random.new(seed)
  var deal = Deal.shuffled(Seat.all[seed % 4], edit rng)
  for _ in 0..move_count { move_at_random(edit deal, edit rng) }
  deal
}

// Returns what each player's captured cards are worth, without the code that keeps score.
pub fn counted_scores(board: Board, rules: Rules) -> List<Int> {
  var points = List.filled(4, 0)
  for trick in board.tricks {
    for play in trick.plays { points[Int(trick.winner)] += counted_worth(rules, play.card) }
  }

  points
}

pub fn counted_worth(rules: Rules, card: Card) -> Int {
  rules.sum(rule => {
    is_covered = (rule.suit else card.suit) == card.suit and (rule.rank else card.rank) == card.rank
    if is_covered { Int(rule.value) } else { 0 }
  })
}

pub fn with_rule(rules: Rules, slot: Int, rule: Rule) -> Rules {
  var changed = rules
  changed[slot] = rule
  changed
}
