import ./cards { Suit }
import ./helpers { MoveCount, card, play, random_deal, sample_deal }

test "before a card is played, any split of the other 24 is possible" {
  expect Possibilities(sample_deal().sight(:south)).count() == 9_465_511_770  // 24! / (8! 8! 8!)
}

test "a player who has just failed to follow hearts is never given one" (seed: u32) {
  var deal = sample_deal(), rng = random.new(seed)
  play(edit deal, "9♥ A♠")
  imagined = Possibilities(deal.sight(:north)).imagine(edit rng)
  expect not imagined.sight(:west).hand.any(held => held.suit == :hearts)
}

test "a card that two players could hold goes to each about as often" {
  var deal = sample_deal(), rng = random.new(1), south_count = 0
  play(edit deal, "9♥ A♠ J♥ 10♥")
  possible = Possibilities(deal.sight(:north))
  for _ in 0..1000 {
    if possible.imagine(edit rng).sight(:south).hand.has(card("A♥")) { south_count += 1 }
  }

  expect 450 <= south_count <= 550
}

test "before a card is played, each hidden card goes to each other player about as often" {
  var rng = random.new(1), counts = Map<(Seat, Card), Int>()
  possible = Possibilities(sample_deal().sight(:south))
  for _ in 0..1500 {
    imagined = possible.imagine(edit rng)
    for seat in [Seat.west, :north, :east] {
      for held in imagined.sight(seat).hand { counts.increment((seat, held)) }
    }
  }

  // Each count should be 500, with a standard deviation of 18.
  expect counts.size == 3 * 24 and counts.all((_, count) => 420 <= count <= 580)
}

// Says whether the cards on the board could have been played from these hands. It gives them back
// and plays them again, so it doesn't rely on the code that finds voids.
fn could_replay(hands: Hands, board: Board) -> Bool {
  var held = copy hands
  for plays in reverse board.tricks.map(trick => copy trick.plays[..]) + [board.current] {
    for made in plays {
      led = plays[0].card.suit
      edit hand = held[Int(made.seat)]
      if made.card.suit != led and hand.any(other => other.suit == led) { return false }
      hand.push(made.card)
    }
  }

  held.all(hand => hand.size == 8) and deck.all(wanted => held.any(hand => hand.has(wanted)))
}

test "an imagined deal could have led to this board" (seed: u32, moves: MoveCount, seat: Seat) {
  var rng = random.new(seed)
  sight = random_deal(seed, moves).sight(seat)
  imagined = Possibilities(sight).imagine(edit rng)
  expect imagined.sight(seat) == sight
  expect could_replay(per_seat(other => imagined.sight(other).hand), sight.board)
}

// At most six cards are hidden by now, so it's quick to try every way of dealing them.
type LateMoveCount = MoveCount where it >= 29

test "every deal that fits has just one number" (seed: u32, moves: LateMoveCount, seat: Seat) {
  deal = random_deal(seed, moves)
  sight = deal.sight(seat)
  others = Seat.all.filter(other => other != seat)
  hidden = deck.filter(wanted => others.any(other => deal.sight(other).hand.has(wanted)))
  possible = Possibilities(sight)
  numbered = List.filled_by(possible.count(), number => possible.hands(number))

  var fitting = 0
  for split in 0..3.pow(hidden.size) {
    var hands: Hands = [[], [], [], []]
    hands[Int(seat)] = sight.hand
    for at, next in reverse hidden { hands[Int(others[split / 3.pow(at) % 3])].push(next) }
    if could_replay(hands, sight.board) {
      expect numbered.has(hands)
      fitting += 1
    }
  }

  expect fitting == numbered.size
}

fn binomial(n: Int, k: Int) -> Int {
  var ways = 1
  for step in 0..k { ways = ways * (n - step) / (step + 1) }
  ways
}

// Counts the deals that fit in another way, by sharing out a suit at a time among three hands that
// have this much room.
fn ways_to_share(sight: Sight, suits: [Suit], room: [Int; 3]) -> Int {
  suit = suits.first() else return Int(room == [0; 3])
  others = Seat.all.filter(seat => seat != sight.seat)
  hidden = deck.count(wanted => {
    wanted.suit == suit and not sight.hand.has(wanted) and not sight.board.was_played(wanted)
  })

  limits =
    List.filled_by(3, at => if sight.board.shows_void(others[at], suit) { 0 } else { room[at] })
  var ways = 0
  for first in 0..=min(hidden, limits[0]) {
    for second in 0..=min(hidden - first, limits[1]) {
      third = hidden - first - second
      if third > limits[2] { continue }
      rest = [room[0] - first, room[1] - second, room[2] - third]
      splits = binomial(hidden, first) * binomial(hidden - first, second)
      ways += splits * ways_to_share(sight, suits[1..], rest)
    }
  }

  ways
}

test "no deal that fits is left out, at any point in a hand" (
  seed: u32,
  moves: MoveCount,
  seat: Seat,
) {
  deal = random_deal(seed, moves)
  [a, b, c] = Seat.all.filter(other => other != seat).map(other => deal.sight(other).hand.size)
    else panic("there are three others")
  sight = deal.sight(seat)
  expect Possibilities(sight).count() == ways_to_share(sight, Suit.all, [a, b, c])
}

test "late in a hand, every deal that fits is drawn about as often" {
  var rng = random.new(1), counts = Map<List<List<Card>>, Int>()
  possible = Possibilities(random_deal(each(1, 2, 3), 30).sight(:south))
  for _ in 0..100 * possible.count() {
    imagined = possible.imagine(edit rng)
    counts.increment(Seat.all.map(seat => imagined.sight(seat).hand))
  }

  // Each count should be 100, with a standard deviation of at most 10.
  expect counts.size > 1 and counts.size == possible.count()
  expect counts.all((_, count) => 60 <= count <= 140)
}
