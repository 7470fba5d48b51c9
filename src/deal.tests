import random
import ./helpers { MoveCount, card, moves_per_hand, play, random_deal, sample_deal }
import ./rules { Rule, opening_rules }

const poison_hearts = Rewrite { slot: 0, rule: Rule { suit: :hearts, value: -3 } }

test "the highest card of the suit led wins, and an ace of another suit doesn't" {
  var deal = sample_deal()
  play(edit deal, "9♥ A♠ J♥ 10♥")
  expect deal.board.turn() == :rewrite(:north)
}

test "a card has to be your own, in turn, and of the suit led if you have one" {
  var deal = sample_deal()
  expect not deal.apply(:west, :play(card("8♠")))
  expect not deal.apply(:south, :play(card("8♠")))
  play(edit deal, "7♠")
  expect not deal.apply(:west, :play(card("A♦")))
  expect deal.apply(:west, :play(card("8♠")))
}

test "only the winner rewrites, just once, and then leads" {
  var deal = sample_deal()
  expect not deal.apply(:south, :rewrite(poison_hearts))
  play(edit deal, "9♥ A♠ J♥ 10♥")
  expect not deal.apply(:north, :play(card("7♥")))
  expect not deal.apply(:south, :rewrite(poison_hearts))
  expect deal.apply(:north, :rewrite(poison_hearts))
  expect deal.board.rules[0] == poison_hearts.rule and deal.board.turn() == :play(:north)
}

test "a rewrite can't change nothing, two things, or the kind of rule" {
  var deal = sample_deal()
  play(edit deal, "9♥ A♠ J♥ 10♥")
  rule = each(
    opening_rules[0],
    Rule { suit: :clubs, value: -3 },
    Rule { suit: :hearts, value: 10 },
    Rule { value: 3 },
  )
  expect not deal.apply(:north, :rewrite(Rewrite { slot: 0, rule }))
}

test "a rule is wet for one trick" {
  restore_hearts = Rewrite { slot: 0, rule: opening_rules[0] }
  var deal = sample_deal()
  play(edit deal, "9♥ A♠ J♥ 10♥")
  expect deal.apply(:north, :rewrite(poison_hearts))
  play(edit deal, "10♣ A♣ 7♣ 8♣")
  expect not deal.apply(:east, :rewrite(restore_hearts))
  expect deal.apply(:east, :rewrite(Rewrite { slot: 1, rule: Rule { suit: :clubs, value: 3 } }))
  play(edit deal, "Q♦ 7♦ A♦ 10♦")
  expect deal.apply(:west, :rewrite(restore_hearts))
}

test "each player is dealt eight cards, in order" (seed: u32) {
  for hand in random_deal(seed, 0).hands {
    expect hand.size == 8 and hand == deck.filter(held => hand.has(held))
  }
}

test "each card is dealt to each player about as often" {
  var rng = random.new(1), counts = Map<(Seat, Card), Int>()
  for _ in 0..2000 {
    deal = Deal.shuffled(:south, edit rng)
    for seat in Seat.all {
      for held in deal.sight(seat).hand { counts.increment((seat, held)) }
    }
  }

  // Each count should be 500, with a standard deviation of 19.
  expect counts.size == 4 * 32 and counts.all((_, count) => 420 <= count <= 580)
}

test "no card is ever lost or doubled" (seed: u32, move_count: MoveCount) {
  deal = random_deal(seed, move_count)
  plays = deal.board.tricks.flat_map(trick => copy trick.plays[..]) + deal.board.current
  found = deal.hands.flat_map(hand => hand) + plays.map(made => made.card)
  expect found.size == 32 and deck.all(wanted => found.has(wanted))
}

test "each player plays just the cards that they were dealt" (seed: u32) {
  dealt = random_deal(seed, 0)
  plays = random_deal(seed, moves_per_hand).board.tricks.flat_map(trick => copy trick.plays[..])
  for seat in Seat.all {
    expect deck.filter(held => plays.has(Play { seat, card: held })) == dealt.sight(seat).hand
  }
}

test "the moves on offer are the ones accepted" (seed: u32, move_count: MoveCount, seat: Seat) {
  deal = random_deal(seed, move_count)
  candidates = deck.map(held => Move.play(held)) + [0, 1, 2, 3].flat_map(slot => {
    deal.board.rules[slot].alternatives().map(rule => Move.rewrite(Rewrite { slot, rule }))
  })

  accepted = candidates.filter(move => {
    var trial = copy deal
    trial.apply(seat, move)
  })

  expect deal.sight(seat).moves() == accepted
}

test "a hand ends after eight tricks and eight rewrites" (seed: u32) {
  board = random_deal(seed, moves_per_hand).board
  expect board.turn() == :over and board.tricks.size == 8 and board.amendments.size == 8
}
