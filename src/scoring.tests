import ./helpers { MoveCount, card, play, random_deal, sample_deal }
import ./rules { Rule }

test "an early prize turns to poison" {
  var deal = sample_deal()
  play(edit deal, "9♥ A♠ J♥ 10♥")
  expect scores(deal.board) == [0, 0, 11, 0]
  expect deal.apply(:north, :rewrite(Rewrite { slot: 2, rule: Rule { rank: :jack, value: 4 } }))
  play(edit deal, "10♣ A♣ 7♣ 8♣")
  expect scores(deal.board) == [0, 0, 13, -4]

  poison = Rewrite { slot: 0, rule: Rule { suit: :hearts, value: -3 } }
  expect preview(deal.board, poison) == [0, 0, -18, 0]
  expect deal.apply(:east, :rewrite(poison))
  expect scores(deal.board) == [0, 0, -5, -4]
}

test "the tally shows what each rule gives each card" {
  var deal = sample_deal()
  play(edit deal, "9♥ Q♠ J♥ 10♥")
  expect tally(deal.board, :south).is_empty()
  expect tally(deal.board, :north) == [
    TallyLine { trick_number: 1, card: card("9♥"), points: [3, 0, 0, 0], total: 3 },
    TallyLine { trick_number: 1, card: card("Q♠"), points: [0, 0, 0, -10], total: -10 },
    TallyLine { trick_number: 1, card: card("J♥"), points: [3, 0, 2, 0], total: 5 },
    TallyLine { trick_number: 1, card: card("10♥"), points: [3, 0, 0, 0], total: 3 },
  ]
}

test "the tally lists just the cards a player took" (seed: u32, moves: MoveCount, seat: Seat) {
  board = random_deal(seed, moves).board
  won = board.tricks.filter(trick => trick.winner == seat)
  expect tally(board, seat).map(line => line.card)
    == won.flat_map(trick => trick.plays.map(made => made.card))
}

expect lead(:south, [10, 0, -5, 0]) == 10
expect lead(:south, added([9, 2, 0, 0], [12, 54, 0, 0])) == -35
expect lead(:north, added([-1, -2, -9, -3], [0, 0, 0, 5])) == -11
