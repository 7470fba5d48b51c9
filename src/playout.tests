import ./board { Play }
import ./helpers { cards_of }
import ./rules { Rule }

test "the winner of three diamonds and a club makes diamonds pay" (seed: u64) {
  var board = Board.new(:south), rng = random.new(seed)
  for at, card in cards_of("Q♦ 9♦ 7♦ 8♣") { board.add_play(Play { seat: Seat.all[at], card }) }
  moves = board.rewrites().map(rewrite => Move.rewrite(rewrite))
  diamonds_pay = Rewrite { slot: 0, rule: Rule { suit: :diamonds, value: 3 } }
  expect rule_of_thumb(moves, :south, board, edit rng) == :rewrite(diamonds_pay)
  expect preview(board, diamonds_pay) == [9, 0, 0, 0]
}
