import ./cards { Card }
import ./guessing { Possibilities }
import ./helpers { MoveCount, card, counted_scores, moves_per_hand, random_deal, with_rule }
import ./replay { Replay, latest_move }
import ./rules { opening_rules }

fn make_next_move(edit game: Game) {
  if game.your_sight().moves().first() is some(move) {
    expect game.make_your_move(move)
  } else {
    game.move_opponent(1)
  }
}

fn finish_hand(edit game: Game) {
  while game.board().turn() != :over { make_next_move(edit game) }
}

test "a game is four hands, each with a new leader and the opening rules, and they add up" {
  var game = Game.new(each(1, 2, 3)), expected = [0; 4]
  for leader in Seat.all {
    if leader != you { game.deal_next_hand() }
    expect game.board().turn() == :play(leader) and game.board().rules == opening_rules
    expect not game.is_over()
    finish_hand(edit game)
    for at, score in scores(game.board()) { expected[at] += score }
    expect game.totals() == expected
  }

  expect game.is_over()
}

test "a seed repeats its cards, and another seed doesn't" {
  expect Game.new(1).your_sight() == Game.new(1).your_sight()
  expect Game.new(1).your_sight() != Game.new(2).your_sight()
}

test "no player is dealt the same cards twice, in this game or the next two" {
  var game = Game.new(each(0, 1, 2, u64.max_value())), dealt = List<List<Card>>()
  for _ in 0..3 * hand_count {
    for seat in Seat.all {
      hand = game.deal.sight(seat).hand
      expect not dealt.has(hand)
      dealt.push(hand)
    }

    // Only the board matters to dealing again, so any finished hand will do.
    game.deal = random_deal(0, moves_per_hand)
    if game.is_over() { game.start_again() } else { game.deal_next_hand() }
  }
}

type HandNumber = Int where 1 <= it <= hand_count

// Returns a game that's partway through any of its hands.
fn random_game(seed: u32, hand: HandNumber, moves: MoveCount) -> Game {
  earlier_hands = List.filled_by(hand - 1, at => {
    scores(random_deal(seed +% u32(at + 1), moves_per_hand).board)
  })

  Game { ..Game.new(seed), deal: random_deal(seed, moves), earlier_hands }
}

test "neither the hidden cards nor the game's seed changes an opponent's move" (
  seed: u32,
  other_seed: u64,
  hand: HandNumber,
  moves: MoveCount,
) {
  var game = random_game(seed, hand, moves), rng = random.new(seed)
  seat = game.opponent_to_move() else return
  deal = Possibilities(game.deal.sight(seat)).imagine(edit rng)
  var swapped = Game { ..Game.new(other_seed), deal, earlier_hands: game.earlier_hands }
  game.move_opponent(10)
  swapped.move_opponent(10)
  expect game.board() == swapped.board()
}

test "neither the hidden cards nor the game's seed changes a hint" (
  seed: u32,
  other_seed: u64,
  hand: HandNumber,
  moves: MoveCount,
) {
  var game = random_game(seed, hand, moves), rng = random.new(seed)
  while game.opponent_to_move() is not none { game.move_opponent(1) }
  if game.board().turn() == :over { return }
  deal = Possibilities(game.your_sight()).imagine(edit rng)
  swapped = Game { ..Game.new(other_seed), deal, earlier_hands: game.earlier_hands }
  expect game.hint(10) == swapped.hint(10)
}

test "an opponent with the same cards answers the same lead alike, whichever seed dealt them" {
  var game = Game.new(7183), other = Game.new(7513)
  expect game.make_your_move(:play(card("8♣"))) and other.make_your_move(:play(card("8♣")))
  expect game.deal.sight(:west) == other.deal.sight(:west)
  game.move_opponent(search.full_effort)
  other.move_opponent(search.full_effort)
  expect game.board().current == other.board().current
}

// Returns how an opponent rates the end of a hand. It doesn't use the opponents' own code.
fn rating(temperament: Temperament, seat: Seat, ended: Game) -> Int {
  own = scores(ended.board())[Int(seat)]
  rival_totals = Seat.all.filter(rival => rival != seat).map(rival => ended.totals()[Int(rival)])
  best_rival = rival_totals.max() else panic("there are rivals")
  match temperament {
    :greedy => 6 * max(own, 0) + 3 * min(own, 0) - best_rival
    :cautious => 2 * max(own, 0) + 8 * min(own, 0) - best_rival
    :spiteful => 2 * own - 4 * best_rival
  }
}

// Returns 2 if this player has won the game alone, 1 if they share it, and otherwise 0.
fn prize(seat: Seat, ended: Game) -> Int {
  winners = leaders(ended.totals())
  if not ended.is_over() or not winners.has(seat) { 0 } else if winners.size > 1 { 1 } else { 2 }
}

// Nothing is left to guess by then, so the best move is known.
test "a hand's last rewrite wins the game if it can, and then suits the temperament and standings" {
  set_time_limit(120s)
  (seat, temperament) = each(
    (Seat.west, Temperament.greedy),
    (Seat.north, Temperament.cautious),
    (Seat.east, Temperament.spiteful),
  )

  var tried = 0, sacrifices = 0
  for seed in 0..2000 {
    // Few games come down to their last rewrite, so most of these are fourth hands.
    hand = if seed < 200 { 1 + seed % hand_count } else { hand_count }
    var game = random_game(u32(seed), hand, moves_per_hand - 1)
    if game.opponent_to_move() != seat { continue }
    ends = game.deal.moves(seat).map(move => Game { ..game, deal: game.deal.after(seat, move) })
    ranks = ends.map(ended => (prize(seat, ended), rating(temperament, seat, ended)))
    first = ranks.find_where(rank => rank == ranks.max()) else panic("one is the best")
    game.move_opponent(1)
    expect game.board() == ends[first].board()
    tried += 1
    if ranks.any(rank => rank.1 > ranks[first].1) { sacrifices += 1 }
  }

  // In some of these games, winning has to cost the opponent the rewrite that it likes best.
  expect tried >= 300 and sacrifices > 0
}

// Plays its lowest legal card, and takes the rewrite that gains it most on the others. It shares
// none of the opponents' reasoning, so it can't get worse along with them.
fn plain_move(sight: Sight) -> Move? {
  board = sight.board
  sight.moves().max_by(move => match move {
    :play(played) => -Int(played.rank)
    :rewrite(rewrite) => {
      points = counted_scores(board, with_rule(board.rules, rewrite.slot, rewrite.rule))
      points.sum(other => points[Int(sight.seat)] - other)
    }
  })
}

// Returns the totals of a whole game against the three opponents, with your moves from `choose`.
fn whole_game(seed: u64, effort: Effort, choose: fn(Game) -> Move?) -> Scores {
  var game = Game.new(seed)
  while not game.is_over() {
    if game.board().turn() == :over {
      game.deal_next_hand()
    } else if game.opponent_to_move() is none {
      expect game.make_your_move(choose(game) else panic("there's a move"))
    } else {
      game.move_opponent(effort)
    }
  }

  game.totals()
}

fn plain_game(seed: u64, effort: Effort) -> Scores {
  whole_game(seed, effort, game => plain_move(game.your_sight()))
}

// slow/hinted_games.stet measures the share of wins at full effort, which takes too long for here.
test "following every hint scores more than playing plainly" {
  set_time_limit(240s)
  effort = search.full_effort / 20
  hinted = List.filled_by(8, seed => whole_game(u64(seed), effort, game => game.hint(effort)))
  plain = List.filled_by(8, seed => plain_game(u64(seed), effort))
  expect hinted.sum(totals => totals[Int(you)]) > plain.sum(totals => totals[Int(you)])
  expect hinted.any(totals => leaders(totals) == [you])
}

// To save time, the opponents get a twentieth of their real effort, which makes them weaker.
test "a plain player wins less than its share of games, and each opponent outscores it" {
  set_time_limit(240s)
  games = List.filled_by(20, seed => plain_game(u64(seed), search.full_effort / 20))
  expect 4 * games.count(totals => leaders(totals).has(you)) < games.size
  points = per_seat(seat => games.sum(totals => totals[Int(seat)]))
  expect Seat.all.all(seat => seat == you or points[Int(seat)] > points[Int(you)])
}

expect leaders([3, -1, 7, 0]) == [:north]
expect leaders([-2, -2, -9, -3]) == [:south, :west]

fn all_steps(game: Game) -> List<Step> {
  List.filled_by(game.move_count() + 1, at => game.step(at, 1))
}

// The real hands are private to this module, so this is where a replay can be compared with them.
test "each hand's replay has every position, move and hint as they were at the time" (seed: u64) {
  var game = Game.new(seed), rng = random.new(seed)
  for _ in 0..=hand_count {
    var positions: List<Game> = [game], made = List<(Seat, Move)>()
    while game.board().turn() is :play(seat) | :rewrite(seat) {
      if seat == you {
        move = rng.choice(game.your_sight().moves()) else panic("there's a move")
        expect game.make_your_move(move)
        made.push((you, move))
      } else {
        made.push((seat, game.opponent_choice(seat, 1)))
        game.move_opponent(1)
      }

      positions.push(game)
    }

    steps = all_steps(game)
    var replay = Replay.new(steps, game.your_sight(), 0)
    expect replay.steps.size == moves_per_hand + 1
    for at, then in positions {
      expect replay.at == at and replay.step().board == then.board()
      expect Seat.all.all(seat => replay.hand(seat) == then.deal.sight(seat).hand)
      expect latest_move(replay.step().board) == made.get(at - 1)
      expect replay.step().remark
        == if made.get(at - 1) is some((:south, move)) {
          coach.remark_on(move, positions[at - 1].your_sight(), then.banked(), 1)
        } else {
          none
        }

      if replay.step().remark is some(remark) { expect remark.hint == positions[at - 1].hint(1) }
      replay.go(:forward)
    }

    if game.is_over() { game.start_again() } else { game.deal_next_hand() }
  }
}

test "a replay during a hand has all of your cards, and of the others' just those played since" (
  seed: u64,
  moves: MoveCount,
) {
  var game = Game.new(seed)
  var deals: List<Deal> = [game.deal]
  for _ in 0..moves {
    make_next_move(edit game)
    deals.push(game.deal)
  }

  steps = all_steps(game)
  var replay = Replay.new(steps, game.your_sight(), 0)
  for then in deals {
    for seat in Seat.all {
      secret = if seat == you { List<Card>() } else { game.deal.sight(seat).hand }
      expect replay.hand(seat) == then.sight(seat).hand.filter(held => not secret.has(held))
      expect replay.hidden_count(seat) == secret.size
    }

    replay.go(:forward)
  }
}
