// A game of four hands between you and three opponents. The real Deal is private to this module,
// so the screen can't peek at it any more than the opponents can.
import random { Rng }
import ./board { Board, is_on_menu, moves_left }
import ./cards { Seat, per_seat }
import ./coach
import ./deal { Deal, Move, Sight, is_legal }
import ./opponent { Temperament }
import ./replay { Step, review }
import ./rules { Rewrite }
import ./scoring { Scores, final_lead, game_totals, posted_score, scores }
import ./search { Effort }

// Each player leads the first trick of one hand.
pub const hand_count = 4
pub const you = Seat.south

pub table player_name(seat: Seat) -> Str {
  :south => "You"
  :west  => "Mags"
  :north => "Otto"
  :east  => "Vex"
}

pub table temperament_at(seat: Seat) -> Temperament? {
  :south => none
  :west  => :greedy
  :north => :cautious
  :east  => :spiteful
}

pub type Game {
  deal: Deal,
  pub readonly earlier_hands: List<Scores> = [],
  shuffler: Rng,
  seen: List<Sight> = [],  // what you knew before each move of this hand, for its replay
}
  // A hand's scores stay as they were banked until a new game starts.
  claim every method except [deal_next_hand, start_again] { @earlier_hands == old @earlier_hands }

  // Each move of this hand is recorded as it's made, and the record is never altered.
  claim every method except [deal_next_hand, start_again] {
    @seen == if @deal == old @deal { old @seen } else { old @seen + [(old @deal).sight(you)] }
  }

pub fn Game.new(seed: u64) -> Game {
  var shuffler = random.stream(seed, 0)
  deal = Deal.shuffled(you, edit shuffler)
  Game { deal, shuffler }
}

pub fn Game.board(self) -> read Board { @deal.board }
pub fn Game.your_sight(self) -> Sight { @deal.sight(you) }
pub fn Game.hand_number(self) -> Int { @earlier_hands.size + 1 }
pub fn Game.is_over(self) -> Bool { @hand_number() == hand_count and @board().turn() == :over }

// Returns false if the move isn't legal.
pub fn Game.make_your_move(edit self, move: Move) -> Bool {
  claim result == is_legal(move, you, (old @deal).sight(you).hand, (old @deal).board)
  claim @deal == (old @deal).after(you, move)

  @make_move(you, move)
}

fn Game.make_move(edit self, seat: Seat, move: Move) -> Bool {
  before = @your_sight()
  is_made = @deal.apply(seat, move)
  if is_made { @seen.push(before) }
  is_made
}

// Returns the game as `make_your_move` would leave it, for claims to use.
pub fn Game.after_your_move(self, move: Move) -> Game {
  var next = copy self
  _ = next.make_your_move(move)
  next
}

// Returns the opponent whose turn it is.
pub fn Game.opponent_to_move(self) -> Seat? {
  if @board().turn() is :play(seat) | :rewrite(seat) and seat != you { seat } else { none }
}

fn Game.opponent_choice(self, seat: Seat, effort: Effort) -> Move {
  temperament = temperament_at(seat) else panic("only an opponent is asked")
  opponent.choose(@deal.sight(seat), temperament, @banked(), @hand_number() == hand_count, effort)
}

pub fn Game.move_opponent(edit self, effort: Effort) {
  // It thinks with the temperament that the table shows, and knows everyone's earlier scores.
  claim before opponent.choose(sight, temperament, banked, _, given_effort) {
    temperament_at(sight.seat) == temperament and given_effort == effort and every player: Seat {
      banked[Int(player)] == banked_score(old @earlier_hands, player)
    }
  }

  // It goes by its temperament alone until the last hand.
  claim before opponent.choose(_, _, _, is_last_hand, _) {
    is_last_hand == ((old @earlier_hands).size == hand_count - 1)
  }

  // The move that it makes is the one that it chose.
  claim any opponent.choose(sight, _, _, _, _) returned move {
    sight == (old @deal).sight(sight.seat) and @deal == (old @deal).after(sight.seat, move)
  }

  // At the game's last rewrite it wins alone if it can, and failing that, shares the win if it can.
  spec board = (old @deal).board
  claim if @hand_number() == hand_count and moves_left(board) == 1 {
    every mover: Seat {
      every other: Rewrite {
        if board.turn() == :rewrite(mover) and is_on_menu(board, other) {
          (if final_lead(other, mover, board, @banked()) >= 0 { leaders(@totals()).has(mover) })
            and if final_lead(other, mover, board, @banked()) > 0 {
              every winner in leaders(@totals()) { winner == mover }
            }
        }
      }
    }
  }

  seat = @opponent_to_move() else panic("it's an opponent's turn")
  if not @make_move(seat, @opponent_choice(seat, effort)) { panic("an opponent's move is legal") }
}

// Returns the game as `move_opponent` would leave it, for claims to use.
pub fn Game.after_opponent(self, effort: Effort) -> Game {
  var next = copy self
  next.move_opponent(effort)
  next
}

// Says whether two games agree in all that this player knows.
fn look_alike(a: Game, b: Game, seat: Seat) -> Bool {
  a.deal.board == b.deal.board
    and a.deal.sight(seat).hand == b.deal.sight(seat).hand
    and a.earlier_hands == b.earlier_hands
}

// However the other players' cards lie, and whatever shuffle put them there, an opponent makes the
// same move, and the two games look as alike to it afterward as they did before.
pub fn opponents_never_peek(take a: Game, take b: Game, seat: Seat, effort: Effort) -> Bool {
  require a.opponent_to_move() == seat and look_alike(a, b, seat)
  claim result

  a.move_opponent(effort)
  b.move_opponent(effort)
  look_alike(a, b, seat)
}

// Returns the move that's best for you. It has to be your turn.
pub fn Game.hint(self, effort: Effort) -> Move {
  claim is_legal(result, you, @your_sight().hand, @deal.board)

  // The coach thinks from your seat, as hard as it's asked to, and knows the earlier scores.
  claim any coach.hint(sight, banked, given_effort) returned move {
    move == result
      and sight == @your_sight()
      and given_effort == effort
      and every player: Seat { banked[Int(player)] == banked_score(@earlier_hands, player) }
  }

  coach.hint(@your_sight(), @banked(), effort)
}

// However the opponents' cards lie, and whatever shuffle put them there, you get the same hint.
pub fn hints_never_peek(a: Game, b: Game, effort: Effort) -> Bool {
  require look_alike(a, b, you)
  claim result

  a.hint(effort) == b.hint(effort)
}

// Returns how many moves this hand has had.
pub fn Game.move_count(self) -> Int { @seen.size }

// Returns the step of this hand's replay that comes after this many moves.
pub fn Game.step(self, at: Int, effort: Effort) -> Step {
  require 0 <= at <= @move_count()
  claim result.board == if at == @seen.size { @deal.board } else { @seen[at].board }

  // A remark names the hint for what you knew before that move, and nothing that came after.
  claim if result.remark is some(remark) {
    at > 0 and remark.hint == coach.hint(@seen[at - 1], @banked(), effort)
  }

  board = if at == @seen.size { @board() } else { @seen[at].board }
  remark = if at == 0 { none } else { review(@seen[at - 1], board, @banked(), effort) }
  Step { board, remark }
}

// Banks the finished hand's scores, and deals again under the opening rules.
pub fn Game.deal_next_hand(edit self) {
  require @board().turn() == :over and @hand_number() < hand_count
  claim @earlier_hands == old @earlier_hands + [scores((old @deal).board)]
  claim @deal.board == Board.new(Seat.all[@earlier_hands.size]) and @seen.is_empty()

  @seen.clear()
  @earlier_hands.push(scores(@board()))
  @deal = Deal.shuffled(Seat.all[@earlier_hands.size], edit @shuffler)
}

pub fn Game.start_again(edit self) {
  claim @earlier_hands.is_empty() and @deal.board == Board.new(you) and @seen.is_empty()

  @seen.clear()
  @earlier_hands.clear()
  @deal = Deal.shuffled(you, edit @shuffler)
}

spec fn banked_score(hands: [Scores], seat: Seat) -> Int { hands.sum(hand => hand[Int(seat)]) }

fn Game.banked(self) -> Scores {
  per_seat(seat => @earlier_hands.sum(hand => hand[Int(seat)]))
}

// Returns each player's total, counting this hand as if it ended now.
pub fn Game.totals(self) -> Scores {
  claim every seat: Seat {
    result[Int(seat)]
      == banked_score(@earlier_hands, seat)
        + posted_score(@deal.board.rules, @deal.board.tricks, seat)
  }

  @totals_at(@board())
}

// Returns the totals as they stood when this hand had reached `board`.
pub fn Game.totals_at(self, board: Board) -> Scores {
  claim every seat: Seat {
    result[Int(seat)]
      == banked_score(@earlier_hands, seat) + posted_score(board.rules, board.tricks, seat)
  }

  game_totals(board, @banked())
}

// Returns the players who share the highest of these scores.
pub fn leaders(totals: Scores) -> List<Seat> {
  claim every seat: Seat {
    result.has(seat) == every other: Seat { totals[Int(other)] <= totals[Int(seat)] }
  }

  Seat.all.filter(seat => totals[Int(seat)] == totals.max())
}
