// The public record of one hand: the posted rules, and every card and rewrite so far. Nothing in
// it is secret, so any player may be given all of it.
import ./cards { Card, Seat, Suit, hand_size, seat_count }
import ./rules {
  Rewrite, Rule, Rules, Slot, differs_in_one_part, may_become, opening_rules, rule_count,
}

pub data Play { seat: Seat, card: Card }
pub data Trick { plays: [Play; seat_count], winner: Seat }

// A rewrite that has been made.
pub data Amendment { seat: Seat, slot: Slot, before: Rule, after: Rule }

pub type Turn = play(Seat) | rewrite(Seat) | over

pub type Board {
  first_leader: Seat,
  pub readonly rules: Rules = opening_rules,
  pub readonly tricks: List<Trick> = [],
  pub readonly current: List<Play> = [],  // the trick that's being played
  pub readonly amendments: List<Amendment> = [],
}
  claim @current.size < seat_count
  claim every trick in @tricks { is_won_by(trick.plays, trick.winner) }

  // Play goes clockwise from the leader, who is the last trick's winner, and stops after 8 tricks.
  claim every i, trick in @tricks { goes_around(trick.plays, leader(@first_leader, @tricks, i)) }
  claim goes_around(@current, leader(@first_leader, @tricks, @tricks.size))
  claim @tricks.size < hand_size or (@tricks.size == hand_size and @current.is_empty())

  // Each trick is followed by one rewrite, by its winner, before another card is played.
  claim @amendments.size == @tricks.size
    or (@amendments.size == @tricks.size - 1 and @current.is_empty())
  claim every i, amendment in @amendments {
    i < @tricks.size and amendment.seat == @tricks[i].winner
  }

  // No rule is rewritten twice running.
  claim every i in 1..@amendments.size { @amendments[i].slot != @amendments[i - 1].slot }

  // The posted rules change only by a rewrite.
  claim every method except [rewrite] { @rules == old @rules and @amendments == old @amendments }

// Returns who leads the trick at this position.
spec fn leader(first_leader: Seat, tricks: [Trick], at: Int) -> Seat {
  if tricks.get(at - 1) is some(previous) { previous.winner } else { first_leader }
}

spec fn goes_around(plays: [Play], first: Seat) -> Bool {
  every at, play in plays { Int(play.seat) == (Int(first) + at) % seat_count }
}

// Every play so far, in order.
pub spec fn all_plays(board: Board) -> [Play] { finished_plays(board.tricks) + board.current }

spec fn finished_plays(tricks: [Trick]) -> [Play] {
  claim result.size == seat_count * tricks.size

  last = tricks.last() else return []
  finished_plays(tricks[..tricks.size - 1]) + last.plays[..]
}

pub spec fn played_cards(board: Board) -> [Card] { all_plays(board).map(play => play.card) }

// Each trick has a card from each player, and then a rewrite.
pub spec fn moves_left(board: Board) -> Int {
  claim result >= 0

  made = seat_count * board.tricks.size + board.current.size + board.amendments.size
  (seat_count + 1) * hand_size - made
}

// Says whether `seat` played the highest card of the suit that was led.
pub spec fn is_won_by(plays: [Play], seat: Seat) -> Bool {
  any best in plays {
    best.seat == seat and best.card.suit == plays[0].card.suit and every other in plays {
      if other.card.suit == plays[0].card.suit { Int(other.card.rank) <= Int(best.card.rank) }
    }
  }
}

// Returns the play that takes the trick, unless a later one beats it.
pub fn winning_play(plays: [Play]) -> Play {
  require not plays.is_empty()
  claim plays.has(result) and result.card.suit == plays[0].card.suit
  claim every other in plays { not other.card.beats(result.card) }

  var best = plays[0]
  for play in plays {
    if play.card.beats(best.card) { best = play }
  }

  best
}

pub fn Board.new(first_leader: Seat) -> Board {
  claim result.turn() == :play(first_leader) and result.rules == opening_rules
  claim result.tricks.is_empty() and result.current.is_empty()
  claim every seat: Seat { result.cards_held_by(seat) == hand_size }

  Board { first_leader }
}

pub fn Board.turn(self) -> Turn {
  // It's always somebody's turn until the last trick's winner has rewritten a rule.
  claim (result == :over) == (@amendments.size == hand_size)
  claim (result is :rewrite(_)) == (@amendments.size < @tricks.size)

  if @current.last() is some(play) { return :play(play.seat.next()) }
  last = @tricks.last() else return :play(@first_leader)
  if @amendments.size < @tricks.size { return :rewrite(last.winner) }
  if @tricks.size == hand_size { :over } else { :play(last.winner) }
}

// Says whether all that's left of the hand is its last rewrite.
pub fn Board.awaits_last_rewrite(self) -> Bool {
  claim result == (moves_left(self) == 1)

  @tricks.size == hand_size and @amendments.size < hand_size
}

pub fn Board.led_suit(self) -> Suit? { @current.first()?.card.suit }

// Returns the trick that's being played, or else the last one that was finished.
pub fn Board.latest_trick(self) -> List<Play> {
  if @current.is_empty() and @tricks.last() is some(finished) {
    copy finished.plays[..]
  } else {
    @current
  }
}

// Records a card from the player whose turn it is. Only a Deal can tell whether they may play it.
pub fn Board.add_play(edit self, play: Play) {
  require @turn() == :play(play.seat)
  claim all_plays(self) == all_plays(old self) + [play]
  claim played_cards(self) == played_cards(old self) + [play.card]

  claim every seat: Seat {
    @cards_held_by(seat) == (old self).cards_held_by(seat) - Int(seat == play.seat)
  }

  claim every seat: Seat {
    every suit: Suit {
      has_failed_to_follow(self, seat, suit)
        == (has_failed_to_follow(old self, seat, suit)
          or (seat == play.seat and (old self).led_suit() == suit and play.card.suit != suit))
    }
  }

  // A trick stays with the player who took it.
  claim (old @tricks).is_prefix_of(@tricks)

  if @current is [first, second, third] {
    plays = [first, second, third, play]
    @tricks.push(Trick { plays, winner: winning_play(plays).seat })
    @current.clear()
  } else {
    @current.push(play)
  }
}

// The rule that was rewritten last is still wet, and the next winner has to leave it alone.
pub fn Board.wet_slot(self) -> Slot? { @amendments.last()?.slot }

pub spec fn is_on_menu(board: Board, rewrite: Rewrite) -> Bool {
  is_wet = board.amendments.last() is some(latest) and latest.slot == rewrite.slot
  not is_wet and may_become(board.rules[rewrite.slot], rewrite.rule)
}

pub fn Board.allows(self, rewrite: Rewrite) -> Bool {
  claim result == is_on_menu(self, rewrite)

  @wet_slot() != rewrite.slot and @rules[rewrite.slot].alternatives().has(rewrite.rule)
}

// Returns the rewrites that the next winner may choose from.
pub fn Board.rewrites(self) -> List<Rewrite> {
  claim every rewrite: Rewrite { result.has(rewrite) == is_on_menu(self, rewrite) }

  var found = List<Rewrite>()
  for slot in 0..rule_count {
    if @wet_slot() == slot { continue }
    alternatives = @rules[slot].alternatives()
    for at, rule in alternatives {
      invariant every rewrite: Rewrite {
        found.has(rewrite)
          == if rewrite.slot == slot {
            alternatives[..at].has(rewrite.rule)
          } else {
            rewrite.slot < slot and is_on_menu(self, rewrite)
          }
      }

      found.push(Rewrite { slot, rule })
    }
  }

  found
}

pub fn Board.rewrite(edit self, seat: Seat, rewrite: Rewrite) {
  require @turn() == :rewrite(seat) and @allows(rewrite)
  claim @rules[rewrite.slot] == rewrite.rule and @tricks == old @tricks and @current.is_empty()
  claim differs_in_one_part((old @rules)[rewrite.slot], @rules[rewrite.slot])
  claim every slot in 0..rule_count {
    if slot != rewrite.slot { @rules[slot] == (old @rules)[slot] }
  }

  spec before = (old @rules)[rewrite.slot]
  claim @amendments
    == old @amendments + [Amendment { seat, slot: rewrite.slot, before, after: rewrite.rule }]

  Rewrite { slot, rule } = rewrite
  @amendments.push(Amendment { seat, slot, before: @rules[slot], after: rule })
  @rules[slot] = rule
}

// Says whether this player has played another suit to a trick in which `suit` was led.
pub spec fn has_failed_to_follow(board: Board, seat: Seat, suit: Suit) -> Bool {
  board.tricks.any(trick => discards_on(trick.plays, seat, suit))
    or discards_on(board.current, seat, suit)
}

spec fn discards_on(plays: [Play], seat: Seat, suit: Suit) -> Bool {
  any play in plays {
    play.seat == seat and plays[0].card.suit == suit and play.card.suit != suit
  }
}

// Says whether everyone can tell that this player has no cards of this suit.
pub fn Board.shows_void(self, seat: Seat, suit: Suit) -> Bool {
  claim result == has_failed_to_follow(self, seat, suit)

  suit_missed_by(seat, @current) == suit
    or @tricks.any(trick => suit_missed_by(seat, trick.plays) == suit)
}

// Returns the suit that was led, if this player didn't follow it.
fn suit_missed_by(seat: Seat, plays: [Play]) -> Suit? {
  led = try plays.first()?.card.suit
  if plays.any(play => play.seat == seat and play.card.suit != led) { led } else { none }
}

pub fn Board.taker_of(self, card: Card) -> Seat? {
  @tricks.first_where(trick => trick.plays.any(play => play.card == card))?.winner
}

pub fn Board.was_played(self, card: Card) -> Bool {
  claim result
    == (@current.any(play => play.card == card) or any trick in @tricks {
      any play in trick.plays { play.card == card }
    })

  claim result == played_cards(self).has(card)

  @taker_of(card) is not none or @current.any(play => play.card == card)
}

pub fn Board.cards_held_by(self, seat: Seat) -> Int {
  claim result == hand_size - all_plays(self).count(play => play.seat == seat)
  claim 0 <= result <= hand_size
  claim if @turn() == :play(seat) { result > 0 }

  proof one_play_in_each_trick(@tricks, seat)
  hand_size - @tricks.size - @current.count(play => play.seat == seat)
}

proof fn one_play_in_each_trick(tricks: [Trick], seat: Seat) {
  require every trick in tricks { goes_around(trick.plays, trick.plays[0].seat) }
  claim finished_plays(tricks).count(play => play.seat == seat) == tricks.size

  if tricks.last() is some(last) {
    one_play_in_each_trick(tricks[..tricks.size - 1], seat)
    prove last.plays[..].count(play => play.seat == seat) == 1
  }
}

pub proof fn plays_are_in_tricks(board: Board, play: Play) {
  claim all_plays(board).has(play)
    == (board.current.has(play) or board.tricks.any(trick => trick.plays.has(play)))
}

pub proof fn unplayed_cards_are_held(board: Board) {
  claim played_cards(board).size
      + board.cards_held_by(:south)
      + board.cards_held_by(:west)
      + board.cards_held_by(:north)
      + board.cards_held_by(:east)
    == seat_count * hand_size
}

pub proof fn some_rewrite_is_on_menu(board: Board) {
  claim any rewrite: Rewrite { is_on_menu(board, rewrite) }

  dry_rule_has_a_rewrite(board, if board.wet_slot() == 0 { 1 } else { 0 })
}

pub proof fn dry_rule_has_a_rewrite(board: Board, slot: Slot) {
  claim if board.wet_slot() != slot {
    any rewrite: Rewrite { rewrite.slot == slot and is_on_menu(board, rewrite) }
  }

  rule = board.rules[slot]
  size = if rule.suit is not none and rule.rank is not none { 5 } else { 2 }
  value = if rule.value == size { -size } else { size }
  prove if board.wet_slot() != slot {
    is_on_menu(board, Rewrite { slot, rule: Rule { ..rule, value } })
  }
}
