// A plain model of the player's choice during one turn, which shares no code with App.
import ../board { Board }
import ../cards { Card }
import ../deal { Move }
import ../rules { Rewrite, Rule }
import ./player { down, left, right, up }

pub type Chooser {
  pub readonly hand: List<Card>,
  pub readonly board: Board,
  pub readonly selected: Move? = none,
  pub readonly shown_slot: Int = 0,  // the rule that the menu is on
  pub readonly reason: Text? = none,
  pub readonly is_hinted: Bool = false,
}

// A turn begins with the first choice selected.
pub fn Chooser.new(take hand: List<Card>, take board: Board) -> Chooser {
  var model = Chooser { hand, board }
  model.select(
    if model.is_rewriting() { model.lines(model.dry_slots()[0])[0] } else { model.plays()[0] }
  )
  model
}

pub fn Chooser.is_rewriting(self) -> Bool { @board.turn() is :rewrite(_) }

pub fn Chooser.plays(self) -> List<Move> {
  followers = @hand.filter(card => card.suit == @board.current.first()?.card.suit)
  (if followers.is_empty() { @hand } else { followers }).map(card => Move.play(card))
}

pub fn Chooser.dry_slots(self) -> List<Int> {
  [0, 1, 2, 3].filter(slot => @board.amendments.last()?.slot != slot)
}

fn Chooser.lines(self, slot: Int) -> List<Move> {
  @board.rules[slot].alternatives().map(rule => Move.rewrite(Rewrite { slot, rule }))
}

fn Chooser.select(edit self, move: Move) {
  (@selected, @reason, @is_hinted) = (move, none, false)
  if move is :rewrite(rewrite) { @shown_slot = rewrite.slot }
}

fn Chooser.refuse(edit self, take reason: Text) {
  (@selected, @reason, @is_hinted) = (none, reason, false)
}

pub fn Chooser.take_hint(edit self, move: Move) {
  @select(move)
  @is_hinted = true
}

pub fn Chooser.press_digit(edit self, digit: Int) {
  if not 1 <= digit <= (if @is_rewriting() { 4 } else { 8 }) { return }
  if @is_rewriting() {
    if @dry_slots().has(digit - 1) {
      @select(@lines(digit - 1)[0])
    } else {
      @refuse("Rule {digit} is wet ink. Pick another.")
    }
  } else if digit > @hand.size {
    @refuse("You have no card {digit}.")
  } else if @plays().has(:play(@hand[digit - 1])) {
    @select(:play(@hand[digit - 1]))
  } else {
    led = @board.current[0].card.suit
    @refuse("You can't play the {@hand[digit - 1].label()}. Follow {led.name} {led.symbol}.")
  }
}

// Going back is going forward through the reversed list.
fn following<T: Equal + Copy>(choices: [T], current: T?, goes_back: Bool) -> T {
  ordered = if goes_back { choices.reversed() } else { copy choices }
  at = ordered.find_where(choice => choice == current) else return ordered[0]
  ordered[(at + 1) % ordered.size]
}

pub table Arrow | keys: Str | is_sideways: Bool | goes_back: Bool {
  leftward      | left      | true              | true
  rightward     | right     | true              | false
  upward        | up        | false             | true
  downward      | down      | false             | false
}

pub fn Chooser.press_arrow(edit self, arrow: Arrow) {
  match (@is_rewriting(), arrow.is_sideways) {
    (false, true) => @select(following(@plays(), @selected, arrow.goes_back))
    (false, false) => {}
    (true, true) => @select(@lines(following(@dry_slots(), @shown_slot, arrow.goes_back))[0])
    (true, false) => @select(following(@lines(@shown_slot), @selected, arrow.goes_back))
  }
}
