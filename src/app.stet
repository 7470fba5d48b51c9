// The state of the interface, and what the player can do to it. It knows nothing about the screen.
import ./board { dry_rule_has_a_rewrite, some_rewrite_is_on_menu }
import ./cards { Card, Seat }
import ./deal { Move, is_legal }
import ./direction { Direction, neighbor }
import ./game { Game, you }
import ./replay { Replay, Step }
import ./rules { Rewrite, Slot }
import ./scoring { scores }
import ./search { Effort }

// What the game is waiting for.
pub type Stage =
  | your_play
  | your_rewrite
  | opponent_thinking
  | showing_trick
  | showing_rewrite
  | hand_over

// What's showing beside the sidebar. The game only moves on while that's the table.
pub type Page =
  | card_table
  | tally        // during a hand
  | final_tally  // in the table's place, once the hand is over
  | replay(at: Size)
  | help(replay_at: Size?)  // The replay stays open behind the help.

// Returns the step that the replay is at, if it's open.
pub fn Page.replay_at(self) -> Size? {
  match self {
    :replay(at) => at
    :help(behind) => behind
    :card_table | :tally | :final_tally => none
  }
}

// Why the player can't have what they asked for. The menu stays on the rule that it had `shown`.
pub type Refusal = barred_card(Card) | no_card(position: Int) | wet_rule(slot: Slot, shown: Slot)

// What came of the player's latest choice in this turn. Until they make one, the first on offer is
// selected, and after one that's refused, nothing is.
type Choice = first_on_offer | selected(move: Move, is_hint: Bool) | refused(Refusal)

// Whose cards the tally shows, the row that's selected, and the first row in view.
pub data TallyPlace { seat: Seat = you, row: Size = 0, top: Size = 0 }

pub type App {
  pub readonly game: Game,
  effort: Effort,
  // Whether the game is pausing on a finished trick or a rewrite, so that the player can see it.
  is_lingering: Bool = false,
  // This counts moves and pauses, so that each gets a timer of its own.
  pub readonly beat: Int = 0,
  choice: Choice = :first_on_offer,
  pub readonly page: Page = :help(none),
  pub readonly tally_place: TallyPlace = TallyPlace {},
  // The steps of this hand's replay that have been worked out so far.
  steps: List<Step> = [],
}
  // A step that was worked out early is just what it would be if it were worked out now.
  claim @steps.size <= @game.move_count() + 1
  claim every at, step in @steps {
    if @game.step(at, @effort) returns fresh { step == fresh }
  }

  // Every step is ready while the replay is open.
  claim if @page.replay_at() is some(at) { at < @steps.size and @steps.size > @game.move_count() }

  // The interface sees the player's cards, so it mustn't have a say in how hard opponents think.
  claim every method { @effort == old @effort }

  // Looking around and choosing never change the game. Each of these three says how it does.
  claim every method except [deal_again, advance, make_selected_move] {
    identical(@game, old @game)
  }

  // The final tally takes the table's place when a hand is over, and at no other time.
  claim every pub method {
    if (old self).page_suits_stage() { @page_suits_stage() }
  }

  // Only the player moves their place in the final tally.
  claim every method except [inspect, cycle_tally, scroll_tally] {
    if (old self).stage() == :hand_over { @tally_place == old @tally_place }
  }

  // With nothing selected, no move is made and nothing gets selected until the player chooses.
  // `after_move` starts the next turn, so a method that calls it has to keep this rule for it.
  claim every method except [
    choose_card,
    cycle_card,
    choose_rule,
    cycle_rule,
    cycle_rewrite,
    choose_hint,
    after_move,
  ] {
    if (old self).awaits_choice() { @awaits_choice() and identical(@game, old @game) }
  }

// Says whether it's the player's turn, and nothing is selected. Claims use this.
fn App.awaits_choice(self) -> Bool { @is_your_turn() and @selected_move() is none }

spec fn App.page_suits_stage(self) -> Bool {
  match @page {
    :card_table | :tally => @stage() != :hand_over
    :final_tally => @stage() == :hand_over
    :replay(_) | :help(_) => true
  }
}

// Says whether two states have the same game, pause, and selection, hint or refusal.
spec fn is_same_table(a: App, b: App) -> Bool {
  identical(a.game, b.game) and a.is_lingering == b.is_lingering and a.choice == b.choice
}

pub fn App.new(take game: Game, effort: Effort) -> App {
  claim result.effort == effort and result.page is :help(none)

  App { game, effort }
}

pub fn App.stage(self) -> Stage {
  match @game.board().turn() {
    :rewrite(_) if @is_lingering => :showing_trick
    _ if @is_lingering => :showing_rewrite
    :play(seat) if seat == you => :your_play
    :rewrite(seat) if seat == you => :your_rewrite
    :play(_) | :rewrite(_) => :opponent_thinking
    :over => :hand_over
  }
}

fn App.is_your_turn(self) -> Bool { @stage() is :your_play | :your_rewrite }

// Opens the tally during a hand, at the top of your own cards.
pub fn App.open_tally(edit self) {
  require @stage() != :hand_over
  claim is_same_table(self, old self)

  @page = :tally
  @inspect(you)
}

pub fn App.open_help(edit self) {
  claim is_same_table(self, old self)

  @page = :help(@page.replay_at())
}

// Leaves the tally, the replay or the help for what's behind it.
pub fn App.close_page(edit self) {
  claim is_same_table(self, old self)

  @page = match @page {
    :help(some(at)) => :replay(at)
    _ if @stage() == :hand_over => :final_tally
    else => :card_table
  }
}

// Shows the top of this player's cards in the tally.
pub fn App.inspect(edit self, seat: Seat) {
  claim is_same_table(self, old self)

  @tally_place = TallyPlace { seat }
}

pub fn App.scroll_tally(edit self, row: Size, top: Size) {
  claim is_same_table(self, old self)

  @tally_place = TallyPlace { ..@tally_place, row, top }
}

pub fn App.cycle_tally(edit self, direction: Direction) {
  claim is_same_table(self, old self)

  @inspect(neighbor(Seat.all, @tally_place.seat, direction))
}

pub fn App.has_step_to_prepare(self) -> Bool { @steps.size <= @game.move_count() }

// Works out one more step of the replay. For a move of the player's, that takes as long as a hint.
pub fn App.prepare_step(edit self) {
  require @has_step_to_prepare()
  claim is_same_table(self, old self)

  @steps.push(@game.step(@steps.size, @effort))
}

// Returns the replay, if it's open.
pub fn App.replay(self) -> Replay? {
  // It has all of this hand's steps so far, and knows just what the player does.
  claim result?.at == @page.replay_at()
  claim if result is some(shown) {
    shown.viewer == @game.your_sight()
      and shown.steps == @steps
      and @steps.size > @game.move_count()
  }

  Replay.new(@steps, @game.your_sight(), try @page.replay_at())
}

// Opens the replay at the latest step, or from the final tally at the deal.
pub fn App.open_replay(edit self) {
  claim @page == :replay(if @stage() == :hand_over { 0 } else { @game.move_count() })
  claim is_same_table(self, old self)

  while @has_step_to_prepare() { @prepare_step() }
  @page = :replay(if @stage() == :hand_over { 0 } else { @steps.size - 1 })
}

pub fn App.step_replay(edit self, direction: Direction) {
  claim is_same_table(self, old self)

  var replay = @replay() else return
  replay.go(direction)
  @page = :replay(replay.at)
}

pub fn App.seek_remark(edit self, direction: Direction) {
  claim is_same_table(self, old self)

  var replay = @replay() else return
  replay.seek_remark(direction)
  @page = :replay(replay.at)
}

// Deals the next hand, or the first of a new game.
pub fn App.deal_again(edit self) {
  require @stage() == :hand_over

  // No hand's scores are thrown away until the game is over.
  claim if not (old @game).is_over() {
    @game.earlier_hands == (old @game).earlier_hands + [scores((old @game).board())]
  }

  (@page, @steps) = (:card_table, [])
  if @game.is_over() { @game.start_again() } else { @game.deal_next_hand() }
}

// Ends a pause, or has an opponent move. It does nothing if the game is waiting for the player. The
// end of a hand's last pause brings up the final tally.
pub fn App.advance(edit self) {
  require @page.replay_at() is none
  claim if (old self).stage() == :opponent_thinking {
    identical(@game, (old @game).after_opponent(@effort))
  } else {
    identical(@game, old @game)
  }

  match @stage() {
    :showing_trick | :showing_rewrite => {
      @is_lingering = false
      @beat += 1

      // The tally may be showing too, if t was pressed just as the pause ran out.
      if @stage() == :hand_over {
        if @page is not :help(_) { @page = :final_tally }
        @inspect(you)
      }
    }
    :opponent_thinking => {
      @game.move_opponent(@effort)
      @after_move()
    }
    :your_play | :your_rewrite | :hand_over => {}
  }
}

fn App.after_move(edit self) {
  // The only moves that leave no trick in progress are a trick's last card and a rewrite.
  @is_lingering = @game.board().current.is_empty()
  @beat += 1
  @choice = :first_on_offer
}

// Returns the moves that the player may make now.
fn App.offered(self) -> List<Move> {
  if @is_your_turn() { @game.your_sight().moves() } else { [] }
}

// Returns the cards that the player may play now.
pub fn App.playable(self) -> List<Card> {
  if @stage() != :your_play { return [] }
  @offered().filter_map(move => if move is :play(card) { card } else { none })
}

// Returns the rewrites that the player may make now.
fn App.rewrites(self) -> List<Rewrite> {
  if @stage() == :your_rewrite { @game.board().rewrites() } else { [] }
}

// Returns the move that Enter would make.
fn App.selected_move(self) -> Move? {
  match @choice {
    :first_on_offer => @offered().first()
    :selected(move, _) => move
    :refused(_) => none
  }
}

pub fn App.selected_card(self) -> Card? {
  if @selected_move() is some(:play(card)) { card } else { none }
}

pub fn App.selected_rewrite(self) -> Rewrite? {
  if @selected_move() is some(:rewrite(rewrite)) { rewrite } else { none }
}

pub fn App.make_selected_move(edit self) {
  require @page.replay_at() is none
  claim if (old self).selected_move() is some(selected) {
    identical(@game, (old @game).after_your_move(selected))
  } else {
    identical(@game, old @game)
  }

  move = @selected_move() else return
  if not @game.make_your_move(move) { panic("only a legal move can be selected") }
  @after_move()
}

// Returns why nothing is selected, if the player's latest choice was refused.
pub fn App.refusal(self) -> Refusal? {
  if @choice is :refused(refusal) { refusal } else { none }
}

// Returns the move that's selected, if it was a hint that selected it.
pub fn App.hinted_move(self) -> Move? {
  // The move that's named as the hint is the one that Enter would make.
  claim if result is some(:play(card)) { @selected_card() == card }
  claim if result is some(:rewrite(rewrite)) { @selected_rewrite() == rewrite }

  if @choice is :selected(move, true) { move } else { none }
}

// Selects the move that's best for the player, if it's their turn.
pub fn App.choose_hint(edit self) {
  claim if @is_your_turn() and (old self).hinted_move() is none {
    @hinted_move() == @game.hint(@effort)
  } else {
    identical(self, old self)
  }

  // Asking again would give the same hint, and a key that's held down mustn't pile up thinking.
  if not @is_your_turn() or @hinted_move() is not none { return }
  @choice = :selected(@game.hint(@effort), is_hint: true)
}

// Chooses the card at this position in the hand, or refuses it.
pub fn App.choose_card(edit self, position: Int) {
  // The card that was asked for is selected if it's legal, and otherwise none is.
  spec hand = (old @game).your_sight().hand
  claim if @stage() == :your_play {
    if hand.get(position) is some(card) and is_legal(:play(card), you, hand, @game.board()) {
      @selected_card() == card
    } else {
      @awaits_choice()
    }
  }

  if @stage() != :your_play { return }
  @choice = match @game.your_sight().hand.get(position) {
    some(card) if @playable().has(card) => :selected(:play(card), is_hint: false)
    some(card) => :refused(:barred_card(card))
    none => :refused(:no_card(position))
  }
}

pub fn App.cycle_card(edit self, direction: Direction) {
  if @stage() != :your_play { return }
  @choice = :selected(neighbor(@offered(), @selected_move(), direction), is_hint: false)
}

// Returns the rule that the rewrite menu is on, or none if there's no menu.
pub fn App.shown_slot(self) -> Slot? {
  match @choice {
    :selected(:rewrite(rewrite), _) => rewrite.slot
    :refused(:wet_rule(_, shown)) => shown
    else => @rewrites().first()?.slot
  }
}

// Turns to the rule in this slot, or refuses it if it's wet.
pub fn App.choose_rule(edit self, slot: Slot) {
  // A rewrite of the rule that was asked for is selected unless it's wet, and then none is.
  claim if @stage() == :your_rewrite {
    if @game.board().wet_slot() == slot {
      @awaits_choice()
    } else {
      @selected_rewrite()?.slot == slot
    }
  }

  proof dry_rule_has_a_rewrite(@game.board(), slot)
  proof some_rewrite_is_on_menu(@game.board())
  shown = @shown_slot() else return
  @choice = match @rewrites().first_where(rewrite => rewrite.slot == slot) {
    some(first) => :selected(:rewrite(first), is_hint: false)
    none => :refused(:wet_rule(slot, shown))
  }
}

pub fn App.cycle_rule(edit self, direction: Direction) {
  shown = @shown_slot() else return
  var slots = @rewrites().map(rewrite => rewrite.slot)
  slots.dedup()
  @choose_rule(neighbor(slots, shown, direction))
}

// Moves through the rewrites of the rule that's shown.
pub fn App.cycle_rewrite(edit self, direction: Direction) {
  shown = @shown_slot() else return
  lines = @rewrites().filter(rewrite => rewrite.slot == shown)
  next = neighbor(lines, @selected_rewrite(), direction)
  @choice = :selected(:rewrite(next), is_hint: false)
}
