// Tries each of a player's moves on many imagined deals. The opponents and the coach both use it,
// and each judges the endings in its own way. It's given a Sight and never a real Deal.
import random
import ./cards { deck }
import ./deal { Sight }
import ./guessing { Possibilities }
import ./playout { Coached }
import ./scoring { Scores }

// How many imagined hands are played out for one decision, shared among the moves on offer.
pub type Effort = Int where it >= 1
pub const full_effort: Effort = 2000

// Gives each decision its own guesses, by numbering which cards are held, played and hidden. The
// seed comes from the Sight so that it can't say anything about the hidden cards.
fn guessing_seed(sight: Sight) -> Int {
  var seed = 0
  for card in deck {
    place = if sight.hand.has(card) { 0 } else if sight.board.was_played(card) { 1 } else { 2 }
    seed = 3 * seed + place
  }

  seed
}

// Returns, for each of this player's moves, how the hand ended after it in each imagined deal.
pub fn endings(sight: Sight, effort: Effort, coached: Coached?) -> List<List<Scores>> {
  require not sight.moves().is_empty()
  claim result.size == sight.moves().size
  claim every outcomes in result { outcomes.size == effort.ceil_div(result.size) }

  claim terminates

  // It plays out all the endings that it's asked to, each deal for every move.
  claim playout.final_scores.calls.size >= effort
  claim playout.final_scores.calls.size == Possibilities.imagine.calls.size * sight.moves().size

  moves = sight.moves()
  possible = Possibilities(sight)
  var found = List.filled(moves.size, List<Scores>())
  var rng = random.new(guessing_seed(sight))
  for round in 0..effort.ceil_div(moves.size) {
    invariant playout.final_scores.calls.size == round * moves.size
    invariant every outcomes in found { outcomes.size == round }

    imagined = possible.imagine(edit rng)

    // Every move meets the same cards and the same luck, so that a few deals can tell them apart.
    luck = rng.next()
    for at, move in moves {
      invariant playout.final_scores.calls.size == round * moves.size + at
      invariant every other, outcomes in found { outcomes.size == round + Int(other < at) }

      var trial = copy imagined, trial_rng = random.new(luck)
      if not trial.apply(sight.seat, move) { panic("an imagined deal allows the same moves") }
      found[at].push(playout.final_scores(trial, edit trial_rng, coached))
    }
  }

  found
}
