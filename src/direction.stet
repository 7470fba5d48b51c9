// Which way an arrow key goes through a list.

pub type Direction = back | forward

// Returns the choice that's next to `current`, going around at the ends. If there's no current
// one, going forward reaches the first, and going back the last.
pub fn neighbor<T: Equal + Copy>(choices: [T], current: T?, direction: Direction) -> T {
  at = current.map(choice => choices.find(choice) else panic("the current choice is on offer"))
  to = match direction {
    :back => (at else choices.size) - 1
    :forward => (at else (-1)) + 1
  }

  choices[to.floor_mod(choices.size)]
}

expect [1, 2, 3].map(current => neighbor([1, 2, 3], current, :forward)) == [2, 3, 1]
expect [1, 2, 3].map(current => neighbor([1, 2, 3], current, :back)) == [3, 1, 2]
expect neighbor([1, 2, 3], none, :forward) == 1 and neighbor([1, 2, 3], none, :back) == 3
