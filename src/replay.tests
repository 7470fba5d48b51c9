import ./helpers { card, sample_deal }

// Returns seven steps, which have remarks at `remarked`.
fn seven_steps(remarked: [Int]) -> List<Step> {
  remark = Remark { hint: :play(card("7♠")), points: 1 }
  List.filled_by(7, step => {
    Step { board: Board.new(:south), remark: if remarked.has(step) { remark } else { none } }
  })
}

test "a turn goes one step, and stays put at each end" {
  (from, direction, to) =
    each((0, Direction.back, 0), (0, :forward, 1), (3, :back, 2), (6, :forward, 6))
  steps = seven_steps([])
  var replay = Replay.new(steps, sample_deal().sight(:south), from)
  replay.go(direction)
  expect replay.at == to
}

test "seeking goes to the nearest remark that way, or stays put" {
  (remarked, backward, forward) = each(
    (List<Int>(), [0, 1, 2, 3, 4, 5, 6], [0, 1, 2, 3, 4, 5, 6]),
    ([1, 2, 4], [0, 1, 1, 2, 2, 4, 4], [1, 2, 4, 4, 4, 5, 6]),
    ([6], [0, 1, 2, 3, 4, 5, 6], [6, 6, 6, 6, 6, 6, 6]),
  )

  (from, direction) = (each(0..7), each(Direction.all))
  steps = seven_steps(remarked)
  var replay = Replay.new(steps, sample_deal().sight(:south), from)
  replay.seek_remark(direction)
  expect replay.at == if direction == :back { backward[from] } else { forward[from] }
}
