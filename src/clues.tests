import ./model
import ./pond { Pond }
import ./samples

test "trimming keeps the order, and only the numbers that it needs" (bits: u16, pick: u16) {
  pond = Pond(samples.shape(samples.with_corner_square, bits))
  orders = model.all_orders(Puzzle { pond, start: 0 })
  if orders.is_empty() { return }

  order = orders[pick % orders.size]
  var budget = Budget(1_000_000)
  trimmed = trim(samples.revealed(pond, order), edit budget)
  expect trimmed.doubtful.is_empty() and model.is_tight(trimmed.solved.puzzle, order)
}

test "a number stays, and is counted as doubtful, if the search gives up" {
  var budget = Budget(1)
  trimmed = trim(samples.revealed(Pond(samples.full_rectangle(2, 2)), [0, 1, 3, 2]), edit budget)
  expect trimmed.solved.puzzle.clues.size == 3 and trimmed.doubtful.size == 3
}

test "however soon the search gives up, a number that isn't doubtful is needed" (
  pick: u16,
  jumps: u8,
) {
  pond = Pond(samples.full_rectangle(4, 3))
  orders = model.all_orders(Puzzle { pond, start: 0 })
  var budget = Budget(jumps)
  trimmed = trim(samples.revealed(pond, orders[pick % orders.size]), edit budget)
  puzzle = trimmed.solved.puzzle
  for index, clue in puzzle.clues {
    expect trimmed.doubtful.has(clue) or model.all_orders(puzzle.without_clue(index)).size > 1
  }
}
