import ./model
import ./samples

const no_limits = Limits { orders: Int.max_value(), jumps: Int.max_value() }

fn row_of_three(start: Pad) -> Puzzle { Puzzle { pond: Pond(samples.full_rectangle(3, 1)), start } }

fn full_square() -> Puzzle {
  Puzzle { pond: Pond(samples.full_rectangle(4, 4)), start: 0 }
}

test "the frog never turns back" {
  expect find_orders(row_of_three(0), no_limits).orders == [[0, 1, 2]]
  expect find_orders(row_of_three(1), no_limits).orders == []
}

test "a lone pad has one order" {
  puzzle = Puzzle { pond: Pond([Cell { x: 0, y: 0 }]), start: 0 }
  expect find_orders(puzzle, no_limits).orders == [[0]]
}

test "a search that meets a limit says so" {
  few_orders = find_orders(full_square(), Limits { ..no_limits, orders: 3 })
  expect few_orders.orders.size == 3 and not few_orders.is_complete
  few_jumps = find_orders(full_square(), Limits { ..no_limits, jumps: 10 })
  expect few_jumps.jumps_tried == 10 and not few_jumps.is_complete
}

fn expect_same_as_model(puzzle: Puzzle, seed: u64) {
  findings = find_orders(puzzle, no_limits, seed)
  expect findings.is_complete
  expect findings.orders.sorted() == model.all_orders(puzzle)
  for order in findings.orders {
    expect puzzle.pond.crossings(order) == model.crossings(puzzle.pond.cells, order)
  }
}

test "every pond of 3 by 3 has the model's orders, from every start" {
  for cells in samples.all_shapes(3, 3) {
    pond = Pond(cells)
    for start in 0..pond.pad_count() { expect_same_as_model(Puzzle { pond, start }, 0) }
  }
}

test "any clues leave the model's orders, even ones that clash" (
  bits: u16,
  start: u8,
  picks: List<(u8, u8)>,
  seed: u64,
) {
  pond = Pond(samples.shape(samples.with_corner_pad, bits))
  count = pond.pad_count()
  clues = picks.first_items(3).map(((step, pad)) => Clue { step: step % count, pad: pad % count })
  expect_same_as_model(Puzzle { pond, start: start % count, clues }, seed)
}

test "two dead ends are seen without trying a jump" {
  sketch = """
    ####
    ###.
    ###.
    #...
    """

  findings = find_orders(Puzzle { pond: Pond(samples.shape(sketch)), start: 0 }, no_limits)
  expect findings == Findings { orders: [], is_complete: true, jumps_tried: 0 }
}
