import ./model
import ./pond { Cell, Pond }
import ./puzzle { Clue }
import ./samples

fn verdict_on(puzzle: Puzzle, jumps: Int) -> Verdict {
  var budget = Budget(jumps)
  judge_any_pond(puzzle, edit budget)
}

test "a square can be gone round either way, until a number is revealed" {
  pond = Pond(samples.full_rectangle(2, 2))
  expect verdict_on(Puzzle { pond, start: 0 }, 100) is :several(_, _)
  clues: List<Clue> = [Clue { step: 1, pad: 2 }]
  expect verdict_on(Puzzle { pond, start: 0, clues }, 100) is :one(solved)
    and solved.order == [0, 2, 3, 1]
}

test "a search that's cut short is undecided, and never wrong" (bits: u16, start: u8, jumps: u8) {
  pond = Pond(samples.shape(samples.with_corner_pad, bits))
  puzzle = Puzzle { pond, start: start % pond.pad_count() }
  orders = model.all_orders(puzzle)
  var budget = Budget(jumps)
  found = if each(true, false) {
    judge(puzzle, edit budget)
  } else {
    judge_any_pond(puzzle, edit budget)
  }

  match found {
    :one(solved) => expect orders == [solved.order]
    :several(first, second) => expect first != second and orders.has(first) and orders.has(second)
    :impossible => expect orders.is_empty()
    :undecided => expect budget.spent == jumps
  }
}

test "a pond in pieces takes no search, however its rows and columns are mixed" (
  one: u16,
  other: u16,
  start: u8,
) {
  // One piece has the even rows and columns, and the other has the odd ones.
  even = samples.shape(samples.with_corner_square, one)
  odd = samples.shape(samples.with_corner_square, other)
  cells = even.map(cell => Cell { x: 2 * cell.x, y: 2 * cell.y })
    + odd.map(cell => Cell { x: 2 * cell.x + 1, y: 2 * cell.y + 1 })
  expect verdict_on(Puzzle { pond: Pond(cells), start: start % cells.size }, 0) is :impossible
}
