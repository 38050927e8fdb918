// The rules of the puzzle, in the spec's words. Claims are stated in these terms. They never run,
// and call none of the program's functions.
import ./pond { Cell, Pad }
import ./puzzle { Puzzle }

pub spec fn solves(puzzle: Puzzle, order: [Pad]) -> Bool {
  clears_pond(puzzle, order) and every clue in puzzle.clues { order[clue.step] == clue.pad }
}

// Whether the order agrees with the number that the reader sees on each pad, if there is one.
pub spec fn agrees_with(numbers: [Int?], order: [Pad]) -> Bool {
  every pad in 0..numbers.size {
    if numbers[pad] is some(number) { 1 <= number <= order.size and order[number - 1] == pad }
  }
}

pub spec fn clears_pond(puzzle: Puzzle, order: [Pad]) -> Bool {
  count = puzzle.pond.cells.size
  order.size == count and is_route(puzzle, order) and every pad in 0..count { order.has(pad) }
}

// Whether the frog can get this far from the marked start.
pub spec fn is_route(puzzle: Puzzle, path: [Pad]) -> Bool {
  path.size >= 1
    and path[0] == puzzle.start
    and (every pad in path { pad < puzzle.pond.cells.size })
    and every step in 1..path.size { is_legal_jump(puzzle.pond.cells, path, step) }
}

// Whether the frog can jump to path[step], once it has visited the pads before that.
pub spec fn is_legal_jump(cells: [Cell], path: [Pad], step: Int) -> Bool {
  if not (1 <= step < path.size and every pad in path { pad < cells.size }) { return false }

  from = cells[path[step - 1]]
  to = cells[path[step]]
  not is_visited_before(path, step, path[step])
    and (from.x == to.x or from.y == to.y)
    and (every pad in 0..cells.size {
      if lies_between(from, cells[pad], to) { is_visited_before(path, step, pad) }
    })
    and (step == 1 or not turns_back(cells[path[step - 2]], from, to))
}

pub spec fn is_visited_before(path: [Pad], step: Int, pad: Int) -> Bool {
  any earlier in 0..min(step, path.size) { path[earlier] == pad }
}

pub spec fn lies_between(a: Cell, middle: Cell, b: Cell) -> Bool {
  (a.x == middle.x and middle.x == b.x and (a.y < middle.y < b.y or b.y < middle.y < a.y))
    or (a.y == middle.y and middle.y == b.y and (a.x < middle.x < b.x or b.x < middle.x < a.x))
}

// Whether going from a to b and then to c reverses.
pub spec fn turns_back(a: Cell, b: Cell, c: Cell) -> Bool {
  (a.x == b.x and b.x == c.x and (a.y < b.y) == (c.y < b.y))
    or (a.y == b.y and b.y == c.y and (a.x < b.x) == (c.x < b.x))
}

// Counts the jumps that pass over a pad. In a legal route, that pad has already sunk.
pub spec fn crossings(cells: [Cell], order: [Pad]) -> Int {
  range_list(1, order.size).count(step => passes_a_pad(cells, order[step - 1], order[step]))
}

pub spec fn passes_a_pad(cells: [Cell], from: Pad, to: Pad) -> Bool {
  from < cells.size
    and to < cells.size
    and any pad in 0..cells.size { lies_between(cells[from], cells[pad], cells[to]) }
}
