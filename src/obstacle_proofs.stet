// Why no puzzle gets past an obstacle.
part of obstacle

proof fn crossing_takes_room(request: Request, puzzle: Puzzle, order: [Pad]) {
  require request.is_met_by(puzzle, order), request.level is not :easy
  claim request.pads >= 5 and request.width != 1 and request.height != 1

  cells = puzzle.pond.cells
  step = range_list(1, order.size).first_where(at => passes_a_pad(cells, order[at - 1], order[at]))
    else return
  crossing_comes_late(puzzle, order, step)
  if request.width == 1 or request.height == 1 { line_is_followed_one_way(puzzle, order, step) }
}

// Three jumps can't bring the frog back over a pad, unless one of them turns back.
proof fn crossing_comes_late(puzzle: Puzzle, path: [Pad], step: Int) {
  require is_route(puzzle, path), 1 <= step < path.size
  require passes_a_pad(puzzle.pond.cells, path[step - 1], path[step])
  claim step >= 4
}

// In one line the frog can't turn, so every sunken pad is behind it.
proof fn line_is_followed_one_way(puzzle: Puzzle, path: [Pad], step: Int) {
  require is_route(puzzle, path), 1 <= step < path.size
  require (every cell in puzzle.pond.cells { cell.x == 0 })
    or every cell in puzzle.pond.cells { cell.y == 0 }
  claim every earlier in 0..step - 1 {
    rules.lies_between(
      puzzle.pond.cells[path[earlier]],
      puzzle.pond.cells[path[step - 1]],
      puzzle.pond.cells[path[step]],
    )
  }

  claim not passes_a_pad(puzzle.pond.cells, path[step - 1], path[step])

  prove is_legal_jump(puzzle.pond.cells, path, step)

  if step > 1 { line_is_followed_one_way(puzzle, path, step - 1) }
}

// Two ponds that fill the same rectangle differ only in how their pads are listed.
proof fn full_ponds_share_routes(plan: Plan, full: Pond, puzzle: Puzzle, order: [Pad]) {
  require plan.pads == plan.width * plan.height, plan.is_met_by(full), plan.is_met_by(puzzle.pond)
  require clears_pond(puzzle, order), has_its_share(puzzle.pond.cells, order, plan.level)
  claim any same: List<Pad> {
    fitter.clears(full, same) and has_its_share(full.cells, same, plan.level)
  }

  cells = puzzle.pond.cells
  prove every cell in cells { full.cells.has(cell) } by { full_pond_has_cell(plan, full, cell) }

  same = order.map(pad => full.cells.find(cells[pad]) else 0)

  // Each pad is swapped for the one in the same cell, so the frog makes the same jumps.
  prove is_same_route(cells, order, full.cells, same)
  route_carries_over(puzzle, order, full, same)
  crossings_carry_over(cells, order, full.cells, same)
}

proof fn full_pond_has_cell(plan: Plan, full: Pond, cell: Cell) {
  require plan.pads == plan.width * plan.height, plan.is_met_by(full)
  require 0 <= cell.x < plan.width and 0 <= cell.y < plan.height
  claim full.cells.has(cell)

  pigeonhole_in_range(full.cells, other => other.y * plan.width + other.x, 0, plan.pads)
  prove 0 <= cell.y * plan.width + cell.x < plan.pads
}

// Whether the two lists have the same cells, and the two orders visit them alike.
spec fn is_same_route(cells: [Cell], order: [Pad], others: [Cell], same: [Pad]) -> Bool {
  cells.size == others.size
    and order.size == same.size
    and (every cell in cells { others.has(cell) })
    and (every cell in others { cells.has(cell) })
    and every step in 0..order.size {
      order[step] < cells.size
        and same[step] < others.size
        and cells[order[step]] == others[same[step]]
    }
}

proof fn route_carries_over(puzzle: Puzzle, order: [Pad], other: Pond, same: [Pad]) {
  require clears_pond(puzzle, order), is_same_route(puzzle.pond.cells, order, other.cells, same)
  claim fitter.clears(other, same)

  prove every step in 1..same.size { is_legal_jump(other.cells, same, step) } by {
    jump_carries_over(puzzle.pond, order, other, same, step)
  }

  prove every pad in 0..other.cells.size { same.has(pad) }
}

proof fn jump_carries_over(one: Pond, order: [Pad], other: Pond, same: [Pad], step: Int) {
  require is_legal_jump(one.cells, order, step), is_same_route(one.cells, order, other.cells, same)
  claim is_legal_jump(other.cells, same, step)
}

proof fn crossings_carry_over(cells: [Cell], order: [Pad], others: [Cell], same: [Pad]) {
  require is_same_route(cells, order, others, same)
  claim rules.crossings(cells, order) == rules.crossings(others, same)
}
