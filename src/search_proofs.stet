// Why the search finds every order, and nothing else.
part of search

spec fn begins(order: [Pad], path: [Pad]) -> Bool {
  path.size <= order.size and every step in 0..path.size { order[step] == path[step] }
}

spec fn completes(puzzle: Puzzle, path: [Pad], order: [Pad]) -> Bool {
  solves(puzzle, order) and begins(order, path)
}

spec fn ends_on(order: [Pad], last: Pad?) -> Bool { last is none or order.last() == last }

spec fn are_solutions(puzzle: Puzzle, orders: [List<Pad>]) -> Bool {
  orders.all_distinct(order => order) and every order in orders { solves(puzzle, order) }
}

// Whether exactly the pads that the frog has left have sunk.
spec fn has_sunk(puzzle: Puzzle, afloat: [Bool], path: [Pad]) -> Bool {
  is_afloat_after(puzzle, afloat, path, path.size - 1)
}

spec fn is_afloat_after(puzzle: Puzzle, afloat: [Bool], path: [Pad], steps: Int) -> Bool {
  afloat.size == puzzle.pond.cells.size
    and every pad in 0..afloat.size { afloat[pad] == not is_visited_before(path, steps, pad) }
}

spec fn heading_into(cells: [Cell], path: [Pad], step: Int) -> Heading? {
  if not (1 <= step < path.size and path[step - 1] < cells.size and path[step] < cells.size) {
    return none
  }

  cells[path[step - 1]].heading_to(cells[path[step]])
}

spec fn way_back(cells: [Cell], path: [Pad]) -> Heading? {
  (try heading_into(cells, path, path.size - 1)).opposite()
}

// Whether the order's jump at this step is among the first few headings, counting from `first`.
spec fn was_tried(puzzle: Puzzle, order: [Pad], step: Int, first: Int, turns: Int) -> Bool {
  heading_into(puzzle.pond.cells, order, step) is some(heading)
    and (Int(heading) + 4 - first) % 4 < turns
}

spec fn Schedule.follows_from(self, puzzle: Puzzle) -> Bool {
  count = puzzle.pond.cells.size
  @pad_at.size == count
    and @step_of.size == count
    and (every step in 0..count {
      if @pad_at[step] is some(pad) { puzzle.clues.has(Clue { step, pad }) }
    })
    and every pad in 0..count {
      if @step_of[pad] is some(step) { puzzle.clues.has(Clue { step, pad }) }
    }
}

proof fn route_has_no_repeats(puzzle: Puzzle, path: [Pad]) {
  require is_route(puzzle, path)
  claim path.all_distinct(pad => pad)
}

proof fn full_route_visits_all(puzzle: Puzzle, path: [Pad]) {
  require is_route(puzzle, path), path.size == puzzle.pond.cells.size
  claim every pad in 0..path.size { path.has(pad) }

  pigeonhole_in_range(path, pad => pad, 0, path.size)
}

// The next jump of any solution is one that the search tries.
proof fn jump_is_found(
  puzzle: Puzzle,
  afloat: [Bool],
  path: [Pad],
  order: [Pad],
  heading: Heading,
) {
  require is_route(puzzle, path), completes(puzzle, path, order)
  require is_afloat_after(puzzle, afloat, path, path.size)
  require heading_into(puzzle.pond.cells, order, path.size) == heading
  claim heading != way_back(puzzle.pond.cells, path)
  claim puzzle.pond.landing(afloat, path[path.size - 1], heading) == order[path.size]

  prove rules.is_legal_jump(puzzle.pond.cells, order, path.size)
}

// Each jump that the search tries follows the rules.
proof fn found_jump_is_legal(
  puzzle: Puzzle,
  afloat: [Bool],
  path: [Pad],
  heading: Heading,
  next: Pad,
) {
  require is_route(puzzle, path), is_afloat_after(puzzle, afloat, path, path.size)
  require heading != way_back(puzzle.pond.cells, path)
  require puzzle.pond.landing(afloat, path[path.size - 1], heading) == next
  claim is_route(puzzle, path + [next])
  claim has_sunk(puzzle, afloat, path + [next])
  claim heading_into(puzzle.pond.cells, path + [next], path.size) == heading

  cells = puzzle.pond.cells
  longer = path + [next]
  prove every step in 1..path.size { rules.is_legal_jump(cells, longer, step) }
}

// The frog comes to a pad from one that's afloat now, and leaves in another heading for a second.
proof fn pad_has_company(puzzle: Puzzle, afloat: [Bool], path: [Pad], order: [Pad], pad: Pad) {
  require is_route(puzzle, path), completes(puzzle, path, order), has_sunk(puzzle, afloat, path)
  require pad < afloat.size and afloat[pad], pad != path[path.size - 1]
  claim ways_from(puzzle.pond, afloat, pad) >= if ends_on(order, pad) { 1 } else { 2 }

  cells = puzzle.pond.cells
  route_has_no_repeats(puzzle, order)
  step = order.find(pad) else return
  back = cells[pad].heading_to(cells[order[step - 1]])
  prove back is some(way) and puzzle.pond.landing(afloat, pad, way) is not none
  if step + 1 < order.size {
    prove afloat[order[step + 1]]
    onward = cells[pad].heading_to(cells[order[step + 1]])
    prove onward != back
    prove onward is some(way) and puzzle.pond.landing(afloat, pad, way) is not none
  }
}
