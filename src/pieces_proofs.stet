// Why spreading out from one pad finds its whole piece, and why a pond in pieces has no route.
part of pieces

// Whether these pads are on the first pad's side of every split.
spec fn keeps_to_one_side(cells: [Cell], reached: [Bool]) -> Bool {
  reached.size == cells.size and every piece: List<Bool> {
    if is_cut_off(cells, piece) {
      every pad in 0..cells.size {
        if reached[pad] { piece[pad] == piece[0] }
      }
    }
  }
}

// The same, of a piece that has the first pad and all those that are waiting.
spec fn is_one_side(cells: [Cell], reached: [Bool], waiting: [Pad]) -> Bool {
  keeps_to_one_side(cells, reached)
    and reached.size >= 1
    and reached[0]
    and every pad in waiting { pad < reached.size and reached[pad] }
}

spec fn lands_in(pond: Pond, afloat: [Bool], piece: [Bool], from: Int, heading: Heading) -> Bool {
  0 <= from < pond.cells.size
    and afloat.size == pond.cells.size
    and piece.size == pond.cells.size
    and if pond.landing(afloat, from, heading) is some(next) { piece[next] }
}

// Whether every jump from this pad stays in the piece, if the pad is in it.
spec fn is_followed(pond: Pond, afloat: [Bool], piece: [Bool], pad: Int) -> Bool {
  0 <= pad < piece.size
    and if piece[pad] {
      every heading: Heading { lands_in(pond, afloat, piece, pad, heading) }
    }
}

// The same, for this many of the headings.
spec fn is_followed_up_to(ways: Int, pond: Pond, afloat: [Bool], piece: [Bool], pad: Pad) -> Bool {
  every heading: Heading {
    if Int(heading) < ways { lands_in(pond, afloat, piece, pad, heading) }
  }
}

// Whether each pad has been followed, unless it's waiting or is being followed now.
spec fn are_followed(
  pond: Pond,
  afloat: [Bool],
  piece: [Bool],
  waiting: [Pad],
  current: Pad?,
) -> Bool {
  every pad in 0..piece.size {
    current == pad or waiting.has(pad) or is_followed(pond, afloat, piece, pad)
  }
}

proof fn followed_piece_is_cut_off(pond: Pond, afloat: [Bool], piece: [Bool]) {
  require piece.size == pond.cells.size,
    afloat.size == piece.size,
    every is_afloat in afloat { is_afloat }
  require every pad in 0..piece.size { is_followed(pond, afloat, piece, pad) }
  claim is_cut_off(pond.cells, piece)

  prove every inner in 0..piece.size {
    every outer in 0..piece.size {
      if piece[inner] and pond.cells[inner].heading_to(pond.cells[outer]) is not none {
        piece[outer]
      }
    }
  } by {
    line_is_reached(pond, afloat, piece, inner, outer)
  }
}

// Short jumps lead from a pad to each of the others in its row or column.
proof fn line_is_reached(pond: Pond, afloat: [Bool], piece: [Bool], from: Pad, to: Pad) {
  require piece.size == pond.cells.size,
    afloat.size == piece.size,
    every is_afloat in afloat { is_afloat }
  require every pad in 0..piece.size { is_followed(pond, afloat, piece, pad) }
  require from < piece.size, to < piece.size, piece[from]
  require pond.cells[from].heading_to(pond.cells[to]) is not none
  claim piece[to]
  decreases (pond.cells[from].x - pond.cells[to].x).abs()
    + (pond.cells[from].y - pond.cells[to].y).abs()

  heading = pond.cells[from].heading_to(pond.cells[to]) else return
  next = pond.landing(afloat, from, heading) else return
  if next != to { line_is_reached(pond, afloat, piece, next, to) }
}

// Each jump stays in the piece where the frog started.
pub proof fn split_pond_has_no_route(puzzle: Puzzle, order: [Pad]) {
  require is_split(puzzle.pond.cells)
  claim not rules.clears_pond(puzzle, order)

  cells = puzzle.pond.cells
  prove every piece: List<Bool> {
    if is_cut_off(cells, piece) and rules.clears_pond(puzzle, order) {
      every pad in 0..cells.size { piece[pad] == piece[puzzle.start] }
    }
  } by {
    route_stays_in_piece(puzzle, order, piece, order.size)
  }
}

proof fn route_stays_in_piece(puzzle: Puzzle, path: [Pad], piece: [Bool], steps: Int) {
  require is_cut_off(puzzle.pond.cells, piece),
    rules.is_route(puzzle, path),
    1 <= steps <= path.size
  claim every step in 0..steps { piece[path[step]] == piece[puzzle.start] }

  if steps > 1 { route_stays_in_piece(puzzle, path, piece, steps - 1) }
}
