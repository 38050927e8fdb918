// Finds out whether a pond falls into pieces that the frog can't get between. The search would take
// too long to do that, since it would try every way round one piece.
import ./pond { Cell, Heading, Pad, Pond }
import ./puzzle { Puzzle }
import ./rules

// Whether some pads share no row or column with any of the rest.
pub spec fn is_split(cells: [Cell]) -> Bool {
  any piece: List<Bool> {
    is_cut_off(cells, piece) and piece.has(true) and piece.has(false)
  }
}

// `piece` says for each pad whether it belongs.
spec fn is_cut_off(cells: [Cell], piece: [Bool]) -> Bool {
  piece.size == cells.size and every inner in 0..cells.size {
    every outer in 0..cells.size {
      if piece[inner] and not piece[outer] {
        cells[inner].x != cells[outer].x and cells[inner].y != cells[outer].y
      }
    }
  }
}

pub fn is_in_one_piece(pond: Pond) -> Bool {
  require pond.cells.size >= 1
  claim result == not is_split(pond.cells)

  afloat = List.filled(pond.pad_count(), true)
  var reached = List.filled(pond.pad_count(), false), waiting: List<Pad> = [0]
  reached[0] = true
  while waiting.pop() is some(pad) {
    invariant reached.size == afloat.size and reached[0]
    invariant keeps_to_one_side(pond.cells, reached)
      and every other in waiting { other < reached.size and reached[other] }
    invariant every other in 0..reached.size {
      waiting.has(other) or is_followed(pond, afloat, reached, other)
    }

    for way, heading in Heading.all {
      invariant every other in 0..reached.size {
        other == pad or waiting.has(other) or is_followed(pond, afloat, reached, other)
      }

      invariant every tried: Heading {
        if Int(tried) < way { lands_in(pond, afloat, reached, pad, tried) }
      }

      next = pond.landing(afloat, pad, heading) else continue
      if reached[next] { continue }
      reached[next] = true
      waiting.push(next)
    }
  }

  prove every inner in 0..reached.size {
    every outer in 0..reached.size {
      if reached[inner] and pond.cells[inner].heading_to(pond.cells[outer]) is not none {
        reached[outer]
      }
    }
  } by {
    line_is_reached(pond, afloat, reached, inner, outer)
  }

  not reached.has(false)
}

// Whether these pads are on the first pad's side of every split.
spec fn keeps_to_one_side(cells: [Cell], reached: [Bool]) -> Bool {
  reached.size == cells.size and every piece: List<Bool> {
    if is_cut_off(cells, piece) {
      every pad in 0..cells.size {
        if reached[pad] { piece[pad] == piece[0] }
      }
    }
  }
}

spec fn lands_in(pond: Pond, afloat: [Bool], piece: [Bool], from: Int, heading: Heading) -> Bool {
  0 <= from < pond.cells.size
    and afloat.size == pond.cells.size
    and piece.size == pond.cells.size
    and if pond.landing(afloat, from, heading) is some(next) { piece[next] }
}

// Whether every jump from this pad stays in the piece, if the pad is in it.
spec fn is_followed(pond: Pond, afloat: [Bool], piece: [Bool], pad: Int) -> Bool {
  0 <= pad < piece.size
    and if piece[pad] {
      every heading: Heading { lands_in(pond, afloat, piece, pad, heading) }
    }
}

// Short jumps lead from a pad to each of the others in its row or column.
proof fn line_is_reached(pond: Pond, afloat: [Bool], piece: [Bool], from: Pad, to: Pad) {
  require piece.size == pond.cells.size,
    afloat.size == piece.size,
    every is_afloat in afloat { is_afloat }
  require every pad in 0..piece.size { is_followed(pond, afloat, piece, pad) }
  require from < piece.size, to < piece.size, piece[from]
  require pond.cells[from].heading_to(pond.cells[to]) is not none
  claim piece[to]
  decreases (pond.cells[from].x - pond.cells[to].x).abs()
    + (pond.cells[from].y - pond.cells[to].y).abs()

  heading = pond.cells[from].heading_to(pond.cells[to]) else return
  next = pond.landing(afloat, from, heading) else return
  if next != to { line_is_reached(pond, afloat, piece, next, to) }
}

// Each jump stays in the piece where the frog started.
pub proof fn split_pond_has_no_route(puzzle: Puzzle, order: [Pad]) {
  require is_split(puzzle.pond.cells)
  claim not rules.clears_pond(puzzle, order)

  cells = puzzle.pond.cells
  prove every piece: List<Bool> {
    if is_cut_off(cells, piece) and rules.clears_pond(puzzle, order) {
      every pad in 0..cells.size { piece[pad] == piece[puzzle.start] }
    }
  } by {
    route_stays_in_piece(puzzle, order, piece, order.size)
  }
}

proof fn route_stays_in_piece(puzzle: Puzzle, path: [Pad], piece: [Bool], steps: Int) {
  require is_cut_off(puzzle.pond.cells, piece),
    rules.is_route(puzzle, path),
    1 <= steps <= path.size
  claim every step in 0..steps { piece[path[step]] == piece[puzzle.start] }

  if steps > 1 { route_stays_in_piece(puzzle, path, piece, steps - 1) }
}
