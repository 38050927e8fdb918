// Finds out whether a pond falls into pieces that the frog can't get between. The search would take
// too long to do that, since it would try every way round one piece.
import ./pond { Cell, Heading, Pad, Pond }
import ./puzzle { Puzzle }
import ./rules

part pieces_proofs

// Whether some pads share no row or column with any of the rest.
pub spec fn is_split(cells: [Cell]) -> Bool {
  any piece: List<Bool> {
    is_cut_off(cells, piece) and piece.has(true) and piece.has(false)
  }
}

// `piece` says for each pad whether it belongs.
spec fn is_cut_off(cells: [Cell], piece: [Bool]) -> Bool {
  piece.size == cells.size and every inner in 0..cells.size {
    every outer in 0..cells.size {
      if piece[inner] and not piece[outer] {
        cells[inner].x != cells[outer].x and cells[inner].y != cells[outer].y
      }
    }
  }
}

// Spreads out from the first pad by every jump, and sees whether that reaches them all.
pub fn is_in_one_piece(pond: Pond) -> Bool {
  require pond.cells.size >= 1
  claim result == not is_split(pond.cells)

  afloat = List.filled(pond.pad_count(), true)
  var reached = List.filled(pond.pad_count(), false), waiting: List<Pad> = [0]
  reached[0] = true
  while waiting.pop() is some(pad) {
    invariant is_one_side(pond.cells, reached, waiting)

    // A pad that has been reached is either waiting, or all of its jumps have been tried.
    invariant are_followed(pond, afloat, reached, waiting, none)

    for way, heading in Heading.all {
      invariant are_followed(pond, afloat, reached, waiting, pad)
      invariant is_followed_up_to(way, pond, afloat, reached, pad)

      next = pond.landing(afloat, pad, heading) else continue
      if reached[next] { continue }
      reached[next] = true
      waiting.push(next)
    }
  }

  proof followed_piece_is_cut_off(pond, afloat, reached)
  not reached.has(false)
}
