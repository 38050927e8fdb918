// Recognizes some of the requests that no puzzle can meet, however long the search.
import ./builder { Plan }
import ./fitter
import ./level { Level, has_its_share }
import ./pond { Cell, Pad, Pond }
import ./puzzle { Puzzle }
import ./rules { clears_pond, is_legal_jump, is_route, passes_a_pad }

part obstacle_proofs

// Unlike a plan's, a side that the user didn't limit may have any length.
pub data Request { level: Level, pads: Int, width: Int?, height: Int? }
  where pads >= 1, (width else 1) >= 1, (height else 1) >= 1

pub type Obstacle =
  | too_few_pads
  | single_line
  | full_pond  // The pads can only lie one way, and none of their routes is hard enough.

// The frog has to leave a pad's line, go round two corners, and come back to jump over it.
pub const fewest_pads_to_cross = 5

// Whether the puzzle has the size that was asked for, and this order clears it and is hard enough.
pub spec fn Request.is_met_by(self, puzzle: Puzzle, order: [Pad]) -> Bool {
  cells = puzzle.pond.cells
  cells.size == @pads
    and (if @width is some(width) {
      every cell in cells { 0 <= cell.x < width }
    })
    and (if @height is some(height) {
      every cell in cells { 0 <= cell.y < height }
    })
    and clears_pond(puzzle, order)
    and has_its_share(cells, order, @level)
}

// If this returns none, there may still be no puzzle.
pub fn find(request: Request) -> Obstacle? {
  claim if result is not none {
    every puzzle: Puzzle {
      every order: List<Pad> { not request.is_met_by(puzzle, order) }
    }
  }

  if not request.level.wants_crossings() { return none }
  prove every puzzle: Puzzle {
    every order: List<Pad> {
      if request.is_met_by(puzzle, order) {
        request.pads >= 5 and request.width != 1 and request.height != 1
      }
    }
  } by {
    crossing_takes_room(request, puzzle, order)
  }

  if request.pads < fewest_pads_to_cross { return :too_few_pads }
  if request.width == 1 or request.height == 1 { return :single_line }

  plan = Plan {
    level: request.level,
    pads: request.pads,
    width: try request.width,
    height: try request.height,
  }

  if plan.width.checked_mul(plan.height) != plan.pads { return none }
  full = Pond(plan.all_cells())
  if not fitter.is_too_easy(full, plan.level) { return none }
  prove every puzzle: Puzzle {
    every order: List<Pad> {
      if request.is_met_by(puzzle, order) {
        any same: List<Pad> {
          fitter.clears(full, same) and has_its_share(full.cells, same, plan.level)
        }
      }
    }
  } by {
    full_ponds_share_routes(plan, full, puzzle, order)
  }

  :full_pond
}
