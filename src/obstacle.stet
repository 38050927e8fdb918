// Recognizes some of the plans that no puzzle can meet, however long the search.
import ./builder { Plan }
import ./fitter
import ./pond { Pond }

pub type Obstacle =
  | too_few_pads
  | single_line
  | full_pond  // The pads can only lie one way, and none of their routes is hard enough.

// The frog has to leave a pad's line, go round two corners, and come back to jump over it.
pub const fewest_pads_to_cross = 5

// If this returns none, there may still be no puzzle.
pub fn find(plan: Plan) -> Obstacle? {
  if not plan.level.wants_crossings() { return none }
  if plan.pads < fewest_pads_to_cross { return :too_few_pads }
  if plan.width == 1 or plan.height == 1 { return :single_line }
  if plan.width.checked_mul(plan.height) == plan.pads
      and fitter.is_too_easy(Pond(plan.all_cells()), plan.level) {
    return :full_pond
  }

  none
}
