// Decides whether a puzzle has exactly one order.
import ./pieces
import ./pond { Pad }
import ./puzzle { Puzzle }
import ./rules { agrees_with, clears_pond, solves }
import ./search { Findings, Limits }

// A puzzle, and the only order that solves it. Only `judge` can make one, and all that the program
// offers as a puzzle is one of these.
pub type Solved { pub readonly puzzle: Puzzle, pub readonly order: List<Pad> }
  claim solves(@puzzle, @order)
  claim every other: List<Pad> {
    if solves(@puzzle, other) { other == @order }
  }

// The reader has the numbers on the pads to go by, and not the list of clues. They mark the start,
// and leave the answer as the only order.
pub proof fn numbers_leave_one_order(solved: Solved, order: [Pad]) {
  claim solved.puzzle.numbers()[solved.puzzle.start] == 1
  claim if clears_pond(solved.puzzle, order) {
    agrees_with(solved.puzzle.numbers(), order) == (order == solved.order)
  }
}

pub type Verdict = one(Solved) | several(List<Pad>, List<Pad>) | impossible | undecided

// Work is counted in jumps tried and not in seconds, so that a seed gives the same puzzle on any
// machine.
pub type Budget { pub readonly per_search: Int, pub readonly spent: Int = 0 }

pub fn Budget.new(per_search: Int) -> Budget { Budget { per_search } }

pub fn Budget.search(edit self, puzzle: Puzzle, max_orders: Int, seed: u64 = 0) -> Findings {
  findings = search.find_orders(puzzle, Limits { orders: max_orders, jumps: @per_search }, seed)
  @spent += findings.jumps_tried
  findings
}

pub fn judge(take puzzle: Puzzle, edit budget: Budget) -> Verdict {
  claim if result is :one(solved) { solved.puzzle == old puzzle }
  claim if result is :several(first, second) {
    first != second and solves(old puzzle, first) and solves(old puzzle, second)
  }

  claim if result is :impossible {
    every order: List<Pad> { not solves(old puzzle, order) }
  }

  // It only gives up once it has tried all the jumps that it's allowed.
  claim if result is :undecided { budget.spent >= old budget.spent + budget.per_search }
  claim budget.spent >= old budget.spent and budget.per_search == old budget.per_search

  findings = budget.search(puzzle, 2)
  match findings.orders {
    [first, second, ..] => :several(first, second)
    [order] if findings.is_complete => :one(Solved { puzzle, order })
    [] if findings.is_complete => :impossible
    else => :undecided
  }
}

// For a pond that may be in pieces. One that's known to have a route doesn't need this check.
pub fn judge_any_pond(puzzle: Puzzle, edit budget: Budget) -> Verdict {
  claim if result is :impossible {
    every order: List<Pad> { not solves(puzzle, order) }
  }

  claim if pieces.is_split(puzzle.pond.cells) {
    result is :impossible and budget.spent == old budget.spent
  }

  if pieces.is_in_one_piece(puzzle.pond) { return judge(puzzle, edit budget) }
  prove every order: List<Pad> { not solves(puzzle, order) } by {
    pieces.split_pond_has_no_route(puzzle, order)
  }

  :impossible
}

pub fn Solved.crossings(self) -> Int { @puzzle.pond.crossings(@order) }
