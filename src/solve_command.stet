// The command `solve`.
part of main

// This takes a few seconds.
const jumps_to_solve = 50_000_000

fn parse(text: Str) -> Puzzle {
  notation.parse_puzzle(text) catch notation.Mistake(mistake) {
    fail Failure.bad_input(mistake.message())
  }
}

const no_order = "no order works"
const too_many_orders = "there are too many orders to search. Try a higher --effort"

// Whether it only says that no order works if that's true, and doesn't give up on a pond in pieces.
spec fn Failure.is_fair_to(self, puzzle: Puzzle) -> Bool {
  match self {
    :no_puzzle(message) => message != no_order
      or every order: List<Pad> { not rules.solves(puzzle, order) }
    :gave_up(_) => not pieces.is_split(puzzle.pond.cells)
    :bad_input(_) => true
  }
}

fn solve(text: Str, effort: Int) -> Sheet {
  // Rows that are uneven or run together get no answer, either printed or drawn.
  claim before io.write_stdout(_) {
    notation.are_even(text.lines()) and notation.has_rows_apart(text)
  }

  claim if succeeds {
    notation.are_even(text.lines()) and notation.has_rows_apart(text)
  }

  claim if fails Failure(failure) and failure is not :bad_input(_) {
    failure.is_fair_to(parse(text))
  }

  puzzle = parse(text)
  var budget = Budget(effort * jumps_to_solve)
  match verdict.judge_any_pond(puzzle, edit budget) {
    :one(solved) => {
      io.write_stdout(notation.order_text(puzzle.pond, solved.order))
      Sheet { solved, caption: solved.order.size.with_noun("pad", "pads") }
    }
    :several(first, second) => {
      grids = [first, second].map(order => notation.order_text(puzzle.pond, order))
      io.write_stdout(grids.join("\n"))
      fail Failure.no_puzzle("more than one order works, and these are two of them")
    }
    :impossible => fail Failure.no_puzzle(no_order)
    :undecided => fail Failure.gave_up(too_many_orders)
  }
}
