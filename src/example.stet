// The puzzle that a book can show already solved.
import ./notation
import ./verdict { Budget, Solved }
import ./wording

// This is what `make --level medium --seed 40` prints. It's small, and has three jumps across
// sunken pads.
const grid = """
  o o o o o .
  o . o . o o
  1 o o o . .
  o o o . . .
  """

pub fn solved() -> Solved {
  puzzle = notation.parse_puzzle(grid) catch _ { panic("the example is a puzzle") }
  var budget = Budget(10_000)
  :one(found) = verdict.judge(puzzle, edit budget) else panic("the example has one order")
  found
}

pub fn heading(shown: Solved) -> Text { "Example: {wording.pad_count(shown)}" }
