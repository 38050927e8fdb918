// Solves a puzzle that the user has typed, for both `solve` and `book`.
import ./notation { Mistake, has_sound_rows, parse_puzzle }
import ./pieces
import ./pond { Pad, Pond }
import ./rules
import ./verdict { Budget, Solved }

// Why a text gets no answer.
pub type Unsolved =
  | unreadable(Mistake)
  | several_orders(pond: Pond, first: List<Pad>, second: List<Pad>)
  | no_order
  | too_many_orders  // The search gave up.

// This is for an effort of 1, and takes a few seconds.
const jumps_to_solve = 50_000_000

pub fn solve_text(text: Str, effort: Int) -> Solved {
  // No order is offered for rows that are uneven or run together.
  claim if succeeds or fails Unsolved(:several_orders(_, _, _)) { has_sound_rows(text) }

  // It only says that no order works if that's true, and doesn't give up on a pond in pieces.
  claim if fails Unsolved(:no_order) {
    every order: List<Pad> { not rules.solves(parse_puzzle(text), order) }
  }

  claim if fails Unsolved(:too_many_orders) { not pieces.is_split(parse_puzzle(text).pond.cells) }

  puzzle = parse_puzzle(text) catch mistake { fail Unsolved.unreadable(mistake) }
  var budget = Budget(effort * jumps_to_solve)
  match verdict.judge_any_pond(puzzle, edit budget) {
    :one(solved) => solved
    :several(first, second) => fail Unsolved.several_orders(puzzle.pond, first, second)
    :impossible => fail Unsolved.no_order
    :undecided => fail Unsolved.too_many_orders
  }
}

test "a text is solved, or the reason is given" {
  expect solve_text("1 2\no o", 1).order == [0, 1, 3, 2]
  expect solve_text("o o", 1) fails Unsolved.unreadable(:no_start)
  expect solve_text("1 o\no o", 1) fails Unsolved.several_orders(_, _, _)
  expect solve_text("o 1 o", 1) fails Unsolved.no_order
  expect solve_text("1 2\no o", 0) fails Unsolved.too_many_orders
}
