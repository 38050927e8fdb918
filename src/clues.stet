// Takes away the numbers that a puzzle doesn't need.
import ./pond { Pad }
import ./puzzle { Clue, Puzzle }
import ./rules
import ./verdict { Budget, Solved }

pub type Trimmed {
  pub readonly solved: Solved,
  // How many clues were kept because a search gave up. Each of the others is known to be needed.
  pub readonly doubtful_clues: Size,
}
  claim if @doubtful_clues == 0 {
    every clue in @solved.puzzle.clues { is_needed(@solved, clue) }
  }

// Whether a different order would work if this number were hidden.
spec fn is_needed(solved: Solved, hidden: Clue) -> Bool {
  any rival: List<Pad> {
    rival != solved.order and solves_apart_from(solved.puzzle, hidden, rival)
  }
}

spec fn solves_apart_from(puzzle: Puzzle, hidden: Clue, order: [Pad]) -> Bool {
  rules.clears_pond(puzzle, order)
    and every clue in puzzle.clues { clue == hidden or order[clue.step] == clue.pad }
}

// Tries the clues from last to first. One pass is enough, since a clue that's needed is still
// needed once others have gone.
pub fn trim(solved: Solved, edit budget: Budget) -> Trimmed {
  claim result.solved.puzzle.pond == solved.puzzle.pond
  claim result.solved.puzzle.start == solved.puzzle.start

  var best = solved, doubtful_clues = 0
  for index in reverse 0..solved.puzzle.clues.size {
    invariant if doubtful_clues == 0 {
      every later in index..best.puzzle.clues.size { is_needed(best, best.puzzle.clues[later]) }
    }

    match verdict.judge(best.puzzle.without_clue(index), edit budget) {
      :one(leaner) => best = leaner
      :several(_, _) => {}
      :undecided => doubtful_clues += 1
      :impossible => panic("an order still works when a number is hidden")
    }
  }

  Trimmed { solved: best, doubtful_clues }
}
