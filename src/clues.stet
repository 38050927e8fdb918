// Takes away the numbers that a puzzle doesn't need.
import ./pond { Pad }
import ./puzzle { Clue, Puzzle }
import ./rules
import ./verdict { Budget, Solved }

pub type Trimmed {
  pub readonly solved: Solved,
  // The clues that were kept because a search gave up. Each of the others is known to be needed.
  pub readonly doubtful: List<Clue>,
}
  claim every clue in @solved.puzzle.clues { @doubtful.has(clue) or is_needed(@solved, clue) }
  claim every clue in @doubtful { @solved.puzzle.clues.has(clue) }

// Whether a different order would work if this number were hidden.
spec fn is_needed(solved: Solved, hidden: Clue) -> Bool {
  any rival: List<Pad> {
    rival != solved.order and solves_apart_from(solved.puzzle, hidden, rival)
  }
}

spec fn solves_apart_from(puzzle: Puzzle, hidden: Clue, order: [Pad]) -> Bool {
  rules.clears_pond(puzzle, order)
    and every clue in puzzle.clues { clue == hidden or order[clue.step] == clue.pad }
}

// Tries the clues from last to first. One pass is enough, since a clue that's needed is still
// needed once others have gone.
pub fn trim(solved: Solved, edit budget: Budget) -> Trimmed {
  claim result.solved.puzzle.pond == solved.puzzle.pond
  claim result.solved.puzzle.start == solved.puzzle.start
  claim result.solved.order == solved.order

  // Each doubt took a whole search, so calling every number doubtful is no way out.
  claim budget.spent - old budget.spent >= result.doubtful.size * budget.per_search

  var best = solved, doubtful = List<Clue>()
  for index in reverse 0..solved.puzzle.clues.size {
    invariant every later in index..best.puzzle.clues.size {
      doubtful.has(best.puzzle.clues[later]) or is_needed(best, best.puzzle.clues[later])
    }

    invariant every clue in doubtful { best.puzzle.clues[index..].has(clue) }

    match verdict.judge(best.puzzle.without_clue(index), edit budget) {
      :one(leaner) => best = leaner
      :several(_, _) => {}
      :undecided => doubtful.push(best.puzzle.clues[index])
      :impossible => panic("an order still works when a number is hidden")
    }
  }

  Trimmed { solved: best, doubtful }
}
