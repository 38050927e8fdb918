// Takes away the numbers that a puzzle doesn't need.
import ./verdict { Budget, Solved }

pub data Trimmed {
  solved: Solved,
  // How many clues were kept because a search gave up. Each of the others is known to be needed.
  doubtful_clues: Int,
}

// Tries the clues from last to first. One pass is enough, since a clue that's needed is still
// needed once others have gone.
pub fn trim(solved: Solved, edit budget: Budget) -> Trimmed {
  var best = solved, doubtful_clues = 0
  for index in reverse 0..solved.puzzle.clues.size {
    match verdict.judge(best.puzzle.without_clue(index), edit budget) {
      :one(leaner) => best = leaner
      :several(_, _) => {}
      :undecided => doubtful_clues += 1
      :impossible => panic("an order still works when a number is hidden")
    }
  }

  Trimmed { solved: best, doubtful_clues }
}
