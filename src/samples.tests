// Puzzles for the other tests to work on.
import random
import ./notation
import ./pond { Cell, Pad, Pond }
import ./puzzle { Clue, Puzzle }
import ./reader { View }
import ./verdict { Budget, Solved }

pub fn solved(puzzle: Puzzle) -> Solved {
  var budget = Budget(10_000)
  :one(found) = verdict.judge(puzzle, edit budget) else panic("a sample has exactly one order")
  found
}

pub fn solved_text(text: Str) -> Solved { solved(notation.parse_puzzle(text)) }

// Reveals every number of this order.
pub fn revealed(pond: Pond, order: [Pad]) -> Solved {
  clues = List.filled_by(order.size - 1, at => Clue { step: at + 1, pad: order[at + 1] })
  solved(Puzzle { pond, start: order[0], clues })
}

// Numbers the pads at random and reveals from none to all of them. Returns that puzzle, and what
// the reader should see of it.
pub fn scrambled(cells: [Cell], seed: u64) -> (Puzzle, View) {
  var rng = random.new(seed), pads = List<Size>.filled_by(cells.size, pad => pad)
  rng.shuffle(edit pads)
  quarters_shown = rng.below(5)
  var clues = List<Clue>(), view = View()
  for step, pad in pads {
    is_shown = step == 0 or rng.below(4) < quarters_shown
    view[cells[pad]] = if is_shown { step + 1 } else { none }
    if is_shown and step > 0 { clues.push(Clue { step, pad }) }
  }

  (Puzzle { pond: Pond(copy cells), start: pads[0], clues }, view)
}
