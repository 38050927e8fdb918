// Shapes and puzzles for the other tests to work on.
import random
import ./notation
import ./pond { Cell, Pad, Pond }
import ./puzzle { Clue, Puzzle }
import ./reader { View }
import ./verdict { Budget, Solved }

// Returns a sketch's cells in reading order. A # is a pad, and a . is water. A ? may be either, and
// `choices` has a bit to decide each cell of a 4 by 4 sketch.
pub fn shape(sketch: Str, choices: u16 = 0) -> List<Cell> {
  var cells = List<Cell>()
  for y, row in sketch.lines() {
    for x, symbol in row.bytes {
      is_chosen = symbol == '?' and (choices >> (4 * y + x)) & 1 == 1
      if symbol == '#' or is_chosen { cells.push(Cell { x, y }) }
    }
  }

  cells
}

pub const with_corner_pad = """
  #???
  ????
  ????
  ????
  """

pub const with_corner_square = """
  ##??
  ##??
  ????
  ????
  """

pub fn full_rectangle(width: Size, height: Size) -> List<Cell> {
  List.filled_by(width * height, at => Cell { x: at % width, y: at / width })
}

// Lists every way to put one or more pads in a small rectangle.
pub fn all_shapes(width: Size, height: Size) -> List<List<Cell>> {
  var shapes: List<List<Cell>> = [[]]
  for cell in full_rectangle(width, height) { shapes += shapes.map(earlier => earlier + [cell]) }

  shapes[1..]
}

pub fn solved(puzzle: Puzzle) -> Solved {
  var budget = Budget(10_000)
  :one(found) = verdict.judge(puzzle, edit budget) else panic("a sample has exactly one order")
  found
}

pub fn solved_text(text: Str) -> Solved { solved(notation.parse_puzzle(text)) }

// Reveals every number of this order.
pub fn revealed(pond: Pond, order: [Pad]) -> Solved {
  clues = List.filled_by(order.size - 1, at => Clue { step: at + 1, pad: order[at + 1] })
  solved(Puzzle { pond, start: order[0], clues })
}

// Numbers the pads at random and reveals from none to all of them. Returns that puzzle, and what
// the reader should see of it.
pub fn scrambled(cells: [Cell], seed: u64) -> (Puzzle, View) {
  var rng = random.new(seed), pads = List<Size>.filled_by(cells.size, pad => pad)
  rng.shuffle(edit pads)
  quarters_shown = rng.below(5)
  var clues = List<Clue>(), view = View()
  for step, pad in pads {
    is_shown = step == 0 or rng.below(4) < quarters_shown
    view[cells[pad]] = if is_shown { step + 1 } else { none }
    if is_shown and step > 0 { clues.push(Clue { step, pad }) }
  }

  (Puzzle { pond: Pond(copy cells), start: pads[0], clues }, view)
}

test "a sketch's ? follows its own bit, and nothing else does" {
  expect shape("#?\n.?", 0) == [Cell { x: 0, y: 0 }]
  expect shape("#?\n.?", 0b11_0000) == [Cell { x: 0, y: 0 }, Cell { x: 1, y: 1 }]
}

test "all the shapes of 3 by 3 are listed, each once" {
  expect all_shapes(3, 3).size == 511 and Set.of(all_shapes(3, 3)).size == 511
}
