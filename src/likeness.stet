// Tells when one puzzle repeats another.
import ./pond { Cell }
import ./puzzle { Puzzle }

// The eight ways to turn or mirror a puzzle. The axes are swapped first.
pub table Turn         | swaps_axes: Bool | x_sign: Int | y_sign: Int {
  unturned             | false            | 1           | 1
  clockwise            | true             | -1          | 1
  upside_down          | false            | -1          | -1
  counterclockwise     | true             | 1           | -1
  left_for_right       | false            | -1          | 1
  top_for_bottom       | false            | 1           | -1
  about_diagonal       | true             | 1           | 1
  about_other_diagonal | true             | -1          | -1
}

// What's left of a puzzle without its numbers and its empty rows and columns. The pads are sorted.
pub data Outline { pads: List<(Int, Int)>, start: (Int, Int) }

// Whether their pads and starts match after some turning or mirroring.
pub spec fn repeats(one: Puzzle, other: Puzzle) -> Bool {
  any turn: Turn { outline(one, turn) == outline(other, :unturned) }
}

pub fn outline(puzzle: Puzzle, turn: Turn) -> Outline {
  cells = puzzle.pond.cells.map(cell => turned(cell, turn))
  columns = Set.of(cells.map(cell => cell.x))
  rows = Set.of(cells.map(cell => cell.y))
  pads = cells.map(cell => (columns.count(x => x < cell.x), rows.count(y => y < cell.y)))
  Outline { pads: pads.sorted(), start: pads[puzzle.start] }
}

fn turned(cell: Cell, turn: Turn) -> Cell {
  (x, y) = if turn.swaps_axes { (cell.y, cell.x) } else { (cell.x, cell.y) }
  Cell { x: x * turn.x_sign, y: y * turn.y_sign }
}

// Puzzles, with an index that finds a repeat without comparing it with each of them.
pub type Catalog { pub readonly puzzles: List<Puzzle> = [], positions: Map<Outline, Size> = Map() }
  claim every puzzle in @puzzles { @positions.has(outline(puzzle, :unturned)) }
  claim every key, at in @positions {
    at < @puzzles.size and outline(@puzzles[at], :unturned) == key
  }

pub fn Catalog.new() -> Catalog { Catalog {} }

// Returns the position of a puzzle that this one repeats.
pub fn Catalog.find_repeat(self, puzzle: Puzzle) -> Size? {
  claim if result is some(at) { at < @puzzles.size and repeats(puzzle, @puzzles[at]) }
  claim if result is none {
    every other in @puzzles { not repeats(puzzle, other) }
  }

  for turn in Turn.all {
    if @positions.get(outline(puzzle, turn)) is some(at) { return at }
  }

  none
}

pub fn Catalog.add(edit self, puzzle: Puzzle) {
  claim @puzzles == old @puzzles + [puzzle]

  @positions[outline(puzzle, :unturned)] = @puzzles.size
  @puzzles.push(puzzle)
}
