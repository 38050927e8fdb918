import ./model
import ./notation
import ./pond { Pond }
import ./samples

fn is_found(puzzle: Puzzle, earlier: Puzzle) -> Bool {
  var catalog = Catalog()
  catalog.add(earlier)
  catalog.find_repeat(puzzle) == 0
}

fn is_repeat(text: Str, earlier: Str) -> Bool {
  is_found(notation.parse_puzzle(text), notation.parse_puzzle(earlier))
}

test "a puzzle is still a repeat if it's turned, mirrored, spread out or has other numbers" {
  text = each("1 o o\n. . o", "o o 1\no . .", "o o\n. .\n. o\n. 1", "1 . 2 o\n. . . 4")
  expect is_repeat(text, "1 o o\n. . o")
}

test "a puzzle with another start or another pad isn't a repeat" {
  expect not is_repeat(each("o o o\n. . 1", "1 o o\n. o .", "1 o o\n. o o"), "1 o o\n. . o")
}

test "each of the eight images of a puzzle repeats it, however it's spread out" (
  bits: u16,
  pick: u8,
) {
  sketch = """
    ????
    ?#??
    ????
    ????
    """

  cells = samples.shape(sketch, bits)
  puzzle = Puzzle { pond: Pond(cells), start: pick % cells.size }
  var grid = model.grid_of(puzzle)
  if each(false, true) { grid.reverse() }
  for _ in 0..each(0..4) { grid = model.quarter_turn(grid) }
  rows = grid.map(row => row.map(symbol => "{Char(symbol)}").join(" . ").replace("S", "1"))
  expect is_found(notation.parse_puzzle(rows.join("\n\n")), puzzle)
}

test "among all the puzzles of three pads in 3 by 3, repeats are found as the model finds them" {
  var catalog = Catalog()
  for cells in samples.all_shapes(3, 3).filter(shape => shape.size == 3) {
    for start in 0..3 {
      puzzle = Puzzle { pond: Pond(cells), start }
      expected = catalog.puzzles.find_where(other => model.repeats(puzzle, other))
      expect catalog.find_repeat(puzzle) == expected
      if expected is none { catalog.add(puzzle) }
    }
  }
}
