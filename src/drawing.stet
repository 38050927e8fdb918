// Reads a shape that the user has drawn, with one character for each cell.
import ./pond { Cell, Pad, Pond }

// If `start` is none, the frog may start anywhere.
pub data Shape { pond: Pond, start: Pad? } where (start else 0) < pond.cells.size

pub type Mistake = unknown_symbol(line_number: Int, column: Int) | several_starts | no_pads

pub fn Mistake.message(self) -> Text {
  match self {
    :unknown_symbol(line_number, column) => "line {line_number}, column {column}: draw a pad as # or o, the start as S, and water as . or a space"
    :several_starts => "only one pad can be the start"
    :no_pads => "the drawing has no pads"
  }
}

// Beyond the drawing's edges, it's all water.
spec fn symbol_at(lines: [Str], x: Int, y: Int) -> u8 {
  if 0 <= y < lines.size and 0 <= x < lines[y].size { lines[y].bytes[x] } else { '.' }
}

spec fn is_pad_at(lines: [Str], x: Int, y: Int) -> Bool {
  symbol_at(lines, x, y) is '#' | 'o' | 'S'
}

// Whether these are exactly the pads and the start that were drawn, counting from `corner`.
spec fn is_drawn_in(lines: [Str], corner: Cell, cells: [Cell], start: Pad?) -> Bool {
  are_drawn(lines, corner, cells, start)
    and every y in 0..lines.size { has_pads_of_row(lines, corner, cells, y, lines[y].size) }
}

spec fn are_drawn(lines: [Str], corner: Cell, cells: [Cell], start: Pad?) -> Bool {
  (if start is some(pad) { pad < cells.size }) and every pad, cell in cells {
    is_pad_at(lines, corner.x + cell.x, corner.y + cell.y)
      and (start == pad) == (symbol_at(lines, corner.x + cell.x, corner.y + cell.y) == 'S')
  }
}

spec fn has_pads_of_row(lines: [Str], corner: Cell, cells: [Cell], y: Int, columns: Int) -> Bool {
  every x in 0..columns {
    if is_pad_at(lines, x, y) {
      any cell in cells { corner.x + cell.x == x and corner.y + cell.y == y }
    }
  }
}

spec fn has_mistake(lines: [Str], mistake: Mistake) -> Bool {
  match mistake {
    :unknown_symbol(line_number, column) =>
      symbol_at(lines, column - 1, line_number - 1) is not '#' | 'o' | 'S' | '.' | ' '
    :several_starts => any one: Cell {
      any other: Cell {
        one != other and is_start_at(lines, one) and is_start_at(lines, other)
      }
    }
    :no_pads => every cell: Cell { not is_pad_at(lines, cell.x, cell.y) }
  }
}

spec fn is_start_at(lines: [Str], cell: Cell) -> Bool { symbol_at(lines, cell.x, cell.y) == 'S' }

const origin = Cell { x: 0, y: 0 }

pub fn parse_shape(text: Str) -> Shape {
  claim if succeeds {
    any corner: Cell {
      is_drawn_in(text.lines(), corner, result.pond.cells, result.start)
    }
  }

  // A drawing is only refused for a mistake that it has.
  claim if fails Mistake(mistake) { has_mistake(text.lines(), mistake) }

  (cells, start) = read_pads(text.lines())
  if cells.is_empty() { fail Mistake.no_pads }
  moved = pond.moved_to_corner(cells)
  prove every corner: Cell {
    if pond.is_slid_from(cells, corner, moved) { is_drawn_in(text.lines(), corner, moved, start) }
  }

  Shape { pond: Pond(moved), start }
}

fn read_pads(lines: [Str]) -> (List<Cell>, Pad?) {
  claim if succeeds { is_drawn_in(lines, origin, result.0, result.1) }
  claim if fails Mistake(mistake) { has_mistake(lines, mistake) }

  var cells = List<Cell>(), start: Pad? = none
  for y, line in lines {
    for x, symbol in line.bytes {
      invariant every cell in cells { cell.y < y or (cell.y == y and cell.x < x) }
      invariant every row in 0..y { has_pads_of_row(lines, origin, cells, row, lines[row].size) }

      // Each pad so far was drawn, and none that was drawn before this column is missing.
      invariant are_drawn(lines, origin, cells, start)
        and has_pads_of_row(lines, origin, cells, y, x)

      if symbol is '.' | ' ' { continue }
      if symbol is not '#' | 'o' | 'S' { fail Mistake.unknown_symbol(y + 1, x + 1) }
      if symbol == 'S' {
        prove if start is some(pad) {
          cells[pad] != Cell { x, y }
            and is_start_at(lines, cells[pad])
            and is_start_at(lines, Cell { x, y })
        }

        if start is not none { fail Mistake.several_starts }
        start = cells.size
      }

      cells.push(Cell { x, y })
    }
  }

  (cells, start)
}

test "a drawing is read without the water around it" {
  shape = parse_shape("....\r\n #.o\n\n..S")
  expect shape.pond.cells == [Cell { x: 0, y: 0 }, Cell { x: 2, y: 0 }, Cell { x: 1, y: 2 }]
  expect shape.start == 2
  expect parse_shape("##").start is none
}

test "mistakes in a drawing are named" {
  expect parse_shape("##\n#\t#") fails Mistake.unknown_symbol(2, 2)
  expect parse_shape("#é") fails Mistake.unknown_symbol(1, 2)
  expect parse_shape("S#S") fails Mistake.several_starts
  expect parse_shape(each("", ". .\n")) fails Mistake.no_pads
}
