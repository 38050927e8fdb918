// Reads a shape that the user has drawn, with one character for each cell.
import ./pond { Cell, Pad, Pond }

// If `start` is none, the frog may start anywhere.
pub data Shape { pond: Pond, start: Pad? }

pub type Mistake = unknown_symbol(line_number: Int, column: Int) | several_starts | no_pads

pub fn Mistake.message(self) -> Text {
  match self {
    :unknown_symbol(line_number, column) => "line {line_number}, column {column}: draw a pad as # or o, the start as S, and water as . or a space"
    :several_starts => "only one pad can be the start"
    :no_pads => "the drawing has no pads"
  }
}

pub fn parse_shape(text: Str) -> Shape {
  var cells = List<Cell>(), start: Pad? = none
  for y, line in text.lines() {
    for x, symbol in line.bytes {
      if symbol is '.' | ' ' { continue }
      if symbol is not '#' | 'o' | 'S' { fail Mistake.unknown_symbol(y + 1, x + 1) }
      if symbol == 'S' {
        if start is not none { fail Mistake.several_starts }
        start = cells.size
      }

      cells.push(Cell { x, y })
    }
  }

  if cells.is_empty() { fail Mistake.no_pads }
  Shape { pond: Pond(pond.moved_to_corner(cells)), start }
}

test "a drawing is read without the water around it" {
  shape = parse_shape("....\r\n #.o\n\n..S")
  expect shape.pond.cells == [Cell { x: 0, y: 0 }, Cell { x: 2, y: 0 }, Cell { x: 1, y: 2 }]
  expect shape.start == 2
  expect parse_shape("##").start is none
}

test "mistakes in a drawing are named" {
  expect parse_shape("##\n#\t#") fails Mistake.unknown_symbol(2, 2)
  expect parse_shape("#é") fails Mistake.unknown_symbol(1, 2)
  expect parse_shape("S#S") fails Mistake.several_starts
  expect parse_shape(each("", ". .\n")) fails Mistake.no_pads
}
