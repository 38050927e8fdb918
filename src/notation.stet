// Puzzles as text. Each cell is a word: . for water, o for a pad, or a number for a pad that shows
// it. The frog starts on 1.
import ./pond { Cell, Pad, Pond }
import ./puzzle { Clue, Puzzle }

pub type Mistake =
  | unknown_word(line_number: Int)
  | number_out_of_range(number: Int, pad_count: Int)
  | repeated_number(Int)
  | no_start

pub fn Mistake.message(self) -> Text {
  match self {
    :unknown_word(line_number) =>
      "line {line_number}: expected ., o or a number for each cell, with spaces between them"
    :number_out_of_range(number, pad_count) => "{number} isn't a number from 1 to {pad_count}"
    :repeated_number(number) => "two pads have the number {number}"
    :no_start => "no pad has the number 1, which marks the start"
  }
}

spec fn cells_in(line: Str) -> Int { line.words().count() }

// Whether all the lines that have any cells have the same number of them.
pub spec fn are_even(lines: [Str]) -> Bool {
  every one in lines {
    every other in lines {
      cells_in(one) == 0 or cells_in(other) == 0 or cells_in(one) == cells_in(other)
    }
  }
}

pub fn parse_puzzle(text: Str) -> Puzzle {
  claim if succeeds { are_even(text.lines()) }

  var cells = List<Cell>(), pads_by_number = Map<Int, Pad>()
  for y, line in text.lines() {
    for x, word in line.words().list() {
      if word == "." { continue }
      if word != "o" {
        number = word.to_int() else fail Mistake.unknown_word(y + 1)
        if pads_by_number.has(number) { fail Mistake.repeated_number(number) }
        pads_by_number[number] = cells.size
      }

      cells.push(Cell { x, y })
    }
  }

  var clues = List<Clue>()
  for number, pad in pads_by_number {
    if not (1 <= number <= cells.size) { fail Mistake.number_out_of_range(number, cells.size) }
    if number > 1 { clues.push(Clue { step: number - 1, pad }) }
  }

  start = pads_by_number.get(1) else fail Mistake.no_start
  Puzzle { pond: Pond(pond.moved_to_corner(cells)), start, clues }
}

pub fn puzzle_text(puzzle: Puzzle) -> Text { grid_text(puzzle.pond, puzzle.numbers()) }

// Writes the pond with a number on every pad.
pub fn order_text(pond: Pond, order: [Pad]) -> Text { grid_text(pond, pond.numbers_of(order)) }

fn grid_text(pond: Pond, numbers: [Int?]) -> Text {
  var rows = List.filled(pond.height(), List<Text>.filled(pond.width(), "."))
  for pad, cell in pond.cells {
    rows[cell.y][cell.x] = if numbers[pad] is some(number) { "{number}" } else { "o" }
  }

  column_width = "{pond.pad_count()}".size
  var text = ""
  for row in rows {
    text.add(row.map(word => word.pad_start(column_width)).join(" "))
    text.add("\n")
  }

  text
}
