// Puzzles as text. Each cell is a word: . for water, o for a pad, or a number for a pad that shows
// it. The frog starts on 1.
import ./pond { Cell, Pad, Pond }
import ./puzzle { Clue, Puzzle }

pub type Mistake =
  | unknown_word(line_number: Int)
  | joined_rows(line_number: Int)
  | uneven_row(line_number: Int, cell_count: Int, expected: Int)
  | number_out_of_range(number: Int, pad_count: Int)
  | repeated_number(Int)
  | no_start

pub fn Mistake.message(self) -> Text {
  match self {
    :unknown_word(line_number) =>
      "line {line_number}: expected ., o or a number for each cell, with spaces between them"
    :joined_rows(line_number) => "line {line_number}: there's a carriage return or a form feed between two cells. Rows have to end in a line feed"
    :uneven_row(line_number, cell_count, expected) => "line {line_number}: each row needs as many cells as the first, which has {expected}, but this one has {cell_count}. Note that water needs its ."
    :number_out_of_range(number, pad_count) => "{number} isn't a number from 1 to {pad_count}"
    :repeated_number(number) => "two pads have the number {number}"
    :no_start => "no pad has the number 1, which marks the start"
  }
}

spec fn cells_in(line: Str) -> Int { line.words().count() }

// Whether all the lines that have any cells have the same number of them.
spec fn are_even(lines: [Str]) -> Bool {
  every one in lines {
    every other in lines {
      cells_in(one) == 0 or cells_in(other) == 0 or cells_in(one) == cells_in(other)
    }
  }
}

// Whether nothing that could end a row stands between two things that can be seen.
spec fn is_one_row(line: [u8]) -> Bool {
  every at in 0..line.size {
    if line[at] is '\n' | '\r' | '\u{c}' {
      (every earlier in 0..at { line[earlier].is_space() })
        or every later in at..line.size { line[later].is_space() }
    }
  }
}

// Whether the rows are even, and reading each line as a row joins none of the user's rows.
pub spec fn has_sound_rows(text: Str) -> Bool {
  are_even(text.lines()) and every line in text.lines() { is_one_row(line) }
}

pub fn parse_puzzle(text: Str) -> Puzzle {
  claim if succeeds { has_sound_rows(text) }
  claim if fails Mistake(:uneven_row(_, _, _)) { not are_even(text.lines()) }

  lines = text.lines()
  refuse_uneven_rows(lines)

  var cells = List<Cell>(), pads_by_number = Map<Int, Pad>()
  for y, line in lines {
    invariant lines[..y].all(earlier => has_only_cells(earlier))

    words = first_row(line).words().list()
    for x, word in words {
      invariant words[..x].all(earlier => is_cell(earlier))

      if word == "." { continue }
      if word != "o" {
        number = word.to_int() else fail Mistake.unknown_word(y + 1)
        if pads_by_number.has(number) { fail Mistake.repeated_number(number) }
        pads_by_number[number] = cells.size
      }

      cells.push(Cell { x, y })
    }

    if has_several_rows(line) { fail Mistake.joined_rows(y + 1) }
  }

  var clues = List<Clue>()
  for number, pad in pads_by_number {
    if not (1 <= number <= cells.size) { fail Mistake.number_out_of_range(number, cells.size) }
    if number > 1 { clues.push(Clue { step: number - 1, pad }) }
  }

  start = pads_by_number.get(1) else fail Mistake.no_start
  Puzzle { pond: Pond(pond.moved_to_corner(cells)), start, clues }
}

// Stops at anything that isn't a cell, since that's the mistake to report, and may spoil the count.
fn refuse_uneven_rows(lines: [Str]) {
  claim if succeeds and lines.all(line => has_only_cells(line)) { are_even(lines) }
  claim if fails { not are_even(lines) }

  var expected = 0
  for y, line in lines {
    if not has_only_cells(line) { return }
    count = line.words().count()
    if expected == 0 { expected = count }
    if count != 0 and count != expected { fail Mistake.uneven_row(y + 1, count, expected) }
  }
}

fn has_only_cells(line: Str) -> Bool {
  not has_several_rows(line) and line.words().list().all(word => is_cell(word))
}

fn is_cell(word: Str) -> Bool { word is "." | "o" or word.to_int() is not none }

// `words` takes a carriage return or a form feed for a space.
const row_ends = ascii_set("\n\r\u{c}")

fn has_several_rows(line: Str) -> Bool {
  claim result == not is_one_row(line)

  line.trim().find_in(row_ends) is not none
}

fn first_row(line: Str) -> Str {
  if has_several_rows(line) { line.trim().split_in(row_ends)[0] } else { line }
}

pub fn puzzle_text(puzzle: Puzzle) -> Text { grid_text(puzzle.pond, puzzle.numbers()) }

// Writes the pond with a number on every pad.
pub fn order_text(pond: Pond, order: [Pad]) -> Text { grid_text(pond, pond.numbers_of(order)) }

fn grid_text(pond: Pond, numbers: [Int?]) -> Text {
  var rows = List.filled(pond.height(), List<Text>.filled(pond.width(), "."))
  for pad, cell in pond.cells {
    rows[cell.y][cell.x] = if numbers[pad] is some(number) { "{number}" } else { "o" }
  }

  column_width = "{pond.pad_count()}".size
  var text = ""
  for row in rows {
    text.add(row.map(word => word.pad_start(column_width)).join(" "))
    text.add("\n")
  }

  text
}
