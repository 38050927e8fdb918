// Puzzles as text. Each cell is a word: . for water, o for a pad, or a number for a pad that shows
// it. The frog starts on 1.
import ./pond { Cell, Pad, Pond }
import ./puzzle { Clue, Puzzle }

pub type Mistake =
  | unknown_word(line_number: Int)
  | joined_rows(line_number: Int)
  | uneven_row(line_number: Int, cell_count: Int, expected: Int)
  | number_out_of_range(number: Int, pad_count: Int)
  | repeated_number(Int)
  | no_start

pub fn Mistake.message(self) -> Text {
  match self {
    :unknown_word(line_number) =>
      "line {line_number}: expected ., o or a number for each cell, with spaces between them"
    :joined_rows(line_number) => "line {line_number}: there's a carriage return or a form feed between two cells. Rows have to end in a line feed"
    :uneven_row(line_number, cell_count, expected) => "line {line_number}: each row needs as many cells as the first, which has {expected}, but this one has {cell_count}. Note that water needs its ."
    :number_out_of_range(number, pad_count) => "{number} isn't a number from 1 to {pad_count}"
    :repeated_number(number) => "two pads have the number {number}"
    :no_start => "no pad has the number 1, which marks the start"
  }
}

spec fn cells_in(line: Str) -> Int { line.words().count() }

// Whether all the lines that have any cells have the same number of them.
spec fn are_even(lines: [Str]) -> Bool {
  every one in lines {
    every other in lines {
      cells_in(one) == 0 or cells_in(other) == 0 or cells_in(one) == cells_in(other)
    }
  }
}

// Whether nothing that could end a row stands between two things that can be seen.
spec fn is_one_row(line: [u8]) -> Bool {
  every at in 0..line.size {
    if line[at] is '\n' | '\r' | '\u{c}' {
      (every earlier in 0..at { line[earlier].is_space() })
        or every later in at..line.size { line[later].is_space() }
    }
  }
}

// Whether the rows are even, and reading each line as a row joins none of the user's rows.
pub spec fn has_sound_rows(text: Str) -> Bool {
  are_even(text.lines()) and every line in text.lines() { is_one_row(line) }
}

spec fn is_row_of(line: Str, cell_count: Int) -> Bool {
  is_one_row(line) and (cells_in(line) == 0 or cells_in(line) == cell_count)
}

// Of several mistakes, this reports the first that it comes to, so the order of its checks matters.
pub fn parse_puzzle(text: Str) -> Puzzle {
  claim if succeeds { has_sound_rows(text) }
  claim if fails Mistake(:uneven_row(_, _, _)) { not are_even(text.lines()) }

  lines = text.lines()
  var cells = List<Cell>(), labels = List<Label>(), expected = 0
  for y, line in lines {
    invariant every done in 0..y { is_row_of(lines[done], expected) }
    invariant expected == 0 or any done in 0..y { cells_in(lines[done]) == expected }

    row = read_row(line, y + 1)
    for x, word in row.words {
      if word is :number(number) { labels.push(Label { number, pad: cells.size }) }
      if word is not :water { cells.push(Cell { x, y }) }
    }

    // Something that isn't a cell may spoil the count, so its line is never called uneven.
    if row.stray is some(mistake) {
      refuse_repeats(labels)
      fail mistake
    }

    count = row.words.size
    if expected == 0 { expected = count }
    if count != 0 and count != expected { fail Mistake.uneven_row(y + 1, count, expected) }
  }

  refuse_repeats(labels)
  refuse_out_of_range(labels, cells.size)
  start = labels.first_where(label => label.number == 1) else fail Mistake.no_start
  clues = labels
    .filter(label => label.number > 1)
    .map(label => Clue { step: label.number - 1, pad: label.pad })
  Puzzle { pond: Pond(pond.moved_to_corner(cells)), start: start.pad, clues }
}

type Word = water | pad | number(Int)

// A line's cells, as far as the first thing that isn't one. `stray` says what that was.
data Row { words: List<Word>, stray: Mistake? }

// Between two cells, any of these is a stray, though `words` would take it for a space.
const row_ends = ascii_set("\n\r\u{c}")

fn read_row(line: Str, line_number: Int) -> Row {
  claim if result.stray is none { is_one_row(line) and result.words.size == cells_in(line) }
  claim result.stray is none | some(:unknown_word(_) | :joined_rows(_))

  row_end = line.trim().find_in(row_ends)
  first_row = if row_end is some(at) { line.trim()[..at] } else { line }
  var words = List<Word>()
  for text in first_row.words() {
    word = read_word(text) else return Row { words, stray: :unknown_word(line_number) }
    words.push(word)
  }

  Row { words, stray: if row_end is none { none } else { :joined_rows(line_number) } }
}

fn read_word(text: Str) -> Word? {
  match text {
    "." => :water
    "o" => :pad
    else => :number(try text.to_int())
  }
}

// A number as it was typed, which may be out of range or on another pad too.
data Label { number: Int, pad: Pad }

fn refuse_repeats(labels: [Label]) {
  var seen = Set<Int>()
  for label in labels {
    if seen.has(label.number) { fail Mistake.repeated_number(label.number) }
    seen.add(label.number)
  }
}

fn refuse_out_of_range(labels: [Label], pad_count: Int) {
  for label in labels {
    if not (1 <= label.number <= pad_count) {
      fail Mistake.number_out_of_range(label.number, pad_count)
    }
  }
}

pub fn puzzle_text(puzzle: Puzzle) -> Text { grid_text(puzzle.pond, puzzle.numbers()) }

// Writes the pond with a number on every pad.
pub fn order_text(pond: Pond, order: [Pad]) -> Text { grid_text(pond, pond.numbers_of(order)) }

fn grid_text(pond: Pond, numbers: [Int?]) -> Text {
  var rows = List.filled(pond.height(), List<Text>.filled(pond.width(), "."))
  for pad, cell in pond.cells {
    rows[cell.y][cell.x] = if numbers[pad] is some(number) { "{number}" } else { "o" }
  }

  column_width = "{pond.pad_count()}".size
  var text = ""
  for row in rows {
    text.add(row.map(word => word.pad_start(column_width)).join(" "))
    text.add("\n")
  }

  text
}
