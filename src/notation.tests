import ./reader
import ./samples

test "a puzzle is read without the water around it" {
  puzzle = parse_puzzle("\n. . . .\r\n.  o 3 .\n. . . 1\n")
  expect puzzle.pond.cells == [Cell { x: 0, y: 0 }, Cell { x: 1, y: 0 }, Cell { x: 2, y: 1 }]
  expect puzzle.start == 2 and puzzle.clues == [Clue { step: 2, pad: 1 }]
  expect puzzle_text(puzzle) == "o 3 .\n. . 1\n"
}

test "columns line up when numbers have two digits" {
  puzzle = parse_puzzle("1 o o o o\no o o o o")
  expect order_text(puzzle.pond, [0, 1, 2, 3, 4, 9, 8, 7, 6, 5])
    == " 1  2  3  4  5\n10  9  8  7  6\n"
}

test "mistakes in a puzzle are named" {
  expect parse_puzzle("1 o\noo") fails Mistake.unknown_word(2)
  expect parse_puzzle("1 99999999999999999999") fails Mistake.unknown_word(1)
  expect parse_puzzle("1 3") fails Mistake.number_out_of_range(3, 2)
  expect parse_puzzle("1 0") fails Mistake.number_out_of_range(0, 2)
  expect parse_puzzle("1 1") fails Mistake.repeated_number(1)
  expect parse_puzzle("o 2") fails Mistake.no_start
  expect parse_puzzle("") fails Mistake.no_start
}

test "an uneven row is reported before any mistake but an unknown word on or above it" {
  expect parse_puzzle("1 o\no x o") fails Mistake.unknown_word(2)
  expect parse_puzzle("1 x\no") fails Mistake.unknown_word(1)
  expect parse_puzzle("1 o\no\nx o") fails Mistake.uneven_row(2, 1, 2)
  expect parse_puzzle("{each("1 1", "1 9", "o o")}\no") fails Mistake.uneven_row(2, 1, 2)
  expect parse_puzzle("1 1\nx o") fails Mistake.repeated_number(1)
}

test "a repeated number is reported first, then one out of range, and then a missing start" {
  expect parse_puzzle("9 3 2\n2 3 o") fails Mistake.repeated_number(2)
  expect parse_puzzle("9 8\no o") fails Mistake.number_out_of_range(9, 4)
}

test "a row that ends inside a line is reported where an unknown word would be" {
  end = each("\r", " \u{c} ")
  expect parse_puzzle("\r\r\n\u{c}\n1 o\no{end}o o") fails Mistake.joined_rows(4)
  expect parse_puzzle("1{end}1\no") fails Mistake.joined_rows(1)
  expect parse_puzzle("o{end}9\nx x") fails Mistake.joined_rows(1)
  expect parse_puzzle("1 o\no\no{end}o") fails Mistake.uneven_row(2, 1, 2)
  expect parse_puzzle("{end}1 x{end}o") fails Mistake.unknown_word(1)
  expect parse_puzzle("{end}1 1{end}o") fails Mistake.repeated_number(1)
}

test "a row of water needs as many cells as any other row" {
  expect parse_puzzle(".\n1 o") fails Mistake.uneven_row(2, 2, 1)
  expect parse_puzzle("1 o\n. . .") fails Mistake.uneven_row(2, 3, 2)
}

test "a puzzle reads back as it was written" (bits: u16, start: u8, step: u8, pad: u8) {
  sketch = """
    ????
    ????
    ????
    ???#
    """

  cells = pond.moved_to_corner(samples.shape(sketch, bits))
  var puzzle = Puzzle { pond: Pond(cells), start: start % cells.size }
  clue = Clue { step: step % cells.size, pad: pad % cells.size }
  if clue.step != 0 and clue.pad != puzzle.start { puzzle.clues.push(clue) }
  read_back = parse_puzzle(puzzle_text(puzzle))
  expect read_back.pond.cells == cells
  expect read_back.start == puzzle.start and read_back.clues == puzzle.clues
}

fn expect_printed_in_full(cells: [Cell], seed: u64) {
  (puzzle, view) = samples.scrambled(cells, seed)
  text = puzzle_text(puzzle)
  expect reader.view_of_text(text) == view
  expect text.lines().all(line => line.size == text.lines()[0].size)

  read_back = parse_puzzle(text)
  expect read_back.pond.cells == cells and read_back.start == puzzle.start
  expect read_back.clues.sorted_by(clue => clue.step) == puzzle.clues
}

test "any number of revealed numbers are printed, and read back" (bits: u16, seed: u64) {
  sketch = """
    ????
    ?##?
    ?##?
    ???#
    """

  expect_printed_in_full(pond.moved_to_corner(samples.shape(sketch, bits)), seed)
}

test "revealed numbers of three digits are printed, and read back" {
  expect_printed_in_full(samples.full_rectangle(12, 10), u64(each(0..5)))
}

table Stroke      | text: Str {
  space           | " "
  tab             | "\t"
  line_feed       | "\n"
  carriage_return | "\r"
  form_feed       | "\u{c}"
  vertical_tab    | "\u{b}"
  next_line       | "\u{85}"
  line_separator  | "\u{2028}"
}

test "whatever ends my rows, they're read as I typed them, or refused" {
  ending = [each(Stroke.all), each(Stroke.all), each(Stroke.all)]
  if ending.all(stroke => stroke is :space | :tab) { return }

  text = ["1 o", ". o", ""].join(ending.map(stroke => stroke.text).join(""))
  puzzle = parse_puzzle(text) catch Mistake(_) {
    expect not ending.has(:line_feed)
      or ending.any(stroke => stroke is :vertical_tab | :next_line | :line_separator)
    return
  }

  [start, beside, below] = puzzle.pond.cells else panic("three pads were typed")
  expect start.heading_to(beside) == :right and beside.heading_to(below) == :down
}

test "no text makes parse_puzzle panic" (text: Text) {
  _ = parse_puzzle(text) catch Mistake(_) { return }
}
