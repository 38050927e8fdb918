import ./book_reader
import ./frame { Paper }
import ./layout { TooLarge }
import ./notation
import ./pond { Cell, Pond }
import ./puzzle { Clue, Puzzle }
import ./samples

fn entry_of(puzzle: Puzzle) -> Entry {
  Entry { solved: samples.solved(puzzle), source: :made(:expert, u64.max_value(), 0) }
}

// The frog goes along the top row, and down the last column.
fn corner(width: Int, height: Int) -> Entry {
  var cells: List<Cell> = [Cell { x: 0, y: 0 }]
  cells.push_unique(Cell { x: width - 1, y: 0 })
  cells.push_unique(Cell { x: width - 1, y: height - 1 })
  entry_of(Puzzle { pond: Pond(cells), start: 0 })
}

// Reads the book back, and returns how many puzzles or keys are on each page.
fn counts(
  entries: [Entry],
  per_page: Size,
  paper: Paper = :a4,
  title: Str = "Frogs",
  shown: Solved? = none,
) -> List<Int> {
  pages = Pages(copy entries, Frame(paper, title), per_page, shown)
  var listing = List<Text>()
  if shown is some(solved) {
    listing.push("Example: 16 pads\n{notation.order_text(solved.puzzle.pond, solved.order)}")
  }

  for at, entry in entries {
    listing.push("{entry.heading(at + 1)}\n{notation.puzzle_text(entry.solved.puzzle)}")
  }

  book_reader.expect_book_of(
    listing.join("\n"),
    List.filled_by(pages.count(), at => pages.svg(at + 1)),
  )
}

test "small puzzles fill their pages, and keys go six to a page" {
  (per_page, expected) = each(
    (1, "[1, 1, 1, 1, 1, 1, 1, 6, 1]"),
    (2, "[2, 2, 2, 1, 6, 1]"),
    (4, "[4, 3, 6, 1]"),
    (6, "[6, 1, 6, 1]"),
  )
  expect "{counts(List.filled(7, corner(5, 5)), per_page, each(Paper.all))}" == expected
}

test "a long heading over a narrow puzzle takes two lines, and stays large enough to read" {
  svg = Pages(List.filled(6, corner(3, 6)), Frame(:a4, ""), 6).svg(1)
  sizes =
    svg.lines().filter_map(line => line.cut_text("middle' font-size='").1?.cut('\'').0.to_float())
  expect svg.count(">Puzzle") == 6 and sizes.size == 4 + 6 * 3 + 1 and sizes.all(size => size > 2.3)
}

test "the largest hard puzzles go four to a page, and the largest expert ones two" {
  expect counts(List.filled(8, corner(8, 8)), 4) == [4, 4, 6, 2]
  expect counts(List.filled(4, corner(10, 10)), 4) == [1, 2, 1, 4]
}

test "a puzzle that needs a whole page leaves page 1 to the rules" {
  expect counts([corner(16, 21)], 4) == [0, 1, 1]
}

test "a puzzle that needs more than a whole page is refused" {
  expect counts([corner(2, 2), each(corner(17, 1), corner(1, 23))], 4) fails TooLarge {
    at: 1,
    kind: :puzzle,
  }
}

test "a key is refused if its lanes spread its pads too far for a page" {
  // The frog weaves up and down twelve columns, further each time, so it keeps crossing the middle.
  var cells = List<Cell>()
  for turn in 0..10 {
    for x in 0..12 by 2 {
      top = if x == 0 { 10 - turn } else { 9 - turn }
      cells += [Cell { x, y: top }, Cell { x, y: 11 + turn }]
      cells += [Cell { x: x + 1, y: 11 + turn }, Cell { x: x + 1, y: 9 - turn }]
    }
  }

  clues = List.filled_by(cells.size - 1, step => Clue { step, pad: step })
  expect counts([entry_of(Puzzle { pond: Pond(cells), start: 0, clues })], 4) fails TooLarge {
    at: 0,
    kind: :key,
  }
}

test "the example takes no puzzle's place in a page's count, and has no key" {
  (per_page, expected) = each((1, "[1, 1, 1, 1, 1, 1, 6]"), (4, "[4, 2, 6]"), (6, "[6, 6]"))
  found = counts(List.filled(6, corner(5, 5)), per_page, each(Paper.all), shown: example.solved())
  expect "{found}" == expected
}

test "the puzzles get the room that the example leaves, or begin on page 2" {
  shown = example.solved()
  expect counts(List.filled(4, corner(8, 8)), 4, shown: shown) == [2, 2, 4]
  expect counts([corner(16, 14)], 4, shown: shown) == [1, 1]
  expect counts([corner(16, 15)], 4, shown: shown) == [0, 1, 1]
  expect counts([corner(16, 21)], 4, shown: shown) == [0, 1, 1]
}

test "the example keeps its size under the longest title" {
  frame = Frame(each(Paper.all), "Frogs ".repeat(each(0, 500)))
  page = book_reader.view_of_page(Pages([corner(2, 2)], frame, 4, example.solved()).svg(1))
  expect 6.8 < page.figures[0].pad_size < 7.2
}

type Side = Int where 1 <= it <= 16
type Sides = List<(Side, Side)> where 1 <= it.size <= 8

test "any ponds and any title make a sound book" (
  sides: Sides,
  paper: Paper,
  title: Text,
  pick: u8,
  has_example: Bool,
) {
  per_page = [1, 2, 4, 6][pick % 4]
  found = counts(
    sides.map(((width, height)) => corner(width, height)),
    per_page,
    paper,
    title.repeat(pick / 4),
    if has_example { example.solved() } else { none },
  )
  expect found[1..].all(count => count > 0)
}
