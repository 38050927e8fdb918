import random
import ./key_reader
import ./model
import ./notation
import ./pond { Cell, Pond }
import ./puzzle { Clue }
import ./reader
import ./samples

test "the puzzle shows each pad, the frog and the revealed numbers" {
  svg = puzzle_svg(notation.parse_puzzle("o . 1\no . 2"), "a <caption>")
  view = reader.view_of_picture(svg)
  expect view.map((cell, shown) => (cell.x, cell.y, shown else 0))
    == [(0, 0, 0), (2, 0, 1), (0, 1, 0), (2, 1, 2)]
  expect svg.count("#frog") == 1 and svg.contains("a &lt;caption&gt;")
}

test "the puzzle shows any number of revealed numbers, and no others" (bits: u16, seed: u64) {
  sketch = """
    #???
    ?##?
    ?##?
    ???#
    """

  (puzzle, view) = samples.scrambled(samples.shape(sketch, bits), seed)
  expect reader.view_of_picture(puzzle_svg(puzzle, "")) == view
}

test "the puzzle shows revealed numbers of four digits, and no others" {
  (puzzle, view) = samples.scrambled(samples.full_rectangle(35, 30), 1)
  expect view.any((_, shown) => (shown else 0) >= 1000)
  expect reader.view_of_picture(puzzle_svg(puzzle, "")) == view
}

test "the order in which pads are listed leaves no trace in the puzzle's picture" (bits: u16) {
  sketch = """
    #???
    ????
    ????
    ???#
    """

  cells = samples.shape(sketch, bits)
  last = cells.size - 1
  forward = Puzzle { pond: Pond(cells), start: 0, clues: [Clue { step: 1, pad: last }] }
  backward = Puzzle { pond: Pond(cells.reversed()), start: last, clues: [Clue { step: 1, pad: 0 }] }
  expect puzzle_svg(forward, "") == puzzle_svg(backward, "")
}

test "the key numbers every pad, draws every jump, and dashes the crossings" (
  bits: u16,
  pick: u16,
) {
  sketch = """
    ###?
    ?##?
    ?##?
    ????
    """

  pond = Pond(samples.shape(sketch, bits))
  orders = model.all_orders(Puzzle { pond, start: 0 })
  if orders.is_empty() { return }

  order = orders[pick % orders.size]
  expect_key_shows(order.map(pad => pond.cells[pad]))
}

fn expect_key_shows(route: [Cell]) {
  cells = pond.moved_to_corner(route)
  var answer = reader.View()
  for step, cell in cells { answer[cell] = step + 1 }
  solved = samples.revealed(Pond(cells), List<Size>.filled_by(cells.size, step => step))
  key_reader.expect_key_to(answer, key_svg(solved, ""))
}

// The frog hops about a full rectangle until it's stuck. The narrower that is, the more often it
// passes the same pads.
fn wandering(width: Int, height: Int, seed: u64) -> List<Cell> {
  var rng = random.new(seed), route: List<Cell> = [Cell { x: width / 2, y: height / 2 }]
  var back = (0, 0)
  loop {
    here = route[route.size - 1]
    jumps = [(1, 0), (-1, 0), (0, 1), (0, -1)].filter(way => way != back).filter_map(((dx, dy)) => {
      var cell = here
      while route.has(cell) { cell = Cell { x: cell.x + dx, y: cell.y + dy } }
      if 0 <= cell.x < width and 0 <= cell.y < height { (cell, (-dx, -dy)) } else { none }
    })

    (cell, way_back) = rng.choice(jumps) else return route
    route.push(cell)
    back = way_back
  }
}

type Side = Int where 2 <= it <= 6

test "no arrow hides another or runs over a pad, however the frog wanders" (
  side: Side,
  is_tall: Bool,
  seed: u64,
) {
  length = 60 / side
  expect_key_shows(
    if is_tall { wandering(side, length, seed) } else { wandering(length, side, seed) }
  )
}

test "no arrow hides another or runs over a pad when every crossing passes the middle" {
  // The frog spirals outward.
  var route = List<Cell>()
  for turn in 0..each(5, 6, 20) {
    route += [
      Cell { x: -turn, y: 0 },
      Cell { x: turn + 1, y: 0 },
      Cell { x: turn + 1, y: 1 },
      Cell { x: -turn - 1, y: 1 },
    ]
  }

  expect_key_shows(
    if each(false, true) { route.map(cell => Cell { x: cell.y, y: cell.x }) } else { route }
  )
}
