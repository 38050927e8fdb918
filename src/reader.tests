// Reads the program's text and pictures back as a reader would, with none of the program's parsers.
import random
import ./model
import ./pond { Cell, Pond }
import ./puzzle { Clue, Puzzle }

// Where each pad is, and the number on it, if any.
pub type View = Map<Cell, Int?>

fn number(digits: Str) -> Int { digits.to_int() else panic("{digits} isn't a number") }

fn between(text: Str, before: Str, after: Str) -> Text? {
  (try text.cut_text(before).1).cut_text(after).0
}

pub fn view_of_text(text: Str) -> View {
  var view = View()
  for y, line in text.lines() {
    for x, word in line.words().list() {
      if word == "." { continue }
      view[Cell { x, y }] = if word == "o" { none } else { number(word) }
    }
  }

  view
}

pub fn view_of_picture(svg: Str) -> View {
  var view = View()
  for line in svg.lines().filter(line => line.contains("#pad")) {
    place = between(line, "translate(", ")") else panic("a pad has no place")
    [x, y] = place.words().map(word => number(word)) else panic("a bad place")
    cell = Cell { x: x / 84, y: y / 84 }
    expect x % 84 == 0 and y % 84 == 0 and not view.has(cell)
    view[cell] = between(line, "<text", "</text>").map(label => number(label.cut('>').1 else ""))
    expect line.contains("#frog") == (view[cell] == 1)
  }

  view
}

data Point { x: Int, y: Int }
data DrawnArrow { points: List<Point>, is_dashed: Bool }

fn arrows_of(svg: Str) -> List<DrawnArrow> {
  svg.lines()
    .filter(line => line.starts_with("<path") and line.contains("marker-end"))
    .map(line => {
      path = between(line, "d='", "'") else panic("an arrow has no path")
      points = path.words().map(word => {
        [x, y] = word.trim_chars(commands).split(',').list() else panic("a bad point")
        Point { x: number(x), y: number(y) }
      })

      DrawnArrow { points, is_dashed: line.contains("dash") }
    })
}

const commands = ascii_set("MLQ")

fn cell_near(point: Point) -> Cell {
  Cell { x: (point.x + 42).floor_div(84), y: (point.y + 42).floor_div(84) }
}

// Expects the key to number the puzzle's pads in an order that solves it, and to show each jump.
pub fn expect_key_to(puzzle: View, svg: Str) {
  key = view_of_picture(svg)
  expect key.size == puzzle.size
  for cell, shown in puzzle {
    expect key.has(cell) and (shown is none or key[cell] == shown)
  }

  route = key.keys().sorted_by(cell => key[cell] else 0)
  for step, cell in route { expect key[cell] == step + 1 }
  order = List<Size>.filled_by(route.size, step => step)
  clues = order.map(step => Clue { step, pad: step })
  expect model.all_orders(Puzzle { pond: Pond(route), start: 0, clues }) == [order]

  jumps = arrows_of(svg).map(arrow => {
    (cell_near(arrow.points[0]), cell_near(arrow.points[arrow.points.size - 1]), arrow.is_dashed)
  })

  expect jumps.size == route.size - 1
  for step in 1..route.size {
    is_crossing = model.crossings(route, order[..step + 1]) > model.crossings(route, order[..step])
    expect jumps.has((route[step - 1], route[step], is_crossing))
  }
}

// Numbers the pads at random and reveals from none to all of them. Returns that puzzle, and what
// the reader should see of it.
pub fn scrambled(cells: [Cell], seed: u64) -> (Puzzle, View) {
  var rng = random.new(seed), pads = List<Size>.filled_by(cells.size, pad => pad)
  rng.shuffle(edit pads)
  quarters_shown = rng.below(5)
  var clues = List<Clue>(), view = View()
  for step, pad in pads {
    is_shown = step == 0 or rng.below(4) < quarters_shown
    view[cells[pad]] = if is_shown { step + 1 } else { none }
    if is_shown and step > 0 { clues.push(Clue { step, pad }) }
  }

  (Puzzle { pond: Pond(copy cells), start: pads[0], clues }, view)
}
