// Measures a key's arrows as they're drawn, with none of the program's geometry.
import ./model
import ./pond { Cell, Pond }
import ./puzzle { Clue, Puzzle }
import ./reader { View, between, cell_size_of, number, view_of_picture }

pub data Point { x: Int, y: Int }
pub data DrawnArrow { points: List<Point>, is_dashed: Bool }

pub fn arrows_of(svg: Str) -> List<DrawnArrow> {
  svg.lines()
    .filter(line => line.starts_with("<path") and line.contains("marker-end"))
    .map(line => {
      path = between(line, "d='", "'") else panic("an arrow has no path")
      points = path.words().map(word => {
        [x, y] = word.trim_chars(commands).split(',').list() else panic("a bad point")
        Point { x: number(x), y: number(y) }
      })

      DrawnArrow { points, is_dashed: line.contains("dash") }
    })
}

const commands = ascii_set("MLQ")

// Returns the cell whose pad an arrow is at, if it ends here.
fn cell_at(point: Point, size: Int) -> Cell {
  cell = cell_near(point, size)
  expect point.is_within(40, Point { x: cell.x * size, y: cell.y * size })
  cell
}

fn cell_near(point: Point, size: Int) -> Cell {
  Cell { x: (point.x + size / 2).floor_div(size), y: (point.y + size / 2).floor_div(size) }
}

fn Point.is_within(self, distance: Int, other: Point) -> Bool {
  (@x - other.x).pow(2) + (@y - other.y).pow(2) < distance.pow(2)
}

fn DrawnArrow.ends(self) -> [Point; 2] { [@points[0], @points[@points.size - 1]] }

// An arrow is one line, or else a curve, a line and a curve.
fn DrawnArrow.straight_part(self) -> (Point, Point) {
  match @points {
    [from, to] | [_, _, from, to, _, _] => (from, to)
    else => panic("an arrow has an unknown shape")
  }
}

// Returns points all along the arrow, to the nearest pixel.
fn DrawnArrow.trail(self) -> List<Point> {
  (from, to) = @straight_part()
  var trail = curve(from, Point { x: (from.x + to.x) / 2, y: (from.y + to.y) / 2 }, to)
  if @points is [start, bend, _, _, last_bend, end] {
    trail += curve(start, bend, from) + curve(to, last_bend, end)
  }

  trail
}

fn curve(a: Point, b: Point, c: Point) -> List<Point> {
  n = ((c.x - a.x).abs() + (c.y - a.y).abs()) / 6 + 1
  List.filled_by(n + 1, t => Point {
    x: ((n - t) * (n - t) * a.x + 2 * t * (n - t) * b.x + t * t * c.x + n * n / 2).floor_div(n * n),
    y: ((n - t) * (n - t) * a.y + 2 * t * (n - t) * b.y + t * t * c.y + n * n / 2).floor_div(n * n),
  })
}

// Whether their straight parts run side by side, with too little room to see water between them.
fn DrawnArrow.runs_along(self, other: DrawnArrow) -> Bool {
  ((a, b), (c, d)) = (@straight_part(), other.straight_part())
  shared_x = min(max(a.x, b.x), max(c.x, d.x)) - max(min(a.x, b.x), min(c.x, d.x))
  shared_y = min(max(a.y, b.y), max(c.y, d.y)) - max(min(a.y, b.y), min(c.y, d.y))
  max(shared_x, shared_y) > 0 and min(shared_x, shared_y) > -6
}

// Returns the water's top left and bottom right corners, as seen from the first cell.
fn water_of(svg: Str) -> (Point, Point) {
  water = svg.lines().first_where(line => line.contains("#dff1f8")) else panic("no water")
  [left, top, width, height] = ["x", "y", "width", "height"].map(name => {
    number(between(water, " {name}=\"", "\"") else panic("the water has no {name}"))
  }) else panic("four were asked for")

  place = between(svg, "<g transform=\"translate(", ")") else panic("no scene")
  [x, y] = place.words().map(word => number(word)) else panic("a bad place")
  (Point { x: left - x, y: top - y }, Point { x: left + width - x, y: top + height - y })
}

// Expects each arrow to stay on the water, clear of the pads, and apart from the other arrows.
fn expect_legible(svg: Str) {
  (key, size, arrows) = (view_of_picture(svg), cell_size_of(svg), arrows_of(svg))
  (top_left, bottom_right) = water_of(svg)
  for index, arrow in arrows {
    for point in arrow.trail() {
      cell = cell_near(point, size)
      expect top_left.x < point.x < bottom_right.x and top_left.y < point.y < bottom_right.y
      expect not (key.has(cell)
        and point.is_within(28, Point { x: cell.x * size, y: cell.y * size }))
    }

    for other in arrows[..index] {
      expect not arrow.runs_along(other)
      expect arrow.ends().all(end => other.ends().all(rival => not end.is_within(15, rival)))
    }
  }
}

// Expects the key to number the puzzle's pads in an order that solves it, and to show each jump.
pub fn expect_key_to(puzzle: View, svg: Str) {
  key = view_of_picture(svg)
  expect key.size == puzzle.size
  for cell, shown in puzzle {
    expect key.has(cell) and (shown is none or key[cell] == shown)
  }

  route = key.keys().sorted_by(cell => key[cell] else 0)
  for step, cell in route { expect key[cell] == step + 1 }
  order = List<Size>.filled_by(route.size, step => step)
  clues = order.map(step => Clue { step, pad: step })
  expect model.all_orders(Puzzle { pond: Pond(route), start: 0, clues }) == [order]

  size = cell_size_of(svg)
  jumps = arrows_of(svg).map(arrow => {
    (cell_at(arrow.ends()[0], size), cell_at(arrow.ends()[1], size), arrow.is_dashed)
  })

  expect jumps.size == route.size - 1
  for step in 1..route.size {
    is_crossing = model.crossings(route, order[..step + 1]) > model.crossings(route, order[..step])
    expect jumps.has((route[step - 1], route[step], is_crossing))
  }

  expect_legible(svg)
}
