// Reads the program's text and pictures back as a reader would, with none of the program's parsers.
import ./model
import ./pond { Cell, Pond }
import ./puzzle { Clue, Puzzle }

// Where each pad is, and the number on it, if any.
pub type View = Map<Cell, Int?>

fn number(digits: Str) -> Int { digits.to_int() else panic("{digits} isn't a number") }

fn between(text: Str, before: Str, after: Str) -> Text? {
  (try text.cut_text(before).1).cut_text(after).0
}

pub fn view_of_text(text: Str) -> View {
  var view = View()
  for y, line in text.lines() {
    for x, word in line.words().list() {
      if word == "." { continue }
      view[Cell { x, y }] = if word == "o" { none } else { number(word) }
    }
  }

  view
}

// Goes by the faint lines along the rows and columns. A lone pad has no distance to measure.
fn cell_size_of(svg: Str) -> Int {
  guides = svg.lines().first_where(line => line.contains("#b7dae8")) else panic("no guides")
  starts = guides.split('M').list()[1..].map(guide => {
    (x, rest) = guide.cut(' ')
    number(x) + number((rest else "").cut('V').0.cut('H').0)
  })

  starts.filter(start => start > 0).min() else 1
}

pub fn view_of_picture(svg: Str) -> View {
  size = cell_size_of(svg)
  var view = View()
  for line in svg.lines().filter(line => line.contains("#pad")) {
    place = between(line, "translate(", ")") else panic("a pad has no place")
    [x, y] = place.words().map(word => number(word)) else panic("a bad place")
    cell = Cell { x: x / size, y: y / size }
    expect x % size == 0 and y % size == 0 and not view.has(cell)
    view[cell] = between(line, "<text", "</text>").map(label => number(label.cut('>').1 else ""))
    expect line.contains("#frog") == (view[cell] == 1)
  }

  view
}

data Point { x: Int, y: Int }
data DrawnArrow { points: List<Point>, is_dashed: Bool }

fn arrows_of(svg: Str) -> List<DrawnArrow> {
  svg.lines()
    .filter(line => line.starts_with("<path") and line.contains("marker-end"))
    .map(line => {
      path = between(line, "d='", "'") else panic("an arrow has no path")
      points = path.words().map(word => {
        [x, y] = word.trim_chars(commands).split(',').list() else panic("a bad point")
        Point { x: number(x), y: number(y) }
      })

      DrawnArrow { points, is_dashed: line.contains("dash") }
    })
}

const commands = ascii_set("MLQ")

// Returns the cell whose pad an arrow is at, if it ends here.
fn cell_at(point: Point, size: Int) -> Cell {
  cell = cell_near(point, size)
  expect point.is_within(40, Point { x: cell.x * size, y: cell.y * size })
  cell
}

fn cell_near(point: Point, size: Int) -> Cell {
  Cell { x: (point.x + size / 2).floor_div(size), y: (point.y + size / 2).floor_div(size) }
}

fn Point.is_within(self, distance: Int, other: Point) -> Bool {
  (@x - other.x).pow(2) + (@y - other.y).pow(2) < distance.pow(2)
}

fn DrawnArrow.ends(self) -> [Point; 2] { [@points[0], @points[@points.size - 1]] }

// An arrow is one line, or else a curve, a line and a curve.
fn DrawnArrow.straight_part(self) -> (Point, Point) {
  match @points {
    [from, to] | [_, _, from, to, _, _] => (from, to)
    else => panic("an arrow has an unknown shape")
  }
}

// Returns points all along the arrow, to the nearest pixel.
fn DrawnArrow.trail(self) -> List<Point> {
  (from, to) = @straight_part()
  var trail = curve(from, Point { x: (from.x + to.x) / 2, y: (from.y + to.y) / 2 }, to)
  if @points is [start, bend, _, _, last_bend, end] {
    trail += curve(start, bend, from) + curve(to, last_bend, end)
  }

  trail
}

fn curve(a: Point, b: Point, c: Point) -> List<Point> {
  n = ((c.x - a.x).abs() + (c.y - a.y).abs()) / 6 + 1
  List.filled_by(n + 1, t => Point {
    x: ((n - t) * (n - t) * a.x + 2 * t * (n - t) * b.x + t * t * c.x + n * n / 2).floor_div(n * n),
    y: ((n - t) * (n - t) * a.y + 2 * t * (n - t) * b.y + t * t * c.y + n * n / 2).floor_div(n * n),
  })
}

// Whether their straight parts run side by side, with too little room to see water between them.
fn DrawnArrow.runs_along(self, other: DrawnArrow) -> Bool {
  ((a, b), (c, d)) = (@straight_part(), other.straight_part())
  shared_x = min(max(a.x, b.x), max(c.x, d.x)) - max(min(a.x, b.x), min(c.x, d.x))
  shared_y = min(max(a.y, b.y), max(c.y, d.y)) - max(min(a.y, b.y), min(c.y, d.y))
  max(shared_x, shared_y) > 0 and min(shared_x, shared_y) > -6
}

// Returns the water's top left and bottom right corners, as seen from the first cell.
fn water_of(svg: Str) -> (Point, Point) {
  water = svg.lines().first_where(line => line.contains("#dff1f8")) else panic("no water")
  [left, top, width, height] = ["x", "y", "width", "height"].map(name => {
    number(between(water, " {name}=\"", "\"") else panic("the water has no {name}"))
  }) else panic("four were asked for")

  place = between(svg, "<g transform=\"translate(", ")") else panic("no scene")
  [x, y] = place.words().map(word => number(word)) else panic("a bad place")
  (Point { x: left - x, y: top - y }, Point { x: left + width - x, y: top + height - y })
}

// Expects each arrow to stay on the water, clear of the pads, and apart from the other arrows.
fn expect_legible(svg: Str) {
  (key, size, arrows) = (view_of_picture(svg), cell_size_of(svg), arrows_of(svg))
  (top_left, bottom_right) = water_of(svg)
  for index, arrow in arrows {
    for point in arrow.trail() {
      cell = cell_near(point, size)
      expect top_left.x < point.x < bottom_right.x and top_left.y < point.y < bottom_right.y
      expect not (key.has(cell)
        and point.is_within(28, Point { x: cell.x * size, y: cell.y * size }))
    }

    for other in arrows[..index] {
      expect not arrow.runs_along(other)
      expect arrow.ends().all(end => other.ends().all(rival => not end.is_within(15, rival)))
    }
  }
}

// Expects the key to number the puzzle's pads in an order that solves it, and to show each jump.
pub fn expect_key_to(puzzle: View, svg: Str) {
  key = view_of_picture(svg)
  expect key.size == puzzle.size
  for cell, shown in puzzle {
    expect key.has(cell) and (shown is none or key[cell] == shown)
  }

  route = key.keys().sorted_by(cell => key[cell] else 0)
  for step, cell in route { expect key[cell] == step + 1 }
  order = List<Size>.filled_by(route.size, step => step)
  clues = order.map(step => Clue { step, pad: step })
  expect model.all_orders(Puzzle { pond: Pond(route), start: 0, clues }) == [order]

  size = cell_size_of(svg)
  jumps = arrows_of(svg).map(arrow => {
    (cell_at(arrow.ends()[0], size), cell_at(arrow.ends()[1], size), arrow.is_dashed)
  })

  expect jumps.size == route.size - 1
  for step in 1..route.size {
    is_crossing = model.crossings(route, order[..step + 1]) > model.crossings(route, order[..step])
    expect jumps.has((route[step - 1], route[step], is_crossing))
  }

  expect_legible(svg)
}

// A rectangle on a book's page, in millimeters.
pub data Patch { left: F64, top: F64, right: F64, bottom: F64 }

fn Patch.overlaps(self, other: Patch) -> Bool {
  @left < other.right and other.left < @right and @top < other.bottom and other.top < @bottom
}

// A puzzle or a key, with the lines of its label joined.
pub data Figure { label: Text, svg: Text, pad_size: F64, water: Patch }

// `words` has all the lettering outside the ponds.
pub data PageView { words: Text, figures: List<Figure> }

fn decimal(text: Str, before: Str, after: Str) -> F64 {
  between(text, before, after)?.to_float() else panic("no number after {before}")
}

fn lettered_lines(svg: Str) -> List<Str> {
  svg.lines().filter(line => line.starts_with("<text x="))
}

fn words_of(svg: Str) -> Text {
  lettered_lines(svg).map(line => between(line, "Glyphs'>", "</text>") else "").join(" ")
}

// Letters reach up by the font's size at most, and down by a quarter of it.
fn patch_of_line(line: Str) -> Patch {
  [x, y, size, length] = ["x", "y", "font-size", "textLength"].map(
    name => decimal(line, " {name}='", "'")
  ) else panic("four were asked for")
  Patch { left: x - length / 2.0, top: y - size, right: x + length / 2.0, bottom: y + size / 4.0 }
}

fn figure_of(svg: Str) -> Figure {
  place = between(svg, "translate(", "scale") else panic("a pond has no place")
  (left, top) = (decimal("({place}", "(", " "), decimal(place, " ", ")"))
  scale = decimal(svg, "scale(", ")")
  expect svg.contains("translate(1.5 1.5)'>\n<rect x=\"0\" y=\"0\"")
  right = left + scale * (decimal(svg, " width=\"", "\"") + 3.0)
  bottom = top + scale * (decimal(svg, " height=\"", "\"") + 3.0)
  Figure {
    label: words_of(svg),
    svg,
    pad_size: 52.0 * scale,
    water: Patch { left, top, right, bottom },
  }
}

// Expects the page's ponds and lettering to be apart, and 12 mm from each edge.
pub fn view_of_page(svg: Str) -> PageView {
  parts = svg.split_text("<g class='figure'>").map(part => copy part)
  figures = parts[1..].map(part => figure_of(part.cut_text("</g></g>\n</g>").0))
  expect not parts[0].contains("<use")

  (width, height) = (decimal(svg, " width=\"", "mm"), decimal(svg, " height=\"", "mm"))
  patches = lettered_lines(svg).map(line => patch_of_line(line)) + figures.map(each => each.water)
  for at, patch in patches {
    expect patch.left >= 12.0 and patch.right <= width - 12.0
    expect patch.top >= 12.0 and patch.bottom <= height - 12.0
    expect not patches[..at].any(other => patch.overlaps(other))
  }

  PageView { words: words_of(svg), figures }
}

// A title could have the same words, but it's bold.
fn is_last_rule(line: Str) -> Bool {
  line.ends_with("it never turns back.</text>") and not line.contains("'bold'")
}

// Expects page 1 to show this example between the rules and any puzzles, and to explain its arrows.
fn expect_example(text: Str, page: PageView, svg: Str) {
  (heading, grid) = text.cut('\n')
  printed = view_of_text(grid else panic("a heading has no grid"))
  shown = page.figures[0]
  expect shown.label == heading and shown.pad_size >= 5.0
  expect view_of_picture(shown.svg) == printed
  expect_key_to(printed, shown.svg)

  last_rule = svg.lines().first_where(line => is_last_rule(line)) else panic("no rules")
  expect patch_of_line(last_rule).bottom < patch_of_line(lettered_lines(shown.svg)[0]).top
  for puzzle in page.figures[1..] {
    expect shown.water.bottom < patch_of_line(lettered_lines(puzzle.svg)[0]).top
  }

  expect page.words.contains("a jump a jump across pads that have sunk")
  expect svg.lines().filter(line => line.contains("M0,0 h40")).map(line => line.contains("dash"))
    == [false, true]
}

// Expects these pages to have the example and the puzzles that `book` listed, and then the puzzles'
// keys. Returns how many puzzles or keys are on each page.
pub fn expect_book_of(listing: Str, svgs: [Text]) -> List<Int> {
  var pages = svgs.map(svg => view_of_page(svg))
  var listed = listing.split_text("\n\n").map(part => copy part)

  // Only the example may have arrows on a puzzle page.
  var allowed_arrows = List<DrawnArrow>()
  if listing.starts_with("Example") {
    expect_example(listed.remove(0), pages[0], svgs[0])
    allowed_arrows = arrows_of(pages[0].figures.remove(0).svg)
  }

  var figures = List<(Int, Figure)>()
  for at, page in pages {
    expect page.words.ends_with("Page {at + 1}")
    expect svgs[at].lines().any(line => is_last_rule(line)) == (at == 0)
    for figure in page.figures { figures.push((at + 1, figure)) }
  }

  expect figures.size == 2 * listed.size and figures[listed.size - 1].0 < figures[listed.size].0
  for at, text in listed {
    (heading, grid) = text.cut('\n')
    printed = view_of_text(grid else panic("a heading has no grid"))
    ((page, puzzle), (key_page, key)) = (figures[at], figures[listed.size + at])
    expect puzzle.label == "{heading} Answer on page {key_page}"
    expect view_of_picture(puzzle.svg) == printed and puzzle.pad_size >= 7.0
    expect printed.size == 1 or printed.any((_, shown) => shown is none)
    expect arrows_of(svgs[page - 1]) == if page == 1 { allowed_arrows } else { [] }
    expect key.label == "Key: Puzzle {at + 1}" and key.pad_size >= 5.0
    expect_key_to(printed, key.svg)
  }

  pages.map(page => page.figures.size)
}
