import ./model
import ./notation
import ./puzzle { Clue }
import ./reader
import ./verdict { Budget }

fn between(text: Str, before: Str, after: Str) -> Text? {
  (try text.cut_text(before).1).cut_text(after).0
}

// Reads the pads back from a picture, each as "x y" or "x y: number".
fn drawn_pads(svg: Str) -> List<Text> {
  svg.lines().filter(line => line.contains("#pad")).map(line => {
    place = between(line, "translate(", ")") else panic("a pad has no place")
    if between(line, "<text", "</text>") is some(label) {
      "{place}: {label.cut('>').1 else ""}"
    } else {
      place
    }
  })
}

test "the puzzle shows each pad, the frog and the revealed numbers" {
  svg = puzzle_svg(notation.parse_puzzle("o . 1\no . 2"), "a <caption>")
  expect drawn_pads(svg) == ["0 0", "168 0: 1", "0 84", "168 84: 2"]
  expect svg.count("#frog") == 1 and svg.contains("a &lt;caption&gt;")
}

test "the puzzle shows any number of revealed numbers, and no others" (bits: u16, seed: u64) {
  (puzzle, view) = reader.scrambled(model.cells_of(bits | 0x8661), seed)
  expect reader.view_of_picture(puzzle_svg(puzzle, "")) == view
}

test "so it does with numbers of four digits" {
  (puzzle, view) = reader.scrambled(model.full_rectangle(35, 30), 1)
  expect view.any((_, shown) => (shown else 0) >= 1000)
  expect reader.view_of_picture(puzzle_svg(puzzle, "")) == view
}

test "the order in which pads are listed leaves no trace" (bits: u16) {
  cells = model.cells_of(bits | 0x8001)
  last = cells.size - 1
  forward = Puzzle { pond: Pond(cells), start: 0, clues: [Clue { step: 1, pad: last }] }
  backward = Puzzle { pond: Pond(cells.reversed()), start: last, clues: [Clue { step: 1, pad: 0 }] }
  expect puzzle_svg(forward, "") == puzzle_svg(backward, "")
}

// Returns the cell that's nearest to a point such as 29,-3.
fn cell_near(point: Str) -> Cell {
  [x, y] =
    point.split(',').map(part => part.to_int() else panic("a bad point")) else panic("a bad point")
  Cell { x: (x + 42).floor_div(84), y: (y + 42).floor_div(84) }
}

// Reads the arrows back from a key, as where each begins and ends, and whether it's dashed.
fn drawn_jumps(svg: Str) -> List<(Cell, Cell, Bool)> {
  svg.lines()
    .filter(line => line.starts_with("<path") and line.contains("marker-end"))
    .map(line => {
      points = (between(line, "d='M", "'") else panic("an arrow has no path")).words().list()
      (
        cell_near(points[0]),
        cell_near(points[points.size - 1].trim_prefix("L")),
        line.contains("dash"),
      )
    })
}

test "the key numbers every pad, draws every jump, and dashes the crossings" (
  bits: u16,
  pick: u16,
) {
  pond = Pond(model.cells_of(bits | 0x0667))
  orders = model.all_orders(Puzzle { pond, start: 0 })
  if orders.is_empty() { return }

  order = orders[pick % orders.size]
  clues = List.filled_by(order.size, step => Clue { step, pad: order[step] })
  var budget = Budget(100)
  :one(solved) = verdict.judge(Puzzle { pond, start: 0, clues }, edit budget) else panic("no order")
  svg = key_svg(solved, "")
  (labels, jumps) = (drawn_pads(svg), drawn_jumps(svg))
  expect labels.size == order.size and jumps.size == order.size - 1
  for step, pad in order {
    cell = pond.cells[pad]
    expect labels.has("{84 * cell.x} {84 * cell.y}: {step + 1}")
    if step == 0 { continue }

    is_crossing =
      model.crossings(pond.cells, order[..step + 1]) > model.crossings(pond.cells, order[..step])
    expect jumps.has((pond.cells[order[step - 1]], cell, is_crossing))
  }
}
