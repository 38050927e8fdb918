import ./model
import ./notation
import ./puzzle { Clue }
import ./reader
import ./verdict { Budget }

test "the puzzle shows each pad, the frog and the revealed numbers" {
  svg = puzzle_svg(notation.parse_puzzle("o . 1\no . 2"), "a <caption>")
  view = reader.view_of_picture(svg)
  expect view.map((cell, shown) => (cell.x, cell.y, shown else 0))
    == [(0, 0, 0), (2, 0, 1), (0, 1, 0), (2, 1, 2)]
  expect svg.count("#frog") == 1 and svg.contains("a &lt;caption&gt;")
}

test "the puzzle shows any number of revealed numbers, and no others" (bits: u16, seed: u64) {
  (puzzle, view) = reader.scrambled(model.cells_of(bits | 0x8661), seed)
  expect reader.view_of_picture(puzzle_svg(puzzle, "")) == view
}

test "so it does with numbers of four digits" {
  (puzzle, view) = reader.scrambled(model.full_rectangle(35, 30), 1)
  expect view.any((_, shown) => (shown else 0) >= 1000)
  expect reader.view_of_picture(puzzle_svg(puzzle, "")) == view
}

test "the order in which pads are listed leaves no trace" (bits: u16) {
  cells = model.cells_of(bits | 0x8001)
  last = cells.size - 1
  forward = Puzzle { pond: Pond(cells), start: 0, clues: [Clue { step: 1, pad: last }] }
  backward = Puzzle { pond: Pond(cells.reversed()), start: last, clues: [Clue { step: 1, pad: 0 }] }
  expect puzzle_svg(forward, "") == puzzle_svg(backward, "")
}

test "the key numbers every pad, draws every jump, and dashes the crossings" (
  bits: u16,
  pick: u16,
) {
  pond = Pond(model.cells_of(bits | 0x0667))
  orders = model.all_orders(Puzzle { pond, start: 0 })
  if orders.is_empty() { return }

  order = orders[pick % orders.size]
  clues = List.filled_by(order.size, step => Clue { step, pad: order[step] })
  var budget = Budget(100)
  :one(solved) = verdict.judge(Puzzle { pond, start: 0, clues }, edit budget) else panic("no order")
  var answer = reader.View()
  for step, pad in order { answer[pond.cells[pad]] = step + 1 }
  reader.expect_key_to(answer, key_svg(solved, ""))
}
