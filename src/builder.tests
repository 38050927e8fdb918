import ./model
import ./samples

fn built(plan: Plan, seed: i128) -> Puzzle? {
  var rng = random.new(seed), budget = Budget(10_000)
  build(plan, edit rng, edit budget)
}

test "a built route has one order, which is the reverse of how it was placed" (
  level: Level,
  pads: u8,
  width: u8,
  height: u8,
  seed: u64,
) {
  plan = Plan { level, pads: 1 + pads % 16, width: 1 + width % 7, height: 1 + height % 7 }
  puzzle = built(plan, seed) else return
  expect puzzle.pond.width() <= plan.width and puzzle.pond.height() <= plan.height
  expect model.all_orders(puzzle) == [List<Size>.filled_by(plan.pads, step => plan.pads - 1 - step)]
}

test "a roomy pond gets a route" {
  expect built(Plan { level: each(Level.all), pads: 16, width: 7, height: 7 }, each(0..10))
    is not none
}

test "a full square needs a number" {
  expect built(Plan { level: :easy, pads: 4, width: 2, height: 2 }, each(0..4)) is some(puzzle)
    and puzzle.clues.size == 1
}

test "a route that can't fit is given up" {
  expect built(Plan { level: :easy, pads: 5, width: 2, height: 2 }, 0) is none
}

test "a built route leaves no row or column empty" {
  puzzle =
    built(Plan { level: :hard, pads: 12, width: 50, height: 50 }, each(0..5)) else panic("none")
  for x in 0..puzzle.pond.width() { expect puzzle.pond.cells.any(cell => cell.x == x) }
  for y in 0..puzzle.pond.height() { expect puzzle.pond.cells.any(cell => cell.y == y) }
}

test "the hardest level gets its crossings, with few numbers" {
  made = make(Plan { level: :expert, pads: 36, width: 10, height: 10 }, 1, 1) else panic("none")
  expect made.solved.puzzle.clues.size <= 2 and made.solved.crossings() >= 9
}

test "a pond with no room to spare still gets a puzzle" {
  set_time_limit(120s)
  made = make(Plan { level: :medium, pads: 25, width: 5, height: 5 }, 1, 1) else panic("none")
  pond = made.solved.puzzle.pond
  expect (pond.pad_count(), pond.width(), pond.height()) == (25, 5, 5)
  expect model.is_tight(made.solved.puzzle, made.solved.order)
}

// Whether any choice of cells has a route for the plan. It tries them all, so keep the pond small.
fn is_possible(plan: Plan) -> Bool {
  for cells in samples.all_shapes(plan.width, plan.height) {
    if cells.size != plan.pads { continue }
    for start in 0..cells.size {
      orders = model.all_orders(Puzzle { pond: Pond(cells), start })
      if orders.any(order => model.is_hard_enough(plan.level, cells, order)) { return true }
    }
  }

  false
}

test "a small pond gets a puzzle, unless no shape in it has one" {
  (width, height) = each((4, 2), (3, 3), (4, 3))
  plan = Plan { level: each(:medium, :expert), pads: width * height - each(0..3), width, height }
  has_one = is_possible(plan)
  for seed in 0..3 { expect (make(plan, u64(seed), 1) is not none) == has_one }
}

// README.md gives this as a request that make gives up on, though it has no puzzle.
test "no shape of six pads in 3 by 3 has an expert route" {
  expect not is_possible(Plan { level: :expert, pads: 6, width: 3, height: 3 })
}
