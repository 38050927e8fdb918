// Builds a route backward, from the frog's last pad to its first.
//
// What the frog can do from a pad depends only on the pads that come after it. So if the route so
// far has one order, a new first pad keeps it that way as long as its other jumps all lead nowhere.
// A pad that's put in the gap of a later jump will have sunk by then, which makes a crossing.
import random { Rng }
import ./clues { Trimmed }
import ./contest { Contest }
import ./level { Level }
import ./pond { Cell, Heading, Pond }
import ./puzzle { Clue, Puzzle }
import ./verdict { Budget }

// The route has to stay within `width` columns and `height` rows.
pub data Plan { level: Level, pads: Int, width: Int, height: Int }
  where pads >= 1, width >= 1, height >= 1

// Chooses the sides that weren't given, so that a little over a third of the cells have pads.
pub fn pond_size(pads: Int, width: Int?, height: Int?) -> (Int, Int) {
  area = pads * 8 / 3
  match (width, height) {
    (some(columns), some(rows)) => (columns, rows)
    (some(columns), none) => (columns, area.ceil_div(columns))
    (none, some(rows)) => (area.ceil_div(rows), rows)
    (none, none) => ((area - 1).isqrt() + 1, (area - 1).isqrt() + 1)
  }
}

// Longer jumps would scatter the pads over a wide pond.
const longest_jump = 6

// A route that's boxed in loses up to this many pads, and tries again from there.
const longest_retreat = 6
const tries_per_pad = 10

// Stops are listed in the order that they were placed, so the frog starts on the last of them.
data Stop { cell: Cell, is_revealed: Bool = false }

// These are for an effort of 1. A detour that takes longer to rule out would be no fun to follow.
const jumps_per_detour = 5_000
const jumps_per_puzzle = 2_000_000
const jumps_in_all = 10_000_000
const pads_in_all = 4_000

// Builds many routes, and returns the best puzzle. Returns none if no route suited the plan.
pub fn make(plan: Plan, seed: u64, effort: Int) -> Trimmed? {
  var rng = random.new(seed), contest = Contest(plan.level)
  var detours = Budget(jumps_per_detour), checks = Budget(effort * jumps_per_puzzle)
  for _ in 0..(effort * pads_in_all).ceil_div(plan.pads) {
    if detours.spent + checks.spent > effort * jumps_in_all { break }
    puzzle = build(plan, edit rng, edit detours) else continue
    :one(solved) = verdict.judge(puzzle, edit checks) else continue
    contest.enter(clues.trim(solved, edit checks))
  }

  contest.best
}

// Returns none if the route keeps getting boxed in.
fn build(plan: Plan, edit rng: Rng, edit budget: Budget) -> Puzzle? {
  var stops: List<Stop> = [
    Stop { cell: Cell { x: rng.below(plan.width), y: rng.below(plan.height) } },
  ]
  var tries_left = tries_per_pad * plan.pads
  while stops.size < plan.pads {
    if tries_left == 0 { return none }
    tries_left -= 1

    cells = takeoffs(stops, plan)
    if cells.is_empty() {
      stops.truncate(max(stops.size - rng.between(1, longest_retreat), 1))
    } else {
      add_first_pad(edit stops, by_appeal(cells, stops, plan.level, edit rng), edit budget)
    }
  }

  puzzle_of(stops)
}

// Returns the empty cells from which the frog could jump to the route's first pad and carry on.
fn takeoffs(stops: [Stop], plan: Plan) -> List<Cell> {
  first = stops[stops.size - 1].cell
  var cells = List<Cell>()
  for heading in Heading.all {
    if stops.size > 1 and first.heading_to(stops[stops.size - 2].cell) == heading { continue }
    for distance in 1..=longest_jump {
      cell = Cell { x: first.x + distance * heading.dx, y: first.y + distance * heading.dy }
      is_inside = 0 <= cell.x < plan.width and 0 <= cell.y < plan.height
      if not is_inside or stops.any(stop => stop.cell == cell) { break }
      cells.push(cell)
    }
  }

  cells
}

// Shuffles the cells, so that those with more appeal tend to come first.
fn by_appeal(take cells: List<Cell>, stops: [Stop], level: Level, edit rng: Rng) -> List<Cell> {
  var weights = cells.map(cell => appeal(cell, stops, level)), shuffled = List<Cell>()
  while rng.weighted(weights) is some(index) {
    shuffled.push(cells.swap_remove(index))
    _ = weights.swap_remove(index)
  }

  shuffled
}

// A good cell is near, tempts the reader with other jumps, and makes a crossing if the level wants
// them.
fn appeal(cell: Cell, stops: [Stop], level: Level) -> F64 {
  first = stops[stops.size - 1].cell
  distance = (cell.x - first.x).abs() + (cell.y - first.y).abs()
  ways = Heading.all.count(heading => stops.any(stop => cell.heading_to(stop.cell) == heading))
  var weight = F64(ways * ways) / F64(distance)
  for index in 1..stops.size {
    toward_landing = cell.heading_to(stops[index - 1].cell) else continue
    if stops[index].cell.heading_to(cell) != toward_landing { continue }
    weight *= if level.wants_crossings() { 4.0 } else { 0.01 }
    break
  }

  weight
}

// Starts the route at the first of these cells that leaves it with one order. If none does, a
// number shows where the new jump lands.
fn add_first_pad(edit stops: List<Stop>, cells: [Cell], edit budget: Budget) {
  size = stops.size
  for cell in cells {
    stops.push(Stop { cell })
    if is_first_jump_forced(puzzle_of(stops), edit budget) { return }
    stops.truncate(size)
  }

  stops[size - 1].is_revealed = true
  stops.push(Stop { cell: cells[0] })
}

fn is_first_jump_forced(puzzle: Puzzle, edit budget: Budget) -> Bool {
  afloat = List.filled(puzzle.pond.pad_count(), true)
  for heading in Heading.all {
    pad = puzzle.pond.landing(afloat, puzzle.start, heading) else continue
    if pad == puzzle.start - 1 { continue }
    detour = Puzzle { ..puzzle, clues: puzzle.clues + [Clue { step: 1, pad }] }
    if verdict.judge(detour, edit budget) is not :impossible { return false }
  }

  true
}

fn puzzle_of(stops: [Stop]) -> Puzzle {
  start = stops.size - 1
  var clues = List<Clue>()
  for pad, stop in stops[..start] {
    if stop.is_revealed { clues.push(Clue { step: start - pad, pad }) }
  }

  Puzzle { pond: Pond(pond.moved_to_corner(stops.map(stop => stop.cell))), start, clues }
}
