// Builds a route backward, from the frog's last pad to its first.
//
// What the frog can do from a pad depends only on the pads that come after it. So if the route so
// far has one order, a new first pad keeps it that way as long as its other jumps all lead nowhere.
// A pad that's put in the gap of a later jump will have sunk by then, which makes a crossing.
import random { Rng }
import ./clues { Trimmed }
import ./contest { Contest, suits }
import ./drawing { Shape }
import ./fitter
import ./level { Level }
import ./pond { Cell, Heading, Pond }
import ./puzzle { Clue, Puzzle }
import ./verdict { Budget }

// The route has to stay within `width` columns and `height` rows.
pub data Plan { level: Level, pads: Int, width: Int, height: Int }
  where pads >= 1, width >= 1, height >= 1

spec fn Plan.has_room_for(self, cell: Cell) -> Bool {
  0 <= cell.x < @width and 0 <= cell.y < @height
}

pub spec fn Plan.is_met_by(self, pond: Pond) -> Bool {
  pond.cells.size == @pads and every cell in pond.cells { @has_room_for(cell) }
}

pub fn Plan.all_cells(self) -> List<Cell> {
  List.filled_by(@width * @height, at => Cell { x: at % @width, y: at / @width })
}

// Whether this side is long enough to leave half of the pond as water, and would be in a square
// pond.
spec fn is_roomy(side: Int, other_side: Int, pads: Int) -> Bool {
  side >= 1 and side * other_side >= 2 * pads and side * side >= 2 * pads
}

// The usual pond is square, and a little over a third of its cells have pads.
fn usual_area(pads: Int) -> Int { pads * 8 / 3 }
fn usual_side(pads: Int) -> Int { (usual_area(pads) - 1).isqrt() + 1 }

// Fills in the sizes that weren't asked for.
pub fn Plan.new(level: Level, pads: Int? = none, width: Int? = none, height: Int? = none) -> Plan {
  pad_count = pads else level.pads
  (columns, rows) = pond_size(pad_count, width, height)
  Plan { level, pads: pad_count, width: columns, height: rows }
}

// Chooses the sides that weren't given. A given side is only a limit, so a long one doesn't make
// the other shorter than usual.
fn pond_size(pads: Int, width: Int?, height: Int?) -> (Int, Int) {
  require pads >= 1, (width else 1) >= 1, (height else 1) >= 1
  claim result.0 == (width else result.0) and result.1 == (height else result.1)
  claim if width is none { is_roomy(result.0, result.1, pads) }
  claim if height is none { is_roomy(result.1, result.0, pads) }

  area = usual_area(pads)
  side = usual_side(pads)
  match (width, height) {
    (some(columns), some(rows)) => (columns, rows)
    (some(columns), none) => (columns, max(area.ceil_div(columns), side))
    (none, some(rows)) => (max(area.ceil_div(rows), side), rows)
    (none, none) => (side, side)
  }
}

// Longer jumps would scatter the pads over a wide pond.
const longest_jump = 6

// A route that can't go on loses a few pads, and tries again from there. If it keeps failing to get
// further than before, it starts to reveal numbers, and in the end it's abandoned.
const setbacks_before_revealing = 10
const setbacks_before_abandoning = 60

// Stops are listed in the order that they were placed, so the frog starts on the last of them.
data Stop {
  cell: Cell,
  crossings: Int = 0,  // how many jumps became crossings when this pad was placed
  is_revealed: Bool = false,
}

// These are for an effort of 1. A detour that takes longer to rule out would be no fun to follow.
const jumps_per_detour = 5_000
const jumps_per_puzzle = 2_000_000
const jumps_in_all = 10_000_000
const pads_in_all = 2_000

// Builds many routes, and returns the best puzzle. Returns none if no route suited the plan.
pub fn make(plan: Plan, seed: u64, effort: Int) -> Trimmed? {
  require plan.pads.ceil_div(plan.width) <= plan.height
  claim if result is some(made) { suits(made.solved, plan.level) }
  claim if result is some(made) { plan.is_met_by(made.solved.puzzle.pond) }

  // It never gives up before it has tried its share of routes, which grows with the effort. A
  // crowded pond is the exception, since fitting is the better hope there.
  claim if result is none and not is_crowded(plan) {
    build.calls.size * plan.pads >= effort * pads_in_all
  }

  var rng = random.new(seed), contest = Contest(plan.level)
  var detours = Budget(jumps_per_detour), checks = Budget(effort * jumps_per_puzzle)
  for _ in 0..routes_to_try(plan, effort) {
    // One large route can use up all the jumps, and that alone is no reason to give up.
    can_stop = contest.best is not none or is_crowded(plan)
    if can_stop and detours.spent + checks.spent > effort * jumps_in_all { break }

    puzzle = build(plan, edit rng, edit detours) else continue
    match verdict.judge(puzzle, edit checks) {
      :one(solved) => contest.enter(clues.trim(solved, edit checks))
      :undecided => {}
      :several(_, _) | :impossible => panic("a route that's built backward has one order")
    }
  }

  if contest.best is none and is_cramped(plan) {
    return fit_scattered(plan, seed, effort, edit rng)
  }

  contest.best
}

fn routes_to_try(plan: Plan, effort: Int) -> Int { (effort * pads_in_all).ceil_div(plan.pads) }

// Where the user's limits leave less room than usual, a growing route tends to box itself in.
fn is_cramped(plan: Plan) -> Bool { min(plan.width, plan.height) < usual_side(plan.pads) }

// Whether the pads fill over half of the pond.
fn is_crowded(plan: Plan) -> Bool { (2 * plan.pads).ceil_div(plan.width) > plan.height }

// Most shapes in a crowded pond have a route, so this tries them until one does.
fn fit_scattered(plan: Plan, seed: u64, effort: Int, edit rng: Rng) -> Trimmed? {
  proved require plan.pads.ceil_div(plan.width) <= plan.height
  claim if result is some(made) { suits(made.solved, plan.level) }
  claim if result is some(made) { plan.is_met_by(made.solved.puzzle.pond) }

  for _ in 0..routes_to_try(plan, effort) {
    match fitter.fit(scattered(shortened(plan), edit rng), plan.level, seed, effort) {
      :fitted(made) => return made
      :in_pieces | :no_route | :too_few_crossings => {}
      :gave_up => break  // That took as long as a search is allowed.
    }
  }

  none
}

// Shortens the pond to fit the pads, unless it's crowded already.
fn shortened(plan: Plan) -> Plan {
  proved require plan.pads.ceil_div(plan.width) <= plan.height
  claim result.pads == plan.pads and result.width <= plan.width and result.height <= plan.height
  claim result.pads.ceil_div(result.width) <= result.height

  if is_crowded(plan) { return plan }
  if plan.width > plan.height {
    return Plan { ..plan, width: plan.pads.ceil_div(plan.height) }
  }

  Plan { ..plan, height: plan.pads.ceil_div(plan.width) }
}

fn scattered(plan: Plan, edit rng: Rng) -> Shape {
  proved require plan.pads.ceil_div(plan.width) <= plan.height
  claim plan.is_met_by(result.pond)

  Shape { pond: Pond(pond.moved_to_corner(rng.sample(plan.all_cells(), plan.pads))), start: none }
}

// Returns none if the route keeps getting boxed in.
fn build(plan: Plan, edit rng: Rng, edit budget: Budget) -> Puzzle? {
  claim if result is some(puzzle) { plan.is_met_by(puzzle.pond) }

  var stops: List<Stop> = [
    Stop { cell: Cell { x: rng.below(plan.width), y: rng.below(plan.height) } },
  ]
  var most_stops = 1, setbacks = 0
  while stops.size < plan.pads {
    invariant stops.size <= plan.pads and every stop in stops { plan.has_room_for(stop.cell) }

    timely = takeoffs(stops, plan).filter(cell => keeps_pace(stops, cell, plan))
    cells = by_appeal(timely, stops, plan, edit rng)
    if first_safe_cell(stops, cells, edit budget) is some(cell) {
      stops.push(Stop { cell, crossings: new_crossings(stops, cell) })
    } else if setbacks >= setbacks_before_revealing and cells.first() is some(cell) {
      stops[stops.size - 1].is_revealed = true
      stops.push(Stop { cell, crossings: new_crossings(stops, cell) })
    } else {
      if setbacks == setbacks_before_abandoning { return none }
      setbacks += 1
      stops.truncate(max(stops.size - rng.between(1, 4 + setbacks / 4), 1))
      stops[stops.size - 1].is_revealed = false
    }

    if stops.size > most_stops {
      most_stops = stops.size
      setbacks = 0
    }
  }

  puzzle_of(without_empty_lines(stops))
}

// Returns the empty cells from which the frog could jump to the route's first pad and carry on.
fn takeoffs(stops: [Stop], plan: Plan) -> List<Cell> {
  claim every cell in result { plan.has_room_for(cell) }

  first = stops[stops.size - 1].cell
  var cells = List<Cell>()
  for heading in Heading.all {
    if stops.size > 1 and first.heading_to(stops[stops.size - 2].cell) == heading { continue }
    for distance in 1..=longest_jump {
      cell = Cell { x: first.x + distance * heading.dx, y: first.y + distance * heading.dy }
      is_inside = 0 <= cell.x < plan.width and 0 <= cell.y < plan.height
      if not is_inside or stops.any(stop => stop.cell == cell) { break }
      cells.push(cell)
    }
  }

  cells
}

// Crossings tend to allow other orders, so a route that's left to itself ends up with too few. It
// may fall two behind its level's share, as long as it catches up by the end.
fn keeps_pace(stops: [Stop], cell: Cell, plan: Plan) -> Bool {
  size = stops.size + 1
  allowed_lag = min(2, (plan.pads - size).ceil_div(3))
  crossings = stops.sum(stop => stop.crossings) + new_crossings(stops, cell)
  crossings >= plan.level.crossings_needed(size) - allowed_lag
}

// Shuffles the cells, so that those with more appeal tend to come first.
fn by_appeal(take cells: List<Cell>, stops: [Stop], plan: Plan, edit rng: Rng) -> List<Cell> {
  claim every cell in result { (old cells).has(cell) }

  var weights = cells.map(cell => appeal(cell, stops, plan)), shuffled = List<Cell>()
  while rng.weighted(weights) is some(index) {
    shuffled.push(cells.swap_remove(index))
    _ = weights.swap_remove(index)
  }

  shuffled
}

// A good cell tempts the reader with other jumps. If the level wants crossings, it also makes one,
// or sets one up, or leaves a gap for one.
fn appeal(cell: Cell, stops: [Stop], plan: Plan) -> F64 {
  first = stops[stops.size - 1].cell
  distance = (cell.x - first.x).abs() + (cell.y - first.y).abs()
  ways = Heading.all.count(heading => stops.any(stop => cell.heading_to(stop.cell) == heading))
  var weight = F64(ways) / F64(distance)
  is_crossing = new_crossings(stops, cell) > 0
  if not plan.level.wants_crossings() {
    return if is_crossing { weight / 100.0 } else { weight }
  }

  longer = copy stops + [Stop { cell }]
  if is_crossing { weight *= 20.0 }
  if takeoffs(longer, plan).any(next => new_crossings(longer, next) > 0) { weight *= 5.0 }
  if distance > 1 { weight *= 3.0 }
  weight
}

// Counts the jumps that a pad in this cell would turn into crossings.
fn new_crossings(stops: [Stop], cell: Cell) -> Int {
  var count = 0
  for index in 1..stops.size {
    from = stops[index].cell
    to = stops[index - 1].cell
    if cell.is_between(from, to) and not stops.any(stop => stop.cell.is_between(from, to)) {
      count += 1
    }
  }

  count
}

// Returns the first of these cells from which the route would still have only one order.
fn first_safe_cell(stops: [Stop], cells: [Cell], edit budget: Budget) -> Cell? {
  claim if result is some(cell) { cells.has(cell) }

  for cell in cells {
    if is_first_jump_forced(puzzle_of(copy stops + [Stop { cell }]), edit budget) { return cell }
  }

  none
}

fn is_first_jump_forced(puzzle: Puzzle, edit budget: Budget) -> Bool {
  afloat = List.filled(puzzle.pond.pad_count(), true)
  for heading in Heading.all {
    pad = puzzle.pond.landing(afloat, puzzle.start, heading) else continue
    if pad == puzzle.start - 1 { continue }
    detour = Puzzle { ..puzzle, clues: puzzle.clues + [Clue { step: 1, pad }] }
    if verdict.judge(detour, edit budget) is not :impossible { return false }
  }

  true
}

fn puzzle_of(stops: [Stop]) -> Puzzle {
  start = stops.size - 1
  var clues = List<Clue>()
  for pad, stop in stops[..start] {
    if stop.is_revealed { clues.push(Clue { step: start - pad, pad }) }
  }

  Puzzle { pond: Pond(stops.map(stop => stop.cell)), start, clues }
}

// Closes up the rows and columns that have no pads, which changes no jump.
fn without_empty_lines(stops: [Stop]) -> List<Stop> {
  proved require every stop in stops { stop.cell.x >= 0 and stop.cell.y >= 0 }
  claim result.size == stops.size and every at, stop in result {
    0 <= stop.cell.x <= stops[at].cell.x and 0 <= stop.cell.y <= stops[at].cell.y
  }

  columns = Set.of(stops.map(stop => stop.cell.x))
  rows = Set.of(stops.map(stop => stop.cell.y))
  stops.map(stop => {
    cell = Cell { x: lines_before(columns, stop.cell.x), y: lines_before(rows, stop.cell.y) }
    Stop { ..stop, cell }
  })
}

fn lines_before(lines: Set<Int>, line: Int) -> Int {
  proved require line >= 0, every other in lines { other >= 0 }
  claim 0 <= result <= line

  proof pigeonhole_in_range(lines.keys().filter(other => other < line), other => other, 0, line)
  lines.count(other => other < line)
}
