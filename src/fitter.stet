// Fits a route to a shape that the user has drawn.
import random { Rng }
import ./clues { Trimmed }
import ./contest { Contest, suits }
import ./drawing { Shape }
import ./level { Level, has_its_share }
import ./pieces
import ./pond { Pad, Pond }
import ./puzzle { Clue, Puzzle }
import ./rules { clears_pond }
import ./verdict { Budget, Solved }

pub type Outcome =
  | fitted(Trimmed)
  | in_pieces          // Some pads share no row or column with any of the rest.
  | no_route           // Every order was tried, and the frog can't clear the shape.
  | too_few_crossings  // Every order was tried, and none is hard enough for the level.
  | gave_up

// These are for an effort of 1.
const jumps_per_search = 200_000
const jumps_in_all = 20_000_000
const routes_in_all = 200

const orders_per_search = 500

pub fn fit(shape: Shape, level: Level, seed: u64, effort: Int) -> Outcome {
  claim if result is :fitted(made) { suits(made.solved, level) and has_shape(made.solved, shape) }
  claim if result is :in_pieces { pieces.is_split(shape.pond.cells) }
  claim if result is :in_pieces | :no_route {
    every order: List<Pad> { not clears_shape(shape, order) }
  }

  claim if result is :too_few_crossings {
    (any order: List<Pad> { clears_shape(shape, order) }) and every order: List<Pad> {
      if clears_shape(shape, order) { not has_its_share(shape.pond.cells, order, level) }
    }
  }

  pond = shape.pond
  if not pieces.is_in_one_piece(pond) {
    prove every order: List<Pad> { not clears_shape(shape, order) } by {
      if order.first() is some(start) and start < pond.cells.size {
        pieces.split_pond_has_no_route(Puzzle { pond, start }, order)
      }
    }

    return :in_pieces
  }

  var rng = random.new(seed), budget = Budget(effort * jumps_per_search), contest = Contest(level)
  var starts = List<Pad>.filled_by(pond.pad_count(), pad => pad), has_route = false
  prove every pad in 0..starts.size { starts[pad] == pad and starts.has(pad) }
  if shape.start is some(start) { starts = [start] }

  var bare = Puzzle { pond, start: starts[0] }, routes = 0
  while routes < effort * routes_in_all and budget.spent < effort * jumps_in_all {
    invariant every start in starts { (shape.start else start) == start }
    invariant if contest.best is some(best) { has_shape(best.solved, shape) }
    invariant bare.pond == pond and bare.clues.is_empty()
    invariant if has_route {
      any order: List<Pad> { clears_shape(shape, order) }
    }

    // A start is only dropped once all of its orders have been seen.
    invariant every order: List<Pad> {
      if clears_shape(shape, order) and not starts.has(order[0]) {
        has_route and not has_its_share(pond.cells, order, level)
      }
    }

    if starts.is_empty() {
      return if has_route { :too_few_crossings } else { :no_route }
    }

    index = rng.below(starts.size)
    bare.start = starts[index]
    findings = budget.search(bare, orders_per_search, rng.next())
    if not findings.orders.is_empty() { has_route = true }
    if rng.choice(suitable_orders(findings.orders, pond, level)) is some(order) {
      contest.enter(pin_down(pond, order, edit rng, edit budget))
      routes += 1
    } else if findings.is_complete {
      _ = starts.swap_remove(index)
    }
  }

  if contest.best is some(best) { :fitted(best) } else { :gave_up }
}

// Whether every order can be listed, as `fit` lists them, and none is hard enough. Unlike `fit`, it
// stops at the first search that says otherwise, so it's quick on a large pond.
pub fn is_too_easy(pond: Pond, level: Level) -> Bool {
  claim if result {
    every order: List<Pad> {
      if clears(pond, order) { not has_its_share(pond.cells, order, level) }
    }
  }

  var budget = Budget(jumps_per_search)
  for start in 0..pond.pad_count() {
    invariant every order: List<Pad> {
      if clears(pond, order) and order[0] < start { not has_its_share(pond.cells, order, level) }
    }

    findings = budget.search(Puzzle { pond: copy pond, start }, orders_per_search)
    if not findings.is_complete { return false }
    if not suitable_orders(findings.orders, pond, level).is_empty() { return false }
  }

  true
}

// Whether the frog can visit every pad in this order.
pub spec fn clears(pond: Pond, order: [Pad]) -> Bool {
  order.first() is some(start)
    and start < pond.cells.size
    and clears_pond(Puzzle { pond, start }, order)
}

// The same, from the marked start if there is one.
spec fn clears_shape(shape: Shape, order: [Pad]) -> Bool {
  clears(shape.pond, order) and (shape.start else order[0]) == order[0]
}

pub spec fn has_shape(solved: Solved, shape: Shape) -> Bool {
  puzzle = solved.puzzle
  puzzle.pond.cells == shape.pond.cells and (shape.start else puzzle.start) == puzzle.start
}

fn suitable_orders(orders: [List<Pad>], pond: Pond, level: Level) -> List<List<Pad>> {
  claim every order in result { orders.has(order) }
  claim result.is_empty() == every order in orders { not has_its_share(pond.cells, order, level) }

  orders.filter(order => level.accepts(pond, order))
}

// Reveals just enough numbers to rule out every other order.
fn pin_down(pond: Pond, order: [Pad], edit rng: Rng, edit budget: Budget) -> Trimmed {
  claim result.solved.puzzle.pond == pond and result.solved.puzzle.start == order[0]

  var all_numbers = List.filled_by(order.size - 1, at => Clue { step: at + 1, pad: order[at + 1] })
  rng.shuffle(edit all_numbers)

  // allow(slow-guard): it looks once at each number, and `trim` then runs a whole search for each
  revealed = Puzzle { pond, start: order[0], clues: all_numbers }
  :one(solved) = verdict.judge(revealed, edit budget) else {
    panic("a puzzle that shows its whole order has no other")
  }

  clues.trim(solved, edit budget)
}
