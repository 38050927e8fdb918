// Fits a route to a shape that the user has drawn.
import random { Rng }
import ./clues { Trimmed }
import ./contest { Contest, suits }
import ./drawing { Shape }
import ./level { Level }
import ./pond { Heading, Pad, Pond }
import ./puzzle { Clue, Puzzle }
import ./verdict { Budget }

pub type Outcome =
  | fitted(Trimmed)
  | in_pieces          // Some pads share no row or column with any of the rest.
  | no_route           // Every order was tried, and the frog can't clear the shape.
  | too_few_crossings  // Every order was tried, and none is hard enough for the level.
  | gave_up

// These are for an effort of 1.
const jumps_per_search = 200_000
const jumps_in_all = 20_000_000
const routes_in_all = 200

const orders_per_search = 500

pub fn fit(shape: Shape, level: Level, seed: u64, effort: Int) -> Outcome {
  claim if result is :fitted(made) { suits(made.solved, level) and has_shape(made, shape) }

  pond = shape.pond
  if not is_in_one_piece(pond) { return :in_pieces }

  var rng = random.new(seed), budget = Budget(effort * jumps_per_search), contest = Contest(level)
  var starts = List<Pad>.filled_by(pond.pad_count(), pad => pad), has_route = false
  if shape.start is some(start) { starts = [start] }

  var bare = Puzzle { pond, start: starts[0] }, routes = 0
  while routes < effort * routes_in_all and budget.spent < effort * jumps_in_all {
    invariant every start in starts { (shape.start else start) == start }
    invariant if contest.best is some(best) { has_shape(best, shape) }

    if starts.is_empty() {
      return if has_route { :too_few_crossings } else { :no_route }
    }

    index = rng.below(starts.size)
    bare.start = starts[index]
    findings = budget.search(bare, orders_per_search, rng.next())
    if not findings.orders.is_empty() { has_route = true }
    if rng.choice(findings.orders.filter(order => level.accepts(pond, order))) is some(order) {
      contest.enter(pin_down(pond, order, edit rng, edit budget))
      routes += 1
    } else if findings.is_complete {
      _ = starts.swap_remove(index)
    }
  }

  if contest.best is some(best) { :fitted(best) } else { :gave_up }
}

spec fn has_shape(made: Trimmed, shape: Shape) -> Bool {
  puzzle = made.solved.puzzle
  puzzle.pond.cells == shape.pond.cells and (shape.start else puzzle.start) == puzzle.start
}

// Reveals just enough numbers to rule out every other order.
fn pin_down(pond: Pond, order: [Pad], edit rng: Rng, edit budget: Budget) -> Trimmed {
  claim result.solved.puzzle.pond == pond and result.solved.puzzle.start == order[0]

  var all_numbers = List.filled_by(order.size - 1, at => Clue { step: at + 1, pad: order[at + 1] })
  rng.shuffle(edit all_numbers)
  revealed = Puzzle { pond, start: order[0], clues: all_numbers }
  :one(solved) = verdict.judge(revealed, edit budget) else {
    panic("a puzzle that shows its whole order has no other")
  }

  clues.trim(solved, edit budget)
}

// The search would take too long to find this out, since it would try every way round one piece.
fn is_in_one_piece(pond: Pond) -> Bool {
  afloat = List.filled(pond.pad_count(), true)
  var reached = Set.of([Pad(0)]), waiting: List<Pad> = [0]
  while waiting.pop() is some(pad) {
    for heading in Heading.all {
      next = pond.landing(afloat, pad, heading) else continue
      if reached.has(next) { continue }
      reached.add(next)
      waiting.push(next)
    }
  }

  reached.size == pond.pad_count()
}
