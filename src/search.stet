// Lists the orders that solve a puzzle, by trying every jump and backing up.
import random
import ./pond { Cell, Heading, Pad, Pond }
import ./puzzle { Clue, Puzzle }
import ./rules { is_route, is_visited_before, solves }

part search_proofs

// A search can take exponential time, so it stops at either of these.
pub data Limits { orders: Int, jumps: Int }

pub data Findings {
  orders: List<List<Pad>>,
  is_complete: Bool,  // If this is false, the search met a limit, and there may be more orders.
  jumps_tried: Int,
}

// The seed only decides which jumps are tried first.
pub fn find_orders(puzzle: Puzzle, limits: Limits, seed: u64 = 0) -> Findings {
  claim every order in result.orders { solves(puzzle, order) }
  claim result.orders.all_distinct(order => order)
  claim if result.is_complete {
    every order: List<Pad> {
      if solves(puzzle, order) { result.orders.has(order) }
    }
  }

  // It never stops early.
  claim result.is_complete
    or result.orders.size >= limits.orders
    or result.jumps_tried >= limits.jumps

  claim result.jumps_tried >= 0

  var search = Search {
    afloat: List.filled(puzzle.pond.pad_count(), true),
    path: [puzzle.start],
    limits,
    rng: random.new(seed),
  }

  schedule = Schedule(puzzle)
  var last = copy schedule.pad_at[puzzle.pond.pad_count() - 1]
  for pad in 0..puzzle.pond.pad_count() {
    invariant every order: List<Pad> {
      if solves(puzzle, order) { ends_on(order, last) }
    }

    if not search.can_still_visit(puzzle, pad, edit last) {
      return Findings { orders: [], is_complete: true, jumps_tried: 0 }
    }
  }

  is_complete = search.explore(puzzle, schedule, none, last)
  Findings { orders: search.orders, is_complete, jumps_tried: search.jumps_tried }
}

// The clues, indexed both ways.
type Schedule { pad_at: List<Pad?>, step_of: List<Size?> }

fn Schedule.new(puzzle: Puzzle) -> Schedule {
  claim result.follows_from(puzzle)

  count = puzzle.pond.pad_count()
  var pad_at = List<Pad?>.filled(count, none), step_of = List<Size?>.filled(count, none)
  for clue in puzzle.clues {
    pad_at[clue.step] = clue.pad
    step_of[clue.pad] = clue.step
  }

  Schedule { pad_at, step_of }
}

fn Schedule.allows(self, step: Size, pad: Pad) -> Bool {
  (@pad_at[step] else pad) == pad and (@step_of[pad] else step) == step
}

type Search {
  afloat: List<Bool>,  // The frog's own pad floats until the frog leaves it.
  path: List<Pad>,
  limits: Limits,
  rng: random.Rng,
  orders: List<List<Pad>> = [],
  jumps_tried: Int = 0,
}

// Records each order that begins with the path, and returns false if a limit cut that short.
// `back` is the way that the frog came from, and `last` is the pad that it must end on, if known.
fn Search.explore(
  edit self,
  puzzle: Puzzle,
  schedule: Schedule,
  back: Heading?,
  last: Pad?,
) -> Bool {
  proved require schedule.follows_from(puzzle), is_route(puzzle, @path)
  proved require has_sunk(puzzle, @afloat, @path)
  proved require back == way_back(puzzle.pond.cells, @path)
  proved require are_solutions(puzzle, @orders)
  proved require every order in @orders { not begins(order, @path) }
  claim are_solutions(puzzle, @orders)
  claim every order in old @orders { @orders.has(order) }
  claim every order in @orders { (old @orders).has(order) or begins(order, old @path) }
  claim @limits == old @limits and @jumps_tried >= old @jumps_tried
  claim result or @orders.size >= @limits.orders or @jumps_tried >= @limits.jumps
  claim if result { @path == old @path and @afloat == old @afloat }
  claim if result {
    every order: List<Pad> {
      if completes(puzzle, old @path, order) and ends_on(order, last) { @orders.has(order) }
    }
  }

  step = @path.size
  if step == puzzle.pond.pad_count() {
    proof full_route_visits_all(puzzle, @path)

    // The schedule holds only one of two clues that contradict each other.
    if puzzle.clues.all(clue => @path[clue.step] == clue.pad) { @orders.push(@path) }
    return @orders.size < @limits.orders
  }

  here = @path[step - 1]
  if here == last { return true }

  spec path = @path
  @afloat[here] = false
  spec afloat = @afloat
  first = @rng.below(4)
  for turn in 0..4 {
    invariant @path == path and @afloat == afloat
    invariant every order in @orders {
      (old @orders).has(order)
        or (begins(order, path) and was_tried(puzzle, order, step, first, turn))
    }

    invariant every order: List<Pad> {
      if completes(puzzle, path, order)
          and ends_on(order, last)
          and was_tried(puzzle, order, step, first, turn) {
        @orders.has(order)
      }
    }

    heading = Heading.all[(first + turn) % 4]
    prove every order: List<Pad> {
      if completes(puzzle, path, order)
          and heading_into(puzzle.pond.cells, order, step) == heading {
        heading != back and puzzle.pond.landing(afloat, here, heading) == order[step]
      }
    } by {
      jump_is_found(puzzle, afloat, path, order, heading)
    }

    if heading == back { continue }
    next = puzzle.pond.landing(@afloat, here, heading) else continue
    if not schedule.allows(step, next) { continue }
    if @jumps_tried >= @limits.jumps { return false }

    @jumps_tried += 1
    @path.push(next)
    proof found_jump_is_legal(puzzle, afloat, path, heading, next)
    var next_last = last
    if @can_leave(puzzle, here, edit next_last) {
      if not @explore(puzzle, schedule, heading.opposite(), next_last) { return false }
    }

    @path.truncate(step)
  }

  @afloat[here] = true
  true
}

// Returns false if sinking this pad has doomed the path. It can only hurt the pads nearest to it.
fn Search.can_leave(self, puzzle: Puzzle, sunk: Pad, edit last: Pad?) -> Bool {
  proved require is_route(puzzle, @path), has_sunk(puzzle, @afloat, @path)
  claim every order: List<Pad> {
    if completes(puzzle, @path, order) and ends_on(order, old last) {
      result and ends_on(order, last)
    }
  }

  for heading in Heading.all {
    invariant every order: List<Pad> {
      if completes(puzzle, @path, order) and ends_on(order, old last) { ends_on(order, last) }
    }

    pad = puzzle.pond.landing(@afloat, sunk, heading) else continue
    if not @can_still_visit(puzzle, pad, edit last) { return false }
  }

  true
}

// The frog can't leave a pad the way that it came. So a pad with company in only one heading has to
// be the last, and two such pads doom the path.
fn Search.can_still_visit(self, puzzle: Puzzle, pad: Pad, edit last: Pad?) -> Bool {
  proved require is_route(puzzle, @path), has_sunk(puzzle, @afloat, @path)
  proved require pad < @afloat.size and @afloat[pad]
  claim every order: List<Pad> {
    if completes(puzzle, @path, order) and ends_on(order, old last) {
      result and ends_on(order, last)
    }
  }

  if pad == @path[@path.size - 1] { return true }

  ways = ways_from(puzzle.pond, @afloat, pad)
  prove every order: List<Pad> {
    if completes(puzzle, @path, order) { ways >= 1 and (ways >= 2 or ends_on(order, pad)) }
  } by {
    pad_has_company(puzzle, @afloat, @path, order, pad)
  }

  if ways >= 2 { return true }
  if ways == 0 or (last else pad) != pad { return false }
  last = pad
  true
}

// Counts the headings in which some pad is afloat.
fn ways_from(pond: Pond, afloat: [Bool], pad: Pad) -> Int {
  require pad < pond.cells.size, afloat.size == pond.cells.size

  Heading.all.count(heading => pond.landing(afloat, pad, heading) is not none)
}
