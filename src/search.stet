// Lists the orders that solve a puzzle, by trying every jump and backing up.
import random
import ./pond { Heading, Pad, Pond }
import ./puzzle { Puzzle }

// A search can take exponential time, so it stops at either of these.
pub data Limits { orders: Int, jumps: Int }

pub data Findings {
  orders: List<List<Pad>>,
  is_complete: Bool,  // If this is false, the search met a limit, and there may be more orders.
  jumps_tried: Int,
}

// The seed only decides which jumps are tried first.
pub fn find_orders(puzzle: Puzzle, limits: Limits, seed: u64 = 0) -> Findings {
  var search = Search {
    afloat: List.filled(puzzle.pond.pad_count(), true),
    path: [puzzle.start],
    limits,
    rng: random.new(seed),
  }

  schedule = Schedule(puzzle)
  var last = copy schedule.pad_at[puzzle.pond.pad_count() - 1]
  for pad in 0..puzzle.pond.pad_count() {
    if not search.can_still_visit(puzzle.pond, pad, edit last) {
      return Findings { orders: [], is_complete: true, jumps_tried: 0 }
    }
  }

  is_complete = search.explore(puzzle, schedule, none, last)
  Findings { orders: search.orders, is_complete, jumps_tried: search.jumps_tried }
}

// The clues, indexed both ways.
type Schedule { pad_at: List<Pad?>, step_of: List<Size?> }

fn Schedule.new(puzzle: Puzzle) -> Schedule {
  count = puzzle.pond.pad_count()
  var pad_at = List<Pad?>.filled(count, none), step_of = List<Size?>.filled(count, none)
  for clue in puzzle.clues {
    pad_at[clue.step] = clue.pad
    step_of[clue.pad] = clue.step
  }

  Schedule { pad_at, step_of }
}

fn Schedule.allows(self, step: Size, pad: Pad) -> Bool {
  (@pad_at[step] else pad) == pad and (@step_of[pad] else step) == step
}

type Search {
  afloat: List<Bool>,  // The frog's own pad floats until the frog leaves it.
  path: List<Pad>,
  limits: Limits,
  rng: random.Rng,
  orders: List<List<Pad>> = [],
  jumps_tried: Int = 0,
}

// Records each order that begins with the path, and returns false if a limit cut that short.
// `back` is the way that the frog came from, and `last` is the pad that it must end on, if known.
fn Search.explore(
  edit self,
  puzzle: Puzzle,
  schedule: Schedule,
  back: Heading?,
  last: Pad?,
) -> Bool {
  step = @path.size
  if step == puzzle.pond.pad_count() {
    // The schedule holds only one of two clues that contradict each other.
    if puzzle.clues.all(clue => @path[clue.step] == clue.pad) { @orders.push(@path) }
    return @orders.size < @limits.orders
  }

  here = @path[step - 1]
  if here == last { return true }

  @afloat[here] = false
  first = @rng.below(4)
  for turn in 0..4 {
    heading = Heading.all[(first + turn) % 4]
    if heading == back { continue }
    next = puzzle.pond.landing(@afloat, here, heading) else continue
    if not schedule.allows(step, next) { continue }
    if @jumps_tried >= @limits.jumps { return false }

    @jumps_tried += 1
    @path.push(next)
    var next_last = last
    if @can_leave(puzzle.pond, here, edit next_last) {
      if not @explore(puzzle, schedule, heading.opposite(), next_last) { return false }
    }

    @path.truncate(step)
  }

  @afloat[here] = true
  true
}

// Returns false if sinking this pad has doomed the path. It can only hurt the pads nearest to it.
fn Search.can_leave(self, pond: Pond, sunk: Pad, edit last: Pad?) -> Bool {
  for heading in Heading.all {
    pad = pond.landing(@afloat, sunk, heading) else continue
    if not @can_still_visit(pond, pad, edit last) { return false }
  }

  true
}

// The frog can't leave a pad the way that it came. So a pad with company in only one heading has to
// be the last, and two such pads doom the path.
fn Search.can_still_visit(self, pond: Pond, pad: Pad, edit last: Pad?) -> Bool {
  if pad == @path[@path.size - 1] { return true }

  var ways = 0
  for heading in Heading.all {
    if pond.landing(@afloat, pad, heading) is not none { ways += 1 }
  }

  if ways >= 2 { return true }
  if ways == 0 or (last else pad) != pad { return false }
  last = pad
  true
}
