// Plots the key's arrows, in pixels. A crossing swings out into a lane between the rows or the
// columns, so that it can't be taken for a visit to the pads that it passes.
import ./pond { Cell, Heading }
import ./rules
import ./verdict { Solved }

// There's room for three lanes between two rows of cells of this size.
pub const usual_cell_size = 84

// A lane keeps this far from the middle of any row or column. Pads have a radius of 26.
pub const clearance = 35
const lane_gap = 7

data Point { x: Int, y: Int }

// `from` and `to` are the middles of pads. `lane` is a distance from the line between them, which
// is 0 for a straight jump, and positive to the frog's right.
pub data Arrow { from: Point, to: Point, heading: Heading, lane: Int }

// `cell_size` is the distance between the middles of neighboring cells.
pub data Plot { cell_size: Int, arrows: List<Arrow> }

// Whether there's an arrow for each jump, from its pad to the next. The crossings, and only those,
// swing out to a lane, which is well clear of the pads on either side.
spec fn shows_jumps(solved: Solved, cell_size: Int, arrows: [Arrow]) -> Bool {
  cells = solved.puzzle.pond.cells
  arrows.size < solved.order.size and every at, arrow in arrows {
    from = solved.order[at]
    to = solved.order[at + 1]
    is_middle_of(cells[from], cell_size, arrow.from)
      and is_middle_of(cells[to], cell_size, arrow.to)
      and cells[from].heading_to(cells[to]) == arrow.heading
      and if rules.passes_a_pad(cells, from, to) {
        is_lane(arrow.lane, cell_size)
      } else {
        arrow.lane == 0
      }
  }
}

spec fn is_middle_of(cell: Cell, cell_size: Int, point: Point) -> Bool {
  point.x == cell.x * cell_size and point.y == cell.y * cell_size
}

spec fn is_lane(lane: Int, cell_size: Int) -> Bool { 35 <= lane.abs() <= cell_size - 35 }

spec fn are_all_in_view(arrows: [Arrow]) -> Bool {
  every later in 0..arrows.size {
    every earlier in 0..later {
      arrows[later].lane == 0 or not hides(arrows[later], arrows[earlier])
    }
  }
}

// Whether two arrows run along one line, and not just end to end.
spec fn hides(a: Arrow, b: Arrow) -> Bool {
  if a.heading is :left | :right {
    b.heading is :left | :right
      and a.from.y + a.lane * a.heading.dx == b.from.y + b.lane * b.heading.dx
      and spans_meet(a.from.x, a.to.x, b.from.x, b.to.x)
  } else {
    b.heading is :up | :down
      and a.from.x - a.lane * a.heading.dy == b.from.x - b.lane * b.heading.dy
      and spans_meet(a.from.y, a.to.y, b.from.y, b.to.y)
  }
}

spec fn spans_meet(a: Int, b: Int, c: Int, d: Int) -> Bool {
  max(min(a, b), min(c, d)) < min(max(a, b), max(c, d))
}

// Any number of crossings can pass one spot, so the pads move apart until each has its own lane.
pub fn plot_jumps(solved: Solved) -> Plot {
  claim result.arrows.size == solved.order.size - 1
  claim shows_jumps(solved, result.cell_size, result.arrows)
  claim are_all_in_view(result.arrows)

  var cell_size = usual_cell_size
  loop {
    if arrows_at(solved, cell_size) is some(arrows) { return Plot { cell_size, arrows } }
    cell_size += cell_size / usual_cell_size * lane_gap
  }
}

// Returns none if some crossing finds no free lane.
fn arrows_at(solved: Solved, cell_size: Int) -> List<Arrow>? {
  proved require cell_size >= usual_cell_size
  claim if result is some(arrows) {
    arrows.size == solved.order.size - 1
      and shows_jumps(solved, cell_size, arrows)
      and are_all_in_view(arrows)
  }

  pond = solved.puzzle.pond
  choices = lanes(cell_size)
  var arrows = List<Arrow>()
  for step in 1..solved.order.size {
    invariant every arrow in arrows { arrow.is_aimed() }
    invariant are_all_in_view(arrows)

    (from, to) = (solved.order[step - 1], solved.order[step])
    var arrow = straight_arrow(pond.cells[from], pond.cells[to], cell_size)
    if pond.has_pad_between(from, to) {
      arrow.lane = try choices.first_where(lane => is_clear(Arrow { ..arrow, lane }, arrows))
    }

    arrows.push(arrow)
  }

  arrows
}

fn straight_arrow(from: Cell, to: Cell, cell_size: Int) -> Arrow {
  proved require cell_size > 0
  claim result.is_aimed()

  Arrow {
    from: Point { x: from.x * cell_size, y: from.y * cell_size },
    to: Point { x: to.x * cell_size, y: to.y * cell_size },
    heading: from.heading_to(to) else panic("a jump follows a line"),
    lane: 0,
  }
}

// Lists the lanes on both sides of a jump. Those that are half of a usual cell away look best.
fn lanes(cell_size: Int) -> List<Int> {
  claim every lane in result { is_lane(lane, cell_size) }

  var all = List<Int>()
  for distance in clearance..=cell_size - clearance by lane_gap { all += [distance, -distance] }
  all.sorted_by(lane => (lane.abs() - usual_cell_size / 2).abs())
}

// An arrow mustn't hide another, or begin at the head of the one before and so seem to have two.
fn is_clear(arrow: Arrow, earlier: [Arrow]) -> Bool {
  touches_last = earlier.last() is some(last)
    and last.point(last.length() - 1, last.lane.sign()) == arrow.point(1, arrow.lane.sign())

  not touches_last and not earlier.any(other => arrow.overlaps(other))
}

spec fn Arrow.is_aimed(self) -> Bool {
  Cell { x: @from.x, y: @from.y }.heading_to(Cell { x: @to.x, y: @to.y }) == @heading
}

fn Arrow.length(self) -> Int { (@to.x - @from.x).abs() + (@to.y - @from.y).abs() }

// Returns the point that's this far ahead of the takeoff, and this far to the frog's right.
fn Arrow.point(self, ahead: Int, aside: Int) -> (Int, Int) {
  x = @from.x + ahead * @heading.dx - aside * @heading.dy
  y = @from.y + ahead * @heading.dy + aside * @heading.dx
  (x, y)
}

// Whether the two run along the same stretch of one lane.
fn Arrow.overlaps(self, other: Arrow) -> Bool {
  claim if @is_aimed() and other.is_aimed() { result == hides(self, other) }

  if @heading != other.heading and @heading != other.heading.opposite() { return false }

  // Points on one row or column sort in their order along it.
  (a, b) = (@point(0, @lane), @point(@length(), @lane))
  (c, d) = (other.point(0, other.lane), other.point(other.length(), other.lane))
  is_same_lane = if @heading.dx == 0 { a.0 == c.0 } else { a.1 == c.1 }
  is_same_lane and max(min(a, b), min(c, d)) < min(max(a, b), max(c, d))
}

// Returns SVG path data, which runs from the edge of one pad to just short of the other.
pub fn Arrow.path(self) -> Text {
  end = @length()
  if @lane == 0 { return "M{@at(29, 0)} L{@at(end - 37, 0)}" }

  bend = @lane.abs()
  takeoff = "M{@at(20, 20 * @lane.sign())} Q{@at(bend, @lane)} {@at(bend + 26, @lane)}"
  landing = "Q{@at(end - bend - 4, @lane)} {@at(end - 27, 26 * @lane.sign())}"
  "{takeoff} L{@at(end - bend - 26, @lane)} {landing}"
}

fn Arrow.at(self, ahead: Int, aside: Int) -> Text {
  (x, y) = @point(ahead, aside)
  "{x},{y}"
}
