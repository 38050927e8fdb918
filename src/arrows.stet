// Lays out the key's arrows, in pixels. A crossing swings out into a lane between the rows or the
// columns, so that it can't be taken for a visit to the pads that it passes.
import ./pond { Cell, Heading }
import ./verdict { Solved }

// There's room for three lanes between two rows of cells of this size.
pub const usual_cell_size = 84

// A lane keeps this far from the middle of any row or column. Pads have a radius of 26.
pub const clearance = 35
const lane_gap = 7

data Point { x: Int, y: Int }

// `from` and `to` are the middles of pads. `lane` is a distance from the line between them, which
// is 0 for a straight jump, and positive to the frog's right.
pub data Arrow { from: Point, to: Point, heading: Heading, lane: Int }

pub data Layout { cell_size: Int, arrows: List<Arrow> }

// Any number of crossings can pass one spot, so the pads move apart until each has its own lane.
pub fn lay_out(solved: Solved) -> Layout {
  var cell_size = usual_cell_size
  loop {
    if arrows_at(solved, cell_size) is some(arrows) { return Layout { cell_size, arrows } }
    cell_size += cell_size / usual_cell_size * lane_gap
  }
}

// Returns none if some crossing finds no free lane.
fn arrows_at(solved: Solved, cell_size: Int) -> List<Arrow>? {
  pond = solved.puzzle.pond
  choices = lanes(cell_size)
  var arrows = List<Arrow>()
  for step in 1..solved.order.size {
    (from, to) = (solved.order[step - 1], solved.order[step])
    var arrow = straight_arrow(pond.cells[from], pond.cells[to], cell_size)
    if pond.has_pad_between(from, to) {
      arrow.lane = try choices.first_where(lane => is_clear(Arrow { ..arrow, lane }, arrows))
    }

    arrows.push(arrow)
  }

  arrows
}

fn straight_arrow(from: Cell, to: Cell, cell_size: Int) -> Arrow {
  Arrow {
    from: Point { x: from.x * cell_size, y: from.y * cell_size },
    to: Point { x: to.x * cell_size, y: to.y * cell_size },
    heading: from.heading_to(to) else panic("a jump follows a line"),
    lane: 0,
  }
}

// Lists the lanes on both sides of a jump. Those that are half of a usual cell away look best.
fn lanes(cell_size: Int) -> List<Int> {
  var all = List<Int>()
  for distance in clearance..=cell_size - clearance by lane_gap { all += [distance, -distance] }
  all.sorted_by(lane => (lane.abs() - usual_cell_size / 2).abs())
}

// An arrow mustn't hide another, or begin at the head of the one before and so seem to have two.
fn is_clear(arrow: Arrow, earlier: [Arrow]) -> Bool {
  touches_last = earlier.last() is some(last)
    and last.point(last.length() - 1, last.lane.sign()) == arrow.point(1, arrow.lane.sign())

  not touches_last and not earlier.any(other => arrow.overlaps(other))
}

fn Arrow.length(self) -> Int { (@to.x - @from.x).abs() + (@to.y - @from.y).abs() }

// Returns the point that's this far ahead of the takeoff, and this far to the frog's right.
fn Arrow.point(self, ahead: Int, aside: Int) -> (Int, Int) {
  x = @from.x + ahead * @heading.dx - aside * @heading.dy
  y = @from.y + ahead * @heading.dy + aside * @heading.dx
  (x, y)
}

// Whether the two run along the same stretch of one lane.
fn Arrow.overlaps(self, other: Arrow) -> Bool {
  if @heading != other.heading and @heading != other.heading.opposite() { return false }

  // Points on one row or column sort in their order along it.
  (a, b) = (@point(0, @lane), @point(@length(), @lane))
  (c, d) = (other.point(0, other.lane), other.point(other.length(), other.lane))
  is_same_lane = if @heading.dx == 0 { a.0 == c.0 } else { a.1 == c.1 }
  is_same_lane and max(min(a, b), min(c, d)) < min(max(a, b), max(c, d))
}

// Returns SVG path data, which runs from the edge of one pad to just short of the other.
pub fn Arrow.path(self) -> Text {
  end = @length()
  if @lane == 0 { return "M{@at(29, 0)} L{@at(end - 37, 0)}" }

  bend = @lane.abs()
  takeoff = "M{@at(20, 20 * @lane.sign())} Q{@at(bend, @lane)} {@at(bend + 26, @lane)}"
  landing = "Q{@at(end - bend - 4, @lane)} {@at(end - 27, 26 * @lane.sign())}"
  "{takeoff} L{@at(end - bend - 26, @lane)} {landing}"
}

fn Arrow.at(self, ahead: Int, aside: Int) -> Text {
  (x, y) = @point(ahead, aside)
  "{x},{y}"
}
