// Lays out the key's arrows, in pixels. A crossing swings out into a lane between the rows or the
// columns, so that it can't be taken for a visit to the pads that it passes.
import ./pond { Cell, Heading }
import ./verdict { Solved }

pub const cell_size = 84

// These are distances from the jump's own line. Pads have a radius of 26, so each is clear of them.
const lanes = [42, -42, 35, -35, 49, -49]

// `lane` is 0 for a straight jump, and positive to the frog's right.
pub data Arrow { from: Cell, to: Cell, heading: Heading, lane: Int }

pub fn lay_out(solved: Solved) -> List<Arrow> {
  pond = solved.puzzle.pond
  var arrows = List<Arrow>()
  for step in 1..solved.order.size {
    (from, to) = (solved.order[step - 1], solved.order[step])
    heading = pond.cells[from].heading_to(pond.cells[to]) else panic("a jump follows a line")
    var arrow = Arrow { from: pond.cells[from], to: pond.cells[to], heading, lane: 0 }
    if pond.has_pad_between(from, to) {
      arrow.lane =
        lanes.min_by(lane => clutter(Arrow { ..arrow, lane }, arrows)) else panic("there are lanes")
    }

    arrows.push(arrow)
  }

  arrows
}

// An arrow shouldn't hide another, or begin at the head of the one before and so seem to have two.
fn clutter(arrow: Arrow, earlier: [Arrow]) -> (Int, Bool) {
  touches_last = earlier.last() is some(last)
    and last.point(last.length() - 1, last.lane.sign()) == arrow.point(1, arrow.lane.sign())

  (earlier.count(other => arrow.overlaps(other)), touches_last)
}

fn Arrow.length(self) -> Int {
  ((@to.x - @from.x).abs() + (@to.y - @from.y).abs()) * cell_size
}

// Returns the point that's this far ahead of the takeoff, and this far to the frog's right.
fn Arrow.point(self, ahead: Int, aside: Int) -> (Int, Int) {
  x = @from.x * cell_size + ahead * @heading.dx - aside * @heading.dy
  y = @from.y * cell_size + ahead * @heading.dy + aside * @heading.dx
  (x, y)
}

// Whether the two run along the same stretch of one lane.
fn Arrow.overlaps(self, other: Arrow) -> Bool {
  if @heading != other.heading and @heading != other.heading.opposite() { return false }

  // Points on one row or column sort in their order along it.
  (a, b) = (@point(0, @lane), @point(@length(), @lane))
  (c, d) = (other.point(0, other.lane), other.point(other.length(), other.lane))
  is_same_lane = if @heading.dx == 0 { a.0 == c.0 } else { a.1 == c.1 }
  is_same_lane and max(min(a, b), min(c, d)) < min(max(a, b), max(c, d))
}

// Returns SVG path data, which runs from the edge of one pad to just short of the other.
pub fn Arrow.path(self) -> Text {
  end = @length()
  if @lane == 0 { return "M{@at(29, 0)} L{@at(end - 37, 0)}" }

  bend = @lane.abs()
  takeoff = "M{@at(20, 20 * @lane.sign())} Q{@at(bend, @lane)} {@at(bend + 26, @lane)}"
  landing = "Q{@at(end - bend - 4, @lane)} {@at(end - 27, 26 * @lane.sign())}"
  "{takeoff} L{@at(end - bend - 26, @lane)} {landing}"
}

fn Arrow.at(self, ahead: Int, aside: Int) -> Text {
  (x, y) = @point(ahead, aside)
  "{x},{y}"
}
