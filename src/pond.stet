// Where the lily pads lie, and where a jump from one of them lands.
import ./rules

part pond_proofs

// x counts columns from the left, and y counts rows from the top.
pub data Cell { x: Int, y: Int }

// A pad is known by its position in its pond's list of cells.
pub type Pad = Size

pub table Heading | dx: Int | dy: Int {
  up              | 0       | -1
  right           | 1       | 0
  down            | 0       | 1
  left            | -1      | 0
}

pub table Heading.opposite(self) -> Heading {
  :up    => :down
  :right => :left
  :down  => :up
  :left  => :right
}

// Returns none unless the cells are different, and share a row or a column.
pub fn Cell.heading_to(self, other: Cell) -> Heading? {
  if @x == other.x and other.y < @y { return :up }
  if @x == other.x and other.y > @y { return :down }
  if @y == other.y and other.x < @x { return :left }
  if @y == other.y and other.x > @x { return :right }
  none
}

pub fn Cell.is_between(self, from: Cell, to: Cell) -> Bool {
  from.heading_to(self) is some(heading) and @heading_to(to) == heading
}

// Slides the cells until they touch row 0 and column 0.
pub fn moved_to_corner(cells: [Cell]) -> List<Cell> {
  claim result.size == cells.size
  claim every cell in result { cell.x >= 0 and cell.y >= 0 }
  claim cells.is_empty() or (result.any(cell => cell.x == 0) and result.any(cell => cell.y == 0))
  claim cells.is_empty() or any corner: Cell { is_slid_from(cells, corner, result) }

  left = cells.map(cell => cell.x).min() else return []
  top = cells.map(cell => cell.y).min() else return []
  moved = cells.map(cell => Cell { x: cell.x - left, y: cell.y - top })
  prove is_slid_from(cells, Cell { x: left, y: top }, moved)
  moved
}

// Whether the cells have all slid by the same amount, which takes `corner` to row 0 and column 0.
pub spec fn is_slid_from(cells: [Cell], corner: Cell, moved: [Cell]) -> Bool {
  moved.size == cells.size and every at in 0..cells.size {
    moved[at].x == cells[at].x - corner.x and moved[at].y == cells[at].y - corner.y
  }
}

// The nearest pad in each heading while all are afloat, so that a jump needn't look at water.
type Neighbors = [Pad?; 4]

pub type Pond { pub readonly cells: List<Cell>, neighbors: List<Neighbors> }
  claim are_apart(@cells)
  claim @neighbors.size == @cells.size and every pad in 0..@cells.size {
    every heading: Heading {
      is_nearest(@cells, @cells[pad], heading, @neighbors[pad][Int(heading)])
    }
  }

// No two of the cells may be the same.
pub fn Pond.new(take cells: List<Cell>) -> Pond {
  claim result.cells == old cells

  var neighbors = List<Neighbors>.filled(cells.size, [none, none, none, none])
  link(cells, :right, edit neighbors)
  link(cells, :down, edit neighbors)
  Pond { cells, neighbors }
}

// Which row or column the cell is in, and how far along it.
fn Cell.place(self, forward: Heading) -> (Int, Int) {
  if forward is :right { (@y, @x) } else { (@x, @y) }
}

// Fills in the neighbors along the rows or the columns. Sorting puts them side by side.
fn link(cells: [Cell], forward: Heading, edit neighbors: List<Neighbors>) {
  proved require neighbors.size == cells.size, is_ready_to_link(forward, neighbors)
  claim are_apart(cells) and is_linked(cells, forward, neighbors)
  claim keeps_other_links(forward, old neighbors, neighbors)

  var pads = List<Pad>.filled_by(cells.size, pad => pad)
  pads.sort_by(pad => cells[pad].place(forward))
  prove is_lined_up(cells, forward, pads)
  for at in 1..pads.size {
    invariant is_linked_up_to(at, pads, cells, forward, neighbors)

    (pad, next) = (pads[at - 1], pads[at])
    if cells[pad] == cells[next] { panic("no two pads share a cell") }
    if cells[pad].heading_to(cells[next]) == forward {
      neighbors[pad][Int(forward)] = next
      neighbors[next][Int(forward.opposite())] = pad
    }
  }

  proof links_are_to_nearest(pads, cells, forward, neighbors)
}

pub fn Pond.pad_count(self) -> Size { @cells.size }

// The pond is as small as it can be while holding the top left corner and every pad.
pub fn Pond.width(self) -> Int { @cells.map(cell => cell.x + 1).max() else 0 }
pub fn Pond.height(self) -> Int { @cells.map(cell => cell.y + 1).max() else 0 }

// Returns the first pad in that heading that's still afloat.
pub fn Pond.landing(self, afloat: [Bool], from: Pad, heading: Heading) -> Pad? {
  require from < @cells.size, afloat.size == @cells.size
  claim terminates
  claim if result is some(found) {
    found < @cells.size and afloat[found] and @cells[from].heading_to(@cells[found]) == heading
  }

  claim skips_none_afloat(@cells, afloat, from, heading, result)

  var pad = try @neighbors[from][Int(heading)]
  while not afloat[pad] {
    decreases room_ahead(@cells[pad], heading)
    invariant pad < @cells.size and @cells[from].heading_to(@cells[pad]) == heading
    invariant skips_none_afloat(@cells, afloat, from, heading, pad)

    pad = try @neighbors[pad][Int(heading)]
  }

  pad
}

// Whether any pad lies between these two. If so, the frog can only jump once it has sunk.
pub fn Pond.has_pad_between(self, from: Pad, to: Pad) -> Bool {
  require from < @cells.size, to < @cells.size
  claim result == rules.passes_a_pad(@cells, from, to)

  @cells[from].heading_to(@cells[to]) is some(heading) and @neighbors[from][Int(heading)] != to
}

// Counts the jumps that cross a sunken pad, when the frog visits the pads in this order.
pub fn Pond.crossings(self, order: [Pad]) -> Int {
  claim result == rules.crossings(@cells, order)

  var count = 0
  for step in 1..order.size {
    if @has_pad_between(order[step - 1], order[step]) { count += 1 }
  }

  count
}

// Returns the number that this order gives each pad, counting from 1.
pub fn Pond.numbers_of(self, order: [Pad]) -> List<Int?> {
  require every pad in order { pad < @cells.size }
  claim result.size == @cells.size and rules.agrees_with(result, order)
  claim every pad in order { result[pad] is not none }

  var numbers = List<Int?>.filled(@pad_count(), none)
  for step, pad in order { numbers[pad] = step + 1 }
  numbers
}
