// Draws a pond with its pads, numbers and arrows, for a sheet or for a page of a book.
import markup
import ./arrows { clearance, usual_cell_size }
import ./layout { Extent }
import ./pond { Cell, Pond }
import ./puzzle { Puzzle }
import ./verdict { Solved }

// Sizes are in pixels.
const shore = 9  // the water beyond the outermost lanes
const compact_inset = 40
const outline_width = 3

// The pad, the frog and the arrowheads. An SVG file needs these once, for all of its scenes.
pub const artwork: Html = embed "artwork.html"

// A pond to draw. `inset` is the water beyond the middles of the outermost cells, and `content` has
// the middle of the top left cell at its origin.
pub type Scene { pond: Pond, cell_size: Int, inset: Int, content: Html }

// This isn't given the order, so it can't show it.
fn puzzle_scene(puzzle: Puzzle, inset: Int) -> Scene {
  content = pads(puzzle.pond, usual_cell_size, puzzle.numbers())
  Scene { pond: puzzle.pond, cell_size: usual_cell_size, inset, content }
}

// It has as much water around it as most keys do.
pub fn roomy_puzzle_scene(puzzle: Puzzle) -> Scene {
  puzzle_scene(puzzle, inset_for_lanes(usual_cell_size))
}

// A puzzle has no lanes, so it can do with less water. That lets two of eight columns share a row.
pub fn compact_puzzle_scene(puzzle: Puzzle) -> Scene { puzzle_scene(puzzle, compact_inset) }

fn inset_for_lanes(cell_size: Int) -> Int { cell_size - clearance + shore }

pub fn key_scene(solved: Solved) -> Scene {
  pond = solved.puzzle.pond
  plot = arrows.plot_jumps(solved)
  var content = pads(pond, plot.cell_size, pond.numbers_of(solved.order))

  // The crossings go underneath, so that they don't cut through the other arrows' heads.
  for jump in plot.arrows.sorted_by(each => each.lane == 0) {
    content.add(arrow(jump.path(), jump.lane != 0))
  }

  Scene { pond, cell_size: plot.cell_size, inset: inset_for_lanes(plot.cell_size), content }
}

// Crossings are dashed as well as orange, so that they stand out in black and white.
pub fn arrow(path: Str, is_crossing: Bool) -> Html {
  if is_crossing {
    "<path d='{path}' fill='none' stroke='#d4570f' stroke-width='2.5' stroke-dasharray='7 3' marker-end='url(#leap)'/>\n"
  } else {
    "<path d='{path}' fill='none' stroke='#1f4e79' stroke-width='3' marker-end='url(#hop)'/>\n"
  }
}

pub fn Scene.water_width(self) -> Int { (@pond.width() - 1) * @cell_size + 2 * @inset }
pub fn Scene.water_height(self) -> Int { (@pond.height() - 1) * @cell_size + 2 * @inset }

// This includes the water's outline, half of which lies outside the water.
pub fn Scene.extent(self) -> Extent {
  Extent { width: @water_width() + outline_width, height: @water_height() + outline_width }
}

// Puts the top left corner of the extent at the origin.
pub fn Scene.draw(self) -> Html {
  half = "{F64(outline_width) / 2.0}"
  "<g transform='translate({half} {half})'>\n{@draw_at(0, 0)}\n</g>"
}

pub fn Scene.draw_at(self, left: Int, top: Int) -> Html {
  """
    <rect x="{left}" y="{top}" width="{@water_width()}" height="{@water_height()}" rx="34" fill="#dff1f8" stroke="#8fc2d6" stroke-width="{outline_width}"/>
    <g transform="translate({left + @inset} {top + @inset})" text-anchor="middle" font-family="Helvetica, Arial, sans-serif" font-weight="bold">
    {guides(@pond, @cell_size)}{@content}</g>
    """
}

// Faint lines lead the eye along each row and column.
fn guides(pond: Pond, cell_size: Int) -> Html {
  var path = ""
  right = (pond.width() - 1) * cell_size
  bottom = (pond.height() - 1) * cell_size
  for column in 0..pond.width() { path.add("M{column * cell_size} 0V{bottom}") }
  for row in 0..pond.height() { path.add("M0 {row * cell_size}H{right}") }
  "<path d='{path}' fill='none' stroke='#b7dae8' stroke-width='1.5' stroke-linecap='square'/>\n"
}

// The builder lists pads in the route's order, so they're sorted here to keep that out of the file.
fn pads(pond: Pond, cell_size: Int, numbers: [Int?]) -> Html {
  var in_rows = List.filled_by(pond.pad_count(), pad => pad)
  in_rows.sort_by(pad => (pond.cells[pad].y, pond.cells[pad].x))
  Html.join(in_rows.map(pad => lily_pad(pond.cells[pad], cell_size, numbers[pad])))
}

fn lily_pad(cell: Cell, cell_size: Int, number: Int?) -> Html {
  // The notches look haphazard, but depend only on the cell, so they hold no hint.
  angle =
    35 + 90 * ((cell.x * cell.x + 3 * cell.y + cell.x * cell.y) % 4) + 10 * ((cell.x + cell.y) % 3)
  label: Html = match number {
    none => ""
    some(1) => "<use href='#frog'/><text y='16' font-size='16'>1</text>"
    some(shown) => "<text y='7' font-size='{if shown < 1000 { 21 } else { 17 }}'>{shown}</text>"
  }

  "<g transform='translate({cell.x * cell_size} {cell.y * cell_size})'><use href='#pad' transform='rotate({angle})'/>{label}</g>\n"
}
