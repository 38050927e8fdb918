// A slow and obvious version of the rules, written from the spec's words, to test the program by.
// The frog walks a cell at a time, and calls none of the program's functions.
import ./level { Level }
import ./pond { Cell }
import ./puzzle { Puzzle }

// Returns every order that solves the puzzle, sorted.
pub fn all_orders(puzzle: Puzzle) -> List<List<Size>> {
  var orders = List<List<Size>>()
  walk(puzzle, [puzzle.start], (0, 0), edit orders)
  orders.sorted()
}

fn walk(puzzle: Puzzle, visited: [Size], last_move: (Int, Int), edit orders: List<List<Size>>) {
  cells = puzzle.pond.cells
  if puzzle.clues.any(clue => clue.step < visited.size and visited[clue.step] != clue.pad) {
    return
  }

  if visited.size == cells.size { return orders.push(copy visited) }

  reach = cells.map(cell => max(cell.x, cell.y)).max() else 0
  here = cells[visited[visited.size - 1]]
  for (dx, dy) in [(1, 0), (-1, 0), (0, 1), (0, -1)] {
    if (-dx, -dy) == last_move { continue }
    for distance in 1..=reach {
      pad = cells.find(Cell { x: here.x + distance * dx, y: here.y + distance * dy }) else continue
      if visited.has(pad) { continue }
      walk(puzzle, copy visited + [pad], (dx, dy), edit orders)
      break
    }
  }
}

// Counts the jumps that pass over a pad that was visited earlier.
pub fn crossings(cells: [Cell], order: [Size]) -> Int {
  var count = 0
  for step in 1..order.size {
    from = cells[order[step - 1]]
    to = cells[order[step]]
    is_crossing = order[..step - 1].any(pad => {
      min(from.x, to.x) <= cells[pad].x <= max(from.x, to.x)
        and min(from.y, to.y) <= cells[pad].y <= max(from.y, to.y)
    })

    if is_crossing { count += 1 }
  }

  count
}

// Whether the order crosses sunken pads often enough, by the shares that README.md gives.
pub fn is_hard_enough(level: Level, cells: [Cell], order: [Size]) -> Bool {
  count = crossings(cells, order)
  jumps = order.size - 1
  match level {
    :easy => true
    :medium => count > 0 and 100 * count >= 15 * jumps
    :hard => count > 0 and 5 * count >= jumps
    :expert => count > 0 and 4 * count >= jumps
  }
}

// Whether this is the only order, and another would work if any one number were hidden.
pub fn is_tight(puzzle: Puzzle, order: [Size]) -> Bool {
  orders = all_orders(puzzle)
  orders.size == 1 and orders[0] == order and puzzle.clues.all(hidden => {
    all_orders(Puzzle { ..puzzle, clues: puzzle.clues.filter(clue => clue != hidden) }).size > 1
  })
}

// A puzzle as rows of symbols: . for water, o for a pad and S for the start.
pub type Grid = List<List<u8>>

pub fn grid_of(puzzle: Puzzle) -> Grid {
  var grid = List.filled(puzzle.pond.height(), List.filled(puzzle.pond.width(), u8('.')))
  for pad, cell in puzzle.pond.cells {
    grid[cell.y][cell.x] = if pad == puzzle.start { 'S' } else { 'o' }
  }

  grid
}

pub fn quarter_turn(grid: Grid) -> Grid {
  List.filled_by(grid[0].size, x => grid.reversed().map(row => row[x]))
}

// Turns the grid all the way round, and drops the empty rows at each step.
fn closed_up(take grid: Grid) -> Grid {
  for _ in 0..4 {
    grid = quarter_turn(grid.filter(row => row.any(symbol => symbol != '.')))
  }

  grid
}

pub fn repeats(one: Puzzle, other: Puzzle) -> Bool {
  target = closed_up(grid_of(other))
  var grid = closed_up(grid_of(one))
  for _ in 0..4 {
    if grid == target or grid.reversed() == target { return true }
    grid = quarter_turn(grid)
  }

  false
}
