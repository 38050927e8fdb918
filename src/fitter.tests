import ./model
import ./samples

test "a shape gets a sound puzzle if it has one, and the true reason if not" (
  bits: u16,
  marked: u8?,
  level: Level,
  seed: u64,
) {
  // Leaving out three corners keeps the model quick.
  sketch = """
    #??.
    ????
    ????
    .??.
    """

  pond = Pond(samples.shape(sketch, bits))
  shape = Shape { pond, start: marked.map(pick => Pad(pick % pond.pad_count())) }
  var orders = List<List<Pad>>()
  for start in 0..pond.pad_count() {
    if (shape.start else start) == start { orders += model.all_orders(Puzzle { pond, start }) }
  }

  suitable = orders.filter(order => model.is_hard_enough(level, pond.cells, order))
  match fit(shape, level, seed, 1) {
    :fitted(made) => {
      expect made.solved.puzzle.pond.cells == pond.cells and suitable.has(made.solved.order)
      expect made.doubtful.is_empty() and model.is_tight(made.solved.puzzle, made.solved.order)
    }
    :in_pieces | :no_route => expect orders.is_empty()
    :too_few_crossings => expect suitable.is_empty() and not orders.is_empty()
    :gave_up => panic("a small shape can be searched in full")
  }
}

test "a full square gets a puzzle at every level" {
  shape = drawing.parse_shape("####\n".repeat(4))
  level = each(Level.all)
  :fitted(made) = fit(shape, level, 1, 1) else panic("no puzzle")
  expect model.is_tight(made.solved.puzzle, made.solved.order)
  expect model.is_hard_enough(level, shape.pond.cells, made.solved.order)
}

test "a full rectangle is too easy just when fit says so" {
  (width, height) = each((2, 2), (2, 3), (3, 2), (3, 3), (4, 2), (2, 5), (3, 4))
  (pond, level) = (Pond(samples.full_rectangle(width, height)), each(Level.all))
  expect is_too_easy(pond, level)
    == (fit(Shape { pond, start: none }, level, 1, 1) is :too_few_crossings)
}

test "a pond with too many orders to list isn't called too easy" {
  expect not is_too_easy(Pond(samples.full_rectangle(10, 10)), :expert)
}

test "two large pieces are refused at once" {
  shape = drawing.parse_shape("######\n".repeat(6) + "......######\n".repeat(6))
  expect fit(shape, :easy, 1, 1) is :in_pieces
}
