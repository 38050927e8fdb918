import ./model

test "the example has one order, with three jumps across sunken pads" {
  shown = solved()
  expect heading(shown) == "Example: 16 pads"
  expect model.all_orders(shown.puzzle) == [shown.order]
  expect model.crossings(shown.puzzle.pond.cells, shown.order) == 3
  expect notation.order_text(shown.puzzle.pond, shown.order) == """
    12 13  6  5 14  .
    11  .  7  . 15 16
     1  2  3  4  .  .
    10  9  8  .  .  .

    """
}
