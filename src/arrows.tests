fn across(y: Int, from_x: Int, to_x: Int, lane: Int) -> Arrow {
  heading: Heading = if from_x < to_x { :right } else { :left }
  Arrow { from: Cell { x: from_x, y }, to: Cell { x: to_x, y }, heading, lane }
}

test "arrows overlap if they share a stretch of a lane, even from different rows" {
  expect across(0, 0, 3, 42).overlaps(across(0, 4, 2, -42))
  expect across(0, 0, 3, 35).overlaps(across(1, 1, 4, -49))
  expect not across(0, 0, 3, 42).overlaps(across(0, 1, 4, -42))
  expect not across(0, 0, 3, 42).overlaps(across(0, 3, 5, 42))
}

test "an arrow avoids leaving by the corner that the last one came in at" {
  arrival = across(0, 0, 2, 42)
  departure = Arrow { from: arrival.to, to: Cell { x: 2, y: 2 }, heading: :down, lane: 42 }
  expect clutter(departure, [arrival]) == (0, true)
  expect clutter(Arrow { ..departure, lane: -42 }, [arrival]) == (0, false)
}
