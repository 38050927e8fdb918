fn across(y: Int, from_x: Int, to_x: Int, lane: Int) -> Arrow {
  Arrow { ..straight_arrow(Cell { x: from_x, y }, Cell { x: to_x, y }, 84), lane }
}

test "arrows overlap if they share a stretch of a lane, even from different rows" {
  expect across(0, 0, 3, 42).overlaps(across(0, 4, 2, -42))
  expect across(0, 0, 3, 35).overlaps(across(1, 1, 4, -49))
  expect not across(0, 0, 3, 42).overlaps(across(0, 1, 4, -42))
  expect not across(0, 0, 3, 42).overlaps(across(0, 3, 5, 42))
}

test "an arrow avoids leaving by the corner that the last one came in at" {
  arrival = across(0, 0, 2, 42)
  departure = Arrow { from: arrival.to, to: Point { x: 168, y: 168 }, heading: :down, lane: 42 }
  expect not departure.overlaps(arrival) and not is_clear(departure, [arrival])
  expect is_clear(Arrow { ..departure, lane: -42 }, [arrival])
}

test lanes {
  84 => [42, -42, 35, -35, 49, -49]
  91 => [42, -42, 35, -35, 49, -49, 56, -56]
}
