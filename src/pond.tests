// 0 1 . 2
// . . . .
// . 3 . .
fn sample() -> Pond {
  Pond([Cell { x: 0, y: 0 }, Cell { x: 1, y: 0 }, Cell { x: 3, y: 0 }, Cell { x: 1, y: 2 }])
}

test "a jump crosses water and stops at the first pad" {
  afloat = [true, true, true, true]
  expect sample().landing(afloat, 0, :right) == 1
  expect sample().landing(afloat, 2, :left) == 1
  expect sample().landing(afloat, 1, :down) == 3
  expect sample().landing(afloat, 3, :up) == 1
  expect sample().landing(afloat, 0, :down) is none
}

test "a sunken pad opens a longer jump" {
  afloat = [true, false, true, true]
  expect sample().landing(afloat, 0, :right) == 2
  expect sample().landing(afloat, 3, :up) is none
}

test "the pads may be listed in any order" {
  (a, b, c) = (Cell { x: 2, y: 5 }, Cell { x: 0, y: 5 }, Cell { x: 2, y: 1 })
  expect Pond([a, b, c]).neighbors
    == [[2, none, none, 1], [none, 0, none, none], [none, none, 0, none]]
}

test "only a jump over a pad is a crossing" {
  expect sample().crossings([3, 1, 0, 2]) == 1
  expect sample().crossings([0, 1, 2]) == 0
  expect sample().crossings([]) == 0
}

test "the pond reaches its furthest pads" {
  expect sample().width() == 4 and sample().height() == 3
}
