import ./notation
import ./reader

test "a pond can be drawn by itself, and its extent takes in the water's outline" {
  puzzle = notation.parse_puzzle("o . 1\no . 2")
  scene = compact_puzzle_scene(puzzle)
  expect reader.view_of_picture(scene.draw().text()) == reader.view_of_text("o . 1\no . 2")
  expect scene.extent() == Extent { width: 2 * 84 + 83, height: 84 + 83 }
}
