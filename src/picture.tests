import ./model
import ./notation
import ./puzzle { Clue }

fn between(text: Str, before: Str, after: Str) -> Text? {
  (try text.cut_text(before).1).cut_text(after).0
}

// Reads the pads back from a picture, each as "x y" or "x y: number".
fn drawn_pads(svg: Str) -> List<Text> {
  svg.lines().filter(line => line.contains("#pad")).map(line => {
    place = between(line, "translate(", ")") else panic("a pad has no place")
    if between(line, "<text", "</text>") is some(label) {
      "{place}: {label.cut('>').1 else ""}"
    } else {
      place
    }
  })
}

test "the puzzle shows each pad, the frog and the revealed numbers" {
  svg = puzzle_svg(notation.parse_puzzle("o . 1\no . 2"), "a <caption>")
  expect drawn_pads(svg) == ["0 0", "152 0: 1", "0 76", "152 76: 2"]
  expect svg.count("#frog") == 1 and svg.contains("a &lt;caption&gt;")
}

test "the order in which pads are listed leaves no trace" (bits: u16) {
  cells = model.cells_of(bits | 0x8001)
  last = cells.size - 1
  forward = Puzzle { pond: Pond(cells), start: 0, clues: [Clue { step: 1, pad: last }] }
  backward = Puzzle { pond: Pond(cells.reversed()), start: last, clues: [Clue { step: 1, pad: 0 }] }
  expect puzzle_svg(forward, "") == puzzle_svg(backward, "")
}
