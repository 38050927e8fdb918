// Reads the pads in the program's text and pictures back as a reader would, with none of the
// program's parsers.
import ./pond { Cell }

// Where each pad is, and the number on it, if any.
pub type View = Map<Cell, Int?>

pub fn number(digits: Str) -> Int { digits.to_int() else panic("{digits} isn't a number") }

pub fn between(text: Str, before: Str, after: Str) -> Text? {
  (try text.cut_text(before).1).cut_text(after).0
}

pub fn view_of_text(text: Str) -> View {
  var view = View()
  for y, line in text.lines() {
    for x, word in line.words().list() {
      if word == "." { continue }
      view[Cell { x, y }] = if word == "o" { none } else { number(word) }
    }
  }

  view
}

// Goes by the faint lines along the rows and columns. A lone pad has no distance to measure.
pub fn cell_size_of(svg: Str) -> Int {
  guides = svg.lines().first_where(line => line.contains("#b7dae8")) else panic("no guides")
  starts = guides.split('M').list()[1..].map(guide => {
    (x, rest) = guide.cut(' ')
    number(x) + number((rest else "").cut('V').0.cut('H').0)
  })

  starts.filter(start => start > 0).min() else 1
}

pub fn view_of_picture(svg: Str) -> View {
  size = cell_size_of(svg)
  var view = View()
  for line in svg.lines().filter(line => line.contains("#pad")) {
    place = between(line, "translate(", ")") else panic("a pad has no place")
    [x, y] = place.words().map(word => number(word)) else panic("a bad place")
    cell = Cell { x: x / size, y: y / size }
    expect x % size == 0 and y % size == 0 and not view.has(cell)
    view[cell] = between(line, "<text", "</text>").map(label => number(label.cut('>').1 else ""))
    expect line.contains("#frog") == (view[cell] == 1)
  }

  view
}
