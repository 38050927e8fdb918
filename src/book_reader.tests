// Reads a book's pages back as they're drawn, with none of the program's layout.
import ./key_reader { DrawnArrow, arrows_of, expect_key_to }
import ./reader { between, view_of_picture, view_of_text }

// A rectangle on a book's page, in millimeters.
pub data Patch { left: F64, top: F64, right: F64, bottom: F64 }

fn Patch.overlaps(self, other: Patch) -> Bool {
  @left < other.right and other.left < @right and @top < other.bottom and other.top < @bottom
}

// A puzzle or a key, with the lines of its label joined.
pub data Figure { label: Text, svg: Text, pad_size: F64, water: Patch }

// `words` has all the lettering outside the ponds.
pub data PageView { words: Text, figures: List<Figure> }

fn decimal(text: Str, before: Str, after: Str) -> F64 {
  between(text, before, after)?.to_float() else panic("no number after {before}")
}

fn lettered_lines(svg: Str) -> List<Str> {
  svg.lines().filter(line => line.starts_with("<text x="))
}

fn words_of(svg: Str) -> Text {
  lettered_lines(svg).map(line => between(line, "Glyphs'>", "</text>") else "").join(" ")
}

// Letters reach up by the font's size at most, and down by a quarter of it.
fn patch_of_line(line: Str) -> Patch {
  [x, y, size, length] = ["x", "y", "font-size", "textLength"].map(
    name => decimal(line, " {name}='", "'")
  ) else panic("four were asked for")
  Patch { left: x - length / 2.0, top: y - size, right: x + length / 2.0, bottom: y + size / 4.0 }
}

fn figure_of(svg: Str) -> Figure {
  place = between(svg, "translate(", "scale") else panic("a pond has no place")
  (left, top) = (decimal("({place}", "(", " "), decimal(place, " ", ")"))
  scale = decimal(svg, "scale(", ")")
  expect svg.contains("translate(1.5 1.5)'>\n<rect x=\"0\" y=\"0\"")
  right = left + scale * (decimal(svg, " width=\"", "\"") + 3.0)
  bottom = top + scale * (decimal(svg, " height=\"", "\"") + 3.0)
  Figure {
    label: words_of(svg),
    svg,
    pad_size: 52.0 * scale,
    water: Patch { left, top, right, bottom },
  }
}

// Expects the page's ponds and lettering to be apart, and 12 mm from each edge.
pub fn view_of_page(svg: Str) -> PageView {
  parts = svg.split_text("<g class='figure'>").map(part => copy part)
  figures = parts[1..].map(part => figure_of(part.cut_text("</g></g>\n</g>").0))
  expect not parts[0].contains("<use")

  (width, height) = (decimal(svg, " width=\"", "mm"), decimal(svg, " height=\"", "mm"))
  patches = lettered_lines(svg).map(line => patch_of_line(line)) + figures.map(each => each.water)
  for at, patch in patches {
    expect patch.left >= 12.0 and patch.right <= width - 12.0
    expect patch.top >= 12.0 and patch.bottom <= height - 12.0
    expect not patches[..at].any(other => patch.overlaps(other))
  }

  PageView { words: words_of(svg), figures }
}

// A title could have the same words, but it's bold.
fn is_last_rule(line: Str) -> Bool {
  line.ends_with("it never turns back.</text>") and not line.contains("'bold'")
}

// Expects page 1 to show this example between the rules and any puzzles, and to explain its arrows.
fn expect_example(text: Str, page: PageView, svg: Str) {
  (heading, grid) = text.cut('\n')
  printed = view_of_text(grid else panic("a heading has no grid"))
  shown = page.figures[0]
  expect shown.label == heading and shown.pad_size >= 5.0
  expect view_of_picture(shown.svg) == printed
  expect_key_to(printed, shown.svg)

  last_rule = svg.lines().first_where(line => is_last_rule(line)) else panic("no rules")
  expect patch_of_line(last_rule).bottom < patch_of_line(lettered_lines(shown.svg)[0]).top
  for puzzle in page.figures[1..] {
    expect shown.water.bottom < patch_of_line(lettered_lines(puzzle.svg)[0]).top
  }

  expect page.words.contains("a jump a jump across pads that have sunk")
  expect svg.lines().filter(line => line.contains("M0,0 h40")).map(line => line.contains("dash"))
    == [false, true]
}

// Expects these pages to have the example and the puzzles that `book` listed, and then the puzzles'
// keys. Returns how many puzzles or keys are on each page.
pub fn expect_book_of(listing: Str, svgs: [Text]) -> List<Int> {
  var pages = svgs.map(svg => view_of_page(svg))
  var listed = listing.split_text("\n\n").map(part => copy part)

  // Only the example may have arrows on a puzzle page.
  var allowed_arrows = List<DrawnArrow>()
  if listing.starts_with("Example") {
    expect_example(listed.remove(0), pages[0], svgs[0])
    allowed_arrows = arrows_of(pages[0].figures.remove(0).svg)
  }

  var figures = List<(Int, Figure)>()
  for at, page in pages {
    expect page.words.ends_with("Page {at + 1}")
    expect svgs[at].lines().any(line => is_last_rule(line)) == (at == 0)
    for figure in page.figures { figures.push((at + 1, figure)) }
  }

  expect figures.size == 2 * listed.size and figures[listed.size - 1].0 < figures[listed.size].0
  for at, text in listed {
    (heading, grid) = text.cut('\n')
    printed = view_of_text(grid else panic("a heading has no grid"))
    ((page, puzzle), (key_page, key)) = (figures[at], figures[listed.size + at])
    expect puzzle.label == "{heading} Answer on page {key_page}"
    expect view_of_picture(puzzle.svg) == printed and puzzle.pad_size >= 7.0
    expect printed.size == 1 or printed.any((_, shown) => shown is none)
    expect arrows_of(svgs[page - 1]) == if page == 1 { allowed_arrows } else { [] }
    expect key.label == "Key: Puzzle {at + 1}" and key.pad_size >= 5.0
    expect_key_to(printed, key.svg)
  }

  pages.map(page => page.figures.size)
}
