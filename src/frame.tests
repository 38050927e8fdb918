test "a page has its paper's true size, the title and its number" {
  (paper, size) = each(
    (Paper.a4, `width="210mm" height="297mm" viewBox="0 0 210 297"`),
    (Paper.letter, `width="215.9mm" height="279.4mm" viewBox="0 0 215.9 279.4"`),
  )

  svg = Frame(paper, "Tom & Jo <Pond>").page_svg(12, "")
  expect svg.contains(size) and svg.contains(">Page 12</text>")
  expect svg.contains(">Tom &amp; Jo &lt;Pond&gt;</text>")
}

test "a character that XML forbids doesn't spoil the page" {
  svg = Frame(:a4, "a\u{1}b").page_svg(1, "")
  expect svg.contains(">a\u{fffd}b</text>") and not svg.contains("\u{1}")
}

test "a long title takes room from the body, but no more than four lines' worth" {
  short = Frame(:a4, "Frogs").body.height
  expect Frame(:a4, "Frogs ".repeat(15)).body.height == short - 7_000
  expect Frame(:a4, "Frogs ".repeat(500)).body.height >= short - 21_000
}

test "all of a title's lines run as its first letter does, and nothing else on the page" {
  // None of these is a letter, though the last three have a direction of their own.
  opening = each("", "«12» 🐸 ", "\u{301}", "\u{5b8}", "\u{663}\u{61f} ", "\u{200f}", "\u{200e}")

  // Hebrew, Arabic and its tatweel, Syriac, Thaana, N'Ko, Arabic's extension, three presentation
  // forms, Phoenician and Adlam. The others include their neighbors in Unicode.
  leftward =
    "\u{5d0}\u{628}\u{640}\u{710}\u{780}\u{7ca}\u{8a0}\u{fb1d}\u{fdfb}\u{fefc}\u{10900}\u{1e900}"
  rightward = "aЯ蛙\u{587}\u{904}\u{fb17}\u{ff21}\u{107ba}\u{11003}\u{1e7fe}\u{20000}"
  first = each((leftward + rightward).char_list())
  (rest, line_count) = each(("!", 1), (" Frog".repeat(20), 2), (" צפרדע".repeat(25), 3))

  frame = Frame(:a4, "{opening}{first}{rest}")
  lines = frame.page_svg(1, frame.rules()).lines().filter(line => line.starts_with("<text"))
  expect lines.count(line => line.contains("'bold'")) == line_count
  for line in lines {
    expect line.contains("x='105'") and line.contains("text-anchor='middle'")
    expect line.contains("direction='rtl'")
      == (line.contains("'bold'") and leftward.chars.has(first))
  }
}

test "a title with no letter runs from left to right" {
  expect not Frame(:a4, each("", "1 2 3!", "🐸", "\u{661} \u{662}\u{61f}", "\u{200f}!"))
    .page_svg(1, "")
    .contains("rtl")
}
