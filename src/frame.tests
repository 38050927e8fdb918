test "a page has its paper's true size, the title and its number" {
  (paper, size) = each(
    (Paper.a4, `width="210mm" height="297mm" viewBox="0 0 210 297"`),
    (Paper.letter, `width="215.9mm" height="279.4mm" viewBox="0 0 215.9 279.4"`),
  )

  svg = Frame(paper, "Tom & Jo <Pond>").page_svg(12, "")
  expect svg.contains(size) and svg.contains(">Page 12</text>")
  expect svg.contains(">Tom &amp; Jo &lt;Pond&gt;</text>")
}

test "a character that XML forbids doesn't spoil the page" {
  svg = Frame(:a4, "a\u{1}b").page_svg(1, "")
  expect svg.contains(">a\u{fffd}b</text>") and not svg.contains("\u{1}")
}

test "a long title takes room from the body, but no more than four lines' worth" {
  short = Frame(:a4, "Frogs").body.height
  expect Frame(:a4, "Frogs ".repeat(15)).body.height == short - 7_000
  expect Frame(:a4, "Frogs ".repeat(500)).body.height >= short - 21_000
}
