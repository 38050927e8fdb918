// What a page has besides its ponds. Sizes are in micrometers.
import markup
import ./layout { Area }
import ./lettering { Font, Lettering, millimeters }
import ./scenery
import ./wording

pub table Paper | width: Int | height: Int {
  a4            | 210_000    | 297_000
  letter        | 215_900    | 279_400
}

// This is 12 mm, and a little for the letters that lean out of their line.
const margin = 12_300

const spacing = 2_000
const title_font = Font { size: 5_000, is_bold: true }
const tallest_title = 28_000
const rules_font = Font { size: 3_600 }
const rule_height = 5_100

// This makes the example's pads about 7 mm across, like a small puzzle's.
const example_height = 55_000

const footer_font = Font { size: 3_000 }
const footer_height = 4_200

pub type Frame {
  paper: Paper,
  title: Text,
  lettered_title: Lettering,
  header: Area,
  pub readonly body: Area,
  footer: Area,
}
  claim is_within_margins(@header, @paper)
    and is_within_margins(@body, @paper)
    and is_within_margins(@footer, @paper)
  claim @header.bottom() < @body.top and @body.bottom() < @footer.top
  claim @lettered_title.height() <= @header.height

  // However long the title, there's room for the rules and the example.
  claim @body.height >= 200_000

spec fn is_within_margins(area: Area, paper: Paper) -> Bool {
  (width, height) = if paper is :a4 { (210_000, 297_000) } else { (215_900, 279_400) }
  area.left >= 12_000
    and area.top >= 12_000
    and area.right() <= width - 12_000
    and area.bottom() <= height - 12_000
}

pub fn Frame.new(paper: Paper, title: Str) -> Frame {
  inside = Area {
    left: margin,
    top: margin,
    width: paper.width - 2 * margin,
    height: paper.height - 2 * margin,
  }

  lettered_title = lettering.fit(title, title_font, Area { ..inside, height: tallest_title })
  header = Area { ..inside, height: lettered_title.height() }
  rest = inside.below(header.height + spacing)
  body = Area { ..rest, height: rest.height - spacing - footer_height }
  Frame { paper, title, lettered_title, header, body, footer: rest.below(body.height + spacing) }
}

// Page 1 has the rules at the top of its body.
pub fn Frame.below_rules(self) -> Area {
  claim @body.holds(result)

  @body.below(wording.instructions.size * rule_height + 2 * spacing)
}

pub fn Frame.example_room(self) -> Area {
  claim @below_rules().holds(result)

  Area { ..@below_rules(), height: example_height }
}

// Returns the room that page 1 has left for puzzles.
pub fn Frame.first_body(self, has_example: Bool) -> Area {
  claim @below_rules().holds(result)
  claim if has_example { @example_room().bottom() < result.top } else { result == @below_rules() }

  if has_example { @below_rules().below(example_height + 2 * spacing) } else { @below_rules() }
}

pub fn Frame.rules(self) -> Html {
  var lines = List<Html>()
  for at, rule in wording.instructions {
    room = Area { ..@body.below(at * rule_height), height: rule_height }
    lines.push(lettering.write(rule, rules_font, room))
  }

  Html.join(lines)
}

// The page number is in the middle one.
fn Frame.third_of_footer(self, which: Int) -> Area {
  width = @footer.width / 3
  Area { ..@footer, left: @footer.left + which * width, width }
}

// Says what one kind of arrow means, at one end of the footer.
pub fn Frame.legend(self, is_crossing: Bool) -> Html {
  third = @third_of_footer(if is_crossing { 2 } else { 0 })
  words = lettering.fit(wording.arrow_meaning(is_crossing), footer_font, Area {
    ..third,
    width: third.width - 9_000,
  })

  x = millimeters(third.left)
  y = millimeters(third.top + footer_height / 2)
  arrow = scenery.arrow("M0,0 h40", is_crossing)
  label = words.draw(Area { ..third, left: third.left + 9_000, width: words.width() })
  "<g transform='translate({x} {y}) scale(0.15)'>{arrow}</g>\n{label}"
}

// A unit of `content` is a millimeter.
pub fn Frame.page_svg(self, number: Int, content: Html) -> Text {
  width = millimeters(@paper.width)
  height = millimeters(@paper.height)
  page_number = lettering.write("Page {number}", footer_font, @third_of_footer(1))
  svg: Html = """
    <svg xmlns="http://www.w3.org/2000/svg" width="{width}mm" height="{height}mm" viewBox="0 0 {width} {height}" font-family="Georgia, 'DejaVu Serif', serif" fill="#1d3b2a" text-rendering="geometricPrecision">
    <title>{@title}</title>
    {scenery.artwork}
    <rect width="{width}" height="{height}" fill="#fff"/>
    {@lettered_title.draw(@header)}{content}{page_number}</svg>

    """

  svg.xml()
}

// The images keep their own size. Half of each one's bottom margin is cropped, so that rounding
// can't spill it onto a second sheet.
pub fn Frame.html(self, files: [Text]) -> Text {
  var sheets = List<Html>()
  for at, file in files {
    sheets.push("<div><img src='{file}' alt='Page {at + 1}'></div>\n")
  }

  size: Html = match @paper {
    :a4 => "<style>@page \{ size: A4 portrait }</style>"
    :letter => "<style>@page \{ size: letter portrait }</style>"
  }

  html: Html = """
    <!doctype html>
    <html lang="en">
    <meta charset="utf-8">
    <title>{@title}</title>
    {size}
    <style>
    @page \{ margin: 0 }
    body \{ margin: 0 }
    img \{ display: block; margin: auto }
    @media print \{
      div + div \{ break-before: page }
      div \{ overflow: hidden }
      img \{ margin-bottom: -6mm }
    }
    </style>
    {sheets}</html>

    """

  html.into_text()
}
