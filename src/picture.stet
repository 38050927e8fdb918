// Draws a puzzle and its key as SVG sheets that can be printed.
import markup
import ./puzzle { Puzzle }
import ./scenery { Scene, arrow, artwork }
import ./verdict { Solved }
import ./wording { arrow_meaning, instructions, program_name }

// Sizes are in pixels.
const margin = 28
const header_height = 96
const line_height = 22
const narrowest_sheet = 560

pub fn puzzle_svg(puzzle: Puzzle, caption: Str) -> Text {
  var footer = List<Html>()
  for index, line in instructions {
    footer.push("<text y='{index * line_height}' text-anchor='middle'>{line}</text>\n")
  }

  sheet(scenery.roomy_puzzle_scene(puzzle), caption, footer)
}

pub fn key_svg(solved: Solved, caption: Str) -> Text {
  var footer: List<Html> = [legend(0, false)]
  if solved.crossings() > 0 { footer.push(legend(1, true)) }
  sheet(scenery.key_scene(solved), "Key: {caption}", footer)
}

fn legend(line: Int, is_crossing: Bool) -> Html {
  y = line * line_height
  "<text x='-80' y='{y}'>{arrow_meaning(is_crossing)}</text>{arrow("M-140,{y - 4} h40", is_crossing)}"
}

// `footer` has a line in each item, and its origin is below the middle of the pond.
fn sheet(scene: Scene, caption: Str, footer: [Html]) -> Text {
  pond_width = scene.water_width()
  pond_height = scene.water_height()
  width = max(pond_width + 2 * margin, narrowest_sheet)
  left = (width - pond_width) / 2
  footer_top = header_height + pond_height + margin + 6
  height = footer_top + footer.size * line_height + 6
  svg: Html = """
    <svg xmlns="http://www.w3.org/2000/svg" width="{width}" height="{height}" viewBox="0 0 {width} {height}" font-family="Georgia, 'DejaVu Serif', serif" fill="#1d3b2a">
    <title>{program_name}</title>
    {artwork}
    <rect width="{width}" height="{height}" fill="#fff"/>
    <text x="{width / 2}" y="50" text-anchor="middle" font-size="28" font-weight="bold">{program_name}</text>
    <text x="{width / 2}" y="77" text-anchor="middle" font-size="15" font-style="italic">{caption}</text>
    {scene.draw_at(left, header_height)}
    <g transform="translate({width / 2} {footer_top})" font-size="13">
    {footer}</g>
    </svg>

    """

  svg.xml()
}
