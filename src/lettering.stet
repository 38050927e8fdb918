// Fits any text into a given room. Sizes are in micrometers.
//
// The reader's fonts aren't known here. So each line's width is only estimated, and the SVG then
// tells the browser to stretch or squeeze the line to exactly that.
import markup
import unicode
import ./layout { Area }

pub data Font { size: Int, is_bold: Bool = false }

// A line's width is in hundredths of the font's size, as are the others below.
data Line { text: Text, width: Int }

// Each line has `overhang` to spare both above and below.
pub type Lettering { font: Font, lines: List<Line>, overhang: Int, is_right_to_left: Bool }

// These leave room for two accents on a letter.
const usual_line_height = 140
const baseline = 105

const accent_height = 30
const space_width = 32

fn Font.scaled(self, hundredths: Int) -> Int { hundredths * @size / 100 }

fn Font.width_of(self, grapheme: Str) -> Int {
  bold = match grapheme.bytes {
    [letter] if "ijlI.,:;'!|".has(letter) => 37
    [letter] if "frtJ()[]-/".has(letter) => 46
    [letter] if "mwMW@%&".has(letter) => 100
    _ if unicode.display_width(grapheme) > 1 => 110
    _ if grapheme.chars.any(each => unicode.is_upper(each)) => 78
    else => 64
  }

  if @is_bold { bold } else { bold * 9 / 10 }
}

// Breaks lines between words, and inside only those that are longer than a line.
fn wrap(text: Str, font: Font, room: Int) -> List<Line> {
  var lines = List<Line>()
  for word in unicode.words(text) {
    width = unicode.graphemes(word).map(each => font.width_of(each)).sum()
    if lines.last() is some(last) and font.scaled(last.width + space_width + width) <= room {
      lines[lines.size - 1].add(" {word}", space_width + width)
      continue
    }

    var line = Line { text: "", width: 0 }
    for grapheme in unicode.graphemes(word) {
      if line.width > 0 and font.scaled(line.width + font.width_of(grapheme)) > room {
        lines.push(replace(edit line, Line { text: "", width: 0 }))
      }

      line.add(grapheme, font.width_of(grapheme))
    }

    lines.push(line)
  }

  lines
}

fn Line.add(edit self, text: Str, width: Int) {
  @text.add(text)
  @width += width
}

// Accents can be piled on one letter. Unicode's stream-safe format allows 30, so there's room for
// those.
fn overhang_of(text: Str) -> Int {
  accents = unicode.graphemes(text).map(each => each.chars.filter(c => is_accent(c)).size)
  ((accents.max() else 0) - 2).clamp(0, 28) * accent_height
}

// Unicode counts some invisible characters as marks too, such as the one that selects an emoji.
fn is_accent(c: Char) -> Bool {
  unicode.category(c) is :nonspacing_mark | :enclosing_mark and not unicode.is_default_ignorable(c)
}

// Goes by the first letter. These are the ranges that Unicode keeps for right-to-left scripts.
fn runs_right_to_left(text: Str) -> Bool {
  letter = text.chars.first_where(c => unicode.is_letter(c)) else return false
  letter is '\u{590}'..='\u{8ff}' | '\u{fb1d}'..='\u{fdff}' | '\u{fe70}'..='\u{feff}'
    | '\u{10800}'..='\u{10fff}' | '\u{1e800}'..='\u{1efff}'
}

// Wraps the text, and shrinks the font only if that isn't enough.
pub fn fit(text: Str, take font: Font, room: Area) -> Lettering {
  claim result.height() <= room.height and result.width() <= room.width

  overhang = overhang_of(text)
  is_right_to_left = runs_right_to_left(text)
  loop {
    found = Lettering { font, lines: wrap(text, font, room.width), overhang, is_right_to_left }
    if found.height() <= room.height and found.width() <= room.width { return found }
    if font.size <= 1 { panic("any command line fits in the smallest font") }
    font.size -= font.size.ceil_div(25)
  }
}

fn Lettering.line_height(self) -> Int { usual_line_height + 2 * @overhang }
pub fn Lettering.height(self) -> Int { @font.scaled(@lines.size * @line_height()) }
pub fn Lettering.width(self) -> Int { @font.scaled(@lines.map(line => line.width).max() else 0) }

// Centers the lines at the top of the room.
pub fn Lettering.draw(self, room: Area) -> Html {
  var drawn = List<Html>()
  weight = if @font.is_bold { "bold" } else { "normal" }
  direction: Str? = if @is_right_to_left { "rtl" } else { none }
  for at, line in @lines {
    x = millimeters(room.left + room.width / 2)
    y = millimeters(room.top + @font.scaled(at * @line_height() + @overhang + baseline))
    size = millimeters(@font.size)
    length = millimeters(@font.scaled(line.width))
    drawn.push(
      "<text x='{x}' y='{y}' text-anchor='middle' font-size='{size}' font-weight='{weight}' direction='{direction}' textLength='{length}' lengthAdjust='spacingAndGlyphs'>{line.text}</text>\n"
    )
  }

  Html.join(drawn)
}

pub fn write(text: Str, font: Font, room: Area) -> Html { fit(text, font, room).draw(room) }

pub fn millimeters(micrometers: Int) -> Text { "{F64(micrometers) / 1000.0}" }
