const room = Area { left: 10_000, top: 20_000, width: 40_000, height: 14_000 }

fn fitted(text: Str) -> Lettering { fit(text, Font { size: 5_000, is_bold: true }, room) }
fn lines_of(text: Str) -> List<Text> { fitted(text).lines.map(line => line.text) }

test "text wraps between words, and any run of white space is one space" {
  expect lines_of(" Frogs\tof \n the pond ") == ["Frogs of the", "pond"]
  expect fitted("Frogs of the pond").font.size == 5_000
  expect lines_of(each("", " \n")).is_empty()
}

test "a word that's longer than a line is broken, but not before an accent" {
  expect lines_of("e\u{301}".repeat(14)) == ["e\u{301}".repeat(12), "e\u{301}".repeat(2)]
  expect lines_of("蛙".repeat(8)) == ["蛙".repeat(7), "蛙"]
}

test "the font shrinks if wrapping isn't enough" {
  found = fitted("W".repeat(1000))
  expect 500 < found.font.size < 700 and found.lines.sum(line => line.text.size) == 1000
}

test "a pile of accents gets a taller line" {
  expect fitted("e\u{302}\u{301}").height() == 7_000
  expect fitted("e{"\u{301}".repeat(4)}").height() == 13_000
  expect lines_of("e{"\u{301}".repeat(60_000)}").size == 1
}

// The ways to compose an emoji, by Unicode's Technical Standard 51.
table Base | text: Str {
  person   | "🧑"
  heart    | "\u{2764}"
  flag     | "🏴"
}

type Finish = bare | selector | skin_tone | tags(Few)
type Few = Int where 1 <= it <= 8
type Joined = List<(Base, Finish)> where 1 <= it.size <= 8
type Emoji = joined(Joined) | country | keycap

fn Finish.text(self) -> Text {
  match self {
    :bare => ""
    :selector => "\u{fe0f}"
    :skin_tone => "\u{1f3fd}"
    :tags(count) => "\u{e0067}".repeat(count) + "\u{e007f}"
  }
}

fn Emoji.text(self) -> Text {
  match self {
    :joined(parts) => parts.map(((base, finish)) => base.text + finish.text()).join("\u{200d}")
    :country => "\u{1f1ec}\u{1f1e7}"
    :keycap => "7\u{fe0f}\u{20e3}"
  }
}

test "any emoji needs no more height than a frog, and is never split" (emoji: Emoji, count: u8) {
  (one, gap) = (emoji.text(), each("", " "))
  ample = Area { ..room, height: 10_000_000 }
  found = fit("{one}{gap}".repeat(count), Font { size: 5_000 }, ample)
  expect found.height() <= fit("🐸{gap}".repeat(count), Font { size: 5_000 }, ample).height()
  expect found.lines.sum(line => line.text.count(one)) == count
}

test "only accents make a line taller, whatever else is joined to their letter" {
  pile = each("\u{301}", "\u{5b8}", "\u{20dd}").repeat(each(0, 2, 3, 30))
  (letter, joined) =
    (each("e", "🐸"), each("\u{200c}", "\u{200d}", "\u{34f}", "\u{fe0e}", "\u{e0100}"))
  expect fitted("{letter}{joined.repeat(3)}{pile}").overhang == fitted("e{pile}").overhang
  expect (fitted("e{pile}").overhang > 0) == (pile.char_count() > 2)

  // An old Korean syllable, whose four parts share one square.
  expect fitted("\u{1100}\u{1169}\u{1161}\u{11a8}").overhang == 0
}

test "nothing of a text is lost but white space" (text: Text, times: u8) {
  long = text.repeat(times % 8)
  expect unicode.words(lines_of(long).join(" ")).join("") == unicode.words(long).join("")
}

test "a line is escaped, centered and held to its width" {
  expect write("<a&", Font { size: 4_000 }, room).text()
    == "<text x='30' y='24.2' text-anchor='middle' font-size='4' font-weight='normal' textLength='8.16' lengthAdjust='spacingAndGlyphs'>&lt;a&amp;</text>\n"
}
