const room = Area { left: 10_000, top: 20_000, width: 40_000, height: 14_000 }

fn fitted(text: Str) -> Lettering { fit(text, Font { size: 5_000, is_bold: true }, room) }
fn lines_of(text: Str) -> List<Text> { fitted(text).lines.map(line => line.text) }

test "text wraps between words, and any run of white space is one space" {
  expect lines_of(" Frogs\tof \n the pond ") == ["Frogs of the", "pond"]
  expect fitted("Frogs of the pond").font.size == 5_000
  expect lines_of(each("", " \n")).is_empty()
}

test "a word that's longer than a line is broken, but not before an accent" {
  expect lines_of("e\u{301}".repeat(14)) == ["e\u{301}".repeat(12), "e\u{301}".repeat(2)]
  expect lines_of("蛙".repeat(8)) == ["蛙".repeat(7), "蛙"]
}

test "the font shrinks if wrapping isn't enough" {
  found = fitted("W".repeat(1000))
  expect 500 < found.font.size < 700 and found.lines.sum(line => line.text.size) == 1000
}

test "a pile of accents gets a taller line" {
  expect fitted("e\u{302}\u{301}").height() == 7_000
  expect fitted("e{"\u{301}".repeat(4)}").height() == 13_000
  expect lines_of("e{"\u{301}".repeat(60_000)}").size == 1
}

test "nothing of a text is lost but white space" (text: Text, times: u8) {
  long = text.repeat(times % 8)
  expect unicode.words(lines_of(long).join(" ")).join("") == unicode.words(long).join("")
}

test "a line is escaped, centered and held to its width" {
  expect write("<a&", Font { size: 4_000 }, room).text()
    == "<text x='30' y='24.2' text-anchor='middle' font-size='4' font-weight='normal' textLength='8.16' lengthAdjust='spacingAndGlyphs'>&lt;a&amp;</text>\n"
}
