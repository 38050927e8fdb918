import server/scenarios { CommandResult, run_command }
import ./model
import ./pond { Cell, Pond }
import ./puzzle { Puzzle }
import ./reader
import ./samples

test "fit prints a sound puzzle of the shape, from the marked start" with scenarios {
  with_tool(() => {
    result = run_command("fit - --seed 1", input: ".##\nS##\n.#.\n")
    expect result.stdout == ". o o\n1 o o\n. o .\n"
    expect result.stderr
      == "medium, seed 1: 6 pads, 0 numbers revealed, 1 fork, 1 jump across sunken pads\n"
  })
}

test "fit takes an untidy drawing at each level that its shape can reach" with scenarios {
  untidy = "\r\n  #####\r\n  o.o ##\r\n  S###\r\n  ###...\r\n"
  with_tool(() => {
    expect run_command("fit - --level hard --seed 5", input: untidy) == CommandResult {
      stdout: " o  o  o  o  o  .\n o  .  o  .  o  o\n 1  o  o  o  .  .\n o  o  o  .  .  .\n",
      stderr: "hard, seed 5: 16 pads, 0 numbers revealed, 8 forks, 3 jumps across sunken pads\n",
    }

    expect run_command("fit - --level expert --seed 5", input: untidy) == refusal(
      1,
      "no route of this drawing crosses sunken pads often enough to be expert. Try an easier --level",
    )
  })
}

// The ways in which people may draw one and the same shape.
data Hand { left: Margin, top: Margin, has_crlf: Bool, has_bom: Bool, symbols: u32 }
type Margin = Int where 0 <= it <= 2

fn Hand.draw(self, cells: [Cell], start: Cell?) -> Text {
  var lines = List<Text>.filled(@top, "")
  for y in 0..4 {
    var line = " ".repeat(@left)
    for x in 0..4 {
      cell = Cell { x, y }
      choice = Int(@symbols >> (4 * y + x)) % 2
      symbols = if cell == start { "SS" } else if cells.has(cell) { "#o" } else { ". " }
      line.push(symbols[choice])
    }

    lines.push(line.trim_end())
  }

  (if @has_bom { "\u{feff}" } else { "" }) + lines.join(if @has_crlf { "\r\n" } else { "\n" })
}

test "however a shape is drawn, fit prints exactly its pads, or it has no route" (
  bits: u16,
  marked: u8?,
  hand: Hand,
  seed: u64,
) with scenarios {
  // With eleven pads at most, the model is quick.
  sketch = """
    .??.
    ?##.
    ????
    .??.
    """

  cells = samples.shape(sketch, bits)
  start = marked.map(pick => cells[pick % cells.size])
  has_route = cells.any(
    first => (start else first) == first
      and not model.all_orders(Puzzle {
        pond: Pond(cells),
        start: cells.find(first) else panic("it's one of them"),
      }).is_empty()
  )

  left = cells.map(cell => cell.x).min() else panic("no pads")
  top = cells[0].y
  with_tool(() => {
    result = run_command("fit - -l easy -s {seed}", input: hand.draw(cells, start))
    if not has_route {
      expect result.exit_code == 1 and result.stdout == ""
      return
    }

    view = reader.view_of_text(result.stdout)
    expect result.exit_code == 0
    expect view.keys().map(cell => Cell { x: left + cell.x, y: top + cell.y }) == cells
    if start is some(cell) { expect view[Cell { x: cell.x - left, y: cell.y - top }] == 1 }

    _ = expect_sound(result.stdout)
  })
}

test "fit says why a drawing can't be used" with scenarios {
  with_tool(() => {
    expect run_command("fit -", input: "") == refusal(2, "the drawing has no pads")
    expect run_command("fit -", input: "S#S") == refusal(2, "only one pad can be the start")
    expect run_command("fit -", input: "##\n#x") == refusal(
      2,
      "line 2, column 2: draw a pad as # or o, the start as S, and water as . or a space",
    )
    expect run_command("fit -", input: "#.\n.#")
      == refusal(1, "the drawing is in pieces that share no row or column")
    expect run_command("fit -", input: "#S#") == refusal(1, "no route from S visits every pad")
    expect run_command("fit -", input: ".#.\n###\n.#.")
      == refusal(1, "no route visits every pad of this drawing")
    expect run_command("fit - -l hard", input: "###") == refusal(
      1,
      "no route of this drawing crosses sunken pads often enough to be hard. Try an easier --level",
    )
    expect run_command("fit - -l easy", input: "S##").stdout == "1 o o\n"
  })
}
