import server/scenarios { CommandResult, read_file, run_command, write_file }

test "solve prints the only order" with scenarios {
  with_tool(() => {
    expect run_command("solve square.txt") == CommandResult { stdout: "1 2\n4 3\n" }
    expect run_command("solve -", input: "\u{feff}1 . o") == CommandResult { stdout: "1 . 2\n" }
  })
}

test "solve shows two orders when there are several" with scenarios {
  with_tool(() => {
    result = run_command("solve -", input: "1 o\no o\n")
    expect result.exit_code == 1
    expect result.stdout == "1 4\n2 3\n\n1 2\n4 3\n"
    expect result.stderr == "frog: more than one order works, and these are two of them\n"
  })
}

test "solve refuses what it can't read or solve" with scenarios {
  with_tool(() => {
    expect run_command("solve -", input: "o 1 o") == refusal(1, "no order works")
    expect run_command("solve -", input: "1 1") == refusal(2, "two pads have the number 1")
    expect run_command("solve -", input: "1 3") == refusal(2, "3 isn't a number from 1 to 2")
    expect run_command("solve -", input: "o o")
      == refusal(2, "no pad has the number 1, which marks the start")
    expect run_command("solve -", input: "1 o\noo")
      == refusal(2, "line 2: expected ., o or a number for each cell, with spaces between them")
    write_file("latin1.txt", [u8('1'), ' ', 0xf6])
    expect run_command("solve latin1.txt") == refusal(2, "latin1.txt isn't UTF-8 text")
    expect run_command("solve x") == refusal(2, "\"x\": no such file or folder")
    expect run_command("solve square.txt --effort 0").exit_code == 2
  })
}

test "solve and book say that no order works for a pond in pieces" with scenarios {
  large_piece = "1 o o o o o . .\n" + "o o o o o o . .\n".repeat(5)
  with_tool(() => {
    write_file("pieces.txt", large_piece + ". . . . . . o o\n".repeat(2))
    expect run_command("solve pieces.txt") == refusal(1, "no order works")
    expect run_command("solve pieces.txt --effort 4294967295") == refusal(1, "no order works")
    expect run_command("book --out b pieces.txt") == refusal(1, "pieces.txt: no order works")
  })
}

test "solve reports a mistake in the text before it finds the pond in pieces" with scenarios {
  with_tool(() => {
    expect run_command("solve -", input: "1 .\n. 3") == refusal(2, "3 isn't a number from 1 to 2")
  })
}

test "solve refuses a row with a cell left out, and saves no picture" with scenarios {
  with_tool(() => {
    write_file("p.txt", "o o 1 .\n. o o o\no o .\n. o o .\n")
    expect run_command("solve p.txt -p p.svg -k k.svg") == refusal(
      2,
      "line 3: each row needs as many cells as the first, which has 4, but this one has 3. Note that water needs its .",
    )
    expect read_file("p.svg") is none and read_file("k.svg") is none
  })
}

test "a blank line is counted as a line, but needs no cells" with scenarios {
  with_tool(() => {
    longer = run_command("solve -", input: "\n1 o\n\n. o o\n")
    expect longer.exit_code == 2 and longer.stdout == "" and longer.stderr.contains("line 4")
    expect run_command("solve -", input: "\n1 . o\n\n. . o\n\n")
      == CommandResult { stdout: "1 . 2\n. . .\n. . 3\n" }
  })
}

fn joined_rows(line_number: Int) -> CommandResult {
  refusal(
    2,
    "line {line_number}: there's a carriage return or a form feed between two cells. Rows have to end in a line feed",
  )
}

test "solve refuses rows that end in a carriage return or a form feed alone" with scenarios {
  with_tool(() => {
    expect run_command("solve -", input: "1 o\ro o\r") == joined_rows(1)
    expect run_command("solve -", input: "\n1 o o\u{c}. . o\n") == joined_rows(2)
  })
}

test "a number that's repeated before a stray carriage return is reported first" with scenarios {
  with_tool(() => {
    expect run_command("solve -", input: "1 1\ro\no\n") == refusal(2, "two pads have the number 1")
  })
}

test "a carriage return or a form feed is harmless at either end of a line" with scenarios {
  with_tool(() => {
    expect run_command("solve -", input: "\u{c}1\to o\r\r\n. . o\r")
      == CommandResult { stdout: "1 2 3\n. . 4\n" }
  })
}

type RowSize = Int where 0 <= it <= 3

// Rows of these sizes, with the start in the first cell. The bits say which others are water.
fn typed_rows(sizes: [RowSize], water: u32, gap: Str, line_end: Str) -> Text {
  var text = "", cells = 0
  for size in sizes {
    for _ in 0..size {
      text.add(if cells == 0 { "1" } else if (water >> cells) & 1 == 1 { "." } else { "o" })
      text.add(gap)
      cells += 1
    }

    text.add("{gap}{line_end}")
  }

  text
}

test "solve names the first uneven row, and reads the puzzle if there is none" (
  sizes: [RowSize; 5],
  water: u32,
) with scenarios {
  expected = sizes.first_where(size => size > 0) else return
  (gap, line_end) = each((" ", "\n"), ("\t ", "\r\t \r\n\u{c}"))
  text = typed_rows(sizes, water, gap, line_end)
  with_tool(() => {
    result = run_command("solve -", input: text)
    if sizes.find_where(size => size != 0 and size != expected) is some(at) {
      expect result == refusal(
        2,
        "line {at + 1}: each row needs as many cells as the first, which has {expected}, but this one has {sizes[at]}. Note that water needs its .",
      )
    } else {
      expect result.exit_code is 0 | 1
    }
  })
}
