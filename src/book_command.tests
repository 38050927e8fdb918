import server/scenarios { CommandResult, read_file, run_command, write_file }
import ./book_reader
import ./samples

fn saved_pages(folder: Str) -> List<Text> {
  var svgs = List<Text>()
  while read_file("{folder}/page-{(svgs.size + 1).zero_pad(3)}.svg") is some(svg) { svgs.push(svg) }
  svgs
}

// Expects the pages to show what's printed.
fn run_book(arguments: Str, folder: Str = "b") -> CommandResult {
  result = run_command("book --out {folder} {arguments}")
  expect result.exit_code == 0
  _ = book_reader.expect_book_of(result.stdout, saved_pages(folder))
  result
}

fn expect_refused(arguments: Str, exit_code: u8, message: Str) {
  expect run_command("book --out b {arguments}") == refusal(exit_code, message)
  expect run_command("solve b").stderr == "frog: \"b\": no such file or folder\n"
}

test "a book lists its puzzles by level, under their headings" with scenarios {
  with_tool(() => {
    result = run_book(
      `--medium 1 --easy 2 --seed 1 --title "Tom & Jo's <Pond>" --paper letter --per-page 2`
    )
    expect result.stderr == "seed 1: 3 puzzles, 3 pages\n"
    expect book_reader.expect_book_of(result.stdout, saved_pages("b")) == [2, 1, 3]
    for svg in saved_pages("b") {
      expect svg.contains(`width="215.9mm"`)
        and svg.contains(">Tom &amp; Jo&#39;s &lt;Pond&gt;</text>")
    }

    expect result.stdout == """
      Puzzle 1: 10 pads, easy, seed 1
       .  o  o  o
       .  .  o  o
       .  .  o  o
       1  .  o  o

      Puzzle 2: 10 pads, easy, seed 2
       o  o  o  .
       o  o  .  .
       o  o  o  1
       o  .  .  .

      Puzzle 3: 16 pads, medium, seed 1
       o  1  .  .  .  o
       o  o  .  .  .  o
       .  .  .  .  o  o
       o  o  .  o  .  .
       o  o  o  .  o  o

      """
  })
}

test "each of a book's puzzles is the one that make prints for its seed and effort" with scenarios {
  (arguments, seeds, effort) =
    each(("--easy 3 --seed 245", "245 247 248", 1), ("--easy 1 -s 11", "11", 2))
  with_tool(() => {
    var expected = List<Text>()
    for seed in seeds.words() {
      grid = run_command("make -l easy -s {seed} --effort {effort}").stdout
      expected.push("Puzzle {expected.size + 1}: 10 pads, easy, seed {seed}\n{grid}")
    }

    expect run_book("{arguments} --effort {effort}").stdout == expected.join("\n")

    // Seed 11 is one of the few whose puzzle depends on the effort.
    expect effort == 1 or run_book(arguments, "other").stdout != expected[0]
  })
}

test "my files come last, as I wrote them, and no new puzzle repeats them" with scenarios {
  with_tool(() => {
    expect run_book("--easy 1 --seed 4 mine.txt").stdout
      == "Puzzle 1: 10 pads, easy, seed 5\n .  o  o  .\n o  o  o  1\n .  o  .  o\n .  o  o  .\n\nPuzzle 2: 10 pads\n .  1  .  o  o\n o  o  .  o  .\n .  5  .  .  o\n .  o  .  o  .\n"
  })
}

test "the same pads with another start are another puzzle" with scenarios {
  with_tool(() => {
    expect run_book("a.txt b.txt").stdout
      == "Puzzle 1: 4 pads\n1 o o\n. . o\n\nPuzzle 2: 4 pads\no o o\n. . 1\n"
  })
}

test "two files that repeat each other are both named" with scenarios {
  with_tool(() => {
    expect_refused("mine.txt a.txt b.txt turned.txt", 1, "turned.txt repeats a.txt")
    expect_refused("a.txt a.txt", 1, "a.txt repeats a.txt")
  })
}

test "a book's file fails as it does in solve, and is named" with scenarios {
  with_tool(() => {
    expect_refused("--easy 1 --seed 1 two.txt", 1, "two.txt: more than one order works")
    expect_refused("a.txt x", 2, "\"x\": no such file or folder")
    write_file("latin1.txt", [u8('1'), ' ', 0xf6])
    expect_refused("latin1.txt", 2, "latin1.txt isn't UTF-8 text")
    for text in ["o 1 o", "1 1", "", "1 o\no", "1 o\ro o\r", "\n1 o o\u{c}. . o\n"] {
      write_file("bad.txt", text)
      solved = run_command("solve bad.txt")
      message = solved.stderr.trim_prefix("frog: ").trim_end()
      expect_refused("a.txt bad.txt", u8(solved.exit_code), "bad.txt: {message}")
    }
  })
}

test "a file's uneven row comes before a repeated number above it or a joined row below it"
    with scenarios {
  with_tool(() => {
    write_file("uneven.txt", "1 1\no\no\ro\n")
    expect_refused(
      "uneven.txt",
      2,
      "uneven.txt: line 2: each row needs as many cells as the first, which has 2, but this one has 1. Note that water needs its .",
    )
  })
}

const nothing_to_solve = "every pad has its number, so nothing is left to solve"

test "book doesn't take an answer as a puzzle" with scenarios {
  with_tool(() => {
    answer = " 3  2  1  .\n .  8  9 10\n 4  .  5  .\n .  7  6  .\n"
    write_file("answer.txt", answer)
    expect run_command("solve answer.txt") == CommandResult { stdout: answer }
    expect_refused("--easy 1 --seed 1 answer.txt", 1, "answer.txt: {nothing_to_solve}")
  })
}

test "book refuses an answer as soon as the file has solved, and before any repeats"
    with scenarios {
  with_tool(() => {
    write_file("answer.txt", "1 2 3\n. . 4\n")
    write_file("wrong.txt", "1 3 2\n")
    expect_refused(
      each("a.txt answer.txt", "a.txt a.txt answer.txt", "answer.txt two.txt", "answer.txt x"),
      1,
      "answer.txt: {nothing_to_solve}",
    )
    expect_refused("wrong.txt answer.txt", 1, "wrong.txt: no order works")
  })
}

test "book takes a file with only one unnumbered pad, or with a single pad" with scenarios {
  with_tool(() => {
    write_file("nearly.txt", "1 2 3\n. . o\n")
    write_file("one.txt", "1\n")
    expect run_book("nearly.txt one.txt").stdout
      == "Puzzle 1: 4 pads\n1 2 3\n. . o\n\nPuzzle 2: 1 pad\n1\n"
  })
}

test "a book takes a file with any of its numbers showing, but not with all" with scenarios {
  words = List.filled_by(each(1..=4), at => if at == 0 { "1" } else { each("o", "{at + 1}") })
  with_tool(() => {
    write_file("row.txt", words.join(each(" ", " . ")))
    if words.size == 1 or words.has("o") {
      _ = run_book("row.txt")
    } else {
      expect_refused("row.txt", 1, "row.txt: {nothing_to_solve}")
    }
  })
}

test "a book needs puzzles, and takes no --puzzle or --key" with scenarios {
  with_tool(() => {
    expect_refused(
      each("", "--easy 0"),
      2,
      "a book needs puzzles. Give --easy, --medium, --hard, --expert or a file",
    )
    expect_refused(
      "a.txt {each("--puzzle", "--key")} p.svg",
      2,
      "book saves its own pages, and takes no --puzzle or --key",
    )
  })
}

test "a puzzle that may not need all its numbers is pointed out" with scenarios {
  scenarios.run(
    () => {
      solved = samples.solved_text("1 2\n4 o")
      entries = [0, 3].map(doubtful => Entry { solved, source: :made(:easy, 1, doubtful) })
      print_puzzles(Pages(entries, Frame(:a4, "Frogs"), 4))
      0
    },
    autostart: false,
    () => {
      expect run_command("").stderr
        == "Puzzle 2: 3 of the numbers may not be needed. A higher --effort may tell.\n"
    },
  )
}

test "by default, a page is A4, and has four puzzles under the program's name" with scenarios {
  with_tool(() => {
    result = run_book("--easy 3 -s 1 a.txt b.txt", "new/deep")
    svgs = saved_pages("new/deep")
    expect book_reader.expect_book_of(result.stdout, svgs) == [4, 1, 5]
    expect svgs.all(
      svg => svg.contains(`width="210mm"`) and svg.contains(">The Frog Never Turns Back</text>")
    )
    html = read_file("new/deep/book.html") else panic("no book.html")
    expect html.lines().filter_map(line => line.cut_text("<img src='").1?.cut('\'').0)
      == ["page-001.svg", "page-002.svg", "page-003.svg"]
  })
}

test "a Hebrew or Arabic title runs from right to left on every page" with scenarios {
  title = each("חידות Frog לילדים!", "ألغاز الضفدع!")
  with_tool(() => {
    _ = run_book("--title \"{title}\" a.txt")
    for svg in saved_pages("b") {
      [line] =
        svg.lines().filter(line => line.contains("direction='rtl'")) else panic("not one line")
      expect line.ends_with(">{title}</text>")
        and line.contains("x='105' y='17.55' text-anchor='middle'")
    }
  })
}

test "the seed that book reports makes the same files again" with scenarios {
  with_tool(() => {
    first = run_book("--easy 1 --title -x-")
    seed = first.stderr.trim_prefix("seed ").cut(':').0
    expect run_book("--easy 1 --title -x- --seed {seed}", "c") == first
    expect saved_pages("c") == saved_pages("b")
    expect read_file("c/book.html") == read_file("b/book.html")
  })
}

test "a folder that isn't empty is refused, and left as it was" with scenarios {
  with_tool(() => {
    _ = run_book("a.txt")
    before = saved_pages("b")
    expect run_command("book --out b --easy 1 --seed 9") == refusal(2, "b isn't empty")
    expect saved_pages("b") == before

    onto_file = run_command("book --out a.txt b.txt")
    expect onto_file.exit_code == 2
      and onto_file.stdout == ""
      and read_file("a.txt") == "1 o o\n. . o\n"
  })
}

test "a file that's too large for a page is refused by name" with scenarios {
  with_tool(() => {
    write_file("long.txt", "1" + " o".repeat(48) + "\n")
    expect_refused(
      "--easy 1 --seed 1 a.txt long.txt",
      2,
      "long.txt: the puzzle doesn't fit on a page with pads 7 mm across",
    )
  })
}

test "the tallest puzzle fits under a title with a family or Scotland's flag" with scenarios {
  family = "👨\u{200d}👩\u{200d}👧\u{200d}👦"
  scotland = "🏴\u{e0067}\u{e0062}\u{e0073}\u{e0063}\u{e0074}\u{e007f}"
  (paper, rows, title) =
    each(("letter", 20, "Family Puzzles {family}"), ("a4", 21, "חידות Frog {scotland}!"))
  with_tool(() => {
    write_file("tall.txt", "1\n" + "o\n".repeat(rows - 1))
    expect run_book("--paper {paper} --title \"{title}\" tall.txt").stdout
      == "Puzzle 1: {rows} pads\n 1\n" + " o\n".repeat(rows - 1)
  })
}

test "book refuses an option that's out of range" with scenarios {
  with_tool(() => {
    options = each(
      "--out b --per-page 3",
      "--out b --per-page 0",
      "--out b --paper a5",
      "--out b --easy -1",
      "",
    )
    result = run_command("book a.txt {options}")
    expect result.exit_code == 2 and result.stdout == "" and saved_pages("b").is_empty()
  })
}

test "of two books that are made at once in a folder, one is whole and the other is refused"
    with scenarios {
  with_tool(
    () => scenarios.check_concurrent(
      "book --out b a.txt",
      "book --out b b.txt mine.txt --per-page 1",
    )
  )
}

test "if the disk fails part of the way, nothing is printed and no page is left" with scenarios {
  with_tool(() => {
    scenarios.set_disk_fault(:error_after(each(0..6)), checks_next_run: false)
    result = run_command("book --out b a.txt")
    scenarios.set_disk_fault(:ok)
    expect result.exit_code == 2 and result.stdout == ""
    _ = run_book("a.txt")
  })
}

const example_listing = """
  Example: 16 pads
  12 13  6  5 14  .
  11  .  7  . 15 16
   1  2  3  4  .  .
  10  9  8  .  .  .


  """

test "the example comes first, and isn't numbered or counted" with scenarios {
  with_tool(() => {
    result = run_book("--example --easy 2 --seed 1")
    expect result.stderr == "seed 1: 2 puzzles, 2 pages\n"
    expect book_reader.expect_book_of(result.stdout, saved_pages("b")) == [2, 2]
    expect result.stdout == example_listing + run_book("--easy 2 --seed 1", "c").stdout
    expect run_book("--example a.txt", "d").stdout
      == example_listing + "Puzzle 1: 4 pads\n1 o o\n. . o\n"
  })
}

test "the seed and the effort don't choose the example, and --per-page leaves it out"
    with scenarios {
  with_tool(() => {
    result =
      run_book("--easy 1 --medium 2 --seed 7 --example --paper letter --per-page 1 --effort 2")
    expect result.stderr == "seed 7: 3 puzzles, 4 pages\n"
    expect book_reader.expect_book_of(result.stdout, saved_pages("b")) == [1, 1, 1, 3]
    expect result.stdout == example_listing + """
      Puzzle 1: 10 pads, easy, seed 7
       .  1  o
       o  .  .
       o  o  o
       .  o  o
       .  o  o

      Puzzle 2: 16 pads, medium, seed 7
       .  .  o  o  .
       .  .  o  o  o
       .  o  .  o  o
       .  .  .  o  .
       .  .  1  .  o
       o  o  o  o  o

      Puzzle 3: 16 pads, medium, seed 8
       o  .  o  o  .  1
       o  .  o  .  .  .
       .  o  .  o  .  o
       o  o  .  .  .  o
       o  o  .  o  o  .

      """
  })
}

test "a file that doesn't fit below the example begins on page 2" with scenarios {
  with_tool(() => {
    water = " .".repeat(14)
    tall = "1{water} o\n" + ".{water} .\n".repeat(19) + ".{water} o\n"
    write_file("tall.txt", tall)
    result = run_book("--example tall.txt")
    expect result.stdout == example_listing + "Puzzle 1: 3 pads\n{tall}"
    expect book_reader.expect_book_of(result.stdout, saved_pages("b")) == [0, 1, 1]
  })
}

test "the example is medium seed 40, which only a book without it may have" with scenarios {
  with_tool(() => {
    grid = run_command("make --level medium --seed 40").stdout
    expect grid == notation.puzzle_text(example.solved().puzzle)
    expect run_book("--medium 1 --seed 40").stdout == "Puzzle 1: 16 pads, medium, seed 40\n{grid}"
    expect run_book("--example --medium 1 --seed 40", "c").stdout
      == example_listing + run_book("--medium 1 --seed 41", "d").stdout
  })
}

test "a level goes on past the example's seed" with scenarios {
  with_tool(() => {
    expect run_book("--example --medium 2 --seed 39").stdout == example_listing + """
      Puzzle 1: 16 pads, medium, seed 39
       .  o  o  .  .
       .  o  o  .  .
       .  o  .  o  .
       .  .  o  o  o
       o  o  o  .  .
       .  o  o  o  1

      Puzzle 2: 16 pads, medium, seed 41
       o  .  .  o  o  o
       o  o  o  o  o  o
       .  .  .  .  .  o
       o  o  .  o  .  .
       .  o  1  .  .  .

      """
  })
}

test "a file that repeats the example is refused, but only in a book that shows it" with scenarios {
  with_tool(() => {
    write_file(
      "same.txt",
      each(
        "o o o o o .\no . o . o o\n1 o o o . .\no o o . . .",
        " o  1  o  o\n o  o  .  o\n o  o  o  o\n .  .  .  .\n .  o  .  o\n .  .  o  o\n .  .  o  .\n",
        "o 1 o o\no 2 . o\n. . . .\no o o o\n. o . o\n. . o o\n. . o .",
      ),
    )
    expect_refused(
      "--example a.txt same.txt",
      1,
      "same.txt repeats the example, which would give its answer away",
    )
    _ = run_book("a.txt same.txt")
  })
}

test "a refused book doesn't print its example" with scenarios {
  with_tool(() => {
    expect_refused(
      "--example --seed 1",
      2,
      "a book needs puzzles. Give --easy, --medium, --hard, --expert or a file",
    )
    expect_refused("--example --easy 1 --seed 1 two.txt", 1, "two.txt: more than one order works")
    expect_refused("--example a.txt b.txt turned.txt", 1, "turned.txt repeats a.txt")
  })
}

test "without --example, a book has none" with scenarios {
  with_tool(() => {
    expect run_book("--medium 1 --seed 2").stdout == """
      Puzzle 1: 16 pads, medium, seed 2
       .  o  o  o  .
       o  o  o  .  .
       .  o  .  o  .
       .  .  .  o  o
       o  .  o  o  1
       .  .  .  o  o

      """
    first_page = saved_pages("b")[0]
    expect not first_page.contains("Example") and not first_page.contains("a jump")
  })
}

test "only book takes --example, and its help says so" with scenarios {
  with_tool(() => {
    result = run_command("{each("make --seed 1", "fit a.txt", "solve a.txt")} --example")
    expect result.exit_code == 2 and result.stdout == "" and result.stderr.contains("--example")
    expect run_command("book --help").stdout.contains("--example")
  })
}
