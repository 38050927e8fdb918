// These tests run the real main on a simulated machine.
import server/scenarios { CommandResult, run_command, write_file }

const own_files: List<(Text, Text)> = [
  ("mine.txt", ". 1 . o o\no o . o .\n. 5 . . o\n. o . o .\n"),
  ("a.txt", "1 o o\n. . o\n"),
  ("b.txt", "o o o\n. . 1\n"),
  ("turned.txt", "o o\n. .\n. o\n. 1\n"),
  ("two.txt", "1 o\no o\n"),
]

fn with_files(scene: fn()) {
  scenarios.run(main, autostart: false, () => {
    for (name, text) in own_files { write_file(name, text) }
    scene()
  })
}

fn run_book(arguments: Str) -> CommandResult { run_command("book {arguments}") }

fn expect_refused(arguments: Str, exit_code: u8, message: Str) {
  expect run_book(arguments) == CommandResult { exit_code, stderr: "frog: {message}\n" }
}

test "a book lists its puzzles by level, under their headings" with scenarios {
  with_files(() => {
    result = run_book("--medium 1 --easy 2 --seed 1")
    expect result.exit_code == 0 and result.stderr == "seed 1: 3 puzzles\n"
    expect result.stdout == """
      Puzzle 1: 10 pads, easy, seed 1
       .  o  o  o
       .  .  o  o
       .  .  o  o
       1  .  o  o

      Puzzle 2: 10 pads, easy, seed 2
       o  o  o  .
       o  o  .  .
       o  o  o  1
       o  .  .  .

      Puzzle 3: 16 pads, medium, seed 1
       o  1  .  .  .  o
       o  o  .  .  .  o
       .  .  .  .  o  o
       o  o  .  o  .  .
       o  o  o  .  o  o

      """
  })
}

test "each is the puzzle that make prints for its seed and effort" with scenarios {
  (arguments, seeds, effort) =
    each(("--easy 3 --seed 245", "245 247 248", 1), ("--easy 1 -s 11", "11", 2))
  with_files(() => {
    var expected = List<Text>()
    for seed in seeds.words() {
      grid = run_command("make -l easy -s {seed} --effort {effort}").stdout
      expected.push("Puzzle {expected.size + 1}: 10 pads, easy, seed {seed}\n{grid}")
    }

    expect run_book("{arguments} --effort {effort}").stdout == expected.join("\n")

    // Seed 11 is one of the few whose puzzle depends on the effort.
    expect effort == 1 or run_book(arguments).stdout != expected[0]
  })
}

test "my files come last, as I wrote them, and no new puzzle repeats them" with scenarios {
  with_files(() => {
    expect run_book("--easy 1 --seed 4 mine.txt").stdout
      == "Puzzle 1: 10 pads, easy, seed 5\n .  o  o  .\n o  o  o  1\n .  o  .  o\n .  o  o  .\n\nPuzzle 2: 10 pads\n .  1  .  o  o\n o  o  .  o  .\n .  5  .  .  o\n .  o  .  o  .\n"
  })
}

test "the same pads with another start are another puzzle" with scenarios {
  with_files(() => {
    expect run_book("a.txt b.txt").stdout
      == "Puzzle 1: 4 pads\n1 o o\n. . o\n\nPuzzle 2: 4 pads\no o o\n. . 1\n"
  })
}

test "two files that repeat each other are both named" with scenarios {
  with_files(() => {
    expect_refused("mine.txt a.txt b.txt turned.txt", 1, "turned.txt repeats a.txt")
    expect_refused("a.txt a.txt", 1, "a.txt repeats a.txt")
  })
}

test "a file fails as it does in solve, and is named" with scenarios {
  with_files(() => {
    expect_refused("--easy 1 --seed 1 two.txt", 1, "two.txt: more than one order works")
    expect_refused("a.txt x", 2, "\"x\": no such file or folder")
    write_file("latin1.txt", [u8('1'), ' ', 0xf6])
    expect_refused("latin1.txt", 2, "latin1.txt isn't UTF-8 text")
    for text in ["o 1 o", "1 1", "", "1 o\no"] {
      write_file("bad.txt", text)
      solved = run_command("solve bad.txt")
      message = solved.stderr.trim_prefix("frog: ").trim_end()
      expect_refused("a.txt bad.txt", u8(solved.exit_code), "bad.txt: {message}")
    }
  })
}

test "a book needs puzzles, and takes no --puzzle or --key" with scenarios {
  with_files(() => {
    expect_refused(
      each("", "--easy 0"),
      2,
      "a book needs puzzles. Give --easy, --medium, --hard, --expert or a file",
    )
    expect_refused(
      "a.txt {each("--puzzle", "--key")} p.svg",
      2,
      "book saves its own pages, and takes no --puzzle or --key",
    )
  })
}

test "a puzzle that may not need all its numbers is pointed out" with scenarios {
  scenarios.run(
    () => {
      solved = solve_quietly("1 2\n4 3", 1)
      print_puzzles([0, 3].map(doubtful => Entry { solved, source: :made(:easy, 1, doubtful) }))
      0
    },
    autostart: false,
    () => {
      expect run_command("").stderr
        == "Puzzle 2: 3 of the numbers may not be needed. A higher --effort may tell.\n"
    },
  )
}
