import server/scenarios { CommandResult, read_file, run_command }
import ./model
import ./pond { Pond }
import ./puzzle { Puzzle }
import ./reader
import ./samples

test "make prints a sound puzzle, with the level's pads and crossings" with scenarios {
  (level, pads, crossings) = each(("easy", 10, 0), ("medium", 16, 3), ("hard", 24, 5))
  with_tool(() => {
    result = run_command("make --level {level} --seed 7")
    expect result.exit_code == 0 and result.stderr.starts_with("{level}, seed 7: {pads} pads, ")
    expect result.stdout.words().filter(word => word != ".").size == pads
    expect expect_sound(result.stdout) >= crossings
  })
}

test "README.md's first puzzle and its answer come out as they're shown" with scenarios {
  puzzle = """
     .  .  o  o  .
     .  .  o  o  o
     .  o  .  o  o
     .  .  .  o  .
     .  .  1  .  o
     o  o  o  o  o

    """

  with_tool(() => {
    expect run_command("make --seed 7 --puzzle puzzle.svg --key key.svg") == CommandResult {
      stdout: puzzle,
      stderr: "medium, seed 7: 16 pads, 0 numbers revealed, 8 forks, 4 jumps across sunken pads\n",
    }

    expect run_command("solve -", input: puzzle).stdout == """
       .  . 12 11  .
       .  . 13 10 14
       .  5  .  4  3
       .  .  .  9  .
       .  .  1  .  2
      16  6  7  8 15

      """
  })
}

test "a crowded pond reveals only the numbers that it needs" with scenarios {
  with_tool(() => {
    result = run_command("make --pads 12 --width 4 --height 3 --seed 1")
    expect result.stdout.lines().size == 3 and not result.stdout.contains(".")
    expect expect_sound(result.stdout) >= 2
  })
}

test "make finds a puzzle within the sides that are given" with scenarios {
  (options, pads, columns, rows) = each(
    ("--pads 1", 1, 1, 1),
    ("--pads 7 --width 1", 7, 1, 7),
    ("--pads 7 --width 2", 7, 2, 7),
    ("--pads 7 --height 2", 7, 7, 2),
    ("--pads 9 --width 5 --height 2", 9, 5, 2),
    ("--pads 3 --width 4294967295 --height 4294967295", 3, 3, 3),
  )

  with_tool(() => {
    result = run_command("make -l easy -s 1 {options}")
    view = reader.view_of_text(result.stdout)
    expect view.size == pads and view.all((cell, _) => cell.x < columns and cell.y < rows)
    _ = expect_sound(result.stdout)
  })
}

test "a generous limit on one side doesn't stop make" with scenarios {
  with_tool(() => {
    result = run_command("make --pads 8 -s 1 {each("--width", "--height")} 80")
    expect result.exit_code == 0
    expect expect_sound(result.stdout) >= 2
  })
}

test "make finds a puzzle in a pond where only some shapes have one" with scenarios {
  with_tool(() => {
    result = run_command("make --pads 8 --width 3 --height 3 -s 2")
    expect result.exit_code == 0
    expect expect_sound(result.stdout) >= 2
  })
}

test "the seed that make reports gives the same puzzle again" with scenarios {
  with_tool(() => {
    first = run_command("make -l easy")
    seed = first.stderr.trim_prefix("easy, seed ").cut(':').0
    expect run_command("make -l easy -s {seed}") == first
    expect run_command("make -l easy -s 1").stdout != run_command("make -l easy -s 2").stdout
  })
}

test "make refuses what it can't build" with scenarios {
  with_tool(() => {
    expect run_command("make --width 3 --height 5")
      == refusal(2, "16 pads don't fit in a pond of 3 by 5")
    expect run_command("make --pads 0").exit_code == 2

    // No shape has such a route, but there's room to spare, so make can't tell.
    expect run_command("make --pads 6 --width 3 --height 3 -l expert") == refusal(
      3,
      "gave up: found no expert route of 6 pads in a pond of 3 by 3. Try an easier --level, another size or a higher --effort",
    )
  })
}

test "make says why no such puzzle exists, and saves no picture" with scenarios {
  few = "it takes 5 pads for the frog to cross a sunken one. Try --level easy"
  line = "in a single row or column, the frog can't cross a sunken pad. Try --level easy"
  full = "and no route there crosses sunken pads often enough. Try an easier --level"
  (options, level, reason) = each(
    ("--pads 4 -l hard", "hard", few),
    ("--pads 4 --width 2 --height 2", "medium", few),
    ("--height 1", "medium", line),
    ("--pads 7 --width 1 --height 7 -l expert", "expert", line),
    ("--pads 9 --width 3 --height 3", "medium", "9 pads fill a pond of 3 by 3, {full}"),
    ("--pads 6 --width 3 --height 2 -l expert", "expert", "6 pads fill a pond of 3 by 2, {full}"),
  )

  with_tool(() => {
    // The answer comes before any route is built, so even the highest effort doesn't delay it.
    expect run_command("make {options} -s 1 --effort 4294967295 -p p.svg -k k.svg")
      == refusal(1, "no such {level} puzzle exists: {reason}")
    expect read_file("p.svg") is none and read_file("k.svg") is none
  })
}

test "make never gives up on a small full pond, and refuses it only if it has no puzzle"
    with scenarios {
  (level, width, height) = (each(Level.all), each(1..=4), each(1..=3))
  cells = samples.full_rectangle(width, height)
  has_one = any start in 0..cells.size {
    model.all_orders(Puzzle { pond: Pond(cells), start })
      .any(order => model.is_hard_enough(level, cells, order))
  }

  with_tool(() => {
    result =
      run_command("make -l {level.name} --pads {cells.size} --width {width} --height {height} -s 1")
    expect result.exit_code == (if has_one { 0 } else { 1 })
  })
}

test "five pads are enough for any level, if they fit" with scenarios {
  with_tool(() => {
    expect run_command("make --pads 5 -l expert -s 1").stdout == "o o .\no 1 o\n"
    expect run_command("make --pads 4 --width 1 --height 3 -l hard -s 1")
      == refusal(2, "4 pads don't fit in a pond of 1 by 3")
  })
}
