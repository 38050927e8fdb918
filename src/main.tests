// What the commands' tests share. They all run the real main on a simulated machine.
import server/scenarios { CommandResult, run_command }
import ./model
import ./samples
import ./verdict { Budget }

const own_files: [(Str, [u8])] = [
  ("square.txt", "1 2\no o\n"),
  ("mine.txt", ". 1 . o o\no o . o .\n. 5 . . o\n. o . o .\n"),
  ("a.txt", "1 o o\n. . o\n"),
  ("b.txt", "o o o\n. . 1\n"),             // a.txt's pads, with another start
  ("turned.txt", "o o\n. .\n. o\n. 1\n"),  // a.txt, turned and spread out
  ("two.txt", "1 o\no o\n"),               // This has two orders.
]

fn with_tool(scene: fn()) {
  scenarios.run(main, autostart: false, files: own_files, scene)
}

fn refusal(exit_code: u8, message: Str) -> CommandResult {
  CommandResult { exit_code, stderr: "frog: {message}\n" }
}

// Checks a printed puzzle against the model, and returns how many of its jumps are crossings.
fn expect_sound(printed: Str) -> Int {
  puzzle = notation.parse_puzzle(printed)
  [order] = model.all_orders(puzzle) else panic("the puzzle doesn't have exactly one order")
  expect model.is_tight(puzzle, order)
  model.crossings(puzzle.pond.cells, order)
}

test "the summary counts the doubtful numbers, and warns only if there are some" with scenarios {
  (jumps, warning) = each(
    (100, "1 number revealed, 1 fork, 0 jumps across sunken pads\n"),
    (
      1,
      "3 numbers revealed, 1 fork, 0 jumps across sunken pads\n3 of the numbers may not be needed. A higher --effort may tell.\n",
    ),
  )

  scenarios.run(
    () => {
      var budget = Budget(jumps)
      _ = present(clues.trim(samples.solved_text("1 2\n4 3"), edit budget), :easy, 7)
      0
    },
    autostart: false,
    () => {
      expect run_command("").stderr == "easy, seed 7: 4 pads, {warning}"
    },
  )
}
