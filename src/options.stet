// The command line. The comments on its types, cases and fields are the text of --help.
part of main

// Makes pencil puzzles in which a frog clears a pond of lily pads, and never turns back.
data Options {
  puzzle: cli.File?,  // save the puzzle as an SVG picture
  key: cli.File?,     // save the answer as an SVG picture
  effort: Count = 1,  // search N times as long
  command: Command,
}

Options is cli.Cli {
  puzzle as "-p --puzzle FILE", key as "-k --key FILE", effort as "--effort N", command as "COMMAND"
}

type Command =
  | make(Make)  // build a new puzzle, and print it
  | fit(drawing: cli.FileOrDash, Fit)  // fit a puzzle to a shape drawn in # and ., and print it
  | solve(puzzle: cli.FileOrDash)  // check that a puzzle has only one order, and print it
  | book(puzzles: List<cli.FileOrDash>, Book)  // make a book, with any PUZZLES of your own

data Make {
  level: Level = :medium,
  seed: u64?,      // the same seed gives the same puzzle
  pads: Count?,    // how many pads, in place of the level's 10, 16, 24 or 36
  width: Count?,   // use at most N columns
  height: Count?,  // use at most N rows
}

Make is cli.Cli { level as "-l --level", seed as "-s --seed" }

data Fit {
  level: Level = :medium,
  seed: u64?,  // the same seed gives the same puzzle
}

Fit is cli.Cli { level as "-l --level", seed as "-s --seed" }

data Book {
  out: cli.File,        // save the pages in this folder, which has to be empty or missing
  easy: u32 = 0,        // how many easy puzzles
  medium: u32 = 0,      // how many medium puzzles
  hard: u32 = 0,        // how many hard puzzles
  expert: u32 = 0,      // how many expert puzzles
  seed: u64?,           // the first seed to try at each level
  title: cli.AnyText?,  // what to put at the top of each page
  paper: Paper = :a4,
  per_page: PerPage = 4,  // how many puzzles to put on a page
  example: Bool,          // show a solved puzzle on page 1, below the rules
}

Book is cli.Cli {
  out as "--out FOLDER", seed as "-s --seed", paper as "--paper"
}

type PerPage = u8 where it is 1 | 2 | 4 | 6, "has to be 1, 2, 4 or 6"

type Count = u32 where it >= 1, "has to be at least 1"
