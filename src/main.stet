// The command line, and all input and output.
import cli
import io
import system
import ./builder { Plan }
import ./clues { Trimmed }
import ./collection { Collection, Entry, OutOfSeeds, Repeat, RepeatsExample }
import ./contest
import ./drawing
import ./example
import ./fitter
import ./frame { Frame, Paper }
import ./layout { TooLarge }
import ./level { Level }
import ./notation
import ./obstacle { Request }
import ./pages { Pages }
import ./picture
import ./pieces
import ./pond { Pad }
import ./puzzle { Puzzle }
import ./rules
import ./verdict { Budget, Solved }

part make_command, fit_command, solve_command, book_command

// Makes pencil puzzles in which a frog clears a pond of lily pads, and never turns back.
data Options {
  puzzle: cli.File?,  // save the puzzle as an SVG picture
  key: cli.File?,     // save the answer as an SVG picture
  effort: Count = 1,  // search N times as long
  command: Command,
}

Options is cli.Cli {
  puzzle as "-p --puzzle FILE", key as "-k --key FILE", effort as "--effort N", command as "COMMAND"
}

type Command =
  | make(Make)  // build a new puzzle, and print it
  | fit(drawing: cli.FileOrDash, Fit)  // fit a puzzle to a shape drawn in # and ., and print it
  | solve(puzzle: cli.FileOrDash)  // check that a puzzle has only one order, and print it
  | book(puzzles: List<cli.FileOrDash>, Book)  // make a book, with any PUZZLES of your own

data Make {
  level: Level = :medium,
  seed: u64?,      // the same seed gives the same puzzle
  pads: Count?,    // how many pads, in place of the level's 10, 16, 24 or 36
  width: Count?,   // use at most N columns
  height: Count?,  // use at most N rows
}

Make is cli.Cli { level as "-l --level", seed as "-s --seed" }

data Fit {
  level: Level = :medium,
  seed: u64?,  // the same seed gives the same puzzle
}

Fit is cli.Cli { level as "-l --level", seed as "-s --seed" }

data Book {
  out: cli.File,        // save the pages in this folder, which has to be empty or missing
  easy: u32 = 0,        // how many easy puzzles
  medium: u32 = 0,      // how many medium puzzles
  hard: u32 = 0,        // how many hard puzzles
  expert: u32 = 0,      // how many expert puzzles
  seed: u64?,           // the first seed to try at each level
  title: cli.AnyText?,  // what to put at the top of each page
  paper: Paper = :a4,
  per_page: PerPage = 4,  // how many puzzles to put on a page
  example: Bool,          // show a solved puzzle on page 1, below the rules
}

Book is cli.Cli {
  out as "--out FOLDER", seed as "-s --seed", paper as "--paper"
}

type PerPage = u8 where it is 1 | 2 | 4 | 6, "has to be 1, 2, 4 or 6"

type Count = u32 where it >= 1, "has to be at least 1"

// Each holds the message for the user.
type Failure = no_puzzle(Text) | bad_input(Text) | gave_up(Text)

// What the pictures show.
data Sheet { solved: Solved, caption: Text }

fn refuse_to_overwrite(input: io.Stat?, output: cli.File?, option: Str) {
  if input is some(original)
      and output is some(file)
      and io.stat(file.path()) is some(existing)
      and existing.is_same_file(original) {
    fail Failure.bad_input("{option} would overwrite the input")
  }
}

// Refuses a file that a picture would be saved over, even if it comes as standard input.
fn read_input(file: cli.FileOrDash, options: Options) -> Text {
  redirected = if file.path() is none { io.open_stdin() } else { none }
  stat = if file.path() is some(path) {
    io.stat(path)
  } else {
    redirected.map(opened => opened.stat())
  }

  refuse_to_overwrite(stat, options.puzzle, "--puzzle")
  refuse_to_overwrite(stat, options.key, "--key")

  bytes = if redirected is some(opened) {
    opened.read_all()
  } else {
    io.reader_or_stdin(file.path()).read_all()
  }

  text = bytes.utf8() else fail Failure.bad_input("{file.text()} isn't UTF-8 text")
  text.trim_prefix("\u{feff}")
}

fn fresh_seed() -> u64 { u64(Random.below(1_000_000_000)) }

// A search that gave up can't tell whether there's a route, so more effort may be of no use.
fn advice(level: Level, what_to_change: Str) -> Text {
  easier = if level is :easy { "" } else { "an easier --level, " }
  "Try {easier}another {what_to_change} or a higher --effort"
}

// Only the puzzle goes to standard output, so that `solve` can read it back.
fn present(made: Trimmed, caption: Str) -> Sheet {
  solved = made.solved
  io.write_stdout(notation.puzzle_text(solved.puzzle))
  facts = [
    solved.order.size.with_noun("pad", "pads"),
    solved.puzzle.clues.size.with_noun("number revealed", "numbers revealed"),
    contest.forks(solved).with_noun("fork", "forks"),
    solved.crossings().with_noun("jump across sunken pads", "jumps across sunken pads"),
  ]

  io.print_error("{caption}: {facts.join(", ")}")
  if made.doubtful.size > 0 { io.print_error(doubt(made.doubtful.size)) }

  Sheet { solved, caption: "{solved.order.size.with_noun("pad", "pads")}, {caption}" }
}

fn doubt(count: Int) -> Text {
  "{count} of the numbers may not be needed. A higher --effort may tell."
}

fn save(path: Path, svg: Str) { io.save_or_print(path, add => add(svg)) }

fn run(options: Options) {
  sheet = match options.command {
    :make(wishes) => make(wishes, options.effort)
    :fit(file, wishes) => fit(read_input(file, options), wishes, options.effort)
    :solve(file) => solve(read_input(file, options), options.effort)
    :book(files, wishes) => return book(files, wishes, options)
  }

  if options.puzzle is some(file) {
    save(file.path(), picture.puzzle_svg(sheet.solved.puzzle, sheet.caption))
  }

  key = options.key else return

  // Two names can only be compared once their file exists.
  if options.puzzle is some(file) and io.is_same_file(file.path(), key.path()) {
    fail Failure.bad_input("--key would overwrite the puzzle")
  }

  save(key.path(), picture.key_svg(sheet.solved, sheet.caption))
}

fn report(exit_code: u8, message: Str) -> u8 {
  io.report(exit_code, "frog: {system.unquoted_line(message)}")
}

fn main() -> u8 {
  options = cli.read<Options>("frog") catch e { return cli.report(e) }
  run(options) catch failure {
    return match failure {
      Failure(:no_puzzle(message)) => report(1, message)
      Failure(:bad_input(message)) => report(2, message)
      Failure(:gave_up(message)) => report(3, "gave up: {message}")
      io.Error(error) => io.report(2, "frog: {error}")
    }
  }

  0
}
