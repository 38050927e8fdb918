// The command line, and all input and output.
import cli
import io
import system
import ./builder { Plan }
import ./clues { Trimmed }
import ./collection { Collection, Entry, OutOfSeeds, Repeat, RepeatsExample }
import ./contest
import ./drawing
import ./example
import ./fitter
import ./frame { Frame, Paper }
import ./layout { TooLarge }
import ./level { Level }
import ./notation
import ./obstacle { Request }
import ./pages { Pages }
import ./picture
import ./pieces
import ./pond { Pad }
import ./puzzle { Puzzle }
import ./rules
import ./verdict { Budget, Solved }

part book_command

// Makes pencil puzzles in which a frog clears a pond of lily pads, and never turns back.
data Options {
  puzzle: cli.File?,  // save the puzzle as an SVG picture
  key: cli.File?,     // save the answer as an SVG picture
  effort: Count = 1,  // search N times as long
  command: Command,
}

Options is cli.Cli {
  puzzle as "-p --puzzle FILE", key as "-k --key FILE", effort as "--effort N", command as "COMMAND"
}

type Command =
  | make(Make)  // build a new puzzle, and print it
  | fit(drawing: cli.FileOrDash, Fit)  // fit a puzzle to a shape drawn in # and ., and print it
  | solve(puzzle: cli.FileOrDash)  // check that a puzzle has only one order, and print it
  | book(puzzles: List<cli.FileOrDash>, Book)  // make a book, with any PUZZLES of your own

data Make {
  level: Level = :medium,
  seed: u64?,      // the same seed gives the same puzzle
  pads: Count?,    // how many pads, in place of the level's 10, 16, 24 or 36
  width: Count?,   // use at most N columns
  height: Count?,  // use at most N rows
}

Make is cli.Cli { level as "-l --level", seed as "-s --seed" }

data Fit {
  level: Level = :medium,
  seed: u64?,  // the same seed gives the same puzzle
}

Fit is cli.Cli { level as "-l --level", seed as "-s --seed" }

data Book {
  out: cli.File,        // save the pages in this folder, which has to be empty or missing
  easy: u32 = 0,        // how many easy puzzles
  medium: u32 = 0,      // how many medium puzzles
  hard: u32 = 0,        // how many hard puzzles
  expert: u32 = 0,      // how many expert puzzles
  seed: u64?,           // the first seed to try at each level
  title: cli.AnyText?,  // what to put at the top of each page
  paper: Paper = :a4,
  per_page: PerPage = 4,  // how many puzzles to put on a page
  example: Bool,          // show a solved puzzle on page 1, below the rules
}

Book is cli.Cli {
  out as "--out FOLDER", seed as "-s --seed", paper as "--paper"
}

type PerPage = u8 where it is 1 | 2 | 4 | 6, "has to be 1, 2, 4 or 6"

type Count = u32 where it >= 1, "has to be at least 1"

// Each holds the message for the user.
type Failure = no_puzzle(Text) | bad_input(Text) | gave_up(Text)

// What the pictures show.
data Sheet { solved: Solved, caption: Text }

// This takes a few seconds.
const jumps_to_solve = 50_000_000

fn refuse_to_overwrite(input: io.Stat?, output: cli.File?, option: Str) {
  if input is some(original)
      and output is some(file)
      and io.stat(file.path()) is some(existing)
      and existing.is_same_file(original) {
    fail Failure.bad_input("{option} would overwrite the input")
  }
}

// Refuses a file that a picture would be saved over, even if it comes as standard input.
fn read_input(file: cli.FileOrDash, options: Options) -> Text {
  redirected = if file.path() is none { io.open_stdin() } else { none }
  stat = if file.path() is some(path) {
    io.stat(path)
  } else {
    redirected.map(opened => opened.stat())
  }

  refuse_to_overwrite(stat, options.puzzle, "--puzzle")
  refuse_to_overwrite(stat, options.key, "--key")

  bytes = if redirected is some(opened) {
    opened.read_all()
  } else {
    io.reader_or_stdin(file.path()).read_all()
  }

  text = bytes.utf8() else fail Failure.bad_input("{file.text()} isn't UTF-8 text")
  text.trim_prefix("\u{feff}")
}

fn fresh_seed() -> u64 { u64(Random.below(1_000_000_000)) }

// A search that gave up can't tell whether there's a route, so more effort may be of no use.
fn advice(level: Level, what_to_change: Str) -> Text {
  easier = if level is :easy { "" } else { "an easier --level, " }
  "Try {easier}another {what_to_change} or a higher --effort"
}

spec fn is_as_asked(solved: Solved, options: Make) -> Bool {
  cells = solved.puzzle.pond.cells
  contest.suits(solved, options.level)
    and cells.size == (if options.pads is some(pads) { Int(pads) } else { options.level.pads })
    and (if options.width is some(width) {
      every cell in cells { 0 <= cell.x < width }
    })
    and (if options.height is some(height) {
      every cell in cells { 0 <= cell.y < height }
    })
}

fn make(options: Make, effort: Int) -> Sheet {
  claim if succeeds { is_as_asked(result.solved, options) }

  // When it says that no such puzzle exists, that's true.
  claim if fails Failure(:no_puzzle(_)) {
    every solved: Solved { not is_as_asked(solved, options) }
  }

  // It doesn't advise more effort where there are too few pads or lines for a crossing.
  claim if fails Failure(:gave_up(_)) and options.level is not :easy {
    (if options.pads is some(pads) { pads >= 5 }) and options.width != 1 and options.height != 1
  }

  pads: Int = options.pads else options.level.pads
  (width, height) = builder.pond_size(pads, options.width, options.height)
  room = "a pond of {width} by {height}"
  if pads.ceil_div(width) > height { fail Failure.bad_input("{pads} pads don't fit in {room}") }

  request = Request { level: options.level, pads, width: options.width, height: options.height }
  if obstacle.find(request) is some(found) {
    reason = match found {
      :too_few_pads => "it takes {obstacle.fewest_pads_to_cross} pads for the frog to cross a sunken one. Try --level easy"
      :single_line =>
        "in a single row or column, the frog can't cross a sunken pad. Try --level easy"
      :full_pond => "{pads} pads fill {room}, and no route there crosses sunken pads often enough. Try an easier --level"
    }

    fail Failure.no_puzzle("no such {options.level.name} puzzle exists: {reason}")
  }

  seed = options.seed else fresh_seed()
  made = builder.make(Plan { level: options.level, pads, width, height }, seed, effort)
    else fail Failure.gave_up(
      "found no {options.level.name} route of {pads.with_noun("pad", "pads")} in {room}. {advice(options.level, "size")}"
    )

  present(made, "{options.level.name}, seed {seed}")
}

fn fit(text: Str, options: Fit, effort: Int) -> Sheet {
  claim if succeeds {
    contest.suits(result.solved, options.level)
      and fitter.has_shape(result.solved, drawing.parse_shape(text))
  }

  shape = drawing.parse_shape(text) catch drawing.Mistake(mistake) {
    fail Failure.bad_input(mistake.message())
  }

  level = options.level
  seed = options.seed else fresh_seed()
  match fitter.fit(shape, level, seed, effort) {
    :fitted(made) => present(made, "{level.name}, seed {seed}")
    :in_pieces => fail Failure.no_puzzle("the drawing is in pieces that share no row or column")
    :no_route if shape.start is not none =>
      fail Failure.no_puzzle("no route from S visits every pad")
    :no_route => fail Failure.no_puzzle("no route visits every pad of this drawing")
    :too_few_crossings => fail Failure.no_puzzle(
      "no route of this drawing crosses sunken pads often enough to be {level.name}. Try an easier --level"
    )
    :gave_up => fail Failure.gave_up(
      "found no {level.name} route for this drawing. {advice(level, "drawing")}"
    )
  }
}

// Only the puzzle goes to standard output, so that `solve` can read it back.
fn present(made: Trimmed, caption: Str) -> Sheet {
  solved = made.solved
  io.write_stdout(notation.puzzle_text(solved.puzzle))
  facts = [
    solved.order.size.with_noun("pad", "pads"),
    solved.puzzle.clues.size.with_noun("number revealed", "numbers revealed"),
    contest.forks(solved).with_noun("fork", "forks"),
    solved.crossings().with_noun("jump across sunken pads", "jumps across sunken pads"),
  ]

  io.print_error("{caption}: {facts.join(", ")}")
  if made.doubtful.size > 0 { io.print_error(doubt(made.doubtful.size)) }

  Sheet { solved, caption: "{solved.order.size.with_noun("pad", "pads")}, {caption}" }
}

fn doubt(count: Int) -> Text {
  "{count} of the numbers may not be needed. A higher --effort may tell."
}

fn parse(text: Str) -> Puzzle {
  notation.parse_puzzle(text) catch notation.Mistake(mistake) {
    fail Failure.bad_input(mistake.message())
  }
}

const no_order = "no order works"
const too_many_orders = "there are too many orders to search. Try a higher --effort"

// Whether it only says that no order works if that's true, and doesn't give up on a pond in pieces.
spec fn Failure.is_fair_to(self, puzzle: Puzzle) -> Bool {
  match self {
    :no_puzzle(message) => message != no_order
      or every order: List<Pad> { not rules.solves(puzzle, order) }
    :gave_up(_) => not pieces.is_split(puzzle.pond.cells)
    :bad_input(_) => true
  }
}

fn solve(text: Str, effort: Int) -> Sheet {
  // Rows that are uneven or run together get no answer, either printed or drawn.
  claim before io.write_stdout(_) {
    notation.are_even(text.lines()) and notation.has_rows_apart(text)
  }

  claim if succeeds {
    notation.are_even(text.lines()) and notation.has_rows_apart(text)
  }

  claim if fails Failure(failure) and failure is not :bad_input(_) {
    failure.is_fair_to(parse(text))
  }

  puzzle = parse(text)
  var budget = Budget(effort * jumps_to_solve)
  match verdict.judge_any_pond(puzzle, edit budget) {
    :one(solved) => {
      io.write_stdout(notation.order_text(puzzle.pond, solved.order))
      Sheet { solved, caption: solved.order.size.with_noun("pad", "pads") }
    }
    :several(first, second) => {
      grids = [first, second].map(order => notation.order_text(puzzle.pond, order))
      io.write_stdout(grids.join("\n"))
      fail Failure.no_puzzle("more than one order works, and these are two of them")
    }
    :impossible => fail Failure.no_puzzle(no_order)
    :undecided => fail Failure.gave_up(too_many_orders)
  }
}

fn save(path: Path, svg: Str) { io.save_or_print(path, add => add(svg)) }

fn run(options: Options) {
  sheet = match options.command {
    :make(wishes) => make(wishes, options.effort)
    :fit(file, wishes) => fit(read_input(file, options), wishes, options.effort)
    :solve(file) => solve(read_input(file, options), options.effort)
    :book(files, wishes) => return book(files, wishes, options)
  }

  if options.puzzle is some(file) {
    save(file.path(), picture.puzzle_svg(sheet.solved.puzzle, sheet.caption))
  }

  key = options.key else return

  // Two names can only be compared once their file exists.
  if options.puzzle is some(file) and io.is_same_file(file.path(), key.path()) {
    fail Failure.bad_input("--key would overwrite the puzzle")
  }

  save(key.path(), picture.key_svg(sheet.solved, sheet.caption))
}

fn report(exit_code: u8, message: Str) -> u8 {
  io.report(exit_code, "frog: {system.unquoted_line(message)}")
}

fn main() -> u8 {
  options = cli.read<Options>("frog") catch e { return cli.report(e) }
  run(options) catch failure {
    return match failure {
      Failure(:no_puzzle(message)) => report(1, message)
      Failure(:bad_input(message)) => report(2, message)
      Failure(:gave_up(message)) => report(3, "gave up: {message}")
      io.Error(error) => io.report(2, "frog: {error}")
    }
  }

  0
}
