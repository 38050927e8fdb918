// Runs a command, and reports its failure. This module and its parts do all input and output.
import cli
import io
import system
import ./builder { Plan }
import ./clues { Trimmed }
import ./collection { Collection, Entry, OutOfSeeds }
import ./contest
import ./drawing
import ./example
import ./fitter
import ./frame { Frame, Paper }
import ./layout { TooLarge }
import ./level { Level }
import ./notation
import ./obstacle { Request }
import ./pages { Pages }
import ./picture
import ./solving { Unsolved }
import ./verdict { Solved }
import ./wording

part options, files, make_command, fit_command, solve_command, book_command

// Each holds the message for the user.
type Failure = no_puzzle(Text) | bad_input(Text) | gave_up(Text)

// What the pictures show.
data Sheet { solved: Solved, caption: Text }

fn fresh_seed() -> u64 { u64(Random.below(1_000_000_000)) }

// A search that gave up can't tell whether there's a route, so more effort may be of no use.
fn advice(level: Level, what_to_change: Str) -> Text {
  easier = if level is :easy { "" } else { "an easier --level, " }
  "Try {easier}another {what_to_change} or a higher --effort"
}

// Only the puzzle goes to standard output, so that `solve` can read it back.
fn present(made: Trimmed, level: Level, seed: u64) -> Sheet {
  solved = made.solved
  io.write_stdout(notation.puzzle_text(solved.puzzle))
  facts = [
    wording.pad_count(solved),
    solved.puzzle.clues.size.with_noun("number revealed", "numbers revealed"),
    contest.forks(solved).with_noun("fork", "forks"),
    solved.crossings().with_noun("jump across sunken pads", "jumps across sunken pads"),
  ]

  io.print_error("{wording.recipe(level, seed)}: {facts.join(", ")}")
  if made.doubtful.size > 0 { io.print_error(doubt(made.doubtful.size)) }

  Sheet { solved, caption: wording.caption(solved, level, seed) }
}

fn doubt(count: Int) -> Text {
  "{count} of the numbers may not be needed. A higher --effort may tell."
}

fn run(options: Options) {
  sheet = match options.command {
    :make(wishes) => make(wishes, options.effort)
    :fit(file, wishes) => fit(read_input(file, options), wishes, options.effort)
    :solve(file) => solve(read_input(file, options), options.effort)
    :book(files, wishes) => return book(files, wishes, options)
  }

  save_pictures(sheet, options)
}

fn report(exit_code: u8, message: Str) -> u8 {
  io.report(exit_code, "frog: {system.unquoted_line(message)}")
}

fn main() -> u8 {
  options = cli.read<Options>("frog") catch e { return cli.report(e) }
  run(options) catch failure {
    return match failure {
      Failure(:no_puzzle(message)) => report(1, message)
      Failure(:bad_input(message)) => report(2, message)
      Failure(:gave_up(message)) => report(3, "gave up: {message}")
      io.Error(error) => io.report(2, "frog: {error}")
    }
  }

  0
}
