// The command line, and all input and output.
import cli
import io
import system
import ./notation
import ./verdict { Budget }

// Makes pencil puzzles in which a frog clears a pond of lily pads, and never turns back.
data Options {
  effort: Effort = 1,  // search N times as long
  command: Command,
}

Options is cli.Cli { effort as "--effort N", command as "COMMAND" }

type Command =
  | solve(puzzle: cli.FileOrDash)  // check that a puzzle has only one order, and print it

type Effort = u32 where it >= 1

// Each holds the message for the user.
type Failure = no_puzzle(Text) | bad_input(Text) | gave_up(Text)

// This takes a few seconds.
const jumps_to_solve = 50_000_000

fn read_text(file: cli.FileOrDash) -> Text {
  bytes = io.reader_or_stdin(file.path()).read_all()
  text = bytes.utf8() else fail Failure.bad_input("{file.text()} isn't UTF-8 text")
  text.trim_prefix("\u{feff}")
}

fn solve(file: cli.FileOrDash, effort: Int) {
  puzzle = notation.parse_puzzle(read_text(file)) catch notation.Mistake(mistake) {
    fail Failure.bad_input(mistake.message())
  }

  var budget = Budget(effort * jumps_to_solve)
  match verdict.judge(puzzle, edit budget) {
    :one(solved) => io.write_stdout(notation.order_text(puzzle.pond, solved.order))
    :several(first, second) => {
      grids = [first, second].map(order => notation.order_text(puzzle.pond, order))
      io.write_stdout(grids.join("\n"))
      fail Failure.no_puzzle("more than one order works, and these are two of them")
    }
    :impossible => fail Failure.no_puzzle("no order works")
    :undecided => fail Failure.gave_up("there are too many orders to try")
  }
}

fn run(options: Options) {
  match options.command {
    :solve(file) => solve(file, options.effort)
  }
}

fn report(exit_code: u8, message: Str) -> u8 {
  io.report(exit_code, "frog: {system.unquoted_line(message)}")
}

fn main() -> u8 {
  options = cli.read<Options>("frog") catch e { return cli.report(e) }
  run(options) catch failure {
    return match failure {
      Failure(:no_puzzle(message)) => report(1, message)
      Failure(:bad_input(message)) => report(2, message)
      Failure(:gave_up(message)) => report(3, "gave up: {message}. A higher --effort may help")
      io.Error(error) => io.report(2, "frog: {error}")
    }
  }

  0
}
