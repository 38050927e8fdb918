import ./notation
import ./samples
import ./verdict { Budget }

fn entry(text: Str) -> Trimmed {
  var budget = Budget(1000)
  clues.trim(samples.solved_text(text), edit budget)
}

fn winner(level: Level, texts: [Str]) -> Text? {
  var contest = Contest(level)
  for text in texts { contest.enter(entry(text)) }
  contest.best.map(best => notation.puzzle_text(best.solved.puzzle))
}

const straight = "1 o o\n"
const square = "1 2\no o\n"
const crossed = ". o o\n1 o o\n. o .\n"

test "a harder level refuses a puzzle with no crossing" {
  expect winner(each(:medium, :hard, :expert), [straight, square, "1"]) is none
  expect winner(:medium, [straight, crossed]) == crossed
}

test "fewer numbers win, and then an easy level prefers fewer crossings" {
  expect winner(:easy, [square, crossed]) == crossed
  expect winner(:easy, [crossed, straight, square]) == straight
}

test "a fork is a pad with two jumps, not counting the way back" {
  expect forks(entry(straight).solved) == 0
  expect forks(entry(square).solved) == 1
  expect forks(entry(crossed).solved) == 1
}
