// The words that sheets and books have in common.
import ./level { Level }
import ./verdict { Solved }

pub const program_name = "The Frog Never Turns Back"

pub const instructions: List<Text> = [
  "Number the pads in the order that the frog visits them, each exactly once.",
  "It jumps along a row or column to the next pad that's still afloat.",
  "A pad sinks behind it, so later jumps can cross the gap.",
  "It may go straight on or turn, but it never turns back.",
]

pub fn arrow_meaning(is_crossing: Bool) -> Str {
  if is_crossing { "a jump across pads that have sunk" } else { "a jump" }
}

pub fn pad_count(solved: Solved) -> Text { solved.order.size.with_noun("pad", "pads") }

// Says how to get a puzzle again, as in "medium, seed 7".
pub fn recipe(level: Level, seed: u64) -> Text { "{level.name}, seed {seed}" }

// Describes a puzzle that the program made, as in "16 pads, medium, seed 7".
pub fn caption(solved: Solved, level: Level, seed: u64) -> Text {
  "{pad_count(solved)}, {recipe(level, seed)}"
}
