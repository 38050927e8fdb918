// Keeps the best of the puzzles that have been tried for a level.
import ./clues { Trimmed }
import ./level { Level, has_its_share }
import ./pond { Heading }
import ./verdict { Solved }

pub type Contest { pub readonly level: Level, pub readonly best: Trimmed? = none }
  claim if @best is some(best) { suits(best.solved, @level) }

pub spec fn suits(solved: Solved, level: Level) -> Bool {
  has_its_share(solved.puzzle.pond.cells, solved.order, level)
}

pub fn Contest.new(level: Level) -> Contest { Contest { level } }

// A puzzle with too few crossings for the level can't win, even if it's the only one.
pub fn Contest.enter(edit self, take entry: Trimmed) {
  if not @level.accepts(entry.solved.puzzle.pond, entry.solved.order) { return }
  if @best is some(best) and rank(best, @level) <= rank(entry, @level) { return }
  @best = entry
}

// Lower is better. Few numbers matter most. Then an easy puzzle should have few crossings, and any
// puzzle should give the reader choices to make.
fn rank(entry: Trimmed, level: Level) -> (Int, Int, Int, Int) {
  unwanted_crossings = if level.wants_crossings() { 0 } else { entry.solved.crossings() }
  (entry.solved.puzzle.clues.size, entry.doubtful.size, unwanted_crossings, -forks(entry.solved))
}

// Counts the pads on the route from which the frog could make more than one jump.
pub fn forks(solved: Solved) -> Int {
  pond = solved.puzzle.pond
  var afloat = List.filled(pond.pad_count(), true), count = 0
  for step, pad in solved.order {
    back = if step > 0 {
      pond.cells[pad].heading_to(pond.cells[solved.order[step - 1]])
    } else {
      none
    }

    jumps = Heading.all.count(way => way != back and pond.landing(afloat, pad, way) is not none)
    if jumps > 1 { count += 1 }
    afloat[pad] = false
  }

  count
}
