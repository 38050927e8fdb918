// What the reader is given.
import ./pond { Pad, Pond }
import ./rules { solves }

// A revealed number. Steps count from 0, so the reader sees step + 1.
pub data Clue { step: Size, pad: Pad }

pub data Puzzle { pond: Pond, start: Pad, clues: List<Clue> = [] }
  where start < pond.cells.size,
    every clue in clues { clue.step < pond.cells.size and clue.pad < pond.cells.size }

// Returns the number that the reader sees on each pad, if any.
pub fn Puzzle.numbers(self) -> List<Int?> {
  claim result.size == @pond.cells.size

  // Nothing is shown but the start and the clues.
  claim every pad in 0..result.size {
    if result[pad] is some(number) {
      (pad == @start and number == 1)
        or any clue in @clues { clue.pad == pad and clue.step + 1 == number }
    }
  }

  // All of those are shown, unless they contradict each other, and then no order works.
  claim every order: List<Pad> {
    if solves(self, order) {
      result[@start] == 1 and every clue in @clues { result[clue.pad] == clue.step + 1 }
    }
  }

  var numbers = List<Int?>.filled(@pond.pad_count(), none)
  numbers[@start] = 1
  for clue in @clues { numbers[clue.pad] = clue.step + 1 }
  numbers
}

// Whether the reader has nothing left to work out. A lone pad is only the start.
pub fn Puzzle.shows_its_answer(self) -> Bool {
  @pond.pad_count() >= 2 and @numbers().all(number => number is not none)
}

pub fn Puzzle.without_clue(self, index: Size) -> Puzzle {
  require index < @clues.size

  var clues = @clues
  _ = clues.remove(index)
  Puzzle { ..self, clues }
}
