// How hard a puzzle is meant to be.
import ./pond { Cell, Pad, Pond }
import ./rules

// `pads` is the size of a new puzzle. At least `crossing_percent` of its jumps cross a sunken pad.
pub table Level | pads: Int | crossing_percent: Int {
  easy          | 10        | 0
  medium        | 16        | 15
  hard          | 24        | 20
  expert        | 36        | 25
}

pub fn Level.crossings_needed(self, pad_count: Size) -> Int {
  // A lone pad has no jumps, and mustn't pass for a hard puzzle because of that.
  (max(pad_count - 1, 1) * @crossing_percent).ceil_div(100)
}

pub fn Level.wants_crossings(self) -> Bool { @crossing_percent > 0 }

// Whether enough of the jumps cross sunken pads.
pub spec fn has_its_share(cells: [Cell], order: [Pad], level: Level) -> Bool {
  crossings = rules.crossings(cells, order)
  jumps = order.size - 1
  match level {
    :easy => true
    :medium => crossings >= 1 and 100 * crossings >= 15 * jumps
    :hard => crossings >= 1 and 5 * crossings >= jumps
    :expert => crossings >= 1 and 4 * crossings >= jumps
  }
}

pub fn Level.accepts(self, pond: Pond, order: [Pad]) -> Bool {
  claim result == has_its_share(pond.cells, order, self)

  pond.crossings(order) >= @crossings_needed(order.size)
}

expect Level.easy.crossings_needed(10) == 0
expect Level.hard.crossings_needed(24) == 5
expect Level.medium.crossings_needed(1) == 1
