// How hard a puzzle is meant to be.
import ./pond { Pad, Pond }

// `pads` is the size of a new puzzle. At least `crossing_percent` of its jumps cross a sunken pad.
pub table Level | pads: Int | crossing_percent: Int {
  easy          | 10        | 0
  medium        | 16        | 15
  hard          | 24        | 20
  expert        | 36        | 25
}

pub fn Level.crossings_needed(self, pad_count: Size) -> Int {
  // A lone pad has no jumps, and mustn't pass for a hard puzzle because of that.
  (max(pad_count - 1, 1) * @crossing_percent).ceil_div(100)
}

pub fn Level.wants_crossings(self) -> Bool { @crossing_percent > 0 }

pub fn Level.accepts(self, pond: Pond, order: [Pad]) -> Bool {
  pond.crossings(order) >= @crossings_needed(order.size)
}

expect Level.easy.crossings_needed(10) == 0
expect Level.hard.crossings_needed(24) == 5
expect Level.medium.crossings_needed(1) == 1
