// Shares out ponds among pages. Sizes on paper are in micrometers, a pond's are in pixels, and a
// scale is in micrometers to the pixel.

pub data Extent { width: Size, height: Size }
pub data Area { left: Int, top: Int, width: Int, height: Int }

pub fn Area.right(self) -> Int { @left + @width }
pub fn Area.bottom(self) -> Int { @top + @height }

// Returns what's left once this much is taken from the top.
pub fn Area.below(self, height: Int) -> Area {
  Area { ..self, top: @top + height, height: @height - height }
}

pub spec fn Area.holds(self, inner: Area) -> Bool {
  @left <= inner.left
    and inner.right() <= @right()
    and @top <= inner.top
    and inner.bottom() <= @bottom()
}

// Whether a reader comes to this first, and it's clear of the other.
spec fn Area.precedes(self, other: Area) -> Bool {
  @bottom() < other.top or (@top == other.top and @right() < other.left)
}

pub table Kind | smallest_pad_mm: Size | largest_pad_mm: Size | label_height: Size {
  puzzle       | 7                     | 20                   | 11_000
  key          | 5                     | 10                   | 5_000
}

// This is how artwork.html draws it.
const pad_pixels = 52

fn Kind.least_scale(self) -> Size { (@smallest_pad_mm * 1_000).ceil_div(pad_pixels) }
fn Kind.most_scale(self) -> Size { @largest_pad_mm * 1_000 / pad_pixels }

// Each slot has a label at its top, and a pond below that.
pub data Arrangement { scale: Size, slots: List<Area> }

// It shows the ponds from `first` onward.
pub data Page { first: Size, scale: Size, slots: List<Area> }

pub fn Page.end(self) -> Int { @first + @slots.size }

const gap = 4_000
const roomy_gap = 10_000

// A label needs some width, however thin its pond. Six of these go side by side on either paper.
const narrowest_slot = 27_000

// The room that a pond and its label need.
fn card(pond: Extent, kind: Kind, scale: Size) -> Extent {
  Extent {
    width: max(pond.width * scale, narrowest_slot),
    height: pond.height * scale + kind.label_height,
  }
}

fn row_width(cards: [Extent]) -> Int { cards.sum(each => each.width + gap) - gap }
fn row_height(cards: [Extent]) -> Int { cards.map(each => each.height).max() else 0 }

// Whether there's some way to split the cards into rows that fit.
spec fn fit_in_rows(cards: [Extent], width: Int, height: Int, row_gap: Int) -> Bool {
  decreases cards.size

  cards.is_empty() or any count in 1..=cards.size {
    row_width(cards[..count]) <= width
      and row_height(cards[..count]) <= height
      and fit_in_rows(cards[count..], width, height - row_height(cards[..count]) - row_gap, row_gap)
  }
}

// Whether each card has a slot that's large enough, in reading order, and none touches another.
spec fn are_placed(cards: [Extent], slots: [Area], area: Area) -> Bool {
  slots.size == cards.size and every at, slot in slots {
    area.holds(slot)
      and slot.width >= cards[at].width
      and slot.height >= cards[at].height
      and every earlier in 0..at { slots[earlier].precedes(slot) }
  }
}

// The slots share the width that's left over.
fn place_row(cards: [Extent], row: Area) -> List<Area> {
  proved require cards.size > 0 and row_width(cards) <= row.width
  proved require every each in cards { each.height <= row.height }
  claim are_placed(cards, result, row)

  spare = (row.width - row_width(cards)) / cards.size
  var slots = List<Area>(), left = row.left
  for at, each in cards {
    invariant left == row.left + cards[..at].sum(done => done.width + gap) + at * spare
    invariant are_placed(cards[..at], slots, row)
    invariant every slot in slots { slot.top == row.top and slot.right() < left }

    slots.push(Area { ..row, left, width: each.width + spare })
    left += each.width + spare + gap
  }

  slots
}

fn place(cards: [Extent], area: Area, row_gap: Int) -> List<Area>? {
  proved require row_gap > 0
  claim if result is some(slots) { are_placed(cards, slots, area) }
  claim (result is not none) == fit_in_rows(cards, area.width, area.height, row_gap)

  if cards.is_empty() { return [] }
  for count in reverse 1..cards.size + 1 {
    row = cards[..count]
    height = row_height(row)
    if row_width(row) > area.width or height > area.height { continue }
    rest = place(cards[count..], area.below(height + row_gap), row_gap) else continue
    return place_row(row, Area { ..area, height }) + rest
  }

  none
}

// Whether the ponds can share this area, with their pads at the least size.
pub spec fn can_share(ponds: [Extent], kind: Kind, area: Area) -> Bool {
  fit_in_rows(ponds.map(pond => card(pond, kind, kind.least_scale())), area.width, area.height, gap)
}

// Whether each pond has room to be drawn whole below its label, with pads that are large enough.
pub spec fn are_arranged(
  ponds: [Extent],
  kind: Kind,
  area: Area,
  scale: Size,
  slots: [Area],
) -> Bool {
  52 * scale >= (if kind is :puzzle { 7_000 } else { 5_000 })
    and slots.size == ponds.size
    and every at, slot in slots {
      area.holds(slot)
        and slot.width >= ponds[at].width * scale
        and slot.height >= ponds[at].height * scale + kind.label_height
        and every earlier in 0..at { slots[earlier].precedes(slot) }
    }
}

// Makes the pads as large as will fit.
pub fn arrange(ponds: [Extent], kind: Kind, area: Area) -> Arrangement? {
  claim if result is some(found) { are_arranged(ponds, kind, area, found.scale, found.slots) }
  claim if result is none { not can_share(ponds, kind, area) }

  for scale in reverse kind.least_scale()..kind.most_scale() + 1 {
    invariant scale > kind.least_scale() or not can_share(ponds, kind, area)

    cards = ponds.map(pond => card(pond, kind, scale))
    slots = place(cards, area, gap) else continue
    return Arrangement { scale, slots: place(cards, area, roomy_gap) else slots }
  }

  none
}

// Whether the page has all the ponds that it can, up to `most`.
pub spec fn Page.is_filled(self, ponds: [Extent], kind: Kind, area: Area, most: Size) -> Bool {
  @slots.size <= most
    and @end() <= ponds.size
    and are_arranged(ponds[@first..@end()], kind, area, @scale, @slots)
    and every end in @end() + 1..=min(@first + most, ponds.size) {
      not can_share(ponds[@first..end], kind, area)
    }
}

fn fill_page(ponds: [Extent], first: Size, kind: Kind, area: Area, most: Size) -> Page {
  proved require first <= ponds.size
  claim result.first == first and result.is_filled(ponds, kind, area, most)

  for end in reverse first + 1..min(first + most, ponds.size) + 1 {
    found = arrange(ponds[first..end], kind, area) else continue
    return Page { first, scale: found.scale, slots: found.slots }
  }

  Page { first, scale: kind.least_scale(), slots: [] }
}

// The pond at this position can't reach its size even alone on a page.
pub data TooLarge { at: Size, kind: Kind }

// Whether the pages have the first `count` ponds, each once and in order.
pub spec fn are_in_turn(pages: [Page], count: Int) -> Bool {
  pages.size > 0
    and pages[0].first == 0
    and pages[pages.size - 1].end() == count
    and every at in 1..pages.size {
      pages[at].first == pages[at - 1].end() and pages[at].slots.size > 0
    }
}

// The first page has its own area, and is left empty if the first pond needs more room than that.
pub fn paginate(
  ponds: [Extent],
  kind: Kind,
  first_area: Area,
  area: Area,
  most: Size,
) -> List<Page> {
  require most >= 1
  claim if succeeds {
    are_in_turn(result, ponds.size) and every at, page in result {
      page.is_filled(ponds, kind, if at == 0 { first_area } else { area }, most)
    }
  }

  claim if fails TooLarge { at, .. } {
    at < ponds.size and not can_share(ponds[at..at + 1], kind, area)
  }

  var pages: List<Page> = [fill_page(ponds, 0, kind, first_area, most)]
  var next = pages[0].end()
  while next < ponds.size {
    invariant next <= ponds.size and are_in_turn(pages, next)
    invariant every at, page in pages {
      page.is_filled(ponds, kind, if at == 0 { first_area } else { area }, most)
    }

    page = fill_page(ponds, next, kind, area, most)
    if page.slots.is_empty() { fail TooLarge { at: next, kind } }
    next = page.end()
    pages.push(page)
  }

  pages
}
