const area = Area { left: 12_000, top: 20_000, width: 186_000, height: 258_000 }

fn square(side: Size) -> Extent { Extent { width: side, height: side } }

fn counts(ponds: [Extent], most: Size, first_area: Area = area) -> List<Int> {
  paginate(ponds, :puzzle, first_area, area, most).map(page => page.slots.size)
}

test "a page takes fewer only at the end, or where the pads would be too small" {
  expect counts(List.filled(9, square(335)), 4) == [4, 4, 1]
  expect counts(List.filled(5, square(839)), 4) == [2, 2, 1]
  large = Extent { width: 1370, height: 1500 }
  expect counts([square(335), square(335), large, square(335), square(335)], 6) == [2, 1, 2]
}

test "a pond may just fill the page, but no more" {
  expect counts([Extent { width: 1377, height: 1829 }], 1) == [1]
  large = each(Extent { width: 1378, height: 83 }, Extent { width: 83, height: 1830 })
  expect counts([square(83), large], 4) fails TooLarge { at: 1, .. }
}

test "the first page is left empty if the first pond needs a whole one" {
  expect counts([Extent { width: 83, height: 1829 }], 4, area.below(20_000)) == [0, 1]
}

test "a row is left short if that lets two tall ponds stand side by side" {
  tall = Extent { width: 600, height: 1300 }
  found = arrange([square(300), tall, tall], :puzzle, area) else panic("they don't fit")
  expect found.slots[0].top < found.slots[1].top and found.slots[1].top == found.slots[2].top
}

test "six thin ponds stand side by side" {
  expect counts(List.filled(6, Extent { width: 83, height: 1500 }), 6) == [6]
}

test "the pads are as large as fit, up to a limit" {
  expect arrange([square(1000)], :puzzle, area)?.scale == 186
  expect arrange([square(83)], :puzzle, area)?.scale == 384
}

test "a pad's limits in millimeters are rounded inward to a scale" {
  expect Kind.all.map(kind => (kind.least_scale(), kind.most_scale())) == [(135, 384), (97, 192)]
}

type Pixels = Int where 83 <= it <= 1000

// Each bit of `breaks` says whether a new row begins after that pond.
fn fit_when_split(ponds: [Extent], breaks: Int) -> Bool {
  var right = 0, top = 0, bottom = 0
  for at, pond in ponds {
    right += max(pond.width * 135, 27_000)
    bottom = max(bottom, top + 11_000 + pond.height * 135)
    if right > area.width or bottom > area.height { return false }
    right += 4_000
    if (breaks >> at) & 1 == 1 {
      right = 0
      top = bottom + 4_000
    }
  }

  true
}

test "a page has as many ponds as any split into rows allows" (sides: [(Pixels, Pixels); 6]) {
  ponds = sides.map(((width, height)) => Extent { width, height })
  var most = 0
  for count in 1..=6 {
    if any breaks in 0..32 { fit_when_split(ponds[..count], breaks) } { most = count }
  }

  expect counts(ponds, 6)[0] == most
}
