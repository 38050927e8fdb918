// The terms of a pond's claims, and why sorting the pads finds their nearest neighbors.
part of pond

pub spec fn are_apart(cells: [Cell]) -> Bool {
  every i in 0..cells.size {
    every j in 0..i { cells[i] != cells[j] }
  }
}

// Whether `found` is the first pad in that heading, or is none because there isn't one.
spec fn is_nearest(cells: [Cell], from: Cell, heading: Heading, found: Pad?) -> Bool {
  (if found is some(pad) { pad < cells.size and from.heading_to(cells[pad]) == heading })
    and every other in 0..cells.size {
      if from.heading_to(cells[other]) == heading { is_reached_by(cells, heading, found, other) }
    }
}

// Whether a jump in this heading finds a pad no later than it comes to `other`.
pub spec fn is_reached_by(cells: [Cell], heading: Heading, found: Pad?, other: Int) -> Bool {
  found is some(pad)
    and pad < cells.size
    and 0 <= other < cells.size
    and (pad == other or cells[pad].heading_to(cells[other]) == heading)
}

// Whether a jump in this heading finds a pad no later than it comes to any that's afloat.
pub spec fn skips_none_afloat(
  cells: [Cell],
  afloat: [Bool],
  from: Pad,
  heading: Heading,
  found: Pad?,
) -> Bool {
  from < cells.size and afloat.size == cells.size and every other in 0..cells.size {
    if afloat[other] and cells[from].heading_to(cells[other]) == heading {
      is_reached_by(cells, heading, found, other)
    }
  }
}

// How far it is to the edge of what an Int can hold.
spec fn room_ahead(cell: Cell, heading: Heading) -> Int {
  match heading {
    :up => cell.y - Int.min_value()
    :right => Int.max_value() - cell.x
    :down => Int.max_value() - cell.y
    :left => cell.x - Int.min_value()
  }
}

spec fn is_ready_to_link(forward: Heading, neighbors: [Neighbors]) -> Bool {
  forward is :right | :down and every row in neighbors {
    row[Int(forward)] is none and row[Int(forward.opposite())] is none
  }
}

// Whether each pad has its nearest neighbors, both forward and back.
spec fn is_linked(cells: [Cell], forward: Heading, neighbors: [Neighbors]) -> Bool {
  neighbors.size == cells.size and every pad in 0..cells.size {
    every heading: Heading {
      if heading == forward or heading == forward.opposite() {
        is_nearest(cells, cells[pad], heading, neighbors[pad][Int(heading)])
      }
    }
  }
}

spec fn keeps_other_links(forward: Heading, before: [Neighbors], after: [Neighbors]) -> Bool {
  after.size == before.size and every pad in 0..after.size {
    every heading: Heading {
      heading == forward
        or heading == forward.opposite()
        or after[pad][Int(heading)] == before[pad][Int(heading)]
    }
  }
}

// Whether each pad is listed once, in order along the rows or the columns.
spec fn is_lined_up(cells: [Cell], forward: Heading, pads: [Pad]) -> Bool {
  pads.size == cells.size
    and (every pad in pads { pad < cells.size })
    and (every pad in 0..cells.size { pads.has(pad) })
    and every i in 0..pads.size {
      every j in 0..i {
        pads[j] != pads[i] and cells[pads[j]].place(forward) <= cells[pads[i]].place(forward)
      }
    }
}

// Returns `to` if it lies in that heading.
spec fn in_line(cells: [Cell], from: Pad, heading: Heading, to: Pad) -> Pad? {
  if from < cells.size and to < cells.size and cells[from].heading_to(cells[to]) == heading {
    to
  } else {
    none
  }
}

// Whether each of the first `count` pads is linked to those beside it in the list, if they share
// its line.
spec fn is_linked_up_to(
  count: Int,
  pads: [Pad],
  cells: [Cell],
  forward: Heading,
  neighbors: [Neighbors],
) -> Bool {
  back = forward.opposite()
  every i in 0..pads.size {
    ahead = if i + 1 < min(count, pads.size) {
      in_line(cells, pads[i], forward, pads[i + 1])
    } else {
      none
    }

    behind = if 0 < i < count { in_line(cells, pads[i], back, pads[i - 1]) } else { none }
    pads[i] < neighbors.size
      and neighbors[pads[i]][Int(forward)] == ahead
      and neighbors[pads[i]][Int(back)] == behind
  }
}

// In a sorted list, no pad can lie between two that are side by side.
proof fn links_are_to_nearest(
  pads: [Pad],
  cells: [Cell],
  forward: Heading,
  neighbors: [Neighbors],
) {
  require forward is :right | :down, neighbors.size == cells.size, are_apart(cells)
  require is_lined_up(cells, forward, pads),
    is_linked_up_to(pads.size, pads, cells, forward, neighbors)
  claim is_linked(cells, forward, neighbors)

  back = forward.opposite()
  prove every i in 0..pads.size {
    is_nearest(cells, cells[pads[i]], forward, neighbors[pads[i]][Int(forward)])
  }

  prove every i in 0..pads.size {
    is_nearest(cells, cells[pads[i]], back, neighbors[pads[i]][Int(back)])
  }
}
