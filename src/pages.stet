// A book's pages: any example, the puzzles, and then their keys.
import markup
import ./collection { Entry, gives_away }
import ./example
import ./frame { Frame }
import ./layout { Area, Extent, Kind, Page, are_arranged, are_in_turn }
import ./lettering { Font, millimeters }
import ./scenery { Scene }
import ./verdict { Solved }

const keys_per_page = 6
const heading_font = Font { size: 3_400, is_bold: true }
const pointer_font = Font { size: 2_800 }
const pointer_height = 4_000

data PlacedExample { solved: Solved, key: Scene, scale: Size, slot: Area }

pub type Pages {
  frame: Frame,
  per_page: Size,
  example: PlacedExample?,
  pub readonly entries: List<Entry>,
  puzzles: List<Scene>,
  keys: List<Scene>,
  puzzle_pages: List<Page>,
  key_pages: List<Page>,
}
  // Each puzzle and each key is on the pages once, in order.
  claim @puzzles == @entries.map(entry => scenery.compact_puzzle_scene(entry.solved.puzzle))
  claim @keys == @entries.map(entry => scenery.key_scene(entry.solved))
  claim are_in_turn(@puzzle_pages, @entries.size) and are_in_turn(@key_pages, @entries.size)

  // They have room in the body of their page, which takes as many as it can.
  claim every at, page in @puzzle_pages {
    page.is_filled(
      extents(@puzzles),
      :puzzle,
      if at == 0 { @frame.first_body(@example is not none) } else { @frame.body },
      @per_page,
    )
  }

  claim every page in @key_pages { page.is_filled(extents(@keys), :key, @frame.body, 6) }

  // The example is drawn as a key, and has a room of its own.
  claim if @example is some(placed) {
    placed.key == scenery.key_scene(placed.solved)
      and are_arranged([placed.key.extent()], :key, @frame.example_room(), placed.scale, [
        placed.slot,
      ])
  }

pub fn Pages.shown_example(self) -> Solved? { @example?.solved }

pub spec fn Pages.gives_away_a_puzzle(self) -> Bool {
  any entry in @entries { gives_away(@shown_example(), entry.solved.puzzle) }
}

fn extents(scenes: [Scene]) -> List<Extent> { scenes.map(scene => scene.extent()) }

fn place_example(take solved: Solved, room: Area) -> PlacedExample {
  key = scenery.key_scene(solved)
  found = layout.arrange([key.extent()], :key, room) else panic("the example fits its room")
  PlacedExample { solved, key, scale: found.scale, slot: found.slots[0] }
}

// Fails with layout.TooLarge if a puzzle or a key doesn't fit a page.
pub fn Pages.new(
  take entries: List<Entry>,
  take frame: Frame,
  per_page: Size,
  shown: Solved? = none,
) -> Pages {
  require per_page >= 1
  claim if succeeds {
    result.entries == old entries
      and result.per_page == per_page
      and result.shown_example() == shown
  }

  placed = shown.map(solved => place_example(solved, frame.example_room()))
  first_body = frame.first_body(placed is not none)
  puzzles = entries.map(entry => scenery.compact_puzzle_scene(entry.solved.puzzle))
  puzzle_pages = layout.paginate(extents(puzzles), :puzzle, first_body, frame.body, per_page)
  keys = entries.map(entry => scenery.key_scene(entry.solved))
  key_pages = layout.paginate(extents(keys), :key, frame.body, frame.body, keys_per_page)
  Pages { frame, per_page, example: placed, entries, puzzles, keys, puzzle_pages, key_pages }
}

pub fn Pages.count(self) -> Size { @puzzle_pages.size + @key_pages.size }

// Pages are numbered from 1.
fn Pages.answer_page(self, entry: Size) -> Int {
  require entry < @entries.size
  claim @key_pages.get(result - 1 - @puzzle_pages.size) is some(page)
    and page.first <= entry < page.end()

  at = @key_pages.find_where(page => page.first <= entry < page.end())
    else panic("each key has a page")
  @puzzle_pages.size + at + 1
}

pub fn Pages.svg(self, number: Int) -> Text {
  require 1 <= number <= @count()

  content = if number <= @puzzle_pages.size {
    @puzzles_on(@puzzle_pages[number - 1], number == 1)
  } else {
    @keys_on(@key_pages[number - 1 - @puzzle_pages.size])
  }

  @frame.page_svg(number, content)
}

pub fn file_name(number: Int) -> Text { "page-{number.zero_pad(3)}.svg" }

// A browser prints this as the pages, one to a sheet.
pub fn Pages.html(self) -> Text {
  @frame.html(List.filled_by(@count(), at => file_name(at + 1)))
}

// What page 1 has besides its puzzles.
fn Pages.introduction(self) -> Html {
  placed = @example else return @frame.rules()
  Html.join([
    @frame.rules(),
    @frame.legend(false),
    @frame.legend(true),
    key_figure(example.heading(placed.solved), placed.key, placed.scale, placed.slot),
  ])
}

fn Pages.puzzles_on(self, page: Page, is_first: Bool) -> Html {
  var content: Html = if is_first { @introduction() } else { "" }
  for offset, slot in page.slots {
    at = page.first + offset
    heading_room = Area { ..slot, height: Kind.puzzle.label_height - pointer_height }
    pointer_room = Area { ..slot.below(heading_room.height), height: pointer_height }
    var label = heading(@entries[at].heading(at + 1), heading_room)
    label.add(lettering.write("Answer on page {@answer_page(at)}", pointer_font, pointer_room))
    content.add(figure(label, @puzzles[at], page.scale, slot.below(Kind.puzzle.label_height)))
  }

  content
}

fn Pages.keys_on(self, page: Page) -> Html {
  var content = @frame.legend(false)
  if @entries[page.first..page.end()].any(entry => entry.solved.crossings() > 0) {
    content.add(@frame.legend(true))
  }

  for offset, slot in page.slots {
    at = page.first + offset
    content.add(key_figure("Key: Puzzle {at + 1}", @keys[at], page.scale, slot))
  }

  content
}

fn key_figure(title: Str, key: Scene, scale: Size, slot: Area) -> Html {
  label = heading(title, Area { ..slot, height: Kind.key.label_height })
  figure(label, key, scale, slot.below(Kind.key.label_height))
}

// It stands at the bottom of its room, which may have space for a second line.
fn heading(text: Str, room: Area) -> Html {
  fitted = lettering.fit(text, heading_font, room)
  fitted.draw(room.below(room.height - fitted.height()))
}

// Centers the pond at the top of the room.
fn figure(label: Html, scene: Scene, scale: Size, room: Area) -> Html {
  x = millimeters(room.left + (room.width - scene.extent().width * scale) / 2)
  y = millimeters(room.top)
  factor = millimeters(scale)
  "<g class='figure'>\n{label}<g transform='translate({x} {y}) scale({factor})'>{scene.draw()}</g>\n</g>\n"
}
