// A book's pages: the puzzles, and then their keys.
import markup
import ./collection { Entry }
import ./frame { Frame }
import ./layout { Area, Extent, Kind, Page, are_in_turn }
import ./lettering { Font, millimeters }
import ./picture { Scene }

const keys_per_page = 6
const heading_font = Font { size: 3_400, is_bold: true }
const pointer_font = Font { size: 2_800 }
const pointer_height = 4_000

pub type Pages {
  frame: Frame,
  per_page: Size,
  entries: List<Entry>,
  puzzles: List<Scene>,
  keys: List<Scene>,
  puzzle_pages: List<Page>,
  key_pages: List<Page>,
}
  // Each puzzle and each key is on the pages once, in order.
  claim @puzzles == @entries.map(entry => picture.compact_puzzle_scene(entry.solved.puzzle))
  claim @keys == @entries.map(entry => picture.key_scene(entry.solved))
  claim are_in_turn(@puzzle_pages, @entries.size) and are_in_turn(@key_pages, @entries.size)

  // They have room in the body of their page, which takes as many as it can.
  claim every at, page in @puzzle_pages {
    page.is_filled(
      extents(@puzzles),
      :puzzle,
      if at == 0 { @frame.below_rules() } else { @frame.body },
      @per_page,
    )
  }

  claim every page in @key_pages { page.is_filled(extents(@keys), :key, @frame.body, 6) }

fn extents(scenes: [Scene]) -> List<Extent> { scenes.map(scene => scene.extent()) }

// Fails with layout.TooLarge if a puzzle or a key doesn't fit a page.
pub fn Pages.new(take entries: List<Entry>, take frame: Frame, per_page: Size) -> Pages {
  require per_page >= 1
  claim if succeeds {
    result.entries == old entries and result.per_page == per_page
  }

  puzzles = entries.map(entry => picture.compact_puzzle_scene(entry.solved.puzzle))
  puzzle_pages =
    layout.paginate(extents(puzzles), :puzzle, frame.below_rules(), frame.body, per_page)
  keys = entries.map(entry => picture.key_scene(entry.solved))
  key_pages = layout.paginate(extents(keys), :key, frame.body, frame.body, keys_per_page)
  Pages { frame, per_page, entries, puzzles, keys, puzzle_pages, key_pages }
}

pub fn Pages.count(self) -> Size { @puzzle_pages.size + @key_pages.size }

// Pages are numbered from 1.
fn Pages.answer_page(self, entry: Size) -> Int {
  require entry < @entries.size
  claim @key_pages.get(result - 1 - @puzzle_pages.size) is some(page)
    and page.first <= entry < page.end()

  at = @key_pages.find_where(page => page.first <= entry < page.end())
    else panic("each key has a page")
  @puzzle_pages.size + at + 1
}

pub fn Pages.svg(self, number: Int) -> Text {
  require 1 <= number <= @count()

  content = if number <= @puzzle_pages.size {
    @puzzles_on(@puzzle_pages[number - 1], number == 1)
  } else {
    @keys_on(@key_pages[number - 1 - @puzzle_pages.size])
  }

  @frame.page_svg(number, content)
}

pub fn file_name(number: Int) -> Text { "page-{number.zero_pad(3)}.svg" }

// A browser prints this as the pages, one to a sheet.
pub fn Pages.html(self) -> Text {
  @frame.html(List.filled_by(@count(), at => file_name(at + 1)))
}

fn Pages.puzzles_on(self, page: Page, has_rules: Bool) -> Html {
  var content: Html = if has_rules { @frame.rules() } else { "" }
  for offset, slot in page.slots {
    at = page.first + offset
    heading_room = Area { ..slot, height: Kind.puzzle.label_height - pointer_height }
    pointer_room = Area { ..slot.below(heading_room.height), height: pointer_height }
    var label = heading(@entries[at].heading(at + 1), heading_room)
    label.add(lettering.write("Answer on page {@answer_page(at)}", pointer_font, pointer_room))
    content.add(figure(label, @puzzles[at], page.scale, slot.below(Kind.puzzle.label_height)))
  }

  content
}

fn Pages.keys_on(self, page: Page) -> Html {
  var content = @frame.legend(false)
  if @entries[page.first..page.end()].any(entry => entry.solved.crossings() > 0) {
    content.add(@frame.legend(true))
  }

  for offset, slot in page.slots {
    at = page.first + offset
    label = heading("Key: Puzzle {at + 1}", Area { ..slot, height: Kind.key.label_height })
    content.add(figure(label, @keys[at], page.scale, slot.below(Kind.key.label_height)))
  }

  content
}

// It stands at the bottom of its room, which may have space for a second line.
fn heading(text: Str, room: Area) -> Html {
  fitted = lettering.fit(text, heading_font, room)
  fitted.draw(room.below(room.height - fitted.height()))
}

// Centers the pond at the top of the room.
fn figure(label: Html, scene: Scene, scale: Size, room: Area) -> Html {
  x = millimeters(room.left + (room.width - scene.extent().width * scale) / 2)
  y = millimeters(room.top)
  factor = millimeters(scale)
  "<g class='figure'>\n{label}<g transform='translate({x} {y}) scale({factor})'>{scene.draw()}</g>\n</g>\n"
}
