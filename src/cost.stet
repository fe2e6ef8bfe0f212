// How openings are ranked. The plan whose costs have the lowest sum wins.

import ./compromise { CompromiseKind, art_shortfall, pace_compromise }
import ./manuscript { Span }
import ./opening { Opening }
import ./pin { Pin }
import ./story { Story, whole_page }
import ./weight { opening_weight, page_weight, pin_weight }
import ./wish { Wish }

// Costs are compared field by field, so no gain in one makes up for any loss in an earlier one.
pub data Cost {
  // The weight of the author's requests that are given up: the marks, and the room for art.
  requests: Int = 0,
  // How unevenly the words, the text of facing pages and the spare pages are spread.
  unevenness: Int = 0,
  // How unevenly the openings share the lines, by their number, and then how unevenly the pages do.
  // Both are sums of squares, which are least when the shares are equal.
  opening_heaps: Int = 0,
  page_heaps: Int = 0,
}

pub Cost is Ordered

pub fn Cost.plus(self, other: Cost) -> Cost {
  Cost {
    requests: @requests + other.requests,
    unevenness: @unevenness + other.unevenness,
    opening_heaps: @opening_heaps + other.opening_heaps,
    page_heaps: @page_heaps + other.page_heaps,
  }
}

// `wishes` are those that concern the opening's lines.
pub fn opening_cost(story: Story, opening: Opening, wishes: [Wish]) -> Cost {
  claim if every wish in wishes { wish.concerns(opening.lines) } {
    result.requests == opening_weight(opening, wishes, story.manuscript, story.book)
  }

  Cost {
    requests: request_cost(story, opening, wishes),
    unevenness: unevenness_cost(story, opening),
    opening_heaps: 2 * heap_cost(opening.lines) / opening.sides.page_count(),
    page_heaps: heap_cost(opening.left()) + heap_cost(opening.right()),
  }
}

// `pins` are those on the opening's pages.
pub fn pin_cost(opening: Opening, pins: [Pin]) -> Cost {
  claim result.requests == pin_weight(opening, pins)

  Cost { requests: pins.count(pin => not pin.is_kept(opening)) * CompromiseKind.pin_missed.cost }
}

fn request_cost(story: Story, opening: Opening, wishes: [Wish]) -> Int {
  wishes.sum(wish => if wish.is_met(opening) { 0 } else { wish.compromise().cost })
    + crowding_cost(story, opening.left(), opening.left_picture)
    + crowding_cost(story, opening.right(), opening.right_picture)
}

fn unevenness_cost(story: Story, opening: Opening) -> Int {
  pace_cost(story, opening)
    + (pace_compromise(story, opening)?.cost else 0)
    + fill_cost(story, opening.left())
    + fill_cost(story, opening.right())
}

// Squaring prefers several small departures from an even pace to one large one. Facing pages with
// half as many words again as their share cost 1,000,000.
fn pace_cost(story: Story, opening: Opening) -> Int {
  pages = opening.sides.page_count()
  reading = story.even_position(opening.lines.end) - story.even_position(opening.lines.start)
  excess = reading - pages * whole_page
  2 * excess * excess / pages
}

// A page that loses a fraction f of the height that's wanted for art costs f + f² dropped pictures.
// The square prefers several small losses to one large one, and rounding up leaves none free.
fn crowding_cost(story: Story, lines: Span, picture: Size?) -> Int {
  claim result == page_weight(lines, picture, story.manuscript, story.book)

  shortfall = art_shortfall(story, lines, picture)
  if shortfall == 0 { return 0 }

  wanted = story.book.min_art_height
  scaled = i128(CompromiseKind.picture_dropped.cost * shortfall) * (wanted + shortfall)
  Int((scaled - 1) / (wanted * wanted)) + 1
}

// Evens out the text of facing pages. A full page costs 250,000.
fn fill_cost(story: Story, lines: Span) -> Int {
  if story.book.page_height == 0 { return 0 }
  fill = story.height(lines) * whole_page / story.book.page_height
  fill * fill / 4
}

fn heap_cost(lines: Span) -> Int {
  count = lines.end - lines.start
  count * count
}

// A slight cost for starting an opening ahead of an even pace, or behind it. Without it, a short
// story's spare pages would all collect at one end of the book.
pub fn drift_cost(story: Story, opening: Size, first_line: Size) -> Cost {
  lead = due_position(story, first_line) - story.book.pages_before(opening) * whole_page
  Cost { unevenness: lead.abs() }
}

// A story with fewer lines than pages is spaced by its lines. Going by its words would heap the
// spare pages around its longest lines, and leave none among its wordless pictures.
fn due_position(story: Story, line: Size) -> Int {
  if not 0 < story.line_count() < story.book.page_count { return story.even_position(line) }
  line * story.book.page_count * whole_page / story.line_count()
}
