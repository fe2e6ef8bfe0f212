// How openings are ranked. The plan whose costs have the lowest sum wins.

import ./compromise { art_shortfall, pace_compromise }
import ./manuscript { Span }
import ./opening { Opening }
import ./pin { Pin }
import ./story { Story, whole_page }
import ./weight { opening_weight, page_weight, pin_weight }
import ./wish { Goal, Wish }

// Costs are compared field by field, so no gain in one makes up for any loss in an earlier one.
pub data Cost {
  // The weight of the author's requests that are given up: the marks, and the room for art.
  weight: Int = 0,
  // How unevenly the words, the text of facing pages and the spare pages are spread.
  unevenness: Int = 0,
  // How unevenly the openings share the lines, by their number, and then how unevenly the pages do.
  // Both are sums of squares, which are least when the shares are equal.
  squared_lines_per_opening: Int = 0,
  squared_lines_per_page: Int = 0,
}

pub Cost is Ordered

pub fn Cost.plus(self, other: Cost) -> Cost {
  Cost {
    weight: @weight + other.weight,
    unevenness: @unevenness + other.unevenness,
    squared_lines_per_opening: @squared_lines_per_opening + other.squared_lines_per_opening,
    squared_lines_per_page: @squared_lines_per_page + other.squared_lines_per_page,
  }
}

// What it weighs to give up each kind of mark. A crowded page has no fixed weight, and `weigh_page`
// may make it twice a dropped picture's. Weights are never compared with unevenness.
pub const refrain_misplaced_weight = 1_200_000
pub const scene_starts_mid_page_weight = 1_500_000
pub const scene_shares_spread_weight = 2_500_000
pub const refrain_split_weight = 2_500_000
pub const surprise_shown_early_weight = 3_000_000
pub const pin_missed_weight = 4_000_000
pub const picture_dropped_weight = 6_000_000

// `wishes` are those that concern the opening's lines.
pub fn opening_cost(story: Story, opening: Opening, wishes: [Wish]) -> Cost {
  claim if every wish in wishes { wish.concerns(opening.lines) } {
    result.weight == opening_weight(opening, wishes, story.manuscript, story.book)
  }

  // Dividing each opening's square by its pages makes the sum least when the lines are in
  // proportion to the pages, so a lone page gets half as many. Doubling it first keeps the division
  // exact.
  squared_lines_per_opening = 2 * squared_line_count(opening.lines) / opening.sides.page_count()
  Cost {
    weight: weigh_opening(story, opening, wishes),
    unevenness: opening_unevenness(story, opening),
    squared_lines_per_opening,
    squared_lines_per_page: squared_line_count(opening.left())
      + squared_line_count(opening.right()),
  }
}

// `pins` are those on the opening's pages.
pub fn pin_cost(opening: Opening, pins: [Pin]) -> Cost {
  claim result.weight == pin_weight(opening, pins)

  Cost { weight: pins.count(pin => not pin.is_kept(opening)) * pin_missed_weight }
}

fn weigh_opening(story: Story, opening: Opening, wishes: [Wish]) -> Int {
  wishes.sum(wish => if wish.is_met(opening) { 0 } else { goal_weight(wish.goal) })
    + weigh_page(story, opening.left(), opening.left_picture)
    + weigh_page(story, opening.right(), opening.right_picture)
}

pub table goal_weight(goal: Goal) -> Int {
  :starts_page   => scene_starts_mid_page_weight
  :starts_spread => scene_shares_spread_weight
  :follows_turn  => surprise_shown_early_weight
  :stays_whole   => refrain_split_weight
  :sits(_)       => refrain_misplaced_weight
  :shows(_)      => picture_dropped_weight
}

// A page that loses a fraction f of the height that's wanted for art weighs f + f² dropped
// pictures. The square prefers several small losses to one large one, and rounding up leaves none
// free.
fn weigh_page(story: Story, lines: Span, picture: Size?) -> Int {
  claim result == page_weight(lines, picture, story.manuscript, story.book)

  shortfall = art_shortfall(story, lines, picture)
  if shortfall == 0 { return 0 }

  wanted = story.book.min_art_height
  scaled = i128(picture_dropped_weight * shortfall) * (wanted + shortfall)
  Int((scaled - 1) / (wanted * wanted)) + 1
}

fn opening_unevenness(story: Story, opening: Opening) -> Int {
  pace_unevenness(story, opening)
    + reported_unevenness(story, opening)
    + fill_unevenness(story, opening.left())
    + fill_unevenness(story, opening.right())
}

// Squaring prefers several small departures from an even pace to one large one. Facing pages with
// half as many words again as their share add 1,000,000.
fn pace_unevenness(story: Story, opening: Opening) -> Int {
  pages = opening.sides.page_count()
  reading = story.even_position(opening.lines.end) - story.even_position(opening.lines.start)
  excess = reading - pages * whole_page
  2 * excess * excess / pages
}

// An opening adds this much more if it has to be reported as empty, wordy or sparse.
fn reported_unevenness(story: Story, opening: Opening) -> Int {
  kind = pace_compromise(story, opening) else return 0
  if kind is :empty_opening { 1_000_000 } else { 300_000 }
}

// Evens out the text of facing pages. A full page adds 250,000.
fn fill_unevenness(story: Story, lines: Span) -> Int {
  if story.book.page_height == 0 { return 0 }
  fill = story.height(lines) * whole_page / story.book.page_height
  fill * fill / 4
}

fn squared_line_count(lines: Span) -> Int {
  count = lines.end - lines.start
  count * count
}

// A slight unevenness for starting an opening ahead of an even pace, or behind it. Without it, a
// short story's spare pages would all collect at one end of the book.
pub fn drift_cost(story: Story, opening: Size, first_line: Size) -> Cost {
  lead = due_position(story, first_line) - story.book.pages_before(opening) * whole_page
  Cost { unevenness: lead.abs() }
}

// A story with fewer lines than pages is spaced by its lines. Going by its words would heap the
// spare pages around its longest lines, and leave none among its wordless pictures.
fn due_position(story: Story, line: Size) -> Int {
  if not 0 < story.line_count() < story.book.page_count { return story.even_position(line) }
  line * story.book.page_count * whole_page / story.line_count()
}
