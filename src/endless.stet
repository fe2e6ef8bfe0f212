// Finds whether required pins could be kept at all, if pages were added to the book without end.

part endless_proofs

import ./book { Book, PageCount, Sides }
import ./fit { can_share, is_candidate }
import ./layout { Layout, are_all_layouts }
import ./manuscript { Manuscript, Span }
import ./opening { Opening, begin_book, delays_surprise, have_no_delay }
import ./pin {
  Pin, each_opening_keeps_required_pins, nth_opening_keeps_required_pins,
  opening_keeps_required_pins, passes_pins, pins_at, pins_by_opening,
}
import ./story { Story }
import ./wish { Wish, wishes_of }

pub spec fn may_come_at(
  opening: Opening,
  at: Size,
  pins: [Pin],
  manuscript: Manuscript,
  book: Book,
) -> Bool {
  opening.sides == book.endless_sides(at)
    and opening.is_sound(manuscript, book.page_height)
    and not delays_surprise(manuscript, opening.lines)
    and nth_opening_keeps_required_pins(opening, at, pins, book)
}

// The first `count` openings can hold just the lines before `end`, and keep their required pins.
pub spec fn can_reach(
  end: Size,
  count: Size,
  pins: [Pin],
  manuscript: Manuscript,
  book: Book,
) -> Bool {
  claim if result { end <= manuscript.lines.size }

  if count == 0 { return end == 0 }
  any last: Opening {
    last.lines.end == end
      and may_come_at(last, count - 1, pins, manuscript, book)
      and can_reach(last.lines.start, count - 1, pins, manuscript, book)
  }
}

// Some number of pages, even one over the limit, would hold the story and keep the required pins.
pub spec fn fits_endless_book(pins: [Pin], manuscript: Manuscript, book: Book) -> Bool {
  opaque
  any count: Size {
    passes_pins(count, pins, book)
      and can_reach(manuscript.lines.size, count, pins, manuscript, book)
  }
}

// Each line would fit on facing pages of its own, with the pictures that it requires.
pub spec fn each_line_fits(manuscript: Manuscript, book: Book) -> Bool {
  every line in 0..manuscript.lines.size {
    can_share(manuscript, book.page_height, Span.single(line), :both)
  }
}

pub spec fn is_furthest(
  line: Size,
  count: Size,
  pins: [Pin],
  manuscript: Manuscript,
  book: Book,
) -> Bool {
  can_reach(line, count, pins, manuscript, book) and every other: Size {
    if can_reach(other, count, pins, manuscript, book) { other <= line }
  }
}

// Returns how many openings it takes to pass every required pin, or 1 if there are none.
pub fn pinned_openings(pins: [Pin], book: Book) -> Size {
  claim passes_pins(result, pins, book)
  claim every other: Size {
    if passes_pins(other, pins, book) { result <= other }
  }

  var count: Size = 1
  for pin in pins {
    if not pin.is_optional { count = max(count, book.opening_of(pin.page) + 1) }
  }

  count
}

// Returns how many lines the pinned openings can hold, or none if they can't keep these pins. A pin
// may need the story to hold back, so this follows every line that each opening could end at.
pub fn furthest_line(story: Story, layouts: [Layout], pins: [Pin]) -> Size? {
  proved require are_all_layouts(layouts, story, wishes_of(story.manuscript))
  proved require each_line_fits(story.manuscript, story.book)
  proved require story.manuscript.has_valid_pins(story.book),
    every pin in pins { story.manuscript.pins.has(pin) }
  claim (result is not none) == fits_endless_book(pins, story.manuscript, story.book)
  claim if result is some(line) {
    is_furthest(line, pinned_openings(pins, story.book), pins, story.manuscript, story.book)
  }

  count = pinned_openings(pins, story.book)
  own_pins = pins_by_opening(pins, story.book)
  var reached = List.filled_by(story.line_count() + 1, line => line == 0)
  for at in 0..count {
    // `reached` marks just the lines that the opening `at` could start at.
    invariant are_reached(reached, at, pins, story)

    proof one_more_opening(reached, at, pins, story, layouts, wishes_of(story.manuscript))
    reached = reached_next(reached, layouts, story.book.endless_sides(at), own_pins[at])
  }

  proof passing_pins_is_enough(count, pins, story.manuscript, story.book)
  reached.find_last_where(is_reached => is_reached)
}

// Given the lines that an opening could start at, returns those that the next one could.
fn reached_next(reached: [Bool], layouts: [Layout], sides: Sides, pins: [Pin]) -> List<Bool> {
  claim follow_from(result, reached, layouts, sides, pins)

  var next = List.filled(reached.size, false)
  for layout in layouts {
    opening = layout.opening
    if opening.sides == sides
        and reached[opening.lines.start]
        and opening_keeps_required_pins(opening, pins) {
      next[opening.lines.end] = true
    }
  }

  next
}
