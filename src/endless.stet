// Finds whether required pins could be kept at all, if pages were added to the book without end.

import ./book { Book, Sides }
import ./layout { Layout }
import ./manuscript { Manuscript }
import ./opening { Opening, delays_surprise }
import ./pin { Pin, keeps_pins_at, keeps_required, passes_pins, pins_by_opening }
import ./story { Story }

pub spec fn may_come_at(
  opening: Opening,
  at: Size,
  pins: [Pin],
  manuscript: Manuscript,
  book: Book,
) -> Bool {
  opening.sides == book.endless_sides(at)
    and opening.is_sound(manuscript, book.page_height)
    and not delays_surprise(manuscript, opening.lines)
    and keeps_pins_at(opening, at, pins, book)
}

// The first `count` openings can hold just the lines before `end`, and keep their required pins.
pub spec fn can_reach(
  end: Size,
  count: Size,
  pins: [Pin],
  manuscript: Manuscript,
  book: Book,
) -> Bool {
  if count == 0 { return end == 0 }
  any last: Opening {
    last.lines.end == end
      and may_come_at(last, count - 1, pins, manuscript, book)
      and can_reach(last.lines.start, count - 1, pins, manuscript, book)
  }
}

// Some number of pages, even one over the limit, would hold the story and keep the required pins.
pub spec fn can_be_kept(pins: [Pin], manuscript: Manuscript, book: Book) -> Bool {
  opaque
  any count: Size {
    passes_pins(count, pins, book)
      and can_reach(manuscript.lines.size, count, pins, manuscript, book)
  }
}

// Returns how many openings it takes to pass every required pin, or 1 if there are none.
pub fn pinned_openings(pins: [Pin], book: Book) -> Size {
  var count: Size = 1
  for pin in pins {
    if not pin.is_optional { count = max(count, book.opening_of(pin.page) + 1) }
  }

  count
}

// Returns how many lines the pinned openings can hold, or none if they can't keep these pins. A pin
// may need the story to hold back, so this follows every line that each opening could end at.
pub fn furthest_line(story: Story, layouts: [Layout], pins: [Pin]) -> Size? {
  own_pins = pins_by_opening(pins, story.book)
  var reached = List.filled_by(story.line_count() + 1, line => line == 0)
  for at in 0..pinned_openings(pins, story.book) {
    reached = reached_next(reached, layouts, story.book.endless_sides(at), own_pins[at])
  }

  reached.find_last_where(is_reached => is_reached)
}

// Given the lines that an opening could start at, returns those that the next one could.
fn reached_next(reached: [Bool], layouts: [Layout], sides: Sides, pins: [Pin]) -> List<Bool> {
  var next = List.filled(reached.size, false)
  for layout in layouts {
    opening = layout.opening
    if opening.sides == sides and reached[opening.lines.start] and keeps_required(opening, pins) {
      next[opening.lines.end] = true
    }
  }

  next
}
