// Why one pass through the pinned openings finds how far they can take the story.

part of endless

spec fn are_reached(reached: [Bool], count: Size, pins: [Pin], story: Story) -> Bool {
  reached.size == story.line_count() + 1 and every line, is_reached in reached {
    is_reached == can_reach(line, count, pins, story.manuscript, story.book)
  }
}

spec fn may_follow(opening: Opening, reached: [Bool], sides: Sides, pins: [Pin]) -> Bool {
  opening.sides == sides
    and reached.get(opening.lines.start) == true
    and every pin in pins { pin.is_optional or pin.is_kept(opening) }
}

spec fn follow_from(
  next: [Bool],
  reached: [Bool],
  layouts: [Layout],
  sides: Sides,
  pins: [Pin],
) -> Bool {
  next.size == reached.size and every end, is_reached in next {
    is_reached == any layout in layouts {
      layout.opening.lines.end == end and may_follow(layout.opening, reached, sides, pins)
    }
  }
}

proof fn one_more_opening(
  reached: [Bool],
  at: Size,
  pins: [Pin],
  story: Story,
  layouts: [Layout],
  wishes: [Wish],
) {
  require are_all_layouts(layouts, story, wishes),
    are_reached(reached, at, pins, story),
    at < story.book.opening_count()
  require every pin in pins { story.manuscript.pins.has(pin) }

  spec sides = story.book.endless_sides(at)
  spec own_pins = pins_at(pins, story.book, at)

  claim every next: List<Bool> {
    if follow_from(next, reached, layouts, sides, own_pins) {
      are_reached(next, at + 1, pins, story)
    }
  }

  (manuscript, book) = (story.manuscript, story.book)
  prove every last: Opening {
    if may_come_at(last, at, pins, manuscript, book)
        and can_reach(last.lines.start, at, pins, manuscript, book) {
      any layout in layouts {
        layout.opening.lines == last.lines and may_follow(layout.opening, reached, sides, own_pins)
      }
    }
  }
}

// Past the pins, each line can have an opening to itself.
proof fn rest_can_follow(
  start: Size,
  count: Size,
  pins: [Pin],
  manuscript: Manuscript,
  book: Book,
) {
  require each_line_fits(manuscript, book),
    passes_pins(count, pins, book),
    count <= book.opening_count() + start
  require can_reach(start, count, pins, manuscript, book)
  claim fits_endless_book(pins, manuscript, book)
  decreases manuscript.lines.size - start

  if start < manuscript.lines.size {
    rest_can_follow(start + 1, count + 1, pins, manuscript, book)
  }
}

proof fn fewer_openings_reach_some_line(
  end: Size,
  count: Size,
  fewer: Size,
  pins: [Pin],
  manuscript: Manuscript,
  book: Book,
) {
  require can_reach(end, count, pins, manuscript, book), fewer <= count
  claim any line: Size { can_reach(line, fewer, pins, manuscript, book) }
  decreases count

  prove every start: Size {
    if fewer < count and can_reach(start, count - 1, pins, manuscript, book) {
      any line: Size { can_reach(line, fewer, pins, manuscript, book) }
    }
  } by {
    fewer_openings_reach_some_line(start, count - 1, fewer, pins, manuscript, book)
  }
}

proof fn passing_pins_is_enough(count: Size, pins: [Pin], manuscript: Manuscript, book: Book) {
  require each_line_fits(manuscript, book),
    passes_pins(count, pins, book),
    count <= book.opening_count()
  require every other: Size {
    if passes_pins(other, pins, book) { count <= other }
  }

  claim fits_endless_book(pins, manuscript, book)
    == any line: Size { can_reach(line, count, pins, manuscript, book) }

  prove every line: Size {
    if can_reach(line, count, pins, manuscript, book) { fits_endless_book(pins, manuscript, book) }
  } by {
    rest_can_follow(line, count, pins, manuscript, book)
  }

  prove every all: Size {
    if count <= all and can_reach(manuscript.lines.size, all, pins, manuscript, book) {
      any line: Size { can_reach(line, count, pins, manuscript, book) }
    }
  } by {
    fewer_openings_reach_some_line(manuscript.lines.size, all, count, pins, manuscript, book)
  }
}

pub proof fn unpinned_story_fits_endless_book(pins: [Pin], manuscript: Manuscript, book: Book) {
  require each_line_fits(manuscript, book), pins.size == 0
  claim fits_endless_book(pins, manuscript, book)

  empty = Opening { sides: book.endless_sides(0), lines: Span { start: 0, end: 0 }, split: 0 }
  prove may_come_at(empty, 0, pins, manuscript, book)
  rest_can_follow(0, 1, pins, manuscript, book)
}

pub proof fn candidate_reaches(
  openings: [Opening],
  count: Size,
  pins: [Pin],
  manuscript: Manuscript,
  book: Book,
  page_count: PageCount,
) {
  require is_candidate(openings, pins, manuscript, Book { ..book, page_count }),
    count <= openings.size

  spec end = if count == 0 { 0 } else { openings[count - 1].lines.end }

  claim can_reach(end, count, pins, manuscript, book)

  if count > 0 {
    at = count - 1
    candidate_reaches(openings, at, pins, manuscript, book, page_count)
    prove may_come_at(
      Opening { ..openings[at], sides: book.endless_sides(at) },
      at,
      pins,
      manuscript,
      book,
    )
  }
}

pub spec fn lead_to(openings: [Opening], end: Size, manuscript: Manuscript, book: Book) -> Bool {
  begin_book(openings, manuscript, book, end)
    and have_no_delay(openings, manuscript)
    and each_opening_keeps_required_pins(openings, manuscript.pins, book)
}

// The openings that reach a line can begin any book that has all of their pages.
pub proof fn reaching_begins_a_book(
  end: Size,
  count: Size,
  manuscript: Manuscript,
  book: Book,
  page_count: PageCount,
) {
  require can_reach(end, count, manuscript.pins, manuscript, book),
    book.pages_before(count) <= page_count

  spec other = Book { ..book, page_count }

  claim any openings: List<Opening> {
    openings.size == count and lead_to(openings, end, manuscript, other)
  }

  decreases count

  if count == 0 {
    prove lead_to([], end, manuscript, other)
  } else {
    at = count - 1
    prove every last: Opening {
      if last.lines.end == end
          and may_come_at(last, at, manuscript.pins, manuscript, book)
          and can_reach(last.lines.start, at, manuscript.pins, manuscript, book) {
        any openings: List<Opening> {
          openings.size == count and lead_to(openings, end, manuscript, other)
        }
      }
    } by {
      reaching_begins_a_book(last.lines.start, at, manuscript, book, page_count)
      prove every earlier: List<Opening> {
        if earlier.size == at and lead_to(earlier, last.lines.start, manuscript, other) {
          any openings: List<Opening> {
            openings.size == count and lead_to(openings, end, manuscript, other)
          }
        }
      } by {
        prove lead_to(earlier + [last], end, manuscript, other)
      }
    }
  }
}
