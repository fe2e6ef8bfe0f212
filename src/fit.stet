// What it means for lines to fit, whether in one opening or in the rest of a book. None of this
// runs. It's what the search and the refusals are proved against.

part fit_pages

import ./book { Book, Sides }
import ./manuscript { Manuscript, Span }
import ./opening { Opening, begin_book, delays_surprise, have_no_delay, is_whole_book }
import ./page {
  Page, are_pages_of, every_rule_is_kept, pins_are_judged_alike, read_in_order,
  surprises_are_prompt,
}
import ./pin { Pin, each_opening_keeps_required_pins, has_pinned_pages }
import ./promises {
  are_acceptable, fits_book, fits_book_ignoring_pins_and_delays, keeps_every_rule, text_height,
}

// These lines can share one opening that has these sides, along with the pictures that they
// require.
pub spec fn can_share(manuscript: Manuscript, page_height: Int, lines: Span, sides: Sides) -> Bool {
  opaque
  any opening: Opening {
    opening.lines == lines and opening.sides == sides and opening.is_sound(manuscript, page_height)
  }
}

// These openings keep every rule, whether or not the planner would think of them.
pub spec fn is_candidate(
  openings: [Opening],
  pins: [Pin],
  manuscript: Manuscript,
  book: Book,
) -> Bool {
  is_whole_book(openings, manuscript, book)
    and have_no_delay(openings, manuscript)
    and has_pinned_pages(book, pins)
    and each_opening_keeps_required_pins(openings, pins, book)
}

// The lines from `start` on can fill the book's openings from `at` on, if those have no pins.
pub spec fn can_finish(manuscript: Manuscript, book: Book, at: Size, start: Size) -> Bool {
  decreases book.opening_count() - at

  if at >= book.opening_count() { return start == manuscript.lines.size }
  any end in start..=manuscript.lines.size {
    can_share(manuscript, book.page_height, Span { start, end }, book.sides(at))
      and can_finish(manuscript, book, at + 1, end)
  }
}

pub proof fn no_lines_fit(manuscript: Manuscript, page_height: Int, line: Size, sides: Sides) {
  require page_height >= 0, line <= manuscript.lines.size
  claim can_share(manuscript, page_height, Span { start: line, end: line }, sides)

  empty = Opening { sides, lines: Span { start: line, end: line }, split: line }
  prove empty.is_sound(manuscript, page_height)
}

spec fn picture_within(manuscript: Manuscript, index: Size?, lines: Span) -> Size? {
  picture = try manuscript.pictures.get(try index)
  if lines.has(picture.line) { index } else { none }
}

// The lines that are left stay on their pages, and keep their pictures.
pub proof fn fewer_lines_fit(
  manuscript: Manuscript,
  page_height: Int,
  lines: Span,
  sides: Sides,
  fewer: Span,
) {
  require can_share(manuscript, page_height, lines, sides)
  require lines.start <= fewer.start <= fewer.end <= lines.end
  claim can_share(manuscript, page_height, fewer, sides)

  prove every opening: Opening {
    if opening.lines == lines
        and opening.sides == sides
        and opening.is_sound(manuscript, page_height) {
      can_share(manuscript, page_height, fewer, sides)
    }
  } by {
    trimmed = Opening {
      sides,
      lines: fewer,
      split: opening.split.clamp(fewer.start, fewer.end),
      left_picture: picture_within(manuscript, opening.left_picture, fewer),
      right_picture: picture_within(manuscript, opening.right_picture, fewer),
    }

    fewer_lines_are_shorter(manuscript, opening.left(), trimmed.left())
    fewer_lines_are_shorter(manuscript, opening.right(), trimmed.right())
  }
}

proof fn fewer_lines_are_shorter(manuscript: Manuscript, lines: Span, fewer: Span) {
  require lines.start <= lines.end <= manuscript.lines.size, fewer.end <= manuscript.lines.size
  require fewer.is_empty() or lines.start <= fewer.start <= fewer.end <= lines.end
  claim text_height(manuscript, fewer) <= text_height(manuscript, lines)
}

pub proof fn two_pages_fit(manuscript: Manuscript, page_height: Int, lines: Span, sides: Sides) {
  require can_share(manuscript, page_height, lines, sides)
  claim can_share(manuscript, page_height, lines, :both)

  prove every opening: Opening {
    if opening.lines == lines and opening.is_sound(manuscript, page_height) {
      can_share(manuscript, page_height, lines, :both)
    }
  } by {
    prove Opening { ..opening, sides: :both }.is_sound(manuscript, page_height)
  }
}

// Having fewer lines left never hurts.
pub proof fn can_finish_from_later(
  manuscript: Manuscript,
  book: Book,
  at: Size,
  start: Size,
  later: Size,
) {
  require can_finish(manuscript, book, at, start), start <= later <= manuscript.lines.size
  claim can_finish(manuscript, book, at, later)
  decreases book.opening_count() - at

  prove every end in start..=manuscript.lines.size {
    if at < book.opening_count() and can_start_with(manuscript, book, at, Span { start, end }) {
      can_finish(manuscript, book, at, later)
    }
  } by {
    rest = Span { start: later, end: max(end, later) }
    if later <= end {
      fewer_lines_fit(manuscript, book.page_height, Span { start, end }, book.sides(at), rest)
    } else {
      no_lines_fit(manuscript, book.page_height, later, book.sides(at))
      can_finish_from_later(manuscript, book, at + 1, end, later)
    }
  }
}

// These lines can share the opening `at`, and the later ones can fill the rest of the book.
pub spec fn can_start_with(manuscript: Manuscript, book: Book, at: Size, lines: Span) -> Bool {
  at < book.opening_count()
    and can_share(manuscript, book.page_height, lines, book.sides(at))
    and can_finish(manuscript, book, at + 1, lines.end)
}

// The next line has to go somewhere, so it fits on two facing pages by itself.
pub proof fn next_line_fits(manuscript: Manuscript, book: Book, at: Size, start: Size) {
  require can_finish(manuscript, book, at, start), start < manuscript.lines.size
  claim can_share(manuscript, book.page_height, Span.single(start), :both)
  decreases book.opening_count() - at

  prove every end in start..=manuscript.lines.size {
    if can_start_with(manuscript, book, at, Span { start, end }) {
      can_share(manuscript, book.page_height, Span.single(start), :both)
    }
  } by {
    if end == start {
      next_line_fits(manuscript, book, at + 1, start)
    } else {
      two_pages_fit(manuscript, book.page_height, Span { start, end }, book.sides(at))
      fewer_lines_fit(manuscript, book.page_height, Span { start, end }, :both, Span.single(start))
    }
  }
}

// An opening in the middle of the story never has to be empty, since it could take the next line.
pub proof fn no_delay_is_needed(manuscript: Manuscript, book: Book, at: Size, start: Size) {
  require manuscript.has_valid_story_marks()
  require at < book.opening_count(), at > 0 or start == 0, can_finish(manuscript, book, at, start)
  claim any end in start..=manuscript.lines.size {
    can_start_with(manuscript, book, at, Span { start, end })
      and not delays_surprise(manuscript, Span { start, end })
  }

  if 0 < start < manuscript.lines.size and can_finish(manuscript, book, at + 1, start) {
    next_line_fits(manuscript, book, at, start)
    can_finish_from_later(manuscript, book, at + 1, start, start + 1)
  }
}
