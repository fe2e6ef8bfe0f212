// Why fitting the lines into openings is the same as finding pages that keep every rule.

part of fit

pub proof fn only_required_pins_force_a_delay(manuscript: Manuscript, book: Book) {
  require manuscript.has_valid_story_marks(), every pin in manuscript.pins { pin.is_optional }
  claim fits_book(manuscript.pins, manuscript, book)
    == fits_book_ignoring_pins_and_delays(manuscript, book)

  prove every pages: List<Page> {
    if keeps_every_rule(pages, manuscript, book) { fits_book(manuscript.pins, manuscript, book) }
  } by {
    pages_finish(pages, manuscript, book, 0)
    openings_make_a_book([], manuscript.pins, manuscript, book, 0)
  }
}

// The line that the story has reached at the page with this index, which may be outside the book.
spec fn line_at(pages: [Page], index: Int) -> Size {
  pages.get(min(index, pages.size) - 1)?.lines.end else 0
}

spec fn picture_at(pages: [Page], index: Int) -> Size? { (try pages.get(index)).picture }

spec fn opening_at(pages: [Page], book: Book, at: Size) -> Opening {
  left = book.left_page(at) - book.first_page
  Opening {
    sides: book.sides(at),
    lines: Span { start: line_at(pages, left), end: line_at(pages, left + 2) },
    split: line_at(pages, left + 1),
    left_picture: picture_at(pages, left),
    right_picture: picture_at(pages, left + 1),
  }
}

pub spec fn openings_of(pages: [Page], book: Book) -> List<Opening> {
  range_list(0, book.opening_count()).map(at => opening_at(pages, book, at))
}

pub proof fn pages_make_openings(pages: [Page], manuscript: Manuscript, book: Book) {
  require keeps_every_rule(pages, manuscript, book), promises.delays_no_surprise(pages, manuscript)
  claim are_pages_of(pages, openings_of(pages, book), manuscript, book)
  claim have_no_delay(openings_of(pages, book), manuscript)

  read_in_order(pages)
  prove every at in 0..book.opening_count() {
    opening_at(pages, book, at).is_sound(manuscript, book.page_height)
  } by {
    text_is_sound(pages, manuscript, book, at)
    pictures_are_sound(pages, manuscript, book, at)
    pictures_are_in_their_opening(pages, manuscript, book, at)
  }

  // If an opening delayed a surprise, so would its first page.
  prove every at in 0..book.opening_count() {
    not delays_surprise(manuscript, opening_at(pages, book, at).lines)
  } by {
    first = pages[book.pages_before(at)]
    lines = opening_at(pages, book, at).lines
    prove if lines.is_empty() {
      first.lines == lines and not promises.faces_text(first, pages)
    }
  }
}

pub proof fn pages_make_a_candidate(
  pages: [Page],
  pins: [Pin],
  manuscript: Manuscript,
  book: Book,
) {
  require are_acceptable(pages, pins, manuscript, book)
  claim is_candidate(openings_of(pages, book), pins, manuscript, book)

  pages_make_openings(pages, manuscript, book)

  // A page keeps a pin just if its opening does.
  pins_are_judged_alike(pages, openings_of(pages, book), pins, manuscript, book)
}

pub proof fn pages_finish(pages: [Page], manuscript: Manuscript, book: Book, at: Size) {
  require manuscript.has_valid_story_marks(),
    keeps_every_rule(pages, manuscript, book),
    at <= book.opening_count()
  claim can_finish(manuscript, book, at, opening_at(pages, book, at).lines.start)
  decreases book.opening_count() - at

  if at == book.opening_count() {
    read_in_order(pages)
  } else {
    pages_finish(pages, manuscript, book, at + 1)
    text_is_sound(pages, manuscript, book, at)
    pictures_are_sound(pages, manuscript, book, at)
    pictures_are_in_their_opening(pages, manuscript, book, at)
  }
}

proof fn text_is_sound(pages: [Page], manuscript: Manuscript, book: Book, at: Size) {
  require keeps_every_rule(pages, manuscript, book), at < book.opening_count()
  claim opening_at(pages, book, at).has_sound_text(manuscript, book.page_height)
}

proof fn pictures_are_sound(pages: [Page], manuscript: Manuscript, book: Book, at: Size) {
  require keeps_every_rule(pages, manuscript, book), at < book.opening_count()
  claim opening_at(pages, book, at).has_sound_pictures(manuscript)
}

proof fn pages_are_in_order(pages: [Page]) {
  require promises.run_on(pages)
  claim every second in 0..pages.size {
    every first in 0..second { pages[first].lines.end <= pages[second].lines.start }
  }
}

pub proof fn pinned_words_stay(pages: [Page], pins: [Pin], book: Book) {
  require promises.has_requested_pages(pages, book),
    promises.run_on(pages),
    promises.pages_keep_required_pins(pages, pins)
  claim promises.moves_no_pinned_words(pages, pins)

  pages_are_in_order(pages)
}

// A required picture is somewhere by its line, and that line is printed nowhere else.
proof fn pictures_are_in_their_opening(
  pages: [Page],
  manuscript: Manuscript,
  book: Book,
  at: Size,
) {
  require keeps_every_rule(pages, manuscript, book), at < book.opening_count()
  claim opening_at(pages, book, at).has_required_pictures(manuscript)

  pages_are_in_order(pages)
}

pub proof fn candidate_makes_a_book(
  openings: [Opening],
  pins: [Pin],
  manuscript: Manuscript,
  book: Book,
) {
  require manuscript.has_valid_story_marks(), is_candidate(openings, pins, manuscript, book)
  claim fits_book(pins, manuscript, book)

  pages = range_list(0, book.page_count).map(at => page_at(openings, manuscript, book, at))
  every_rule_is_kept(pages, openings, manuscript, book)
  surprises_are_prompt(pages, openings, manuscript, book)
  pins_are_judged_alike(pages, openings, pins, manuscript, book)
}

// Adds one opening at a time, after the last that has a required pin.
pub proof fn openings_make_a_book(
  openings: [Opening],
  pins: [Pin],
  manuscript: Manuscript,
  book: Book,
  start: Size,
) {
  require manuscript.has_valid_story_marks(), openings.size <= book.opening_count()
  require begin_book(openings, manuscript, book, start),
    can_finish(manuscript, book, openings.size, start)
  require have_no_delay(openings, manuscript),
    has_pinned_pages(book, pins),
    each_opening_keeps_required_pins(openings, pins, book)
  require every pin in pins { pin.is_optional or book.opening_of(pin.page) < openings.size }
  claim fits_book(pins, manuscript, book)
  decreases book.opening_count() - openings.size

  if openings.size == book.opening_count() {
    candidate_makes_a_book(openings, pins, manuscript, book)
  } else {
    no_delay_is_needed(manuscript, book, openings.size, start)
    prove every next: Opening {
      if next.is_sound(manuscript, book.page_height)
          and next.lines.start == start
          and next.sides == book.sides(openings.size)
          and not delays_surprise(manuscript, next.lines)
          and can_finish(manuscript, book, openings.size + 1, next.lines.end) {
        fits_book(pins, manuscript, book)
      }
    } by {
      openings_make_a_book(openings + [next], pins, manuscript, book, next.lines.end)
    }
  }
}

spec fn page_at(openings: [Opening], manuscript: Manuscript, book: Book, at: Int) -> Page {
  require is_whole_book(openings, manuscript, book), 0 <= at < book.page_count

  number = book.first_page + at
  opening = openings[book.opening_of(number)]
  lines = if number % 2 == 0 { opening.left() } else { opening.right() }
  picture = if number % 2 == 0 { opening.left_picture } else { opening.right_picture }
  Page { number, lines, art_height: book.page_height - text_height(manuscript, lines), picture }
}
