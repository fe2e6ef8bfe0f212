// Why filling each opening as far as it goes finds the least page count.

part of refusal

spec fn is_longest_run(manuscript: Manuscript, book: Book, lines: Span, sides: Sides) -> Bool {
  lines.start <= lines.end <= manuscript.lines.size
    and every end in lines.start..=manuscript.lines.size {
      can_share(manuscript, book.page_height, Span { ..lines, end }, sides) == (end <= lines.end)
    }
}

// The first `pages` pages end at a turn. Whatever the page count, nothing is lost by giving them
// the lines before `start`.
spec fn has_filled(manuscript: Manuscript, book: Book, start: Size, pages: Int) -> Bool {
  start <= manuscript.lines.size
    and 0 <= pages <= book.page_count + 2 * start + 1
    and (book.first_page + pages) % 2 == 0
    and every page_count: PageCount {
      loses_nothing(manuscript, Book { ..book, page_count }, start, pages)
    }
}

spec fn loses_nothing(manuscript: Manuscript, book: Book, start: Size, pages: Size) -> Bool {
  fits_book(manuscript.pins, manuscript, book)
    == if start == manuscript.lines.size {
      book.page_count >= pages
    } else {
      can_finish(manuscript, book, (pages + 1) / 2, start)
    }
}

proof fn longest_run_is_best(manuscript: Manuscript, book: Book, at: Size, lines: Span) {
  require at < book.opening_count(), is_longest_run(manuscript, book, lines, book.sides(at))
  claim can_finish(manuscript, book, at, lines.start)
    == can_finish(manuscript, book, at + 1, lines.end)

  prove every end in lines.start..=lines.end {
    if can_finish(manuscript, book, at + 1, end) { can_finish(manuscript, book, at + 1, lines.end) }
  } by {
    fit.can_finish_from_later(manuscript, book, at + 1, end, lines.end)
  }
}

// A book that ends within the pinned openings is no longer than the one that was refused.
proof fn filling_begins(manuscript: Manuscript, book: Book, start: Size, count: Size) {
  require manuscript.has_valid_marks(book), not fits_book(manuscript.pins, manuscript, book)
  require passes_pins(count, manuscript.pins, book), count <= book.opening_count()
  require is_furthest(start, count, manuscript.pins, manuscript, book)

  spec pages = book.pages_before(count)

  claim has_filled(manuscript, book, start, pages)

  prove every page_count: PageCount {
    loses_nothing(manuscript, Book { ..book, page_count }, start, pages)
  } by {
    other = Book { ..book, page_count }
    if page_count < pages {
      more_pages_still_work(manuscript, other, book)
    } else {
      spare_openings_stay_empty(manuscript, other, count)
      furthest_line_is_best(manuscript, book, start, count, page_count)
    }
  }
}

proof fn furthest_line_is_best(
  manuscript: Manuscript,
  book: Book,
  start: Size,
  count: Size,
  page_count: PageCount,
) {
  require manuscript.has_valid_marks(book)
  require passes_pins(count, manuscript.pins, book), book.pages_before(count) <= page_count
  require is_furthest(start, count, manuscript.pins, manuscript, book)

  spec other = Book { ..book, page_count }

  claim fits_book(manuscript.pins, manuscript, other) == can_finish(manuscript, other, count, start)

  pins = manuscript.pins
  prove every pages: List<Page> {
    if are_acceptable(pages, pins, manuscript, other) {
      can_finish(manuscript, other, count, start)
    }
  } by {
    openings = fit.openings_of(pages, other)
    fit.pages_make_a_candidate(pages, pins, manuscript, other)
    endless.candidate_reaches(openings, count, pins, manuscript, book, page_count)
    fit.pages_finish(pages, manuscript, other, count)
    fit.can_finish_from_later(manuscript, other, count, openings[count - 1].lines.end, start)
  }

  endless.reaching_begins_a_book(start, count, manuscript, book, page_count)
  prove every openings: List<Opening> {
    if openings.size == count
        and lead_to(openings, start, manuscript, other)
        and can_finish(manuscript, other, count, start) {
      fits_book(pins, manuscript, other)
    }
  } by {
    fit.openings_make_a_book(openings, pins, manuscript, other, start)
  }
}

proof fn filling_goes_on(manuscript: Manuscript, book: Book, lines: Span, pages: Int) {
  require has_filled(manuscript, book, lines.start, pages), lines.start < lines.end
  require is_longest_run(manuscript, book, lines, :both)
  require not can_share(
    manuscript,
    book.page_height,
    Span { ..lines, end: manuscript.lines.size },
    :left_only,
  )
  claim has_filled(manuscript, book, lines.end, pages + 2)

  prove every page_count: PageCount {
    loses_nothing(manuscript, Book { ..book, page_count }, lines.end, pages + 2)
  } by {
    other = Book { ..book, page_count }
    spare_openings_stay_empty(manuscript, other, (pages + 1) / 2 + 1)
    if page_count >= pages + 2 {
      longest_run_is_best(manuscript, other, (pages + 1) / 2, lines)
    }
  }
}

proof fn one_more_page_is_enough(manuscript: Manuscript, book: Book, start: Size, pages: Int) {
  require has_filled(manuscript, book, start, pages), start < manuscript.lines.size
  require can_share(
    manuscript,
    book.page_height,
    Span { start, end: manuscript.lines.size },
    :left_only,
  )
  claim every page_count: PageCount {
    fits_book(manuscript.pins, manuscript, Book { ..book, page_count }) == (page_count > pages)
  } by {
    other = Book { ..book, page_count }
    rest = Span { start, end: manuscript.lines.size }
    at = (pages + 1) / 2
    fit.two_pages_fit(manuscript, book.page_height, rest, :left_only)
    spare_openings_stay_empty(manuscript, other, at + 1)
  }
}

proof fn spare_openings_stay_empty(manuscript: Manuscript, book: Book, at: Size) {
  claim can_finish(manuscript, book, at, manuscript.lines.size)
  decreases book.opening_count() - at

  if at < book.opening_count() {
    fit.no_lines_fit(manuscript, book.page_height, manuscript.lines.size, book.sides(at))
    spare_openings_stay_empty(manuscript, book, at + 1)
  }
}

proof fn no_page_count_is_enough(manuscript: Manuscript, book: Book, line: Size) {
  require manuscript.has_valid_story_marks(), line < manuscript.lines.size
  require not can_share(manuscript, book.page_height, Span.single(line), :both)
  claim every page_count: PageCount {
    not fits_book(manuscript.pins, manuscript, Book { ..book, page_count })
  } by {
    other = Book { ..book, page_count }
    prove every pages: List<Page> {
      not are_acceptable(pages, manuscript.pins, manuscript, other)
    } by {
      if are_acceptable(pages, manuscript.pins, manuscript, other) {
        fit.pages_finish(pages, manuscript, other, 0)
        fit.can_finish_from_later(manuscript, other, 0, 0, line)
        fit.next_line_fits(manuscript, other, 0, line)
      }
    }
  }
}

proof fn no_book_fits_more_than_an_endless_one(pins: [Pin], manuscript: Manuscript, book: Book) {
  claim every page_count: PageCount {
    if fits_book(pins, manuscript, Book { ..book, page_count }) {
      fits_endless_book(pins, manuscript, book)
    }
  } by {
    other = Book { ..book, page_count }
    prove every pages: List<Page> {
      if are_acceptable(pages, pins, manuscript, other) {
        fits_endless_book(pins, manuscript, book)
      }
    } by {
      openings = fit.openings_of(pages, other)
      fit.pages_make_a_candidate(pages, pins, manuscript, other)
      endless.candidate_reaches(openings, openings.size, pins, manuscript, book, page_count)
    }
  }
}
