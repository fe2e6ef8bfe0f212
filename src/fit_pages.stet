// Why fitting the lines into openings is the same as finding pages that keep every rule.

part of fit

pub proof fn fits_if_it_can_be_made(manuscript: Manuscript, book: Book) {
  require manuscript.has_valid_marks()
  claim if can_be_made(manuscript, book) { can_finish(manuscript, book, 0, 0) }

  prove every pages: List<Page> {
    if keeps_every_rule(pages, manuscript, book) { can_finish(manuscript, book, 0, 0) }
  } by {
    pages_finish(pages, manuscript, book, 0)
  }
}

// The line that the story has reached at the page with this index, which may be outside the book.
spec fn line_at(pages: [Page], index: Int) -> Size {
  pages.get(min(index, pages.size) - 1)?.lines.end else 0
}

spec fn picture_at(pages: [Page], index: Int) -> Size? { (try pages.get(index)).picture }

spec fn opening_at(pages: [Page], book: Book, at: Size) -> Opening {
  left = book.left_page(at) - book.first_page
  Opening {
    sides: book.sides(at),
    lines: Span { start: line_at(pages, left), end: line_at(pages, left + 2) },
    split: line_at(pages, left + 1),
    left_picture: picture_at(pages, left),
    right_picture: picture_at(pages, left + 1),
  }
}

proof fn pages_finish(pages: [Page], manuscript: Manuscript, book: Book, at: Size) {
  require manuscript.has_valid_marks(),
    keeps_every_rule(pages, manuscript, book),
    at <= book.opening_count()
  claim can_finish(manuscript, book, at, opening_at(pages, book, at).lines.start)
  decreases book.opening_count() - at

  if at == book.opening_count() {
    read_in_order(pages)
    prove pages[pages.size - 1].lines.end == manuscript.lines.size
  } else {
    opening = opening_at(pages, book, at)
    pages_finish(pages, manuscript, book, at + 1)
    text_is_sound(pages, manuscript, book, at)
    pictures_are_sound(pages, manuscript, book, at)
    pictures_are_in_their_opening(pages, manuscript, book, at)
    prove opening.is_sound(manuscript, book.page_height)
    prove can_start_with(manuscript, book, at, opening.lines)
  }
}

proof fn text_is_sound(pages: [Page], manuscript: Manuscript, book: Book, at: Size) {
  require keeps_every_rule(pages, manuscript, book), at < book.opening_count()
  claim opening_at(pages, book, at).has_sound_text(manuscript, book.page_height)
}

proof fn pictures_are_sound(pages: [Page], manuscript: Manuscript, book: Book, at: Size) {
  require keeps_every_rule(pages, manuscript, book), at < book.opening_count()
  claim opening_at(pages, book, at).has_sound_pictures(manuscript)
}

proof fn pages_are_in_order(pages: [Page]) {
  require promises.run_on(pages)
  claim every second in 0..pages.size {
    every first in 0..second { pages[first].lines.end <= pages[second].lines.start }
  }
}

// A required picture is somewhere by its line, and that line is printed nowhere else.
proof fn pictures_are_in_their_opening(
  pages: [Page],
  manuscript: Manuscript,
  book: Book,
  at: Size,
) {
  require keeps_every_rule(pages, manuscript, book), at < book.opening_count()
  claim opening_at(pages, book, at).has_required_pictures(manuscript)

  pages_are_in_order(pages)
}
