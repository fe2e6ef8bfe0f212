// Why the pages of sound openings keep the promises.

part of page

spec fn opening_with(page: Page, openings: [Opening], book: Book) -> Opening? {
  openings.get(page.number / 2 - book.first_page / 2)
}

spec fn is_side_of(page: Page, opening: Opening) -> Bool {
  if page.number % 2 == 0 {
    page.lines == opening.left() and page.picture == opening.left_picture
  } else {
    page.lines == opening.right() and page.picture == opening.right_picture
  }
}

pub spec fn are_pages_of(
  pages: [Page],
  openings: [Opening],
  manuscript: Manuscript,
  book: Book,
) -> Bool {
  is_whole_book(openings, manuscript, book)
    and promises.has_requested_pages(pages, book)
    and every page in pages {
      opening_with(page, openings, book) is some(opening)
        and is_side_of(page, opening)
        and page.art_height == book.page_height - promises.text_height(manuscript, page.lines)
    }
}

pub proof fn read_in_order(pages: [Page]) {
  require pages.size > 0, promises.run_on(pages)
  claim promises.lines_read(pages) == range_list(0, pages[pages.size - 1].lines.end)

  if pages.size > 1 { read_in_order(pages[..pages.size - 1]) }
}

proof fn every_line_is_printed(
  pages: [Page],
  openings: [Opening],
  manuscript: Manuscript,
  book: Book,
) {
  require are_pages_of(pages, openings, manuscript, book)
  claim promises.has_every_line_in_order(pages, manuscript) and promises.run_on(pages)

  read_in_order(pages)
}

spec fn are_in_order(openings: [Opening]) -> Bool {
  every second in 0..openings.size {
    every first in 0..second { openings[first].lines.end <= openings[second].lines.start }
  }
}

proof fn openings_are_in_order(openings: [Opening], manuscript: Manuscript, book: Book) {
  require is_whole_book(openings, manuscript, book)
  claim are_in_order(openings)
}

proof fn surprises_are_hidden(
  pages: [Page],
  openings: [Opening],
  manuscript: Manuscript,
  book: Book,
) {
  require manuscript.has_valid_story_marks(), are_pages_of(pages, openings, manuscript, book)
  claim promises.hides_every_surprise(pages, manuscript)

  openings_are_in_order(openings, manuscript, book)
}

proof fn spreads_are_whole(pages: [Page], openings: [Opening], manuscript: Manuscript, book: Book) {
  require are_pages_of(pages, openings, manuscript, book)
  claim promises.spreads_face(pages, manuscript)

  openings_are_in_order(openings, manuscript, book)
  prove every at, page in pages {
    if promises.picture_on(page, manuscript) is some(picture) and picture.kind is :spread(_) {
      any other in pages { promises.face_each_other(page, other) }
    }
  } by {
    prove promises.face_each_other(page, pages[if page.number % 2 == 0 { at + 1 } else { at - 1 }])
  }
}

proof fn required_pictures_are_placed(
  pages: [Page],
  openings: [Opening],
  manuscript: Manuscript,
  book: Book,
) {
  require manuscript.has_valid_story_marks(), are_pages_of(pages, openings, manuscript, book)
  claim promises.has_required_pictures(pages, manuscript)

  prove every at, picture in manuscript.pictures {
    if not picture.is_optional {
      any page in pages { page.picture == at }
    }
  } by {
    picture_is_placed(pages, openings, manuscript, book, at, openings.size - 1)
  }
}

// Walks back from the opening `last` to the one that has the picture's line.
proof fn picture_is_placed(
  pages: [Page],
  openings: [Opening],
  manuscript: Manuscript,
  book: Book,
  at: Size,
  last: Size,
) {
  require are_pages_of(pages, openings, manuscript, book), last < openings.size
  require manuscript.pictures.get(at) is some(picture)
    and not picture.is_optional
    and picture.line < openings[last].lines.end
  claim any page in pages { page.picture == at }

  left = book.left_page(last) - book.first_page
  if manuscript.pictures[at].line < openings[last].lines.start {
    picture_is_placed(pages, openings, manuscript, book, at, last - 1)
  } else if openings[last].left_picture == at {
    prove pages[left].picture == at
  } else {
    prove pages[left + 1].picture == at
  }
}

proof fn pictures_are_by_their_lines(
  pages: [Page],
  openings: [Opening],
  manuscript: Manuscript,
  book: Book,
) {
  require are_pages_of(pages, openings, manuscript, book)
  claim promises.pictures_sit_as_asked(pages, manuscript)

  prove every at, page in pages {
    if promises.picture_on(page, manuscript) is some(picture)
        and not promises.prints(page, picture.line) {
      promises.faces_line(page, picture.line, pages)
    }
  } by {
    other = pages[if page.number % 2 == 0 { at + 1 } else { at - 1 }]
    prove promises.face_each_other(page, other)
  }
}

pub proof fn every_rule_is_kept(
  pages: [Page],
  openings: [Opening],
  manuscript: Manuscript,
  book: Book,
) {
  require manuscript.has_valid_story_marks(), are_pages_of(pages, openings, manuscript, book)
  claim promises.keeps_every_rule(pages, manuscript, book)

  every_line_is_printed(pages, openings, manuscript, book)
  surprises_are_hidden(pages, openings, manuscript, book)
  spreads_are_whole(pages, openings, manuscript, book)
  required_pictures_are_placed(pages, openings, manuscript, book)
  pictures_are_by_their_lines(pages, openings, manuscript, book)
}

pub proof fn surprises_are_prompt(
  pages: [Page],
  openings: [Opening],
  manuscript: Manuscript,
  book: Book,
) {
  require are_pages_of(pages, openings, manuscript, book)
  claim if have_no_delay(openings, manuscript) { promises.delays_no_surprise(pages, manuscript) }

  prove every at, page in pages {
    if page.lines.is_empty()
        and opening_with(page, openings, book) is some(opening)
        and not opening.lines.is_empty() {
      promises.faces_text(page, pages)
    }
  } by {
    prove promises.face_each_other(page, pages[if page.number % 2 == 0 { at + 1 } else { at - 1 }])
  }
}

pub proof fn pins_are_judged_alike(
  pages: [Page],
  openings: [Opening],
  pins: [Pin],
  manuscript: Manuscript,
  book: Book,
) {
  require are_pages_of(pages, openings, manuscript, book)
  claim promises.pages_keep_required_pins(pages, pins)
    == (has_pinned_pages(book, pins) and each_opening_keeps_required_pins(openings, pins, book))

  prove every pin in pins {
    promises.pages_keep_pin(pages, pin)
      == (book.has_page(pin.page) and pin.is_kept(openings[book.opening_of(pin.page)]))
  } by {
    if book.has_page(pin.page) { prove pages[pin.page - book.first_page].number == pin.page }
  }
}

// Walks back from the page `last` to the one that has the line.
proof fn line_is_printed(pages: [Page], line: Size, last: Size) {
  require promises.run_on(pages), last < pages.size, line < pages[last].lines.end
  claim any page in pages { promises.prints(page, line) }

  if line < pages[last].lines.start { line_is_printed(pages, line, last - 1) }
}

proof fn later_openings_are_behind_turns(
  pages: [Page],
  openings: [Opening],
  manuscript: Manuscript,
  book: Book,
  at: Size,
) {
  require are_pages_of(pages, openings, manuscript, book), at < pages.size

  spec opening = openings[book.opening_of(pages[at].number)]

  claim every line in 0..manuscript.lines.size {
    promises.is_behind_turn(line, pages[at], pages) == (line >= opening.lines.end)
  } by {
    openings_are_in_order(openings, manuscript, book)
    line_is_printed(pages, line, pages.size - 1)
  }
}

proof fn subjects_are_well_chosen(pages: [Page], openings: [Opening], story: Story) {
  require story.manuscript.has_valid_story_marks(),
    are_pages_of(pages, openings, story.manuscript, story.book)
  require every page in pages {
    opening = openings[story.book.opening_of(page.number)]
    page.subject is none
      or (page.lines.is_empty() and page.subject == choose_subject(story, opening, page.lines.end))
  }

  claim promises.subjects_lead_on(pages, story.manuscript)
  claim promises.subjects_wait_for_every_surprise(pages, story.manuscript)

  prove every at, page in pages {
    every line in 0..story.line_count() {
      promises.is_behind_turn(line, page, pages)
        == (line >= openings[story.book.opening_of(page.number)].lines.end)
    }
  } by {
    later_openings_are_behind_turns(pages, openings, story.manuscript, story.book, at)
  }
}
