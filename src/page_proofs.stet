// Why the pages of sound openings keep the promises.

part of page

spec fn opening_with(page: Page, openings: [Opening], story: Story) -> Opening? {
  openings.get(page.number / 2 - story.book.first_page / 2)
}

spec fn is_side_of(page: Page, opening: Opening) -> Bool {
  if page.number % 2 == 0 {
    page.lines == opening.left() and page.picture == opening.left_picture
  } else {
    page.lines == opening.right() and page.picture == opening.right_picture
  }
}

spec fn are_pages_of(pages: [Page], openings: [Opening], story: Story) -> Bool {
  is_whole_book(openings, story)
    and promises.has_requested_pages(pages, story.book)
    and every page in pages {
      opening_with(page, openings, story) is some(opening) and is_side_of(page, opening)
    }
}

// The first page starts the story, and each other starts where the one before it ends.
spec fn run_on(pages: [Page]) -> Bool {
  every at, page in pages {
    page.lines.start <= page.lines.end
      and page.lines.start == if at == 0 { 0 } else { pages[at - 1].lines.end }
  }
}

proof fn read_in_order(pages: [Page]) {
  require pages.size > 0, run_on(pages)
  claim promises.lines_read(pages) == range_list(0, pages[pages.size - 1].lines.end)

  if pages.size > 1 { read_in_order(pages[..pages.size - 1]) }
}

proof fn every_line_is_printed(pages: [Page], openings: [Opening], story: Story) {
  require are_pages_of(pages, openings, story)
  claim promises.has_every_line_in_order(pages, story.manuscript)

  read_in_order(pages)
}

spec fn are_in_order(openings: [Opening]) -> Bool {
  every second in 0..openings.size {
    every first in 0..second { openings[first].lines.end <= openings[second].lines.start }
  }
}

proof fn openings_are_in_order(openings: [Opening], story: Story) {
  require is_whole_book(openings, story)
  claim are_in_order(openings)
}

proof fn surprises_are_hidden(pages: [Page], openings: [Opening], story: Story) {
  require story.manuscript.has_valid_marks(), are_pages_of(pages, openings, story)
  claim promises.hides_every_surprise(pages, story.manuscript)

  openings_are_in_order(openings, story)
}

proof fn spreads_are_whole(pages: [Page], openings: [Opening], story: Story) {
  require are_pages_of(pages, openings, story)
  claim promises.spreads_face(pages, story.manuscript)

  openings_are_in_order(openings, story)
  prove every at, page in pages {
    if promises.picture_on(page, story.manuscript) is some(picture) and picture.kind is :spread(_) {
      any other in pages { promises.face_each_other(page, other) }
    }
  } by {
    prove promises.face_each_other(page, pages[if page.number % 2 == 0 { at + 1 } else { at - 1 }])
  }
}

proof fn required_pictures_are_placed(pages: [Page], openings: [Opening], story: Story) {
  require story.manuscript.has_valid_marks(), are_pages_of(pages, openings, story)
  claim promises.has_required_pictures(pages, story.manuscript)

  prove every at, picture in story.manuscript.pictures {
    if not picture.is_optional {
      any page in pages { page.picture == at }
    }
  } by {
    picture_is_placed(pages, openings, story, at, openings.size - 1)
  }
}

// Walks back from the opening `last` to the one that has the picture's line.
proof fn picture_is_placed(pages: [Page], openings: [Opening], story: Story, at: Size, last: Size) {
  require are_pages_of(pages, openings, story), last < openings.size
  require story.manuscript.pictures.get(at) is some(picture)
    and not picture.is_optional
    and picture.line < openings[last].lines.end
  claim any page in pages { page.picture == at }

  left = story.book.left_page(last) - story.book.first_page
  if story.manuscript.pictures[at].line < openings[last].lines.start {
    picture_is_placed(pages, openings, story, at, last - 1)
  } else if openings[last].left_picture == at {
    prove pages[left].picture == at
  } else {
    prove pages[left + 1].picture == at
  }
}
