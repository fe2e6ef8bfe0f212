// Why the pages of sound openings keep the promises.

part of page

spec fn opening_with(page: Page, openings: [Opening], story: Story) -> Opening? {
  openings.get(page.number / 2 - story.book.first_page / 2)
}

spec fn is_side_of(page: Page, opening: Opening) -> Bool {
  if page.number % 2 == 0 {
    page.lines == opening.left() and page.picture == opening.left_picture
  } else {
    page.lines == opening.right() and page.picture == opening.right_picture
  }
}

spec fn are_pages_of(pages: [Page], openings: [Opening], story: Story) -> Bool {
  is_whole_book(openings, story)
    and promises.has_requested_pages(pages, story.book)
    and every page in pages {
      opening_with(page, openings, story) is some(opening) and is_side_of(page, opening)
    }
}

// The first page starts the story, and each other starts where the one before it ends.
spec fn run_on(pages: [Page]) -> Bool {
  every at, page in pages {
    page.lines.start <= page.lines.end
      and page.lines.start == if at == 0 { 0 } else { pages[at - 1].lines.end }
  }
}

proof fn read_in_order(pages: [Page]) {
  require pages.size > 0, run_on(pages)
  claim promises.lines_read(pages) == range_list(0, pages[pages.size - 1].lines.end)

  last = pages[pages.size - 1]
  if pages.size > 1 { read_in_order(pages[..pages.size - 1]) }
  prove pages == pages[..pages.size - 1] + [last]
  range_list_join(0, last.lines.start, last.lines.end)
}

proof fn every_line_is_printed(pages: [Page], openings: [Opening], story: Story) {
  require are_pages_of(pages, openings, story)
  claim promises.has_every_line_in_order(pages, story.manuscript)

  prove run_on(pages)
  prove pages[pages.size - 1].lines.end == story.line_count()

  read_in_order(pages)
}
