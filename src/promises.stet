// What's proved of every plan, in terms of its pages alone. None of this calls the planner's code.

import ./book { Book }
import ./manuscript { Manuscript }
import ./page { Page }

pub spec fn has_requested_pages(pages: [Page], book: Book) -> Bool {
  pages.size == book.page_count and every at, page in pages { page.number == book.first_page + at }
}

// The lines that a reader meets, from the first page to the last.
pub spec fn lines_read(pages: [Page]) -> [Int] {
  pages.flat_map(page => range_list(page.lines.start, page.lines.end))
}

pub spec fn has_every_line_in_order(pages: [Page], manuscript: Manuscript) -> Bool {
  lines_read(pages) == range_list(0, manuscript.lines.size)
}
