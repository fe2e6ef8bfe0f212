// The pages of a finished plan.

part page_proofs

import ./book { Book }
import ./manuscript { Manuscript, Span }
import ./opening { Opening, is_whole_book }
import ./promises
import ./story { Story }

pub data Page {
  // An even page is on the left, and faces the odd page after it.
  number: Int,
  // The span is empty if the page has only art.
  lines: Span,
  // The height that the text leaves free.
  art_height: Int,
  // The index of the large picture on this page. Both pages of a spread have it.
  picture: Size?,
}

pub fn pages_of(story: Story, openings: [Opening]) -> List<Page> {
  proved require story.manuscript.has_valid_marks(),
    is_whole_book(openings, story.manuscript, story.book)
  claim promises.has_requested_pages(result, story.book)
  claim promises.has_every_line_in_order(result, story.manuscript)
  claim promises.hides_every_surprise(result, story.manuscript)
  claim promises.spreads_face(result, story.manuscript)
  claim promises.has_required_pictures(result, story.manuscript)
  claim promises.pictures_sit_as_asked(result, story.manuscript)
  claim promises.all_text_fits(result, story.manuscript, story.book)

  pages = List.filled_by(story.book.page_count, at => {
    number = story.book.first_page + at
    opening = openings[story.book.opening_of(number)]
    is_left = number % 2 == 0
    lines = if is_left { opening.left() } else { opening.right() }
    picture = if is_left { opening.left_picture } else { opening.right_picture }
    Page { number, lines, art_height: story.book.page_height - story.height(lines), picture }
  })

  proof every_line_is_printed(pages, openings, story.manuscript, story.book)
  proof surprises_are_hidden(pages, openings, story.manuscript, story.book)
  proof spreads_are_whole(pages, openings, story.manuscript, story.book)
  proof required_pictures_are_placed(pages, openings, story.manuscript, story.book)
  proof pictures_are_by_their_lines(pages, openings, story.manuscript, story.book)
  pages
}
