// The pages of a finished plan.

part page_proofs

import ./book { Book }
import ./manuscript { Manuscript, Span }
import ./opening { Opening, have_no_delay, is_whole_book }
import ./pin { Pin, each_opening_keeps_required_pins, has_pinned_pages }
import ./promises
import ./story { Story }

pub data Page {
  // An even page is on the left, and faces the odd page after it.
  number: Int,
  // The span is empty if the page has only art.
  lines: Span,
  // The height that the text leaves free.
  art_height: Int,
  // The index of the large picture on this page. Both pages of a spread have it.
  picture: Size?,
  // The index of the line to draw, if the page has no lines and no large picture.
  subject: Size? = none,
}

pub fn pages_of(story: Story, openings: [Opening]) -> List<Page> {
  proved require story.manuscript.has_valid_story_marks(),
    is_whole_book(openings, story.manuscript, story.book)
  claim are_pages_of(result, openings, story.manuscript, story.book)
  claim promises.keeps_every_rule(result, story.manuscript, story.book)
  claim promises.just_spare_pages_have_subjects(result, story.manuscript)
  claim promises.subjects_lead_on(result, story.manuscript)
  claim promises.subjects_wait_for_every_surprise(result, story.manuscript)
  claim if have_no_delay(openings, story.manuscript) {
    promises.delays_no_surprise(result, story.manuscript)
  }

  claim if has_pinned_pages(story.book, story.manuscript.pins)
      and each_opening_keeps_required_pins(openings, story.manuscript.pins, story.book) {
    promises.pages_keep_required_pins(result, story.manuscript.pins)
  }

  pages = List.filled_by(story.book.page_count, at => {
    number = story.book.first_page + at
    opening = openings[story.book.opening_of(number)]
    is_left = number % 2 == 0
    lines = if is_left { opening.left() } else { opening.right() }
    picture = if is_left { opening.left_picture } else { opening.right_picture }
    art_height = story.book.page_height - story.height(lines)
    is_spare = lines.is_empty() and picture is none
    subject = if is_spare { choose_subject(story, opening, lines.start) } else { none }
    Page { number, lines, art_height, picture, subject }
  })

  proof every_rule_is_kept(pages, openings, story.manuscript, story.book)
  proof subjects_are_well_chosen(pages, openings, story)
  proof surprises_are_prompt(pages, openings, story.manuscript, story.book)
  proof pins_are_judged_alike(pages, openings, story.manuscript.pins, story.manuscript, story.book)
  pages
}

// Returns the line to draw on a spare page of this opening. That's `next`, the first line after the
// page, unless the story is over or it's a surprise that's still behind a turn.
fn choose_subject(story: Story, opening: Opening, next: Size) -> Size? {
  if story.line_count() == 0 { return none }
  if next == story.line_count() { return next - 1 }

  is_surprise = story.manuscript.surprises.any(surprise => surprise.payoff == next)
  if is_surprise and not opening.lines.has(next) { next - 1 } else { next }
}
