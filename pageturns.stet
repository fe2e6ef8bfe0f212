// Divides a picture book's manuscript among a fixed number of pages. The rules that its claims keep
// are numbered as in NOTES.md.

import ./src/book { Book, PageCount }
import ./src/compromise { Compromise }
import ./src/explain { list_compromises, no_pin_is_missed_silently, nothing_is_lost_needlessly }
import ./src/fit { only_required_pins_force_a_delay, pinned_words_stay }
import ./src/layout { all_layouts }
import ./src/loss {
  can_keep_every_request, is_about_pace, keeps_or_reports, reports_just_what_is_lost,
}
import ./src/manuscript { Manuscript }
import ./src/page { Page, pages_of }
import ./src/promises
import ./src/refusal { Refusal, check_marks, diagnose }
import ./src/search { best_openings }
import ./src/story { Story }
import ./src/weight { gives_up_least, more_pages_add_no_weight, reported_weight }
import ./src/wish { wishes_of }

// Both lists are in order of page number.
pub data Plan { pages: List<Page>, compromises: List<Compromise> }

// Returns the most even of the plans that give up least of the marks and the room for art.
export fn plan(manuscript: Manuscript, book: Book) -> Plan fails Refusal {
  claim terminates

  // Rule 1: every line is printed once, and in order.
  claim if succeeds { promises.has_every_line_in_order(result.pages, manuscript) }
  claim if succeeds { promises.run_on(result.pages) }

  // Rule 2: the plan has just the pages that were asked for.
  claim if succeeds { promises.has_requested_pages(result.pages, book) }

  // Rule 3: a surprise is behind a turn, no picture gives it away, and no empty opening delays it.
  claim if succeeds { promises.hides_every_surprise(result.pages, manuscript) }
  claim if succeeds {
    promises.subjects_wait_for_every_surprise(result.pages, manuscript)
  }

  claim if succeeds { promises.delays_no_surprise(result.pages, manuscript) }

  // Rule 4: a spread is on facing pages. Every other picture is placed as asked too.
  claim if succeeds { promises.spreads_face(result.pages, manuscript) }
  claim if succeeds { promises.has_required_pictures(result.pages, manuscript) }
  claim if succeeds { promises.pictures_sit_as_asked(result.pages, manuscript) }

  // Rule 5: no page gets more text than it can hold.
  claim if succeeds { promises.all_text_fits(result.pages, manuscript, book) }

  // Rule 6: the author is told of all that's given up, page by page.
  claim if succeeds {
    reports_just_what_is_lost(result.compromises, result.pages, manuscript, book)
  }

  claim if succeeds {
    every pin in manuscript.pins { keeps_or_reports(pin, result.compromises, result.pages) }
  }

  claim if succeeds {
    result.compromises.map(compromise => compromise.page).is_sorted()
  }

  // Rule 7: a book is refused only if it can't be laid out, and the reason that's given is true.
  claim succeeds
    == (manuscript.has_valid_marks(book) and promises.fits_book(manuscript.pins, manuscript, book))
  claim if fails refusal { refusal.is_true(manuscript, book) }

  // Rule 8: if every request can be kept, it is.
  claim if succeeds and can_keep_every_request(manuscript, book) {
    every compromise in result.compromises { is_about_pace(compromise.kind) }
  }

  // Rule 9: no plan gives up less. `more_pages_give_up_no_more`, below, follows from this.
  claim if succeeds {
    gives_up_least(result.compromises, wishes_of(manuscript), manuscript, book)
  }

  // Rule 10: every required pin is kept.
  claim if succeeds {
    promises.pages_keep_required_pins(result.pages, manuscript.pins)
  }

  claim if succeeds {
    promises.moves_no_pinned_words(result.pages, manuscript.pins)
  }

  // Rule 11: each spare page has a subject, chosen as README.md says, and no other page has one.
  claim if succeeds {
    promises.just_spare_pages_have_subjects(result.pages, manuscript)
  }

  claim if succeeds { promises.subjects_lead_on(result.pages, manuscript) }

  check_marks(manuscript, book)
  story = Story(manuscript, book)
  layouts = all_layouts(story)
  openings = best_openings(story, layouts) else fail diagnose(story, layouts)
  pages = pages_of(story, openings)
  compromises = list_compromises(story, openings, pages)
  proof nothing_is_lost_needlessly(story, compromises, wishes_of(manuscript))
  proof pinned_words_stay(pages, manuscript.pins, book)
  proof no_pin_is_missed_silently(compromises, pages, manuscript, book)
  Plan { pages, compromises }
}

// With no required pin, neither the optional ones nor keeping surprises prompt gets a book refused.
pub proof fn only_required_pins_refuse_a_story_that_fits(manuscript: Manuscript, book: Book) {
  require manuscript.has_valid_marks(book)
  require every pin in manuscript.pins { pin.is_optional }
  claim if promises.fits_book_ignoring_pins_and_delays(manuscript, book) {
    not (plan(manuscript, book) fails _)
  }

  only_required_pins_force_a_delay(manuscript, book)
}

pub proof fn more_pages_give_up_no_more(manuscript: Manuscript, book: Book, page_count: PageCount) {
  require page_count >= book.page_count

  spec longer = Book { ..book, page_count }

  claim if plan(manuscript, book) returns _ { not (plan(manuscript, longer) fails _) }
  claim if plan(manuscript, book) returns tight and plan(manuscript, longer) returns roomy {
    reported_weight(roomy.compromises, manuscript, longer)
      <= reported_weight(tight.compromises, manuscript, book)
  }

  if plan(manuscript, book) returns tight {
    more_pages_add_no_weight(tight.compromises, wishes_of(manuscript), manuscript, book, page_count)
  }
}

// Returns a sentence that tells the author why the book was refused.
export fn explain_refusal(refusal: Refusal) -> Text { refusal.text() }
