// Divides a picture book's manuscript among a fixed number of pages.

import ./src/book { Book }
import ./src/manuscript { Manuscript }
import ./src/page { Page, pages_of }
import ./src/refusal { Refusal, check_marks, diagnose }
import ./src/search { best_openings }
import ./src/story { Story }

pub data Plan { pages: List<Page> }

// Returns the plan that best balances the reading pace against room for art.
export fn plan(manuscript: Manuscript, book: Book) -> Plan fails Refusal {
  check_marks(manuscript)
  story = Story(manuscript, book)
  openings = best_openings(story) else fail diagnose(story)
  Plan { pages: pages_of(story, openings) }
}

// Returns a sentence that tells the author why the book was refused.
export fn explain_refusal(refusal: Refusal) -> Text { refusal.text() }
