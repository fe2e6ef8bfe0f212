// The things that a plan may give up. What each one costs is in cost.stet.

import ./book { Book }
import ./loss { word_count }
import ./manuscript { Manuscript, Span }
import ./opening { Opening }
import ./story { Story }

// The first three are about the pace. Each of the rest gives up one of the author's requests.
pub type CompromiseKind =
  // An opening has over one and a half times its share of the words.
  | wordy_opening
  // An opening with no large picture has under half its share of the words.
  | sparse_opening
  // An opening has no lines.
  | empty_opening
  // A page with no large picture leaves less than the wanted height for art.
  | crowded_page
  // A scene starts on the page where the one before ends.
  | scene_starts_mid_page
  // A scene starts partway through a spread, so one picture has to serve two scenes.
  | scene_shares_spread
  // A surprise isn't the first line after its turn, so it's in view before it's read.
  | surprise_shown_early
  // An occurrence of a refrain runs over more than one page.
  | refrain_split
  // An occurrence of a refrain is on one page, but not in its usual place.
  | refrain_misplaced
  // An optional picture is left out.
  | picture_dropped
  // An optional pin isn't kept.
  | pin_missed

pub data Compromise {
  kind: CompromiseKind,
  // The number of the page where it begins.
  page: Int,
  // The lines that it's about.
  lines: Span,
  // A sentence for the author, in which lines count from 1.
  explanation: Text,
}

pub spec fn pace_of(opening: Opening, manuscript: Manuscript, book: Book) -> CompromiseKind? {
  words = word_count(manuscript, opening.lines) * book.page_count
  share = manuscript.lines.sum(line => line.words) * opening.sides.page_count()
  is_bare = opening.left_picture is none and opening.right_picture is none
  if opening.lines.is_empty() { return :empty_opening }
  if 2 * words > 3 * share { return :wordy_opening }
  if 2 * words < share and is_bare { :sparse_opening } else { none }
}

pub fn pace_compromise(story: Story, opening: Opening) -> CompromiseKind? {
  claim result == pace_of(opening, story.manuscript, story.book)

  if opening.lines.is_empty() { return :empty_opening }

  // Both are multiplied by the page count, so that nothing is rounded.
  words = i128(story.words(opening.lines)) * story.book.page_count
  share = i128(story.total_words()) * opening.sides.page_count()
  if 2 * words > 3 * share { return :wordy_opening }
  if 2 * words < share and not opening.has_picture() { :sparse_opening } else { none }
}

// Returns how much of the height that's wanted for art a page's text takes. Text that's printed
// over a large picture takes none.
pub fn art_shortfall(story: Story, lines: Span, picture: Size?) -> Int {
  if picture is not none { return 0 }
  max(story.height(lines) + story.book.min_art_height - story.book.page_height, 0)
}
