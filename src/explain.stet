// Tells the author what a plan gave up.

import ./compromise { Compromise, CompromiseKind, art_shortfall, pace_compromise }
import ./opening { Opening }
import ./page { Page }
import ./story { Story }
import ./wish { Wish, wishes_of }

// Returns the compromises in order of their pages.
pub fn list_compromises(story: Story, openings: [Opening], pages: [Page]) -> List<Compromise> {
  wishes = wishes_of(story.manuscript)
  var found = pages.filter_map(page => explain_crowding(story, page))
  for at, opening in openings {
    left_page = story.book.left_page(at)
    if explain_pace(story, opening, left_page) is some(compromise) { found.push(compromise) }

    broken = wishes.filter(wish => wish.concerns(opening.lines) and not wish.is_met(opening))
    found.append(broken.map(wish => explain_wish(wish, opening, left_page)))
  }

  found.sorted_by(compromise => (compromise.page, Int(compromise.kind)))
}

fn explain_crowding(story: Story, page: Page) -> Compromise? {
  if art_shortfall(story, page.lines, page.picture) == 0 { return none }

  explanation = "The text on page {page.number} leaves a height of {page.art_height} for art, "
    + "where {story.book.min_art_height} was wanted."
  Compromise { kind: :crowded_page, page: page.number, lines: page.lines, explanation }
}

fn explain_pace(story: Story, opening: Opening, left_page: Int) -> Compromise? {
  kind = try pace_compromise(story, opening)
  page = if opening.sides is :right_only { left_page + 1 } else { left_page }
  place = if opening.sides is :both { "pages {page}-{page + 1}" } else { "page {page}" }
  explanation = if kind is :empty_opening {
    "No line falls on {place}, so the art has to carry the story there."
  } else {
    verb = if kind is :wordy_opening { "lingers on" } else { "hurries past" }
    "The reader {verb} {place}, with {words_against_share(story, opening)}."
  }

  Compromise { kind, page, lines: opening.lines, explanation }
}

fn words_against_share(story: Story, opening: Opening) -> Text {
  words = story.words(opening.lines).with_noun("word", "words")
  share = F64(story.total_words() * opening.sides.page_count()) / F64(story.book.page_count)
  "{words} where an even pace would give {share.to_fixed(1)}"
}

fn explain_wish(wish: Wish, opening: Opening, left_page: Int) -> Compromise {
  page = if wish.lines.start < opening.split { left_page } else { left_page + 1 }
  line = wish.lines.start + 1
  explanation: Text = match wish.goal {
    :starts_page => "The scene at line {line} starts partway down page {page}."
    :starts_spread => "The scene at line {line} shares the picture on pages "
      + "{left_page}-{left_page + 1} with the scene before."
    :follows_turn => "The surprise at line {line} can be seen on page {page} before it's read, "
      + "since the turn comes before line {opening.lines.start + 1}."
    :stays_whole => "The refrain at lines {line}-{wish.lines.end} runs past the end of page {page}."
    :sits(placement) => "The refrain at line {line}, on page {page}, isn't {placement.phrase}."
    :shows(picture) => "Picture {picture + 1}, for line {line} on page {page}, is left out to "
      + "make room for the text or for another picture."
  }

  Compromise { kind: wish.compromise(), page, lines: wish.lines, explanation }
}
