// Tells the author what a plan gave up.

part explain_proofs

import ./book { Book }
import ./compromise { Compromise, CompromiseKind, art_shortfall, pace_compromise, pace_of }
import ./fit { openings_of, pages_make_a_candidate }
import ./loss {
  Loss, View, can_keep_every_request, gives_up, is_about_pace, is_lost, is_reported,
  keeps_every_request, keeps_or_reports, loss_of, reports_just_what_is_lost, view_of,
}
import ./manuscript { Manuscript, Picture, Span }
import ./opening { Opening }
import ./page { Page, are_pages_of }
import ./pin { Pin, pins_at, pins_by_opening }
import ./promises
import ./story { Story }
import ./weight {
  broken_wishes_weight, gives_up_least, layout_weight, opening_weight, page_weight, pin_weight,
  reported_weight, total_pin_weight, total_weight,
}
import ./wish { Wish, wishes_of }

// Returns the compromises in order of their pages.
pub fn list_compromises(story: Story, openings: [Opening], pages: [Page]) -> List<Compromise> {
  proved require story.manuscript.has_valid_marks(story.book),
    are_pages_of(pages, openings, story.manuscript, story.book)
  claim reports_just_what_is_lost(result, pages, story.manuscript, story.book)
  claim reported_weight(result, story.manuscript, story.book)
    == total_weight(openings, wishes_of(story.manuscript), story.manuscript, story.book)

  wishes = wishes_of(story.manuscript)
  pins = pins_by_opening(story.manuscript.pins, story.book)
  var found = explain_pages(story, pages)
  for at, opening in openings {
    invariant every loss: Loss {
      is_reported(loss, found)
        == (is_lost(loss, pages, story.manuscript, story.book)
          and (loss.kind is :crowded_page or loss.page < story.book.left_page(at)))
    }

    invariant reported_weight(found, story.manuscript, story.book)
      == crowding_of(pages, story)
        + openings[..at].sum(done => broken_wishes_weight(done, wishes))
        + total_pin_weight(openings[..at], story.manuscript.pins, story.book)

    proof opening_is_judged_alike(story, openings, pages, at)
    proof missed_pins_are_lost(story, openings, pages, at)
    found.append(explain_opening(story, opening, story.book.left_page(at), wishes))
    found.append(explain_pins(opening, pins[at]))
  }

  proof weights_add_up(story, openings, pages, wishes, openings.size)
  found.sorted_by(compromise => (compromise.page, Int(compromise.kind)))
}

fn explain_pages(story: Story, pages: [Page]) -> List<Compromise> {
  proved require promises.has_requested_pages(pages, story.book)
  proved require every page in pages { page.lines.start <= page.lines.end <= story.line_count() }
  proved require promises.all_text_fits(pages, story.manuscript, story.book)
  claim every loss: Loss {
    is_reported(loss, result)
      == (loss.kind is :crowded_page and is_lost(loss, pages, story.manuscript, story.book))
  }

  claim reported_weight(result, story.manuscript, story.book) == crowding_of(pages, story)

  pages.filter_map(page => explain_crowding(story, page))
}

fn explain_opening(
  story: Story,
  opening: Opening,
  left_page: Int,
  wishes: [Wish],
) -> List<Compromise> {
  proved require every wish: Wish { wishes.has(wish) == wish.is_marked(story.manuscript) }
  claim every loss: Loss {
    is_reported(loss, result)
      == (is_pace_loss(loss, story, opening, left_page)
        or is_wish_loss(loss, story.manuscript, opening, left_page))
  }

  claim reported_weight(result, story.manuscript, story.book)
    == broken_wishes_weight(opening, wishes)

  broken = wishes.filter(wish => wish.concerns(opening.lines) and not wish.is_met(opening))
  var found = broken.map(wish => explain_wish(story, wish, opening, left_page))
  if explain_pace(story, opening, left_page) is some(compromise) { found.push(compromise) }
  found
}

fn explain_crowding(story: Story, page: Page) -> Compromise? {
  if art_shortfall(story, page.lines, page.picture) == 0 { return none }

  explanation = "The text on page {page.number} leaves a height of {page.art_height} for art, "
    + "where {story.book.min_art_height} was wanted."
  Compromise { kind: :crowded_page, page: page.number, lines: page.lines, explanation }
}

fn explain_pace(story: Story, opening: Opening, left_page: Int) -> Compromise? {
  claim every loss: Loss {
    (result is some(found) and loss_of(found) == loss)
      == is_pace_loss(loss, story, opening, left_page)
  }

  kind = try pace_compromise(story, opening)
  page = if opening.sides is :right_only { left_page + 1 } else { left_page }
  place = if opening.sides is :both { "pages {page}-{page + 1}" } else { "page {page}" }
  explanation = if kind is :empty_opening {
    "No line falls on {place}, so the art has to carry the story there."
  } else {
    verb = if kind is :wordy_opening { "lingers on" } else { "hurries past" }
    "The reader {verb} {place}, with {words_against_share(story, opening)}."
  }

  Compromise { kind, page, lines: opening.lines, explanation }
}

fn words_against_share(story: Story, opening: Opening) -> Text {
  words = story.words(opening.lines).with_noun("word", "words")
  share = F64(story.total_words() * opening.sides.page_count()) / F64(story.book.page_count)
  rounded = share.to_fixed(1)
  amount: Text = if rounded == "0.0" { "less than 0.1" } else { rounded }
  "{words} where an even pace would give {amount}"
}

fn explain_wish(story: Story, wish: Wish, opening: Opening, left_page: Int) -> Compromise {
  claim loss_of(result) == loss_from(wish, opening, left_page)

  page = if wish.lines.start < opening.split { left_page } else { left_page + 1 }
  line = wish.lines.start + 1
  explanation: Text = match wish.goal {
    :starts_page if height_above(story, opening, wish.lines.start) == 0 =>
      "The scene at line {line} shares page {page} with the scene before."
    :starts_page => "The scene at line {line} starts partway down page {page}."
    :starts_spread => "The scene at line {line} shares the picture on pages "
      + "{left_page}-{left_page + 1} with the scene before."
    :follows_turn => "The surprise at line {line} can be seen on page {page} before it's read, "
      + "since the turn comes before line {opening.lines.start + 1}."
    :stays_whole => "The refrain at lines {line}-{wish.lines.end} runs past the end of page {page}."
    :sits(:top_of_page) if height_above(story, opening, wish.lines.start) == 0 =>
      "The refrain at line {line}, on page {page}, isn't first on its page."
    :sits(placement) => "The refrain at line {line}, on page {page}, isn't {placement.phrase}."
    :shows(picture) => "Picture {picture + 1}, for line {line} on page {page}, is left out "
      + "{reason_to_drop(story, story.manuscript.pictures[picture], opening)}."
  }

  Compromise { kind: wish.compromise(), page, lines: wish.lines, explanation }
}

fn height_above(story: Story, opening: Opening, line: Size) -> Int {
  story.height(Span { start: opening.page_with(line).start, end: line })
}

fn reason_to_drop(story: Story, picture: Picture, opening: Opening) -> Text {
  height = story.manuscript.lines[picture.line].height
  if picture.kind is :full_page(room) | :spread(room) and room < height {
    return "because the line has a height of {height}, and the picture has room for only {room}"
  }

  if opening.sides is not :both and picture.kind is not :full_page(_) {
    return "because no page of the story faces that one"
  }

  // All that can count against a picture that has room is the scenes that would share it.
  if not opening.has_picture() and opening.picture_fits(story, picture, :both) {
    return "because several scenes would have to share it"
  }

  "to make room for the text or for another picture"
}

fn explain_pins(opening: Opening, pins: [Pin]) -> List<Compromise> {
  claim every loss: Loss {
    is_reported(loss, result) == is_pin_loss(loss, opening, pins)
  }

  claim every manuscript: Manuscript {
    every book: Book {
      reported_weight(result, manuscript, book) == pin_weight(opening, pins)
    }
  }

  pins.filter(pin => not pin.is_kept(opening)).map(pin => explain_pin(pin, opening))
}

fn explain_pin(pin: Pin, opening: Opening) -> Compromise {
  claim loss_of(result) == loss_from_pin(pin, opening)

  actual = pin.page_lines(opening)
  wanted: Text = match pin.kind {
    :has(run) => name_lines(run)
    :has_only(run) => "only {name_lines(run)}"
    :has_no_lines => "no lines"
  }

  explanation = "Page {pin.page} was to have {wanted}, but has {name_lines(actual)}."
  Compromise { kind: :pin_missed, page: pin.page, lines: pin.run() else actual, explanation }
}

fn name_lines(lines: Span) -> Text {
  match lines.end - lines.start {
    0 => "no lines"
    1 => "line {lines.end}"
    else => "lines {lines.start + 1}-{lines.end}"
  }
}
