// The weight of the requests that a plan gives up. None of this runs. It's what the first step of
// the ranking is proved against.

part weight_proofs

import ./book { Book, PageCount }
import ./compromise { Compromise }
import ./cost
import ./fit { candidate_makes_a_book, is_candidate, openings_of, pages_make_a_candidate }
import ./manuscript { Manuscript, Span }
import ./opening { Opening }
import ./page { Page }
import ./pin { Pin, pins_at }
import ./promises { are_acceptable, fits_book, text_height }
import ./wish { Wish, are_wishes_of }

pub spec fn reported_weight(compromises: [Compromise], manuscript: Manuscript, book: Book) -> Int {
  compromises.sum(compromise => compromise_weight(compromise, manuscript, book))
}

pub spec fn compromise_weight(compromise: Compromise, manuscript: Manuscript, book: Book) -> Int {
  match compromise.kind {
    :wordy_opening | :sparse_opening | :empty_opening => 0
    :crowded_page => crowded_weight(compromise.lines, manuscript, book)
    :scene_starts_mid_page => cost.scene_starts_mid_page_weight
    :scene_shares_spread => cost.scene_shares_spread_weight
    :surprise_shown_early => cost.surprise_shown_early_weight
    :refrain_split => cost.refrain_split_weight
    :refrain_misplaced => cost.refrain_misplaced_weight
    :picture_dropped => cost.picture_dropped_weight
    :pin_missed => cost.pin_missed_weight
  }
}

pub spec fn lost_art_height(lines: Span, manuscript: Manuscript, book: Book) -> Int {
  if not lines.start <= lines.end <= manuscript.lines.size { return 0 }
  max(book.min_art_height - (book.page_height - text_height(manuscript, lines)), 0)
}

// For a lost fraction f, this is f + f² times a dropped picture's weight, rounded up.
pub spec fn crowded_weight(lines: Span, manuscript: Manuscript, book: Book) -> Int {
  opaque

  claim result > 0

  lost = lost_art_height(lines, manuscript, book)
  wanted = book.min_art_height

  // Such a page isn't crowded, so no plan reports it, and any weight will do.
  if lost <= 0 or wanted <= 0 { return 1 }

  scaled = cost.picture_dropped_weight * (lost * wanted + lost * lost)
  (scaled + wanted * wanted - 1) / (wanted * wanted)
}

pub spec fn page_weight(lines: Span, picture: Size?, manuscript: Manuscript, book: Book) -> Int {
  is_crowded = picture is none and lost_art_height(lines, manuscript, book) > 0
  if is_crowded { crowded_weight(lines, manuscript, book) } else { 0 }
}

pub spec fn art_weight(opening: Opening, manuscript: Manuscript, book: Book) -> Int {
  page_weight(opening.left(), opening.left_picture, manuscript, book)
    + page_weight(opening.right(), opening.right_picture, manuscript, book)
}

pub spec fn wish_weight(opening: Opening, wish: Wish) -> Int {
  if wish.concerns(opening.lines) and not wish.is_met(opening) {
    cost.goal_weight(wish.goal)
  } else {
    0
  }
}

pub spec fn broken_wishes_weight(opening: Opening, wishes: [Wish]) -> Int {
  wishes.sum(wish => wish_weight(opening, wish))
}

pub spec fn opening_weight(
  opening: Opening,
  wishes: [Wish],
  manuscript: Manuscript,
  book: Book,
) -> Int {
  opaque
  broken_wishes_weight(opening, wishes) + art_weight(opening, manuscript, book)
}

pub spec fn layout_weight(
  openings: [Opening],
  wishes: [Wish],
  manuscript: Manuscript,
  book: Book,
) -> Int {
  openings.sum(opening => opening_weight(opening, wishes, manuscript, book))
}

// `pins` are those on the opening's pages.
pub spec fn pin_weight(opening: Opening, pins: [Pin]) -> Int {
  pins.count(pin => not pin.is_kept(opening)) * cost.pin_missed_weight
}

// The weight of the pins that the book's first openings miss.
pub spec fn total_pin_weight(openings: [Opening], pins: [Pin], book: Book) -> Int {
  last = openings.last() else return 0
  at = openings.size - 1
  total_pin_weight(openings[..at], pins, book) + pin_weight(last, pins_at(pins, book, at))
}

pub spec fn total_weight(
  openings: [Opening],
  wishes: [Wish],
  manuscript: Manuscript,
  book: Book,
) -> Int {
  layout_weight(openings, wishes, manuscript, book)
    + total_pin_weight(openings, manuscript.pins, book)
}

pub spec fn gives_up_least(
  compromises: [Compromise],
  wishes: [Wish],
  manuscript: Manuscript,
  book: Book,
) -> Bool {
  is_least_weight(reported_weight(compromises, manuscript, book), wishes, manuscript, book)
}

// Some way to make the book gives up just this weight, and none gives up less.
pub spec fn is_least_weight(
  weight: Int,
  wishes: [Wish],
  manuscript: Manuscript,
  book: Book,
) -> Bool {
  opaque
  (any openings: List<Opening> {
    is_candidate(openings, manuscript.pins, manuscript, book)
      and total_weight(openings, wishes, manuscript, book) == weight
  })
    and every rival: List<Opening> {
      if is_candidate(rival, manuscript.pins, manuscript, book) {
        weight <= total_weight(rival, wishes, manuscript, book)
      }
    }
}
