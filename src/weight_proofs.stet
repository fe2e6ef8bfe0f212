// Why neither another picture nor another page adds any weight.

part of weight

// The two differ only in their pictures. The first has one wherever the rival does, and a spread
// just if the rival does.
pub spec fn is_as_illustrated(opening: Opening, rival: Opening) -> Bool {
  opening.lines == rival.lines
    and opening.split == rival.split
    and opening.has_spread() == rival.has_spread()
    and (opening.left_picture is not none or rival.left_picture is none)
    and (opening.right_picture is not none or rival.right_picture is none)
}

spec fn wishes_for(index: Size?, wishes: [Wish], manuscript: Manuscript) -> Int {
  at = index else return 0
  picture = manuscript.pictures.get(at) else return 0
  if picture.line >= manuscript.lines.size { return 0 }
  wishes.count_of(Wish { goal: :shows(at), lines: Span.single(picture.line) })
}

spec fn pictures_granted(opening: Opening, wishes: [Wish], manuscript: Manuscript) -> Int {
  wishes_for(opening.left_picture, wishes, manuscript)
    + if opening.has_spread() { 0 } else { wishes_for(opening.right_picture, wishes, manuscript) }
}

// Every dropped picture weighs the same, so all that matters is how many are shown.
proof fn pictures_weigh_alike(
  opening: Opening,
  rival: Opening,
  wishes: [Wish],
  manuscript: Manuscript,
) {
  require is_as_illustrated(opening, rival), opening.lines.end <= manuscript.lines.size
  require shows_own_pictures(opening, manuscript), shows_own_pictures(rival, manuscript)
  require every wish in wishes { wish.is_marked(manuscript) }
  claim broken_wishes_weight(rival, wishes) - broken_wishes_weight(opening, wishes)
    == cost.picture_dropped_weight * (
      pictures_granted(opening, wishes, manuscript) - pictures_granted(rival, wishes, manuscript)
    )

  if wishes.size > 0 {
    pictures_weigh_alike(opening, rival, wishes[..wishes.size - 1], manuscript)
  }
}

spec fn shows_own_pictures(opening: Opening, manuscript: Manuscript) -> Bool {
  every at, picture in manuscript.pictures {
    if opening.shows(at) { opening.lines.has(picture.line) }
  }
}

pub proof fn pictures_add_no_weight(
  opening: Opening,
  rival: Opening,
  wishes: [Wish],
  manuscript: Manuscript,
  book: Book,
) {
  require are_wishes_of(wishes, manuscript), is_as_illustrated(opening, rival)
  require opening.is_sound(manuscript, book.page_height),
    rival.is_sound(manuscript, book.page_height)
  claim opening_weight(opening, wishes, manuscript, book)
    <= opening_weight(rival, wishes, manuscript, book)

  pictures_weigh_alike(opening, rival, wishes, manuscript)
}

pub proof fn only_own_wishes_weigh(
  opening: Opening,
  wishes: [Wish],
  own: [Wish],
  manuscript: Manuscript,
  book: Book,
) {
  require own == wishes.filter(wish => wish.concerns(opening.lines))
  claim opening_weight(opening, own, manuscript, book)
    == opening_weight(opening, wishes, manuscript, book)
}

// The new pages can all be left empty, after the end of the story.
spec fn padded(openings: [Opening], manuscript: Manuscript, longer: Book) -> List<Opening> {
  range_list(0, longer.opening_count()).map(at => padded_opening(openings, manuscript, longer, at))
}

spec fn lengthens(longer: Book, book: Book) -> Bool {
  longer == Book { ..book, page_count: longer.page_count } and longer.page_count >= book.page_count
}

proof fn padding_keeps_the_rules(
  openings: [Opening],
  manuscript: Manuscript,
  book: Book,
  longer: Book,
) {
  require manuscript.has_valid_story_marks(),
    lengthens(longer, book),
    is_candidate(openings, manuscript.pins, manuscript, book)
  claim is_candidate(padded(openings, manuscript, longer), manuscript.pins, manuscript, longer)
}

pub proof fn more_pages_still_work(manuscript: Manuscript, book: Book, longer: Book) {
  require manuscript.has_valid_story_marks(), lengthens(longer, book)
  claim if fits_book(manuscript.pins, manuscript, book) {
    fits_book(manuscript.pins, manuscript, longer)
  }

  pins = manuscript.pins
  prove every pages: List<Page> {
    if are_acceptable(pages, pins, manuscript, book) { fits_book(pins, manuscript, longer) }
  } by {
    openings = openings_of(pages, book)
    pages_make_a_candidate(pages, pins, manuscript, book)
    padding_keeps_the_rules(openings, manuscript, book, longer)
    candidate_makes_a_book(padded(openings, manuscript, longer), pins, manuscript, longer)
  }
}

// No pin names one of the new pages.
proof fn padding_misses_no_pin(
  openings: [Opening],
  manuscript: Manuscript,
  book: Book,
  longer: Book,
  count: Size,
) {
  require manuscript.has_valid_pins(book), lengthens(longer, book)
  require openings.size == book.opening_count(), count <= longer.opening_count()
  claim total_pin_weight(padded(openings, manuscript, longer)[..count], manuscript.pins, longer)
    == total_pin_weight(openings[..min(count, openings.size)], manuscript.pins, book)

  if count > 0 {
    at = count - 1
    padding_misses_no_pin(openings, manuscript, book, longer, at)
    pins = pins_at(manuscript.pins, book, at)
    prove pin_weight(padded_opening(openings, manuscript, longer, at), pins)
      == if at < openings.size { pin_weight(openings[at], pins) } else { 0 }
  }
}

proof fn padding_weighs_nothing(
  openings: [Opening],
  wishes: [Wish],
  manuscript: Manuscript,
  book: Book,
  longer: Book,
) {
  require manuscript.has_valid_pins(book),
    lengthens(longer, book),
    openings.size == book.opening_count()

  spec all = padded(openings, manuscript, longer)

  claim total_weight(all, wishes, manuscript, longer)
    == total_weight(openings, wishes, manuscript, book)

  prove every at, opening in all {
    opening_weight(opening, wishes, manuscript, longer)
      == if at < openings.size { opening_weight(openings[at], wishes, manuscript, book) } else { 0 }
  }

  prove layout_weight(all[openings.size..], wishes, manuscript, longer) == 0
  padding_misses_no_pin(openings, manuscript, book, longer, all.size)
}

spec fn padded_opening(
  openings: [Opening],
  manuscript: Manuscript,
  longer: Book,
  at: Size,
) -> Opening {
  (sides, end) = (longer.sides(at), manuscript.lines.size)
  if at < openings.size { return Opening { ..openings[at], sides } }
  Opening { sides, lines: Span { start: end, end }, split: end }
}

pub proof fn more_pages_add_no_weight(
  compromises: [Compromise],
  wishes: [Wish],
  manuscript: Manuscript,
  book: Book,
  page_count: PageCount,
) {
  require manuscript.has_valid_story_marks(), gives_up_least(compromises, wishes, manuscript, book)
  require manuscript.has_valid_pins(book), page_count >= book.page_count

  spec longer = Book { ..book, page_count }

  claim fits_book(manuscript.pins, manuscript, longer)
  claim every others: List<Compromise> {
    if gives_up_least(others, wishes, manuscript, longer) {
      reported_weight(others, manuscript, longer) <= reported_weight(compromises, manuscript, book)
    }
  }

  prove every openings: List<Opening> {
    if is_candidate(openings, manuscript.pins, manuscript, book) {
      fits_book(manuscript.pins, manuscript, longer) and any all: List<Opening> {
        is_candidate(all, manuscript.pins, manuscript, longer)
          and total_weight(all, wishes, manuscript, longer)
            == total_weight(openings, wishes, manuscript, book)
      }
    }
  } by {
    padding_keeps_the_rules(openings, manuscript, book, longer)
    padding_weighs_nothing(openings, wishes, manuscript, book, longer)
    candidate_makes_a_book(
      padded(openings, manuscript, longer),
      manuscript.pins,
      manuscript,
      longer,
    )
  }
}
