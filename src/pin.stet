// Pins hold lines to pages. Unlike a wish, a pin is judged in the opening that has its page,
// wherever its lines have gone.

import ./book { Book }
import ./manuscript { Manuscript, Span }
import ./opening { Opening }

// What a pin asks of its page.
pub type PinKind =
  // It has all of these lines, and may have others.
  | has(Span)
  // It has all of these lines, and no others.
  | has_only(Span)
  // It has no lines, though it may have a picture.
  | has_no_lines

pub data Pin {
  // The page's number in the plan.
  page: Int,
  kind: PinKind,
  // Whether the plan may miss it, as a compromise.
  is_optional: Bool = false,
}

pub fn Pin.run(self) -> Span? {
  match @kind {
    :has(run) | :has_only(run) => run
    :has_no_lines => none
  }
}

pub spec fn Pin.is_valid(self, manuscript: Manuscript, book: Book) -> Bool {
  0 <= @page - book.first_page < book.page_count
    and if @run() is some(run) { run.start < run.end <= manuscript.lines.size }
}

// Returns the lines on the pinned page, supposing that it's in this opening.
pub fn Pin.page_lines(self, opening: Opening) -> Span {
  if @page % 2 == 0 { opening.left() } else { opening.right() }
}

pub fn Pin.is_kept(self, opening: Opening) -> Bool {
  page = @page_lines(opening)
  match @kind {
    :has(run) => page.covers(run)
    :has_only(run) => page == run
    :has_no_lines => page.is_empty()
  }
}

// Returns false if an opening with these lines misses the pin however they're arranged.
pub fn Pin.may_be_kept(self, lines: Span) -> Bool {
  run = @run() else return true
  lines.covers(run)
}

pub fn keep_same_pins(opening: Opening, other: Opening, pins: [Pin]) -> Bool {
  pins.all(pin => pin.is_kept(opening) == pin.is_kept(other))
}

// Returns a pin that asks the same of page 0 or page 1, whichever is on the same side.
pub fn Pin.on_its_side(self) -> Pin { Pin { page: @page % 2, kind: @kind } }

// Returns one pin for each thing that's asked of some left page, or of some right page.
pub fn distinct_pins(pins: [Pin]) -> List<Pin> {
  claim every pin in pins { result.has(pin.on_its_side()) }

  Set.of(pins.map(pin => pin.on_its_side())).keys()
}

// `pins` are those on the opening's pages.
pub fn opening_keeps_required_pins(opening: Opening, pins: [Pin]) -> Bool {
  pins.all(pin => pin.is_optional or pin.is_kept(opening))
}

// The opening has the index `at` in its book, and `pins` may be on any of the book's pages.
pub spec fn nth_opening_keeps_required_pins(
  opening: Opening,
  at: Int,
  pins: [Pin],
  book: Book,
) -> Bool {
  every pin in pins {
    if not pin.is_optional and book.opening_of(pin.page) == at { pin.is_kept(opening) }
  }
}

// These are the book's first openings.
pub spec fn each_opening_keeps_required_pins(openings: [Opening], pins: [Pin], book: Book) -> Bool {
  every at, opening in openings { nth_opening_keeps_required_pins(opening, at, pins, book) }
}

pub spec fn has_pinned_pages(book: Book, pins: [Pin]) -> Bool {
  every pin in pins { pin.is_optional or book.has_page(pin.page) }
}

// There's at least one of these first openings, and no required pin comes after them.
pub spec fn passes_pins(count: Size, pins: [Pin], book: Book) -> Bool {
  count > 0 and every pin in pins { pin.is_optional or book.opening_of(pin.page) < count }
}

pub spec fn pins_at(pins: [Pin], book: Book, at: Int) -> [Pin] {
  pins.filter(pin => book.opening_of(pin.page) == at)
}

// Returns the pins on each of the book's openings.
pub fn pins_by_opening(pins: [Pin], book: Book) -> List<List<Pin>> {
  claim result.size == book.opening_count()
  claim every at, own in result { own == pins_at(pins, book, at) }

  var found = List.filled(book.opening_count(), List<Pin>())
  for pin in pins { found[book.opening_of(pin.page)].push(pin) }
  found
}
