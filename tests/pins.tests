// These helpers count lines from 1, as the author does, and a run includes its last line.

import /pageturns { plan }
import /src/book { Length, PageCount }
import /src/compromise { Compromise }
import /src/manuscript { Line, Manuscript, Picture, Span, Surprise }
import /src/pin { Pin }
import ./helpers { demo_book, explanations, lines_per_page }

fn has(page: Int, first: Size, last: Size) -> Pin {
  Pin { page, kind: :has(Span { start: first - 1, end: last }) }
}

pub fn has_only(page: Int, first: Size, last: Size) -> Pin {
  Pin { page, kind: :has_only(Span { start: first - 1, end: last }) }
}

pub fn has_no_lines(page: Int) -> Pin { Pin { page, kind: :has_no_lines } }

fn optional(pin: Pin) -> Pin { Pin { ..pin, is_optional: true } }

pub fn story(line_count: Size, pins: List<Pin>, height: Length = 24) -> Manuscript {
  Manuscript { lines: List.filled(line_count, Line { height, words: 5 }), pins }
}

// Line 1 has an optional facing picture.
fn pin_against_picture(pin: Pin) -> Manuscript {
  picture = Picture { line: 0, kind: :facing_page, is_optional: true }
  Manuscript { ..story(2, [pin]), pictures: [picture] }
}

// Line 1 sets up a surprise at line 2.
pub fn joke(pins: List<Pin>) -> Manuscript {
  Manuscript { ..story(2, pins), surprises: [Surprise { setup: 0, payoff: 1 }] }
}

fn joke_with_spread(pins: List<Pin>) -> Manuscript {
  Manuscript { ..joke(pins), pictures: [Picture { line: 1, kind: :spread(48) }] }
}

fn refusal_of(manuscript: Manuscript, page_count: PageCount) -> Text {
  _ = plan(manuscript, demo_book(page_count)) catch refusal { return refusal.text() }
  panic("the book wasn't refused")
}

test "a page has its pinned line, with others or alone" {
  expect lines_per_page(plan(story(8, [has(5, 3, 3)]), demo_book(4))) == [2, 2, 2, 2]
  expect lines_per_page(plan(story(8, [has_only(5, 3, 3)]), demo_book(4))) == [2, 1, 3, 2]
  expect explanations(plan(story(8, [each(has(5, 3, 3), has_only(5, 3, 3))]), demo_book(4))) == []
}

test "a page that's pinned to have no lines may have a picture" {
  var manuscript = Manuscript {
    ..story(1, []),
    pictures: [Picture { line: 0, kind: :facing_page }],
  }

  free = plan(manuscript, demo_book(2))
  expect lines_per_page(free) == [1, 0] and free.pages[1].picture == 0

  manuscript.pins.push(has_no_lines(4))
  pinned = plan(manuscript, demo_book(2))
  expect lines_per_page(pinned) == [0, 1] and pinned.pages[0].picture == 0
  expect explanations(free) == [] and explanations(pinned) == []
}

test "a required pin is kept though it crowds its page" {
  planned = plan(story(2, [has(5, 1, 2)], height: 150), demo_book(2))
  expect lines_per_page(planned) == [0, 2]
  expect explanations(planned)
    == ["The text on page 5 leaves a height of 180 for art, where 300 was wanted."]
}

test "a required pin is kept though it costs a picture" {
  planned = plan(pin_against_picture(has_only(4, 1, 1)), demo_book(2))
  expect lines_per_page(planned) == [1, 1]
  expect planned.compromises.map(compromise => compromise.kind) == [:picture_dropped]
}

test "even an optional pin has to name a page of the book" {
  expect refusal_of(joke_with_spread([optional(has(8, 1, 1))]), 4)
    == "Pin 1 has to name a page of the book, and only lines of the story."
}

test "the first pin that makes no sense is refused" {
  bad = each(
    has(3, 1, 1),
    has_only(6, 1, 1),
    has_no_lines(Int.min_value()),
    has_no_lines(Int.max_value()),
    has(4, 2, 1),
    has_only(4, 3, 1),
    has(4, 2, 3),
    has_only(4, 3, 3),
  )
  expect plan(story(2, [has(5, 1, 2), bad, bad]), demo_book(2)) fails :bad_pin(1)
}

test "a bad pin is noticed after a bad picture, and before a line that's too tall" {
  var manuscript = story(1, [has_no_lines(9)], height: 481)
  expect plan(manuscript, demo_book(2)) fails :bad_pin(0)
  manuscript.pictures.push(Picture { line: 1, kind: :facing_page })
  expect plan(manuscript, demo_book(2)) fails :bad_picture(0)
}

test "no pin can spoil a surprise, or put an empty opening before it" {
  expect refusal_of(joke([has(5, 2, 2)]), 6) == "Pin 1 can't be kept."
  expect refusal_of(joke([has(5, 1, 1), has(8, 2, 2)]), 6)
    == "Pin 2 can't be kept along with the pins before it."
}

test "the pin that's blamed is the first to fail in the list, and not in the book" {
  pins: List<Pin> = [optional(has(4, 2, 2)), has(8, 2, 2), has(9, 2, 2), has(4, 2, 2)]
  expect plan(joke(pins), demo_book(6)) fails :conflicting_pin(2)
  expect plan(joke(pins.reversed()), demo_book(6)) fails :impossible_pin(0)
}

test "a line that's too tall is noticed before a pin that can't be kept" {
  var manuscript = story(3, [has_only(4, 2, 2)])
  manuscript.lines[2].height = 481
  expect plan(manuscript, demo_book(2)) fails :line_too_tall(2)
}

test "the page count that's asked for allows for the required pins" {
  expect refusal_of(joke_with_spread([has(6, 1, 1)]), 4) == "The story needs at least 6 pages."
}

test "pins may need more pages than a book can have" {
  set_time_limit(120s)
  expect plan(joke([has(1_000_003, 1, 1)]), demo_book(1_000_000)) fails :too_few_pages(1_000_001)
}

fn blank_line(pin: Pin) -> Manuscript {
  Manuscript { lines: [Line { height: 0, words: 0 }], pins: [pin] }
}

test "a line with no height is still a line to a pin" {
  expect refusal_of(blank_line(has_no_lines(4)), 1) == "The story needs at least 2 pages."
}

fn missed(page: Int, first: Size, last: Size, explanation: Str) -> Compromise {
  Compromise { kind: :pin_missed, page, lines: Span { start: first - 1, end: last }, explanation }
}

test "an optional pin gives way to the art's room, but two of them don't" {
  pin = optional(has(5, 1, 2))
  once = plan(story(2, [pin], height: 165), demo_book(2))
  expect lines_per_page(once) == [1, 1]
  expect once.compromises == [missed(5, 1, 2, "Page 5 was to have lines 1-2, but has line 2.")]

  twice = plan(story(2, [pin, pin], height: 165), demo_book(2))
  expect twice == plan(story(2, [has(5, 1, 2)], height: 165), demo_book(2))
}

test "one optional pin is worth two fifths of the art's room" {
  planned = plan(story(2, [optional(has(5, 1, 2))], height: 150), demo_book(2))
  expect lines_per_page(planned) == [0, 2]
}

test "an optional pin gives way to a picture" {
  planned = plan(pin_against_picture(optional(has_only(4, 1, 1))), demo_book(2))
  expect lines_per_page(planned) == [2, 0] and planned.pages[1].picture == 0
  expect planned.compromises
    == [missed(4, 1, 1, "Page 4 was to have only line 1, but has lines 1-2.")]
}

test "a missed pin is listed last among its page's compromises" {
  planned = plan(joke([has(5, 1, 1), optional(has(8, 2, 2))]), demo_book(6))
  expect lines_per_page(planned) == [0, 1, 1, 0, 0, 0]
  expect explanations(planned) == [
    "No line falls on pages 8-9, so the art has to carry the story there.",
    "Page 8 was to have line 2, but has no lines.",
  ]
}

test "a missed pin with no run is about the lines that its page has" {
  expect plan(blank_line(optional(has_no_lines(4))), demo_book(1)).compromises
    == [missed(4, 1, 1, "Page 4 was to have no lines, but has line 1.")]
}

test "a page's missed pins are each reported, in the order given" {
  pins = [has_only(4, 2, 3), has_no_lines(4), has_only(4, 2, 3)].map(optional)
  expect explanations(plan(story(3, pins), demo_book(1))) == [
    "Page 4 was to have only lines 2-3, but has lines 1-3.",
    "Page 4 was to have no lines, but has lines 1-3.",
    "Page 4 was to have only lines 2-3, but has lines 1-3.",
  ]
}
