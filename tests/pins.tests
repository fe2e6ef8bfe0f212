import /pageturns { plan }
import /src/compromise { Compromise }
import /src/manuscript { Manuscript, Picture, Span, Surprise }
import /src/pin { Pin, PinKind }
import ./books { extreme_book, long_book, small_book }
import ./helpers {
  demo_book, explanations, joke, lines_per_page, note, page_has, page_has_no_lines, page_has_only,
  pinned_story, plain_story, refusal_of,
}

fn optional(pin: Pin) -> Pin { Pin { ..pin, is_optional: true } }

// The first of its two lines has an optional facing picture.
fn pin_against_picture(pin: Pin) -> Manuscript {
  picture = Picture { line: 0, kind: :facing_page, is_optional: true }
  Manuscript { ..pinned_story(2, [pin]), pictures: [picture] }
}

fn joke_with_spread(pins: List<Pin>) -> Manuscript {
  Manuscript { ..joke(pins), pictures: [Picture { line: 1, kind: :spread(48) }] }
}

test "a page has its pinned line, with others or alone" {
  with_others = plan(pinned_story(8, [page_has(5, 2, 3)]), demo_book(4))
  expect lines_per_page(with_others) == [2, 2, 2, 2] and explanations(with_others) == []

  alone = plan(pinned_story(8, [page_has_only(5, 2, 3)]), demo_book(4))
  expect lines_per_page(alone) == [2, 1, 3, 2] and explanations(alone) == []
}

test "a page that's pinned to have no lines may have a picture" {
  var manuscript = Manuscript {
    ..plain_story(1),
    pictures: [Picture { line: 0, kind: :facing_page }],
  }

  free = plan(manuscript, demo_book(2))
  expect lines_per_page(free) == [1, 0] and free.pages[1].picture == 0

  manuscript.pins.push(page_has_no_lines(4))
  pinned = plan(manuscript, demo_book(2))
  expect lines_per_page(pinned) == [0, 1] and pinned.pages[0].picture == 0
  expect explanations(free) == [] and explanations(pinned) == []
}

test "a required pin is kept though it crowds its page" {
  planned = plan(pinned_story(2, [page_has(5, 0, 2)], line_height: 150), demo_book(2))
  expect lines_per_page(planned) == [0, 2]
  expect explanations(planned)
    == ["The text on page 5 leaves a height of 180 for art, where 300 was wanted."]
}

test "a required pin is kept though it costs a picture" {
  planned = plan(pin_against_picture(page_has_only(4, 0, 1)), demo_book(2))
  expect lines_per_page(planned) == [1, 1]
  expect planned.compromises.map(compromise => compromise.kind) == [:picture_dropped]
}

test "even an optional pin has to name a page of the book" {
  expect refusal_of(joke_with_spread([optional(page_has(8, 0, 1))]), demo_book(4))
    == "Pin 1 has to name a page of the book, and only lines of the story."
}

test "the first pin that makes no sense is refused" {
  bad = each(
    page_has(3, 0, 1),
    page_has_only(6, 0, 1),
    page_has_no_lines(Int.min_value()),
    page_has_no_lines(Int.max_value()),
    page_has(4, 1, 1),
    page_has_only(4, 2, 1),
    page_has(4, 1, 3),
    page_has_only(4, 2, 3),
  )
  expect plan(pinned_story(2, [page_has(5, 0, 2), bad, bad]), demo_book(2)) fails :bad_pin(1)
}

test "a bad pin is noticed after a bad picture, and before a line that's too tall" {
  var manuscript = pinned_story(1, [page_has_no_lines(9)], line_height: 481)
  expect plan(manuscript, demo_book(2)) fails :bad_pin(0)
  manuscript.pictures.push(Picture { line: 1, kind: :facing_page })
  expect plan(manuscript, demo_book(2)) fails :bad_picture(0)
}

test "no pin can spoil a surprise, or put an empty opening before it" {
  expect refusal_of(joke([page_has(5, 1, 2)]), demo_book(6)) == "Pin 1 can't be kept."
  expect refusal_of(joke([page_has(5, 0, 1), page_has(8, 1, 2)]), demo_book(6))
    == "Pin 2 can't be kept along with the pins before it."
}

test "the pin that's blamed is the first to fail in the list, and not in the book" {
  pins: List<Pin> = [
    optional(page_has(4, 1, 2)),
    page_has(8, 1, 2),
    page_has(9, 1, 2),
    page_has(4, 1, 2),
  ]
  expect plan(joke(pins), demo_book(6)) fails :conflicting_pin(2)
  expect plan(joke(pins.reversed()), demo_book(6)) fails :impossible_pin(0)
}

test "a line that's too tall is noticed before a pin that can't be kept" {
  var manuscript = pinned_story(3, [page_has_only(4, 1, 2)])
  manuscript.lines[2].height = 481
  expect plan(manuscript, demo_book(2)) fails :line_too_tall(2)
}

test "the page count that's asked for allows for the required pins" {
  expect refusal_of(joke_with_spread([page_has(6, 0, 1)]), demo_book(4))
    == "The story needs at least 6 pages."
}

test "pins may need more pages than a book can have" {
  set_time_limit(120s)
  manuscript = joke([page_has(1_000_003, 0, 1)])
  expect plan(manuscript, demo_book(1_000_000)) fails :too_few_pages(1_000_001)
}

fn pinned_note(pin: Pin) -> Manuscript { Manuscript { lines: [note], pins: [pin] } }

test "a line with no height is still a line to a pin" {
  expect refusal_of(pinned_note(page_has_no_lines(4)), demo_book(1))
    == "The story needs at least 2 pages."
}

fn missed(page: Int, start: Size, end: Size, explanation: Str) -> Compromise {
  Compromise { kind: :pin_missed, page, lines: Span { start, end }, explanation }
}

test "an optional pin gives way to the art's room, but two of them don't" {
  pin = optional(page_has(5, 0, 2))
  once = plan(pinned_story(2, [pin], line_height: 165), demo_book(2))
  expect lines_per_page(once) == [1, 1]
  expect once.compromises == [missed(5, 0, 2, "Page 5 was to have lines 1-2, but has line 2.")]

  twice = plan(pinned_story(2, [pin, pin], line_height: 165), demo_book(2))
  expect twice == plan(pinned_story(2, [page_has(5, 0, 2)], line_height: 165), demo_book(2))
}

test "one optional pin is worth two fifths of the art's room" {
  planned = plan(pinned_story(2, [optional(page_has(5, 0, 2))], line_height: 150), demo_book(2))
  expect lines_per_page(planned) == [0, 2]
}

test "an optional pin gives way to a picture" {
  planned = plan(pin_against_picture(optional(page_has_only(4, 0, 1))), demo_book(2))
  expect lines_per_page(planned) == [2, 0] and planned.pages[1].picture == 0
  expect planned.compromises
    == [missed(4, 0, 1, "Page 4 was to have only line 1, but has lines 1-2.")]
}

test "a missed pin is listed last among its page's compromises" {
  planned = plan(joke([page_has(5, 0, 1), optional(page_has(8, 1, 2))]), demo_book(6))
  expect lines_per_page(planned) == [0, 1, 1, 0, 0, 0]
  expect explanations(planned) == [
    "No line falls on pages 8-9, so the art has to carry the story there.",
    "Page 8 was to have line 2, but has no lines.",
  ]
}

test "a missed pin with no run is about the lines that its page has" {
  expect plan(pinned_note(optional(page_has_no_lines(4))), demo_book(1)).compromises
    == [missed(4, 0, 1, "Page 4 was to have no lines, but has line 1.")]
}

test "a page's missed pins are each reported, in the order given" {
  pins = [page_has_only(4, 1, 3), page_has_no_lines(4), page_has_only(4, 1, 3)].map(optional)
  expect explanations(plan(pinned_story(3, pins), demo_book(1))) == [
    "Page 4 was to have only lines 2-3, but has lines 1-3.",
    "Page 4 was to have no lines, but has lines 1-3.",
    "Page 4 was to have only lines 2-3, but has lines 1-3.",
  ]
}

test "pins that a plan already keeps don't change it" (seed: u64, is_optional: Bool) {
  for (manuscript, book) in [small_book(seed), extreme_book(seed), long_book(seed, 20)] {
    planned = plan(manuscript, book) catch _ { continue }
    pins = planned.pages.map(page => {
      kind: PinKind = if page.lines.is_empty() { :has_no_lines } else { :has_only(page.lines) }
      Pin { page: page.number, kind, is_optional }
    })

    expect plan(Manuscript { ..manuscript, pins }, book) == planned
    for pin in pins {
      expect plan(Manuscript { ..manuscript, pins: [pin] }, book) == planned
    }
  }
}
