// Compares the library with trying every way to make a small book, and with a plain search of
// longer ones.

import /pageturns { Plan, plan }
import /src/book { Book }
import /src/cost { Cost, drift_cost, opening_cost, pin_cost }
import /src/manuscript { Manuscript, Picture }
import /src/opening { Opening }
import /src/pin { Pin }
import /src/refusal { Refusal }
import /src/story { Story }
import /src/wish { wishes_of }
import ./books { extreme_book, long_book, small_book, with_and_without_pins, with_pins }
import ./model { Draft, Report, Score, is_request, least_cost, legal_drafts, page_numbers }
import ./sentences { dropped_pictures, figures_in }

test "a random small book gets the best plan, fully explained, or a true refusal" (seed: u64) {
  for request in with_and_without_pins(small_book(seed), seed) { expect_best_plan(request) }
}

test "each fixed small book gets the best plan, fully explained, or a true refusal" {
  set_time_limit(120s)
  for seed in 0..5000 { expect_best_plan(small_book(u64(seed))) }
}

test "a book with extreme numbers gets the best plan, fully explained, or a true refusal" {
  set_time_limit(120s)
  for seed in 0..2000 { expect_best_plan(extreme_book(u64(seed))) }
}

test "a small book with pins gets the best plan, fully explained, or a true refusal" {
  set_time_limit(120s)
  for seed in u64(0)..4000 { expect_best_plan(with_pins(small_book(seed), seed, most: 4)) }
  for seed in u64(0)..1000 {
    expect_best_plan(with_pins(extreme_book(seed), seed, most: 4))
  }
}

fn expect_best_plan(request: (Manuscript, Book)) {
  (manuscript, book) = request
  drafts = possible_drafts(manuscript, book)
  planned = plan(manuscript, book) catch refusal {
    expect drafts.is_empty() and is_true(refusal, manuscript, book)
    return
  }

  // Whatever the weights, a request is given up only if every way to make the book gives one up.
  if planned.compromises.any(compromise => is_request(compromise.kind)) {
    expect drafts.all(draft => draft.reports().any(report => is_request(report.kind)))
  }

  rivals = drafts.filter(draft => not draft.delays_surprise())
  chosen = rivals.filter(draft => describes(planned, draft))
  expect chosen.size == 1
  costs = rivals.map(draft => draft.cost())
  expect costs.min() == chosen[0].cost()

  // A small slip in a cost seldom changes which plan wins, so the losers' costs are compared too.
  expect rivals.map(library_cost) == costs
  expect_full_report(planned, chosen[0])
}

// Only a required pin can force a surprise to be delayed. With none, a draft that delays one still
// shows what's possible.
fn possible_drafts(manuscript: Manuscript, book: Book) -> List<Draft> {
  is_free = manuscript.pins.all(pin => pin.is_optional)
  legal_drafts(manuscript, book).filter(draft => is_free or not draft.delays_surprise())
}

test "the model's plain search finds the same least cost as trying every way" {
  for seed in u64(0)..1000 {
    for (manuscript, book) in with_and_without_pins(small_book(seed), seed) {
      rivals = legal_drafts(manuscript, book).filter(draft => not draft.delays_surprise())
      expect least_cost(manuscript, book) == rivals.map(draft => draft.cost()).min()
    }
  }
}

test "a book of up to 20 lines gets the best plan, fully explained, or a true refusal" {
  set_time_limit(120s)
  var planned = 0
  for seed in 0..150 {
    if is_planned_well(long_book(u64(seed), line_count: 6 + seed % 15)) { planned += 1 }
  }

  // There have to be plenty of both plans and refusals.
  expect 50 < planned < 140
}

test "a book of 60 lines gets the best plan, fully explained, or a true refusal" {
  set_time_limit(120s)
  expect [0, 1, 2, 3].count(seed => is_planned_well(long_book(u64(seed), line_count: 60))) >= 2
}

test "a book of up to 20 lines with pins gets the best plan, fully explained, or a true refusal" {
  set_time_limit(120s)
  var planned = 0
  for seed in 0..150 {
    request = long_book(u64(seed), line_count: 6 + seed % 15)
    if is_planned_well(with_pins(request, u64(seed), most: 8)) { planned += 1 }
  }

  expect 30 < planned < 120
}

// Returns false if the book is rightly refused.
fn is_planned_well(request: (Manuscript, Book)) -> Bool {
  (manuscript, book) = request
  least = least_cost(manuscript, book)
  planned = plan(manuscript, book) catch refusal {
    expect least is none and is_true(refusal, manuscript, book)
    return false
  }

  draft = draft_of(planned, manuscript, book)
  expect describes(planned, draft) and draft.is_legal_on(page_numbers(book))
  expect least == draft.cost()
  expect_full_report(planned, draft)
  true
}

fn draft_of(planned: Plan, manuscript: Manuscript, book: Book) -> Draft {
  page_of =
    planned.pages.flat_map(page => List.filled(page.lines.end - page.lines.start, page.number))
  shown = Set.of(planned.pages.filter_map(page => page.picture.map(at => Int(at)))).keys()
  Draft { manuscript, book, page_of, shown }
}

test "more pages never give up more of the requests" (seed: u64) {
  set_time_limit(120s)
  requests = [small_book(seed), extreme_book(seed), long_book(seed, 12)]
  for (manuscript, first_book) in requests.flat_map(free => with_and_without_pins(free, seed)) {
    var weights = List<Int>()
    for page_count in 1..=2 * manuscript.lines.size + 2 {
      book = Book { ..first_book, page_count }
      planned = plan(manuscript, book) catch _ {
        expect weights.is_empty()
        continue
      }

      weights.push(draft_of(planned, manuscript, book).cost().0)
    }

    expect weights.reversed().is_sorted()
  }
}

fn expect_full_report(planned: Plan, draft: Draft) {
  reports = planned.compromises.map(compromise => Report {
    kind: compromise.kind,
    page: compromise.page,
    lines: compromise.lines,
    figures: figures_in(compromise.explanation),
  })

  expect reports.map(report => (report.page, Int(report.kind))).is_sorted()
  expect reports.map(report => "{report}").sorted()
    == draft.reports().map(report => "{report}").sorted()
  for (at, reason) in dropped_pictures(planned) {
    expect draft.reasons_to_drop(draft.manuscript.pictures[at]).has(reason)
  }

  for scene in planned.compromises.filter(compromise => compromise.kind is :scene_starts_mid_page) {
    phrase = if draft.is_partway_down(scene.lines.start) { "partway down" } else { "shares page" }
    expect scene.explanation.contains(phrase)
  }

  for refrain in planned.compromises.filter(compromise => compromise.kind is :refrain_misplaced) {
    wrong = if draft.is_partway_down(refrain.lines.start) { "first on" } else { "at the top" }
    expect not refrain.explanation.contains(wrong)
  }
}

fn describes(planned: Plan, draft: Draft) -> Bool {
  planned.pages.map(page => page.number) == page_numbers(draft.book) and planned.pages.all(page => {
    page.lines == draft.span_of(page.number, 1)
      and page.picture == picture_on(draft, page.number)
      and page.subject == draft.subject_of(page.number)
      and page.art_height == draft.book.page_height - draft.height_on(page.number)
  })
}

fn picture_on(draft: Draft, page: Int) -> Size? { Size(try draft.pictures_on(page).first()) }

fn library_cost(draft: Draft) -> Score {
  story = Story(draft.manuscript, draft.book)
  wishes = wishes_of(draft.manuscript)
  var total = Cost {}
  for at in 0..draft.book.opening_count() {
    left = draft.book.left_page(at)
    opening = Opening {
      sides: draft.book.sides(at),
      lines: draft.span_of(left, 2),
      split: draft.first_line(left + 1),
      left_picture: picture_on(draft, left),
      right_picture: picture_on(draft, left + 1),
    }

    own_wishes = wishes.filter(wish => wish.concerns(opening.lines))
    total = total.plus(drift_cost(story, at, opening.lines.start))
    total = total.plus(opening_cost(story, opening, own_wishes))
    own_pins = draft.manuscript.pins.filter(pin => left <= pin.page <= left + 1)
    total = total.plus(pin_cost(opening, own_pins))
  }

  (total.weight, total.unevenness, total.squared_lines_per_opening, total.squared_lines_per_page)
}

fn is_true(refusal: Refusal, manuscript: Manuscript, book: Book) -> Bool {
  match refusal {
    :too_few_pages(needed) => can_make(manuscript, Book { ..book, page_count: needed })
      and not can_make(manuscript, Book { ..book, page_count: needed - 1 })
    :line_too_tall(line) => manuscript.lines[line].height > book.page_height
    :pictures_dont_fit(line) => {
      own = manuscript.pictures.filter(picture => picture.line == line)
      pictures = own.map(picture => Picture { ..picture, line: 0 })
      alone = Manuscript { lines: [manuscript.lines[line]] }
      roomy = Book { ..book, page_count: 4 }
      can_make(alone, roomy) and not can_make(Manuscript { ..alone, pictures }, roomy)
    }
    :impossible_pin(at) | :conflicting_pin(at) => can_keep(manuscript.pins[..at], manuscript, book)
      and not can_keep(manuscript.pins[..at + 1], manuscript, book)
      and can_keep([manuscript.pins[at]], manuscript, book) == (refusal is :conflicting_pin(_))
    :bad_surprise(_) | :bad_refrain(_) | :bad_picture(_) | :bad_pin(_) => false
  }
}

fn can_make(manuscript: Manuscript, book: Book) -> Bool {
  is_small = manuscript.lines.size <= 5
  if is_small {
    not possible_drafts(manuscript, book).is_empty()
  } else {
    least_cost(manuscript, book) is not none
  }
}

// It's enough to add an opening for each line.
fn can_keep(pins: [Pin], manuscript: Manuscript, book: Book) -> Bool {
  page_count = book.page_count + 2 * manuscript.lines.size + 1
  least_cost(Manuscript { ..manuscript, pins }, Book { ..book, page_count }) is not none
}
