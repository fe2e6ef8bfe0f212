// Compares the library with trying every way to make a small book.

import /pageturns { Plan, plan }
import /src/book { Book }
import /src/compromise { CompromiseKind }
import /src/cost { drift_cost, opening_cost }
import /src/manuscript { Manuscript, Picture }
import /src/opening { Opening }
import /src/refusal { Refusal }
import /src/story { Story }
import /src/wish { wishes_of }
import ./books { small_book }
import ./model { Draft, Report, legal_drafts, page_numbers }

test "a plan is the cheapest legal one and tells all, and a refusal is true" (seed: u64) {
  expect_best_plan(seed)
}

test "the same holds of thousands of fixed books" {
  set_time_limit(120s)
  for seed in 0..5000 { expect_best_plan(u64(seed)) }
}

fn expect_best_plan(seed: u64) {
  (manuscript, book) = small_book(seed)
  drafts = legal_drafts(manuscript, book)
  planned = plan(manuscript, book) catch refusal {
    expect drafts.is_empty() and is_true(refusal, manuscript, book)
    return
  }

  rivals = drafts.filter(draft => not draft.delays_surprise())
  chosen = rivals.filter(draft => describes(planned, draft))
  expect chosen.size == 1
  costs = rivals.map(draft => draft.cost())
  expect costs.min() == chosen[0].cost()

  // A small slip in a cost seldom changes which plan wins, so the losers' costs are compared too.
  expect rivals.map(library_cost) == costs
  expect_full_report(planned, chosen[0])
}

test "the fixed books reach every kind of compromise" {
  var kinds = Set<CompromiseKind>()
  for seed in 0..1000 {
    (manuscript, book) = small_book(u64(seed))
    planned = plan(manuscript, book) catch _ { continue }
    for compromise in planned.compromises { kinds.add(compromise.kind) }
  }

  expect CompromiseKind.all.filter(kind => not kinds.has(kind)) == []
}

fn expect_full_report(planned: Plan, draft: Draft) {
  reports = planned.compromises.map(compromise => Report {
    kind: compromise.kind,
    page: compromise.page,
    lines: compromise.lines,
    figures: figures_in(compromise.explanation),
  })

  expect reports.map(report => (report.page, Int(report.kind))).is_sorted()
  expect reports.map(report => "{report}").sorted()
    == draft.reports().map(report => "{report}").sorted()
}

fn figures_in(sentence: Str) -> Text {
  words =
    sentence.replace("-", " ").words().map(word => copy word.trim_suffix(".").trim_suffix(","))
  words.filter(word => word.to_float() is not none).join(" ")
}

fn describes(planned: Plan, draft: Draft) -> Bool {
  planned.pages.map(page => page.number) == page_numbers(draft.book) and planned.pages.all(page => {
    page.lines == draft.span_of(page.number, 1)
      and page.picture == picture_on(draft, page.number)
      and page.art_height == draft.book.page_height - draft.height_on(page.number)
  })
}

fn picture_on(draft: Draft, page: Int) -> Size? { Size(try draft.pictures_on(page).first()) }

fn library_cost(draft: Draft) -> Int {
  story = Story(draft.manuscript, draft.book)
  wishes = wishes_of(draft.manuscript)
  var total = 0
  for at in 0..draft.book.opening_count() {
    left = draft.book.left_page(at)
    opening = Opening {
      sides: draft.book.sides(at),
      lines: draft.span_of(left, 2),
      split: draft.first_line(left + 1),
      left_picture: picture_on(draft, left),
      right_picture: picture_on(draft, left + 1),
    }

    total += drift_cost(story, at, opening.lines.start)
    total += opening_cost(story, opening, wishes.filter(wish => wish.concerns(opening.lines)))
  }

  total
}

fn is_true(refusal: Refusal, manuscript: Manuscript, book: Book) -> Bool {
  match refusal {
    :too_few_pages(needed) => can_make(manuscript, Book { ..book, page_count: needed })
      and not can_make(manuscript, Book { ..book, page_count: needed - 1 })
    :line_too_tall(line) => manuscript.lines[line].height > book.page_height
    :pictures_dont_fit(line) => {
      own = manuscript.pictures.filter(picture => picture.line == line)
      pictures = own.map(picture => Picture { ..picture, line: 0 })
      alone = Manuscript { lines: [manuscript.lines[line]] }
      roomy = Book { ..book, page_count: 4 }
      can_make(alone, roomy) and not can_make(Manuscript { ..alone, pictures }, roomy)
    }
    :bad_surprise(_) | :bad_refrain(_) | :bad_picture(_) => false
  }
}

fn can_make(manuscript: Manuscript, book: Book) -> Bool {
  not legal_drafts(manuscript, book).is_empty()
}
