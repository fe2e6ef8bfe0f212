// Compares the library with trying every way to make a small book.

import random
import /pageturns { Plan, plan }
import /src/book { Book }
import /src/compromise { CompromiseKind }
import /src/cost { drift_cost, opening_cost }
import /src/manuscript {
  Line, Manuscript, Picture, PictureKind, Placement, Refrain, Span, Surprise,
}
import /src/opening { Opening }
import /src/refusal { Refusal }
import /src/story { Story }
import /src/wish { wishes_of }
import ./model { Draft, legal_drafts, page_numbers }

test "a plan is the cheapest legal one and tells all, and a refusal is true" (seed: u64) {
  expect_best_plan(seed)
}

test "the same holds of thousands of fixed books" {
  for seed in 0..5000 { expect_best_plan(u64(seed)) }
}

fn expect_best_plan(seed: u64) {
  (manuscript, book) = small_book(seed)
  drafts = legal_drafts(manuscript, book)
  planned = plan(manuscript, book) catch refusal {
    expect drafts.is_empty() and is_true(refusal, manuscript, book)
    return
  }

  rivals = drafts.filter(draft => not draft.delays_surprise())
  chosen = rivals.filter(draft => describes(planned, draft))
  expect chosen.size == 1
  expect rivals.map(cost_of).min() == cost_of(chosen[0])
  expect planned.compromises.map(compromise => (compromise.page, compromise.kind))
    == chosen[0].compromises().sorted_by(((page, kind)) => (page, Int(kind)))
}

test "the fixed books reach every kind of compromise" {
  var kinds = Set<CompromiseKind>()
  for seed in 0..1000 {
    (manuscript, book) = small_book(u64(seed))
    planned = plan(manuscript, book) catch _ { continue }
    for compromise in planned.compromises { kinds.add(compromise.kind) }
  }

  expect CompromiseKind.all.filter(kind => not kinds.has(kind)) == []
}

fn small_book(seed: u64) -> (Manuscript, Book) {
  var rng = random.new(seed), manuscript = Manuscript { lines: [] }
  count = 1 + rng.below(5)
  var occurrences = List<Span>()
  for line in 0..count {
    starts_scene = rng.below(3) == 0
    manuscript.lines.push(Line { height: rng.below(6), words: rng.below(9), starts_scene })
    if line > 0 and rng.below(4) == 0 {
      manuscript.surprises.push(Surprise { setup: rng.below(line), payoff: line })
    }

    if rng.below(3) == 0 {
      occurrences.push(Span { start: rng.below(line + 1), end: line + 1 })
    }

    if rng.below(3) == 0 { manuscript.pictures.push(any_picture(edit rng, count)) }
  }

  rng.shuffle(edit manuscript.surprises)
  placement = Placement.all[rng.below(Placement.all.size)]
  manuscript.refrains.push(Refrain { occurrences, placement })
  book = Book {
    page_count: 1 + rng.below(6),
    first_page: 1 + rng.below(4),
    page_height: 4 + rng.below(9),
    min_art_height: rng.below(5),
  }

  (manuscript, book)
}

fn any_picture(edit rng: random.Rng, line_count: Size) -> Picture {
  room = rng.below(12)
  kinds = [PictureKind.facing_page, :full_page(room), :spread(room)]
  Picture { line: rng.below(line_count), kind: kinds[rng.below(3)], is_optional: rng.below(2) == 0 }
}

fn describes(planned: Plan, draft: Draft) -> Bool {
  planned.pages.map(page => page.number) == page_numbers(draft.book) and planned.pages.all(page => {
    page.lines
        == Span { start: first_line(draft, page.number), end: first_line(draft, page.number + 1) }
      and page.picture == picture_on(draft, page.number)
      and page.art_height == draft.book.page_height - draft.height_on(page.number)
  })
}

fn first_line(draft: Draft, page: Int) -> Size { draft.page_of.count(other => other < page) }

fn picture_on(draft: Draft, page: Int) -> Size? { Size(try draft.pictures_on(page).first()) }

// This uses the library's own costs, since it's the search that's being tested, and not its taste.
fn cost_of(draft: Draft) -> Int {
  story = Story(draft.manuscript, draft.book)
  wishes = wishes_of(draft.manuscript)
  var total = 0
  for at in 0..draft.book.opening_count() {
    left = draft.book.left_page(at)
    opening = Opening {
      sides: draft.book.sides(at),
      lines: Span { start: first_line(draft, left), end: first_line(draft, left + 2) },
      split: first_line(draft, left + 1),
      left_picture: picture_on(draft, left),
      right_picture: picture_on(draft, left + 1),
    }

    total += drift_cost(story, at, opening.lines.start)
    total += opening_cost(story, opening, wishes.filter(wish => wish.concerns(opening.lines)))
  }

  total
}

fn is_true(refusal: Refusal, manuscript: Manuscript, book: Book) -> Bool {
  match refusal {
    :too_few_pages(needed) => can_make(manuscript, Book { ..book, page_count: needed })
      and not can_make(manuscript, Book { ..book, page_count: needed - 1 })
    :line_too_tall(line) => manuscript.lines[line].height > book.page_height
    :pictures_dont_fit(line) => {
      own = manuscript.pictures.filter(picture => picture.line == line)
      pictures = own.map(picture => Picture { ..picture, line: 0 })
      alone = Manuscript { lines: [manuscript.lines[line]] }
      roomy = Book { ..book, page_count: 4 }
      can_make(alone, roomy) and not can_make(Manuscript { ..alone, pictures }, roomy)
    }
    :bad_surprise(_) | :bad_refrain(_) | :bad_picture(_) => false
  }
}

fn can_make(manuscript: Manuscript, book: Book) -> Bool {
  not legal_drafts(manuscript, book).is_empty()
}
