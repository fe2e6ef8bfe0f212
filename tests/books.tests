// Random books, with marks that overlap, repeat and come in any order. The tests at the end check
// that those with fixed seeds, which exhaustive.tests plans, reach each kind of outcome.

import random
import /pageturns { plan }
import /src/book { Book }
import /src/compromise { CompromiseKind }
import /src/manuscript {
  Line, Manuscript, Picture, PictureKind, Placement, Refrain, Span, Surprise,
}
import /src/pin { Pin, PinKind }
import ./sentences { dropped_pictures, wording_of }

pub fn small_book(seed: u64) -> (Manuscript, Book) {
  var rng = random.new(seed), manuscript = Manuscript { lines: [] }
  count = 1 + rng.below(5)
  var occurrences = List<Span>()
  for line in 0..count {
    starts_scene = rng.below(3) == 0
    manuscript.lines.push(Line { height: rng.below(6), words: rng.below(9), starts_scene })
    if line > 0 and rng.below(4) == 0 {
      manuscript.surprises.push(Surprise { setup: rng.below(line), payoff: line })
    }

    if rng.below(3) == 0 {
      occurrences.push(Span { start: rng.below(line + 1), end: line + 1 })
    }

    if rng.below(3) == 0 { manuscript.pictures.push(any_picture(edit rng, count)) }
  }

  rng.shuffle(edit manuscript.surprises)
  placement = Placement.all[rng.below(Placement.all.size)]
  manuscript.refrains.push(Refrain { occurrences, placement })
  book = Book {
    page_count: 1 + rng.below(6),
    first_page: 1 + rng.below(4),
    page_height: 4 + rng.below(9),
    min_art_height: rng.below(5),
  }

  for _ in 0..rng.below(3) {
    manuscript.refrains.push(another_refrain(edit rng, manuscript))
  }

  (manuscript, book)
}

// A small book whose numbers are at the ends of their ranges.
pub fn extreme_book(seed: u64) -> (Manuscript, Book) {
  var rng = random.new(seed), manuscript = small_book(seed).0
  for edit line in manuscript.lines {
    line.height = any_extreme(edit rng)
    line.words = any_extreme(edit rng)
  }

  page_height = max(any_extreme(edit rng), any_extreme(edit rng))
  book = Book {
    page_count: 1 + rng.below(6),
    first_page: max(any_extreme(edit rng), 1),
    page_height,
    min_art_height: min(any_extreme(edit rng), page_height),
  }

  (manuscript, book)
}

fn any_extreme(edit rng: random.Rng) -> Int { [0, 1, 2_147_483_646, 2_147_483_647][rng.below(4)] }

// About two lines fall on each page, where five would fit.
pub fn long_book(seed: u64, line_count: Size) -> (Manuscript, Book) {
  var rng = random.new(seed), manuscript = Manuscript { lines: [] }
  manuscript.refrains = Placement.all.map(placement => Refrain { occurrences: [], placement })
  for line in 0..line_count {
    starts_scene = rng.below(5) == 0
    manuscript.lines.push(Line { height: rng.below(9), words: rng.below(15), starts_scene })
    if line > 0 and rng.below(8) == 0 {
      manuscript.surprises.push(Surprise { setup: max(line - 1 - rng.below(6), 0), payoff: line })
    }

    if rng.below(3) == 0 {
      lines = Span { start: max(line - rng.below(3), 0), end: line + 1 }
      manuscript.refrains[rng.below(Placement.all.size)].occurrences.push(lines)
    }
  }

  for _ in 0..line_count / 4 {
    var picture = any_picture(edit rng, line_count)

    // Otherwise nearly every long book would have a picture that can't fit, and be refused.
    if picture.text_room() < manuscript.lines[picture.line].height
        and picture.kind is not :facing_page {
      picture.is_optional = true
    }

    manuscript.pictures.push(picture)
  }

  rng.shuffle(edit manuscript.surprises)
  book = Book {
    page_count: line_count / 3 + rng.below(line_count / 2),
    first_page: 1 + rng.below(6),
    page_height: 16 + rng.below(9),
    min_art_height: rng.below(14),
  }

  (manuscript, book)
}

// Adds up to `most` pins. Their runs are near where an even pace would put them, or nearly every
// long book would be refused.
pub fn with_pins(request: (Manuscript, Book), seed: u64, most: Size) -> (Manuscript, Book) {
  var rng = random.new(~seed), manuscript = request.0
  (book, count) = (request.1, manuscript.lines.size)
  for _ in 0..1 + rng.below(most) {
    at = rng.below(book.page_count)
    start = (at * count / book.page_count + rng.below(5) - 2).clamp(0, count - 1)
    run = Span { start, end: min(start + 1 + rng.below(5) / 2, count) }
    kind = [PinKind.has(run), :has_only(run), :has_no_lines][rng.below(3)]
    pin = Pin { page: book.first_page + at, kind, is_optional: rng.below(2) == 0 }
    manuscript.pins.push(pin)
    if rng.below(8) == 0 { manuscript.pins.push(pin) }
  }

  (manuscript, book)
}

pub fn with_and_without_pins(request: (Manuscript, Book), seed: u64) -> List<(Manuscript, Book)> {
  [request, with_pins(request, seed, most: 4)]
}

fn any_picture(edit rng: random.Rng, line_count: Size) -> Picture {
  room = rng.below(12)
  kinds = [PictureKind.facing_page, :full_page(room), :spread(room)]
  Picture { line: rng.below(line_count), kind: kinds[rng.below(3)], is_optional: rng.below(2) == 0 }
}

// It may have some of the first refrain's occurrences too.
fn another_refrain(edit rng: random.Rng, manuscript: Manuscript) -> Refrain {
  start = rng.below(manuscript.lines.size)
  end = min(start + 1 + rng.below(3), manuscript.lines.size)
  var occurrences: List<Span> = [Span { start, end }]
  for lines in manuscript.refrains[0].occurrences {
    if rng.below(3) == 0 { occurrences.push(lines) }
  }

  Refrain { occurrences, placement: Placement.all[rng.below(Placement.all.size)] }
}

test "the fixed books reach each refusal that pins can cause" {
  var impossible = 0, conflicting = 0, lengthened = 0
  for seed in u64(0)..4000 {
    (manuscript, book) = with_pins(small_book(seed), seed, most: 4)
    _ = plan(Manuscript { ..manuscript, pins: [] }, book) catch _ { continue }
    _ = plan(manuscript, book) catch refusal {
      if refusal is :impossible_pin(_) { impossible += 1 }
      if refusal is :conflicting_pin(_) { conflicting += 1 }
      if refusal is :too_few_pages(_) { lengthened += 1 }
    }
  }

  expect impossible > 50 and conflicting > 50 and lengthened > 50
}

test "the fixed books reach every kind of compromise, and every reason to drop a picture" {
  var kinds = Set<CompromiseKind>(), reasons = Set<Text>()
  for seed in 0..5000 {
    for (manuscript, book) in with_and_without_pins(small_book(u64(seed)), u64(seed)) {
      planned = plan(manuscript, book) catch _ { continue }
      for compromise in planned.compromises { kinds.add(compromise.kind) }
      for (_, reason) in dropped_pictures(planned) { reasons.add(wording_of(reason)) }
    }
  }

  expect CompromiseKind.all.filter(kind => not kinds.has(kind)) == []
  expect reasons.size == 4
}

test "the fixed books reach each way to choose a subject" {
  var leading = 0, closing = 0, withheld = 0
  for seed in u64(0)..4000 {
    for (manuscript, book) in with_and_without_pins(small_book(seed), seed) {
      planned = plan(manuscript, book) catch _ { continue }
      for page in planned.pages {
        subject = page.subject else continue
        if subject == page.lines.start {
          leading += 1
        } else if page.lines.start == manuscript.lines.size {
          closing += 1
        } else {
          withheld += 1
        }
      }
    }
  }

  expect leading > 50 and closing > 50 and withheld > 50
}
