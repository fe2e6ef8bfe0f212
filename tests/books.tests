// Random books, with marks that overlap, repeat and come in any order.

import random
import /src/book { Book }
import /src/manuscript {
  Line, Manuscript, Picture, PictureKind, Placement, Refrain, Span, Surprise,
}

pub fn small_book(seed: u64) -> (Manuscript, Book) {
  var rng = random.new(seed), manuscript = Manuscript { lines: [] }
  count = 1 + rng.below(5)
  var occurrences = List<Span>()
  for line in 0..count {
    starts_scene = rng.below(3) == 0
    manuscript.lines.push(Line { height: rng.below(6), words: rng.below(9), starts_scene })
    if line > 0 and rng.below(4) == 0 {
      manuscript.surprises.push(Surprise { setup: rng.below(line), payoff: line })
    }

    if rng.below(3) == 0 {
      occurrences.push(Span { start: rng.below(line + 1), end: line + 1 })
    }

    if rng.below(3) == 0 { manuscript.pictures.push(any_picture(edit rng, count)) }
  }

  rng.shuffle(edit manuscript.surprises)
  placement = Placement.all[rng.below(Placement.all.size)]
  manuscript.refrains.push(Refrain { occurrences, placement })
  book = Book {
    page_count: 1 + rng.below(6),
    first_page: 1 + rng.below(4),
    page_height: 4 + rng.below(9),
    min_art_height: rng.below(5),
  }

  for _ in 0..rng.below(3) {
    manuscript.refrains.push(another_refrain(edit rng, manuscript))
  }

  (manuscript, book)
}

fn any_picture(edit rng: random.Rng, line_count: Size) -> Picture {
  room = rng.below(12)
  kinds = [PictureKind.facing_page, :full_page(room), :spread(room)]
  Picture { line: rng.below(line_count), kind: kinds[rng.below(3)], is_optional: rng.below(2) == 0 }
}

// It may have some of the first refrain's occurrences too.
fn another_refrain(edit rng: random.Rng, manuscript: Manuscript) -> Refrain {
  start = rng.below(manuscript.lines.size)
  end = min(start + 1 + rng.below(3), manuscript.lines.size)
  var occurrences: List<Span> = [Span { start, end }]
  for lines in manuscript.refrains[0].occurrences {
    if rng.below(3) == 0 { occurrences.push(lines) }
  }

  Refrain { occurrences, placement: Placement.all[rng.below(Placement.all.size)] }
}
