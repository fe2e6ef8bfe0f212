// Of the plans that tie in the first two steps of the ranking, the one that shares the lines most
// evenly wins.

import /pageturns { plan }
import /src/manuscript { Line, Manuscript, Picture, PictureKind }
import ./helpers { demo_book, lines_per_page, notes, plain_lines }

test "a wordless story with a line for each page gives each page one" {
  planned = plan(Manuscript { lines: notes(32) }, demo_book(32))
  expect lines_per_page(planned) == List.filled(32, 1)
  expect planned.pages.all(page => page.subject is none) and planned.compromises.is_empty()
}

test "a story with a line for each page gives each page one, though only its last line has words" {
  lines = notes(31) + [Line { height: 24, words: 2 }]
  expect lines_per_page(plan(Manuscript { lines }, demo_book(32))) == List.filled(32, 1)
}

test "the openings share what's left over, and the left pages get it" {
  expect lines_per_page(plan(Manuscript { lines: notes(48) }, demo_book(32)))
    == List.filled_by(32, at => 2 - at % 2)
}

test "the lines whose pictures are dropped aren't heaped together" {
  pictures = List.filled_by(40, line => Picture { line, kind: :full_page(0), is_optional: true })
  planned = plan(Manuscript { lines: notes(40), pictures }, demo_book(32))
  expect planned.compromises.count(compromise => compromise.kind is :picture_dropped) == 8
  counts = lines_per_page(planned)
  expect counts.all(count => 1 <= count <= 2)
  expect counts.chunks(2).all(opening => opening.sum() <= 3)
}

test "no page of a story of notes has two more than another, even if it's a lone page" {
  book = demo_book(each(1..10), first_page: each(4, 5))
  counts = lines_per_page(plan(Manuscript { lines: notes(each(0..24)) }, book))
  expect counts.all(count => counts.all(other => count <= other + 1))
}

test "a run of notes in the middle of a story is shared between the openings" {
  planned = plan(Manuscript { lines: plain_lines(2) + notes(4) + plain_lines(2) }, demo_book(4))
  expect lines_per_page(planned) == [1, 3, 3, 1] and planned.compromises.is_empty()
}

test "of two openings that tie for the odd line, the earlier one gets it" {
  expect lines_per_page(plan(Manuscript { lines: notes(5) }, demo_book(4))) == [2, 1, 1, 1]
}

test "a spread wins a tie with a full-page picture, whichever is listed first" {
  kinds = [PictureKind.full_page(48), :spread(48)]
  listed = kinds.map(kind => Picture { line: 0, kind, is_optional: true })
  pictures = each(listed, listed.reversed())
  planned = plan(Manuscript { lines: plain_lines(1), pictures }, demo_book(2))
  spread = pictures.find_where(picture => picture.kind is :spread(_))
  expect planned.pages.map(page => page.picture) == [spread, spread]
}
