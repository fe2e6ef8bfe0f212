import /pageturns { Plan, plan }
import /src/manuscript { Manuscript, Picture, Surprise }
import /src/pin { Pin }
import ./helpers {
  demo_book, explanations, joke, lines_per_page, note, page_has_no_lines, page_has_only,
  pinned_story, plain_line, plain_story,
}

// Returns the number of each page that has a subject, and the index of the line that it shows.
fn subjects(planned: Plan) -> List<(Int, Int)> {
  planned.pages.filter_map(page => page.subject.map(line => (page.number, line)))
}

fn pictures(planned: Plan) -> List<Size?> { planned.pages.map(page => page.picture) }

test "a spare page shows the next line, or the last once the story is over" {
  planned = plan(plain_story(2), demo_book(4))
  expect lines_per_page(planned) == [1, 0, 1, 0]
  expect planned.pages.map(page => page.subject) == [none, 1, none, 1]
}

test "a page that's pinned to have no lines gets a subject" {
  expect subjects(plan(pinned_story(3, [page_has_no_lines(4)]), demo_book(2))) == [(4, 0)]
  expect subjects(plan(pinned_story(3, [page_has_no_lines(5)]), demo_book(2))) == [(5, 2)]
}

test "several pages may share a subject, and their opening is still reported as empty" {
  planned = plan(pinned_story(4, [page_has_only(4, 0, 2), page_has_only(9, 2, 4)]), demo_book(6))
  expect subjects(planned) == [(5, 2), (6, 2), (7, 2), (8, 2)]
  expect explanations(planned)
    .has("No line falls on pages 6-7, so the art has to carry the story there.")
}

test "a page with a large picture or half of a spread has no subject" {
  var manuscript = plain_story(2)
  manuscript.pictures = [
    Picture { line: 0, kind: :facing_page },
    Picture { line: 1, kind: :spread(48) },
  ]
  planned = plan(manuscript, demo_book(4))
  expect lines_per_page(planned) == [1, 0, 1, 0] and pictures(planned) == [none, 0, 1, 1]
  expect subjects(planned) == []
}

test "a line with its own picture may be a subject, which isn't listed as a picture" {
  manuscript = Manuscript { ..plain_story(1), pictures: [Picture { line: 0, kind: :spread(48) }] }
  planned = plan(manuscript, demo_book(3, first_page: 5))
  expect pictures(planned) == [none, 0, 0] and subjects(planned) == [(5, 0)]
}

test "a line with no height may be a subject, and its page isn't spare" {
  var manuscript =
    pinned_story(3, [page_has_only(4, 0, 1), page_has_only(6, 1, 2), page_has_only(7, 2, 3)])
  manuscript.lines[1] = note
  expect subjects(plan(manuscript, demo_book(4))) == [(5, 1)]
}

test "a manuscript with no lines has no subjects" {
  expect subjects(plan(plain_story(0), demo_book(2))) == []
}

test "a spare page that faces a setup shows that, and not the surprise" {
  planned = plan(joke(), demo_book(4))
  expect lines_per_page(planned) == [1, 0, 1, 0] and subjects(planned) == [(5, 0), (7, 1)]
}

// The first of its three lines sets up a surprise at the last.
fn long_joke(pins: List<Pin> = []) -> Manuscript {
  Manuscript { ..pinned_story(3, pins), surprises: [Surprise { setup: 0, payoff: 2 }] }
}

test "a spare page that hides a surprise shows the line before it, even if the setup ended earlier" {
  manuscript = long_joke([page_has_only(4, 0, 2), page_has_only(6, 2, 3)])
  expect subjects(plan(manuscript, demo_book(3))) == [(5, 1)]
}

test "a spare page that faces a setup may show a line that comes before the surprise" {
  manuscript = long_joke([page_has_only(4, 0, 1), page_has_only(6, 1, 3)])
  expect subjects(plan(manuscript, demo_book(3))) == [(5, 1)]
}

test "a surprise may be a subject only once its own turn has come" {
  expect subjects(plan(joke([page_has_only(4, 0, 1), page_has_only(7, 1, 2)]), demo_book(4)))
    == [(5, 0), (6, 1)]

  manuscript = long_joke([page_has_only(4, 0, 1), page_has_only(6, 1, 2), page_has_only(8, 2, 3)])
  expect subjects(plan(manuscript, demo_book(5))) == [(5, 1), (7, 1)]
}

test "each setup in a chain of surprises keeps the next one hidden" {
  surprises = [Surprise { setup: 1, payoff: 2 }, Surprise { setup: 0, payoff: 1 }]
  planned = plan(Manuscript { ..plain_story(3), surprises }, demo_book(5))
  expect subjects(planned) == [(5, 0), (7, 1)]
}

test "a surprise stays hidden until its own turn, however far back its setup is" {
  var manuscript = long_joke()
  manuscript.lines[1] = each(plain_line, note)
  planned = plan(manuscript, demo_book(6))
  expect lines_per_page(planned) == [1, 0, 1, 0, 1, 0]
  expect subjects(planned) == [(5, 1), (7, 1), (9, 2)]
}

test "only the spare page that faces a surprise leads into it" {
  planned = plan(long_joke([page_has_no_lines(8)]), demo_book(6))
  expect lines_per_page(planned) == [1, 0, 1, 0, 0, 1]
  expect subjects(planned) == [(5, 1), (7, 1), (8, 2)]
}
