// Pins and subjects count lines from 1 here, as the author does. The other marks take indexes.

import /pageturns { Plan, plan }
import /src/manuscript { Line, Manuscript, Picture, Surprise }
import /src/pin { Pin }
import ./helpers { demo_book, explanations, lines_per_page }
import ./pins { has_no_lines, has_only, joke, story }

// Returns the number of each page that has a subject, and of the line that it shows.
fn subjects(planned: Plan) -> List<(Int, Int)> {
  planned.pages.filter_map(page => page.subject.map(line => (page.number, line + 1)))
}

fn pictures(planned: Plan) -> List<Size?> { planned.pages.map(page => page.picture) }

test "a spare page shows the next line, or the last once the story is over" {
  planned = plan(story(2, []), demo_book(4))
  expect lines_per_page(planned) == [1, 0, 1, 0]
  expect planned.pages.map(page => page.subject) == [none, 1, none, 1]
}

test "a page that's pinned to have no lines gets a subject" {
  expect subjects(plan(story(3, [has_no_lines(4)]), demo_book(2))) == [(4, 1)]
  expect subjects(plan(story(3, [has_no_lines(5)]), demo_book(2))) == [(5, 3)]
}

test "several pages may share a subject, and their opening is still reported as empty" {
  planned = plan(story(4, [has_only(4, 1, 2), has_only(9, 3, 4)]), demo_book(6))
  expect subjects(planned) == [(5, 3), (6, 3), (7, 3), (8, 3)]
  expect explanations(planned)
    .has("No line falls on pages 6-7, so the art has to carry the story there.")
}

test "a page with a large picture or half of a spread has no subject" {
  var manuscript = story(2, [])
  manuscript.pictures = [
    Picture { line: 0, kind: :facing_page },
    Picture { line: 1, kind: :spread(48) },
  ]
  planned = plan(manuscript, demo_book(4))
  expect lines_per_page(planned) == [1, 0, 1, 0] and pictures(planned) == [none, 0, 1, 1]
  expect subjects(planned) == []
}

test "a line with its own picture may be a subject, which isn't listed as a picture" {
  manuscript = Manuscript { ..story(1, []), pictures: [Picture { line: 0, kind: :spread(48) }] }
  planned = plan(manuscript, demo_book(3, first_page: 5))
  expect pictures(planned) == [none, 0, 0] and subjects(planned) == [(5, 1)]
}

test "a line with no height may be a subject, and its page isn't spare" {
  var manuscript = story(3, [has_only(4, 1, 1), has_only(6, 2, 2), has_only(7, 3, 3)])
  manuscript.lines[1] = Line { height: 0, words: 0 }
  expect subjects(plan(manuscript, demo_book(4))) == [(5, 2)]
}

test "a manuscript with no lines has no subjects" {
  expect subjects(plan(story(0, []), demo_book(2))) == []
}

test "a spare page that faces a setup shows that, and not the surprise" {
  planned = plan(joke([]), demo_book(4))
  expect lines_per_page(planned) == [1, 0, 1, 0] and subjects(planned) == [(5, 1), (7, 2)]
}

test "it shows the last line before it, even if the setup ended earlier" {
  manuscript = Manuscript {
    ..story(3, [has_only(4, 1, 2), has_only(6, 3, 3)]),
    surprises: [Surprise { setup: 0, payoff: 2 }],
  }

  expect subjects(plan(manuscript, demo_book(3))) == [(5, 2)]
}

test "a spare page that faces a setup may show a line that comes before the surprise" {
  manuscript = Manuscript {
    ..story(3, [has_only(4, 1, 1), has_only(6, 2, 3)]),
    surprises: [Surprise { setup: 0, payoff: 2 }],
  }

  expect subjects(plan(manuscript, demo_book(3))) == [(5, 2)]
}

test "a surprise may be a subject only once its own turn has come" {
  expect subjects(plan(joke([has_only(4, 1, 1), has_only(7, 2, 2)]), demo_book(4)))
    == [(5, 1), (6, 2)]

  manuscript = Manuscript {
    ..story(3, [has_only(4, 1, 1), has_only(6, 2, 2), has_only(8, 3, 3)]),
    surprises: [Surprise { setup: 0, payoff: 2 }],
  }

  expect subjects(plan(manuscript, demo_book(5))) == [(5, 2), (7, 2)]
}

test "each setup in a chain of surprises keeps the next one hidden" {
  surprises = [Surprise { setup: 1, payoff: 2 }, Surprise { setup: 0, payoff: 1 }]
  planned = plan(Manuscript { ..story(3, []), surprises }, demo_book(5))
  expect subjects(planned) == [(5, 1), (7, 2)]
}

// Line 1 sets up a surprise at line 3.
fn long_joke(pins: List<Pin>) -> Manuscript {
  Manuscript { ..story(3, pins), surprises: [Surprise { setup: 0, payoff: 2 }] }
}

test "a surprise stays hidden until its own turn, however far back its setup is" {
  var manuscript = long_joke([])
  manuscript.lines[1] = each(Line { height: 24, words: 5 }, Line { height: 0, words: 0 })
  planned = plan(manuscript, demo_book(6))
  expect lines_per_page(planned) == [1, 0, 1, 0, 1, 0]
  expect subjects(planned) == [(5, 2), (7, 2), (9, 3)]
}

test "only the spare page that faces a surprise leads into it" {
  planned = plan(long_joke([has_no_lines(8)]), demo_book(6))
  expect lines_per_page(planned) == [1, 0, 1, 0, 0, 1]
  expect subjects(planned) == [(5, 2), (7, 2), (8, 3)]
}
