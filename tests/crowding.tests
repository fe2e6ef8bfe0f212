// How a story that's too long for the art's room is shared among its pages.

import /pageturns { Plan, plan }
import /src/book { Book }
import /src/manuscript { Line, Manuscript }
import ./helpers { demo_book, explanations, lines_per_page }
import ./pins { story }

fn pages_with(planned: Plan, line_count: Size) -> List<Int> {
  planned.pages
    .filter(page => page.lines.end - page.lines.start == line_count)
    .map(page => page.number)
}

fn crowding(page: Int, art_height: Int, wanted: Int) -> Text {
  "The text on page {page} leaves a height of {art_height} for art, where {wanted} was wanted."
}

test "many pages lose a little of their art, so that none loses it all" {
  wanted = each(300, 289)
  planned = plan(story(237, []), Book { ..demo_book(32), min_art_height: wanted })
  expect pages_with(planned, 8).size == 13 and pages_with(planned, 7).size == 19
  expect explanations(planned) == pages_with(planned, 8).map(page => crowding(page, 288, wanted))
}

test "that holds even if it crowds every page" {
  expect lines_per_page(plan(story(96, []), demo_book(12))) == List.filled(12, 8)
}

test "tall lines that are left over go on different pages" {
  lines = List.filled(101, Line { height: 60, words: 12 })
  planned = plan(Manuscript { lines }, demo_book(32))
  expect pages_with(planned, 4).size == 5 and pages_with(planned, 3).size == 27
  expect explanations(planned) == pages_with(planned, 4).map(page => crowding(page, 240, 300))
}
