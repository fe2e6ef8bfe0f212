// How a story that's too long for the art's room is shared among its pages.

import random
import /pageturns { Plan, plan }
import /src/book { Book }
import /src/manuscript { Line, Manuscript }
import ./helpers { demo_book, explanations, lines_per_page, plain_story }

fn pages_with_line_count(planned: Plan, line_count: Size) -> List<Int> {
  planned.pages
    .filter(page => page.lines.end - page.lines.start == line_count)
    .map(page => page.number)
}

fn crowding(page: Int, art_height: Int, wanted: Int) -> Text {
  "The text on page {page} leaves a height of {art_height} for art, where {wanted} was wanted."
}

test "many pages lose a little of their art, so that none loses it all" {
  wanted = each(300, 289)
  planned = plan(plain_story(237), Book { ..demo_book(32), min_art_height: wanted })
  expect pages_with_line_count(planned, 8).size == 13
    and pages_with_line_count(planned, 7).size == 19
  expect explanations(planned)
    == pages_with_line_count(planned, 8).map(page => crowding(page, 288, wanted))
}

test "crowding is shared evenly, even if that crowds every page" {
  expect lines_per_page(plan(plain_story(96), demo_book(12))) == List.filled(12, 8)
}

test "tall lines that are left over go on different pages" {
  lines = List.filled(101, Line { height: 60, words: 12 })
  planned = plan(Manuscript { lines }, demo_book(32))
  expect pages_with_line_count(planned, 4).size == 5
    and pages_with_line_count(planned, 3).size == 27
  expect explanations(planned)
    == pages_with_line_count(planned, 4).map(page => crowding(page, 240, 300))
}

// This knows nothing of the weights. So that their rounding doesn't decide, no line is less than a
// 2,000th of the height that's wanted for art.
test "a crowded page has at most one more of the equal, unmarked lines than any other" (seed: u64) {
  var rng = random.new(seed)
  height = 1 + rng.below([3, 100, 1_000_000][rng.below(3)])
  min_art_height = 1 + rng.below(height * [3, 20, 2000][rng.below(3)])
  book = Book {
    page_count: 1 + rng.below(12),
    first_page: 1 + rng.below(2),
    page_height: max(min_art_height + rng.below(4 * height), height),
    min_art_height,
  }

  line_count = 1 + rng.below(book.page_count * min(book.page_height / height, 6))
  lines = List.filled_by(line_count, _ => Line { height, words: [0, 1, 5, 60][rng.below(4)] })
  planned = plan(Manuscript { lines }, book)
  counts = lines_per_page(planned)
  for at, page in planned.pages {
    if page.art_height < min_art_height { expect counts.all(other => counts[at] <= other + 1) }
  }
}

fn plan_with_scene_at(line: Size) -> Plan {
  var manuscript = plain_story(14)
  manuscript.lines[line].starts_scene = true
  plan(manuscript, demo_book(2))
}

test "a scene's own page is worth a fifth of the art's room, but not more" {
  kept = plan_with_scene_at(10)
  expect lines_per_page(kept) == [10, 4] and explanations(kept) == [crowding(4, 240, 300)]

  broken = plan_with_scene_at(11)
  expect lines_per_page(broken) == [7, 7]
  expect explanations(broken) == ["The scene at line 12 starts partway down page 5."]
}
