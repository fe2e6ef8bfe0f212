import random
import /pageturns { Plan, explain_refusal, plan }
import /src/manuscript { Line, Manuscript, Picture }
import ./helpers { lines_per_page, notes, plain_book, plain_height, plain_line, plain_story }

test "equal lines are shared equally, whichever side the story starts on" {
  first = each(4, 5)
  planned = plan(plain_story(8), plain_book(4, first))
  expect lines_per_page(planned) == [2, 2, 2, 2]
  expect planned.pages.map(page => page.number - first) == [0, 1, 2, 3]
  expect planned.pages.all(page => page.art_height == 8 * plain_height)
}

test "a line that's slow to read gets an opening to itself" {
  var manuscript = plain_story(5)
  manuscript.lines[0].words = 20
  expect lines_per_page(plan(manuscript, plain_book(4))) == [1, 0, 2, 2]
}

test "the left page gets the odd line" {
  expect lines_per_page(plan(plain_story(3), plain_book(2))) == [2, 1]
}

test "spare pages are scattered through the book" {
  expect lines_per_page(plan(plain_story(2), plain_book(6))) == [1, 0, 0, 0, 1, 0]
}

test "spare pages are scattered through a book with few words, or none" {
  var lines = notes(8)
  lines[each(0, 7)].words = each(0, 4)
  pictures = List.filled_by(8, line => Picture { line, kind: :spread(0) })
  expect longest_gap(plan(Manuscript { lines, pictures }, plain_book(28))) == 1
}

test "however the words fall, the gaps keep to one line's share of the book" (seed: u64) {
  var rng = random.new(seed)
  lines = List.filled_by(1 + rng.below(16), _ => Line {
    height: rng.below(10 * plain_height + 1),
    words: [0, 0, 1, 5, 60][rng.below(5)],
  })

  book = plain_book(2 * lines.size + rng.below(40), 1 + rng.below(2))
  planned = plan(Manuscript { lines }, book)
  share = book.opening_count().ceil_div(lines.size)

  // The pace may draw a few words to a lone page. That end's half share then joins the next gap.
  has_lone_words = planned.pages.chunks_by(page => page.number / 2).any(pages => {
    pages is [page] and lines[page.lines.start..page.lines.end].any(line => line.words > 0)
  })

  expect longest_gap(planned) <= if has_lone_words { share + share.ceil_div(2) } else { share }
}

// Returns the most openings in a row that have no lines.
fn longest_gap(planned: Plan) -> Int {
  var longest = 0, gap = 0
  for pages in planned.pages.chunks_by(page => page.number / 2) {
    gap = if pages.all(page => page.lines.is_empty()) { gap + 1 } else { 0 }
    longest = max(longest, gap)
  }

  longest
}

test "a story without words is divided by height" {
  lines = List.filled(4, Line { ..plain_line, words: 0 })
  expect lines_per_page(plan(Manuscript { lines }, plain_book(4))) == [1, 1, 1, 1]
}

test "an empty manuscript leaves every page to the art" {
  expect lines_per_page(plan(plain_story(0), plain_book(3))) == [0, 0, 0]
}

test "a story that's too long is told how many pages it needs" {
  expect lines_per_page(plan(plain_story(30), plain_book(3))) == [10, 10, 10]
  expect plan(plain_story(31), plain_book(each(1, 3), each(1, 2))) fails :too_few_pages(4)
  expect explain_refusal(:too_few_pages(4)) == "The story needs at least 4 pages."
}

test "a line that's taller than a page is named" {
  var manuscript = plain_story(3)
  manuscript.lines[1].height = 10 * plain_height + 1
  expect plan(manuscript, plain_book(8)) fails :line_too_tall(1)
  expect explain_refusal(:line_too_tall(1)) == "Line 2 is taller than a page."
}
