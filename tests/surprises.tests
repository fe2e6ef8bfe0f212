import /pageturns { plan }
import /src/manuscript { Manuscript, Surprise }
import ./helpers { book_of, explanations, lines_per_page, page_of, plain_lines }

fn story_with_surprises(line_count: Size, pairs: [(Size, Size)]) -> Manuscript {
  surprises = pairs.map(((setup, payoff)) => Surprise { setup, payoff })
  Manuscript { lines: plain_lines(line_count), surprises }
}

test "a surprise waits for the turn, even at the cost of an even pace" {
  expect lines_per_page(plan(story_with_surprises(8, [(1, 2)]), book_of(4))) == [1, 1, 3, 3]
}

test "the facing page doesn't hide a surprise, but the back of the leaf does" {
  expect plan(story_with_surprises(2, [(0, 1)]), book_of(2, 2)) fails :too_few_pages(3)
  expect page_of(plan(story_with_surprises(2, [(0, 1)]), book_of(2, 3)), 1) == 4
}

test "overlapping surprises can share a turn" {
  expect lines_per_page(plan(story_with_surprises(8, [(5, 7), (0, 6)]), book_of(4))) == [3, 3, 1, 1]
}

test "a surprise that sets up another needs a second turn" {
  chain = story_with_surprises(3, [(0, 1), (1, 2)])
  expect plan(chain, book_of(4)) fails :too_few_pages(5)
  expect lines_per_page(plan(chain, book_of(5))) == [1, 0, 1, 0, 1]
}

test "a surprise has to be a line that follows its setup" {
  bad: (Size, Size) = each((1, 1), (2, 1), (1, 3))
  expect plan(story_with_surprises(3, [(0, 1), bad]), book_of(8)) fails :bad_surprise(1)
}

test "the turn comes just before the surprise, even if the setup ended earlier" {
  expect lines_per_page(plan(story_with_surprises(8, [(1, 5)]), book_of(4))) == [3, 2, 2, 1]
}

test "a surprise that can't be the first line after its turn is reported once" {
  expect explanations(plan(story_with_surprises(36, [(3, 22), (5, 22)]), book_of(4))) == [
    "The surprise at line 23 can be seen on page 4 before it's read, "
      + "since the turn comes before line 19.",
  ]
}

test "spare pages don't come between a setup and its surprise" {
  expect lines_per_page(plan(story_with_surprises(2, [(0, 1)]), book_of(6))) == [1, 0, 1, 0, 0, 0]
}
