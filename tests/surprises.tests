import /pageturns { plan }
import /src/manuscript { Manuscript, Surprise }
import ./helpers { explanations, lines_per_page, page_of, plain_book, plain_lines }

fn story_with_surprises(line_count: Size, pairs: [(Size, Size)]) -> Manuscript {
  surprises = pairs.map(((setup, payoff)) => Surprise { setup, payoff })
  Manuscript { lines: plain_lines(line_count), surprises }
}

test "a surprise waits for the turn, even at the cost of an even pace" {
  expect lines_per_page(plan(story_with_surprises(8, [(1, 2)]), plain_book(4))) == [1, 1, 3, 3]
}

test "the facing page doesn't hide a surprise, but the back of the leaf does" {
  expect plan(story_with_surprises(2, [(0, 1)]), plain_book(2, 2)) fails :too_few_pages(3)
  expect page_of(plan(story_with_surprises(2, [(0, 1)]), plain_book(2, 3)), 1) == 4
}

test "overlapping surprises can share a turn" {
  expect lines_per_page(plan(story_with_surprises(8, [(5, 7), (0, 6)]), plain_book(4)))
    == [3, 3, 1, 1]
}

test "a surprise that sets up another needs a second turn" {
  chain = story_with_surprises(3, [(0, 1), (1, 2)])
  expect plan(chain, plain_book(4)) fails :too_few_pages(5)
  expect lines_per_page(plan(chain, plain_book(5))) == [1, 0, 1, 0, 1]
}

test "a surprise has to be a line that follows its setup" {
  bad: (Size, Size) = each((1, 1), (2, 1), (1, 3))
  expect plan(story_with_surprises(3, [(0, 1), bad]), plain_book(8)) fails :bad_surprise(1)
}

test "the turn comes just before the surprise, even if the setup ended earlier" {
  expect lines_per_page(plan(story_with_surprises(8, [(1, 5)]), plain_book(4))) == [3, 2, 2, 1]
}

test "a surprise that can't be the first line after its turn is reported once" {
  expect explanations(plan(story_with_surprises(36, [(3, 22), (5, 22)]), plain_book(4))) == [
    "The surprise at line 23 can be seen on page 6 before it's read, "
      + "since the turn comes before line 19.",
  ]
}

test "spare pages don't come between a setup and its surprise" {
  expect lines_per_page(plan(story_with_surprises(2, [(0, 1)]), plain_book(6)))
    == [1, 0, 1, 0, 0, 0]
}
