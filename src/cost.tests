// These figures are worked out by hand.

import /tests/helpers { notes }
import ./book { Book, Length }
import ./manuscript { Line, Manuscript, WordCount }

// Four lines and 40 words on four pages, so each opening's share is 20.
fn story_starting_with(first: Line, min_art_height: Length = 0) -> Story {
  lines = [first, Line { height: 0, words: 40 - first.words }] + notes(2)
  book = Book { page_count: 4, first_page: 2, page_height: 100, min_art_height }
  Story(Manuscript { lines }, book)
}

// Returns the weight of the requests that are given up, and the unevenness.
fn first_opening_cost(words: WordCount, height: Length, min_art_height: Length) -> (Int, Int) {
  opening = Opening { sides: :both, lines: Span.single(0), split: 1 }
  cost =
    opening_cost(story_starting_with(Line { height, words }, min_art_height), opening, wishes: [])
  (cost.weight, cost.unevenness)
}

test first_opening_cost {
  20, 0, 0    => (0, 0)
  30, 0, 0    => (0, 1_000_000)
  10, 0, 0    => (0, 1_000_000)
  40, 0, 0    => (0, 4_300_000)
  0, 0, 0     => (0, 4_300_000)
  20, 100, 0  => (0, 250_000)
  20, 60, 40  => (0, 90_000)
  20, 61, 40  => (153_750, 93_025)
  20, 80, 40  => (4_500_000, 160_000)
  20, 80, 30  => (2_666_667, 160_000)
  20, 100, 40 => (12_000_000, 250_000)
}

// All of the tallest page is wanted for art.
fn weight_of_losing(height: Length) -> Int {
  most = 2_147_483_647
  book = Book { page_count: 1, first_page: 2, page_height: most, min_art_height: most }
  story = Story(Manuscript { lines: [Line { height, words: 0 }] }, book)
  weigh_page(story, Span.single(0), picture: none)
}

test weight_of_losing {
  0             => 0
  1             => 1
  2_147_483_647 => 12_000_000
}

fn drift_after(words: WordCount) -> Cost {
  drift_cost(story_starting_with(Line { height: 0, words }), 1, 1)
}

test "drifting from an even pace adds only unevenness" {
  expect drift_after(20) == Cost {}
  expect drift_after(30) == Cost { unevenness: 1000 }
  expect drift_after(15) == Cost { unevenness: 500 }
}
