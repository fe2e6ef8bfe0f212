// The author's requests come first, and an even pace only decides among the plans that tie.

import /pageturns { Plan, plan }
import /src/book { Length }
import /src/compromise { CompromiseKind }
import /src/manuscript { Line, Manuscript, Picture, Refrain, Span, Surprise, WordCount }
import ./helpers { demo_book, explanations, lines_per_page }

fn lines_of(height: Length, word_counts: [WordCount]) -> List<Line> {
  word_counts.map(words => Line { height, words })
}

fn opening_refrain(end: Size) -> Refrain {
  Refrain { occurrences: [Span { start: 0, end }], placement: :anywhere }
}

fn reported(planned: Plan) -> List<(CompromiseKind, Int)> {
  planned.compromises.map(compromise => (compromise.kind, compromise.page))
}

test "a refrain stays whole at the cost of an even pace" {
  lines = lines_of(24, [10, 10, 10, 1])
  planned = plan(Manuscript { lines, refrains: [opening_refrain(3)] }, demo_book(4))
  expect lines_per_page(planned) == [3, 0, 1, 0]
  expect reported(planned) == [(:wordy_opening, 4), (:sparse_opening, 6)]
}

test "a scene stays off the last one's spread at the cost of an even pace" {
  var lines = lines_of(24, [1, 10, 10])
  lines[1].starts_scene = true
  spread = Picture { line: 0, kind: :spread(48) }
  planned = plan(Manuscript { lines, pictures: [spread] }, demo_book(4))
  expect lines_per_page(planned) == [1, 0, 1, 1]
  expect reported(planned) == [(:wordy_opening, 6)]
}

test "a surprise follows its turn at the cost of an even pace" {
  lines = lines_of(24, [10, 10, 10, 1])
  planned = plan(Manuscript { lines, surprises: [Surprise { setup: 0, payoff: 3 }] }, demo_book(4))
  expect lines_per_page(planned) == [2, 1, 1, 0]
  expect reported(planned) == [(:wordy_opening, 4), (:sparse_opening, 6)]
}

test "the art keeps its room at the cost of an even pace" {
  planned = plan(Manuscript { lines: lines_of(100, [20, 18, 1, 1]) }, demo_book(4))
  expect lines_per_page(planned) == [1, 1, 1, 1]
  expect reported(planned) == [(:wordy_opening, 4), (:sparse_opening, 6)]
}

test "a whole refrain is worth crowding a page a little, but not a lot" {
  refrains: List<Refrain> = [opening_refrain(2)]
  whole = plan(Manuscript { lines: lines_of(95, [5, 5]), refrains }, demo_book(2))
  expect lines_per_page(whole) == [2, 0]
  expect explanations(whole)
    == ["The text on page 4 leaves a height of 290 for art, where 300 was wanted."]

  tighter = plan(Manuscript { lines: lines_of(120, [5, 5]), refrains }, demo_book(2))
  expect lines_per_page(tighter) == [2, 0] and reported(tighter) == [(:crowded_page, 4)]

  split = plan(Manuscript { lines: lines_of(140, [5, 5]), refrains }, demo_book(2))
  expect lines_per_page(split) == [1, 1] and reported(split) == [(:refrain_split, 4)]
}
