import /pageturns { plan }
import /src/book { Length }
import /src/manuscript { Line, Manuscript, Placement, Refrain, Span }
import ./helpers { demo_book, explanations, lines_per_page, plain_book, plain_lines }

fn story_with_refrain(line_count: Size, spans: [(Size, Size)], placement: Placement) -> Manuscript {
  occurrences = spans.map(((start, end)) => Span { start, end })
  Manuscript { lines: plain_lines(line_count), refrains: [Refrain { occurrences, placement }] }
}

// With no refrain, each page would have three lines, and both occurrences would be split.
fn pages_for(placement: Placement) -> List<Int> {
  lines_per_page(plan(story_with_refrain(12, [(2, 4), (8, 10)], placement), plain_book(4)))
}

test pages_for {
  :anywhere    => [4, 2, 4, 2]
  :top_of_page => [2, 4, 2, 4]
  :end_of_page => [4, 2, 4, 2]
}

test "a refrain can have a page to itself each time" {
  planned = plan(story_with_refrain(12, [(4, 6), (10, 12)], :own_page), plain_book(4))
  expect lines_per_page(planned) == [4, 2, 4, 2] and planned.compromises.is_empty()
}

test "a refrain can cue the turn" {
  expect lines_per_page(plan(story_with_refrain(12, [(6, 8)], :before_turn), plain_book(4)))
    == [4, 4, 2, 2]
}

test "a refrain that's longer than a page is reported as split, and not as misplaced too" {
  expect explanations(plan(story_with_refrain(14, [(1, 12)], each(Placement.all)), plain_book(2)))
    == ["The refrain at lines 2-12 runs past the end of page 4."]
}

test "a refrain that can't have its place is reported" {
  expect explanations(plan(story_with_refrain(6, [(3, 5)], :own_page), plain_book(2)))
    == ["The refrain at line 4, on page 5, isn't alone on its page."]
}

// Returns what's said of a refrain that follows wordless lines of these heights on its page.
fn said_after(heights: [Length], placement: Placement) -> Text {
  var manuscript = story_with_refrain(1, [(heights.size, heights.size + 1)], placement)
  manuscript.lines = heights.map(height => Line { height, words: 0 }) + manuscript.lines
  planned = plan(manuscript, demo_book(1))
  expect planned.compromises.map(compromise => compromise.kind) == [:refrain_misplaced]
  planned.compromises[0].explanation
}

test said_after {
  [0], :top_of_page     => "The refrain at line 2, on page 4, isn't first on its page."
  [0, 0], :top_of_page  => "The refrain at line 3, on page 4, isn't first on its page."
  [24], :top_of_page    => "The refrain at line 2, on page 4, isn't at the top of its page."
  [24, 0], :top_of_page => "The refrain at line 3, on page 4, isn't at the top of its page."
  [0], :own_page        => "The refrain at line 2, on page 4, isn't alone on its page."
}

test "lines that several refrains share are reported once for each place that they miss" {
  var manuscript = story_with_refrain(3, [(1, 2), (1, 2)], :before_turn)
  manuscript.refrains += story_with_refrain(3, [(1, 2)], :end_of_page).refrains
  manuscript.refrains += story_with_refrain(3, [(1, 2)], :before_turn).refrains
  expect explanations(plan(manuscript, plain_book(1))) == [
    "The refrain at line 2, on page 4, isn't just before a turn.",
    "The refrain at line 2, on page 4, isn't at the end of its page.",
  ]
}

test "each occurrence has to be lines of the story" {
  bad: (Size, Size) = each((1, 1), (2, 1), (2, 4))
  expect plan(story_with_refrain(3, [(0, 3), bad], :anywhere), plain_book(2)) fails :bad_refrain(0)
}
