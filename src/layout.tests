import ./book { Book }
import ./manuscript { Line, Manuscript }
import ./pin { PinKind }

// Returns how many of six lines are on the left page, in each of their best layouts.
fn splits_with(page: Int, kind: PinKind) -> List<Size> {
  manuscript = Manuscript { lines: List.filled(7, Line { height: 10, words: 5 }) }
  story = Story(manuscript, Book { page_count: 4, first_page: 2, page_height: 100 })
  layouts =
    best_layouts(story, Span { start: 0, end: 6 }, :both, wishes: [], pins: [Pin { page, kind }])
  layouts.map(layout => layout.opening.split)
}

test splits_with {
  2, :has(Span.single(6))      => [3]
  2, :has(Span.single(4))      => [3, 5]
  3, :has(Span.single(1))      => [1, 3]
  2, :has_only(Span.single(0)) => [0, 1, 3]
  2, :has_only(Span.single(1)) => [3]
  2, :has_no_lines             => [0, 3]
  3, :has_no_lines             => [3, 6]
}
