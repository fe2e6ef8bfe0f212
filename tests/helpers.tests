// What several test files share. Tests name lines by their indexes, from 0, as the library does,
// and a run doesn't include its `end`. Only the sentences for the author count from 1.

import /pageturns { Plan, plan }
import /src/book { Book, FirstPage, Length, PageCount }
import /src/manuscript { Line, Manuscript, Span, Surprise }
import /src/pin { Pin }

pub const plain_height = 24
pub const plain_line = Line { height: plain_height, words: 5 }

// A note isn't printed or read. It holds a wordless picture's place in the story.
pub const note = Line { height: 0, words: 0 }

// Each page holds ten plain lines, and none of it is wanted for art.
pub fn plain_book(page_count: PageCount, first_page: FirstPage = 4) -> Book {
  Book { page_count, first_page, page_height: 10 * plain_height }
}

// Each page is like the demo's. It holds twenty plain lines, but a height of over 180 crowds it.
pub fn demo_book(page_count: PageCount, first_page: FirstPage = 4) -> Book {
  Book { page_count, first_page, page_height: 480, min_art_height: 300 }
}

pub fn plain_lines(count: Size) -> List<Line> { List.filled(count, plain_line) }

pub fn notes(count: Size) -> List<Line> { List.filled(count, note) }

pub fn plain_story(count: Size) -> Manuscript { Manuscript { lines: plain_lines(count) } }

pub fn pinned_story(
  count: Size,
  pins: List<Pin>,
  line_height: Length = plain_height,
) -> Manuscript {
  Manuscript { lines: List.filled(count, Line { ..plain_line, height: line_height }), pins }
}

// The first of its two lines sets up a surprise at the second.
pub fn joke(pins: List<Pin> = []) -> Manuscript {
  Manuscript { lines: plain_lines(2), surprises: [Surprise { setup: 0, payoff: 1 }], pins }
}

pub fn page_has(page: Int, start: Size, end: Size) -> Pin {
  Pin { page, kind: :has(Span { start, end }) }
}

pub fn page_has_only(page: Int, start: Size, end: Size) -> Pin {
  Pin { page, kind: :has_only(Span { start, end }) }
}

pub fn page_has_no_lines(page: Int) -> Pin { Pin { page, kind: :has_no_lines } }

pub fn lines_per_page(plan: Plan) -> List<Int> {
  plan.pages.map(page => page.lines.end - page.lines.start)
}

pub fn page_of(plan: Plan, line: Size) -> Int? {
  plan.pages.first_where(page => page.lines.start <= line < page.lines.end)?.number
}

pub fn explanations(plan: Plan) -> List<Text> {
  plan.compromises.map(compromise => compromise.explanation)
}

pub fn refusal_of(manuscript: Manuscript, book: Book) -> Text {
  _ = plan(manuscript, book) catch refusal { return refusal.text() }
  panic("the book wasn't refused")
}
