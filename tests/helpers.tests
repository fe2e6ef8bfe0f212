import /pageturns { Plan }
import /src/book { Book, FirstPage, PageCount }
import /src/manuscript { Line, Manuscript }

pub const plain_height = 24
pub const plain_line = Line { height: plain_height, words: 5 }

// Each page holds ten plain lines, and none of it is wanted for art.
pub fn plain_book(page_count: PageCount, first_page: FirstPage = 4) -> Book {
  Book { page_count, first_page, page_height: 10 * plain_height }
}

// Each page is like the demo's. It holds twenty plain lines, but a height of over 180 crowds it.
pub fn demo_book(page_count: PageCount, first_page: FirstPage = 4) -> Book {
  Book { page_count, first_page, page_height: 480, min_art_height: 300 }
}

pub fn plain_lines(count: Size) -> List<Line> { List.filled(count, plain_line) }

pub fn notes(count: Size) -> List<Line> { List.filled(count, Line { height: 0, words: 0 }) }

pub fn plain_story(count: Size) -> Manuscript { Manuscript { lines: plain_lines(count) } }

pub fn lines_per_page(plan: Plan) -> List<Int> {
  plan.pages.map(page => page.lines.end - page.lines.start)
}

pub fn page_of(plan: Plan, line: Size) -> Int? {
  plan.pages.first_where(page => page.lines.start <= line < page.lines.end)?.number
}

pub fn explanations(plan: Plan) -> List<Text> {
  plan.compromises.map(compromise => compromise.explanation)
}
