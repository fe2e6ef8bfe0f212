import /pageturns { Plan }
import /src/book { Book, FirstPage, PageCount }
import /src/manuscript { Line, Manuscript }

// A book whose pages hold ten plain lines each. By default it starts on a left page.
pub fn book_of(page_count: PageCount, first_page: FirstPage = 2) -> Book {
  Book { page_count, first_page, page_height: 100 }
}

// A book like the demo's, whose pages are crowded by a height of over 180.
pub fn demo_book(page_count: PageCount) -> Book {
  Book { page_count, first_page: 4, page_height: 480, min_art_height: 300 }
}

pub fn plain_lines(count: Size) -> List<Line> { List.filled(count, Line { height: 10, words: 5 }) }

pub fn notes(count: Size) -> List<Line> { List.filled(count, Line { height: 0, words: 0 }) }

pub fn plain_story(count: Size) -> Manuscript { Manuscript { lines: plain_lines(count) } }

pub fn lines_per_page(plan: Plan) -> List<Int> {
  plan.pages.map(page => page.lines.end - page.lines.start)
}

pub fn page_of(plan: Plan, line: Size) -> Int? {
  plan.pages.first_where(page => page.lines.start <= line < page.lines.end)?.number
}

pub fn explanations(plan: Plan) -> List<Text> {
  plan.compromises.map(compromise => compromise.explanation)
}
