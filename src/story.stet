// A manuscript measured against its book, so that any run of lines can be sized at once.

import ./book { Book }
import ./manuscript { Manuscript, Span }

// Fractions of a page, whether of its height or of its share of the words, are in thousandths.
pub const whole_page = 1000

pub type Story {
  pub readonly manuscript: Manuscript,
  pub readonly book: Book,
  height_before: List<Int>,
  words_before: List<Int>,
}
  claim @height_before.size == @manuscript.lines.size + 1
  claim every at, total in @height_before {
    total == @manuscript.lines[..at].sum(line => line.height)
  }
  claim @words_before.size == @manuscript.lines.size + 1
  claim every at, total in @words_before {
    total == @manuscript.lines[..at].sum(line => line.words)
  }

pub fn Story.new(manuscript: Manuscript, book: Book) -> Story {
  Story {
    manuscript,
    book,
    height_before: running_totals(manuscript.lines.map(line => Int(line.height))),
    words_before: running_totals(manuscript.lines.map(line => Int(line.words))),
  }
}

fn running_totals(amounts: [Int]) -> List<Int> {
  claim result.size == amounts.size + 1
  claim every at, total in result { total == amounts[..at].sum() }

  var totals: List<Int> = [0]
  for at, amount in amounts { totals.push(totals[at] + amount) }
  totals
}

pub fn Story.line_count(self) -> Size { @manuscript.lines.size }

pub fn Story.height(self, lines: Span) -> Int {
  require lines.start <= lines.end <= @line_count()
  claim result == @manuscript.lines[lines.start..lines.end].sum(line => line.height)

  @height_before[lines.end] - @height_before[lines.start]
}

pub fn Story.words(self, lines: Span) -> Int {
  require lines.start <= lines.end <= @line_count()
  claim result == @manuscript.lines[lines.start..lines.end].sum(line => line.words)

  @words_before[lines.end] - @words_before[lines.start]
}

pub fn Story.total_words(self) -> Int { @words_before[@line_count()] }

// Returns how far into the book a line would start if every page had the same number of words.
pub fn Story.even_position(self, line: Size) -> Int {
  if @total_words() == 0 { return 0 }
  Int(i128(@words_before[line]) * @book.page_count * whole_page / @total_words())
}
