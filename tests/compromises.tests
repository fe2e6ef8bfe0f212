import /pageturns { plan }
import /src/book { Book }
import /src/manuscript { Line, Manuscript, Picture, Surprise, WordCount }
import ./helpers {
  demo_book, explanations, joke, lines_per_page, notes, plain_book, plain_height, plain_story,
}

test "a story that fits comfortably has no compromises" {
  book = Book { ..plain_book(4), min_art_height: 8 * plain_height }
  expect plan(plain_story(8), book).compromises.is_empty()
}

test "the pace gives a little to leave room for art" {
  var manuscript = plain_story(8)
  manuscript.lines[0].height = 3 * plain_height
  manuscript.lines[1].height = 2 * plain_height
  expect lines_per_page(plan(manuscript, plain_book(4))) == [1, 3, 2, 2]

  roomy = plan(manuscript, Book { ..plain_book(4), min_art_height: 7 * plain_height })
  expect lines_per_page(roomy) == [1, 2, 3, 2] and roomy.compromises.is_empty()
}

test "a page that has to be crowded says by how much" {
  book = Book { ..plain_book(2), min_art_height: 7 * plain_height }
  expect explanations(plan(plain_story(7), book))
    == ["The text on page 4 leaves a height of 144 for art, where 168 was wanted."]
}

test "an uneven pace is reported, unless a large picture fills the pause" {
  var manuscript = Manuscript { ..plain_story(8), surprises: [Surprise { setup: 0, payoff: 1 }] }
  expect explanations(plan(manuscript, plain_book(4))) == [
    "The reader hurries past pages 4-5, with 5 words where an even pace would give 20.0.",
    "The reader lingers on pages 6-7, with 35 words where an even pace would give 20.0.",
  ]

  manuscript.pictures.push(Picture { line: 0, kind: :facing_page })
  expect plan(manuscript, plain_book(4)).compromises.map(each => each.kind) == [:wordy_opening]
}

test "an opening without lines is reported" {
  var manuscript = plain_story(1)
  manuscript.pictures.push(Picture { line: 0, kind: :spread(plain_height) })
  expect explanations(plan(manuscript, plain_book(3, 1)))
    == ["No line falls on page 1, so the art has to carry the story there."]
}

fn ending_in(words: WordCount, note_count: Size) -> Manuscript {
  Manuscript { lines: notes(note_count) + [Line { height: 24, words }] }
}

test "a share of the words that would round to nothing is less than 0.1" {
  sentences = explanations(plan(ending_in(words: 1, note_count: 23), demo_book(48)))
  expect sentences[0]
    == "The reader hurries past pages 4-5, with 0 words where an even pace would give less than 0.1."
  expect sentences[sentences.size - 1]
    == "The reader lingers on pages 50-51, with 1 word where an even pace would give less than 0.1."
}

test "a share that rounds up to 0.1 is given as that" {
  sentences = explanations(plan(ending_in(words: 1, note_count: 19), demo_book(40)))
  expect sentences.size == 20 and sentences.all(sentence => sentence.ends_with("would give 0.1."))
}

test "the two amounts in a sentence about the pace always bear it out" {
  total = each(1, 2, 3, 40)
  book = plain_book(each(2..66), first_page: each(1, 2))
  planned = plan(ending_in(total, note_count: book.opening_count() - 1), book)
  for compromise in planned.compromises {
    if compromise.kind is not :wordy_opening | :sparse_opening { continue }

    words = if compromise.lines.end == book.opening_count() { F64(total) } else { 0.0 }
    pages = if compromise.explanation.contains(" pages ") { 2 } else { 1 }
    said = compromise.explanation.cut_text(" would give ").1 else panic("no share is given")
    if 20 * total * pages < book.page_count {
      expect said == "less than 0.1."
    } else {
      share = said.trim_suffix(".").to_float() else panic("the share isn't a number")
      expect share > 0.0
      expect if compromise.kind is :wordy_opening { words > share } else { words < share }
    }
  }
}

test "an opening is reported only if it has over one and a half times its share, or under half" {
  var manuscript = joke()
  manuscript.lines[0].words = 15
  expect explanations(plan(manuscript, demo_book(4))) == []

  manuscript.lines[0].words = 16
  expect explanations(plan(manuscript, demo_book(4))) == [
    "The reader lingers on pages 4-5, with 16 words where an even pace would give 10.5.",
    "The reader hurries past pages 6-7, with 5 words where an even pace would give 10.5.",
  ]
}

test "a lone page's share of the words is half that of facing pages" {
  var manuscript = joke()
  manuscript.lines[0].words = 20
  manuscript.lines[1].words = 4
  planned = plan(manuscript, demo_book(3, first_page: 5))
  expect lines_per_page(planned) == [1, 1, 0]
  expect explanations(planned) == [
    "The reader lingers on page 5, with 20 words where an even pace would give 8.0.",
    "The reader hurries past pages 6-7, with 4 words where an even pace would give 16.0.",
  ]
}
