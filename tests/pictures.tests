import /pageturns { Plan, plan }
import /src/book { Book, PageCount }
import /src/manuscript { Line, Manuscript, Picture, PictureKind, Surprise }
import ./helpers {
  demo_book, explanations, joke, lines_per_page, note, plain_book, plain_height, plain_lines,
  plain_story, refusal_of,
}

const half_page = 5 * plain_height

fn story_with_pictures(line_count: Size, requests: [(Size, PictureKind)]) -> Manuscript {
  pictures = requests.map(((line, kind)) => Picture { line, kind })
  Manuscript { lines: plain_lines(line_count), pictures }
}

fn pages_showing(planned: Plan, picture: Size) -> List<Int> {
  planned.pages.filter(page => page.picture == picture).map(page => page.number)
}

test "a spread for the first or last line avoids the lone pages at the ends" {
  manuscript = story_with_pictures(6, [(0, :spread(half_page)), (5, :spread(half_page))])
  planned = plan(manuscript, plain_book(6, 1))
  expect pages_showing(planned, 0) == [2, 3] and pages_showing(planned, 1) == [4, 5]
  expect lines_per_page(planned) == [0, 2, 1, 2, 1, 0]
}

test "the two sides of one leaf can't take a spread" {
  manuscript = story_with_pictures(1, [(0, :spread(half_page))])
  expect plan(manuscript, plain_book(2, 1)) fails :too_few_pages(3)
}

test "a picture carries no more text than it allows" {
  with_spread = story_with_pictures(12, [(0, :spread(plain_height))])
  expect lines_per_page(plan(with_spread, plain_book(4))) == [1, 1, 5, 5]
  with_full_page = story_with_pictures(6, [(5, :full_page(plain_height))])
  expect lines_per_page(plan(with_full_page, plain_book(2))) == [5, 1]
}

test "a facing picture takes the page opposite its line" {
  planned = plan(story_with_pictures(4, [(1, :facing_page)]), plain_book(2))
  expect lines_per_page(planned) == [4, 0] and pages_showing(planned, 0) == [5]
}

test "facing pages can each have a picture, in the story's order" {
  manuscript =
    story_with_pictures(2, [(1, :full_page(plain_height)), (0, :full_page(plain_height))])
  planned = plan(manuscript, plain_book(2))
  expect pages_showing(planned, 1) == [4] and pages_showing(planned, 0) == [5]
}

test "a wordless spread can be the surprise" {
  var manuscript = story_with_pictures(5, [(2, :spread(0))])
  manuscript.lines[2] = note
  manuscript.surprises.push(Surprise { setup: 1, payoff: 2 })
  planned = plan(manuscript, plain_book(6))
  expect lines_per_page(planned) == [1, 1, 1, 0, 1, 1] and pages_showing(planned, 0) == [6, 7]
}

test "pictures that no page count would make room for are named by their line" {
  manuscript = story_with_pictures(3, [(1, :spread(plain_height - 1))])
  expect plan(manuscript, plain_book(8)) fails :pictures_dont_fit(1)
  rivals = story_with_pictures(3, [(2, :spread(half_page)), (2, :facing_page)])
  expect plan(rivals, plain_book(8)) fails :pictures_dont_fit(2)
}

test "a picture has to belong to a line" {
  expect plan(story_with_pictures(3, [(3, :facing_page)]), plain_book(8)) fails :bad_picture(0)
}

test "an optional picture is placed if there's room, and reported if there isn't" {
  var manuscript = story_with_pictures(12, [(1, :facing_page)])
  expect plan(manuscript, plain_book(2)) fails :too_few_pages(3)

  manuscript.pictures[0].is_optional = true
  expect pages_showing(plan(manuscript, plain_book(3)), 0) == [5]
  expect explanations(plan(manuscript, plain_book(2))) == [
    "Picture 1, for line 2 on page 4, is left out to make room for the text or for another picture.",
  ]
}

test "a picture that's dropped from a lone page doesn't blame the text" {
  var manuscript =
    story_with_pictures(1, [(0, each(PictureKind.facing_page, :spread(10 * plain_height)))])
  manuscript.pictures[0].is_optional = true
  expect explanations(plan(manuscript, plain_book(1)))
    == ["Picture 1, for line 1 on page 4, is left out because no page of the story faces that one."]
}

test "a spread that's dropped for the sake of the scenes doesn't blame the text" {
  var manuscript = story_with_pictures(4, [(0, :spread(10 * plain_height))])
  manuscript.pictures[0].is_optional = true
  for edit line in manuscript.lines { line.starts_scene = true }
  expect explanations(plan(manuscript, plain_book(2)))[1]
    == "Picture 1, for line 1 on page 4, is left out because several scenes would have to share it."
}

fn why_dropped(kind: PictureKind, line_count: Size, page_count: PageCount) -> List<Text> {
  pictures = [Picture { line: 0, kind, is_optional: true }]
  explanations(plan(Manuscript { ..plain_story(line_count), pictures }, demo_book(page_count)))
}

test "a picture with no room for its own line says so, before any other reason" {
  sentence = "Picture 1, for line 1 on page 4, is left out because the line has a height of 24, "
    + "and the picture has room for only 20."
  expect why_dropped(:full_page(20), line_count: 1, page_count: 2) == [sentence]
  expect why_dropped(:spread(20), line_count: 1, page_count: 1) == [sentence]
}

test "a dropped picture with just enough room for its own line blames the rest of the text" {
  expect why_dropped(:full_page(24), line_count: 2, page_count: 1) == [
    "Picture 1, for line 1 on page 4, is left out to make room for the text or for another picture.",
  ]
}

test "an optional picture gives way to a required one" {
  var manuscript = story_with_pictures(1, [(0, :spread(half_page)), (0, :spread(half_page))])
  manuscript.pictures[0].is_optional = true
  expect pages_showing(plan(manuscript, plain_book(2)), 1) == [4, 5]
}

test "of two optional pictures that want the same place, the first listed wins" {
  kind = each(PictureKind.facing_page, :full_page(half_page), :spread(half_page))
  pictures = List.filled(2, Picture { line: 0, kind, is_optional: true })
  planned = plan(Manuscript { lines: plain_lines(1), pictures }, plain_book(2))
  expect pages_showing(planned, 0) != [] and pages_showing(planned, 1) == []
}

test "a line with no height can sit on a picture that allows no text" {
  var manuscript = story_with_pictures(2, [(0, :facing_page), (1, :facing_page)])
  for edit line in manuscript.lines { line.height = 0 }
  planned = plan(manuscript, plain_book(2))
  expect lines_per_page(planned) == [1, 1]
  expect pages_showing(planned, 0) == [5] and pages_showing(planned, 1) == [4]
}

test "a line with words but no height can be lettered into a picture that allows no text" {
  var manuscript = story_with_pictures(1, [(0, :full_page(0))])
  manuscript.lines[0] = Line { height: 0, words: 3 }
  planned = plan(manuscript, demo_book(1))
  expect lines_per_page(planned) == [1] and pages_showing(planned, 0) == [4]
  expect planned.compromises.is_empty()
}

test "an optional picture is worth crowding a page a little, but not a lot" {
  pictures = [Picture { line: 0, kind: :facing_page, is_optional: true }]
  book = Book { ..plain_book(2), min_art_height: half_page }
  expect pages_showing(plan(Manuscript { lines: plain_lines(6), pictures }, book), 0) == [5]
  expect pages_showing(plan(Manuscript { lines: plain_lines(9), pictures }, book), 0) == []
}

test "a full-page picture with just enough room for the text leaves its page uncrowded" {
  planned = plan(story_with_pictures(10, [(0, :full_page(240))]), demo_book(1))
  expect pages_showing(planned, 0) == [4] and explanations(planned) == []
}

test "a full-page picture with slightly too little room needs another page, or is dropped" {
  var manuscript = story_with_pictures(10, [(0, :full_page(239))])
  expect refusal_of(manuscript, demo_book(1)) == "The story needs at least 2 pages."

  manuscript.pictures[0].is_optional = true
  expect explanations(plan(manuscript, demo_book(1))) == [
    "The text on page 4 leaves a height of 240 for art, where 300 was wanted.",
    "Picture 1, for line 1 on page 4, is left out to make room for the text or for another picture.",
  ]
}

test "one line can have both a full-page picture and a facing one" {
  planned = plan(story_with_pictures(1, [(0, :full_page(24)), (0, :facing_page)]), demo_book(2))
  expect lines_per_page(planned) == [1, 0]
  expect pages_showing(planned, 0) == [4] and pages_showing(planned, 1) == [5]
  expect planned.pages.all(page => page.subject is none) and explanations(planned) == []
}

test "a surprise's facing picture needs a page after a lone last one, or is dropped" {
  var manuscript = Manuscript { ..joke(), pictures: [Picture { line: 1, kind: :facing_page }] }
  expect refusal_of(manuscript, demo_book(3)) == "The story needs at least 4 pages."

  manuscript.pictures[0].is_optional = true
  planned = plan(manuscript, demo_book(3))
  expect lines_per_page(planned) == [1, 0, 1] and planned.pages[1].subject == 0
  expect explanations(planned)
    == ["Picture 1, for line 2 on page 6, is left out because no page of the story faces that one."]
}
