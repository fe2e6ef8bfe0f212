import /pageturns { plan }
import /src/manuscript { Line, Manuscript, Picture }
import ./helpers {
  demo_book, explanations, lines_per_page, note, plain_book, plain_height, plain_line, plain_story,
}

fn story_with_scenes(line_count: Size, scene_starts: [Size]) -> Manuscript {
  var manuscript = plain_story(line_count)
  for line in scene_starts { manuscript.lines[line].starts_scene = true }
  manuscript
}

test "pages break where scenes do" {
  planned = plan(story_with_scenes(12, [0, 2, 7, 11]), plain_book(4))
  expect lines_per_page(planned) == [2, 5, 4, 1] and planned.compromises.is_empty()
}

test "with more scenes than pages, the one that shares a page is reported" {
  expect explanations(plan(story_with_scenes(6, [0, 3, 5]), plain_book(2)))
    == ["The scene at line 6 starts partway down page 5."]
}

test "a scene starts partway down a page only if what's above it has some height" {
  scene = Line { ..plain_line, starts_scene: true }
  var manuscript = Manuscript { lines: [note, scene] }
  planned = plan(manuscript, demo_book(1))
  expect explanations(planned) == ["The scene at line 2 shares page 4 with the scene before."]
  expect planned.compromises[0].kind == :scene_starts_mid_page

  manuscript.lines[0].height = 24
  expect explanations(plan(manuscript, demo_book(1)))
    == ["The scene at line 2 starts partway down page 4."]
}

test "a new scene waits until after a spread, or is reported if it can't" {
  var manuscript = story_with_scenes(8, [3])
  manuscript.pictures.push(Picture { line: 0, kind: :spread(5 * plain_height) })
  expect lines_per_page(plan(manuscript, plain_book(4))) == [2, 1, 3, 2]
  expect explanations(plan(manuscript, plain_book(2)))
    == ["The scene at line 4 shares the picture on pages 4-5 with the scene before."]
}
