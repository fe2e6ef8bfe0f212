// Why a book can't be planned.

import ./book { Sides }
import ./layout { best_layout }
import ./manuscript { Manuscript, Span }
import ./story { Story }

pub type Refusal =
  // The surprise with this index names a missing line, or doesn't come after its setup.
  | bad_surprise(Size)
  // The refrain with this index has an occurrence that's empty, or that names a missing line.
  | bad_refrain(Size)
  // The picture with this index names a missing line.
  | bad_picture(Size)
  // The line with this index is taller than a page.
  | line_too_tall(Size)
  // The line with this index can't share an opening with all of the pictures that it requires.
  | pictures_dont_fit(Size)
  // The story needs at least this many pages, starting from the same first page.
  | too_few_pages(Int)

// These are for an author to read, so they count from 1.
pub Refusal is Shown {
  fn text(self) -> Text {
    match self {
      :bad_surprise(at) => "Surprise {at + 1} has to be a line of the story that follows its setup."
      :bad_refrain(at) => "Each occurrence of refrain {at + 1} has to be lines of the story."
      :bad_picture(at) => "Picture {at + 1} has to belong to a line of the story."
      :line_too_tall(line) => "Line {line + 1} is taller than a page."
      :pictures_dont_fit(line) => "Line {line + 1} and its pictures don't fit on two facing pages."
      :too_few_pages(needed) => "The story needs at least {needed} pages."
    }
  }
}

pub fn check_marks(manuscript: Manuscript) fails Refusal {
  claim succeeds == manuscript.has_valid_marks()

  count = manuscript.lines.size
  for at, surprise in manuscript.surprises {
    if not surprise.setup < surprise.payoff < count { fail :bad_surprise(at) }
  }

  for at, refrain in manuscript.refrains {
    if not refrain.occurrences.all(lines => lines.start < lines.end <= count) {
      fail :bad_refrain(at)
    }
  }

  for at, picture in manuscript.pictures {
    if picture.line >= count { fail :bad_picture(at) }
  }
}

// Says why the search found no plan. Filling each opening in turn as far as it goes takes the
// fewest pages, since any part of a run that can share an opening can share one too.
pub fn diagnose(story: Story) -> Refusal {
  var start: Size = 0, pages = 0
  if story.book.sides(0) is :right_only { (start, pages) = (reach(story, 0, :right_only), 1) }

  while start < story.line_count() {
    if reach(story, start, :left_only) == story.line_count() { return :too_few_pages(pages + 1) }
    end = reach(story, start, :both)
    if end == start { return diagnose_line(story, start) }
    (start, pages) = (end, pages + 2)
  }

  :too_few_pages(pages)
}

fn diagnose_line(story: Story, line: Size) -> Refusal {
  is_too_tall = story.manuscript.lines[line].height > story.book.page_height
  if is_too_tall { :line_too_tall(line) } else { :pictures_dont_fit(line) }
}

// Returns the end of the longest run of lines from `start` that one opening can hold.
fn reach(story: Story, start: Size, sides: Sides) -> Size {
  for end in start..story.line_count() {
    if best_layout(story, Span { start, end: end + 1 }, sides, wishes: []) is none { return end }
  }

  story.line_count()
}
