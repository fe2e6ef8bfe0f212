// Finds the best way to arrange a run of lines within one opening.

import ./book { Sides }
import ./cost { opening_cost }
import ./manuscript { Span }
import ./opening { Opening, delays_surprise, spoils_surprise }
import ./story { Story }
import ./wish { Wish, wishes_of }

pub data Layout { opening: Opening, cost: Int }

// Returns none if these lines can't share an opening. No longer run that has them can either.
pub fn best_layout(story: Story, lines: Span, sides: Sides, wishes: [Wish]) -> Layout? {
  require lines.end <= story.line_count()
  claim if result is some(found) {
    found.opening.is_sound(story.manuscript, story.book.page_height)
  }

  if spoils_surprise(story, lines) { return none }

  // The first picture that fits a page gets it, so the required ones come first.
  required = pictures_of(story, lines, is_optional: false)
  pictures = required + pictures_of(story, lines, is_optional: true)
  own_wishes = wishes.filter(wish => wish.concerns(lines))
  var best: Layout? = none
  for split in lines.start..=lines.end {
    bare = Opening { sides, lines, split }
    if not bare.text_fits(story) { continue }

    for opening in [with_page_pictures(story, bare, pictures), with_spread(story, bare, pictures)] {
      if not required.all(picture => opening.shows(picture)) { continue }

      // A tie goes to the later split, which leaves the art more of the right-hand page.
      cost = opening_cost(story, opening, own_wishes)
      if best is some(rival) and rival.cost < cost { continue }
      best = Layout { opening, cost }
    }
  }

  best
}

// Returns the indexes of these lines' optional pictures, or of their required ones.
fn pictures_of(story: Story, lines: Span, is_optional: Bool) -> List<Size> {
  claim every at in result {
    at < story.manuscript.pictures.size and lines.has(story.manuscript.pictures[at].line)
  }

  claim every at, picture in story.manuscript.pictures {
    if lines.has(picture.line) and picture.is_optional == is_optional { result.has(at) }
  }

  var found = List<Size>()
  for at, picture in story.manuscript.pictures {
    if lines.has(picture.line) and picture.is_optional == is_optional { found.push(at) }
  }

  found
}

fn with_page_pictures(story: Story, bare: Opening, pictures: [Size]) -> Opening {
  Opening {
    ..bare,
    left_picture: first_that_fits(story, bare, pictures, :left_only),
    right_picture: first_that_fits(story, bare, pictures, :right_only),
  }
}

fn with_spread(story: Story, bare: Opening, pictures: [Size]) -> Opening {
  spread = first_that_fits(story, bare, pictures, :both)
  Opening { ..bare, left_picture: spread, right_picture: spread }
}

fn first_that_fits(story: Story, bare: Opening, pictures: [Size], sides: Sides) -> Size? {
  pictures.first_where(at => bare.picture_fits(story, story.manuscript.pictures[at], sides))
}

// Returns the best layout of each run of lines that can share an opening, including the empty runs.
pub fn all_layouts(story: Story) -> List<Layout> {
  claim every found in result {
    found.opening.is_sound(story.manuscript, story.book.page_height)
  }

  wishes = wishes_of(story.manuscript)
  var layouts = List<Layout>()
  for sides in Sides.all {
    for start in 0..=story.line_count() {
      for end in start..=story.line_count() {
        layout = best_layout(story, Span { start, end }, sides, wishes) else break
        if not delays_surprise(story, layout.opening.lines) { layouts.push(layout) }
      }
    }
  }

  layouts
}
