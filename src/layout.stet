// Finds the best way to arrange a run of lines within one opening.

part layout_proofs

import ./book { Sides }
import ./cost { Cost, opening_cost }
import ./fit { can_share, fewer_lines_fit }
import ./manuscript { Picture, Span }
import ./opening { Opening, delays_surprise, spoils_surprise }
import ./story { Story }
import ./weight { is_as_illustrated, only_own_wishes_weigh, opening_weight, pictures_add_no_weight }
import ./wish { Wish, are_wishes_of, wishes_of }

pub data Layout { opening: Opening, cost: Cost }

spec fn is_layout_of(layout: Layout, story: Story, lines: Span, sides: Sides) -> Bool {
  layout.opening.lines == lines
    and layout.opening.sides == sides
    and layout.opening.is_sound(story.manuscript, story.book.page_height)
}

// Returns none if these lines can't share an opening. No longer run that has them can either.
pub fn best_layout(story: Story, lines: Span, sides: Sides, wishes: [Wish]) -> Layout? {
  require lines.end <= story.line_count()
  claim (result is not none) == can_share(story.manuscript, story.book.page_height, lines, sides)
  claim if result is some(found) { is_layout_of(found, story, lines, sides) }
  claim if result is some(found) and are_wishes_of(wishes, story.manuscript) {
    is_lightest(found, story, wishes)
  }

  if spoils_surprise(story, lines) { return none }

  // The first picture that fits a page gets it, so the required ones come first.
  required = pictures_of(story, lines, is_optional: false)
  pictures = required + pictures_of(story, lines, is_optional: true)
  prove are_pictures_of(pictures[required.size..], story, lines, is_optional: true)
  own_wishes = wishes.filter(wish => wish.concerns(lines))
  var best: Layout? = none
  for split in lines.start..lines.end + 1 {
    invariant if best is some(found) {
      is_layout_of(found, story, lines, sides)
    } else {
      every tried in lines.start..split {
        not can_illustrate(story, Opening { sides, lines, split: tried })
      }
    }

    invariant if best is some(found) { has_true_weight(found, story, wishes) }
    invariant beats_earlier_splits(best, Opening { sides, lines, split }, story, wishes)

    bare = Opening { sides, lines, split }
    if not bare.text_fits(story) { continue }

    choices = illustrated(story, bare, pictures)
    spec had_best = best is not none
    for at, opening in choices {
      invariant if best is some(found) {
        is_layout_of(found, story, lines, sides)
      } else {
        not had_best
          and every tried in 0..at { not choices[tried].has_required_pictures(story.manuscript) }
      }

      invariant if best is some(found) { has_true_weight(found, story, wishes) }
      invariant beats_earlier_splits(best, bare, story, wishes)
      invariant every tried in 0..at {
        if choices[tried].has_required_pictures(story.manuscript) {
          is_as_light(best, choices[tried], story, wishes)
        }
      }

      if not required.all(picture => opening.shows(picture)) { continue }

      // A tie goes to the later split, which leaves the art more of the right-hand page.
      cost = opening_cost(story, opening, own_wishes)
      proof only_own_wishes_weigh(opening, wishes, own_wishes, story.manuscript, story.book)
      if best is some(rival) and rival.cost < cost { continue }
      best = Layout { opening, cost }
    }

    proof choices_are_enough(best, bare, choices, story, wishes)
  }

  proof some_split_works(story, lines, sides)
  best
}

// Returns the indexes of these lines' optional pictures, or of their required ones.
fn pictures_of(story: Story, lines: Span, is_optional: Bool) -> List<Size> {
  claim are_pictures_of(result, story, lines, is_optional)

  var found = List<Size>()
  for at, picture in story.manuscript.pictures {
    if lines.has(picture.line) and picture.is_optional == is_optional { found.push(at) }
  }

  found
}

// Returns the opening with a picture for each page, and with a spread, as far as any fit.
fn illustrated(story: Story, bare: Opening, pictures: [Size]) -> [Opening; 2] {
  proved require are_ranked(pictures, story, bare.lines)
  proved require bare.lines.start <= bare.split <= bare.lines.end <= story.line_count()
  claim every opening in result {
    opening.sides == bare.sides
      and opening.lines == bare.lines
      and opening.split == bare.split
      and opening.has_sound_pictures(story.manuscript)
  }

  // Each required picture has just one place. If they can all be shown, no two want the same page.
  claim if can_illustrate(story, bare) {
    result[0].has_required_pictures(story.manuscript)
      or result[1].has_required_pictures(story.manuscript)
  }

  claim match_every_rival(result, bare, story)

  left_picture = first_that_fits(story, bare, pictures, :left_only)
  right_picture = first_that_fits(story, bare, pictures, :right_only)
  spread = first_that_fits(story, bare, pictures, :both)
  with_page_pictures = Opening { ..bare, left_picture, right_picture }
  with_spread = Opening { ..bare, left_picture: spread, right_picture: spread }
  [with_page_pictures, with_spread]
}

fn first_that_fits(story: Story, bare: Opening, pictures: [Size], sides: Sides) -> Size? {
  proved require are_ranked(pictures, story, bare.lines)
  proved require bare.lines.start <= bare.split <= bare.lines.end <= story.line_count()
  claim is_fair_choice(result, story, bare, sides)

  pictures.first_where(at => bare.picture_fits(story, story.manuscript.pictures[at], sides))
}

// Returns the best layout of each run of lines that can share an opening, including the empty runs.
pub fn all_layouts(story: Story) -> List<Layout> {
  claim every found in result { is_usable(found, story) }
  claim every found in result { is_lightest(found, story, wishes_of(story.manuscript)) }
  claim has_every_run(result, story)

  wishes = wishes_of(story.manuscript)
  var layouts = List<Layout>()
  for at, sides in Sides.all {
    invariant every done in 0..at {
      every start in 0..=story.line_count() {
        has_runs_from(layouts, story, start, Sides.all[done])
      }
    }

    for start in 0..story.line_count() + 1 {
      invariant every done in 0..at {
        every line in 0..=story.line_count() {
          has_runs_from(layouts, story, line, Sides.all[done])
        }
      }

      invariant every done in 0..start { has_runs_from(layouts, story, done, sides) }

      layouts.append(layouts_from(story, start, sides, wishes))
    }
  }

  layouts
}

fn layouts_from(story: Story, start: Size, sides: Sides, wishes: [Wish]) -> List<Layout> {
  claim every found in result { is_usable(found, story) }
  claim if are_wishes_of(wishes, story.manuscript) {
    every found in result { is_lightest(found, story, wishes) }
  }

  claim has_runs_from(result, story, start, sides)

  var layouts = List<Layout>()
  for end in start..story.line_count() + 1 {
    lines = Span { start, end }
    proof no_longer_run_fits(story, lines, sides)
    layout = best_layout(story, lines, sides, wishes) else break
    if not delays_surprise(story.manuscript, lines) { layouts.push(layout) }
  }

  layouts
}

pub spec fn is_usable(layout: Layout, story: Story) -> Bool {
  layout.opening.is_sound(story.manuscript, story.book.page_height)
    and not delays_surprise(story.manuscript, layout.opening.lines)
}

// The lines have one of these layouts, unless they don't fit or would delay a surprise.
pub spec fn has_run(layouts: [Layout], story: Story, lines: Span, sides: Sides) -> Bool {
  not can_hold(story, lines, sides)
    or delays_surprise(story.manuscript, lines)
    or any layout in layouts {
      layout.opening.lines == lines and layout.opening.sides == sides
    }
}

pub spec fn has_every_run(layouts: [Layout], story: Story) -> Bool {
  every sides: Sides {
    every start in 0..=story.line_count() { has_runs_from(layouts, story, start, sides) }
  }
}

pub spec fn has_runs_from(layouts: [Layout], story: Story, start: Size, sides: Sides) -> Bool {
  every end in start..=story.line_count() { has_run(layouts, story, Span { start, end }, sides) }
}
