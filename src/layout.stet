// Finds the best ways to arrange a run of lines within one opening.

part layout_proofs

import ./book { Sides }
import ./cost { Cost, opening_cost }
import ./fit { can_share, fewer_lines_fit }
import ./manuscript { Picture, Span }
import ./opening { Opening, delays_surprise, spoils_surprise }
import ./pin { Pin, distinct_pins, keep_same_pins }
import ./story { Story }
import ./weight { is_as_illustrated, only_own_wishes_weigh, opening_weight, pictures_add_no_weight }
import ./wish { Wish, are_wishes_of, wishes_of }

pub data Layout { opening: Opening, cost: Cost }

spec fn is_layout_of(layout: Layout, story: Story, lines: Span, sides: Sides) -> Bool {
  layout.opening.lines == lines
    and layout.opening.sides == sides
    and layout.opening.is_sound(story.manuscript, story.book.page_height)
}

// A pin may rule out the best layout of these lines, or add to its cost, so this returns the best
// for each set of pins that they could keep. It's empty if the lines can't share an opening. No
// longer run that has them can either.
pub fn best_layouts(
  story: Story,
  lines: Span,
  sides: Sides,
  wishes: [Wish],
  pins: [Pin],
) -> List<Layout> {
  require lines.end <= story.line_count()
  claim (result.size > 0) == can_share(story.manuscript, story.book.page_height, lines, sides)
  claim every found in result { is_layout_of(found, story, lines, sides) }
  claim every found in result { has_true_weight(found, story, wishes) }
  claim beat_earlier_splits(
    result,
    Opening { sides, lines, split: lines.end + 1 },
    story,
    wishes,
    pins,
  )

  if spoils_surprise(story, lines) { return [] }

  // The first picture that fits a page gets it, so the required ones come first.
  required = pictures_of(story, lines, is_optional: false)
  pictures = required + pictures_of(story, lines, is_optional: true)
  prove are_pictures_of(pictures[required.size..], story, lines, is_optional: true)
  own_wishes = wishes.filter(wish => wish.concerns(lines))
  own_pins = pins.filter(pin => pin.may_be_kept(lines))
  var best = List<Layout>()
  for split in lines.start..lines.end + 1 {
    invariant every found in best { is_layout_of(found, story, lines, sides) }
    invariant best.size > 0 or every tried in lines.start..split {
      not can_illustrate(story, Opening { sides, lines, split: tried })
    }

    invariant every found in best { has_true_weight(found, story, wishes) }
    invariant beat_earlier_splits(best, Opening { sides, lines, split }, story, wishes, own_pins)

    bare = Opening { sides, lines, split }
    if not bare.text_fits(story) { continue }

    choices = illustrated(story, bare, pictures)
    spec had_best = best.size > 0
    for at, opening in choices {
      invariant every found in best { is_layout_of(found, story, lines, sides) }
      invariant best.size > 0
        or (not had_best
          and every tried in 0..at { not choices[tried].has_required_pictures(story.manuscript) })

      invariant every found in best { has_true_weight(found, story, wishes) }
      invariant beat_earlier_splits(best, bare, story, wishes, own_pins)
      invariant every tried in 0..at {
        if choices[tried].has_required_pictures(story.manuscript) {
          has_stand_in(best, choices[tried], story, wishes, own_pins)
        }
      }

      // Where no picture fits, the two choices are the same, and costing one is enough.
      if at > 0 and opening == choices[0] { continue }
      if not required.all(picture => opening.shows(picture)) { continue }

      cost = opening_cost(story, opening, own_wishes)
      proof only_own_wishes_weigh(opening, wishes, own_wishes, story.manuscript, story.book)
      offer(edit best, Layout { opening, cost }, own_pins)
    }

    proof choices_are_enough(best, bare, choices, story, wishes, own_pins)
  }

  proof some_split_works(story, lines, sides)
  best
}

// Adds a layout, or if the last one keeps the same pins, keeps just the better of the two.
fn offer(edit layouts: List<Layout>, layout: Layout, pins: [Pin]) {
  proved require every earlier in layouts {
    earlier.opening.lines == layout.opening.lines and earlier.opening.sides == layout.opening.sides
  }

  claim layouts.size > 0
  claim every kept in layouts { kept == layout or (old layouts).has(kept) }
  claim has_stand_in_weighing_at_most(layouts, layout.opening, layout.cost.weight, pins)
  claim every earlier in old layouts {
    has_stand_in_weighing_at_most(layouts, earlier.opening, earlier.cost.weight, pins)
  }

  last = layouts.size - 1
  if last < 0 or not keep_same_pins(layouts[last].opening, layout.opening, pins) {
    layouts.push(layout)
  } else if layout.cost <= layouts[last].cost {
    // A tie goes to the later split, which leaves the art more of the right-hand page.
    layouts[last] = layout
  }
}

// Returns the indexes of these lines' optional pictures, or of their required ones.
fn pictures_of(story: Story, lines: Span, is_optional: Bool) -> List<Size> {
  claim are_pictures_of(result, story, lines, is_optional)

  var found = List<Size>()
  for at, picture in story.manuscript.pictures {
    if lines.has(picture.line) and picture.is_optional == is_optional { found.push(at) }
  }

  found
}

// Returns the opening with a picture for each page, and with a spread, as far as any fit.
fn illustrated(story: Story, bare: Opening, pictures: [Size]) -> [Opening; 2] {
  proved require are_ranked(pictures, story, bare.lines)
  proved require bare.lines.start <= bare.split <= bare.lines.end <= story.line_count()
  claim every opening in result {
    opening.sides == bare.sides
      and opening.lines == bare.lines
      and opening.split == bare.split
      and opening.has_sound_pictures(story.manuscript)
  }

  // Each required picture has just one place. If they can all be shown, no two want the same page.
  claim if can_illustrate(story, bare) {
    result[0].has_required_pictures(story.manuscript)
      or result[1].has_required_pictures(story.manuscript)
  }

  claim match_every_rival(result, bare, story)

  left_picture = first_that_fits(story, bare, pictures, :left_only)
  right_picture = first_that_fits(story, bare, pictures, :right_only)
  spread = first_that_fits(story, bare, pictures, :both)
  with_page_pictures = Opening { ..bare, left_picture, right_picture }
  with_spread = Opening { ..bare, left_picture: spread, right_picture: spread }
  [with_page_pictures, with_spread]
}

fn first_that_fits(story: Story, bare: Opening, pictures: [Size], sides: Sides) -> Size? {
  proved require are_ranked(pictures, story, bare.lines)
  proved require bare.lines.start <= bare.split <= bare.lines.end <= story.line_count()
  claim is_fair_choice(result, story, bare, sides)

  pictures.first_where(at => bare.picture_fits(story, story.manuscript.pictures[at], sides))
}

// Returns the best layouts of each run of lines that can share an opening, including the empty
// runs. They're in order of their sides, starts, ends and splits, which decides the search's ties.
pub fn all_layouts(story: Story) -> List<Layout> {
  claim are_all_layouts(result, story, wishes_of(story.manuscript))

  wishes = wishes_of(story.manuscript)
  pins = distinct_pins(story.manuscript.pins)
  var layouts = List<Layout>()
  for at, sides in Sides.all {
    invariant are_usable(layouts, story, wishes)
    invariant have_runs_before(layouts, story, at, 0, wishes, pins)

    for start in 0..story.line_count() + 1 {
      invariant are_usable(layouts, story, wishes)
      invariant have_runs_before(layouts, story, at, start, wishes, pins)

      layouts.append(layouts_from(story, start, sides, wishes, pins))
    }
  }

  proof distinct_pins_are_enough(layouts, story, wishes, pins)
  layouts
}

fn layouts_from(
  story: Story,
  start: Size,
  sides: Sides,
  wishes: [Wish],
  pins: [Pin],
) -> List<Layout> {
  proved require are_wishes_of(wishes, story.manuscript)
  claim are_usable(result, story, wishes)
  claim has_runs_from(result, story, start, sides, wishes, pins)

  var layouts = List<Layout>()
  for end in start..story.line_count() + 1 {
    invariant every rival: Opening {
      if is_usable(rival, story)
          and rival.lines.start == start
          and rival.sides == sides
          and rival.lines.end < end {
        has_stand_in(layouts, rival, story, wishes, pins)
      }
    }

    lines = Span { start, end }
    proof no_longer_run_fits(story, lines, sides)
    best = best_layouts(story, lines, sides, wishes, pins)
    prove every rival: Opening {
      if is_usable(rival, story) and rival.lines.start == start and rival.sides == sides {
        can_share(
          story.manuscript,
          story.book.page_height,
          Span { start, end: rival.lines.end },
          sides,
        )
      }
    }

    if best.is_empty() { break }
    if not delays_surprise(story.manuscript, lines) { layouts.append(best) }
  }

  layouts
}

pub spec fn is_usable(opening: Opening, story: Story) -> Bool {
  opening.is_sound(story.manuscript, story.book.page_height)
    and not delays_surprise(story.manuscript, opening.lines)
}

pub spec fn are_usable(layouts: [Layout], story: Story, wishes: [Wish]) -> Bool {
  every layout in layouts {
    is_usable(layout.opening, story) and has_true_weight(layout, story, wishes)
  }
}

// Each of these layouts is usable, and every usable opening has a stand-in among them.
pub spec fn are_all_layouts(layouts: [Layout], story: Story, wishes: [Wish]) -> Bool {
  are_usable(layouts, story, wishes) and every rival: Opening {
    if is_usable(rival, story) {
      has_stand_in(layouts, rival, story, wishes, story.manuscript.pins)
    }
  }
}
