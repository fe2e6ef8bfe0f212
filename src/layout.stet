// Finds the best ways to arrange a run of lines within one opening.

part layout_proofs

import ./book { Sides }
import ./cost { Cost, opening_cost }
import ./fit { can_share, fewer_lines_fit }
import ./manuscript { Picture, Span }
import ./opening { Opening, delays_surprise, spoils_surprise }
import ./pin { Pin, distinct_pins, keep_same_pins }
import ./story { Story }
import ./weight { is_as_illustrated, only_own_wishes_weigh, opening_weight, pictures_add_no_weight }
import ./wish { Wish, are_wishes_of, wishes_of }

pub data Layout { opening: Opening, cost: Cost }

// The marks that bear on one run of lines.
data RunMarks {
  // These are indexes of the manuscript's pictures. The first that fits a page gets it, so
  // `pictures` begins with the required ones.
  required_pictures: List<Size>,
  pictures: List<Size>,
  wishes: List<Wish>,
  pins: List<Pin>,
  // The wishes that this run's were picked from.
  all_wishes: ProofOnly<List<Wish>>,
}

spec fn arranges(opening: Opening, story: Story, lines: Span, sides: Sides) -> Bool {
  opening.lines == lines
    and opening.sides == sides
    and opening.is_sound(story.manuscript, story.book.page_height)
}

// A pin may rule out the best layout of these lines, or add to its cost, so this returns the best
// for each set of pins that they could keep. It's empty if the lines can't share an opening. No
// longer run that has them can either.
pub fn best_layouts(
  story: Story,
  lines: Span,
  sides: Sides,
  wishes: [Wish],
  pins: [Pin],
) -> List<Layout> {
  require lines.end <= story.line_count()
  claim (result.size > 0) == can_share(story.manuscript, story.book.page_height, lines, sides)
  claim every found in result { arranges(found.opening, story, lines, sides) }
  claim every found in result { has_true_weight(found, story, wishes) }
  claim every rival: Opening {
    if are_wishes_of(wishes, story.manuscript) and arranges(rival, story, lines, sides) {
      has_stand_in(result, rival, story, wishes, pins)
    }
  }

  if spoils_surprise(story, lines) { return [] }

  marks = marks_on(story, lines, wishes, pins)
  var best = List<Layout>()
  for split in lines.start..lines.end + 1 {
    invariant every found in best {
      arranges(found.opening, story, lines, sides) and has_true_weight(found, story, wishes)
    }

    invariant cover_splits_before(split, best, story, lines, sides, marks)

    layout = best_illustrated(story, Opening { sides, lines, split }, marks) else continue
    offer(edit best, layout, marks.pins)
  }

  best
}

// Adds a layout, or if the last one keeps the same pins, keeps just the better of the two.
fn offer(edit layouts: List<Layout>, layout: Layout, pins: [Pin]) {
  proved require every earlier in layouts {
    earlier.opening.lines == layout.opening.lines and earlier.opening.sides == layout.opening.sides
  }

  claim layouts.size > 0
  claim every kept in layouts { kept == layout or (old layouts).has(kept) }
  claim has_stand_in_weighing_at_most(layouts, layout.opening, layout.cost.weight, pins)
  claim every earlier in old layouts {
    has_stand_in_weighing_at_most(layouts, earlier.opening, earlier.cost.weight, pins)
  }

  last = layouts.size - 1
  if last < 0 or not keep_same_pins(layouts[last].opening, layout.opening, pins) {
    layouts.push(layout)
  } else if layout.cost <= layouts[last].cost {
    // A tie goes to the later split, which leaves the art more of the right-hand page.
    layouts[last] = layout
  }
}

fn marks_on(story: Story, lines: Span, wishes: [Wish], pins: [Pin]) -> RunMarks {
  claim are_marks_on(result, story, lines)

  required_pictures = pictures_of(story, lines, is_optional: false)
  pictures = required_pictures + pictures_of(story, lines, is_optional: true)
  prove are_pictures_of(pictures[required_pictures.size..], story, lines, is_optional: true)
  RunMarks {
    required_pictures,
    pictures,
    wishes: wishes.filter(wish => wish.concerns(lines)),
    pins: pins.filter(pin => pin.may_be_kept(lines)),
    all_wishes: proof_only(wishes),
  }
}

// Returns the indexes of these lines' optional pictures, or of their required ones.
fn pictures_of(story: Story, lines: Span, is_optional: Bool) -> List<Size> {
  claim are_pictures_of(result, story, lines, is_optional)

  var found = List<Size>()
  for at, picture in story.manuscript.pictures {
    if lines.has(picture.line) and picture.is_optional == is_optional { found.push(at) }
  }

  found
}

// Returns the cheaper of two ways to add pictures to an opening that has none: page by page, or as
// a spread. It's none if the text or the required pictures don't fit.
fn best_illustrated(story: Story, bare: Opening, marks: RunMarks) -> Layout? {
  proved require are_marks_on(marks, story, bare.lines), not spoils_surprise(story, bare.lines)
  proved require bare.lines.start <= bare.split <= bare.lines.end <= story.line_count()
  claim if result is some(best) {
    illustrates(best.opening, bare, story) and has_true_weight(best, story, marks.all_wishes)
  }

  claim is_lightest_illustration(result, bare, story, marks.all_wishes)

  if not bare.text_fits(story) { return none }

  by_page = with_page_pictures(story, bare, marks.pictures)
  as_spread = with_spread(story, bare, marks.pictures)
  proof two_ways_are_enough(by_page, as_spread, bare, story, marks.all_wishes)

  page_layout = layout_of(story, by_page, marks)
  spread = as_spread else return page_layout
  spread_layout = layout_of(story, spread, marks) else return page_layout

  // A tie goes to the spread.
  if page_layout is some(layout) and layout.cost < spread_layout.cost {
    layout
  } else {
    spread_layout
  }
}

// Returns none if the opening leaves out a required picture. This and `first_that_fits` are inline
// because calling them makes a book with many pictures take up to 15% longer.
inline fn layout_of(story: Story, opening: Opening, marks: RunMarks) -> Layout? {
  proved require are_marks_on(marks, story, opening.lines)
  claim (result is not none) == opening.has_required_pictures(story.manuscript)
  claim if result is some(layout) {
    layout.opening == opening and has_true_weight(layout, story, marks.all_wishes)
  }

  if not marks.required_pictures.all(picture => opening.shows(picture)) { return none }

  proof only_own_wishes_weigh(opening, marks.all_wishes, marks.wishes, story.manuscript, story.book)
  Layout { opening, cost: opening_cost(story, opening, marks.wishes) }
}

// Gives each page the first picture that fits it, if any does.
fn with_page_pictures(story: Story, bare: Opening, pictures: [Size]) -> Opening {
  proved require are_ranked(pictures, story, bare.lines)
  proved require bare.lines.start <= bare.split <= bare.lines.end <= story.line_count()
  claim adds_sound_pictures(result, bare, story)
  claim is_fullest(result, bare, story, has_spread: false)

  left_picture = first_that_fits(story, bare, pictures, :left_only)
  right_picture = first_that_fits(story, bare, pictures, :right_only)
  Opening { ..bare, left_picture, right_picture }
}

// Returns none if no spread fits.
fn with_spread(story: Story, bare: Opening, pictures: [Size]) -> Opening? {
  proved require are_ranked(pictures, story, bare.lines)
  proved require bare.lines.start <= bare.split <= bare.lines.end <= story.line_count()
  claim if result is some(opening) { adds_sound_pictures(opening, bare, story) }
  claim is_fullest(result, bare, story, has_spread: true)

  spread = try first_that_fits(story, bare, pictures, :both)
  Opening { ..bare, left_picture: spread, right_picture: spread }
}

inline fn first_that_fits(story: Story, bare: Opening, pictures: [Size], sides: Sides) -> Size? {
  proved require are_ranked(pictures, story, bare.lines)
  proved require bare.lines.start <= bare.split <= bare.lines.end <= story.line_count()
  claim is_fair_choice(result, story, bare, sides)

  pictures.first_where(at => bare.picture_fits(story, story.manuscript.pictures[at], sides))
}

// Returns the best layouts of each run of lines that can share an opening, including the empty
// runs. They're in order of their sides, starts, ends and splits, which decides the search's ties.
pub fn all_layouts(story: Story) -> List<Layout> {
  claim are_all_layouts(result, story, wishes_of(story.manuscript))

  wishes = wishes_of(story.manuscript)
  pins = distinct_pins(story.manuscript.pins)
  var layouts = List<Layout>()
  for at, sides in Sides.all {
    invariant are_usable(layouts, story, wishes)

    for start in 0..story.line_count() + 1 {
      invariant have_runs_before(layouts, story, at, start, wishes, pins)

      layouts.append(layouts_from(story, start, sides, wishes, pins))
    }
  }

  proof distinct_pins_are_enough(layouts, story, wishes, pins)
  layouts
}

fn layouts_from(
  story: Story,
  start: Size,
  sides: Sides,
  wishes: [Wish],
  pins: [Pin],
) -> List<Layout> {
  proved require are_wishes_of(wishes, story.manuscript)
  claim are_usable(result, story, wishes)
  claim has_runs_from(result, story, start, sides, wishes, pins)

  var layouts = List<Layout>()
  for end in start..story.line_count() + 1 {
    invariant every rival: Opening {
      if is_usable(rival, story)
          and rival.lines.start == start
          and rival.sides == sides
          and rival.lines.end < end {
        has_stand_in(layouts, rival, story, wishes, pins)
      }
    }

    lines = Span { start, end }
    proof no_longer_run_fits(story, lines, sides)
    best = best_layouts(story, lines, sides, wishes, pins)
    prove every rival: Opening {
      if is_usable(rival, story) and rival.lines.start == start and rival.sides == sides {
        can_share(
          story.manuscript,
          story.book.page_height,
          Span { start, end: rival.lines.end },
          sides,
        )
      }
    }

    if best.is_empty() { break }
    if not delays_surprise(story.manuscript, lines) { layouts.append(best) }
  }

  layouts
}

pub spec fn is_usable(opening: Opening, story: Story) -> Bool {
  opening.is_sound(story.manuscript, story.book.page_height)
    and not delays_surprise(story.manuscript, opening.lines)
}

pub spec fn are_usable(layouts: [Layout], story: Story, wishes: [Wish]) -> Bool {
  every layout in layouts {
    is_usable(layout.opening, story) and has_true_weight(layout, story, wishes)
  }
}

// Each of these layouts is usable, and every usable opening has a stand-in among them.
pub spec fn are_all_layouts(layouts: [Layout], story: Story, wishes: [Wish]) -> Bool {
  are_usable(layouts, story, wishes) and every rival: Opening {
    if is_usable(rival, story) {
      has_stand_in(layouts, rival, story, wishes, story.manuscript.pins)
    }
  }
}
