// Why the layouts that are tried include a sound one, if there is any, and one that gives up least.

part of layout

// The rival is sound, and differs from `bare` only in its pictures.
spec fn illustrates(rival: Opening, bare: Opening, story: Story) -> Bool {
  rival.sides == bare.sides
    and rival.lines == bare.lines
    and rival.split == bare.split
    and rival.is_sound(story.manuscript, story.book.page_height)
}

// The opening differs from `bare` only in its pictures, which fit but may lack a required one.
spec fn adds_sound_pictures(opening: Opening, bare: Opening, story: Story) -> Bool {
  opening.sides == bare.sides
    and opening.lines == bare.lines
    and opening.split == bare.split
    and opening.has_sound_pictures(story.manuscript)
}

spec fn are_pictures_of(indexes: [Size], story: Story, lines: Span, is_optional: Bool) -> Bool {
  (every at in indexes {
    story.manuscript.pictures.get(at) is some(picture)
      and lines.has(picture.line)
      and picture.is_optional == is_optional
  })
    and every at, picture in story.manuscript.pictures {
      if lines.has(picture.line) and picture.is_optional == is_optional { indexes.has(at) }
    }
}

// These are pictures of the lines, and all the required ones come before any that's optional.
spec fn are_ranked(indexes: [Size], story: Story, lines: Span) -> Bool {
  opaque
  any count in 0..=indexes.size {
    are_pictures_of(indexes[..count], story, lines, is_optional: false)
      and are_pictures_of(indexes[count..], story, lines, is_optional: true)
  }
}

spec fn are_marks_on(marks: RunMarks, story: Story, lines: Span) -> Bool {
  are_pictures_of(marks.required_pictures, story, lines, is_optional: false)
    and are_ranked(marks.pictures, story, lines)
    and marks.wishes == marks.all_wishes.filter(wish => wish.concerns(lines))
}

// A picture is chosen just if any fits these sides. It fits them, and is a required one if any of
// those does.
spec fn is_fair_choice(chosen: Size?, story: Story, bare: Opening, sides: Sides) -> Bool {
  pictures = story.manuscript.pictures
  (if chosen is some(at) {
    at < pictures.size
      and bare.lines.has(pictures[at].line)
      and suits(pictures[at], story, bare, sides)
  })
    and every picture in pictures {
      if bare.lines.has(picture.line) and suits(picture, story, bare, sides) {
        chosen is some(at) and (picture.is_optional or not pictures[at].is_optional)
      }
    }
}

spec fn suits(picture: Picture, story: Story, bare: Opening, sides: Sides) -> Bool {
  bare.lines.start <= bare.split <= bare.lines.end <= story.line_count()
    and bare.picture_fits(story, picture, sides)
}

pub proof fn no_longer_run_fits(story: Story, lines: Span, sides: Sides) {
  require lines.start <= lines.end
  claim every end in lines.end..=story.line_count() {
    if can_share(
      story.manuscript,
      story.book.page_height,
      Span { start: lines.start, end },
      sides,
    ) {
      can_share(story.manuscript, story.book.page_height, lines, sides)
    }
  } by {
    fewer_lines_fit(
      story.manuscript,
      story.book.page_height,
      Span { start: lines.start, end },
      sides,
      lines,
    )
  }
}

pub spec fn has_true_weight(layout: Layout, story: Story, wishes: [Wish]) -> Bool {
  layout.cost.weight == opening_weight(layout.opening, wishes, story.manuscript, story.book)
}

// One of the layouts could take the rival's place anywhere in the book, and give up no more.
pub spec fn has_stand_in(
  layouts: [Layout],
  rival: Opening,
  story: Story,
  wishes: [Wish],
  pins: [Pin],
) -> Bool {
  has_stand_in_weighing_at_most(
    layouts,
    rival,
    opening_weight(rival, wishes, story.manuscript, story.book),
    pins,
  )
}

pub spec fn has_stand_in_weighing_at_most(
  layouts: [Layout],
  rival: Opening,
  weight: Int,
  pins: [Pin],
) -> Bool {
  any layout in layouts {
    layout.opening.lines == rival.lines
      and layout.opening.sides == rival.sides
      and layout.cost.weight <= weight
      and every pin in pins { pin.is_kept(layout.opening) == pin.is_kept(rival) }
  }
}

// If the lines can be arranged with an earlier split, there's a layout, and one that stands in for
// that arrangement.
spec fn cover_splits_before(
  split: Int,
  layouts: [Layout],
  story: Story,
  lines: Span,
  sides: Sides,
  marks: RunMarks,
) -> Bool {
  every rival: Opening {
    if arranges(rival, story, lines, sides) and rival.split < split {
      layouts.size > 0
        and if are_wishes_of(marks.all_wishes, story.manuscript) {
          has_stand_in(layouts, rival, story, marks.all_wishes, marks.pins)
        }
    }
  }
}

// There's a layout if `bare` can be illustrated at all, and no way to illustrate it weighs less.
spec fn is_lightest_illustration(
  best: Layout?,
  bare: Opening,
  story: Story,
  wishes: [Wish],
) -> Bool {
  every rival: Opening {
    if illustrates(rival, bare, story) {
      best is some(layout)
        and if are_wishes_of(wishes, story.manuscript) {
          layout.cost.weight <= opening_weight(rival, wishes, story.manuscript, story.book)
        }
    }
  }
}

// Of the ways to illustrate `bare` with a spread, or without one, none has a picture where the
// choice doesn't. The choice is sound if any of them is, since each required picture has just one
// place.
spec fn is_fullest(choice: Opening?, bare: Opening, story: Story, has_spread: Bool) -> Bool {
  opaque
  every rival: Opening {
    if illustrates(rival, bare, story) and rival.has_spread() == has_spread {
      choice is some(opening)
        and illustrates(opening, bare, story)
        and is_as_illustrated(opening, rival)
    }
  }
}

proof fn two_ways_are_enough(
  by_page: Opening,
  as_spread: Opening?,
  bare: Opening,
  story: Story,
  wishes: [Wish],
) {
  require is_fullest(by_page, bare, story, has_spread: false)
  require is_fullest(as_spread, bare, story, has_spread: true)
  claim every rival: Opening {
    choice: Opening? = if rival.has_spread() { as_spread } else { by_page }
    if illustrates(rival, bare, story) {
      choice is some(opening)
        and opening.has_required_pictures(story.manuscript)
        and if are_wishes_of(wishes, story.manuscript) {
          opening_weight(opening, wishes, story.manuscript, story.book)
            <= opening_weight(rival, wishes, story.manuscript, story.book)
        }
    }
  } by {
    alike: Opening? = if rival.has_spread() { as_spread } else { by_page }
    if illustrates(rival, bare, story)
        and alike is some(opening)
        and are_wishes_of(wishes, story.manuscript) {
      pictures_add_no_weight(opening, rival, wishes, story.manuscript, story.book)
    }
  }
}

proof fn distinct_pins_are_enough(
  layouts: [Layout],
  story: Story,
  wishes: [Wish],
  distinct: [Pin],
) {
  require every pin in story.manuscript.pins { distinct.has(pin.on_its_side()) }
  claim every rival: Opening {
    if has_stand_in(layouts, rival, story, wishes, distinct) {
      has_stand_in(layouts, rival, story, wishes, story.manuscript.pins)
    }
  }
}

spec fn has_runs_from(
  layouts: [Layout],
  story: Story,
  start: Size,
  sides: Sides,
  wishes: [Wish],
  pins: [Pin],
) -> Bool {
  every rival: Opening {
    if is_usable(rival, story) and rival.lines.start == start and rival.sides == sides {
      has_stand_in(layouts, rival, story, wishes, pins)
    }
  }
}

// Runs are taken in order of their sides' position in `Sides.all`, and then of their first line.
spec fn have_runs_before(
  layouts: [Layout],
  story: Story,
  at: Int,
  start: Int,
  wishes: [Wish],
  pins: [Pin],
) -> Bool {
  every rival: Opening {
    if is_usable(rival, story)
        and (Int(rival.sides) < at or (Int(rival.sides) == at and rival.lines.start < start)) {
      has_stand_in(layouts, rival, story, wishes, pins)
    }
  }
}
