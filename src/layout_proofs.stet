// Why the layouts that are tried include a sound one, if there is any, and one that gives up least.

part of layout

// The rival is sound, and differs from `bare` only in its pictures.
spec fn illustrates(rival: Opening, bare: Opening, story: Story) -> Bool {
  rival.sides == bare.sides
    and rival.lines == bare.lines
    and rival.split == bare.split
    and rival.is_sound(story.manuscript, story.book.page_height)
}

spec fn can_illustrate(story: Story, bare: Opening) -> Bool {
  opaque
  any rival: Opening { illustrates(rival, bare, story) }
}

spec fn are_pictures_of(indexes: [Size], story: Story, lines: Span, is_optional: Bool) -> Bool {
  (every at in indexes {
    story.manuscript.pictures.get(at) is some(picture)
      and lines.has(picture.line)
      and picture.is_optional == is_optional
  })
    and every at, picture in story.manuscript.pictures {
      if lines.has(picture.line) and picture.is_optional == is_optional { indexes.has(at) }
    }
}

// These are pictures of the lines, and all the required ones come before any that's optional.
spec fn are_ranked(indexes: [Size], story: Story, lines: Span) -> Bool {
  opaque
  any count in 0..=indexes.size {
    are_pictures_of(indexes[..count], story, lines, is_optional: false)
      and are_pictures_of(indexes[count..], story, lines, is_optional: true)
  }
}

// A picture is chosen just if any fits these sides. It fits them, and is a required one if any of
// those does.
spec fn is_fair_choice(chosen: Size?, story: Story, bare: Opening, sides: Sides) -> Bool {
  pictures = story.manuscript.pictures
  (if chosen is some(at) {
    at < pictures.size
      and bare.lines.has(pictures[at].line)
      and suits(pictures[at], story, bare, sides)
  })
    and every picture in pictures {
      if bare.lines.has(picture.line) and suits(picture, story, bare, sides) {
        chosen is some(at) and (picture.is_optional or not pictures[at].is_optional)
      }
    }
}

spec fn suits(picture: Picture, story: Story, bare: Opening, sides: Sides) -> Bool {
  bare.lines.start <= bare.split <= bare.lines.end <= story.line_count()
    and bare.picture_fits(story, picture, sides)
}

proof fn some_split_works(story: Story, lines: Span, sides: Sides) {
  claim if can_share(story.manuscript, story.book.page_height, lines, sides) {
    any split in lines.start..=lines.end { can_illustrate(story, Opening { sides, lines, split }) }
  }

  prove every rival: Opening {
    if rival.is_sound(story.manuscript, story.book.page_height)
        and rival.sides == sides
        and rival.lines == lines {
      can_illustrate(story, Opening { sides, lines, split: rival.split })
    }
  }
}

pub proof fn no_longer_run_fits(story: Story, lines: Span, sides: Sides) {
  require lines.start <= lines.end
  claim every end in lines.end..=story.line_count() {
    if can_share(
      story.manuscript,
      story.book.page_height,
      Span { start: lines.start, end },
      sides,
    ) {
      can_share(story.manuscript, story.book.page_height, lines, sides)
    }
  } by {
    fewer_lines_fit(
      story.manuscript,
      story.book.page_height,
      Span { start: lines.start, end },
      sides,
      lines,
    )
  }
}

pub spec fn has_true_weight(layout: Layout, story: Story, wishes: [Wish]) -> Bool {
  layout.cost.weight == opening_weight(layout.opening, wishes, story.manuscript, story.book)
}

// One of the layouts could take the rival's place anywhere in the book, and give up no more.
pub spec fn has_stand_in(
  layouts: [Layout],
  rival: Opening,
  story: Story,
  wishes: [Wish],
  pins: [Pin],
) -> Bool {
  has_stand_in_weighing_at_most(
    layouts,
    rival,
    opening_weight(rival, wishes, story.manuscript, story.book),
    pins,
  )
}

pub spec fn has_stand_in_weighing_at_most(
  layouts: [Layout],
  rival: Opening,
  weight: Int,
  pins: [Pin],
) -> Bool {
  any layout in layouts {
    layout.opening.lines == rival.lines
      and layout.opening.sides == rival.sides
      and layout.cost.weight <= weight
      and every pin in pins { pin.is_kept(layout.opening) == pin.is_kept(rival) }
  }
}

// The rival is sound, and has the same lines on the same sides.
spec fn rearranges(rival: Opening, opening: Opening, story: Story) -> Bool {
  rival.sides == opening.sides
    and rival.lines == opening.lines
    and rival.is_sound(story.manuscript, story.book.page_height)
}

spec fn beat_earlier_splits(
  best: [Layout],
  bare: Opening,
  story: Story,
  wishes: [Wish],
  pins: [Pin],
) -> Bool {
  not are_wishes_of(wishes, story.manuscript) or every rival: Opening {
    if rearranges(rival, bare, story) and rival.split < bare.split {
      has_stand_in(best, rival, story, wishes, pins)
    }
  }
}

spec fn stands_in_for(opening: Opening, rival: Opening, story: Story) -> Bool {
  opening.sides == rival.sides
    and is_as_illustrated(opening, rival)
    and opening.is_sound(story.manuscript, story.book.page_height)
}

spec fn match_every_rival(choices: [Opening; 2], bare: Opening, story: Story) -> Bool {
  opaque
  every rival: Opening {
    if illustrates(rival, bare, story) {
      stands_in_for(choices[if rival.has_spread() { 1 } else { 0 }], rival, story)
    }
  }
}

proof fn choices_are_enough(
  best: [Layout],
  bare: Opening,
  choices: [Opening; 2],
  story: Story,
  wishes: [Wish],
  pins: [Pin],
) {
  require match_every_rival(choices, bare, story)
  require every choice in choices {
    if choice.has_required_pictures(story.manuscript) {
      has_stand_in(best, choice, story, wishes, pins)
    }
  }

  claim every rival: Opening {
    if are_wishes_of(wishes, story.manuscript) and illustrates(rival, bare, story) {
      has_stand_in(best, rival, story, wishes, pins)
    }
  } by {
    choice = choices[if rival.has_spread() { 1 } else { 0 }]
    pictures_add_no_weight(choice, rival, wishes, story.manuscript, story.book)
  }
}

proof fn distinct_pins_are_enough(
  layouts: [Layout],
  story: Story,
  wishes: [Wish],
  distinct: [Pin],
) {
  require every pin in story.manuscript.pins { distinct.has(pin.on_its_side()) }
  claim every rival: Opening {
    if has_stand_in(layouts, rival, story, wishes, distinct) {
      has_stand_in(layouts, rival, story, wishes, story.manuscript.pins)
    }
  }
}

spec fn has_runs_from(
  layouts: [Layout],
  story: Story,
  start: Size,
  sides: Sides,
  wishes: [Wish],
  pins: [Pin],
) -> Bool {
  every rival: Opening {
    if is_usable(rival, story) and rival.lines.start == start and rival.sides == sides {
      has_stand_in(layouts, rival, story, wishes, pins)
    }
  }
}

// Runs are taken in order of their sides' position in `Sides.all`, and then of their first line.
spec fn have_runs_before(
  layouts: [Layout],
  story: Story,
  at: Int,
  start: Int,
  wishes: [Wish],
  pins: [Pin],
) -> Bool {
  every rival: Opening {
    if is_usable(rival, story)
        and (Int(rival.sides) < at or (Int(rival.sides) == at and rival.lines.start < start)) {
      has_stand_in(layouts, rival, story, wishes, pins)
    }
  }
}
