// Why judging each opening finds just what the pages have lost.

part of explain

spec fn is_pace_loss(loss: Loss, story: Story, opening: Opening, left_page: Int) -> Bool {
  pace_of(opening, story.manuscript, story.book) == loss.kind
    and loss.lines == opening.lines
    and loss.page == if opening.sides is :right_only { left_page + 1 } else { left_page }
}

spec fn is_broken(wish: Wish, manuscript: Manuscript, opening: Opening) -> Bool {
  wish.is_marked(manuscript) and wish.concerns(opening.lines) and not wish.is_met(opening)
}

spec fn loss_from(wish: Wish, opening: Opening, left_page: Int) -> Loss {
  page = if wish.lines.start < opening.split { left_page } else { left_page + 1 }
  Loss { kind: wish.compromise(), page, lines: wish.lines }
}

spec fn is_wish_loss(loss: Loss, manuscript: Manuscript, opening: Opening, left_page: Int) -> Bool {
  any wish: Wish {
    is_broken(wish, manuscript, opening) and loss_from(wish, opening, left_page) == loss
  }
}

spec fn loss_from_pin(pin: Pin, opening: Opening) -> Loss {
  Loss { kind: :pin_missed, page: pin.page, lines: pin.run() else pin.page_lines(opening) }
}

spec fn is_pin_loss(loss: Loss, opening: Opening, pins: [Pin]) -> Bool {
  any pin in pins {
    not pin.is_kept(opening) and loss_from_pin(pin, opening) == loss
  }
}

// The view is from one of this opening's pages.
spec fn is_view_of(view: View, opening: Opening, left_page: Int) -> Bool {
  is_left = view.first.number == left_page
    and view.first.lines == opening.left()
    and view.first.picture == opening.left_picture
  is_right = view.last.number == left_page + 1
    and view.last.lines == opening.right()
    and view.last.picture == opening.right_picture
  (view.page == view.first or view.page == view.last) and match opening.sides {
    :both => is_left and is_right
    :left_only => is_left and view.last == view.first
    :right_only => is_right and view.first == view.last
  }
}

proof fn loss_breaks_a_wish(
  loss: Loss,
  view: View,
  story: Story,
  opening: Opening,
  left_page: Int,
) {
  require story.manuscript.has_valid_story_marks(),
    opening.is_sound(story.manuscript, story.book.page_height)
  require is_view_of(view, opening, left_page), loss.page == view.page.number
  require gives_up(view, loss.kind, loss.lines, story.manuscript, story.book)
  claim is_about_pace(loss.kind)
    or loss.kind is :crowded_page | :pin_missed
    or is_wish_loss(loss, story.manuscript, opening, left_page)

  (manuscript, lines) = (story.manuscript, loss.lines)
  match loss.kind {
    :wordy_opening | :sparse_opening | :empty_opening | :crowded_page | :pin_missed => {}
    :scene_starts_mid_page => {
      prove is_broken(Wish { goal: :starts_page, lines }, manuscript, opening)
    }
    :scene_shares_spread => {
      prove is_broken(Wish { goal: :starts_spread, lines }, manuscript, opening)
    }
    :surprise_shown_early => {
      prove is_broken(Wish { goal: :follows_turn, lines }, manuscript, opening)
    }
    :refrain_split => {
      prove is_broken(Wish { goal: :stays_whole, lines }, manuscript, opening)
    }
    :refrain_misplaced => {
      prove any refrain in manuscript.refrains {
        is_broken(Wish { goal: :sits(refrain.placement), lines }, manuscript, opening)
      }
    }
    :picture_dropped => {
      prove any at, _ in manuscript.pictures {
        is_broken(Wish { goal: :shows(at), lines }, manuscript, opening)
      }
    }
  }
}

proof fn opening_is_judged_alike(story: Story, openings: [Opening], pages: [Page], at: Size) {
  require story.manuscript.has_valid_story_marks(),
    are_pages_of(pages, openings, story.manuscript, story.book),
    at < openings.size

  spec left_page = story.book.left_page(at)
  spec opening = openings[at]

  claim every loss: Loss {
    (is_pace_loss(loss, story, opening, left_page)
        or is_wish_loss(loss, story.manuscript, opening, left_page))
      == (is_lost(loss, pages, story.manuscript, story.book)
        and loss.kind is not :crowded_page | :pin_missed
        and left_page <= loss.page <= left_page + 1)
  } by {
    if left_page <= loss.page <= left_page + 1
        and view_of(loss.page, pages, story.book) is some(view) {
      prove is_view_of(view, opening, left_page)
      if gives_up(view, loss.kind, loss.lines, story.manuscript, story.book) {
        loss_breaks_a_wish(loss, view, story, opening, left_page)
      }
    }
  }
}

proof fn missed_pins_are_lost(story: Story, openings: [Opening], pages: [Page], at: Size) {
  require story.manuscript.has_valid_pins(story.book),
    are_pages_of(pages, openings, story.manuscript, story.book),
    at < openings.size

  spec left_page = story.book.left_page(at)

  claim every loss: Loss {
    is_pin_loss(loss, openings[at], pins_at(story.manuscript.pins, story.book, at))
      == (is_lost(loss, pages, story.manuscript, story.book)
        and loss.kind is :pin_missed
        and left_page <= loss.page <= left_page + 1)
  } by {
    if left_page <= loss.page <= left_page + 1
        and view_of(loss.page, pages, story.book) is some(view) {
      prove is_view_of(view, openings[at], left_page)
    }
  }
}

spec fn crowding_of(pages: [Page], story: Story) -> Int {
  pages.sum(page => page_weight(page.lines, page.picture, story.manuscript, story.book))
}

// The first `count` openings give up what their pages and their wishes do.
proof fn weights_add_up(
  story: Story,
  openings: [Opening],
  pages: [Page],
  wishes: [Wish],
  count: Size,
) {
  require are_pages_of(pages, openings, story.manuscript, story.book), count <= openings.size
  claim layout_weight(openings[..count], wishes, story.manuscript, story.book)
    == crowding_of(pages[..min(story.book.pages_before(count), pages.size)], story)
      + openings[..count].sum(opening => broken_wishes_weight(opening, wishes))

  if count > 0 { weights_add_up(story, openings, pages, wishes, count - 1) }
}

proof fn opening_weighs_nothing(
  story: Story,
  openings: [Opening],
  pages: [Page],
  wishes: [Wish],
  at: Size,
) {
  require story.manuscript.has_valid_story_marks(),
    are_pages_of(pages, openings, story.manuscript, story.book),
    at < openings.size
  require keeps_every_request(pages, story.manuscript, story.book)
  require every wish in wishes { wish.is_marked(story.manuscript) }
  claim opening_weight(openings[at], wishes, story.manuscript, story.book) == 0

  (manuscript, book, opening) = (story.manuscript, story.book, openings[at])
  opening_is_judged_alike(story, openings, pages, at)
  prove every wish in wishes { not is_broken(wish, manuscript, opening) } by {
    prove not is_wish_loss(
      loss_from(wish, opening, book.left_page(at)),
      manuscript,
      opening,
      book.left_page(at),
    )
  }

  prove every page in pages { page_weight(page.lines, page.picture, manuscript, book) == 0 } by {
    prove not is_lost(
      Loss { kind: :crowded_page, page: page.number, lines: page.lines },
      pages,
      manuscript,
      book,
    )
  }

  left = book.left_page(at) - book.first_page
  prove opening.sides is :right_only or pages[left].lines == opening.left()
  prove opening.sides is :left_only or pages[left + 1].lines == opening.right()
}

proof fn no_pin_is_missed(story: Story, openings: [Opening], pages: [Page], count: Size) {
  require story.manuscript.has_valid_pins(story.book),
    are_pages_of(pages, openings, story.manuscript, story.book),
    count <= openings.size
  require keeps_every_request(pages, story.manuscript, story.book)
  claim total_pin_weight(openings[..count], story.manuscript.pins, story.book) == 0

  if count > 0 {
    at = count - 1
    pins = pins_at(story.manuscript.pins, story.book, at)
    no_pin_is_missed(story, openings, pages, at)
    missed_pins_are_lost(story, openings, pages, at)
    prove every pin in pins { pin.is_kept(openings[at]) } by {
      prove not is_pin_loss(loss_from_pin(pin, openings[at]), openings[at], pins)
    }
  }
}

// Pages that keep every request weigh nothing, and each request that's given up weighs something.
pub proof fn nothing_is_lost_needlessly(story: Story, compromises: [Compromise], wishes: [Wish]) {
  require story.manuscript.has_valid_marks(story.book),
    gives_up_least(compromises, wishes, story.manuscript, story.book)
  require every wish in wishes { wish.is_marked(story.manuscript) }
  claim if can_keep_every_request(story.manuscript, story.book) {
    every compromise in compromises { is_about_pace(compromise.kind) }
  }

  (manuscript, book) = (story.manuscript, story.book)
  prove every pages: List<Page> {
    if keeps_every_request(pages, manuscript, book) {
      reported_weight(compromises, manuscript, book) <= 0
    }
  } by {
    pages_make_a_candidate(pages, manuscript.pins, manuscript, book)
    openings = openings_of(pages, book)
    no_pin_is_missed(story, openings, pages, openings.size)
    prove every at, opening in openings {
      opening_weight(opening, wishes, manuscript, book) == 0
    } by {
      opening_weighs_nothing(story, openings, pages, wishes, at)
    }
  }
}

pub proof fn no_pin_is_missed_silently(
  compromises: [Compromise],
  pages: [Page],
  manuscript: Manuscript,
  book: Book,
) {
  require manuscript.has_valid_pins(book), promises.has_requested_pages(pages, book)
  require reports_just_what_is_lost(compromises, pages, manuscript, book)
  claim every pin in manuscript.pins { keeps_or_reports(pin, compromises, pages) } by {
    page = pages[pin.page - book.first_page]
    loss = Loss { kind: :pin_missed, page: pin.page, lines: pin.run() else page.lines }
    prove promises.is_as_pinned(page, pin) or is_lost(loss, pages, manuscript, book)
  }
}
