// What's proved of every plan, in terms of its pages alone. None of this calls the planner's code.

import ./book { Book }
import ./manuscript { Manuscript, Picture, Span }
import ./page { Page }
import ./pin { Pin }

pub spec fn has_requested_pages(pages: [Page], book: Book) -> Bool {
  pages.size == book.page_count and every at, page in pages { page.number == book.first_page + at }
}

// The lines that a reader meets, from the first page to the last.
pub spec fn lines_read(pages: [Page]) -> [Int] {
  pages.flat_map(page => range_list(page.lines.start, page.lines.end))
}

pub spec fn has_every_line_in_order(pages: [Page], manuscript: Manuscript) -> Bool {
  lines_read(pages) == range_list(0, manuscript.lines.size)
}

// The first page starts the story, and each other starts where the one before it ends, even if it
// has no lines.
pub spec fn run_on(pages: [Page]) -> Bool {
  every at, page in pages {
    page.lines.start <= page.lines.end
      and page.lines.start == if at == 0 { 0 } else { pages[at - 1].lines.end }
  }
}

pub spec fn prints(page: Page, line: Int) -> Bool { page.lines.start <= line < page.lines.end }

// A reader sees an even page together with the odd page after it.
pub spec fn face_each_other(page: Page, other: Page) -> Bool {
  other.number == if page.number % 2 == 0 { page.number + 1 } else { page.number - 1 }
}

pub spec fn is_past_turn(later: Page, earlier: Page) -> Bool {
  later.number > earlier.number and not face_each_other(later, earlier)
}

pub spec fn picture_on(page: Page, manuscript: Manuscript) -> Picture? {
  manuscript.pictures.get(try page.picture)
}

// The page has this line or a later one, or the picture of one.
pub spec fn gives_away(page: Page, line: Int, manuscript: Manuscript) -> Bool {
  max(page.lines.start, line) < page.lines.end
    or (picture_on(page, manuscript) is some(picture) and picture.line >= line)
}

// A surprise, the lines after it and their large pictures are all past a turn from its setup.
pub spec fn hides_every_surprise(pages: [Page], manuscript: Manuscript) -> Bool {
  every surprise in manuscript.surprises {
    every setup in pages {
      every page in pages {
        if prints(setup, surprise.setup) and gives_away(page, surprise.payoff, manuscript) {
          is_past_turn(page, setup)
        }
      }
    }
  }
}

// An empty page between a setup and its surprise faces one that has a line.
pub spec fn delays_no_surprise(pages: [Page], manuscript: Manuscript) -> Bool {
  every surprise in manuscript.surprises {
    every page in pages {
      if page.lines.start == page.lines.end
          and surprise.setup < page.lines.start <= surprise.payoff {
        faces_text(page, pages)
      }
    }
  }
}

pub spec fn faces_text(page: Page, pages: [Page]) -> Bool {
  any other in pages {
    face_each_other(page, other) and other.lines.start < other.lines.end
  }
}

// A spread is also on the facing page, and no picture is on any other.
pub spec fn spreads_face(pages: [Page], manuscript: Manuscript) -> Bool {
  every page in pages {
    if page.picture is not none {
      picture_on(page, manuscript) is some(picture)
        and (picture.kind is not :spread(_) or any other in pages { face_each_other(page, other) })
        and every other in pages {
          (other.picture == page.picture)
            == (other.number == page.number
              or (picture.kind is :spread(_) and face_each_other(page, other)))
        }
    }
  }
}

pub spec fn has_required_pictures(pages: [Page], manuscript: Manuscript) -> Bool {
  every at, picture in manuscript.pictures {
    picture.is_optional or any page in pages { page.picture == at }
  }
}

pub spec fn text_height(manuscript: Manuscript, lines: Span) -> Int {
  manuscript.lines[lines.start..lines.end].sum(line => line.height)
}

pub spec fn all_text_fits(pages: [Page], manuscript: Manuscript, book: Book) -> Bool {
  every page in pages {
    page.art_height >= 0
      and text_height(manuscript, page.lines) + page.art_height == book.page_height
  }
}

pub spec fn faces_line(page: Page, line: Int, pages: [Page]) -> Bool {
  any other in pages { face_each_other(page, other) and prints(other, line) }
}

// Each picture is under or opposite its own line, and has no more text over it than it allows.
pub spec fn pictures_sit_as_asked(pages: [Page], manuscript: Manuscript) -> Bool {
  every page in pages {
    if picture_on(page, manuscript) is some(picture) {
      height = text_height(manuscript, page.lines)
      match picture.kind {
        :facing_page => height == 0 and faces_line(page, picture.line, pages)
        :full_page(room) => height <= room and prints(page, picture.line)
        :spread(room) =>
          height <= room and (prints(page, picture.line) or faces_line(page, picture.line, pages))
      }
    }
  }
}

pub spec fn keeps_every_rule(pages: [Page], manuscript: Manuscript, book: Book) -> Bool {
  has_requested_pages(pages, book)
    and has_every_line_in_order(pages, manuscript)
    and run_on(pages)
    and (every page in pages { page.lines.end <= manuscript.lines.size })
    and hides_every_surprise(pages, manuscript)
    and spreads_face(pages, manuscript)
    and has_required_pictures(pages, manuscript)
    and pictures_sit_as_asked(pages, manuscript)
    and all_text_fits(pages, manuscript, book)
}

pub spec fn is_as_pinned(page: Page, pin: Pin) -> Bool {
  match pin.kind {
    :has(run) => page.lines.start <= run.start and run.end <= page.lines.end
    :has_only(run) => page.lines == run
    :has_no_lines => page.lines.start == page.lines.end
  }
}

pub spec fn pages_keep_pin(pages: [Page], pin: Pin) -> Bool {
  any page in pages { page.number == pin.page and is_as_pinned(page, pin) }
}

pub spec fn pages_keep_required_pins(pages: [Page], pins: [Pin]) -> Bool {
  every pin in pins { pin.is_optional or pages_keep_pin(pages, pin) }
}

// No line leaves the page that a required pin holds it to, or comes onto one that it closes.
pub spec fn moves_no_pinned_words(pages: [Page], pins: [Pin]) -> Bool {
  every pin in pins {
    every page in pages {
      every line: Size {
        is_pinned = pin.kind is :has(run) | :has_only(run) and run.start <= line < run.end
        pin.is_optional
          or if is_pinned {
            prints(page, line) == (page.number == pin.page)
          } else {
            pin.kind is :has(_) or page.number != pin.page or not prints(page, line)
          }
      }
    }
  }
}

pub spec fn is_spare(page: Page) -> Bool {
  page.lines.start == page.lines.end and page.picture is none
}

pub spec fn just_spare_pages_have_subjects(pages: [Page], manuscript: Manuscript) -> Bool {
  every page in pages {
    if is_spare(page) and manuscript.lines.size > 0 {
      page.subject is some(line) and line < manuscript.lines.size
    } else {
      page.subject is none
    }
  }
}

// The page comes before the opening where this line is read.
pub spec fn is_behind_turn(line: Int, page: Page, pages: [Page]) -> Bool {
  any later in pages { prints(later, line) and is_past_turn(later, page) }
}

// Since pages run on, the next line to be read after one is where its lines end.
pub spec fn subjects_lead_on(pages: [Page], manuscript: Manuscript) -> Bool {
  every page in pages {
    if page.subject is some(line) {
      next = page.lines.end
      is_hidden = is_behind_turn(next, page, pages)
        and any surprise in manuscript.surprises { surprise.payoff == next }
      line == if next < manuscript.lines.size and not is_hidden { next } else { next - 1 }
    }
  }
}

// No subject is a surprise, or a line after one, before the opening where that surprise is read.
pub spec fn subjects_wait_for_every_surprise(pages: [Page], manuscript: Manuscript) -> Bool {
  every surprise in manuscript.surprises {
    every page in pages {
      if page.subject is some(line) and is_behind_turn(surprise.payoff, page, pages) {
        line < surprise.payoff
      }
    }
  }
}

pub spec fn are_acceptable(pages: [Page], pins: [Pin], manuscript: Manuscript, book: Book) -> Bool {
  keeps_every_rule(pages, manuscript, book)
    and delays_no_surprise(pages, manuscript)
    and pages_keep_required_pins(pages, pins)
}

// There are such pages, whether or not the planner would think of them.
pub spec fn fits_book(pins: [Pin], manuscript: Manuscript, book: Book) -> Bool {
  opaque
  any pages: List<Page> { are_acceptable(pages, pins, manuscript, book) }
}

// These pages may miss required pins, or have an empty opening between a setup and its surprise.
pub spec fn fits_book_ignoring_pins_and_delays(manuscript: Manuscript, book: Book) -> Bool {
  opaque
  any pages: List<Page> { keeps_every_rule(pages, manuscript, book) }
}
