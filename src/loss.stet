// What a plan has to tell the author, in terms of its pages alone. None of this calls the planner's
// code.

import ./book { Book }
import ./compromise { Compromise, CompromiseKind }
import ./manuscript { Manuscript, Placement, Span }
import ./page { Page }
import ./pin { Pin }
import ./promises { are_acceptable, is_as_pinned, pages_keep_pin, picture_on, prints }

// A compromise, without its wording.
pub spec data Loss { kind: CompromiseKind, page: Int, lines: Span }

pub spec fn reports_just_what_is_lost(
  compromises: [Compromise],
  pages: [Page],
  manuscript: Manuscript,
  book: Book,
) -> Bool {
  every loss: Loss {
    is_reported(loss, compromises) == is_lost(loss, pages, manuscript, book)
  }
}

pub spec fn keeps_or_reports(pin: Pin, compromises: [Compromise], pages: [Page]) -> Bool {
  pages_keep_pin(pages, pin) or any compromise in compromises {
    compromise.kind is :pin_missed and compromise.page == pin.page
  }
}

pub spec fn is_reported(loss: Loss, compromises: [Compromise]) -> Bool {
  any compromise in compromises { loss_of(compromise) == loss }
}

pub spec fn loss_of(compromise: Compromise) -> Loss {
  Loss { kind: compromise.kind, page: compromise.page, lines: compromise.lines }
}

pub spec fn is_lost(loss: Loss, pages: [Page], manuscript: Manuscript, book: Book) -> Bool {
  opaque
  view_of(loss.page, pages, book) is some(view)
    and gives_up(view, loss.kind, loss.lines, manuscript, book)
}

// Every other kind gives up one of the author's requests.
pub spec fn is_about_pace(kind: CompromiseKind) -> Bool {
  kind is :wordy_opening | :sparse_opening | :empty_opening
}

pub spec fn keeps_every_request(pages: [Page], manuscript: Manuscript, book: Book) -> Bool {
  are_acceptable(pages, manuscript.pins, manuscript, book) and every loss: Loss {
    if is_lost(loss, pages, manuscript, book) { is_about_pace(loss.kind) }
  }
}

// There are such pages, whether or not the planner would think of them.
pub spec fn can_keep_every_request(manuscript: Manuscript, book: Book) -> Bool {
  opaque
  any pages: List<Page> { keeps_every_request(pages, manuscript, book) }
}

// A page, and the first and last of the pages that are seen with it. A lone page is all three.
pub spec data View { page: Page, first: Page, last: Page }

pub spec fn view_of(number: Int, pages: [Page], book: Book) -> View? {
  at = number - book.first_page
  page = try pages.get(at)
  if number % 2 == 0 {
    View { page, first: page, last: pages.get(at + 1) else page }
  } else {
    View { page, first: pages.get(at - 1) else page, last: page }
  }
}

pub spec fn lines_in(view: View) -> Span {
  Span { start: view.first.lines.start, end: view.last.lines.end }
}

pub spec fn word_count(manuscript: Manuscript, lines: Span) -> Int {
  if not lines.start <= lines.end <= manuscript.lines.size { return 0 }
  manuscript.lines[lines.start..lines.end].sum(line => line.words)
}

pub spec fn gives_up(
  view: View,
  kind: CompromiseKind,
  lines: Span,
  manuscript: Manuscript,
  book: Book,
) -> Bool {
  page = view.page
  is_whole_opening = page.number == view.first.number and lines == lines_in(view)
  is_one_line = prints(page, lines.start) and lines.end == lines.start + 1
  starts_scene = is_one_line and manuscript.lines.get(lines.start)?.starts_scene == true
  follows_text = lines.start > lines_in(view).start

  // Both are multiplied by the page count.
  words = word_count(manuscript, lines) * book.page_count
  share = manuscript.lines.sum(line => line.words)
    * if view.first.number == view.last.number { 1 } else { 2 }
  match kind {
    :wordy_opening => is_whole_opening and 2 * words > 3 * share
    :sparse_opening => is_whole_opening
      and lines.start < lines.end
      and 2 * words < share
      and view.first.picture is none
      and view.last.picture is none
    :empty_opening => is_whole_opening and lines.start == lines.end
    :crowded_page =>
      lines == page.lines and page.picture is none and page.art_height < book.min_art_height
    :scene_starts_mid_page => starts_scene and lines.start > page.lines.start
    :scene_shares_spread => starts_scene
      and follows_text
      and picture_on(page, manuscript) is some(picture)
      and picture.kind is :spread(_)
    :surprise_shown_early => is_one_line
      and follows_text
      and any surprise in manuscript.surprises { surprise.payoff == lines.start }
    :refrain_split => prints(page, lines.start)
      and not prints(page, lines.end - 1)
      and any refrain in manuscript.refrains { refrain.occurrences.has(lines) }
    :refrain_misplaced => prints(page, lines.start)
      and prints(page, lines.end - 1)
      and any refrain in manuscript.refrains {
        refrain.occurrences.has(lines) and not has_its_place(view, lines, refrain.placement)
      }
    :picture_dropped => is_one_line and any at, picture in manuscript.pictures {
      picture.line == lines.start and view.first.picture != at and view.last.picture != at
    }
    :pin_missed => any pin in manuscript.pins {
      pin.page == page.number
        and not is_as_pinned(page, pin)
        and lines == (pin.run() else page.lines)
    }
  }
}

pub spec fn has_its_place(view: View, lines: Span, placement: Placement) -> Bool {
  is_first = not prints(view.page, lines.start - 1)
  is_last = not prints(view.page, lines.end)
  match placement {
    :anywhere => true
    :top_of_page => is_first
    :end_of_page => is_last
    :own_page => is_first and is_last
    :before_turn => is_last and not prints(view.last, lines.end)
  }
}
