// Why a book can't be planned.

part refusal_proofs

import ./book { Book, PageCount, Sides }
import ./endless {
  each_line_fits, fits_endless_book, furthest_line, is_furthest, lead_to, pinned_openings,
}
import ./fit { can_finish, can_share }
import ./layout { Layout, are_all_layouts, best_layouts, no_longer_run_fits }
import ./manuscript { Manuscript, Span }
import ./opening { Opening }
import ./page { Page }
import ./pin { Pin, passes_pins }
import ./promises { are_acceptable, fits_book }
import ./story { Story }
import ./weight { more_pages_still_work }
import ./wish { wishes_of }

pub type Refusal =
  // The surprise with this index names a missing line, or doesn't come after its setup.
  | bad_surprise(Size)
  // The refrain with this index has an occurrence that's empty, or that names a missing line.
  | bad_refrain(Size)
  // The picture with this index names a missing line.
  | bad_picture(Size)
  // The line with this index is taller than a page.
  | line_too_tall(Size)
  // The line with this index can't share an opening with all of the pictures that it requires.
  | pictures_dont_fit(Size)
  // The story needs at least this many pages, starting from the same first page.
  | too_few_pages(Int)
  // The pin with this index names a page outside the book, an empty run or a missing line.
  | bad_pin(Size)
  // The required pin with this index can't be kept even by itself, however many pages are added.
  | impossible_pin(Size)
  // It could be kept by itself, but not along with the required pins before it.
  | conflicting_pin(Size)

// These are for an author to read, so they count from 1.
pub Refusal is Shown {
  fn text(self) -> Text {
    match self {
      :bad_surprise(at) => "Surprise {at + 1} has to be a line of the story that follows its setup."
      :bad_refrain(at) => "Each occurrence of refrain {at + 1} has to be lines of the story."
      :bad_picture(at) => "Picture {at + 1} has to belong to a line of the story."
      :bad_pin(at) => "Pin {at + 1} has to name a page of the book, and only lines of the story."
      :line_too_tall(line) => "Line {line + 1} is taller than a page."
      :pictures_dont_fit(line) => "Line {line + 1} and its pictures don't fit on two facing pages."
      :impossible_pin(at) => "Pin {at + 1} can't be kept."
      :conflicting_pin(at) => "Pin {at + 1} can't be kept along with the pins before it."
      :too_few_pages(needed) => "The story needs at least {needed} pages."
    }
  }
}

pub spec fn Refusal.is_true(self, manuscript: Manuscript, book: Book) -> Bool {
  count = manuscript.lines.size
  match self {
    :bad_surprise(at) => manuscript.surprises.get(at) is some(surprise)
      and (surprise.payoff <= surprise.setup or surprise.payoff >= count)
    :bad_refrain(at) => manuscript.refrains.get(at) is some(refrain)
      and any lines in refrain.occurrences { lines.end <= lines.start or lines.end > count }
    :bad_picture(at) => manuscript.pictures.get(at) is some(picture) and picture.line >= count
    :bad_pin(at) => manuscript.pins.get(at) is some(pin)
      and not pin.is_valid(manuscript, book)
      and every earlier in manuscript.pins[..at] { earlier.is_valid(manuscript, book) }
    :line_too_tall(line) => line < count and manuscript.lines[line].height > book.page_height
    :pictures_dont_fit(line) => line < count
      and manuscript.lines[line].height <= book.page_height
      and not can_share(manuscript, book.page_height, Span.single(line), :both)
      and every page_count: PageCount {
        not fits_book(manuscript.pins, manuscript, Book { ..book, page_count })
      }
    :impossible_pin(at) => is_first_to_fail(at, manuscript, book)
      and are_hopeless([manuscript.pins[at]], manuscript, book)
    :conflicting_pin(at) => is_first_to_fail(at, manuscript, book)
      and fits_endless_book([manuscript.pins[at]], manuscript, book)
    // Without the first three, a count over the limit could be given for any hopeless story.
    :too_few_pages(needed) => manuscript.has_valid_story_marks()
      and each_line_fits(manuscript, book)
      and fits_endless_book(manuscript.pins, manuscript, book)
      and is_least_page_count(needed, manuscript, book)
  }
}

spec fn is_least_page_count(needed: Int, manuscript: Manuscript, book: Book) -> Bool {
  every page_count: PageCount {
    fits_book(manuscript.pins, manuscript, Book { ..book, page_count }) == (page_count >= needed)
  }
}

spec fn are_hopeless(pins: [Pin], manuscript: Manuscript, book: Book) -> Bool {
  not fits_endless_book(pins, manuscript, book)
    and every page_count: PageCount { not fits_book(pins, manuscript, Book { ..book, page_count }) }
}

// The pin can't be an optional one, since those make no difference to what can be kept.
spec fn is_first_to_fail(at: Size, manuscript: Manuscript, book: Book) -> Bool {
  at < manuscript.pins.size
    and fits_endless_book(manuscript.pins[..at], manuscript, book)
    and are_hopeless(manuscript.pins[..at + 1], manuscript, book)
}

pub fn check_marks(manuscript: Manuscript, book: Book) fails Refusal {
  claim succeeds == manuscript.has_valid_marks(book)
  claim if fails refusal { refusal.is_true(manuscript, book) }

  check_story_marks(manuscript)
  check_pins(manuscript, book)
}

fn check_story_marks(manuscript: Manuscript) fails Refusal {
  claim succeeds == manuscript.has_valid_story_marks()
  claim if fails refusal {
    every book: Book { refusal.is_true(manuscript, book) }
  }

  count = manuscript.lines.size
  for at, surprise in manuscript.surprises {
    if not surprise.setup < surprise.payoff < count { fail :bad_surprise(at) }
  }

  for at, refrain in manuscript.refrains {
    if not refrain.occurrences.all(lines => lines.start < lines.end <= count) {
      fail :bad_refrain(at)
    }
  }

  for at, picture in manuscript.pictures {
    if picture.line >= count { fail :bad_picture(at) }
  }
}

fn check_pins(manuscript: Manuscript, book: Book) fails Refusal {
  claim succeeds == manuscript.has_valid_pins(book)
  claim if fails refusal { refusal.is_true(manuscript, book) }

  for at, pin in manuscript.pins {
    has_bad_run = pin.run() is some(run) and not run.start < run.end <= manuscript.lines.size
    if has_bad_run or not book.has_page(pin.page) { fail :bad_pin(at) }
  }
}

// Says why the search found no plan.
pub fn diagnose(story: Story, layouts: [Layout]) -> Refusal {
  proved require story.manuscript.has_valid_marks(story.book)
  proved require are_all_layouts(layouts, story, wishes_of(story.manuscript))
  proved require not fits_book(story.manuscript.pins, story.manuscript, story.book)
  claim result.is_true(story.manuscript, story.book)

  for line in 0..story.line_count() {
    if not fits(story, Span.single(line), :both) {
      proof no_page_count_is_enough(story.manuscript, story.book, line)
      return diagnose_line(story, line)
    }
  }

  pins = story.manuscript.pins
  line = furthest_line(story, layouts, pins) else return diagnose_pins(story, layouts)
  count = pinned_openings(pins, story.book)
  prove passes_pins(story.book.opening_count(), pins, story.book)
  proof filling_begins(story.manuscript, story.book, line, count)
  :too_few_pages(pages_needed(story, line, story.book.pages_before(count)))
}

// Finds the first pin that can't be kept by bisection, since each try is a pass through the book.
fn diagnose_pins(story: Story, layouts: [Layout]) -> Refusal {
  proved require story.manuscript.has_valid_pins(story.book),
    each_line_fits(story.manuscript, story.book)
  proved require are_all_layouts(layouts, story, wishes_of(story.manuscript))
  proved require not fits_endless_book(story.manuscript.pins, story.manuscript, story.book)
  claim result.is_true(story.manuscript, story.book)

  pins = story.manuscript.pins
  proof endless.unpinned_story_fits_endless_book(pins[..0], story.manuscript, story.book)
  var kept: Size = 0, too_many = pins.size
  while kept + 1 < too_many {
    invariant fits_endless_book(pins[..kept], story.manuscript, story.book)
    invariant not fits_endless_book(pins[..too_many], story.manuscript, story.book)

    count = (kept + too_many) / 2
    if furthest_line(story, layouts, pins[..count]) is none {
      too_many = count
    } else {
      kept = count
    }
  }

  proof no_book_fits_more_than_an_endless_one(pins[..too_many], story.manuscript, story.book)
  proof no_book_fits_more_than_an_endless_one([pins[kept]], story.manuscript, story.book)
  is_impossible = furthest_line(story, layouts, [pins[kept]]) is none
  if is_impossible { :impossible_pin(kept) } else { :conflicting_pin(kept) }
}

// Once the pins are past, filling each opening in turn as far as it goes takes the fewest pages,
// since any part of a run that can share an opening can share one too.
fn pages_needed(story: Story, lines_used: Size, pages_used: Int) -> Int {
  proved require each_line_fits(story.manuscript, story.book)
  proved require has_filled(story.manuscript, story.book, lines_used, pages_used)
  claim is_least_page_count(result, story.manuscript, story.book)

  var start = lines_used, pages = pages_used
  while start < story.line_count() {
    // No way of using the pages so far would leave the rest of the story better off.
    invariant has_filled(story.manuscript, story.book, start, pages)

    if reach(story, start, :left_only) == story.line_count() {
      proof one_more_page_is_enough(story.manuscript, story.book, start, pages)
      return pages + 1
    }

    end = reach(story, start, :both)
    proof filling_goes_on(story.manuscript, story.book, Span { start, end }, pages)
    (start, pages) = (end, pages + 2)
  }

  pages
}

fn diagnose_line(story: Story, line: Size) -> Refusal {
  is_too_tall = story.manuscript.lines[line].height > story.book.page_height
  if is_too_tall { :line_too_tall(line) } else { :pictures_dont_fit(line) }
}

// Returns the end of the longest run of lines from `start` that one opening can hold.
fn reach(story: Story, start: Size, sides: Sides) -> Size {
  proved require start <= story.line_count()
  claim is_longest_run(story.manuscript, story.book, Span { start, end: result }, sides)

  proof fit.no_lines_fit(story.manuscript, story.book.page_height, start, sides)
  for end in start..story.line_count() {
    // The first run that doesn't fit ends the search, since no longer one can.
    proof no_longer_run_fits(story, Span { start, end: end + 1 }, sides)
    if not fits(story, Span { start, end: end + 1 }, sides) { return end }
  }

  story.line_count()
}

fn fits(story: Story, lines: Span, sides: Sides) -> Bool {
  proved require lines.end <= story.line_count()
  claim result == can_share(story.manuscript, story.book.page_height, lines, sides)

  not best_layouts(story, lines, sides, wishes: [], pins: []).is_empty()
}
