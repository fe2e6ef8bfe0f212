// What a reader sees between two page turns, and the rules that it may never break.

import ./book { Book, Sides }
import ./manuscript { Manuscript, Picture, PictureKind, Span }
import ./promises { text_height }
import ./story { Story }

// The lines before `split` are on the left page, and the rest are on the right.
pub data Opening {
  sides: Sides,
  lines: Span,
  split: Size,
  // These are indexes of the manuscript's pictures. A spread is in both.
  left_picture: Size? = none,
  right_picture: Size? = none,
}

pub spec fn Opening.is_sound(self, manuscript: Manuscript, page_height: Int) -> Bool {
  @has_sound_text(manuscript, page_height)
    and @has_sound_pictures(manuscript)
    and @has_required_pictures(manuscript)
}

pub spec fn Opening.has_sound_text(self, manuscript: Manuscript, page_height: Int) -> Bool {
  @lines.start <= @split <= @lines.end <= manuscript.lines.size
    and (@sides is not :right_only or @split == @lines.start)
    and (@sides is not :left_only or @split == @lines.end)
    and text_height(manuscript, @left()) <= page_height
    and text_height(manuscript, @right()) <= page_height
    and every surprise in manuscript.surprises {
      not (@lines.has(surprise.setup) and @lines.has(surprise.payoff))
    }
}

pub spec fn Opening.has_sound_pictures(self, manuscript: Manuscript) -> Bool {
  (@sides is not :right_only or @left_picture is none)
    and (@sides is not :left_only or @right_picture is none)
    and @may_show(manuscript, @left_picture, @left())
    and @may_show(manuscript, @right_picture, @right())
}

pub spec fn Opening.has_required_pictures(self, manuscript: Manuscript) -> Bool {
  every at, picture in manuscript.pictures {
    if @lines.has(picture.line) and not picture.is_optional { @shows(at) }
  }
}

// The page that has the lines `text` may have this picture. A picture is in the opening that has
// its line, and is on both pages just if it's a spread.
pub spec fn Opening.may_show(self, manuscript: Manuscript, index: Size?, text: Span) -> Bool {
  at = index else return true
  manuscript.pictures.get(at) is some(picture)
    and @lines.has(picture.line)
    and (picture.kind is :spread(_)) == (@left_picture == @right_picture)
    and match picture.kind {
      :facing_page => not text.has(picture.line) and text_height(manuscript, text) <= 0
      :full_page(room) => text.has(picture.line) and text_height(manuscript, text) <= room
      :spread(room) => text_height(manuscript, text) <= room
    }
}

// These are the book's first openings. Each takes up the story where the one before left it, and
// together they reach the line `end`.
pub spec fn begin_book(openings: [Opening], manuscript: Manuscript, book: Book, end: Size) -> Bool {
  end == (if openings.size == 0 { 0 } else { openings[openings.size - 1].lines.end })
    and every at, opening in openings {
      opening.is_sound(manuscript, book.page_height)
        and opening.sides == book.sides(at)
        and opening.lines.start == if at == 0 { 0 } else { openings[at - 1].lines.end }
    }
}

pub spec fn is_whole_book(openings: [Opening], manuscript: Manuscript, book: Book) -> Bool {
  openings.size == book.opening_count()
    and begin_book(openings, manuscript, book, manuscript.lines.size)
}

pub spec fn have_no_delay(openings: [Opening], manuscript: Manuscript) -> Bool {
  every opening in openings { not delays_surprise(manuscript, opening.lines) }
}

pub fn Opening.left(self) -> Span { Span { start: @lines.start, end: @split } }

pub fn Opening.right(self) -> Span { Span { start: @split, end: @lines.end } }

// Returns the lines on the page that has this one.
pub fn Opening.page_with(self, line: Size) -> Span {
  if line < @split { @left() } else { @right() }
}

pub fn Opening.shows(self, picture: Size) -> Bool {
  @left_picture == picture or @right_picture == picture
}

pub fn Opening.has_picture(self) -> Bool { @left_picture is not none or @right_picture is not none }

pub fn Opening.has_spread(self) -> Bool {
  @left_picture is not none and @left_picture == @right_picture
}

pub fn spoils_surprise(story: Story, lines: Span) -> Bool {
  story.manuscript.surprises.any(
    surprise => lines.has(surprise.setup) and lines.has(surprise.payoff)
  )
}

// An empty opening between a setup and its surprise would kill the joke. Ruling that out can only
// refuse a book that has a required pin. In any other, such an opening could go at the end instead.
pub fn delays_surprise(manuscript: Manuscript, lines: Span) -> Bool {
  lines.is_empty()
    and manuscript.surprises.any(surprise => surprise.setup < lines.start <= surprise.payoff)
}

pub fn Opening.text_fits(self, story: Story) -> Bool {
  (@sides is not :right_only or @split == @lines.start)
    and (@sides is not :left_only or @split == @lines.end)
    and story.height(@left()) <= story.book.page_height
    and story.height(@right()) <= story.book.page_height
}

// Returns whether a picture of one of these lines belongs on just these sides, and has room there.
pub fn Opening.picture_fits(self, story: Story, picture: Picture, sides: Sides) -> Bool {
  sides == covered_sides(picture.kind, picture.line < @split)
    and (@sides is :both or @sides == sides)
    and (sides is :right_only or story.height(@left()) <= picture.text_room())
    and (sides is :left_only or story.height(@right()) <= picture.text_room())
}

table covered_sides(kind: PictureKind, line_is_on_left: Bool) -> Sides {
  :facing_page  | true  => :right_only
  :facing_page  | false => :left_only
  :full_page(_) | true  => :left_only
  :full_page(_) | false => :right_only
  :spread(_)    | _     => :both
}
