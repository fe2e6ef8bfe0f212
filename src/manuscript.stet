// The story as the caller describes it. Lines are named by their indexes, from 0.

import ./book { Book, Length }
import ./pin { Pin }

pub type WordCount = Int where 0 <= it <= 2_147_483_647

// A piece of text that's never divided between pages.
pub data Line {
  // Its height as typeset, with the space below it.
  height: Length,
  // How long it takes to read.
  words: WordCount,
  // A scene should begin at the top of a page.
  starts_scene: Bool = false,
}

// The lines from `start` up to `end`, which isn't included.
pub data Span { start: Size, end: Size }

pub fn Span.single(line: Size) -> Span { Span { start: line, end: line + 1 } }

pub fn Span.is_empty(self) -> Bool { @start == @end }

pub fn Span.has(self, line: Size) -> Bool { @start <= line < @end }

pub fn Span.covers(self, other: Span) -> Bool { @start <= other.start and other.end <= @end }

// The reader has to turn a page somewhere between these two lines.
pub data Surprise {
  // The last line of the setup.
  setup: Size,
  // The first line of the surprise.
  payoff: Size,
}

// Where a refrain should sit on its page. `before_turn` makes it the last text of its opening.
pub table Placement | phrase: Str {
  anywhere          | "on one page"
  top_of_page       | "at the top of its page"
  end_of_page       | "at the end of its page"
  own_page          | "alone on its page"
  before_turn       | "just before a turn"
}

// A passage that recurs. Each occurrence should stay on one page, and in the same place, so that a
// child sees it coming.
pub data Refrain { occurrences: List<Span>, placement: Placement }

// The height in a case is the most text that may be printed over each page of the picture.
pub type PictureKind =
  // It fills the page that faces its line, and has no text on it.
  | facing_page
  // It fills the page that its line is on.
  | full_page(Length)
  // It spans its line's page and the facing one.
  | spread(Length)

// A request for a large picture, to be seen together with a line.
pub data Picture {
  line: Size,
  kind: PictureKind,
  // Whether the plan may leave it out, as a compromise.
  is_optional: Bool = false,
}

pub fn Picture.text_room(self) -> Length {
  match @kind {
    :facing_page => 0
    :full_page(height) | :spread(height) => height
  }
}

// The marks may come in any order, and may overlap.
pub data Manuscript {
  lines: List<Line>,
  surprises: List<Surprise> = [],
  refrains: List<Refrain> = [],
  pictures: List<Picture> = [],
  pins: List<Pin> = [],
}

pub spec fn Manuscript.has_valid_marks(self, book: Book) -> Bool {
  @has_valid_story_marks() and @has_valid_pins(book)
}

// A story mark is any mark but a pin. It names no page, so it can be judged without a book.
pub spec fn Manuscript.has_valid_story_marks(self) -> Bool {
  (every surprise in @surprises { surprise.setup < surprise.payoff < @lines.size })
    and (every picture in @pictures { picture.line < @lines.size })
    and every refrain in @refrains {
      every lines in refrain.occurrences { lines.start < lines.end <= @lines.size }
    }
}

pub spec fn Manuscript.has_valid_pins(self, book: Book) -> Bool {
  every pin in @pins { pin.is_valid(self, book) }
}
