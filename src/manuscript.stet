// The story as the caller describes it. Lines are named by their indexes, from 0.

import ./book { Length }

pub type WordCount = Int where 0 <= it <= 2_147_483_647

// A piece of text that's never divided between pages.
pub data Line {
  // Its height as typeset, with the space below it.
  height: Length,
  // How long it takes to read.
  words: WordCount,
}

// The lines from `start` up to `end`, which isn't included.
pub data Span { start: Size, end: Size }

pub fn Span.has(self, line: Size) -> Bool { @start <= line < @end }

// The reader has to turn a page somewhere between these two lines.
pub data Surprise {
  // The last line of the setup.
  setup: Size,
  // The first line of the surprise.
  payoff: Size,
}

// The marks may come in any order, and may overlap.
pub data Manuscript { lines: List<Line>, surprises: List<Surprise> = [] }
