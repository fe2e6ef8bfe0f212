// The story as the caller describes it. Lines are named by their indexes, from 0.

import ./book { Length }

pub type WordCount = Int where 0 <= it <= 2_147_483_647

// A piece of text that's never divided between pages.
pub data Line {
  // Its height as typeset, with the space below it.
  height: Length,
  // How long it takes to read.
  words: WordCount,
}

// The lines from `start` up to `end`, which isn't included.
pub data Span { start: Size, end: Size }

pub data Manuscript { lines: List<Line> }
