// What a reader sees between two page turns, and the rules that it may never break.

import ./book { Sides }
import ./manuscript { Span }
import ./story { Story }

// The lines before `split` are on the left page, and the rest are on the right.
pub data Opening { sides: Sides, lines: Span, split: Size }

pub fn Opening.left(self) -> Span { Span { start: @lines.start, end: @split } }

pub fn Opening.right(self) -> Span { Span { start: @split, end: @lines.end } }

pub fn spoils_surprise(story: Story, lines: Span) -> Bool {
  story.manuscript.surprises.any(
    surprise => lines.has(surprise.setup) and lines.has(surprise.payoff)
  )
}

pub fn Opening.fits(self, story: Story) -> Bool {
  (@sides is not :right_only or @split == @lines.start)
    and (@sides is not :left_only or @split == @lines.end)
    and story.height(@left()) <= story.book.page_height
    and story.height(@right()) <= story.book.page_height
}
