# Notes
An *opening* is what a reader sees between two page turns: two facing pages, or a lone page at
either end of the story.

## Open questions
- May a request for a large picture be turned down? Here only if the caller marks it optional.
  Otherwise the picture is placed, or the book is refused.
- Does the page count include the title and copyright pages? Here it counts the story's pages alone,
  and the caller gives the number of the first.
- What does a refrain ask of the layout? Here it should stay whole, and sit in the same place each
  time, which the author chooses.
- How far should an explanation go? Here it says what was wanted, what the plan does instead, and
  where, and for a dropped picture, what's in its way there. It doesn't describe the plans that lost.
- Should an even pace outrank the author's marks when there are pages to spare? Here it can: the demo
  has no compromises in 32 pages, but in 40 it splits two refrains. The marks could come first.
- Is a line with no height text? Here it takes no room, so it may sit on a picture that allows no
  text, even if it has words. Yet a scene that follows it is said to start partway down the page. It
  could be kept off such pictures, and passed over in judging what starts a page.

## Rules that must always hold
1. Every line of my story is printed once, and in order.
2. The plan has exactly the pages that I asked for.
3. A reader has to turn a page between a setup and its surprise, and no picture gives it away.
4. A picture that spans two pages lands on facing pages.
5. No page gets more text than it can hold.
6. Nothing that I asked for is given up without my being told.
7. My book is refused only if it can't be laid out.

## Other rules
- An opening's share of the words is the story's words per page, times its one or two pages. It's
  reported above one and a half times that, and below half of it unless it has a large picture.
- Spare pages are left to the art and scattered among the lines, wordless or not, but an opening with
  no lines never comes between a setup and its surprise. One page without text, facing one with text,
  isn't reported.
- A manuscript with no lines gets a plan of empty pages.
- `min_art_height` doesn't apply to a page that has a large picture.
- A page has at most one large picture. Of two optional ones of the same size that would fit there,
  the first listed wins.
- A refrain that's split isn't also reported as out of place.
- Surprises or refrains that ask for the same thing count once. Lines that are asked to sit in two
  places are reported for each that they miss, and each dropped picture is reported by itself.
- If facing pages can share their lines equally well in two ways, the left page gets more.
- The same input always gives the same plan.
