# Notes
An *opening* is what a reader sees between two page turns: two facing pages, or a lone page at
either end of the story. The author's *requests* are the marks, and the height that's wanted for art.
A pin is a mark, and a book is only *laid out* if its required pins are kept. A page is *spare* if it
has no lines, no large picture and no half of a spread. Its *subject* is the line that its art shows.

## Open questions
None.

## Rules that must always hold
1. Every line of my story is printed once, and in order.
2. The plan has exactly the pages that I asked for.
3. A reader has to turn a page between a setup and its surprise, and no picture gives it away, not
   even a spare page's. No opening without lines comes between them.
4. A picture that spans two pages lands on facing pages.
5. No page gets more text than it can hold.
6. Nothing that I asked for is given up without my being told.
7. My book is refused only if it can't be laid out.
8. If my book can be laid out with every mark kept and the art's room left on every page, my plan
   does that.
9. Given more pages, with all else the same, my plan never gives up more of my requests, by their
   weight.
10. A required pin is always kept, and an optional one is kept or I'm told. No pin overrides the rules
    above.
11. If my story has any lines, every spare page has one of them as its subject, and no other page has a
    subject.
12. Subjects never move a line or a large picture.
13. If my lines all have one height, and I mark nothing, a crowded page has at most one line more than
    any other, rounding aside.
14. No spare page shows a surprise, or a line after it, before the opening where that surprise is read.

## Other rules
- Plans are ranked first by the weight of the requests that they give up, including how badly a page
  is crowded. The pace, the balance of facing pages and the scattering of spare pages only decide
  among those that tie for the least, however long the book or lopsided its words. How evenly
  the lines are shared only decides among those that still tie.
- Lines are shared more evenly if the squares of their counts add up to less. A lone page's square counts
  double among the openings', so its even share is half that of facing pages.
- A crowded page's weight is rounded up to a six-millionth of a dropped picture's. That can only affect
  rule 13 if a line is less than a 2,000th of the height that's wanted for art.
- A picture is required unless it's marked optional.
- The page count covers the story's pages alone.
- A refrain should stay whole, in the place that the author chose.
- An explanation says what was wanted, what the plan does instead, and where, and for a dropped
  picture, what's in its way there. It needn't describe the plans that lost.
- If a dropped full-page picture or spread has less room than its own line's height, its sentence gives
  those two heights, and no other reason.
- A line with no height may sit on any picture, even if it has words, since they may be lettered into
  the art. It's still a line in judging what comes first or last on a page, so a refrain that's wanted
  at the top, and follows only such lines there, "isn't first on its page".
- A scene that follows only lines with no height on its page is said to share the page with the scene
  before, and not to start partway down it. The compromise has the same kind and weight.
- An opening's share of the words is the story's words per page, times its one or two pages. It's
  reported above one and a half times that, and below half of it unless it has a large picture. A share
  that would be printed as 0.0 reads "less than 0.1".
- Spare pages are left to the art and scattered among the lines, wordless or not. One page without
  text, facing one with text, isn't reported.
- A spare page's subject is the next line to be read. It's the last line that was read if the story has
  ended, or if the next line is a surprise that's still behind a turn. That isn't a compromise.
- A manuscript with no lines gets a plan of empty pages.
- `min_art_height` doesn't apply to a page that has a large picture.
- A page has at most one large picture. Of two optional ones of the same size that would fit there,
  the first listed wins.
- A refrain that's split isn't also reported as out of place.
- Surprises or refrains that ask for the same thing count once. Lines that are asked to sit in two
  places are reported for each that they miss, and each dropped picture is reported by itself.
- An optional pin weighs two thirds as much as a dropped picture, however nearly it's kept. Each is
  weighed and reported by itself, and those that one page misses are reported in the order given.
- An opening that's pinned to have no lines is still reported as empty.
- A pin's page may be any number, so a negative one is refused as outside the book. A negative line is
  out of range, as it is in any mark.
- Pins that a plan already keeps don't change it.
- If facing pages can share their lines equally well in two ways, the left page gets more.
- The same input always gives the same plan.
