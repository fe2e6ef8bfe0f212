# Notes
README.md says what an *opening*, a *mark*, a *request*, a *spare* page and its *subject* are. A pin is
a mark, and a book is only *laid out* if its required pins are kept.

## Open questions
None.

## Rules that must always hold
1. Every line of my story is printed once, and in order.
2. The plan has exactly the pages that I asked for.
3. A reader has to turn a page between a setup and its surprise, and no opening without lines comes
   between them. No picture, not even a spare page's, shows a surprise or a line after it before the
   opening where that surprise is read.
4. A picture that spans two pages lands on facing pages.
5. No page gets more text than it can hold.
6. Nothing that I asked for, not even an optional pin, is given up without my being told.
7. My book is refused only if it can't be laid out.
8. If my book can be laid out with every mark kept and the art's room left on every page, my plan
   does that.
9. Given more pages, with all else the same, my plan never gives up more of my requests, by their
   weight.
10. A required pin is always kept. No pin overrides the rules above.
11. If my story has any lines, every spare page has one of them as its subject, and no other page has a
    subject. Subjects never move a line or a large picture.
12. If my lines all have one height, and I mark nothing, a crowded page has at most one line more than
    any other, rounding aside.

## Other rules
### Ranking
- A crowded page's weight is rounded up to a six-millionth of a dropped picture's.
- `min_art_height` doesn't apply to a page that has a large picture.
- Surprises or refrains that ask for the same thing count once, but each optional picture or pin is
  weighed and reported by itself. A missed pin has its whole weight, however nearly it's kept.
- Spare pages are scattered among the lines, wordless or not.
- Lines are shared more evenly if the squares of their counts add up to less. A lone page's square counts
  double among the openings', so its even share is half that of facing pages.
- A page has at most one large picture. Of two optional ones of the same size that would fit there,
  the first listed wins.
- The same input always gives the same plan.

### Reports
- An explanation says what was wanted, what the plan does instead, and where, and for a dropped
  picture, what's in its way there. It needn't describe the plans that lost.
- If a dropped full-page picture or spread has less room than its own line's height, its sentence gives
  those two heights, and no other reason.
- A refrain that's split isn't also reported as out of place. Lines that are asked to sit in two places
  are reported for each that they miss.
- A refrain that's wanted at the top of its page, and follows only lines with no height there, "isn't
  first on its page". A scene that follows only such lines is said to share the page with the scene
  before, and not to start partway down it.
- An opening's share of the words is the story's words per page, times its one or two pages. It's
  reported above one and a half times that, and below half of it unless it has a large picture. A share
  that would be printed as 0.0 reads "less than 0.1".
- One page without text, facing one with text, isn't reported.
- The pins that one page misses are reported in the order given.
