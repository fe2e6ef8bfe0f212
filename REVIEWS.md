# Reviews
Lines count from 1 here. Unless it says otherwise, the first page is 4, the page height 480, the
height wanted for art 300, and a line has 5 words and a height of 24.

## 2027-01-08, at a471203
One bug, in the pacing of wordless books. Nothing broke SPEC.md's three hard rules.

### Bug: half of a wordless story is heaped on its first page
- **Input.** 32 pages, and 32 lines with no height and no words, such as notes for the art. No marks.
- **Right answer.** About two lines in each opening, which is what 31 such lines get. SPEC.md asks for
  a balanced pace, README.md for "as even a pace as your marks allow", and NOTES.md says that spare
  pages are "scattered among the lines, wordless or not".
- **What it did.** Page 4 has lines 1-17, and each later opening has one line. All 16 spare pages come
  after line 17, so none of the first 17 lines is a subject. No compromise is reported.
- **Also seen.** With 48 lines, page 4 has 33. With 8 lines on 8 pages, it has 5. If the last of the 32
  lines is "The end" (height 24, 2 words), it still has 17. With 40 lines on 32 pages, each with
  `if_room(full_page(line, 0))`, page 4 has lines 1-9, and the eight dropped pictures are all there.
  With a required full-page picture on each of the 32 lines, the plan is right.

### For the owner to decide
1. **A spare page can show a surprise just before the turn that's meant to reveal it.** Take six pages
   and three lines, where line 1 sets up a surprise at line 3. The lines are on pages 4, 6 and 8, and
   page 7's subject is line 3. No compromise is reported. It's the same if line 2 is only a note with
   no height or words. This follows the ticket, and is NOTES.md's second open question, but an
   illustrator who follows the plan spoils the joke.
2. **Holding an opening doesn't hold its spare page's subject.** Plan two lines on four pages, and page
   7's subject is line 2. Hold pages 6-7 as README.md shows, add a line, and plan six pages. Page 7's
   subject is now line 3, with no warning, though the illustrator may have started on it. This follows
   the ticket too, and no pin names a subject.

### What I tried
All of it was from C++, against the built library.
- 200,000 random books of up to 12 lines and 18 pages, with every kind of mark and pin, many ties, and
  numbers at the ends of their ranges. A search of my own agreed on the least weight, every subject,
  which books are refused, the page count asked for and the pin that's blamed.
- In those books, holding an opening changed no plan, and its large pictures stayed when a line was
  added. Shuffling and repeating the surprises changed only the order of one page's reports.
- Negative and huge indexes, pages and rooms, an unknown placement, a page height of 0, eight threads
  that mix plans with refusals and errors, and running out of memory and then planning again.
- README.md's first example, the demo, and four-name bindings of a `Page` in C++17, 20 and 23.
- Large books. 150 lines on 1,000,000 pages took 12 s and 0.7 GB. With 20 lines fitting a page, 3,000
  lines on 800 pages took 0.7 s, or 2 s with `page_has` on every page, or 18 s with a pin on every line.
  Finding which of 801 pins can't be kept took 10 to 24 s, where README.md says about 2 s. The same
  trials with 150 lines on 32 pages took 40 ms at most, so I don't count that as a bug.
