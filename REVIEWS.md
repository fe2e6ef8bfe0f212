# Reviews
Lines count from 1 here. Unless it says otherwise, the first page is 4, the page height 480, the
height wanted for art 300, and a line has 5 words and a height of 24.

## 2027-01-08, at a471203
One bug, in the pacing of wordless books. Nothing broke SPEC.md's three hard rules.

### Bug: half of a wordless story is heaped on its first page
- **Input.** 32 pages, and 32 lines with no height and no words, such as notes for the art. No marks.
- **Right answer.** About two lines in each opening, which is what 31 such lines get. SPEC.md asks for
  a balanced pace, README.md for "as even a pace as your marks allow", and NOTES.md says that spare
  pages are "scattered among the lines, wordless or not".
- **What it did.** Page 4 has lines 1-17, and each later opening has one line. All 16 spare pages come
  after line 17, so none of the first 17 lines is a subject. No compromise is reported.
- **Also seen.** With 48 lines, page 4 has 33. With 8 lines on 8 pages, it has 5. If the last of the 32
  lines is "The end" (height 24, 2 words), it still has 17. With 40 lines on 32 pages, each with
  `if_room(full_page(line, 0))`, page 4 has lines 1-9, and the eight dropped pictures are all there.
  With a required full-page picture on each of the 32 lines, the plan is right.

### For the owner to decide
1. **A spare page can show a surprise just before the turn that's meant to reveal it.** Take six pages
   and three lines, where line 1 sets up a surprise at line 3. The lines are on pages 4, 6 and 8, and
   page 7's subject is line 3. No compromise is reported. It's the same if line 2 is only a note with
   no height or words. This follows the ticket, and is NOTES.md's second open question, but an
   illustrator who follows the plan spoils the joke.
2. **Holding an opening doesn't hold its spare page's subject.** Plan two lines on four pages, and page
   7's subject is line 2. Hold pages 6-7 as README.md shows, add a line, and plan six pages. Page 7's
   subject is now line 3, with no warning, though the illustrator may have started on it. This follows
   the ticket too, and no pin names a subject.

### What I tried
All of it was from C++, against the built library.
- 200,000 random books of up to 12 lines and 18 pages, with every kind of mark and pin, many ties, and
  numbers at the ends of their ranges. A search of my own agreed on the least weight, every subject,
  which books are refused, the page count asked for and the pin that's blamed.
- In those books, holding an opening changed no plan, and its large pictures stayed when a line was
  added. Shuffling and repeating the surprises changed only the order of one page's reports.
- Negative and huge indexes, pages and rooms, an unknown placement, a page height of 0, eight threads
  that mix plans with refusals and errors, and running out of memory and then planning again.
- README.md's first example, the demo, and four-name bindings of a `Page` in C++17, 20 and 23.
- Large books. 150 lines on 1,000,000 pages took 12 s and 0.7 GB. With 20 lines fitting a page, 3,000
  lines on 800 pages took 0.7 s, or 2 s with `page_has` on every page, or 18 s with a pin on every line.
  Finding which of 801 pins can't be kept took 10 to 24 s, where README.md says about 2 s. The same
  trials with 150 lines on 32 pages took 40 ms at most, so I don't count that as a bug.

## 2027-01-08, a second review, at e52f5bf
Two more bugs, one in how crowding is shared out and a small one in a sentence. The code hasn't changed
since the review above, so its bug is still open.

### Bug: asking for a little more room for art leaves one page with none
- **Input.** 32 pages and 237 lines. No marks.
- **Right answer.** Seven or eight lines on each page. That leaves at least 288 of the 300 for art
  everywhere, at an even pace, and is the plan if 288 or 0 is wanted. SPEC.md asks for room for the
  illustrations, balanced against the pace.
- **What it did.** Page 18 has 20 lines and a height of 0 for art, and every other page has 7. So the pace
  is worse, the worst page is worse, and more of the wanted height is lost in all: 300, against 156. If
  289 is wanted, it still fills that page, to spare 13 pages a shortfall of 1 each.
- **Also seen.** With 96 lines on 12 pages, page 8 has 19, where each could have 8. With 101 lines of
  height 60 and 12 words on 32 pages, page 18 has 0 for art, where each could have at least 240. Of 2,000
  random unmarked 32-page books of 80 to 130 lines, 1,130 had to crowd a page. In 747 of those, the
  fullest page had less room for art than if none had been asked for.
- The crowded page is reported, and the plan follows today's weights, so no claim is false. I count it
  because no author who asks for 1 more than 288 wants 0.

### Bug: an opening is said to be hurried, with two numbers that are equal
- **Input.** 48 pages and 24 lines. The first 23 have no height and no words, and the last has one word.
- **Right answer.** A sentence whose numbers show what was given up, or no report. NOTES.md says that an
  explanation gives what was wanted, and what the plan does instead.
- **What it did.** "The reader hurries past pages 4-5, with 0 words where an even pace would give 0.0.",
  and the same for 22 more openings. It happens on 41 pages too, but on 40 the share is "0.1".

### For the owner to decide
1. **A held last page can gain a large picture.** Plan three lines on three pages, and hold page 6 as
   README.md shows. It has line 3 and no picture. Add a fourth line with `spread(line, 48)`, and plan
   four pages. Page 6 is now half of that spread, and no compromise is reported. Its pin is kept, since
   pins name only lines, but any art that was started for it no longer has a place.
2. **A picture that could never fit is explained as if the book were tight.** Take two pages, and one
   line with `if_room(full_page(line, 20))`. The picture "is left out to make room for the text or for
   another picture", though page 5 is spare. The line is taller than the room, so more pages won't help,
   and the sentence doesn't say so.
3. **A wordless passage in a book with words gets no page of its own.** Take 40 lines on 32 pages, where
   lines 18-23 have no height and no words. Page 19 has lines 17-23, and nothing is reported. That's an
   even pace by words, and README.md says to give such lines pictures, but it's worth settling along
   with the first review's bug.

### What I tried
All of it was from C++, against the released library. Apart from the above, nothing was wrong.
- 20,000 random books of 10 to 150 lines on 12 to 48 pages, with every kind of mark and pin. The 18,376
  that weren't refused took 6 ms at most. I checked their 132,000 sentences, of all 11 kinds, against
  the pages.
- In those books, the plan was the same with heights times 65,536, with words times 1,000, with the first
  page near 2³¹, and with every opening held. A held opening kept its pictures when a line was inserted
  before it.
- By hand: chains of surprises, a surprise set up by the first line and paid off by the last, short
  stories that start on page 1, optional pictures that tie, and one refrain wanted in three places.
- As part of a host: in a plugin that's loaded and unloaded, before and after `main`, after `fork`, in
  a fiber, and on a 32 KB stack. Memory stayed level over 900 threads that plan, are refused and pass bad
  numbers. Valgrind, and the address and undefined-behavior sanitizers on the wrapper, reported nothing.
- Dense marks on 32 pages. A cumulative tale with 210 overlapping refrains took 23 ms, and 150 lines
  with no height, 450 optional pictures and 150 optional pins took 1 s.
