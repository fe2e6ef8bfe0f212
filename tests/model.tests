// A slow, plain account of what a plan may be and what it gives up. It works line by line where the
// library works by openings, and calls none of the library's code.

import /src/book { Book }
import /src/compromise { CompromiseKind }
import /src/manuscript { Manuscript, Picture, Placement, Span }

// One way to make the book: each line's page number, and the indexes of the pictures that it shows.
pub data Draft { manuscript: Manuscript, book: Book, page_of: List<Int>, shown: List<Int> }

pub fn legal_drafts(manuscript: Manuscript, book: Book) -> List<Draft> {
  var pagings: List<List<Int>> = [[]]
  for _ in manuscript.lines {
    pagings = pagings.flat_map(paging => {
      page_numbers(book).filter(page => page >= (paging.last() else 0)).map(page => paging + [page])
    })
  }

  var selections: List<List<Int>> = [[]]
  for at, picture in manuscript.pictures {
    chosen = selections.map(selection => selection + [at])
    selections = if picture.is_optional { selections + chosen } else { chosen }
  }

  pagings
    .flat_map(page_of => selections.map(shown => Draft { manuscript, book, page_of, shown }))
    .filter(draft => draft.is_legal())
}

pub fn page_numbers(book: Book) -> List<Int> {
  List.filled_by(book.page_count, at => book.first_page + at)
}

fn facing(page: Int) -> Int {
  if page % 2 == 0 { page + 1 } else { page - 1 }
}

fn are_seen_together(page: Int, other: Int) -> Bool { other == page or other == facing(page) }

fn Draft.lines_on(self, page: Int) -> List<Int> {
  List.filled_by(@page_of.size, line => Int(line)).filter(line => @page_of[line] == page)
}

pub fn Draft.height_on(self, page: Int) -> Int {
  @lines_on(page).sum(line => Int(@manuscript.lines[line].height))
}

fn Draft.pages_under(self, picture: Picture) -> List<Int> {
  page = @page_of[picture.line]
  match picture.kind {
    :facing_page => [facing(page)]
    :full_page(_) => [page]
    :spread(_) => [page, facing(page)]
  }
}

pub fn Draft.pictures_on(self, page: Int) -> List<Int> {
  @shown.filter(at => @pages_under(@manuscript.pictures[at]).has(page))
}

fn Draft.is_legal(self) -> Bool {
  pages = page_numbers(@book)
  for at in @shown {
    picture = @manuscript.pictures[at]
    room = if picture.kind is :full_page(height) | :spread(height) { height } else { 0 }
    for page in @pages_under(picture) {
      if not pages.has(page) or @pictures_on(page) != [at] or @height_on(page) > room {
        return false
      }
    }
  }

  pages.all(page => @height_on(page) <= @book.page_height)
    and not @manuscript.surprises.any(surprise => {
      are_seen_together(@page_of[surprise.setup], @page_of[surprise.payoff])
    })
}

pub fn Draft.delays_surprise(self) -> Bool {
  for surprise in @manuscript.surprises {
    for page in @page_of[surprise.setup]..@page_of[surprise.payoff] {
      if @pace_at(page) == :empty_opening { return true }
    }
  }

  false
}

// Returns the page and the kind of each compromise, in no particular order.
pub fn Draft.compromises(self) -> List<(Int, CompromiseKind)> {
  var found = List<(Int, CompromiseKind)>()
  for page in page_numbers(@book) {
    is_crowded = @book.page_height - @height_on(page) < @book.min_art_height
    if is_crowded and @pictures_on(page).is_empty() { found.push((page, :crowded_page)) }
    starts_opening = page % 2 == 0 or page == @book.first_page
    if starts_opening and @pace_at(page) is some(kind) { found.push((page, kind)) }
  }

  for line, page in @page_of {
    earlier = @page_of[..line]
    if @manuscript.lines[line].starts_scene and earlier.has(page) {
      found.push((page, :scene_starts_mid_page))
    }

    follows_text = earlier.any(other => are_seen_together(page, other))
    is_on_spread = @pictures_on(page).any(at => @manuscript.pictures[at].kind is :spread(_))
    if @manuscript.lines[line].starts_scene and is_on_spread and follows_text {
      found.push((page, :scene_shares_spread))
    }

    is_payoff = @manuscript.surprises.any(surprise => surprise.payoff == line)
    if is_payoff and follows_text { found.push((page, :surprise_shown_early)) }
  }

  for refrain in @manuscript.refrains {
    for lines in Set.of(refrain.occurrences) {
      page = @page_of[lines.start]
      if @page_of[lines.end - 1] != page {
        found.push((page, :refrain_split))
      } else if not @is_placed(lines, refrain.placement) {
        found.push((page, :refrain_misplaced))
      }
    }
  }

  for at, picture in @manuscript.pictures {
    if not @shown.has(at) { found.push((@page_of[picture.line], :picture_dropped)) }
  }

  found
}

fn Draft.pace_at(self, page: Int) -> CompromiseKind? {
  in_view = page_numbers(@book).filter(other => are_seen_together(page, other))
  lines = in_view.flat_map(other => @lines_on(other))
  if lines.is_empty() { return :empty_opening }

  words = lines.sum(line => Int(@manuscript.lines[line].words)) * @book.page_count
  share = @manuscript.lines.sum(line => Int(line.words)) * in_view.size
  if words * 100 > share * 150 { return :wordy_opening }
  is_bare = in_view.all(other => @pictures_on(other).is_empty())
  if is_bare and words * 100 < share * 50 { :sparse_opening } else { none }
}

fn Draft.is_placed(self, lines: Span, placement: Placement) -> Bool {
  page = @page_of[lines.start]
  match placement {
    :anywhere => true
    :top_of_page => not @page_of[..lines.start].has(page)
    :end_of_page => not @page_of[lines.end..].has(page)
    :own_page => @lines_on(page).size == lines.end - lines.start
    :before_turn => not @page_of[lines.end..].any(other => are_seen_together(page, other))
  }
}
