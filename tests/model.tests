// A slow, plain account of what a plan may be, what it gives up and what it costs. It works line by
// line where the library works by openings, and calls none of the library's code.

import /src/book { Book }
import /src/compromise { CompromiseKind }
import /src/manuscript { Manuscript, Picture, Placement, Span }
import /src/pin { Pin }

// One way to make the book: each line's page number, and the indexes of the pictures that it shows.
pub data Draft { manuscript: Manuscript, book: Book, page_of: List<Int>, shown: List<Int> }

pub fn legal_drafts(manuscript: Manuscript, book: Book) -> List<Draft> {
  drafts_on(page_numbers(book), Span { start: 0, end: manuscript.lines.size }, manuscript, book)
}

// Returns each legal way to put these lines on the pages of some whole openings. The other lines
// are heaped on the page before and the page after, without their pictures.
fn drafts_on(pages: [Int], lines: Span, manuscript: Manuscript, book: Book) -> List<Draft> {
  var pagings: List<List<Int>> = [List.filled(lines.start, pages[0] - 1)]
  for _ in lines.start..lines.end {
    pagings = pagings.flat_map(paging => {
      pages.filter(page => page >= (paging.last() else 0)).map(page => paging + [page])
    })
  }

  var selections: List<List<Int>> = [[]]
  for at, picture in manuscript.pictures {
    if not lines.start <= picture.line < lines.end { continue }
    chosen = selections.map(selection => selection + [at])
    selections = if picture.is_optional { selections + chosen } else { chosen }
  }

  later = List.filled(manuscript.lines.size - lines.end, pages[pages.size - 1] + 1)
  pagings
    .flat_map(paging => selections.map(shown => Draft {
      manuscript,
      book,
      page_of: paging + later,
      shown,
    }))
    .filter(draft => draft.is_legal_on(pages))
}

// Returns what the best draft of a book costs, where there are too many to try them all. After each
// opening, it keeps the cheapest way to have reached each line.
pub fn least_cost(manuscript: Manuscript, book: Book) -> Score? {
  var reached: Map<Size, Score> = Map.of_pairs([(0, (0, 0, 0, 0))])
  for pages in page_numbers(book).chunks_by(page => page / 2) {
    var next = Map<Size, Score>()
    for start, spent in reached {
      for end in start..=manuscript.lines.size {
        if manuscript.lines[start..end].sum(line => Int(line.height)) > 2 * book.page_height {
          break
        }

        for draft in drafts_on(pages, Span { start, end }, manuscript, book) {
          if draft.delays_surprise() { continue }
          cost = total(pages.map(page => draft.cost_on(page)) + [spent])
          next[end] = min(cost, next.get(end) else cost)
        }
      }
    }

    reached = next
  }

  reached.get(manuscript.lines.size)
}

pub fn page_numbers(book: Book) -> List<Int> {
  List.filled_by(book.page_count, at => book.first_page + at)
}

fn facing(page: Int) -> Int {
  if page % 2 == 0 { page + 1 } else { page - 1 }
}

fn are_seen_together(page: Int, other: Int) -> Bool { other == page or other == facing(page) }

fn Draft.lines_on(self, page: Int) -> List<Int> {
  List.filled_by(@page_of.size, line => Int(line)).filter(line => @page_of[line] == page)
}

pub fn Draft.height_on(self, page: Int) -> Int {
  @lines_on(page).sum(line => Int(@manuscript.lines[line].height))
}

fn Draft.words_on(self, pages: [Int]) -> Int {
  pages.sum(page => @lines_on(page).sum(line => Int(@manuscript.lines[line].words)))
}

fn Draft.total_words(self) -> Int { @manuscript.lines.sum(line => Int(line.words)) }

pub fn Draft.first_line(self, page: Int) -> Size { @page_of.count(other => other < page) }

pub fn Draft.span_of(self, first_page: Int, page_count: Int) -> Span {
  Span { start: @first_line(first_page), end: @first_line(first_page + page_count) }
}

fn Draft.pages_seen_with(self, page: Int) -> List<Int> {
  page_numbers(@book).filter(other => are_seen_together(page, other))
}

fn Draft.pages_under(self, picture: Picture) -> List<Int> {
  page = @page_of[picture.line]
  match picture.kind {
    :facing_page => [facing(page)]
    :full_page(_) => [page]
    :spread(_) => [page, facing(page)]
  }
}

fn room_on(picture: Picture) -> Int {
  if picture.kind is :full_page(height) | :spread(height) { height } else { 0 }
}

pub fn Draft.pictures_on(self, page: Int) -> List<Int> {
  @shown.filter(at => @pages_under(@manuscript.pictures[at]).has(page))
}

// A spare page shows the first line after it, or failing that the last one before it.
pub fn Draft.subject_of(self, page: Int) -> Size? {
  if @page_of.has(page) or @pictures_on(page) != [] { return none }

  if @page_of.find_where(other => other > page) is some(next) and not @gives_away(page, next) {
    return next
  }

  @page_of.find_last_where(other => other < page)
}

// Returns whether drawing this line here would show a surprise before the opening where it's read.
fn Draft.gives_away(self, page: Int, line: Size) -> Bool {
  @manuscript.surprises.any(surprise => {
    line >= surprise.payoff and page / 2 < @page_of[surprise.payoff] / 2
  })
}

pub fn Draft.is_legal_on(self, pages: [Int]) -> Bool {
  for at in @shown {
    picture = @manuscript.pictures[at]
    for page in @pages_under(picture) {
      if not pages.has(page) or @pictures_on(page) != [at] or @height_on(page) > room_on(picture) {
        return false
      }
    }
  }

  pages.all(page => @height_on(page) <= @book.page_height)
    and @manuscript.pins.all(pin => pin.is_optional or not pages.has(pin.page) or @keeps(pin))
    and not @manuscript.surprises.any(surprise => {
      pages.has(@page_of[surprise.setup])
        and are_seen_together(@page_of[surprise.setup], @page_of[surprise.payoff])
    })
}

fn lines_in(run: Span) -> List<Int> { List.filled_by(run.end - run.start, at => run.start + at) }

fn Draft.keeps(self, pin: Pin) -> Bool {
  match pin.kind {
    :has(run) => lines_in(run).all(line => @page_of[line] == pin.page)
    :has_only(run) => @lines_on(pin.page) == lines_in(run)
    :has_no_lines => not @page_of.has(pin.page)
  }
}

pub fn Draft.delays_surprise(self) -> Bool {
  for surprise in @manuscript.surprises {
    for page in @page_of[surprise.setup]..@page_of[surprise.payoff] {
      if @pace_at(page) == :empty_opening { return true }
    }
  }

  false
}

// A compromise. Its `figures` are the numbers that its explanation gives, in order.
pub data Report { kind: CompromiseKind, page: Int, lines: Span, figures: Text }

pub fn Draft.reports(self) -> List<Report> {
  page_numbers(@book).flat_map(page => @reports_on(page))
}

fn Draft.reports_on(self, page: Int) -> List<Report> {
  var found = @lines_on(page).flat_map(line => @line_reports(line)) + @refrain_reports(page)
  art_height = @book.page_height - @height_on(page)
  if art_height < @book.min_art_height and @pictures_on(page).is_empty() {
    figures = "{page} {art_height} {@book.min_art_height}"
    found.push(Report { kind: :crowded_page, page, lines: @span_of(page, 1), figures })
  }

  for pin in @manuscript.pins {
    if pin.page == page and not @keeps(pin) { found.push(@pin_report(pin)) }
  }

  in_view = @pages_seen_with(page)
  if page == in_view[0] and @pace_at(page) is some(kind) {
    var figures = in_view.map(number => "{number}").join(" ")

    // A smaller share is "less than 0.1", which has the same figure.
    share = max(F64(@total_words() * in_view.size) / F64(@book.page_count), 0.1)
    if kind is not :empty_opening { figures.add(" {@words_on(in_view)} {share.to_fixed(1)}") }
    found.push(Report { kind, page, lines: @span_of(page, in_view.size), figures })
  }

  found
}

fn Draft.pin_report(self, pin: Pin) -> Report {
  var lines = @span_of(pin.page, 1), numbers: List<Int> = [pin.page]
  if pin.kind is :has(run) | :has_only(run) {
    lines = run
    numbers += outer_numbers(lines_in(run))
  }

  numbers += outer_numbers(@lines_on(pin.page))
  figures = numbers.map(number => "{number}").join(" ")
  Report { kind: :pin_missed, page: pin.page, lines, figures }
}

// Returns the author's numbers for the first and last of these lines.
fn outer_numbers(lines: [Int]) -> List<Int> {
  lines.filter(line => line == lines.first() or line == lines.last()).map(line => line + 1)
}

fn Draft.line_reports(self, line: Size) -> List<Report> {
  page = @page_of[line]
  first_in_view = @first_line(min(page, facing(page)))
  var found = List<(CompromiseKind, Text)>()
  if @manuscript.lines[line].starts_scene and @page_of[..line].has(page) {
    found.push((:scene_starts_mid_page, "{line + 1} {page}"))
  }

  follows_text = first_in_view < line
  is_on_spread = @pictures_on(page).any(at => @manuscript.pictures[at].kind is :spread(_))
  if @manuscript.lines[line].starts_scene and is_on_spread and follows_text {
    left = min(page, facing(page))
    found.push((:scene_shares_spread, "{line + 1} {left} {left + 1}"))
  }

  if follows_text and @manuscript.surprises.any(surprise => surprise.payoff == line) {
    found.push((:surprise_shown_early, "{line + 1} {page} {first_in_view + 1}"))
  }

  for at, picture in @manuscript.pictures {
    if picture.line == line and not @shown.has(at) {
      var figures = "{at + 1} {line + 1} {page}"
      if @could_never_fit(picture) {
        figures.add(" {@manuscript.lines[line].height} {room_on(picture)}")
      }

      found.push((:picture_dropped, figures))
    }
  }

  lines = Span { start: line, end: line + 1 }
  found.map(((kind, figures)) => Report { kind, page, lines, figures })
}

// Returns whether this line is printed below the top of its page.
pub fn Draft.is_partway_down(self, line: Size) -> Bool {
  @lines_on(@page_of[line]).any(other => other < line and @manuscript.lines[other].height > 0)
}

// Returns whether the picture would be under its own line, and hasn't room even for that.
fn Draft.could_never_fit(self, picture: Picture) -> Bool {
  @pages_under(picture).has(@page_of[picture.line])
    and @manuscript.lines[picture.line].height > room_on(picture)
}

// Returns each thing that could truly be said of why this picture is left out.
pub fn Draft.reasons_to_drop(self, picture: Picture) -> List<Text> {
  if @could_never_fit(picture) {
    (height, room) = (@manuscript.lines[picture.line].height, room_on(picture))
    return ["because the line has a height of {height}, and the picture has room for only {room}."]
  }

  pages = @pages_under(picture)
  if not pages.all(page => page_numbers(@book).has(page)) {
    return ["because no page of the story faces that one."]
  }

  var reasons = List<Text>()
  if pages.any(page => @height_on(page) > room_on(picture) or @pictures_on(page) != []) {
    reasons.push("to make room for the text or for another picture.")
  }

  lines = pages.flat_map(page => @lines_on(page))
  if picture.kind is :spread(_)
      and lines.any(line => @manuscript.lines[line].starts_scene and lines.has(line - 1)) {
    reasons.push("because several scenes would have to share it.")
  }

  reasons
}

// Lines that are marked twice are split once, but miss each place that was asked for them.
fn Draft.refrain_reports(self, page: Int) -> List<Report> {
  var split = Set<Span>(), misplaced = Set<(Span, Placement)>()
  for refrain in @manuscript.refrains {
    for lines in refrain.occurrences {
      if @page_of[lines.start] != page { continue }
      if @page_of[lines.end - 1] != page {
        split.add(lines)
      } else if not @is_placed(lines, refrain.placement) {
        misplaced.add((lines, refrain.placement))
      }
    }
  }

  var found = List<Report>()
  for lines in split {
    figures = "{lines.start + 1} {lines.end} {page}"
    found.push(Report { kind: :refrain_split, page, lines, figures })
  }

  for (lines, _) in misplaced {
    figures = "{lines.start + 1} {page}"
    found.push(Report { kind: :refrain_misplaced, page, lines, figures })
  }

  found
}

fn Draft.pace_at(self, page: Int) -> CompromiseKind? {
  in_view = @pages_seen_with(page)
  if not in_view.any(other => @page_of.has(other)) { return :empty_opening }

  words = @words_on(in_view) * @book.page_count
  share = @total_words() * in_view.size
  if words * 100 > share * 150 { return :wordy_opening }
  is_bare = in_view.all(other => @pictures_on(other).is_empty())
  if is_bare and words * 100 < share * 50 { :sparse_opening } else { none }
}

fn Draft.is_placed(self, lines: Span, placement: Placement) -> Bool {
  page = @page_of[lines.start]
  match placement {
    :anywhere => true
    :top_of_page => not @page_of[..lines.start].has(page)
    :end_of_page => not @page_of[lines.end..].has(page)
    :own_page => @lines_on(page).size == lines.end - lines.start
    :before_turn => not @page_of[lines.end..].any(other => are_seen_together(page, other))
  }
}

// The weights are written out again here, so that a slip in the library's shows. A change of taste
// has to be made in both.
table price(kind: CompromiseKind) -> Int {
  :crowded_page                          => 0
  :wordy_opening or :sparse_opening      => 300_000
  :empty_opening                         => 1_000_000
  :refrain_misplaced                     => 1_200_000
  :scene_starts_mid_page                 => 1_500_000
  :scene_shares_spread or :refrain_split => 2_500_000
  :surprise_shown_early                  => 3_000_000
  :pin_missed                            => 4_000_000
  :picture_dropped                       => 6_000_000
}

// Losing a fraction f of the height that's wanted weighs f + f² pictures, rounded up.
fn crowding_price(art_height: i128, wanted: i128) -> Int {
  lost = wanted - art_height
  parts = (lost * wanted + lost * lost) * price(:picture_dropped)
  whole = wanted * wanted
  Int(parts / whole) + if parts % whole == 0 { 0 } else { 1 }
}

pub fn is_request(kind: CompromiseKind) -> Bool {
  kind is not :wordy_opening | :sparse_opening | :empty_opening
}

// The weight of the requests that are given up, that of all the rest, and how unevenly the openings
// and then the pages share the lines. Each only breaks the ties of those before it.
pub type Score = (Int, Int, Int, Int)

fn total(scores: [Score]) -> Score {
  (
    scores.sum(score => score.0),
    scores.sum(score => score.1),
    scores.sum(score => score.2),
    scores.sum(score => score.3),
  )
}

pub fn Draft.cost(self) -> Score { total(page_numbers(@book).map(page => @cost_on(page))) }

// What an opening costs as a whole is charged to its first page.
fn Draft.cost_on(self, page: Int) -> Score {
  height = @height_on(page)
  fill = if height == 0 { 0 } else { 1000 * height / @book.page_height }
  var requests = 0, rest = fill.pow(2) / 4
  for report in @reports_on(page) {
    if is_request(report.kind) {
      requests += price(report.kind)
    } else {
      rest += price(report.kind)
    }

    if report.kind is :crowded_page {
      requests += crowding_price(@book.page_height - height, @book.min_art_height)
    }
  }

  in_view = @pages_seen_with(page)
  var sharing = 0
  if page == in_view[0] {
    per_page = if in_view.size == 1 { 2 } else { 1 }
    gain = @lead_at(page + in_view.size) - @lead_at(page)
    rest += @drift_at(page).abs() + gain.pow(2) * per_page
    sharing = in_view.sum(other => Int(@lines_on(other).size)).pow(2) * per_page
  }

  (requests, rest, sharing, Int(@lines_on(page).size).pow(2))
}

// How far ahead of an even pace the reader is on reaching a page, in thousandths of a page.
fn Draft.lead_at(self, page: Int) -> Int {
  words_read = @manuscript.lines[..@first_line(page)].sum(line => Int(line.words))
  progress = if words_read == 0 { 0 } else { 1000 * @book.page_count * words_read / @total_words() }
  progress - 1000 * (page - @book.first_page)
}

// The same, but by lines where there are too few to give each page one.
fn Draft.drift_at(self, page: Int) -> Int {
  if @page_of.is_empty() or @page_of.size >= @book.page_count { return @lead_at(page) }
  1000 * @book.page_count * @first_line(page) / @page_of.size - 1000 * (page - @book.first_page)
}
