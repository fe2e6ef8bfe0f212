// What the manuscript's marks ask for, where a plan may compromise. The search and the
// explanations both work from these, so the author is told of just what the search paid for.

import ./compromise { CompromiseKind }
import ./manuscript { Manuscript, Placement, Span }
import ./opening { Opening }

pub type Goal =
  // A scene's first line is the first on its page.
  | starts_page
  // A scene's first line is the first on any spread that it's printed over.
  | starts_spread
  // A surprise is the first line after a turn.
  | follows_turn
  // A refrain is on one page.
  | stays_whole
  // A refrain that's on one page has this place there.
  | sits(Placement)
  // The optional picture with this index is placed.
  | shows(Size)

pub data Wish { goal: Goal, lines: Span }

// Marks that ask for the same thing make one wish.
pub fn wishes_of(manuscript: Manuscript) -> List<Wish> {
  var wishes = Set<Wish>()
  for at, line in manuscript.lines {
    if line.starts_scene {
      wishes.add(Wish { goal: :starts_page, lines: Span.single(at) })
      wishes.add(Wish { goal: :starts_spread, lines: Span.single(at) })
    }
  }

  for surprise in manuscript.surprises {
    wishes.add(Wish { goal: :follows_turn, lines: Span.single(surprise.payoff) })
  }

  for refrain in manuscript.refrains {
    for lines in refrain.occurrences {
      wishes.add(Wish { goal: :stays_whole, lines })
      wishes.add(Wish { goal: :sits(refrain.placement), lines })
    }
  }

  for at, picture in manuscript.pictures {
    if picture.is_optional {
      wishes.add(Wish { goal: :shows(at), lines: Span.single(picture.line) })
    }
  }

  wishes.keys()
}

// A wish is judged in the opening that has its first line.
pub fn Wish.concerns(self, lines: Span) -> Bool { lines.has(@lines.start) }

// The wish has to concern the opening's lines.
pub fn Wish.is_met(self, opening: Opening) -> Bool {
  page = if @lines.start < opening.split { opening.left() } else { opening.right() }
  match @goal {
    :starts_page => @lines.start == page.start
    :starts_spread => @lines.start == opening.lines.start or not opening.has_spread()
    :follows_turn => @lines.start == opening.lines.start
    :stays_whole => @lines.end <= page.end
    :sits(placement) => @lines.end > page.end or is_placed(@lines, placement, page, opening)
    :shows(picture) => opening.shows(picture)
  }
}

fn is_placed(lines: Span, placement: Placement, page: Span, opening: Opening) -> Bool {
  match placement {
    :anywhere => true
    :top_of_page => lines.start == page.start
    :end_of_page => lines.end == page.end
    :own_page => lines == page
    :before_turn => lines.end == opening.lines.end
  }
}

pub fn Wish.compromise(self) -> CompromiseKind {
  match @goal {
    :starts_page => :scene_starts_mid_page
    :starts_spread => :scene_shares_spread
    :follows_turn => :surprise_shown_early
    :stays_whole => :refrain_split
    :sits(_) => :refrain_misplaced
    :shows(_) => :picture_dropped
  }
}
