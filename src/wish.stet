// What the manuscript's marks ask for, where a plan may compromise. The search and the
// explanations both work from these, so the author is told of just what the search paid for.

import ./compromise { CompromiseKind }
import ./manuscript { Manuscript, Placement, Refrain, Span }
import ./opening { Opening }

pub type Goal =
  // A scene's first line is the first on its page.
  | starts_page
  // A scene's first line is the first on any spread that it's printed over.
  | starts_spread
  // A surprise is the first line after a turn.
  | follows_turn
  // A refrain is on one page.
  | stays_whole
  // A refrain that's on one page has this place there.
  | sits(Placement)
  // The optional picture with this index is placed.
  | shows(Size)

pub data Wish { goal: Goal, lines: Span }

// One of the manuscript's marks asks for this.
pub spec fn Wish.is_marked(self, manuscript: Manuscript) -> Bool {
  is_one_line = @lines.end == @lines.start + 1
  match @goal {
    :starts_page | :starts_spread =>
      is_one_line and manuscript.lines.get(@lines.start) is some(line) and line.starts_scene
    :follows_turn => is_one_line
      and any surprise in manuscript.surprises { surprise.payoff == @lines.start }
    :stays_whole => any refrain in manuscript.refrains { refrain.occurrences.has(@lines) }
    :sits(placement) => any refrain in manuscript.refrains {
      refrain.occurrences.has(@lines) and refrain.placement == placement
    }
    :shows(at) => is_one_line
      and manuscript.pictures.get(at) is some(picture)
      and picture.is_optional
      and picture.line == @lines.start
  }
}

spec fn Wish.is_for(self, refrain: Refrain) -> Bool {
  refrain.occurrences.has(@lines) and (@goal is :stays_whole or @goal == :sits(refrain.placement))
}

// Each wish that's marked is listed once, and nothing else is.
pub spec fn are_wishes_of(wishes: [Wish], manuscript: Manuscript) -> Bool {
  opaque
  every wish: Wish {
    wishes.count_of(wish) == if wish.is_marked(manuscript) { 1 } else { 0 }
  }
}

// Marks that ask for the same thing make one wish.
pub fn wishes_of(manuscript: Manuscript) -> List<Wish> {
  claim every wish: Wish { result.has(wish) == wish.is_marked(manuscript) }
  claim are_wishes_of(result, manuscript)

  wishes = scene_wishes(manuscript)
    + surprise_wishes(manuscript)
    + refrain_wishes(manuscript)
    + picture_wishes(manuscript)
  Set.of(wishes).keys()
}

fn scene_wishes(manuscript: Manuscript) -> List<Wish> {
  claim every wish: Wish {
    result.has(wish) == (wish.goal is :starts_page | :starts_spread and wish.is_marked(manuscript))
  }

  var wishes = List<Wish>()
  for at, line in manuscript.lines {
    if line.starts_scene {
      wishes.push(Wish { goal: :starts_page, lines: Span.single(at) })
      wishes.push(Wish { goal: :starts_spread, lines: Span.single(at) })
    }
  }

  wishes
}

fn surprise_wishes(manuscript: Manuscript) -> List<Wish> {
  claim every wish: Wish {
    result.has(wish) == (wish.goal is :follows_turn and wish.is_marked(manuscript))
  }

  manuscript.surprises.map(surprise => Wish {
    goal: :follows_turn,
    lines: Span.single(surprise.payoff),
  })
}

fn refrain_wishes(manuscript: Manuscript) -> List<Wish> {
  claim every wish: Wish {
    result.has(wish) == (wish.goal is :stays_whole | :sits(_) and wish.is_marked(manuscript))
  }

  var wishes = List<Wish>()
  for refrain in manuscript.refrains { wishes.append(occurrence_wishes(refrain)) }

  wishes
}

fn occurrence_wishes(refrain: Refrain) -> List<Wish> {
  claim every wish: Wish { result.has(wish) == wish.is_for(refrain) }

  refrain.occurrences.map(lines => Wish { goal: :stays_whole, lines })
    + refrain.occurrences.map(lines => Wish { goal: :sits(refrain.placement), lines })
}

fn picture_wishes(manuscript: Manuscript) -> List<Wish> {
  claim every wish: Wish {
    result.has(wish) == (wish.goal is :shows(_) and wish.is_marked(manuscript))
  }

  var wishes = List<Wish>()
  for at, picture in manuscript.pictures {
    if picture.is_optional {
      wishes.push(Wish { goal: :shows(at), lines: Span.single(picture.line) })
    }
  }

  wishes
}

// A wish is judged in the opening that has its first line.
pub fn Wish.concerns(self, lines: Span) -> Bool { lines.has(@lines.start) }

// The wish has to concern the opening's lines.
pub fn Wish.is_met(self, opening: Opening) -> Bool {
  page = opening.page_with(@lines.start)
  match @goal {
    :starts_page => @lines.start == page.start
    :starts_spread => @lines.start == opening.lines.start or not opening.has_spread()
    :follows_turn => @lines.start == opening.lines.start
    :stays_whole => @lines.end <= page.end
    :sits(placement) => @lines.end > page.end or is_placed(@lines, placement, page, opening)
    :shows(picture) => opening.shows(picture)
  }
}

fn is_placed(lines: Span, placement: Placement, page: Span, opening: Opening) -> Bool {
  match placement {
    :anywhere => true
    :top_of_page => lines.start == page.start
    :end_of_page => lines.end == page.end
    :own_page => lines == page
    :before_turn => lines.end == opening.lines.end
  }
}

pub fn Wish.compromise(self) -> CompromiseKind {
  match @goal {
    :starts_page => :scene_starts_mid_page
    :starts_spread => :scene_shares_spread
    :follows_turn => :surprise_shown_early
    :stays_whole => :refrain_split
    :sits(_) => :refrain_misplaced
    :shows(_) => :picture_dropped
  }
}
