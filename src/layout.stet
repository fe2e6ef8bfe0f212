// Finds the best way to arrange a run of lines within one opening.

import ./book { Sides }
import ./cost { opening_cost }
import ./manuscript { Span }
import ./opening { Opening, spoils_surprise }
import ./story { Story }

pub data Layout { opening: Opening, cost: Int }

// Returns none if these lines can't share an opening. No longer run that has them can either.
pub fn best_layout(story: Story, lines: Span, sides: Sides) -> Layout? {
  if spoils_surprise(story, lines) { return none }

  var best: Layout? = none
  for split in lines.start..=lines.end {
    opening = Opening { sides, lines, split }
    if not opening.fits(story) { continue }

    // A tie goes to the later split, which leaves the art more of the right-hand page.
    cost = opening_cost(story, opening)
    if best is some(rival) and rival.cost < cost { continue }
    best = Layout { opening, cost }
  }

  best
}

// Returns the best layout of each run of lines that can share an opening, including the empty runs.
pub fn all_layouts(story: Story) -> List<Layout> {
  var layouts = List<Layout>()
  for sides in Sides.all {
    for start in 0..=story.line_count() {
      for end in start..=story.line_count() {
        layout = best_layout(story, Span { start, end }, sides) else break
        layouts.push(layout)
      }
    }
  }

  layouts
}
