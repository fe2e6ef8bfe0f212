// Chooses where the pages turn, by dynamic programming from the back of the book. That finds the
// cheapest plan because every rule and cost can be judged from one opening alone.

part search_proofs

import ./cost { Cost, drift_cost, pin_cost }
import ./fit { is_candidate, openings_of, pages_make_a_candidate }
import ./layout { Layout, are_all_layouts, has_stand_in }
import ./opening { Opening, begin_book, have_no_delay }
import ./page { Page }
import ./pin {
  Pin, each_opening_keeps_required_pins, nth_opening_keeps_required_pins,
  opening_keeps_required_pins, pins_at, pins_by_opening,
}
import ./promises { are_acceptable, fits_book }
import ./story { Story }
import ./weight { is_least_weight, opening_weight, pin_weight, total_weight }
import ./wish { Wish, wishes_of }

// The cheapest way to finish the book from some opening and line, and the index of the layout that
// it starts with.
data Route { cost: Cost, layout: Size }

// An opening's route for each line that it might start at, or none if the rest wouldn't fit.
type Routes = List<Route?>

// The first layout of the route from each opening and line. The routes themselves are kept only for
// the proofs, since their costs would take twice as much memory again.
data Chart { has_plan: Bool, first_layouts: List<List<Size>>, routes: ProofOnly<List<Routes>> }

// Returns the book's openings in order, or none if the story doesn't fit.
pub fn best_openings(story: Story, layouts: [Layout]) -> List<Opening>? {
  proved require story.manuscript.has_valid_pins(story.book),
    are_all_layouts(layouts, story, wishes_of(story.manuscript))

  spec wishes = wishes_of(story.manuscript)

  claim if result is none {
    not fits_book(story.manuscript.pins, story.manuscript, story.book)
  }

  claim if result is some(found) {
    is_candidate(found, story.manuscript.pins, story.manuscript, story.book)
  }

  claim if result is some(found) {
    is_least_weight(
      total_weight(found, wishes, story.manuscript, story.book),
      wishes,
      story.manuscript,
      story.book,
    )
  }

  chart = chart_routes(story, layouts)
  spec routes = chart.routes
  proof route_is_found(routes, story, layouts, wishes)
  if not chart.has_plan { return none }

  var openings = List<Opening>(), line: Size = 0
  for at in 0..story.book.opening_count() {
    invariant openings.size == at and begin_book(openings, story.manuscript, story.book, line)
    invariant have_no_delay(openings, story.manuscript)
      and each_opening_keeps_required_pins(openings, story.manuscript.pins, story.book)
    invariant line < routes[at].size and routes[at][line] is not none
    invariant total_weight(openings, wishes, story.manuscript, story.book)
        + route_weight(routes[at], line)
      == route_weight(routes[0], 0)

    opening = layouts[chart.first_layouts[at][line]].opening
    openings.push(opening)
    line = opening.lines.end
  }

  prove every rival: List<Opening> {
    if is_candidate(rival, story.manuscript.pins, story.manuscript, story.book) {
      route_weight(routes[0], 0) <= total_weight(rival, wishes, story.manuscript, story.book)
    }
  } by {
    route_is_lightest(routes, story, layouts, wishes, rival, 0)
  }

  openings
}

fn chart_routes(story: Story, layouts: [Layout]) -> Chart {
  spec last = story.book.opening_count()

  claim are_all_routes(result.routes, story, layouts)
  claim every line, entry in result.routes[last] { entry is none or line == story.line_count() }
  claim every at in 0..last {
    lead_on(result.routes[at], result.routes[at + 1], story, layouts, at)
  }

  claim agrees_with_routes(result)

  count = story.book.opening_count()
  pins = pins_by_opening(story.manuscript.pins, story.book)
  var first_layouts = List.filled(count, List<Size>()), onward = no_routes(story)

  // Past the last opening, every line has to be used up. This route's layout is never read.
  onward[story.line_count()] = Route { cost: Cost {}, layout: 0 }
  spec var routes = range_list(0, count + 1).map(_ => onward)
  for at in reverse 0..count {
    invariant routes.size == count + 1 and routes[at] == onward

    onward = routes_from(story, layouts, at, pins[at], onward)
    spec routes[at] = onward

    // No route leads to a line that has none, so its 0 is never read.
    first_layouts[at] = onward.map(route => route?.layout else 0)
  }

  Chart { has_plan: onward[0] is not none, first_layouts, routes: proof_only(routes) }
}

// Returns the routes from the opening `at`, given its pins and the routes from the next.
fn routes_from(story: Story, layouts: [Layout], at: Size, pins: [Pin], onward: Routes) -> Routes {
  proved require pins == pins_at(story.manuscript.pins, story.book, at)
  claim lead_on(result, onward, story, layouts, at)
  claim miss_nothing(result, onward, story, layouts, at)

  sides = story.book.sides(at)
  drift = List.filled_by(story.line_count() + 1, line => drift_cost(story, at, line))
  var routes = no_routes(story)
  for index, layout in layouts {
    if layout.opening.sides != sides { continue }
    lines = layout.opening.lines
    rest = onward[lines.end] else continue

    // Most layouts lose on their weight alone, and this spares adding up the rest of their costs.
    weight = layout.cost.weight + rest.cost.weight
    if routes[lines.start] is some(rival) and rival.cost.weight < weight { continue }
    if not opening_keeps_required_pins(layout.opening, pins) { continue }
    cost = drift[lines.start].plus(layout.cost).plus(pin_cost(layout.opening, pins)).plus(rest.cost)

    // A tie goes to the later layout. Those from one line are in order of their ends and then their
    // splits, so that's the one with more lines, or else with more of them on its left page.
    if routes[lines.start] is some(rival) and rival.cost < cost { continue }
    routes[lines.start] = Route { cost, layout: index }
  }

  routes
}

fn no_routes(story: Story) -> Routes { List.filled(story.line_count() + 1, none) }
