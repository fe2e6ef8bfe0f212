// Why every route leads to the end of the book, no way to the end is missed, and none gives up
// less.

part of search

spec fn suits(opening: Opening, story: Story, at: Size) -> Bool {
  opening.sides == story.book.sides(at)
    and nth_opening_keeps_required_pins(opening, at, story.manuscript.pins, story.book)
}

// Each of these routes starts at its own line, suits the opening `at`, and joins an onward route.
spec fn lead_on(routes: Routes, onward: Routes, story: Story, layouts: [Layout], at: Size) -> Bool {
  every line, entry in routes {
    if entry is some(route) {
      route.layout < layouts.size
        and suits(layouts[route.layout].opening, story, at)
        and layouts[route.layout].opening.lines.start == line
        and layouts[route.layout].opening.lines.end < onward.size
        and onward[layouts[route.layout].opening.lines.end] is not none
        and route.cost.weight == weight_via(layouts[route.layout], onward, story, at)
    }
  }
}

// Each layout that suits the opening `at` and joins an onward route gives its first line a route,
// which gives up no more than that way would.
spec fn miss_nothing(
  routes: Routes,
  onward: Routes,
  story: Story,
  layouts: [Layout],
  at: Size,
) -> Bool {
  every layout in layouts {
    if suits(layout.opening, story, at) and has_route(onward, layout.opening.lines.end) {
      has_route(routes, layout.opening.lines.start)
        and route_weight(routes, layout.opening.lines.start)
          <= weight_via(layout, onward, story, at)
    }
  }
}

spec fn has_route(routes: Routes, line: Size) -> Bool {
  line < routes.size and routes[line] is not none
}

spec fn route_weight(routes: Routes, line: Size) -> Int {
  if line < routes.size and routes[line] is some(route) { route.cost.weight } else { 0 }
}

spec fn weight_via(layout: Layout, onward: Routes, story: Story, at: Size) -> Int {
  layout.cost.weight
    + pin_weight(layout.opening, pins_at(story.manuscript.pins, story.book, at))
    + route_weight(onward, layout.opening.lines.end)
}

spec fn are_all_routes(routes: [Routes], story: Story, layouts: [Layout]) -> Bool {
  last = story.book.opening_count()
  routes.size == last + 1
    and has_route(routes[last], story.line_count())
    and route_weight(routes[last], story.line_count()) == 0
    and every at in 0..last { miss_nothing(routes[at], routes[at + 1], story, layouts, at) }
}

spec fn agrees_with_routes(chart: Chart) -> Bool {
  chart.routes.size == chart.first_layouts.size + 1
    and chart.has_plan == has_route(chart.routes[0], 0)
    and every at, first_layouts in chart.first_layouts {
      start_with(chart.routes[at], first_layouts)
    }
}

spec fn start_with(routes: Routes, first_layouts: [Size]) -> Bool {
  first_layouts.size == routes.size and every line, entry in routes {
    if entry is some(route) { first_layouts[line] == route.layout }
  }
}

proof fn route_is_found(routes: [Routes], story: Story, layouts: [Layout], wishes: [Wish]) {
  require are_all_layouts(layouts, story, wishes), are_all_routes(routes, story, layouts)
  claim if fits_book(story.manuscript.pins, story.manuscript, story.book) {
    has_route(routes[0], 0)
  }

  (manuscript, book) = (story.manuscript, story.book)
  prove every pages: List<Page> {
    if are_acceptable(pages, manuscript.pins, manuscript, book) { has_route(routes[0], 0) }
  } by {
    pages_make_a_candidate(pages, manuscript.pins, manuscript, book)
    route_is_lightest(routes, story, layouts, wishes, openings_of(pages, book), 0)
  }
}

// From wherever the rival has reached at the opening `at`, there's a route that gives up no more.
proof fn route_is_lightest(
  routes: [Routes],
  story: Story,
  layouts: [Layout],
  wishes: [Wish],
  rival: [Opening],
  at: Size,
) {
  require are_all_layouts(layouts, story, wishes), are_all_routes(routes, story, layouts)
  require is_candidate(rival, story.manuscript.pins, story.manuscript, story.book), at <= rival.size

  spec start = if at == 0 { 0 } else { rival[at - 1].lines.end }

  claim has_route(routes[at], start)
    and total_weight(rival[..at], wishes, story.manuscript, story.book)
        + route_weight(routes[at], start)
      <= total_weight(rival, wishes, story.manuscript, story.book)

  decreases rival.size - at

  if at < rival.size {
    route_is_lightest(routes, story, layouts, wishes, rival, at + 1)

    // The search tried a layout that's as good as the rival's opening.
    prove has_stand_in(layouts, rival[at], story, wishes, story.manuscript.pins)
    pins = pins_at(story.manuscript.pins, story.book, at)

    // That opening adds its own weight, and that of the pins that it misses.
    prove total_weight(rival[..at + 1], wishes, story.manuscript, story.book)
      == total_weight(rival[..at], wishes, story.manuscript, story.book)
        + opening_weight(rival[at], wishes, story.manuscript, story.book)
        + pin_weight(rival[at], pins)
    prove any layout in layouts {
      layout.opening.lines == rival[at].lines
        and suits(layout.opening, story, at)
        and pin_weight(layout.opening, pins) == pin_weight(rival[at], pins)
        and layout.cost.weight <= opening_weight(rival[at], wishes, story.manuscript, story.book)
    }
  }
}
