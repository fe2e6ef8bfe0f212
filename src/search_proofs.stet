// Why every route leads to the end of the book, and no way to the end is missed.

part of search

// Each of these routes starts at its own line, suits the opening `at`, and joins an onward route.
spec fn lead_on(routes: Routes, onward: Routes, story: Story, layouts: [Layout], at: Size) -> Bool {
  every line, entry in routes {
    if entry is some(route) {
      route.layout < layouts.size
        and layouts[route.layout].opening.sides == story.book.sides(at)
        and layouts[route.layout].opening.lines.start == line
        and layouts[route.layout].opening.lines.end < onward.size
        and onward[layouts[route.layout].opening.lines.end] is not none
    }
  }
}

// Each layout that suits the opening `at` and joins an onward route gives its first line a route.
spec fn miss_nothing(
  routes: Routes,
  onward: Routes,
  story: Story,
  layouts: [Layout],
  at: Size,
) -> Bool {
  every layout in layouts {
    if layout.opening.sides == story.book.sides(at)
        and has_route(onward, layout.opening.lines.end) {
      has_route(routes, layout.opening.lines.start)
    }
  }
}

spec fn has_route(routes: Routes, line: Size) -> Bool {
  line < routes.size and routes[line] is not none
}

spec fn are_all_routes(routes: [Routes], story: Story, layouts: [Layout]) -> Bool {
  last = story.book.opening_count()
  routes.size == last + 1
    and has_route(routes[last], story.line_count())
    and every at in 0..last { miss_nothing(routes[at], routes[at + 1], story, layouts, at) }
}

spec fn agrees_with_routes(chart: Chart) -> Bool {
  chart.routes.size == chart.first_layouts.size + 1
    and chart.has_plan == has_route(chart.routes[0], 0)
    and every at, first_layouts in chart.first_layouts {
      start_with(chart.routes[at], first_layouts)
    }
}

spec fn start_with(routes: Routes, first_layouts: [Size]) -> Bool {
  first_layouts.size == routes.size and every line, entry in routes {
    if entry is some(route) { first_layouts[line] == route.layout }
  }
}

proof fn route_is_found(routes: [Routes], story: Story, layouts: [Layout], at: Size, start: Size) {
  require story.manuscript.has_valid_marks(),
    has_every_run(layouts, story),
    are_all_routes(routes, story, layouts)
  require at < routes.size, at > 0 or start == 0
  claim if can_finish(story.manuscript, story.book, at, start) { has_route(routes[at], start) }
  decreases routes.size - at

  if at < story.book.opening_count() and can_finish(story.manuscript, story.book, at, start) {
    no_delay_is_needed(story.manuscript, story.book, at, start)
    prove every end in start..=story.line_count() {
      if can_start_with(story.manuscript, story.book, at, Span { start, end })
          and not delays_surprise(story.manuscript, Span { start, end }) {
        has_route(routes[at], start)
      }
    } by {
      route_is_found(routes, story, layouts, at + 1, end)
    }
  }
}
